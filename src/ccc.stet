// Writes looks as an ASC CDL ColorCorrectionCollection, the .ccc file that grading suites import.
// Nothing in it needs escaping, since it holds only Names and numbers.
import ./state { ShotLook }

const opening = """
  <?xml version="1.0" encoding="UTF-8"?>
  <ColorCorrectionCollection xmlns="urn:ASC:CDL:v1.01">

  """

const closing = "</ColorCorrectionCollection>\n"

pub fn collection(shots: [ShotLook]) -> Text {
  // Each shot has one correction, in order, and there are no others.
  claim result == opening + shots.flat_map(shot => correction(shot) + "\n") + closing

  var text = Text(opening)
  for shot in shots { text.add("{correction(shot)}\n") }
  text.add(closing)
  text
}

fn correction(shown: ShotLook) -> Text {
  values = shown.values
  """
      <ColorCorrection id="{shown.shot}">
        <SOPNode>
          <Description>group {shown.group}, version {shown.version}</Description>
          <Slope>{values.slopes()}</Slope>
          <Offset>{values.offsets()}</Offset>
          <Power>{values.powers()}</Power>
        </SOPNode>
        <SatNode>
          <Saturation>{values.saturation_text()}</Saturation>
        </SatNode>
      </ColorCorrection>
    """
}
