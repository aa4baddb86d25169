// Writes looks as an ASC CDL ColorCorrectionCollection, the .ccc file that grading suites import.
// Nothing in it needs escaping, since it holds only Names and numbers.
import ./state { ShotLook }

// A shot takes about 500 bytes, which are copied as the text grows.
pub const memory_per_shot = 2048

pub fn collection(shots: [ShotLook]) -> Text {
  var text = `<?xml version="1.0" encoding="UTF-8"?>` + "\n"
  text.add(`<ColorCorrectionCollection xmlns="urn:ASC:CDL:v1.01">` + "\n")
  for shot in shots { text.add("{correction(shot)}\n") }
  text.add("</ColorCorrectionCollection>\n")
  text
}

fn correction(shown: ShotLook) -> Text {
  values = shown.look.values
  """
      <ColorCorrection id="{shown.shot}">
        <SOPNode>
          <Description>group {shown.group}, version {shown.version}</Description>
          <Slope>{values.slopes()}</Slope>
          <Offset>{values.offsets()}</Offset>
          <Power>{values.powers()}</Power>
        </SOPNode>
        <SatNode>
          <Saturation>{values.saturation_text()}</Saturation>
        </SatNode>
      </ColorCorrection>
    """
}
