// The .ccc file that EXPORT writes.
import server/scenarios { send_sigterm, start }
import ./helpers { exported_shots, neutral, nudge_red, send, update, with_server }

with scenarios

test "updates, SHOW and the export list shots in byte order, and leave out a removed one" {
  with_server(() => {
    expect send("dit", "ADD sc1 b a9 gone B a10 _ 9 -") == "OK 0"
    expect send("dit", "REMOVE gone") == "OK"

    in_order: List<Str> = ["-", "9", "B", "_", "a10", "a9", "b"]
    expect send("monitor", "SUBSCRIBE sc1") == "OK\n{update("sc1", 0, neutral, in_order)}"
    shown = send("ann", "SHOW sc1")
    expect shown.lines()[2..].map(line => line.cut(' ').0) == in_order
    expect exported_shots() == in_order.map(shot => "{shot} {neutral}")
  })
}

test "the export has every shot's final look" {
  with_server(() => {
    expect send("dit", "EXPORT").starts_with("OK 3\n")
    for request in ["ADD sc13 13A", "ADD sc12 12A"] { expect send("dit", request) == "OK 0" }
    expect send("ann", "SET sc12 0 1.1 1.2 1.3 -0.1 -0.2 -0.3 0.7 0.8 0.9 1.5") == "OK 1"
    expect send("ann", nudge_red("sc12", 1, "0.05")) == "OK 2"

    send_sigterm()
    start([])
    expect send("post", "EXPORT") == """
      OK 25
      <?xml version="1.0" encoding="UTF-8"?>
      <ColorCorrectionCollection xmlns="urn:ASC:CDL:v1.01">
        <ColorCorrection id="12A">
          <SOPNode>
            <Description>group sc12, version 2</Description>
            <Slope>1.150000 1.200000 1.300000</Slope>
            <Offset>-0.100000 -0.200000 -0.300000</Offset>
            <Power>0.700000 0.800000 0.900000</Power>
          </SOPNode>
          <SatNode>
            <Saturation>1.500000</Saturation>
          </SatNode>
        </ColorCorrection>
        <ColorCorrection id="13A">
          <SOPNode>
            <Description>group sc13, version 0</Description>
            <Slope>1.000000 1.000000 1.000000</Slope>
            <Offset>0.000000 0.000000 0.000000</Offset>
            <Power>1.000000 1.000000 1.000000</Power>
          </SOPNode>
          <SatNode>
            <Saturation>1.000000</Saturation>
          </SatNode>
        </ColorCorrection>
      </ColorCorrectionCollection>
      """
  })
}
