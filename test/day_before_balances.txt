OK 3
12A sc12 2 1.500000 1.000000 0.800000 0.010000 0.000000 -0.020000 1.000000 0.000000 1.100000 1.500000
12B sc12 2 1.500000 1.000000 0.800000 0.010000 0.000000 -0.020000 1.000000 0.000000 1.100000 1.500000
13A sc13 1 1000000.000000 999999.999999 0.000000 -1000000.000000 1000000.000000 0.000000 1000000.000000 0.000000 0.000001 4.000000
OK 2
1 2027-01-07T12:27:24.201Z set 1.200000 1.000000 0.800000 0.010000 0.000000 -0.020000 1.000000 1.000000 1.100000 1.500000
2 2027-01-07T12:27:24.201Z nudge 1.500000 1.000000 0.800000 0.010000 0.000000 -0.020000 1.000000 0.000000 1.100000 1.500000
OK 1
1 2027-01-07T12:27:24.202Z set 1000000.000000 999999.999999 0.000000 -1000000.000000 1000000.000000 0.000000 1000000.000000 0.000000 0.000001 4.000000
OK 36
<?xml version="1.0" encoding="UTF-8"?>
<ColorCorrectionCollection xmlns="urn:ASC:CDL:v1.01">
  <ColorCorrection id="12A">
    <SOPNode>
      <Description>group sc12, version 2</Description>
      <Slope>1.500000 1.000000 0.800000</Slope>
      <Offset>0.010000 0.000000 -0.020000</Offset>
      <Power>1.000000 0.000000 1.100000</Power>
    </SOPNode>
    <SatNode>
      <Saturation>1.500000</Saturation>
    </SatNode>
  </ColorCorrection>
  <ColorCorrection id="12B">
    <SOPNode>
      <Description>group sc12, version 2</Description>
      <Slope>1.500000 1.000000 0.800000</Slope>
      <Offset>0.010000 0.000000 -0.020000</Offset>
      <Power>1.000000 0.000000 1.100000</Power>
    </SOPNode>
    <SatNode>
      <Saturation>1.500000</Saturation>
    </SatNode>
  </ColorCorrection>
  <ColorCorrection id="13A">
    <SOPNode>
      <Description>group sc13, version 1</Description>
      <Slope>1000000.000000 999999.999999 0.000000</Slope>
      <Offset>-1000000.000000 1000000.000000 0.000000</Offset>
      <Power>1000000.000000 0.000000 0.000001</Power>
    </SOPNode>
    <SatNode>
      <Saturation>4.000000</Saturation>
    </SatNode>
  </ColorCorrection>
</ColorCorrectionCollection>
