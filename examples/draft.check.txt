Volumes (m³)
  Singly claimed  810.500000
  Disputed          3.000000
  Unassigned        2.500000
  Building        816.000000

Units (m³)
  Unit      Kind       Singly claimed  Disputed   Outside
  Stairs    common          51.000000  0.000000  0.000000
  Flat 1    apartment      135.000000  3.000000  0.000000
  Flat 2    apartment      154.500000  3.000000  0.000000
  Flat 3    apartment      247.500000  0.000000  0.000000
  Cellar 1  cellar         112.500000  0.000000  0.000000
  Cellar 2  cellar         110.000000  0.000000  0.000000

Double claims
  "Flat 1" and "Flat 2": 3.000000 m³
    x 600 to 620, y 300 to 800, z 0 to 300

Claims outside the building
  None
