Volumes (m³)
  Singly claimed  306.500000
  Disputed          0.000000
  Unassigned      121.180000
  Building        427.680000

Unassigned space (m³)
  Walls up to 30 cm  116.422000
  Pockets              4.758000

Units (m³)
  Unit    Kind       Singly claimed  Disputed   Outside
  Flat 1  apartment       57.500000  0.000000  0.000000
  Flat 2  apartment       90.000000  0.000000  0.000000
  Flat 3  apartment       63.600000  0.000000  0.000000
  Flat 4  apartment       95.400000  0.000000  0.000000

Double claims
  None

Unassigned pockets
  Pocket 1, next to "Flat 1", "Flat 2" and "Flat 3": 4.758000 m³
    x 330 to 450, y 530 to 660, z 0 to 305

Claims outside the building
  None

Shared walls and floors (m²)
  None

Facing across walls up to 30 cm (m²)
  Unit    Faces      Wall    Floor  Ceiling  Thinnest (cm)
  Flat 1  Flat 2  12.5000   0.0000   0.0000             20
  Flat 1  Flat 3   0.0000   0.0000  23.0000             25
  Flat 2  Flat 1  12.5000   0.0000   0.0000             20
  Flat 2  Flat 4   0.0000   0.0000  36.0000             25
  Flat 3  Flat 1   0.0000  23.0000   0.0000             25
  Flat 3  Flat 4  15.9000   0.0000   0.0000             20
  Flat 4  Flat 2   0.0000  36.0000   0.0000             25
  Flat 4  Flat 3  15.9000   0.0000   0.0000             20
