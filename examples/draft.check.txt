Volumes (m³)
  Singly claimed  810.500000
  Disputed          3.000000
  Unassigned        2.500000
  Building        816.000000

Units (m³)
  Unit      Kind       Singly claimed  Disputed   Outside
  Stairs    common          51.000000  0.000000  0.000000
  Flat 1    apartment      135.000000  3.000000  0.000000
  Flat 2    apartment      154.500000  3.000000  0.000000
  Flat 3    apartment      247.500000  0.000000  0.000000
  Cellar 1  cellar         112.500000  0.000000  0.000000
  Cellar 2  cellar         110.000000  0.000000  0.000000

Double claims
  "Flat 1" and "Flat 2": 3.000000 m³
    x 600 to 620, y 300 to 800, z 0 to 300

Unassigned pockets
  Pocket 1, next to "Cellar 2" and "Flat 2": 2.500000 m³
    x 1100 to 1200, y 700 to 800, z -250 to 0

Claims outside the building
  None

Shared walls and floors (m²)
  Unit      Neighbor     Wall    Floor  Ceiling
  Stairs    Flat 1    12.6000   0.0000   0.0000
  Stairs    Flat 2    16.5000   0.0000   0.0000
  Stairs    Flat 3    19.5000   0.0000   0.0000
  Stairs    Cellar 1  10.0000   0.0000   0.0000
  Stairs    Cellar 2  10.0000   0.0000   0.0000
  Flat 1    Stairs    12.6000   0.0000   0.0000
  Flat 1    Flat 3     0.0000   0.0000  46.0000
  Flat 1    Cellar 1   0.0000  45.0000   0.0000
  Flat 1    Cellar 2   0.0000   1.0000   0.0000
  Flat 2    Stairs    16.5000   0.0000   0.0000
  Flat 2    Flat 3     7.5000   0.0000  45.0000
  Flat 2    Cellar 2   0.0000  44.0000   0.0000
  Flat 3    Stairs    19.5000   0.0000   0.0000
  Flat 3    Flat 1     0.0000  46.0000   0.0000
  Flat 3    Flat 2     7.5000  45.0000   0.0000
  Cellar 1  Stairs    10.0000   0.0000   0.0000
  Cellar 1  Flat 1     0.0000   0.0000  45.0000
  Cellar 1  Cellar 2  12.5000   0.0000   0.0000
  Cellar 2  Stairs    10.0000   0.0000   0.0000
  Cellar 2  Flat 1     0.0000   0.0000   1.0000
  Cellar 2  Flat 2     0.0000   0.0000  44.0000
  Cellar 2  Cellar 1  12.5000   0.0000   0.0000
