Transfers
  Transfer 1, from nobody to "Cellar 2": 2.500000 m³
    x 1100 to 1200, y 700 to 800, z -250 to 0
  Transfer 2, from "Flat 1" and "Flat 2" to "Flat 2": 3.000000 m³
    x 600 to 620, y 300 to 800, z 0 to 300

Units that gain or lose space (m³)
  Unit          Before    Gained      Lost       After
  Flat 1    138.000000  0.000000  3.000000  135.000000
  Cellar 2  110.000000  2.500000  0.000000  112.500000

Affected neighbors (m²)
  Neighbor  Transfer    Wall   Floor  Ceiling
  Stairs           2  0.6000  0.0000   0.0000
  Flat 2           1  0.0000  1.0000   0.0000
  Flat 3           2  0.0000  1.0000   0.0000
  Cellar 2         2  0.0000  0.0000   1.0000
