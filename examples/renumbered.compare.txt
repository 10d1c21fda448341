Transfers
  Transfer 1, from "Cellar 2" to "Cellar 1": 6.250000 m³
    x 600 to 650, y 300 to 800, z -250 to 0

Units that gain or lose space (m³)
  Unit          Before    Gained      Lost       After
  Cellar 1  112.500000  6.250000  0.000000  118.750000
  Cellar 2  112.500000  0.000000  6.250000  106.250000

Affected neighbors (m²)
  Neighbor  Transfer    Wall   Floor  Ceiling
  Stairs           1  1.2500  0.0000   0.0000
  Flat 3           1  0.0000  2.5000   0.0000

Changes of name
  "Flat 3": formerly "Flat 2"
  "Flat 4": formerly "Flat 3"
