x (cm)        y (cm)      z (cm)               m³  Claimed by
0 to 500      0 to 300    -250 to 0     37.500000  "Cellar 1"
500 to 700    0 to 300    -250 to 600   51.000000  "Stairs"
700 to 1200   0 to 300    -250 to 0     37.500000  "Cellar 2"
0 to 600      300 to 800  -250 to 0     75.000000  "Cellar 1"
600 to 1200   300 to 700  -250 to 0     60.000000  "Cellar 2"
600 to 1100   700 to 800  -250 to 0     12.500000  "Cellar 2"
1100 to 1200  700 to 800  -250 to 0      2.500000  nobody
0 to 500      0 to 300    0 to 300      45.000000  "Flat 1"
700 to 1200   0 to 300    0 to 450      67.500000  "Flat 2"
0 to 600      300 to 800  0 to 300      90.000000  "Flat 1"
600 to 620    300 to 800  0 to 300       3.000000  "Flat 1" and "Flat 2"
620 to 1200   300 to 800  0 to 300      87.000000  "Flat 2"
0 to 500      0 to 300    300 to 600    45.000000  "Flat 3"
0 to 1200     300 to 800  300 to 600   180.000000  "Flat 3"
700 to 1200   0 to 300    450 to 600    22.500000  "Flat 3"
