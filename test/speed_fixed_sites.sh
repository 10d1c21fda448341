#!/bin/sh
# Each command has to be quick on a roof with an annex, a hillside, a terrace and a car park.
set -eu
. "$(dirname "$0")/helpers.lib"

annex() {
  awk 'BEGIN {
    for (i = 0; i < 3000; i++) print "Attic", i, 8000 - i, i, 6000 - i, 0, 300 + i
    for (i = 0; i < 70; i++) print "U0", 10 * i - 2000, 10 * i - 1990, 0, 1000 - 10 * i, 0, 200 + 10 * i
  }' | with_building
}

hillside() {
  awk 'BEGIN {
    for (i = 0; i < 70; i++) for (j = 0; j < 70; j++) {
      x = 1000 * i + j; y = 1000 * j + i; z = 3 * i + 5 * j
      print "-", x, x + 800, y, y + 800, z, z + 600
      print "U" n++, x + 20, x + 780, y + 20, y + 780, z + 20, z + 290
      print "U" n++, x + 20, x + 780, y + 20, y + 780, z + 310, z + 580
    }
  }'
}

terrace() {
  awk 'BEGIN {
    for (i = 0; i < 100; i++) for (k = 0; k < 500; k++) {
      print "U" i, 600 * i, 600 * i + 600, 5 * i + k, 5 * i + 1000 - k, k ? 599 + k : 0, 600 + k
    }
  }' | with_building
}

car_park() {
  awk '
    function bands(owner, x0, x1, y0, y1,    k) {
      for (k = int(x0 / 50); 50 * k < x1; k++) {
        print owner, (50 * k < x0 ? x0 : 50 * k), 50 * k + 50, y0, y1, -k, 250
      }
    }
    BEGIN {
      bands("-", 0, 25000, 0, 12000)
      for (x = 0; x < 25000; x += 250) for (y = 0; y < 12000; y += 500) {
        bands("U" n++, x + 10, x + 250, y + 10, y + 500)
      }
    }'
}

with_building() { awk '{ print; $1 = "-"; print }'; }

# Takes a site, the exit code of `check`, the number of claimed boxes, and whether to swap x and y.
try_site() {
  "$1" | as_plan "$4" > "$1.json"
  sed 's/"U0"/"Sold"/' "$1.json" > sold.json
  run "$2" check "$1.json"
  run 0 check --walls 30 "$1.json"

  for walls in "" "--walls 30"; do
    run 0 boxes $walls "$1.json"
    expect_lines "$3" '"$'

    run 1 compare $walls "$1.json" sold.json
    expect_lines 1 '^  Transfer [0-9]'
  done
}

try_sites() {
  # Boxes are joined along x first, so the annex has 1 + 2 + … + 70 of them, or 70 when swapped.
  try_site annex 0 $((3000 + ($1 ? 70 : 2485))) "$1"
  try_site hillside 1 9800 "$1"
  try_site terrace 0 50000 "$1"
  try_site car_park 1 12000 "$1"
}

either_way_round try_sites
