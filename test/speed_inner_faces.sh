#!/bin/sh
# Runs each command with --walls on 10,000 flats that are drawn to their inner faces, and on a slope.
set -eu
. "$(dirname "$0")/helpers.lib"

# Writes 100 stories of 10 by 10 flats, with walls and slabs of 10 to 22 cm that don't line up. One
# flat in the middle is forgotten. The argument is the letter that the flats' names begin with on
# the lowest story.
tower() {
  awk -v letter="$1" 'BEGIN {
    print "-", 0, 10000, 0, 10000, 0, 30000
    for (n = 0; n < 10000; n++) {
      if (n == 5055) continue
      x = n % 10 * 1000; y = int(n / 10) % 10 * 1000; z = int(n / 100) * 300
      name = (n < 100 ? letter : "F") n
      print name, x + 5 + n % 7, x + 995 - n % 3, y + 5 + n % 11 % 7, y + 995 - n % 13 % 7,
        z + 5 + n % 17 % 7, z + 295 - n % 19 % 7
    }
  }' | as_plan
}

# Writes a hipped roof in 3,000 steps of 1 cm, and a hall that's 10 cm inside it.
attic() {
  awk 'BEGIN {
    for (n = 0; n < 3000; n++) print "-", n, 8000 - n, n, 6000 - n, 0, 300 + n
    for (n = 10; n < 3000; n++) print "Hall", n, 8000 - n, n, 6000 - n, 0, 280 + n
  }' | as_plan
}

tower F > tower.json
tower G > renamed.json
attic > attic.json

for thickest in 30 200; do
  run 1 check --walls $thickest tower.json
  expect_lines 1 '^  Pocket [0-9]'

  # The pocket takes in the walls around it, and so also meets five flats that jut out at its edges.
  expect_lines 1 '^  Pocket 1, next to "F4954", "F4955", "F5044", "F5045", "F5054", "F5056", "F5064", "F5065", "F5154", "F5155" and "F5166": '

  # Both ways round: 18,000 walls and 9,900 slabs, less the six of the forgotten flat.
  expect_lines 55788 '^  F[0-9]+ +F[0-9]+ '

  run 0 boxes --walls $thickest tower.json
  expect_lines 9999 '  "F[0-9]+"$'

  # Each of 100 transfers faces the flat above it, and those beside it, by both their names.
  run 1 compare --walls $thickest tower.json renamed.json
  expect_lines 100 '^  Transfer [0-9]'
  expect_lines 820 '^  [FG][0-9]+ +[0-9]+ '

  run 0 check --walls $thickest attic.json
done
