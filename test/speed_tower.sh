#!/bin/sh
# Runs each command on a tower of 10,000 flats that touch, and renumbers all of them.
set -eu
. "$(dirname "$0")/helpers.lib"

# Writes 100 stories of 10 by 10 flats, each 10 m by 10 m by 3 m. Every other row is half a story
# up, which leaves a pocket below or above each row. The first argument is where to cut each flat
# in two, and the second is how far the very first flat reaches into the one behind it.
tower() {
  awk -v cut="$1" -v reach="$2" '
    BEGIN {
      print "-", 0, 10000, 0, 10000, 0, 30150
      for (n = 0; n < 10000; n++) {
        x = n % 10 * 1000; y = int(n / 10) % 10 * 1000; z = int(n / 100) * 300 + n % 2 * 150
        back = y + 1000 + (n == 0 ? reach : 0)
        print "F" n, x, x + cut, y, back, z, z + 300
        print "F" n, x + cut, x + 1000, y, back, z, z + 300
      }
    }' | as_plan
}

tower 400 0 > tower.json
tower 700 0 > redrawn.json
tower 700 1 > amended.json

run 1 check tower.json
expect_lines 1 '^  Singly claimed +3000000\.000000$'
expect_lines 1 '^  Disputed +0\.000000$'
expect_lines 1 '^  Unassigned +15000\.000000$'
expect_lines 1 '^  Building +3015000\.000000$'
expect_lines 10 '^  Pocket .*: 1500\.000000 m'

# Both ways round: 9,000 whole walls, 17,910 half walls and 9,900 floors.
expect_lines 73620 '^  F[0-9]+ +F[0-9]+ '

run 0 boxes tower.json
expect_lines 10000 ' 300\.000000  "F[0-9]+"$'

run 0 compare tower.json redrawn.json

sed -E 's/([0-9])([],])/\1.000\2/g' tower.json > points.json
run 0 compare tower.json points.json

run 1 compare tower.json amended.json
expect_lines 1 '^  Transfer [0-9]'
expect_lines 1 '^  Transfer 1, from "F10" to "F0" and "F10": 0\.300000 m'
expect_lines 2 '^  (F11|F110) +1 '

# Every flat moves up by one number, and the same wall moves as above.
awk '{
  if (match($0, /"F[0-9]+"/)) sub(/"F[0-9]+"/, "\"F" (substr($0, RSTART + 2, RLENGTH - 3) + 1) "\"")
  print
}' amended.json > renumbered.json
renamings=$(awk 'BEGIN { for (n = 0; n < 10000; n++) printf "--renamed F%d=F%d\n", n, n + 1 }')
run 1 compare tower.json renumbered.json $renamings
expect_lines 1 '^  Transfer [0-9]'
expect_lines 1 '^  Transfer 1, from "F11" to "F1" and "F11": 0\.300000 m'
expect_lines 2 '^  (F12|F111) +1 '
expect_lines 10000 '^  "F[0-9]+": formerly "F[0-9]+"$'
