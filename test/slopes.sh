#!/bin/sh
# A slope in steps of 1 cm has to give the same reports however it's drawn, and give them quickly.
set -eu

# Writes a building of 80 by 60 m under a hipped roof, and one attic that fills it. The argument
# says how it's drawn: in flat `layers`, or in upright `bands` that are 1 cm wide.
attic() {
  awk -v style="$1" '
    function contour(step, is_reversed,    x0, y0, x1, y1) {
      x0 = step; y0 = step; x1 = 8000 - step; y1 = 6000 - step
      return sprintf("[%d,%d],[%d,%d],[%d,%d],[%d,%d],[%d,%d]", x0, y0,
        is_reversed ? x0 : x1, is_reversed ? y1 : y0, x1, y1,
        is_reversed ? x1 : x0, is_reversed ? y0 : y1, x0, y0)
    }
    function part(step,    low, high, outline) {
      high = 300 + step
      low = style == "layers" && step > 0 ? high - 1 : 0
      outline = contour(step, 0)
      if (style == "bands" && step < steps - 1) {
        bend = sprintf("[%d,%d]", step, step + 1)
        outline = outline "," bend "," contour(step + 1, 1) "," bend
      }
      return sprintf("{\"floor\":%d,\"ceiling\":%d,\"outline\":[%s]}", low, high, outline)
    }
    function print_parts(    n) {
      for (n = 0; n < steps; n++) print (n ? "," : "") part(n)
    }
    BEGIN {
      steps = 3000
      print "{\"building\":["
      print_parts()
      print "],\"units\":[{\"name\":\"Attic\",\"kind\":\"common\",\"parts\":["
      print_parts()
      print "]}]}"
    }'
}

# Prints all three reports on a plan. Each needs about a second of processor time at most.
reports() (
  ulimit -t 10
  "$PROGRAM" check "$1" && "$PROGRAM" boxes "$1" && "$PROGRAM" compare layers.json "$1"
)

attic layers > layers.json
reports layers.json > expected
[ "$(grep -c '"Attic"$' expected)" = 3000 ] || { echo "expected one box for each step"; exit 1; }

for style in bands; do
  attic "$style" > drawn.json
  reports drawn.json > out || { echo "$style: failed, or ran out of time"; exit 1; }
  cmp expected out
done
