#!/bin/sh
# A slope in steps of 1 cm has to give the same reports however it's drawn, and give them quickly.
set -eu
. "$(dirname "$0")/helpers.lib"

# Each run here needs about a second at most.
max_seconds=10

# Writes a building of 80 by 60 m that narrows in 3,000 steps, and one hall that fills it.
#   $1  how it's drawn: in flat `layers`, in upright `bands` 1 cm wide, or by overlapping `contours`
#   $2  the sides that slope, by their initials: left, right, front and back
#   $3  whether the slope is its `ceiling` or its `floor`
#   $4  how many steps lie from one part in the file to the next, so that 1 keeps them in order
hall() {
  awk -v style="$1" -v sides="$2" -v sloping="$3" -v stride="$4" '
    function inset(side, step) { return index(sides, side) ? step : 0 }
    function contour(step, is_reversed,    x0, y0, x1, y1) {
      x0 = inset("l", step); x1 = 8000 - inset("r", step)
      y0 = inset("f", step); y1 = 6000 - inset("b", step)
      return sprintf("[%d,%d],[%d,%d],[%d,%d],[%d,%d],[%d,%d]", x0, y0,
        is_reversed ? x0 : x1, is_reversed ? y1 : y0, x1, y1,
        is_reversed ? x1 : x0, is_reversed ? y0 : y1, x0, y0)
    }
    function part(step,    near, far, outline, bend) {
      far = 300 + step
      near = style == "layers" && step > 0 ? far - 1 : 0
      outline = contour(step, 0)
      if (style == "bands" && step < steps - 1) {
        bend = sprintf("[%d,%d]", inset("l", step), inset("f", step + 1))
        outline = outline "," bend "," contour(step + 1, 1) "," bend
      }
      return sprintf("{\"floor\":%d,\"ceiling\":%d,\"outline\":[%s]}",
        sloping == "floor" ? -far : near, sloping == "floor" ? -near : far, outline)
    }
    function print_parts(    n) {
      for (n = 0; n < steps; n++) print (n ? "," : "") part(n * stride % steps)
    }
    BEGIN {
      steps = 3000
      print "{\"building\":["
      print_parts()
      print "],\"units\":[{\"name\":\"Hall\",\"kind\":\"common\",\"parts\":["
      print_parts()
      print "]}]}"
    }'
}

# Prints all three reports on a plan.
reports() {
  for command in check boxes "compare layers.json"; do
    run 0 $command "$1"
    cat out
  done
}

# Takes the last three arguments of `hall`.
try_shape() {
  hall layers "$@" > layers.json
  reports layers.json > expected
  [ "$(grep -c '"Hall"$' expected)" = 3000 ] || { echo "$*: expected a box for each step"; exit 1; }

  for style in contours bands; do
    drawn="$style-$1-$2.json"
    hall "$style" "$@" > "$drawn"
    reports "$drawn" > actual
    cmp -s expected actual || { echo "$style $*: the reports differ from those of layers"; exit 1; }
  done
}

for sides in lrfb lrb lf fb r; do
  try_shape "$sides" ceiling 1
  try_shape "$sides" floor 1237
done
