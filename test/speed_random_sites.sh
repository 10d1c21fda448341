#!/bin/sh
# Draws sites at random, each of four stepped structures in a row. However they're turned and drawn,
# and whatever stands beside them, each command has to be quick, and right.
set -eu
. "$(dirname "$0")/helpers.lib"

# The first argument chooses the space, and the second how it's drawn. The building and the units
# fill the same space, but each has its own style.
site() {
  awk -v space_seed="$1" -v style_seed="$2" '
    # This gives the same numbers in every awk.
    function below(n, stream) {
      state[stream] = state[stream] * 48271 % 2147483647
      return int(state[stream] / 16) % n
    }
    function between(low, high) { return low + below(high - low + 1, "space") }

    # Puts a box of the current structure on the site.
    function put(owner, x0, x1, y0, y1, z0, z1,    was) {
      if (is_turned) { was = x0; x0 = y0; y0 = was; was = x1; x1 = y1; y1 = was }
      if (is_upside_down) { was = z0; z0 = 300 - z1; z1 = 300 - was }
      if (left + x1 > right) right = left + x1
      print owner, left + x0, left + x1, y0, y1, z0, z1
    }

    # A roof that narrows along y, and along x too if `hip` is 1.
    function roof(owner, style, x0, x1, y0, y1, z, steps, hip,    k, top) {
      for (k = 0; k < steps; k++) {
        top = z + 300 + k
        if (style != "bands" || k == steps - 1) {
          put(owner, x0, x1, y0, y1, style == "layers" && k ? top - 1 : z, top)
        } else {
          put(owner, x0, x1, y0, y0 + 1, z, top); put(owner, x0, x1, y1 - 1, y1, z, top)
          if (hip) { put(owner, x0, x0 + 1, y0, y1, z, top); put(owner, x1 - 1, x1, y0, y1, z, top) }
        }
        x0 += hip; x1 -= hip; y0++; y1--
      }
    }
    function house(x0, x1, y0, y1, z, steps, hip) {
      roof("-", building_style, x0, x1, y0, y1, z, steps, hip)
      roof("U" ++units, unit_style, x0, x1, y0, y1, z, steps, hip)
    }
    function room(x0, x1, y0, y1, z0, z1) {
      put("-", x0, x1, y0, y1, z0, z1); put("U" units, x0, x1, y0, y1, z0, z1)
    }

    function attic() { house(0, between(6000, 8000), 0, 6000, 0, between(2000, 3000), 1) }
    function wedge(    step, i) {
      units++
      step = between(3, 10)
      for (i = 0; i < 700; i += step) room(i, i + step, 0, 1000 - i, 0, 200 + i)
    }
    function terrace(    setback, rise, has_ramps, i, k, x, y) {
      setback = between(1, 9); rise = between(0, 1); has_ramps = between(0, 1)
      for (i = 0; i < 40; i++) {
        x = 600 * i; y = setback * i
        if (has_ramps && i % 2) {
          units++
          for (k = 0; k < 500; k++) room(x, x + 600, y + 2 * k, y + 2 * k + 2, k, 300 + k)
        } else {
          house(x, x + 600, y, y + 1000, rise * i, 500, 0)
        }
      }
    }
    function hillside(    along, across, i, j, x, y, z) {
      along = between(1, 9); across = between(1, 9)
      for (i = 0; i < 50; i++) for (j = 0; j < 50; j++) {
        x = 1000 * i + j; y = 1000 * j + i; z = along * i + across * j
        units++
        room(x, x + 800, y, y + 800, z, z + 600)
      }
    }

    BEGIN {
      state["space"] = 7919 * space_seed; state["style"] = 104729 * style_seed
      split("layers bands contours", styles)
      first = between(0, 3)
      for (n = first; n < first + 4; n++) {
        is_turned = between(0, 1); is_upside_down = between(0, 1); left = right
        building_style = styles[1 + below(3, "style")]; unit_style = styles[1 + below(3, "style")]
        if (n % 4 == 0) attic(); else if (n % 4 == 1) wedge(); else if (n % 4 == 2) terrace()
        else hillside()
      }
    }'
}

try_sites() {
  for seed in ${SEEDS:-1 2 3}; do
    site $seed $seed | as_plan "$1" > site$seed.json
    site $seed $((seed + 100)) | as_plan "$1" > redrawn.json

    run 0 check --walls 30 site$seed.json
    run 0 compare --walls 30 site$seed.json redrawn.json

    run 0 boxes site$seed.json
    mv out expected
    run 0 boxes redrawn.json
    cmp -s expected out || { echo "site $seed: the boxes depend on the drawing"; exit 1; }
  done
}

either_way_round try_sites
