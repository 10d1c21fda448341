// Finds the space between obstacles that's too roomy to be a wall. That's wherever a probe fits: a
// cube whose edges are a centimeter longer than the thickest wall.
import ./cover
import ./space { Box, Cube, Span, reach, takes_in }
import ./thickness { Thickness }

// `cube` is in the probe that begins at `corner`.
pub spec fn is_in_probe(corner: Cube, thickest: Int, cube: Cube) -> Bool {
  corner.x <= cube.x <= corner.x + thickest
    and corner.y <= cube.y <= corner.y + thickest
    and corner.z <= cube.z <= corner.z + thickest
}

pub spec fn fits_between(obstacles: [Box], corner: Cube, thickest: Int) -> Bool {
  every cube: Cube {
    if is_in_probe(corner, thickest, cube) {
      space.everywhere().has(cube) and not takes_in(obstacles, cube)
    }
  }
}

// The space of all the probes that fit between the obstacles, as boxes that may overlap. A probe
// fits unless its lowest corner is in an obstacle, or up to `thickest` before one.
pub fn rooms_between(obstacles: [Box], thickest: Thickness) -> List<Box> {
  claim every cube: Cube {
    takes_in(result, cube) == any corner: Cube {
      is_in_probe(corner, thickest, cube) and fits_between(obstacles, corner, thickest)
    }
  }

  span = Span { low: -reach, high: reach - thickest }
  blocked = obstacles.map(box => corners_of_probes_in(box, thickest))
  within = Box { x: span, y: span, z: span }
  corners = cover.uncovered(within, blocked)
  prove every corner: Cube {
    takes_in(corners, corner) == fits_between(obstacles, corner, thickest)
  } by {
    // A probe that fits has its far corner in range too.
    far = Cube { x: corner.x + thickest, y: corner.y + thickest, z: corner.z + thickest }
    prove is_in_probe(corner, thickest, corner) and is_in_probe(corner, thickest, far)
    prove if fits_between(obstacles, corner, thickest) { within.has(corner) }
  }

  corners.map(box => probes_from(box, thickest))
}

// The corners of the probes that reach into a box. No probe begins beyond `reach`.
fn corners_of_probes_in(box: Box, thickest: Thickness) -> Box {
  claim every corner: Cube {
    if space.everywhere().has(corner) {
      result.has(corner) == any cube: Cube { box.has(cube) and is_in_probe(corner, thickest, cube) }
    }
  } by {
    first = Cube {
      x: max(corner.x, box.x.low),
      y: max(corner.y, box.y.low),
      z: max(corner.z, box.z.low),
    }

    prove if result.has(corner) { box.has(first) and is_in_probe(corner, thickest, first) }
  }

  Box {
    x: Span { ..box.x, low: max(box.x.low - thickest, -reach) },
    y: Span { ..box.y, low: max(box.y.low - thickest, -reach) },
    z: Span { ..box.z, low: max(box.z.low - thickest, -reach) },
  }
}

// The space of the probes whose corners are in a box.
fn probes_from(corners: Box, thickest: Thickness) -> Box {
  claim every cube: Cube {
    result.has(cube)
      == any corner: Cube { corners.has(corner) and is_in_probe(corner, thickest, cube) }
  } by {
    last = Cube {
      x: min(cube.x, corners.x.high - 1),
      y: min(cube.y, corners.y.high - 1),
      z: min(cube.z, corners.z.high - 1),
    }

    prove if result.has(cube) { corners.has(last) and is_in_probe(last, thickest, cube) }
  }

  Box {
    x: Span { ..corners.x, high: corners.x.high + thickest },
    y: Span { ..corners.y, high: corners.y.high + thickest },
    z: Span { ..corners.z, high: corners.z.high + thickest },
  }
}
