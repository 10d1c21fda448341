// Turns a right-angled outline into boxes.
import ./space { Box, Coordinate, Cube, Span }
import ./strips { Side, Strip, is_closed, shows, winding_of }

// x, and then y.
pub type Corner = (Coordinate, Coordinate)

pub type Problem = slanted(from: Corner, to: Corner) | crosses_itself | encloses_nothing

pub Problem is Shown {
  fn text(self) -> Text {
    match self {
      :slanted(from, to) => "the side from [{from.0}, {from.1}] to [{to.0}, {to.1}] is slanted"
      :crosses_itself => "the outline crosses itself"
      :encloses_nothing => "the outline encloses no area"
    }
  }
}

// The corner at the end of the side that starts at `at`.
spec fn corner_after(corners: [Corner], at: Int) -> Corner {
  require 0 <= at < corners.size

  if at + 1 == corners.size { corners[0] } else { corners[at + 1] }
}

pub spec fn is_right_angled(corners: [Corner]) -> Bool {
  every at, from in corners {
    from.0 == corner_after(corners, at).0 or from.1 == corner_after(corners, at).1
  }
}

// How many times the outline goes clockwise around a cube, as seen from above. Of the sides that
// pass to its left, each that runs up the y axis counts 1, and each that runs down it counts -1.
pub spec fn winding(corners: [Corner], cube: Cube) -> Int {
  range_list(0, corners.size).sum(at => passing(corners, at, cube))
}

spec fn passing(corners: [Corner], at: Int, cube: Cube) -> Int {
  from = corners.get(at) else return 0
  if from.0 <= cube.x {
    Int(from.1 <= cube.y) - Int(corner_after(corners, at).1 <= cube.y)
  } else {
    0
  }
}

pub spec fn encloses_something(corners: [Corner]) -> Bool {
  any cube: Cube { winding(corners, cube) != 0 }
}

// It goes around nothing twice, and around everything in the same direction.
pub spec fn is_unambiguous(corners: [Corner]) -> Bool {
  (every cube: Cube { 0 <= winding(corners, cube) <= 1 })
    or every cube: Cube { -1 <= winding(corners, cube) <= 0 }
}

// Returns boxes that don't overlap, and that fill the outline between two heights. The outline may
// run either way around, and may touch itself, as it has to in order to go around a shaft.
pub fn fill(corners: [Corner], heights: Span) -> List<Box> {
  claim succeeds
    == (is_right_angled(corners) and encloses_something(corners) and is_unambiguous(corners))
  claim if succeeds {
    every cube: Cube {
      result.count(box => box.has(cube)) == Int(heights.has(cube.z) and winding(corners, cube) != 0)
    }
  }

  found = enclosed_strips(corners)
  prove every strip in found { strip.run.winding == winding(corners, corner_of(strip)) } by {
    prove strip.is_over(corner_of(strip))
  }

  prove every cube: Cube {
    winding(corners, cube) == 0
      or any strip in found { strip.run.winding == winding(corners, cube) }
  }

  turns = found.first()?.run.winding else fail Problem.encloses_nothing
  if turns.abs() != 1 or found.any(strip => strip.run.winding != turns) {
    fail Problem.crosses_itself
  }

  found.map(strip => Box { x: strip.run.x, y: strip.y, z: heights })
}

spec fn corner_of(strip: Strip) -> Cube { Cube { x: strip.run.x.low, y: strip.y.low, z: 0 } }

fn enclosed_strips(corners: [Corner]) -> List<Strip> {
  claim succeeds == is_right_angled(corners)
  claim if succeeds {
    every cube: Cube { shows(result, cube, winding(corners, cube)) }
  }

  strips.between(sides_along_y(corners))
}

fn sides_along_y(corners: [Corner]) -> List<Side> {
  claim succeeds == is_right_angled(corners)
  claim if succeeds {
    is_closed(result) and every cube: Cube { winding_of(result, cube) == winding(corners, cube) }
  }

  var sides = List<Side>()
  for at, from in corners {
    invariant every i in 0..at {
      corners[i].0 == corner_after(corners, i).0 or corners[i].1 == corner_after(corners, i).1
    }

    invariant every cube: Cube {
      winding_of(sides, cube) == range_list(0, at).sum(i => passing(corners, i, cube))
    }

    invariant every cube: Cube {
      strips.turns_on_line(sides, cube.y)
        == if at == 0 {
          0
        } else {
          Int(corners[0].1 <= cube.y) - Int(corner_after(corners, at - 1).1 <= cube.y)
        }
    }

    to = corners[(at + 1) % corners.size]
    if from.1 == to.1 { continue }
    if from.0 != to.0 { fail Problem.slanted(from, to) }

    y = Span { low: min(from.1, to.1), high: max(from.1, to.1) }
    sides.push(Side { x: from.0, y, turn: if from.1 < to.1 { 1 } else { -1 } })
  }

  sides
}

// This checks `winding` itself, on the one outline whose inside needs no definition.
pub proof fn rectangle_encloses_its_box(box: Box, cube: Cube) {
  spec (x, y) = (box.x, box.y)
  claim winding([(x.low, y.low), (x.low, y.high), (x.high, y.high), (x.high, y.low)], cube)
    == Int(x.has(cube.x) and y.has(cube.y))
}
