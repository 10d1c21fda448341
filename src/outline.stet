// Turns a right-angled outline into boxes.
import ./space { Box, Coordinate, Cube, Span, reach }
import ./sweep { parts_of, present_at }

// x, and then y.
pub type Corner = (Coordinate, Coordinate)

pub type Problem = slanted(from: Corner, to: Corner) | crosses_itself | encloses_nothing

pub Problem is Shown {
  fn text(self) -> Text {
    match self {
      :slanted(from, to) => "the side from [{from.0}, {from.1}] to [{to.0}, {to.1}] is slanted"
      :crosses_itself => "the outline crosses itself"
      :encloses_nothing => "the outline encloses no area"
    }
  }
}

// The corner at the end of the side that starts at `at`.
spec fn corner_after(corners: [Corner], at: Int) -> Corner {
  require 0 <= at < corners.size

  if at + 1 == corners.size { corners[0] } else { corners[at + 1] }
}

pub spec fn is_right_angled(corners: [Corner]) -> Bool {
  every at, from in corners {
    from.0 == corner_after(corners, at).0 or from.1 == corner_after(corners, at).1
  }
}

// How many times the outline goes clockwise around a cube, as seen from above. Of the sides that
// pass to its left, each that runs up the y axis counts 1, and each that runs down it counts -1.
pub spec fn winding(corners: [Corner], cube: Cube) -> Int {
  range_list(0, corners.size).sum(at => passing(corners, at, cube))
}

spec fn passing(corners: [Corner], at: Int, cube: Cube) -> Int {
  from = corners.get(at) else return 0
  if from.0 <= cube.x {
    Int(from.1 <= cube.y) - Int(corner_after(corners, at).1 <= cube.y)
  } else {
    0
  }
}

pub spec fn encloses_something(corners: [Corner]) -> Bool {
  any cube: Cube { winding(corners, cube) != 0 }
}

// It goes around nothing twice, and around everything in the same direction.
pub spec fn is_unambiguous(corners: [Corner]) -> Bool {
  (every cube: Cube { 0 <= winding(corners, cube) <= 1 })
    or every cube: Cube { -1 <= winding(corners, cube) <= 0 }
}

// Returns boxes that don't overlap, and that fill the outline between two heights. The outline may
// run either way around, and may touch itself, as it has to in order to go around a shaft.
pub fn fill(corners: [Corner], heights: Span) -> List<Box> {
  claim succeeds
    == (is_right_angled(corners) and encloses_something(corners) and is_unambiguous(corners))
  claim if succeeds {
    every cube: Cube {
      result.count(box => box.has(cube)) == Int(heights.has(cube.z) and winding(corners, cube) != 0)
    }
  }

  strips = enclosed_strips(corners)
  prove every strip in strips { strip.0.winding == winding(corners, corner_of(strip)) } by {
    prove is_over(strip, corner_of(strip))
  }

  prove every cube: Cube {
    winding(corners, cube) == 0 or any strip in strips { strip.0.winding == winding(corners, cube) }
  }

  (first, _) = strips.first() else fail Problem.encloses_nothing
  if first.winding.abs() != 1 or strips.any(((run, _)) => run.winding != first.winding) {
    fail Problem.crosses_itself
  }

  strips.map(((run, y)) => Box { x: run.x, y, z: heights })
}

// A stretch of a line that the outline winds around the same number of times.
data Run { x: Span, winding: Int } where winding != 0

spec fn is_over(strip: (Run, Span), cube: Cube) -> Bool {
  strip.0.x.has(cube.x) and strip.1.has(cube.y)
}

spec fn corner_of(strip: (Run, Span)) -> Cube { Cube { x: strip.0.x.low, y: strip.1.low, z: 0 } }

fn enclosed_strips(corners: [Corner]) -> List<(Run, Span)> {
  claim succeeds == is_right_angled(corners)
  claim if succeeds {
    every cube: Cube { shows(result, cube, winding(corners, cube)) }
  }

  sides = sides_along_y(corners)
  strips = sweep.extrude(sides)
  prove every cube: Cube { shows(strips, cube, winding(corners, cube)) } by {
    if space.everywhere().y.has(cube.y) {
      present = present_at(sides, cube.y)
      sweep.sum_of_present(sides, cube.y, side => Int(side.turn))
      sweep.sum_of_present(sides, cube.y, side => side.turn_left_of(cube))
      runs = parts_of(present)
      prove turns_left_of(present, cube) == winding(corners, cube)
      prove runs.count(run => run.x.has(cube.x)) == Int(winding(corners, cube) != 0)
      sweep.strips_match_parts(strips, cube.y, runs, run => run.x.has(cube.x))
    } else {
      prove winding(corners, cube) == 0
    }
  }

  strips
}

// One strip is over the cube and has this winding, or none is if that's 0.
spec fn shows(strips: [(Run, Span)], cube: Cube, times: Int) -> Bool {
  strips.count(strip => is_over(strip, cube)) == Int(times != 0) and every strip in strips {
    if is_over(strip, cube) { strip.0.winding == times }
  }
}

// A side that runs along y. `turn` is what crossing it from the left adds to the number of times
// that the outline winds around a point.
data Side { x: Coordinate, y: Span, turn: i8 }

Side is sweep.Swept {
  fn span(self) -> Span { @y }
  fn section(present: [Side]) -> List<Run> { enclosed_runs(present) }
}

spec fn Side.turn_left_of(self, cube: Cube) -> Int {
  if @x <= cube.x { @turn } else { 0 }
}

spec fn turns_left_of(sides: [Side], cube: Cube) -> Int {
  sides.sum(side => side.turn_left_of(cube))
}

fn sides_along_y(corners: [Corner]) -> List<Side> {
  claim succeeds == is_right_angled(corners)
  claim if succeeds {
    every cube: Cube {
      result.sum(side => if side.y.has(cube.y) { side.turn_left_of(cube) } else { 0 })
        == winding(corners, cube)
    }
  }

  // The outline is closed, so it crosses any line as often one way as the other.
  claim if succeeds {
    every cube: Cube {
      result.sum(side => if side.y.has(cube.y) { Int(side.turn) } else { 0 }) == 0
    }
  }

  var sides = List<Side>()
  for at, from in corners {
    invariant every i in 0..at {
      corners[i].0 == corner_after(corners, i).0 or corners[i].1 == corner_after(corners, i).1
    }

    invariant every cube: Cube {
      sides.sum(side => if side.y.has(cube.y) { side.turn_left_of(cube) } else { 0 })
        == range_list(0, at).sum(i => passing(corners, i, cube))
    }

    invariant every cube: Cube {
      sides.sum(side => if side.y.has(cube.y) { Int(side.turn) } else { 0 })
        == if at == 0 {
          0
        } else {
          Int(corners[0].1 <= cube.y) - Int(corner_after(corners, at - 1).1 <= cube.y)
        }
    }

    to = corners[(at + 1) % corners.size]
    if from.1 == to.1 { continue }
    if from.0 != to.0 { fail Problem.slanted(from, to) }

    y = Span { low: min(from.1, to.1), high: max(from.1, to.1) }
    sides.push(Side { x: from.0, y, turn: if from.1 < to.1 { 1 } else { -1 } })
  }

  sides
}

// Goes along a line from left to right. The run that began at `low` ends where the winding changes,
// which sides at the same x only do together.
fn enclosed_runs(sides: [Side]) -> List<Run> {
  claim if sides.sum(side => Int(side.turn)) == 0 {
    every cube: Cube {
      result.count(run => run.x.has(cube.x)) == Int(turns_left_of(sides, cube) != 0)
    }
  }

  claim every run in result {
    every cube: Cube {
      if run.x.has(cube.x) { run.winding == turns_left_of(sides, cube) }
    }
  }

  in_order = sides.sorted_by(side => side.x)
  var runs = List<Run>(), turns = 0, winding = 0, low: Coordinate = -reach
  for at, side in in_order {
    invariant turns == in_order[..at].sum(passed => Int(passed.turn))
    invariant if at < in_order.size { low <= in_order[at].x } else { winding == turns }
    invariant every cube: Cube {
      if low <= cube.x and (at == in_order.size or cube.x < in_order[at].x) {
        turns_left_of(sides, cube) == winding
      }
    }

    invariant every cube: Cube {
      runs.count(run => run.x.has(cube.x)) == Int(cube.x < low and turns_left_of(sides, cube) != 0)
    }

    turns += side.turn
    if in_order.get(at + 1) is some(next) and next.x == side.x { continue }

    prove every cube: Cube {
      if side.x <= cube.x and (at + 1 == in_order.size or cube.x < in_order[at + 1].x) {
        turns_left_of(sides, cube) == turns
      }
    } by {
      first_are_left(in_order, at + 1, cube)
    }

    if turns == winding { continue }
    if winding != 0 { runs.push(Run { x: Span { low, high: side.x }, winding }) }
    (winding, low) = (turns, side.x)
  }

  runs
}

proof fn first_are_left(sides: [Side], count: Int, cube: Cube) {
  require 0 <= count <= sides.size, every i, side in sides { (i < count) == (side.x <= cube.x) }
  decreases sides.size
  claim turns_left_of(sides, cube) == sides[..count].sum(side => Int(side.turn))

  if sides.size > 0 {
    first_are_left(sides[..sides.size - 1], min(count, sides.size - 1), cube)
  }
}

// This checks `winding` itself, on the one outline whose inside needs no definition.
pub proof fn rectangle_encloses_its_box(box: Box, cube: Cube) {
  spec (x, y) = (box.x, box.y)
  claim winding([(x.low, y.low), (x.low, y.high), (x.high, y.high), (x.high, y.low)], cube)
    == Int(x.has(cube.x) and y.has(cube.y))
}
