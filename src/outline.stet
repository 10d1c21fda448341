// Turns a right-angled outline into boxes.
import ./space { Box, Coordinate, Span }
import ./sweep

// x, and then y.
pub type Corner = (Coordinate, Coordinate)

pub type Problem = slanted(from: Corner, to: Corner) | crosses_itself | encloses_nothing

pub Problem is Shown {
  fn text(self) -> Text {
    match self {
      :slanted(from, to) => "the side from [{from.0}, {from.1}] to [{to.0}, {to.1}] is slanted"
      :crosses_itself => "the outline crosses itself"
      :encloses_nothing => "the outline encloses no area"
    }
  }
}

// A side that runs along y. `turn` is what crossing it from the left adds to the number of times
// that the outline winds around a point.
data Side { x: Coordinate, y: Span, turn: i8 }

Side is sweep.Swept {
  fn span(self) -> Span { @y }
  fn section(present: [Side]) -> List<Run> { enclosed_runs(present) }
}

// Returns boxes that don't overlap, and that fill the outline between two heights. The outline may
// run either way around, and may touch itself, as it has to in order to go around a shaft.
pub fn fill(corners: [Corner], heights: Span) -> List<Box> {
  strips = sweep.extrude(sides_along_y(corners))
  (first, _) = strips.first() else fail Problem.encloses_nothing
  if first.winding.abs() != 1 or strips.any(((run, _)) => run.winding != first.winding) {
    fail Problem.crosses_itself
  }

  strips.map(((run, y)) => Box { x: run.x, y, z: heights })
}

fn sides_along_y(corners: [Corner]) -> List<Side> {
  var sides = List<Side>()
  for at, from in corners {
    to = corners[(at + 1) % corners.size]
    if from.1 == to.1 { continue }
    if from.0 != to.0 { fail Problem.slanted(from, to) }

    y = Span { low: min(from.1, to.1), high: max(from.1, to.1) }
    sides.push(Side { x: from.0, y, turn: if from.1 < to.1 { 1 } else { -1 } })
  }

  sides
}

// A stretch of a line that the outline winds around the same number of times, other than 0.
data Run { x: Span, winding: Int }

fn enclosed_runs(sides: [Side]) -> List<Run> {
  var runs = List<Run>(), winding = 0, low: Coordinate = 0
  for together in sides.sorted_by(side => side.x).chunks_by(side => side.x) {
    turn = together.sum(side => Int(side.turn))
    if turn == 0 { continue }

    high = together[0].x
    if winding != 0 { runs.push(Run { x: Span { low, high }, winding }) }
    winding += turn
    low = high
  }

  runs
}
