// Redraws a space with few boxes, for people to read.
import ./space { Box, Span }
import ./sweep

// Returns boxes that don't overlap and that fill the same space, lowest first. They depend only on
// that space, and not on how it was drawn.
pub fn redraw(boxes: [Box]) -> List<Box> {
  slabs =
    sweep.extrude(boxes, box => box.z, slab => sweep.extrude(slab, box => box.y, joined_along_x))
  slabs.map((((x, y), z)) => Box { x, y, z }).sorted_by(box => box.position())
}

fn joined_along_x(row: [Box]) -> List<Span> {
  var runs = List<Span>()
  for span in row.map(box => box.x).sorted_by(span => span.low) {
    if edit runs.last() is some(run) and span.low <= run.high {
      run = Span { ..run, high: max(run.high, span.high) }
    } else {
      runs.push(span)
    }
  }

  runs
}
