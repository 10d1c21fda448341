import ./samples { SmallBox, box, holds, small_spots }

test "the eighths of a cube become one box" {
  eighths = samples.spots_in(box(0, 2, 0, 2, 0, 2)).map(samples.box_at)
  expect redraw(eighths) == [box(0, 2, 0, 2, 0, 2)]
}

test "the same space is filled once, however it was drawn" (drawn: List<SmallBox>) {
  boxes = drawn.map(small => small.box())
  filled = small_spots().filter(spot => boxes.any(part => holds(part, spot)))
  redrawn = redraw(boxes)
  expect redrawn.flat_map(samples.spots_in).sorted() == filled.sorted()
  expect redraw(filled.map(samples.box_at)) == redrawn
}
