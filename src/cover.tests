import ./samples { SmallBox, box, holds, spots_in }

test "each spot of the region that's in no box is listed once" (
  region: SmallBox,
  drawn: List<SmallBox>,
) {
  boxes = drawn.map(small => small.box())
  for within in [region.box(), box(-2, 4, -2, 4, -2, 4)] {
    expect uncovered(within, boxes).flat_map(spots_in).sorted()
      == spots_in(within).filter(spot => not boxes.any(part => holds(part, spot))).sorted()
  }
}

test "the space above a slope has a box or two for each step, however the slope is drawn" {
  steps = 300
  bands = List.filled_by(steps, step => box(step, step + 1, 0, 9, 0, step + 1))
  layers = List.filled_by(steps, step => box(step, steps, 0, 9, step, step + 1))
  contours = List.filled_by(steps, step => box(step, steps, 0, 9, 0, step + 1))
  slope = each(bands, layers, contours, bands + layers + contours)
  expect uncovered(box(0, steps, 0, 9, 0, steps), slope).size <= 2 * steps
}
