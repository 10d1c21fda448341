import ./samples { SmallBox, box, holds, small_spots }

test "the eighths of a cube become one box" {
  eighths = samples.spots_in(box(0, 2, 0, 2, 0, 2)).map(samples.box_at)
  expect redraw(eighths) == [box(0, 2, 0, 2, 0, 2)]
}

test "boxes are joined across batches" {
  size = each(batch_size, batch_size + 1, 3 * batch_size)
  row = box(0, size, 0, 1, 0, 1)
  expect redraw(samples.spots_in(row).map(samples.box_at)) == [row]
}

test "the same space is filled once, however it was drawn" (drawn: List<SmallBox>) {
  boxes = drawn.map(small => small.box())
  filled = small_spots().filter(spot => boxes.any(part => holds(part, spot)))
  redrawn = redraw(boxes)
  expect redrawn.flat_map(samples.spots_in).sorted() == filled.sorted()
  expect redraw(filled.map(samples.box_at)) == redrawn
}

const steps = 2 * batch_size

test "a slope that's drawn in bands or by its contours is redrawn as layers" {
  bands = List.filled_by(steps, step => box(step, step + 1, 0, 9, 0, step + 1))
  contours = List.filled_by(steps, step => box(step, steps, 0, 9, 0, step + 1))
  expect redraw(each(bands, contours, bands.reversed() + contours))
    == List.filled_by(steps, step => box(step, steps, 0, 9, step, step + 1))
}

test "a diagonal wall under a slope has a box for each pair of steps that meet" {
  bands = List.filled_by(steps, step => box(step, step + 1, 0, steps - step, 0, step + 1))
  expect redraw(bands).size == steps * (steps + 1) / 2
}
