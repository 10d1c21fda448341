import random
import ./samples { SmallBox, box, holds, small_spots }
import ./space { Axis, Span }

test "the eighths of a cube become one box" {
  eighths = samples.spots_in(box(0, 2, 0, 2, 0, 2)).map(samples.box_at)
  expect redraw(eighths) == [box(0, 2, 0, 2, 0, 2)]
}

test "a long row is joined into one box" {
  row = box(0, 500, 0, 1, 0, 1)
  expect redraw(samples.spots_in(row).map(samples.box_at)) == [row]
}

test "the same space is filled once, however it was drawn" (drawn: List<SmallBox>) {
  boxes = drawn.map(small => small.box())
  filled = small_spots().filter(spot => boxes.any(part => holds(part, spot)))
  redrawn = redraw(boxes)
  expect redrawn.flat_map(samples.spots_in).sorted() == filled.sorted()
  expect redraw(filled.map(samples.box_at)) == redrawn
}

const steps = 256

test "a slope that's drawn in bands or by its contours is redrawn as layers" {
  bands = List.filled_by(steps, step => box(step, step + 1, 0, 9, 0, step + 1))
  contours = List.filled_by(steps, step => box(step, steps, 0, 9, 0, step + 1))
  expect redraw(each(bands, contours, bands.reversed() + contours))
    == List.filled_by(steps, step => box(step, steps, 0, 9, step, step + 1))
}

test "a diagonal wall under a slope has a box for each pair of steps that meet" {
  bands = List.filled_by(steps, step => box(step, step + 1, 0, steps - step, 0, step + 1))
  expect redraw(bands).size == steps * (steps + 1) / 2
}

// The plain way to redraw. The slices are 1 cm thick along the axis, and lowest first.
fn stacked(slices: [Box], axis: Axis) -> List<Box> {
  var stacks = List<Box>()
  for slice in slices {
    span = slice.along(axis)
    under = stacks.find_where(
      stack => stack.along(axis).high == span.low and stack.with_span(axis, span) == slice
    )
    if under is some(at) {
      stacks[at] = slice.with_span(axis, Span { ..span, low: stacks[at].along(axis).low })
    } else {
      stacks.push(slice)
    }
  }

  stacks
}

test "cubes are joined along x, then y, then z" (seed: u64) {
  var rng = random.new(seed)
  density = rng.float()
  cubes = small_spots().filter(_ => rng.chance(density)).map(samples.box_at)
  expect redraw(cubes) == stacked(stacked(stacked(cubes, :x), :y), :z)
}

test "space that goes as far as a plan can is redrawn" {
  (lower, upper) = space.everywhere().split(each(Axis.all), 0)
  expect redraw([upper, lower]) == [space.everywhere()]
  expect redraw([upper]) == [upper]
}
