import ./model { Shell, Sketch, Thin }
import ./samples { Spot, box, plan_of, small_spots, spots_in }
import ./space { Axis, Span, reach }
import ./thickness { Thickness }

fn inspect(building: Box, claimed: List<Box>, thickest: Thickness?) -> Inspection {
  Inspection(Register(plan_of(claimed.map(part => ("a", part)), [building])), thickest)
}

test "a gap as thick as the thickest wall is wall, and one that's a centimeter thicker isn't" {
  (axis, thickest) = (each(Axis.all), each(1, 30, 200))
  building = box(0, 900, 0, 900, 0, 900)
  slice = building.with_span(axis, Span { low: 0, high: 300 })
  gap = building.with_span(axis, Span { low: 300, high: 300 + thickest + each(0, 1) })
  rest = building.with_span(axis, Span { low: gap.along(axis).high, high: 900 })

  found = inspect(building, [slice, rest], thickest)
  if gap.along(axis).length() == thickest {
    expect tidy.redraw(found.wall_boxes) == [gap] and found.pocket_boxes.is_empty()
  } else {
    expect found.pocket_boxes == [gap] and found.wall_boxes.is_empty()
  }
}

test "the open air gives a probe no room, even at the ends of the range" {
  building = each(box(-reach, 61 - reach, 0, 99, 0, 99), box(reach - 61, reach, 0, 99, 0, 99))
  (low, high) = (building.x.low, building.x.high)
  flat = each(box(low, low + 30, 0, 99, 0, 99), box(high - 30, high, 0, 99, 0, 99))

  expect inspect(building, [flat], 30).pocket_boxes.sum(part => part.volume()) == 31 * 99 * 99
  expect inspect(building, [flat], 31).pocket_boxes.is_empty()
}

test "walls and pockets are what trying a probe at each spot finds" (
  sketch: Sketch,
  shell: Shell,
  thickest: Thin,
) {
  drawn = sketch.within(shell)
  free = Set.of(small_spots().filter(spot => drawn.is_unassigned(spot)))
  var roomy = Set<Spot>()
  for (x, y, z) in free {
    probe = spots_in(box(x, x + thickest + 1, y, y + thickest + 1, z, z + thickest + 1))
    if probe.all(spot => free.has(spot)) { roomy.extend(probe) }
  }

  found = Inspection(Register(drawn.plan()), thickest)
  expect found.pocket_boxes.flat_map(spots_in).sorted() == roomy.keys().sorted()
  expect found.wall_boxes.flat_map(spots_in).sorted() == free.difference(roomy).keys().sorted()
}
