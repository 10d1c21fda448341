import ./model { Shell, Sketch, Thin }
import ./samples { box, plan_of, small_spots }

test "units don't face each other at an edge, where they touch, or over a wider gap" {
  other = each(box(5, 8, 5, 9, 0, 3), box(4, 8, 0, 5, 0, 3), box(8, 9, 0, 5, 0, 3))
  plan = plan_of([("a", box(0, 4, 0, 5, 0, 3)), ("b", other)])
  expect between_units(Register(plan), 3).is_empty()
}

test "a centimeter of open air in a wall isn't crossed" {
  building = [box(0, 5, 0, 9, 0, 9), box(6, 9, 0, 9, 0, 9)]
  plan = plan_of([("a", box(0, 4, 0, 5, 0, 3)), ("b", box(7, 9, 0, 5, 0, 3))], building)
  expect between_units(Register(plan), 3).is_empty()
}

test "units that dispute both sides of a slab face each other upward and downward" {
  (below, above) = (box(0, 4, 0, 5, 0, 3), box(0, 4, 0, 5, 5, 9))
  plan = plan_of([("a", below), ("a", above), ("b", below), ("b", above)])
  facing = Facing { border: Border { floor: 20, ceiling: 20 }, thinnest: 2 }
  expect between_units(Register(plan), 3)
    == Map.of_pairs([(("a", "b"), facing), (("b", "a"), facing)])
}

test "units face what a line from each of their spots finds" (
  sketch: Sketch,
  shell: Shell,
  thickest: Thin,
) {
  drawn = sketch.within(shell)
  var expected = Map<(Text, Text), Facing>()
  for spot in small_spots() {
    for (_, beyond) in drawn.across_walls(spot, thickest) {
      length = (beyond.0 - spot.0 + beyond.1 - spot.1 + beyond.2 - spot.2).abs() - 1
      for unit in drawn.claimants(spot) {
        for other in drawn.claimants(beyond).filter(name => name != unit) {
          edit facing =
            expected.get_or_insert((unit, other), Facing { border: Border {}, thinnest: length })
          model.add_face(edit facing.border, spot, beyond)
          if length < facing.thinnest { facing.thinnest = length }
        }
      }
    }
  }

  expect between_units(Register(drawn.plan()), thickest) == expected
}
