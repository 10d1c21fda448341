import ./model { Sketch, Thin }
import ./plan { Plan, Unit }
import ./samples { box, small_spots }
import ./space { Box }

fn facing_of(building: List<Box>, a: List<Box>, b: List<Box>) -> Map<(Text, Text), Facing> {
  units = [("a", a), ("b", b)].map(((name, boxes)) => Unit { name, kind: :apartment, boxes })
  between_units(Register(Plan { building, units }), 3)
}

test "units don't face each other at an edge, where they touch, or over a wider gap" {
  other = each(box(5, 8, 5, 9, 0, 3), box(4, 8, 0, 5, 0, 3), box(8, 9, 0, 5, 0, 3))
  expect facing_of([box(0, 9, 0, 9, 0, 9)], [box(0, 4, 0, 5, 0, 3)], [other]).is_empty()
}

test "a centimeter of open air in a wall isn't crossed" {
  building = [box(0, 5, 0, 9, 0, 9), box(6, 9, 0, 9, 0, 9)]
  expect facing_of(building, [box(0, 4, 0, 5, 0, 3)], [box(7, 9, 0, 5, 0, 3)]).is_empty()
}

test "units that dispute both sides of a slab face each other upward and downward" {
  both = [box(0, 4, 0, 5, 0, 3), box(0, 4, 0, 5, 5, 9)]
  facing = Facing { border: Border { floor: 20, ceiling: 20 }, thinnest: 2 }
  expect facing_of([box(0, 9, 0, 9, 0, 9)], both, both)
    == Map.of_pairs([(("a", "b"), facing), (("b", "a"), facing)])
}

test "units face what a line from each of their spots finds" (
  sketch: Sketch,
  is_filled_out: Bool,
  thickest: Thin,
) {
  drawn = if is_filled_out { sketch.filled_out() } else { sketch }
  var expected = Map<(Text, Text), Facing>()
  for spot in small_spots() {
    for (_, beyond) in drawn.across_walls(spot, thickest) {
      length = (beyond.0 - spot.0 + beyond.1 - spot.1 + beyond.2 - spot.2).abs() - 1
      for unit in drawn.claimants(spot) {
        for other in drawn.claimants(beyond).filter(name => name != unit) {
          edit facing =
            expected.get_or_insert((unit, other), Facing { border: Border {}, thinnest: length })
          model.add_face(edit facing.border, spot, beyond)
          if length < facing.thinnest { facing.thinnest = length }
        }
      }
    }
  }

  expect between_units(Register(drawn.plan()), thickest) == expected
}
