import ./model { Sketch }
import ./samples { box, plan_of, small_spots }

test "flats on split levels share only the wall where their heights overlap" {
  plan = plan_of([("a", box(0, 4, 0, 5, 0, 3)), ("b", box(4, 8, 0, 5, 2, 5))])
  found = borders(Register(plan))
  expect found.size == 2
  expect found[("a", "b")] == Border { wall: 5 } and found[("b", "a")] == Border { wall: 5 }
}

test "one unit's ceiling is the other's floor" {
  plan = plan_of([("a", box(0, 4, 0, 5, 0, 3)), ("b", box(2, 8, 0, 5, 3, 5))])
  found = borders(Register(plan))
  expect found[("a", "b")] == Border { ceiling: 10 } and found[("b", "a")] == Border { floor: 10 }
}

test "an edge, a corner, a gap or an overlap doesn't make neighbors" {
  other =
    each(box(4, 8, 0, 5, 3, 6), box(4, 8, 5, 9, 3, 6), box(5, 8, 0, 5, 0, 3), box(3, 8, 0, 5, 0, 3))
  expect borders(Register(plan_of([("a", box(0, 4, 0, 5, 0, 3)), ("b", other)]))).is_empty()
}

test "borders are counts of the faces of spots" (sketch: Sketch) {
  var expected = Map<(Text, Text), Border>()
  for spot in small_spots() {
    here = sketch.claimants(spot)
    for beyond in samples.around(spot) {
      there = sketch.claimants(beyond)
      for unit in here.filter(name => not there.has(name)) {
        for neighbor in there.filter(name => not here.has(name)) {
          model.add_face(edit expected.get_or_insert((unit, neighbor), Border {}), spot, beyond)
        }
      }
    }
  }

  expect borders(Register(sketch.plan())) == expected
}
