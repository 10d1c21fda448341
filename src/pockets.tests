import ./model { Sketch }
import ./register { Register }
import ./samples { Spot, around, box, flood, plan_of, small_spots, spots_in }

test "gaps that meet only at an edge are two pockets" {
  flat = [("a", box(0, 1, 1, 2, 0, 3)), ("a", box(1, 2, 0, 1, 0, 3))]
  register = Register(plan_of(flat, [box(0, 2, 0, 2, 0, 3)]))
  expect find(Inspection(register, none)) == [
    Pocket { boxes: [box(0, 1, 0, 1, 0, 3)], neighbors: ["a"] },
    Pocket { boxes: [box(1, 2, 1, 2, 0, 3)], neighbors: ["a"] },
  ]
}

test "pockets that only a wall links are separate, and aren't next to the units along it" {
  flats = [("a", box(4, 6, 1, 4, 0, 3)), ("b", box(6, 7, 1, 4, 0, 3)), ("c", box(7, 9, 1, 4, 0, 3))]
  register = Register(plan_of(flats, [box(0, 13, 0, 4, 0, 3)]))
  expect find(Inspection(register, 1)) == [
    Pocket { boxes: [box(0, 4, 0, 4, 0, 3)], neighbors: ["a"] },
    Pocket { boxes: [box(9, 13, 0, 4, 0, 3)], neighbors: ["c"] },
  ]
}

test "pockets are what a flood fills" (sketch: Sketch) {
  free = Set.of(
    small_spots().filter(spot => sketch.is_inside(spot) and sketch.claimants(spot).is_empty())
  )
  var expected = List<(List<Spot>, List<Text>)>()
  for spot in free {
    if expected.any(((spots, _)) => spots.has(spot)) { continue }
    spots = flood(spot, free)
    names = spots.flat_map(around).flat_map(beyond => sketch.claimants(beyond))
    expected.push((spots, Set.of(names).keys().sorted()))
  }

  found = find(Inspection(Register(sketch.plan()), none))
  expect found.map(pocket => (pocket.boxes.flat_map(spots_in).sorted(), pocket.neighbors))
    == expected
}
