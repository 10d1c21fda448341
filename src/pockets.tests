import ./model { Sketch }
import ./plan { Plan, Unit }
import ./samples { Spot, around, box, flood, small_spots, spots_in }

test "gaps that meet only at an edge are two pockets" {
  flat = Unit { name: "a", kind: :apartment, boxes: [box(0, 1, 1, 2, 0, 3), box(1, 2, 0, 1, 0, 3)] }
  expect find(Register(Plan { building: [box(0, 2, 0, 2, 0, 3)], units: [flat] })) == [
    Pocket { boxes: [box(0, 1, 0, 1, 0, 3)], neighbors: ["a"] },
    Pocket { boxes: [box(1, 2, 1, 2, 0, 3)], neighbors: ["a"] },
  ]
}

test "pockets are what a flood fills" (sketch: Sketch) {
  free = Set.of(
    small_spots().filter(spot => sketch.is_inside(spot) and sketch.claimants(spot).is_empty())
  )
  var expected = List<(List<Spot>, List<Text>)>()
  for spot in free {
    if expected.any(((spots, _)) => spots.has(spot)) { continue }
    spots = flood(spot, free)
    names = spots.flat_map(around).flat_map(beyond => sketch.claimants(beyond))
    expected.push((spots, Set.of(names).keys().sorted()))
  }

  found = find(Register(sketch.plan()))
  expect found.map(pocket => (pocket.boxes.flat_map(spots_in).sorted(), pocket.neighbors))
    == expected
}
