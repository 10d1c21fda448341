import ./model { Sketch }
import ./neighbors { Border }
import ./register
import ./samples { around, box, plan_of, small_spots }

test "a wall that moves affects the unit above it, but not one at an edge or on the far side" {
  others = [
    ("above", box(0, 9, 0, 4, 3, 6)),
    ("edge", box(0, 9, 4, 9, 3, 6)),
    ("far", box(8, 9, 0, 4, 0, 3)),
  ]
  before = plan_of(others + [("a", box(0, 4, 0, 4, 0, 3)), ("b", box(4, 8, 0, 4, 0, 3))])
  after = plan_of(others + [("a", box(0, 6, 0, 4, 0, 3)), ("b", box(6, 8, 0, 4, 0, 3))])
  expect find(Amendment(before, after)).values() == [Map.of_pairs([("above", Border { floor: 8 })])]
}

test "the neighbors are those of each spot that changes hands" (before: Sketch, after: Sketch) {
  var expected = Map<ChangeKey, Map<Text, Border>>()
  for spot in small_spots() {
    (had, has) = (before.claimants(spot), after.claimants(spot))
    if had == has { continue }

    key = ((before.is_inside(spot), had), (after.is_inside(spot), has))
    for beyond in around(spot) {
      for name in Set.of(before.claimants(beyond) + after.claimants(beyond)) {
        if had.has(name) or has.has(name) { continue }
        edit borders = expected.get_or_insert(key, Map())
        model.add_face(edit borders.get_or_insert(name, Border {}), beyond, spot)
      }
    }
  }

  expect find(Amendment(before.plan(), after.plan())) == expected
}

// This doesn't go by the rule for who's affected, but by who would notice.
test "a unit whose borders change is named in a transfer, or as a neighbor of one" (
  before: Sketch,
  after: Sketch,
) {
  amendment = Amendment(before.plan(), after.plan())
  var told = Set<Text>()
  for transfer in amendment.transfers() { told.add_all(transfer.change.claimants()) }
  for _, borders in find(amendment) { told.extend(borders.keys()) }

  had = neighbors.borders(register.Register(before.plan()))
  has = neighbors.borders(register.Register(after.plan()))
  for pair in had.keys() + has.keys() {
    if had.get(pair) != has.get(pair) { expect told.has(pair.0) }
  }
}
