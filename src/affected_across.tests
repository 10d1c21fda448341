import ./affected_beside
import ./facing
import ./model { Shell, Sketch, Thin }
import ./neighbors { Border }
import ./register { Register }
import ./samples { Spot, box, plan_of, small_spots }

test "an area that both versions give counts once, though the slab changes" {
  before = plan_of([("a", box(0, 6, 0, 4, 0, 3)), ("above", box(0, 4, 0, 4, 4, 9))])
  after = plan_of([("b", box(0, 6, 0, 4, 0, 3)), ("above", box(2, 5, 0, 4, 5, 9))])
  sold: ChangeKey = ((true, ["a"]), (true, ["b"]))
  expect find(Amendment(before, after), 2)[sold] == Map.of_pairs([("above", Border { floor: 20 })])
}

test "space doesn't face a unit that's only there when that space is unclaimed" {
  before = plan_of([("a", box(0, 4, 0, 4, 0, 3))])
  after = plan_of([("above", box(0, 4, 0, 4, 4, 9))])
  expect find(Amendment(before, after), 2).is_empty()
}

test "the units are those that a line from each spot that changes hands finds" (
  earlier: Sketch,
  later: Sketch,
  shell: Shell,
  thickest: Thin,
) {
  (before, after) = (earlier.within(shell), later.within(shell))
  var expected: Affected = Map()
  for spot in small_spots() {
    (had, has) = (before.claimants(spot), after.claimants(spot))
    if had == has { continue }

    var faced = Set<(Text, Spot)>()
    for version in [before, after] {
      for (first, beyond) in version.across_walls(spot, thickest) {
        faced.extend(version.claimants(beyond).map(name => (name, first)))
      }
    }

    key = ((before.is_inside(spot), had), (after.is_inside(spot), has))
    for (name, first) in faced {
      if had.has(name) or has.has(name) { continue }
      edit borders = expected.get_or_insert(key, Map())
      model.add_face(edit borders.get_or_insert(name, Border {}), first, spot)
    }
  }

  expect find(Amendment(before.plan(), after.plan()), thickest) == expected
}

// This doesn't go by the rule for who's affected, but by who would notice.
test "in the same building, a unit that faces others differently is named somewhere" (
  earlier: Sketch,
  later: Sketch,
  shell: Shell,
  thickest: Thin,
) {
  before = earlier.within(shell)
  after = Sketch { ..later, building: before.building }
  amendment = Amendment(before.plan(), after.plan())
  var told = Set<Text>()
  for transfer in amendment.transfers() { told.add_all(transfer.change.claimants()) }
  for _, borders in affected_beside.find(amendment) { told.extend(borders.keys()) }
  for _, borders in find(amendment, thickest) { told.extend(borders.keys()) }

  had = facing.between_units(Register(before.plan()), thickest)
  has = facing.between_units(Register(after.plan()), thickest)
  for pair in had.keys() + has.keys() {
    if had.get(pair) != has.get(pair) { expect told.has(pair.0) }
  }
}
