import ./model { Sketch }
import ./samples { Spot, box, box_at, plan_of, small_spots, spots_in }

test "a unit that moves by a centimeter has two transfers, though its volume is the same" {
  before = plan_of([("a", box(0, 4, 0, 4, 0, 4))])
  after = plan_of([("a", box(0, 4, 0, 4, 1, 5))])
  transfers = Amendment(before, after).transfers()
  expect transfers.flat_map(transfer => transfer.boxes)
    == [box(0, 4, 0, 4, 0, 1), box(0, 4, 0, 4, 4, 5)]
  expect transfers.map(transfer => transfer.change.after.claimants.size) == [0, 1]
}

test "a plan that's redrawn a centimeter at a time, in another order, has no changes" (
  sketch: Sketch,
) {
  original = sketch.plan()
  redrawn = Plan {
    building: original.building.flat_map(spots_in).map(box_at),
    units: original.units.reversed()
      .map(unit => Unit { ..unit, boxes: unit.boxes.flat_map(spots_in).map(box_at) }),
  }

  amendment = Amendment(original, redrawn)
  expect amendment.transfers().is_empty() and amendment.building_changes().is_empty()
}

fn by_spot(differences: [Difference]) -> List<(Spot, Change)> {
  differences
    .flat_map(
      difference => difference.boxes.flat_map(spots_in).map(spot => (spot, difference.change))
    )
    .sorted_by(((spot, _)) => spot)
}

test "each spot that changes is listed once" (before: Sketch, after: Sketch) {
  var transferred = List<(Spot, Change)>(), rebuilt = List<(Spot, Change)>()
  for spot in small_spots().sorted() {
    change = Change { before: before.holding(spot), after: after.holding(spot) }
    if before.claimants(spot) != after.claimants(spot) {
      transferred.push((spot, change))
    } else if before.is_inside(spot) != after.is_inside(spot) {
      rebuilt.push((spot, change))
    }
  }

  amendment = Amendment(before.plan(), after.plan())
  expect by_spot(amendment.transfers()) == transferred
  expect by_spot(amendment.building_changes()) == rebuilt
}

test "balances are counts of spots" (before: Sketch, after: Sketch) {
  var expected = Map<Text, Balance>()
  for who in model.Who.all {
    balance = Balance {
      kept: small_spots().count(spot => before.gives(who, spot) and after.gives(who, spot)),
      gained: small_spots().count(spot => not before.gives(who, spot) and after.gives(who, spot)),
      lost: small_spots().count(spot => before.gives(who, spot) and not after.gives(who, spot)),
    }

    if balance != Balance {} { expected[who.name] = balance }
  }

  expect Amendment(before.plan(), after.plan()).balances() == expected
}
