import ./model { Sketch }
import ./samples { holds, small_spots, spots_in }

test "each spot is in one lot, which names its claimants" (sketch: Sketch) {
  register = Register(sketch.plan())
  for spot in small_spots() {
    holding = sketch.holding(spot)
    found = register.lots.filter(lot => holds(lot.box, spot)).map(lot => lot.holding)
    if holding.is_inside or holding.claimants.size > 0 {
      expect found == [holding]
    } else {
      expect found.is_empty()
    }
  }
}

test "each spot is in one box of one region" (sketch: Sketch) {
  regions = Register(sketch.plan()).regions()
  listed =
    regions.flat_map(region => region.boxes.flat_map(spots_in).map(spot => (spot, region.holding)))
  expect listed.sorted_by(((spot, _)) => spot)
    == small_spots()
      .sorted()
      .filter(spot => sketch.is_inside(spot) or sketch.claimants(spot).size > 0)
      .map(spot => (spot, sketch.holding(spot)))
}
