import ./model { Sketch }
import ./samples { holds, small_spots }

test "each spot is in one lot, which names its claimants" (sketch: Sketch) {
  register = Register(sketch.plan())
  for spot in small_spots() {
    holding = sketch.holding(spot)
    found = register.lots.filter(lot => holds(lot.box, spot)).map(lot => lot.holding)
    if holding.is_inside or holding.claimants.size > 0 {
      expect found == [holding]
    } else {
      expect found.is_empty()
    }
  }
}
