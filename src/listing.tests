import ./model { Sketch, Thin }
import ./register { Register }
import ./samples { small_spots, spots_in }

test "each spot is in one box, of the walls or of one region" (sketch: Sketch, thickest: Thin?) {
  Listing { walls, regions } = Listing(Inspection(Register(sketch.plan()), thickest))
  nobody = Holding { is_inside: true, claimants: Set() }
  listed = walls.flat_map(spots_in).map(spot => (spot, nobody)) + regions.flat_map(
    region => region.boxes.flat_map(spots_in).map(spot => (spot, region.holding))
  )
  expect listed.sorted_by(((spot, _)) => spot)
    == small_spots()
      .sorted()
      .filter(spot => sketch.is_inside(spot) or sketch.claimants(spot).size > 0)
      .map(spot => (spot, sketch.holding(spot)))
}
