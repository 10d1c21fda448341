// Says who claims each part of a building.
import ./division
import ./measure
import ./plan { Holding, Plan, Status }
import ./space { Box, Cube, takes_in }
import ./tidy

// A box that has the same holding throughout.
pub data Lot { box: Box, holding: Holding }

// The lots leave out nothing but open air, don't overlap, and say what the plan does.
pub spec fn divide_up(lots: [Lot], plan: Plan) -> Bool {
  (every cube: Cube {
    Int(plan.is_inside(cube) or plan.is_claimed(cube)) <= lots.count(lot => lot.box.has(cube)) <= 1
  })
    and every lot in lots {
      every cube: Cube {
        if lot.box.has(cube) { lot.holding.describes(plan, cube) }
      }
    }
}

pub type Register { pub readonly plan: Plan, pub readonly lots: List<Lot> }
  // Whatever is in the building or is claimed is in exactly one lot, and nothing else is in any.
  claim every cube: Cube {
    @lots.count(lot => lot.box.has(cube))
      == if @plan.is_inside(cube) or @plan.is_claimed(cube) { 1 } else { 0 }
  }

  // A lot names exactly the units that claim it.
  claim every lot in @lots {
    every cube: Cube {
      if lot.box.has(cube) { lot.holding.describes(@plan, cube) }
    }
  }

pub fn Register.new(take plan: Plan) -> Register {
  claim identical(result.plan, old plan)

  cells = division.divide(plan.pieces())
  all_lots = cells.map(cell => Lot { box: cell.box, holding: Holding.of(cell.labels) })
  prove every lot in all_lots {
    every cube: Cube {
      if lot.box.has(cube) { lot.holding.describes(plan, cube) }
    }
  }

  prove every cube: Cube {
    all_lots.count(lot => lot.box.has(cube)) == cells.count(cell => cell.box.has(cube))
  }

  proof measure.selection_adds_up(
    all_lots,
    lot => lot.box,
    lot => not lot.holding.is_open_air(),
    cube => plan.is_inside(cube) or plan.is_claimed(cube),
  )
  Register { plan, lots: all_lots.filter(lot => not lot.holding.is_open_air()) }
}

pub fn Register.claimed_lots(self) -> List<Lot> {
  claim every cube: Cube {
    result.count(lot => lot.box.has(cube)) == Int(@plan.is_claimed(cube))
  }

  claim every lot in result { @lots.has(lot) }

  proof measure.selection_adds_up(
    @lots,
    lot => lot.box,
    lot => not lot.holding.claimants.is_empty(),
    cube => @plan.is_claimed(cube),
  )
  @lots.filter(lot => not lot.holding.claimants.is_empty())
}

pub fn Register.lots_with(self, status: Status) -> List<Lot> {
  claim every cube: Cube {
    result.count(lot => lot.box.has(cube)) == Int(@plan.has_status(cube, status))
  }

  claim every lot in result { @lots.has(lot) and lot.holding.status() == status }

  proof measure.selection_adds_up(
    @lots,
    lot => lot.box,
    lot => lot.holding.status() == status,
    cube => @plan.has_status(cube, status),
  )
  @lots.filter(lot => lot.holding.status() == status)
}

// All the space that has one holding.
pub data Region { holding: Holding, boxes: List<Box> }

// The regions and their boxes are lowest first, and don't depend on how the plan was drawn.
pub fn Register.regions(self, status: Status) -> List<Region> {
  // Whatever has the status is in exactly one box, and nothing else is in any.
  claim every cube: Cube {
    result.sum(region => region.boxes.count(box => box.has(cube)))
      == Int(@plan.has_status(cube, status))
  }

  // A region has some space, and names exactly the units that claim it.
  claim every region in result { not region.boxes.is_empty() }
  claim every region in result {
    every cube: Cube {
      if takes_in(region.boxes, cube) {
        region.holding.describes(@plan, cube) and @plan.has_status(cube, status)
      }
    }
  }

  tidy
    .gather(@lots_with(status), lot => lot.box, lot => lot.holding.key())
    .map(group => Region { holding: group.sample.holding, boxes: group.boxes })
}
