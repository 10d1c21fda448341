// Divides a building's unassigned space into walls and pockets.
import ./cover
import ./plan { Holding, Plan }
import ./probe { fits_between, is_in_probe, rooms_between }
import ./register { Region, Register }
import ./space { Box, Cube, takes_in }
import ./tidy
import ./thickness

spec fn has_room_at(plan: Plan, corner: Cube, thickest: Int) -> Bool {
  every cube: Cube {
    if is_in_probe(corner, thickest, cube) { plan.has_status(cube, :unassigned) }
  }
}

pub spec fn is_pocket(plan: Plan, thickest: thickness.Thickness?, cube: Cube) -> Bool {
  limit = thickest else return plan.has_status(cube, :unassigned)
  any corner: Cube {
    is_in_probe(corner, limit, cube) and has_room_at(plan, corner, limit)
  }
}

pub spec fn is_wall(plan: Plan, thickest: thickness.Thickness?, cube: Cube) -> Bool {
  plan.has_status(cube, :unassigned) and not is_pocket(plan, thickest, cube)
}

// If no walls are expected, this is the same as `Plan.is_sound`.
pub spec fn is_sound_but_for_walls(plan: Plan, thickest: thickness.Thickness?) -> Bool {
  every cube: Cube {
    not plan.has_status(cube, :disputed)
      and not plan.has_status(cube, :outside)
      and not is_pocket(plan, thickest, cube)
  }
}

// If `thickest` is none, no walls are expected, and all unassigned space is in `pocket_boxes`.
// Those are loose boxes, which pockets.stet joins into pockets.
pub type Inspection {
  pub readonly register: Register,
  pub readonly thickest: thickness.Thickness?,
  pub readonly wall_boxes: List<Box>,
  pub readonly pocket_boxes: List<Box>,
}
  claim every cube: Cube {
    @wall_boxes.count(box => box.has(cube)) == Int(is_wall(@register.plan, @thickest, cube))
  }

  claim every cube: Cube {
    @pocket_boxes.count(box => box.has(cube)) == Int(is_pocket(@register.plan, @thickest, cube))
  }

pub fn Inspection.new(take register: Register, thickest: thickness.Thickness?) -> Inspection {
  claim identical(result.register, old register) and result.thickest == thickest

  (walls, pockets) = if thickest is some(limit) {
    walls_and_pockets(register.plan, limit)
  } else {
    (List<Box>(), unassigned_boxes(register))
  }

  Inspection { register, thickest, wall_boxes: walls, pocket_boxes: pockets }
}

fn unassigned_boxes(register: Register) -> List<Box> {
  claim every cube: Cube {
    result.count(box => box.has(cube)) == Int(register.plan.has_status(cube, :unassigned))
  }

  register.lots_with(:unassigned).map(lot => lot.box)
}

fn walls_and_pockets(plan: Plan, thickest: thickness.Thickness) -> (List<Box>, List<Box>) {
  claim every cube: Cube {
    result.0.count(box => box.has(cube)) == Int(is_wall(plan, thickest, cube))
  }

  claim every cube: Cube {
    result.1.count(box => box.has(cube)) == Int(is_pocket(plan, thickest, cube))
  }

  obstacles = obstacles_in(plan)
  pockets = tidy.redraw(rooms_between(obstacles, thickest))

  // These steps spare the prover a long search.
  prove every corner: Cube {
    fits_between(obstacles, corner, thickest) == has_room_at(plan, corner, thickest)
  }

  prove every cube: Cube { takes_in(pockets, cube) == is_pocket(plan, thickest, cube) }

  (cover.uncovered(space.everywhere(), obstacles + pockets), pockets)
}

// Each unassigned cube is wall or pocket, and not both, and no other cube is either.
pub proof fn make_up_unassigned(plan: Plan, thickest: thickness.Thickness?) {
  claim every cube: Cube {
    Int(is_wall(plan, thickest, cube)) + Int(is_pocket(plan, thickest, cube))
      == Int(plan.has_status(cube, :unassigned))
  }
}

// The regions' boxes don't depend on how the plan was drawn.
pub fn Inspection.regions(self) -> List<Region> {
  spec plan = @register.plan

  // Whatever is in the building or is claimed is in exactly one box, and nothing else is in any.
  claim every cube: Cube {
    result.sum(region => region.boxes.count(box => box.has(cube)))
      == Int(plan.is_inside(cube) or plan.is_claimed(cube))
  }

  // A region has some space, names exactly the units that claim it, and says whether it's wall.
  claim every region in result { not region.boxes.is_empty() }
  claim every region in result {
    every cube: Cube {
      if takes_in(region.boxes, cube) {
        region.holding.describes(plan, cube) and region.is_wall == is_wall(plan, @thickest, cube)
      }
    }
  }

  claimed =
    @register.regions(:singly_claimed) + @register.regions(:disputed) + @register.regions(:outside)
  walls = unassigned_region(@wall_boxes, is_wall: true)
  pockets = unassigned_region(@pocket_boxes, is_wall: false)
  prove every cube: Cube {
    takes_in(@wall_boxes, cube) == is_wall(plan, @thickest, cube)
  }

  prove every cube: Cube {
    takes_in(@pocket_boxes, cube) == is_pocket(plan, @thickest, cube)
  }

  claimed + walls + pockets
}

// There's none if there are no boxes.
fn unassigned_region(boxes: [Box], is_wall: Bool) -> List<Region> {
  claim every cube: Cube {
    result.sum(region => region.boxes.count(box => box.has(cube))) == Int(takes_in(boxes, cube))
  }

  claim every region in result {
    not region.boxes.is_empty()
      and region.is_wall == is_wall
      and region.holding.is_inside
      and region.holding.claimants.is_empty()
  }

  claim every region in result {
    every cube: Cube { takes_in(region.boxes, cube) == takes_in(boxes, cube) }
  }

  if boxes.is_empty() { return [] }
  prove takes_in(boxes, boxes[0].corner())
  nobody = Holding { is_inside: true, claimants: Set() }
  [Region { holding: nobody, boxes: tidy.redraw(boxes), is_wall }]
}

// All the space that isn't unassigned.
fn obstacles_in(plan: Plan) -> List<Box> {
  claim every cube: Cube {
    plan.has_status(cube, :unassigned)
      == (space.everywhere().has(cube) and not takes_in(result, cube))
  }

  outdoors = cover.uncovered(space.everywhere(), plan.building)
  claimed = plan.units.flat_map(unit => unit.boxes)
  prove every cube: Cube { takes_in(claimed, cube) == plan.is_claimed(cube) } by {
    prove every unit in plan.units {
      if takes_in(unit.boxes, cube) { plan.gives(unit.name, cube) }
    }
  }

  outdoors + claimed
}
