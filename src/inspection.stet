// Divides a building's unassigned space into walls and pockets.
import ./cover
import ./plan { Plan }
import ./probe { fits_between, is_in_probe, rooms_between }
import ./register { Register }
import ./space { Box, Cube, takes_in }
import ./tidy
import ./thickness { Thickness }

spec fn has_room_at(plan: Plan, corner: Cube, thickest: Int) -> Bool {
  every cube: Cube {
    if is_in_probe(corner, thickest, cube) { plan.has_status(cube, :unassigned) }
  }
}

pub spec fn is_pocket(plan: Plan, thickest: Thickness?, cube: Cube) -> Bool {
  limit = thickest else return plan.has_status(cube, :unassigned)
  any corner: Cube {
    is_in_probe(corner, limit, cube) and has_room_at(plan, corner, limit)
  }
}

pub spec fn is_wall(plan: Plan, thickest: Thickness?, cube: Cube) -> Bool {
  plan.has_status(cube, :unassigned) and not is_pocket(plan, thickest, cube)
}

// If no walls are expected, this is the same as `Plan.is_sound`.
pub spec fn is_sound_but_for_walls(plan: Plan, thickest: Thickness?) -> Bool {
  every cube: Cube {
    not plan.has_status(cube, :disputed)
      and not plan.has_status(cube, :outside)
      and not is_pocket(plan, thickest, cube)
  }
}

// If `thickest` is none, no walls are expected, and all unassigned space is in `pocket_boxes`.
// Those are loose boxes, which pockets.stet joins into pockets.
pub type Inspection {
  pub readonly register: Register,
  pub readonly thickest: Thickness?,
  pub readonly wall_boxes: List<Box>,
  pub readonly pocket_boxes: List<Box>,
}
  claim every cube: Cube {
    @wall_boxes.count(box => box.has(cube)) == Int(is_wall(@register.plan, @thickest, cube))
  }

  claim every cube: Cube {
    @pocket_boxes.count(box => box.has(cube)) == Int(is_pocket(@register.plan, @thickest, cube))
  }

pub fn Inspection.new(take register: Register, thickest: Thickness?) -> Inspection {
  claim identical(result.register, old register) and result.thickest == thickest

  (walls, pockets) = if thickest is some(limit) {
    walls_and_pockets(register.plan, limit)
  } else {
    (List<Box>(), unassigned_boxes(register))
  }

  Inspection { register, thickest, wall_boxes: walls, pocket_boxes: pockets }
}

fn unassigned_boxes(register: Register) -> List<Box> {
  claim every cube: Cube {
    result.count(box => box.has(cube)) == Int(register.plan.has_status(cube, :unassigned))
  }

  register.lots_with(:unassigned).map(lot => lot.box)
}

fn walls_and_pockets(plan: Plan, thickest: Thickness) -> (List<Box>, List<Box>) {
  claim every cube: Cube {
    result.0.count(box => box.has(cube)) == Int(is_wall(plan, thickest, cube))
  }

  claim every cube: Cube {
    result.1.count(box => box.has(cube)) == Int(is_pocket(plan, thickest, cube))
  }

  obstacles = obstacles_in(plan)
  pockets = tidy.redraw(rooms_between(obstacles, thickest))

  // This step spares the prover a long search.
  prove every corner: Cube {
    fits_between(obstacles, corner, thickest) == has_room_at(plan, corner, thickest)
  }

  (cover.uncovered(space.everywhere(), obstacles + pockets), pockets)
}

// Each unassigned cube is wall or pocket, and not both, and no other cube is either.
pub proof fn make_up_unassigned(plan: Plan, thickest: Thickness?) {
  claim every cube: Cube {
    Int(is_wall(plan, thickest, cube)) + Int(is_pocket(plan, thickest, cube))
      == Int(plan.has_status(cube, :unassigned))
  }
}

// All the space that isn't unassigned.
fn obstacles_in(plan: Plan) -> List<Box> {
  claim every cube: Cube {
    plan.has_status(cube, :unassigned)
      == (space.everywhere().has(cube) and not takes_in(result, cube))
  }

  outdoors = cover.uncovered(space.everywhere(), plan.building)
  claimed = plan.units.flat_map(unit => unit.boxes)
  prove every cube: Cube { takes_in(claimed, cube) == plan.is_claimed(cube) } by {
    prove every unit in plan.units {
      if takes_in(unit.boxes, cube) { plan.gives(unit.name, cube) }
    }
  }

  outdoors + claimed
}
