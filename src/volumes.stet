// Adds up a register's space, for the building and for each unit.
import ./inspection { Inspection, is_pocket, is_sound_but_for_walls, is_wall, make_up_unassigned }
import ./measure { cubes_where }
import ./plan { Plan, Status }
import ./register { Lot, Register }
import ./space { Box, Cube }

// In cubic centimeters. The unassigned space is made up of the walls and the pockets.
pub data Volumes {
  singly_claimed: i128,
  disputed: i128,
  unassigned: i128,
  walls: i128,
  pockets: i128,
  outside: i128,
  building: i128,
}

pub fn Volumes.has_conflict(self) -> Bool { @disputed > 0 or @pockets > 0 or @outside > 0 }

pub spec fn cubes_with(plan: Plan, status: Status) -> Int {
  cubes_where(cube => plan.has_status(cube, status))
}

pub fn of_building(inspection: Inspection) -> Volumes {
  spec plan = inspection.register.plan
  claim result.singly_claimed + result.disputed + result.unassigned == result.building
  claim result.building == cubes_where(cube => plan.is_inside(cube))
  claim result.singly_claimed == cubes_with(plan, :singly_claimed)
  claim result.disputed == cubes_with(plan, :disputed)
  claim result.unassigned == cubes_with(plan, :unassigned)
  claim result.outside == cubes_with(plan, :outside)
  claim result.walls + result.pockets == result.unassigned
  claim result.walls == cubes_where(cube => is_wall(plan, inspection.thickest, cube))
  claim result.pockets == cubes_where(cube => is_pocket(plan, inspection.thickest, cube))
  claim result.has_conflict() == not is_sound_but_for_walls(plan, inspection.thickest)

  register = inspection.register
  proof measure.selection_adds_up(
    register.lots,
    lot => lot.box,
    lot => lot.holding.is_inside,
    cube => plan.is_inside(cube),
  )
  proof statuses_add_up(register.lots)
  proof walls_and_pockets_add_up(inspection)
  Volumes {
    singly_claimed: with_status(register, :singly_claimed),
    disputed: with_status(register, :disputed),
    unassigned: with_status(register, :unassigned),
    walls: inspection.wall_boxes.sum(box => box.volume()),
    pockets: inspection.pocket_boxes.sum(box => box.volume()),
    outside: with_status(register, :outside),
    building: register.lots.filter(lot => lot.holding.is_inside).sum(lot => lot.box.volume()),
  }
}

fn with_status(register: Register, status: Status) -> i128 {
  claim result == cubes_with(register.plan, status)
  claim result == volume_with(register.lots, status)
  claim (result > 0) == any cube: Cube { register.plan.has_status(cube, status) }

  proof measure.selection_adds_up(
    register.lots,
    lot => lot.box,
    lot => lot.holding.status() == status,
    cube => register.plan.has_status(cube, status),
  )
  register.lots.filter(lot => lot.holding.status() == status).sum(lot => lot.box.volume())
}

spec fn volume_with(lots: [Lot], status: Status) -> Int {
  lots.filter(lot => lot.holding.status() == status).sum(lot => lot.box.volume())
}

proof fn statuses_add_up(lots: [Lot]) {
  decreases lots.size
  claim volume_with(lots, :singly_claimed)
      + volume_with(lots, :disputed)
      + volume_with(lots, :unassigned)
    == lots.filter(lot => lot.holding.is_inside).sum(lot => lot.box.volume())

  if lots.size > 0 { statuses_add_up(lots[..lots.size - 1]) }
}

proof fn walls_and_pockets_add_up(inspection: Inspection) {
  spec plan = inspection.register.plan
  spec walls = inspection.wall_boxes.sum(box => box.volume())
  spec pockets = inspection.pocket_boxes.sum(box => box.volume())
  claim walls == cubes_where(cube => is_wall(plan, inspection.thickest, cube))
  claim pockets == cubes_where(cube => is_pocket(plan, inspection.thickest, cube))
  claim walls + pockets == cubes_with(plan, :unassigned)
  claim (pockets > 0) == any cube: Cube { is_pocket(plan, inspection.thickest, cube) }

  // Walls and pockets divide the unassigned space between them, so their volumes add up to it.
  make_up_unassigned(plan, inspection.thickest)
  unassigned_adds_up(plan, inspection.wall_boxes, inspection.pocket_boxes)
  measure.tiles_add_up(inspection.wall_boxes, cube => is_wall(plan, inspection.thickest, cube))
  measure.tiles_add_up(inspection.pocket_boxes, cube => is_pocket(plan, inspection.thickest, cube))
  measure.some_space_has_volume(
    inspection.pocket_boxes,
    cube => is_pocket(plan, inspection.thickest, cube),
  )
}

proof fn unassigned_adds_up(plan: Plan, walls: [Box], pockets: [Box]) {
  require every cube: Cube {
    walls.count(box => box.has(cube)) + pockets.count(box => box.has(cube))
      == Int(plan.has_status(cube, :unassigned))
  }

  claim walls.sum(box => box.volume()) + pockets.sum(box => box.volume())
    == cubes_with(plan, :unassigned)

  // This step spares the prover a long search.
  prove (walls + pockets).sum(box => box.volume())
    == walls.sum(box => box.volume()) + pockets.sum(box => box.volume())

  measure.tiles_add_up(walls + pockets, cube => plan.has_status(cube, :unassigned))
}

// The volume that each unit claims, by its status. A pair that's missing has none.
pub fn of_units(register: Register) -> Map<(Text, Status), i128> {
  claim every name: Text {
    every status: Status {
      (result.get((name, status)) else 0) == cubes_where(
        cube => register.plan.gives(name, cube) and register.plan.has_status(cube, status)
      )
    }
  } by {
    held_adds_up(register, name, status)
  }

  var volumes = Map<(Text, Status), i128>()
  for at, lot in register.lots {
    invariant every name: Text {
      every status: Status {
        (volumes.get((name, status)) else 0) == volume_held(register.lots[..at], name, status)
      }
    }

    claimants = lot.holding.claimants
    for claimant in claimants {
      invariant every name: Text {
        every status: Status {
          (volumes.get((name, status)) else 0)
            == volume_held(register.lots[..at], name, status)
              + if is_held(lot, name, status) and not _rest.has(name) {
                lot.box.volume()
              } else {
                0
              }
        }
      }

      volumes.get_or_insert((claimant, lot.holding.status()), 0) += lot.box.volume()
    }
  }

  volumes
}

spec fn is_held(lot: Lot, name: Text, status: Status) -> Bool {
  lot.holding.claimants.has(name) and lot.holding.status() == status
}

spec fn volume_held(lots: [Lot], name: Text, status: Status) -> Int {
  lots.filter(lot => is_held(lot, name, status)).sum(lot => lot.box.volume())
}

proof fn held_adds_up(register: Register, name: Text, status: Status) {
  spec plan = register.plan
  claim volume_held(register.lots, name, status)
    == cubes_where(cube => plan.gives(name, cube) and plan.has_status(cube, status))

  measure.selection_adds_up(
    register.lots,
    lot => lot.box,
    lot => is_held(lot, name, status),
    cube => plan.gives(name, cube) and plan.has_status(cube, status),
  )
}
