// Divides a building's unassigned space into walls and pockets.
import ./division { Piece }
import ./plan { Plan }
import ./register { Register }
import ./space { Box, Cube, Span, reach }
import ./tidy

// The thickest wall or slab to expect, in centimeters.
pub type Thickness = Int where 1 <= it <= 200, "must be a whole number from 1 to 200"

// `cube` is in the block that begins at `corner`, and whose edges are `thickest` + 1 long.
spec fn is_in_block(corner: Cube, thickest: Int, cube: Cube) -> Bool {
  corner.x <= cube.x <= corner.x + thickest
    and corner.y <= cube.y <= corner.y + thickest
    and corner.z <= cube.z <= corner.z + thickest
}

spec fn has_room_at(plan: Plan, corner: Cube, thickest: Int) -> Bool {
  every cube: Cube {
    if is_in_block(corner, thickest, cube) { plan.has_status(cube, :unassigned) }
  }
}

pub spec fn is_pocket(plan: Plan, thickest: Thickness?, cube: Cube) -> Bool {
  limit = thickest else return plan.has_status(cube, :unassigned)
  any corner: Cube {
    is_in_block(corner, limit, cube) and has_room_at(plan, corner, limit)
  }
}

pub spec fn is_wall(plan: Plan, thickest: Thickness?, cube: Cube) -> Bool {
  plan.has_status(cube, :unassigned) and not is_pocket(plan, thickest, cube)
}

// If `thickest` is none, no walls are expected, and all unassigned space is in `pockets`.
pub type Inspection {
  pub readonly register: Register,
  pub readonly thickest: Thickness?,
  pub readonly walls: List<Box>,
  pub readonly pockets: List<Box>,
}

pub fn Inspection.new(take register: Register, thickest: Thickness?) -> Inspection {
  limit = thickest else {
    pockets = register.lots.filter(lot => lot.holding.status() == :unassigned).map(lot => lot.box)
    return Inspection { register, thickest, walls: [], pockets }
  }

  obstacles = obstacles_in(register.plan)
  pockets = tidy.redraw(rooms_between(obstacles, limit))
  walls = division.uncovered(space.everywhere(), obstacles + labeled(pockets, :pocket))
  Inspection { register, thickest, walls, pockets }
}

// What there is in place of a wall.
type Obstacle = outdoors | unit(Text) | pocket

fn labeled(boxes: [Box], label: Obstacle) -> List<Piece<Obstacle>> {
  boxes.map(box => Piece { label, box })
}

// All the space that isn't unassigned.
fn obstacles_in(plan: Plan) -> List<Piece<Obstacle>> {
  building = plan.building.map(box => Piece { label: true, box })
  labeled(division.uncovered(space.everywhere(), building), :outdoors)
    + plan.units.flat_map(unit => labeled(unit.boxes, :unit(unit.name)))
}

// The space of all the blocks that fit between the obstacles, as boxes that may overlap. A block
// fits unless its lowest corner is in an obstacle, or up to `thickest` before one.
fn rooms_between(obstacles: [Piece<Obstacle>], thickest: Thickness) -> List<Box> {
  span = Span { low: -reach, high: reach - thickest }
  blocked =
    obstacles.map(piece => Piece { ..piece, box: corners_of_blocks_in(piece.box, thickest) })
  corners = division.uncovered(Box { x: span, y: span, z: span }, blocked)
  corners.map(box => blocks_from(box, thickest))
}

// The corners of the blocks that reach into a box. No block begins beyond `reach`.
fn corners_of_blocks_in(box: Box, thickest: Thickness) -> Box {
  Box {
    x: Span { ..box.x, low: max(box.x.low - thickest, -reach) },
    y: Span { ..box.y, low: max(box.y.low - thickest, -reach) },
    z: Span { ..box.z, low: max(box.z.low - thickest, -reach) },
  }
}

// The space of the blocks whose corners are in a box.
fn blocks_from(corners: Box, thickest: Thickness) -> Box {
  Box {
    x: Span { ..corners.x, high: corners.x.high + thickest },
    y: Span { ..corners.y, high: corners.y.high + thickest },
    z: Span { ..corners.z, high: corners.z.high + thickest },
  }
}
