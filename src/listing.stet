// Finds the boxes that `register boxes` lists.
import ./inspection { Inspection, is_pocket, is_wall }
import ./plan { Holding }
import ./register { Region }
import ./space { Box, Cube, takes_in }
import ./tidy

// The walls, and the rest of the space by who claims it.
pub data Listing { walls: List<Box>, regions: List<Region> }

// The boxes don't depend on how the plan was drawn.
pub fn Listing.new(inspection: Inspection) -> Listing {
  spec plan = inspection.register.plan

  // Whatever is in the building or is claimed is in exactly one box, and nothing else is in any.
  claim every cube: Cube {
    result.walls.count(box => box.has(cube))
        + result.regions.sum(region => region.boxes.count(box => box.has(cube)))
      == Int(plan.is_inside(cube) or plan.is_claimed(cube))
  }

  // All the wall is listed as wall, and nothing else is.
  claim every cube: Cube {
    takes_in(result.walls, cube) == is_wall(plan, inspection.thickest, cube)
  }

  // A region has some space, and names exactly the units that claim it.
  claim every region in result.regions { not region.boxes.is_empty() }
  claim every region in result.regions {
    every cube: Cube {
      if takes_in(region.boxes, cube) { region.holding.describes(plan, cube) }
    }
  }

  register = inspection.register
  claimed =
    register.regions(:singly_claimed) + register.regions(:disputed) + register.regions(:outside)
  prove every cube: Cube {
    takes_in(inspection.wall_boxes, cube) == is_wall(plan, inspection.thickest, cube)
  }

  prove every cube: Cube {
    takes_in(inspection.pocket_boxes, cube) == is_pocket(plan, inspection.thickest, cube)
  }

  Listing {
    walls: tidy.redraw(inspection.wall_boxes),
    regions: claimed + unassigned_region(inspection.pocket_boxes),
  }
}

// There's none if there are no boxes.
fn unassigned_region(boxes: [Box]) -> List<Region> {
  claim every cube: Cube {
    result.sum(region => region.boxes.count(box => box.has(cube))) == Int(takes_in(boxes, cube))
  }

  claim every region in result {
    not region.boxes.is_empty() and region.holding.is_inside and region.holding.claimants.is_empty()
  }

  claim every region in result {
    every cube: Cube { takes_in(region.boxes, cube) == takes_in(boxes, cube) }
  }

  if boxes.is_empty() { return [] }
  prove takes_in(boxes, boxes[0].corner())
  nobody = Holding { is_inside: true, claimants: Set() }
  [Region { holding: nobody, boxes: tidy.redraw(boxes) }]
}
