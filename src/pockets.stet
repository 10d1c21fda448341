// Groups unassigned space into pockets.
import graph { UnionFind }
import ./faces
import ./inspection { Inspection, is_pocket }
import ./space { Box, Cube }
import ./tidy

// Unassigned space that's joined by faces, and the units that share a face with it, by name.
pub data Pocket { boxes: List<Box>, neighbors: List<Text> }

// The pockets are lowest first.
pub fn find(inspection: Inspection) -> List<Pocket> {
  // Whatever is unassigned and isn't wall is in exactly one box of one pocket, and nothing else is
  // in any.
  claim every cube: Cube {
    result.sum(pocket => pocket.boxes.count(box => box.has(cube)))
      == Int(is_pocket(inspection.register.plan, inspection.thickest, cube))
  }

  free = inspection.pocket_boxes[..]
  claimed = inspection.register.claimed_lots()
  var joined = UnionFind.new(), touching = List.filled(free.size, List<Text>())
  for contact in faces.contacts(free + claimed.map(lot => lot.box)) {
    for (own, beyond) in [(contact.lower, contact.upper), (contact.upper, contact.lower)] {
      if own >= free.size { continue }
      if beyond < free.size {
        _ = joined.union(own, beyond)
      } else {
        touching[own].append(claimed[beyond - free.size].holding.claimants.keys())
      }
    }
  }

  var gaps = List<Gap>(), neighbors = Map<Size, Set<Text>>()
  for index, box in free {
    invariant every cube: Cube {
      gaps.count(gap => gap.box.has(cube)) == free[..index].count(seen => seen.has(cube))
    }

    pocket = joined.find(index)
    gaps.push(Gap { pocket, box })
    neighbors.get_or_insert(pocket, Set()).extend(touching[index])
  }

  gathered(gaps, neighbors)
}

fn gathered(gaps: [Gap], neighbors: Map<Size, Set<Text>>) -> List<Pocket> {
  proved require every cube: Cube { gaps.count(gap => gap.box.has(cube)) <= 1 }
  claim every cube: Cube {
    result.sum(pocket => pocket.boxes.count(box => box.has(cube)))
      == gaps.count(gap => gap.box.has(cube))
  }

  tidy.gather(gaps, gap => gap.box, gap => gap.pocket).map(group => Pocket {
    boxes: group.boxes,
    neighbors: neighbors[group.sample.pocket].keys().sorted(),
  })
}

// An unassigned box, and a number that it shares with the others in its pocket.
data Gap { pocket: Size, box: Box }
