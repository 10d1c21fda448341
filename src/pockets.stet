// Groups unassigned space into pockets.
import graph { UnionFind }
import ./faces
import ./measure
import ./register { Lot, Register }
import ./space { Box, Cube }
import ./tidy

// Unassigned space that's joined by faces, and the units that share a face with it, by name.
pub data Pocket { boxes: List<Box>, neighbors: List<Text> }

// The pockets are lowest first.
pub fn find(register: Register) -> List<Pocket> {
  // Whatever is unassigned is in exactly one box of one pocket, and nothing else is in any.
  claim every cube: Cube {
    result.sum(pocket => pocket.boxes.count(box => box.has(cube)))
      == Int(register.plan.has_status(cube, :unassigned))
  }

  lots = register.lots[..]
  var joined = UnionFind.new(), touching = List.filled(lots.size, List<Text>())
  for contact in faces.contacts(lots.map(lot => lot.box)) {
    for (own, beyond) in [(contact.lower, contact.upper), (contact.upper, contact.lower)] {
      if not is_unassigned(lots[own]) { continue }
      if is_unassigned(lots[beyond]) { _ = joined.union(own, beyond) }
      touching[own].append(lots[beyond].holding.claimants.keys())
    }
  }

  var gaps = List<Gap>(), neighbors = Map<Size, Set<Text>>()
  for index, lot in lots {
    invariant every cube: Cube {
      gaps.count(gap => gap.box.has(cube))
        == lots[..index].count(seen => is_unassigned(seen) and seen.box.has(cube))
    }

    if not is_unassigned(lot) { continue }
    pocket = joined.find(index)
    gaps.push(Gap { pocket, box: lot.box })
    neighbors.get_or_insert(pocket, Set()).extend(touching[index])
  }

  proof unassigned_is_in_one_lot(register)
  gathered(gaps, neighbors)
}

fn gathered(gaps: [Gap], neighbors: Map<Size, Set<Text>>) -> List<Pocket> {
  proved require every cube: Cube { gaps.count(gap => gap.box.has(cube)) <= 1 }
  claim every cube: Cube {
    result.sum(pocket => pocket.boxes.count(box => box.has(cube)))
      == gaps.count(gap => gap.box.has(cube))
  }

  tidy.gather(gaps, gap => gap.box, gap => gap.pocket).map(group => Pocket {
    boxes: group.boxes,
    neighbors: neighbors[group.sample.pocket].keys().sorted(),
  })
}

// An unassigned lot, and a number that it shares with the others in its pocket.
data Gap { pocket: Size, box: Box }

fn is_unassigned(lot: Lot) -> Bool { lot.holding.status() == :unassigned }

proof fn unassigned_is_in_one_lot(register: Register) {
  claim every cube: Cube {
    register.lots.count(lot => is_unassigned(lot) and lot.box.has(cube))
      == Int(register.plan.has_status(cube, :unassigned))
  }

  measure.selection_adds_up(
    register.lots,
    lot => lot.box,
    lot => is_unassigned(lot),
    cube => register.plan.has_status(cube, :unassigned),
  )
}
