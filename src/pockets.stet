// Groups unassigned space into pockets.
import graph { UnionFind }
import ./faces
import ./register { Lot, Register }
import ./space { Box }
import ./tidy

// Unassigned space that's joined by faces, and the units that share a face with it, by name.
pub data Pocket { boxes: List<Box>, neighbors: List<Text> }

// The pockets are lowest first.
pub fn find(register: Register) -> List<Pocket> {
  lots = register.lots[..]
  var joined = UnionFind.new(), touching = List.filled(lots.size, List<Text>())
  for contact in faces.contacts(lots.map(lot => lot.box)) {
    for (own, beyond) in [(contact.lower, contact.upper), (contact.upper, contact.lower)] {
      if not is_unassigned(lots[own]) { continue }
      if is_unassigned(lots[beyond]) { _ = joined.union(own, beyond) }
      touching[own].append(lots[beyond].holding.claimants.keys())
    }
  }

  var members = Map<Size, List<Size>>()
  for index, lot in lots {
    if is_unassigned(lot) { members.get_or_insert(joined.find(index), []).push(index) }
  }

  pockets = members.map((_, indexes) => Pocket {
    boxes: tidy.redraw(indexes.map(index => lots[index].box)),
    neighbors: Set.of(indexes.flat_map(index => touching[index])).keys().sorted(),
  })

  pockets.sorted_by(pocket => pocket.boxes[0].position())
}

fn is_unassigned(lot: Lot) -> Bool { lot.holding.status() == :unassigned }
