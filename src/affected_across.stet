// Finds the units that an amendment affects across a wall or a slab.
import ./affected { Affected }
import ./amendment { Amendment, ChangeKey, Version }
import ./crossings { Crossing }
import ./inspection { Thickness }
import ./neighbors { Border }
import ./space { Axis, Box, Span }
import ./tidy

// A transfer, a unit that it faces, and the direction in which it does.
data Side { transfer: ChangeKey, name: Text, axis: Axis, is_unit_lower: Bool }

// `skin` is the centimeter of wall that's against the transferred space, so its volume is an area
// of that space's surface, however thick the wall is.
data Patch { side: Side, skin: Box }

// For each transfer, finds the units that have no part in it, and that its space faces in a
// version in which it's claimed. A transfer that has none is left out.
pub fn find(amendment: Amendment, thickest: Thickness) -> Affected {
  patches = patches_in(amendment, :before, thickest) + patches_in(amendment, :after, thickest)
  var found: Affected = Map()
  for side, alike in patches.group_by(patch => patch.side) {
    // An area that both versions give counts once.
    area = tidy.redraw(alike.map(patch => patch.skin)).sum(box => box.volume())
    edit borders = found.get_or_insert(side.transfer, Map())
    borders.get_or_insert(side.name, Border {}).add(side.axis, area, side.is_unit_lower)
  }

  found
}

fn patches_in(amendment: Amendment, version: Version, thickest: Thickness) -> List<Patch> {
  crossings.find(amendment.lots(version), proof_only(amendment.plan(version)), thickest).flat_map(
    crossing => patches_at(amendment, version, crossing, is_unit_lower: true)
      + patches_at(amendment, version, crossing, is_unit_lower: false)
  )
}

fn patches_at(
  amendment: Amendment,
  version: Version,
  crossing: Crossing,
  is_unit_lower: Bool,
) -> List<Patch> {
  (moved, beyond) = if is_unit_lower {
    (crossing.upper, crossing.lower)
  } else {
    (crossing.lower, crossing.upper)
  }

  change = amendment.parcels[moved].change
  if not change.is_transfer() { return [] }

  axis = crossing.axis
  low = if is_unit_lower { crossing.gap.along(axis).high - 1 } else { crossing.gap.along(axis).low }
  skin = crossing.gap.with_span(axis, Span { low, high: low + 1 })
  names = amendment.parcels[beyond].change.holding(version).claimants.difference(change.claimants())
  names.keys()
    .map(name => Patch { side: Side { transfer: change.key(), name, axis, is_unit_lower }, skin })
}
