// Finds the units that an amendment affects across a wall or a slab.
import ./affected { Affected, has_in_either, lists }
import ./amendment { Amendment, Change, ChangeKey, Parcel, Version, changes_hands, keys_tell_apart }
import ./crossings { Crossing, have_wall_between }
import ./inspection
import ./neighbors { Border }
import ./space { Axis, Box, Cube, Span }
import ./tidy
import ./thickness

// A transfer, a unit that it faces, and the direction in which it does.
data Side { transfer: ChangeKey, name: Text, axis: Axis, is_unit_lower: Bool }

// `skin` is the centimeter of wall that's against the transferred space, so its volume is an area
// of that space's surface, however thick the wall is.
data Patch { side: Side, skin: Box }

// The cube changes hands as `change` says, and the unit has no part in it. In one version, it's
// claimed, and across a wall from a cube of the unit's.
spec fn affects_at(
  amendment: Amendment,
  version: Version,
  thickest: Int,
  change: Change,
  name: Text,
  cube: Cube,
  beyond: Cube,
) -> Bool {
  plan = amendment.plan(version)
  changes_hands(amendment.before, amendment.after, cube)
    and change.describes(amendment.before, amendment.after, cube)
    and not has_in_either(amendment, name, cube)
    and plan.is_claimed(cube)
    and plan.gives(name, beyond)
    and have_wall_between(plan, thickest, cube, beyond)
}

spec fn affects_in(
  amendment: Amendment,
  version: Version,
  thickest: Int,
  change: Change,
  name: Text,
) -> Bool {
  any cube: Cube {
    any beyond: Cube {
      affects_at(amendment, version, thickest, change, name, cube, beyond)
    }
  }
}

// For each transfer, finds the units that have no part in it, and that its space faces in a
// version in which it's claimed. A transfer that has none is left out.
pub fn find(amendment: Amendment, thickest: thickness.Thickness) -> Affected {
  claim every change: Change {
    every name: Text {
      lists(result, change.key(), name)
        == (affects_in(amendment, :before, thickest, change, name)
          or affects_in(amendment, :after, thickest, change, name))
    }
  }

  measured(patches_in(amendment, :before, thickest) + patches_in(amendment, :after, thickest))
}

spec fn Side.is_of(self, key: ChangeKey, name: Text) -> Bool { @transfer == key and @name == name }

spec fn has_patch(patches: [Patch], key: ChangeKey, name: Text) -> Bool {
  any patch in patches { patch.side.is_of(key, name) }
}

fn measured(patches: [Patch]) -> Affected {
  claim every key: ChangeKey {
    every name: Text { lists(result, key, name) == has_patch(patches, key, name) }
  }

  by_side = patches.group_by(patch => patch.side)
  var found: Affected = Map()
  for side, alike in by_side {
    invariant every key: ChangeKey {
      every name: Text {
        lists(found, key, name)
          == any patch in patches { patch.side.is_of(key, name) and not _rest.has(patch.side) }
      }
    }

    // An area that both versions give counts once.
    area = tidy.redraw(alike.map(patch => patch.skin)).sum(box => box.volume())
    edit borders = found.get_or_insert(side.transfer, Map())
    borders.get_or_insert(side.name, Border {}).add(side.axis, area, side.is_unit_lower)
  }

  found
}

fn patches_in(
  amendment: Amendment,
  version: Version,
  thickest: thickness.Thickness,
) -> List<Patch> {
  claim every change: Change {
    every name: Text {
      has_patch(result, change.key(), name)
        == affects_in(amendment, version, thickest, change, name)
    }
  }

  all = crossings.find(amendment.lots(version), proof_only(amendment.plan(version)), thickest)
  patches = at_crossings(amendment.parcels, version, all)
  prove every change: Change {
    every name: Text {
      has_patch(patches, change.key(), name)
        == affects_in(amendment, version, thickest, change, name)
    }
  } by {
    each_is_found(amendment, version, thickest, all, change, name)
    none_is_made_up(amendment, version, thickest, all, change, name)
  }

  patches
}

// One parcel is transferred as `key` says, and the unit has no part in it, but has the other.
spec fn is_across(
  parcels: [Parcel],
  version: Version,
  moved: Int,
  beyond: Int,
  key: ChangeKey,
  name: Text,
) -> Bool {
  parcels.get(moved) is some(here)
    and parcels.get(beyond) is some(there)
    and here.change.is_transfer()
    and here.change.key() == key
    and there.change.holding(version).claimants.has(name)
    and not here.change.involves(name)
}

spec fn is_found_at(
  parcels: [Parcel],
  version: Version,
  crossing: Crossing,
  key: ChangeKey,
  name: Text,
) -> Bool {
  is_across(parcels, version, crossing.lower, crossing.upper, key, name)
    or is_across(parcels, version, crossing.upper, crossing.lower, key, name)
}

fn at_crossings(parcels: [Parcel], version: Version, all: [Crossing]) -> List<Patch> {
  claim every key: ChangeKey {
    every name: Text {
      has_patch(result, key, name)
        == any crossing in all { is_found_at(parcels, version, crossing, key, name) }
    }
  }

  var patches = List<Patch>()
  for crossing in all {
    add_side(
      edit patches,
      parcels,
      version,
      crossing,
      moved: crossing.lower,
      beyond: crossing.upper,
    )
    add_side(
      edit patches,
      parcels,
      version,
      crossing,
      moved: crossing.upper,
      beyond: crossing.lower,
    )
  }

  patches
}

fn add_side(
  edit patches: List<Patch>,
  parcels: [Parcel],
  version: Version,
  crossing: Crossing,
  moved: Size,
  beyond: Size,
) {
  claim every key: ChangeKey {
    every name: Text {
      has_patch(patches, key, name)
        == (has_patch(old patches, key, name)
          or is_across(parcels, version, moved, beyond, key, name))
    }
  }

  change = parcels[moved].change
  if not change.is_transfer() { return }

  (axis, is_unit_lower) = (crossing.axis, beyond == crossing.lower)
  span = crossing.gap.along(axis)
  low = if is_unit_lower { span.high - 1 } else { span.low }
  skin = crossing.gap.with_span(axis, Span { low, high: low + 1 })
  names = parcels[beyond].change.holding(version).claimants.difference(change.claimants())
  for name in names {
    invariant every key: ChangeKey {
      every other: Text {
        has_patch(patches, key, other)
          == (has_patch(old patches, key, other)
            or (change.key() == key and names.has(other) and not _rest.has(other)))
      }
    }

    patches.push(Patch { side: Side { transfer: change.key(), name, axis, is_unit_lower }, skin })
  }
}

proof fn each_is_found(
  amendment: Amendment,
  version: Version,
  thickest: Int,
  all: [Crossing],
  change: Change,
  name: Text,
) {
  spec parcels = amendment.parcels
  spec plan = amendment.plan(version)
  spec lots = parcels.map(parcel => parcel.lot(version))

  require every crossing in all { crossing.is_true_of(lots, plan, thickest) }
  require crossings.misses_none(all, plan, thickest)

  claim every cube: Cube {
    every beyond: Cube {
      if affects_at(amendment, version, thickest, change, name, cube, beyond) {
        any crossing in all { is_found_at(parcels, version, crossing, change.key(), name) }
      }
    }
  } by {
    prove plan.is_claimed(beyond)
    prove any crossing in all { crossing.joins(cube, beyond) or crossing.joins(beyond, cube) }
    prove every crossing in all {
      if crossing.joins(cube, beyond) or crossing.joins(beyond, cube) {
        is_found_at(parcels, version, crossing, change.key(), name)
      }
    } by {
      keys_tell_apart(parcels[crossing.lower].change, change)
      keys_tell_apart(parcels[crossing.upper].change, change)
    }
  }
}

proof fn none_is_made_up(
  amendment: Amendment,
  version: Version,
  thickest: Int,
  all: [Crossing],
  change: Change,
  name: Text,
) {
  spec parcels = amendment.parcels
  spec plan = amendment.plan(version)
  spec lots = parcels.map(parcel => parcel.lot(version))

  require every crossing in all { crossing.is_true_of(lots, plan, thickest) }

  claim every crossing in all {
    if is_found_at(parcels, version, crossing, change.key(), name) {
      affects_in(amendment, version, thickest, change, name)
    }
  } by {
    keys_tell_apart(parcels[crossing.lower].change, change)
    keys_tell_apart(parcels[crossing.upper].change, change)
    (from, to) = crossing.ends()
    prove parcels[crossing.lower].box.has(from) and parcels[crossing.upper].box.has(to)
    prove have_wall_between(plan, thickest, from, to)
      and have_wall_between(plan, thickest, to, from)
    prove affects_at(amendment, version, thickest, change, name, from, to)
      or affects_at(amendment, version, thickest, change, name, to, from)
  }
}
