// Finds the units that an amendment affects across a wall or a slab.
import ./affected { Affected, Effect, has_in_either, lists }
import ./amendment { Amendment, Change, ChangeKey, Parcel, Version, changes_hands, keys_tell_apart }
import ./crossings { Crossing, have_wall_between }
import ./inspection
import ./space { Box, Cube, Span }
import ./tidy
import ./thickness { Thickness }

// `skin` is the centimeter of wall that's against the transferred space, so its volume is an area
// of that space's surface, however thick the wall is.
data Patch { effect: Effect, skin: Box }

// The cube changes hands as `change` says, and the unit has no part in it. In one version, it's
// claimed, and across a wall from a cube of the unit's.
spec fn affects_at(
  amendment: Amendment,
  version: Version,
  thickest: Int,
  change: Change,
  name: Text,
  cube: Cube,
  beyond: Cube,
) -> Bool {
  plan = amendment.plan(version)
  changes_hands(amendment.before, amendment.after, cube)
    and change.describes(amendment.before, amendment.after, cube)
    and not has_in_either(amendment, name, cube)
    and plan.is_claimed(cube)
    and plan.gives(name, beyond)
    and have_wall_between(plan, thickest, cube, beyond)
}

spec fn affects_in(
  amendment: Amendment,
  version: Version,
  thickest: Int,
  change: Change,
  name: Text,
) -> Bool {
  any cube: Cube {
    any beyond: Cube {
      affects_at(amendment, version, thickest, change, name, cube, beyond)
    }
  }
}

// For each transfer, finds the units that have no part in it, and that its space faces in a
// version in which it's claimed.
pub fn find(amendment: Amendment, thickest: Thickness) -> Affected {
  claim every change: Change {
    every name: Text {
      lists(result, change.key(), name)
        == (affects_in(amendment, :before, thickest, change, name)
          or affects_in(amendment, :after, thickest, change, name))
    }
  }

  measured(patches_in(amendment, :before, thickest) + patches_in(amendment, :after, thickest))
}

spec fn has_patch(patches: [Patch], key: ChangeKey, name: Text) -> Bool {
  any patch in patches { patch.effect.is_of(key, name) }
}

fn measured(patches: [Patch]) -> Affected {
  claim every key: ChangeKey {
    every name: Text { lists(result, key, name) == has_patch(patches, key, name) }
  }

  by_effect = patches.group_by(patch => patch.effect)
  var found: Affected = Map()
  for effect, alike in by_effect {
    invariant every key: ChangeKey {
      every name: Text {
        lists(found, key, name) == any patch in patches {
          patch.effect.is_of(key, name) and not _rest.has(patch.effect)
        }
      }
    }

    // An area that both versions give counts once.
    area = tidy.redraw(alike.map(patch => patch.skin)).sum(box => box.volume())
    affected.add(edit found, effect, area)
  }

  found
}

fn patches_in(amendment: Amendment, version: Version, thickest: Thickness) -> List<Patch> {
  claim every change: Change {
    every name: Text {
      has_patch(result, change.key(), name)
        == affects_in(amendment, version, thickest, change, name)
    }
  }

  all = crossings.find(amendment.lots(version), proof_only(amendment.plan(version)), thickest)
  patches = at_crossings(amendment.parcels, version, all)
  prove every change: Change {
    every name: Text {
      has_patch(patches, change.key(), name)
        == affects_in(amendment, version, thickest, change, name)
    }
  } by {
    each_is_found(amendment, version, thickest, all, change, name)
    none_is_made_up(amendment, version, thickest, all, change, name)
  }

  patches
}

spec fn is_found_at(
  parcels: [Parcel],
  version: Version,
  crossing: Crossing,
  key: ChangeKey,
  name: Text,
) -> Bool {
  affected.is_between(parcels, crossing.lower, crossing.upper, [version], key, name)
}

fn at_crossings(parcels: [Parcel], version: Version, all: [Crossing]) -> List<Patch> {
  claim every key: ChangeKey {
    every name: Text {
      has_patch(result, key, name)
        == any crossing in all { is_found_at(parcels, version, crossing, key, name) }
    }
  }

  var patches = List<Patch>()
  for crossing in all { add_crossing(edit patches, parcels, version, crossing) }
  patches
}

fn add_crossing(
  edit patches: List<Patch>,
  parcels: [Parcel],
  version: Version,
  crossing: Crossing,
) {
  claim every key: ChangeKey {
    every name: Text {
      has_patch(patches, key, name)
        == (has_patch(old patches, key, name) or is_found_at(parcels, version, crossing, key, name))
    }
  }

  effects = affected.between(parcels, crossing.lower, crossing.upper, crossing.axis, [version])
  for effect in take effects {
    skin = skin_of(crossing, effect.is_unit_lower)
    patches.push(Patch { effect, skin })
  }
}

fn skin_of(crossing: Crossing, is_unit_lower: Bool) -> Box {
  span = crossing.gap.along(crossing.axis)
  low = if is_unit_lower { span.high - 1 } else { span.low }
  crossing.gap.with_span(crossing.axis, Span { low, high: low + 1 })
}

proof fn each_is_found(
  amendment: Amendment,
  version: Version,
  thickest: Int,
  all: [Crossing],
  change: Change,
  name: Text,
) {
  spec parcels = amendment.parcels
  spec plan = amendment.plan(version)
  spec lots = parcels.map(parcel => parcel.lot(version))

  require every crossing in all { crossing.is_true_of(lots, plan, thickest) }
  require crossings.misses_none(all, plan, thickest)

  claim every cube: Cube {
    every beyond: Cube {
      if affects_at(amendment, version, thickest, change, name, cube, beyond) {
        any crossing in all { is_found_at(parcels, version, crossing, change.key(), name) }
      }
    }
  } by {
    prove plan.is_claimed(beyond)
    prove any crossing in all { crossing.joins(cube, beyond) or crossing.joins(beyond, cube) }
    prove every crossing in all {
      if crossing.joins(cube, beyond) or crossing.joins(beyond, cube) {
        is_found_at(parcels, version, crossing, change.key(), name)
      }
    } by {
      keys_tell_apart(parcels[crossing.lower].change, change)
      keys_tell_apart(parcels[crossing.upper].change, change)
    }
  }
}

proof fn none_is_made_up(
  amendment: Amendment,
  version: Version,
  thickest: Int,
  all: [Crossing],
  change: Change,
  name: Text,
) {
  spec parcels = amendment.parcels
  spec plan = amendment.plan(version)
  spec lots = parcels.map(parcel => parcel.lot(version))

  require every crossing in all { crossing.is_true_of(lots, plan, thickest) }

  claim every crossing in all {
    if is_found_at(parcels, version, crossing, change.key(), name) {
      affects_in(amendment, version, thickest, change, name)
    }
  } by {
    (from, to) = crossing.ends()
    (below, above) = (parcels[crossing.lower], parcels[crossing.upper])
    prove below.box.has(from) and above.box.has(to)
    reach_is_real(amendment, version, thickest, change, name, below, above, from, to)
    reach_is_real(amendment, version, thickest, change, name, above, below, to, from)
  }
}

proof fn reach_is_real(
  amendment: Amendment,
  version: Version,
  thickest: Int,
  change: Change,
  name: Text,
  moved: Parcel,
  other: Parcel,
  cube: Cube,
  beyond: Cube,
) {
  spec plan = amendment.plan(version)

  require moved.change.describes(amendment.before, amendment.after, cube)
  require other.change.describes(amendment.before, amendment.after, beyond)
  require plan.is_claimed(cube), have_wall_between(plan, thickest, cube, beyond)

  claim if affected.reaches(moved, other, [version], change.key(), name) {
    affects_in(amendment, version, thickest, change, name)
  }

  prove if affected.reaches(moved, other, [version], change.key(), name) {
    affects_at(amendment, version, thickest, change, name, cube, beyond)
  }
}
