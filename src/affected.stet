// The rule for who's affected by a transfer: any unit on the other side of its space that has no
// part in it. affected_beside.stet applies it at shared faces, and affected_across.stet at walls.
import ./amendment { Amendment, Change, ChangeKey, Parcel, Version }
import ./neighbors { Border }
import ./space { Axis, Cube }

// The units that each transfer affects, by name. A transfer that affects none is left out.
pub type Affected = Map<ChangeKey, Map<Text, Border>>

pub spec fn lists(affected: Affected, key: ChangeKey, name: Text) -> Bool {
  affected.get(key) is some(borders) and borders.has(name)
}

pub spec fn has_in_either(amendment: Amendment, name: Text, cube: Cube) -> Bool {
  amendment.before.gives(name, cube) or amendment.after.gives(name, cube)
}

// A transfer, a unit that it affects, and the direction in which it does.
pub data Effect { transfer: ChangeKey, name: Text, axis: Axis, is_unit_lower: Bool }

pub spec fn Effect.is_of(self, key: ChangeKey, name: Text) -> Bool {
  @transfer == key and @name == name
}

pub spec fn includes(effects: [Effect], key: ChangeKey, name: Text) -> Bool {
  any effect in effects { effect.is_of(key, name) }
}

pub fn add(edit found: Affected, effect: Effect, area: i128) {
  claim every key: ChangeKey {
    every name: Text {
      lists(found, key, name) == (lists(old found, key, name) or effect.is_of(key, name))
    }
  }

  edit borders = found.get_or_insert(effect.transfer, Map())
  borders.get_or_insert(effect.name, Border {}).add(effect.axis, area, effect.is_unit_lower)
}

// One parcel is transferred as `key` says. The unit has no part in it, but has the other parcel in
// one of these versions.
pub spec fn reaches(
  moved: Parcel,
  other: Parcel,
  versions: [Version],
  key: ChangeKey,
  name: Text,
) -> Bool {
  moved.change.is_transfer()
    and moved.change.key() == key
    and (any version in versions { other.change.holding(version).claimants.has(name) })
    and not moved.change.involves(name)
}

// The same, either way round, of the parcels at two indexes.
pub spec fn is_between(
  parcels: [Parcel],
  lower: Int,
  upper: Int,
  versions: [Version],
  key: ChangeKey,
  name: Text,
) -> Bool {
  parcels.get(lower) is some(below)
    and parcels.get(upper) is some(above)
    and (reaches(below, above, versions, key, name) or reaches(above, below, versions, key, name))
}

// What a transfer of either parcel does to the units that have the other in one of these versions.
pub fn between(
  parcels: [Parcel],
  lower: Size,
  upper: Size,
  axis: Axis,
  versions: [Version],
) -> List<Effect> {
  claim every key: ChangeKey {
    every name: Text {
      includes(result, key, name) == is_between(parcels, lower, upper, versions, key, name)
    }
  }

  (below, above) = (parcels[lower], parcels[upper])
  var effects = List<Effect>()
  if below.change.is_transfer() {
    effects = effects_of(below, above, axis, versions, is_unit_lower: false)
  }

  if above.change.is_transfer() {
    effects.append(effects_of(above, below, axis, versions, is_unit_lower: true))
  }

  effects
}

fn effects_of(
  moved: Parcel,
  other: Parcel,
  axis: Axis,
  versions: [Version],
  is_unit_lower: Bool,
) -> List<Effect> {
  proved require moved.change.is_transfer()
  claim every key: ChangeKey {
    every name: Text {
      includes(result, key, name) == reaches(moved, other, versions, key, name)
    }
  }

  Change { before, after } = moved.change
  var others = claimants_in(other.change, versions)
  others.retain(name => not before.claimants.has(name) and not after.claimants.has(name))
  others.map(name => Effect { transfer: moved.change.key(), name, axis, is_unit_lower })
}

fn claimants_in(change: Change, versions: [Version]) -> Set<Text> {
  claim every name: Text {
    result.has(name) == any version in versions { change.holding(version).claimants.has(name) }
  }

  var names = Set<Text>()
  for version in versions { names.add_all(change.holding(version).claimants) }
  names
}
