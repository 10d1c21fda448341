// Finds the neighbors that an amendment affects, which share a face with a transfer.
import ./affected { Affected, has_in_either, lists }
import ./amendment { Amendment, Change, ChangeKey, Parcel, Version, changes_hands, keys_tell_apart }
import ./faces { Contact, are_beside }
import ./space { Cube }

// The cube changes hands as `change` says, and the unit has no part in it, but has a cube beside
// it.
spec fn affects_at(
  amendment: Amendment,
  change: Change,
  name: Text,
  cube: Cube,
  beside: Cube,
) -> Bool {
  changes_hands(amendment.before, amendment.after, cube)
    and change.describes(amendment.before, amendment.after, cube)
    and are_beside(cube, beside)
    and has_in_either(amendment, name, beside)
    and not has_in_either(amendment, name, cube)
}

pub spec fn affects(amendment: Amendment, change: Change, name: Text) -> Bool {
  any cube: Cube {
    any beside: Cube { affects_at(amendment, change, name, cube, beside) }
  }
}

// For each transfer, finds the units that have no part in it, and that share a face with its space
// in either version.
pub fn find(amendment: Amendment) -> Affected {
  claim every change: Change {
    every name: Text {
      lists(result, change.key(), name) == affects(amendment, change, name)
    }
  }

  parcels = amendment.parcels[..]
  contacts = faces.contacts(parcels.map(parcel => parcel.box))
  found = at_contacts(parcels, contacts)
  prove every change: Change {
    every name: Text {
      lists(found, change.key(), name) == affects(amendment, change, name)
    }
  } by {
    each_is_found(amendment, contacts, change, name)
    none_is_made_up(amendment, contacts, change, name)
  }

  found
}

spec fn is_found_at(parcels: [Parcel], contact: Contact, key: ChangeKey, name: Text) -> Bool {
  affected.is_between(parcels, contact.lower, contact.upper, [:before, :after], key, name)
}

fn at_contacts(parcels: [Parcel], contacts: [Contact]) -> Affected {
  claim every key: ChangeKey {
    every name: Text {
      lists(result, key, name)
        == any contact in contacts { is_found_at(parcels, contact, key, name) }
    }
  }

  var found: Affected = Map()
  for contact in contacts { add_contact(edit found, parcels, contact) }
  found
}

fn add_contact(edit found: Affected, parcels: [Parcel], contact: Contact) {
  claim every key: ChangeKey {
    every name: Text {
      lists(found, key, name)
        == (lists(old found, key, name) or is_found_at(parcels, contact, key, name))
    }
  }

  effects = affected.between(parcels, contact.lower, contact.upper, contact.axis, [:before, :after])
  for at, effect in effects {
    invariant every key: ChangeKey {
      every name: Text {
        lists(found, key, name)
          == (lists(old found, key, name) or affected.includes(effects[..at], key, name))
      }
    }

    affected.add(edit found, effect, contact.area)
  }
}

proof fn each_is_found(amendment: Amendment, contacts: [Contact], change: Change, name: Text) {
  spec parcels = amendment.parcels
  spec boxes = parcels.map(parcel => parcel.box)

  require faces.misses_none(contacts, boxes)

  claim every cube: Cube {
    every beside: Cube {
      if affects_at(amendment, change, name, cube, beside) {
        any contact in contacts { is_found_at(parcels, contact, change.key(), name) }
      }
    }
  } by {
    if parcels.find_where(parcel => parcel.box.has(cube)) is some(here)
        and parcels.find_where(parcel => parcel.box.has(beside)) is some(there) {
      faces.step_is_a_contact(contacts, boxes, here, there, cube, beside)
      keys_tell_apart(parcels[here].change, change)
      prove affected.is_between(parcels, here, there, [:before, :after], change.key(), name)
    }
  }
}

proof fn none_is_made_up(amendment: Amendment, contacts: [Contact], change: Change, name: Text) {
  spec parcels = amendment.parcels

  require every contact in contacts { contact.is_between(parcels.map(parcel => parcel.box)) }

  claim every contact in contacts {
    if is_found_at(parcels, contact, change.key(), name) { affects(amendment, change, name) }
  } by {
    keys_tell_apart(parcels[contact.lower].change, change)
    keys_tell_apart(parcels[contact.upper].change, change)
    prove every parcel in parcels {
      parcel.change.involves(name) == any version in [Version.before, :after] {
        parcel.change.holding(version).claimants.has(name)
      }
    }

    prove every cube: Cube {
      above = faces.next(cube, contact.axis)
      if parcels[contact.lower].box.has(cube) and parcels[contact.upper].box.has(above) {
        affects_at(amendment, change, name, cube, above)
          or affects_at(amendment, change, name, above, cube)
      }
    }
  }
}
