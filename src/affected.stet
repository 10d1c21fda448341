// Finds the neighbors that an amendment affects.
import ./amendment { Amendment, Change, ChangeKey, Parcel, changes_hands, keys_tell_apart }
import ./faces { Contact, are_beside }
import ./neighbors { Border }
import ./space { Cube }

// Each transfer's neighbors, by name.
pub type Affected = Map<ChangeKey, Map<Text, Border>>

pub spec fn lists(affected: Affected, key: ChangeKey, name: Text) -> Bool {
  affected.get(key) is some(borders) and borders.has(name)
}

pub spec fn has_in_either(amendment: Amendment, name: Text, cube: Cube) -> Bool {
  amendment.before.gives(name, cube) or amendment.after.gives(name, cube)
}

// The cube changes hands as `change` says, and the unit has no part in it, but has a cube beside
// it.
spec fn affects_at(
  amendment: Amendment,
  change: Change,
  name: Text,
  cube: Cube,
  beside: Cube,
) -> Bool {
  changes_hands(amendment.before, amendment.after, cube)
    and change.describes(amendment.before, amendment.after, cube)
    and are_beside(cube, beside)
    and has_in_either(amendment, name, beside)
    and not has_in_either(amendment, name, cube)
}

pub spec fn affects(amendment: Amendment, change: Change, name: Text) -> Bool {
  any cube: Cube {
    any beside: Cube { affects_at(amendment, change, name, cube, beside) }
  }
}

// For each transfer, finds the units that have no part in it, and that share a face with its space
// in either version. A transfer that has none is left out.
pub fn find(amendment: Amendment) -> Affected {
  claim every change: Change {
    every name: Text {
      lists(result, change.key(), name) == affects(amendment, change, name)
    }
  }

  parcels = amendment.parcels[..]
  contacts = faces.contacts(parcels.map(parcel => parcel.box))
  found = at_contacts(parcels, contacts)
  prove every change: Change {
    every name: Text {
      lists(found, change.key(), name) == affects(amendment, change, name)
    }
  } by {
    each_is_found(amendment, contacts, change, name)
    none_is_made_up(amendment, contacts, change, name)
  }

  found
}

// One parcel is transferred as `key` says, and the unit is only in the other.
spec fn is_across(parcels: [Parcel], moved: Int, beside: Int, key: ChangeKey, name: Text) -> Bool {
  parcels.get(moved) is some(here)
    and parcels.get(beside) is some(there)
    and here.change.is_transfer()
    and here.change.key() == key
    and there.change.involves(name)
    and not here.change.involves(name)
}

spec fn is_found_at(parcels: [Parcel], contact: Contact, key: ChangeKey, name: Text) -> Bool {
  is_across(parcels, contact.lower, contact.upper, key, name)
    or is_across(parcels, contact.upper, contact.lower, key, name)
}

fn at_contacts(parcels: [Parcel], contacts: [Contact]) -> Affected {
  claim every key: ChangeKey {
    every name: Text {
      lists(result, key, name)
        == any contact in contacts { is_found_at(parcels, contact, key, name) }
    }
  }

  var found: Affected = Map()
  for contact in contacts {
    add_side(edit found, parcels, contact, moved: contact.lower, beside: contact.upper)
    add_side(edit found, parcels, contact, moved: contact.upper, beside: contact.lower)
  }

  found
}

fn add_side(edit found: Affected, parcels: [Parcel], contact: Contact, moved: Size, beside: Size) {
  claim every key: ChangeKey {
    every name: Text {
      lists(found, key, name)
        == (lists(old found, key, name) or is_across(parcels, moved, beside, key, name))
    }
  }

  change = parcels[moved].change
  if not change.is_transfer() { return }

  names = parcels[beside].change.claimants().difference(change.claimants())
  for name in names {
    invariant every key: ChangeKey {
      every other: Text {
        lists(found, key, other)
          == (lists(old found, key, other)
            or (change.key() == key and names.has(other) and not _rest.has(other)))
      }
    }

    edit borders = found.get_or_insert(change.key(), Map())
    borders.get_or_insert(name, Border {})
      .add(contact.axis, contact.area, is_from_lower: beside == contact.lower)
  }
}

proof fn each_is_found(amendment: Amendment, contacts: [Contact], change: Change, name: Text) {
  spec parcels = amendment.parcels
  spec boxes = parcels.map(parcel => parcel.box)

  require faces.misses_none(contacts, boxes)

  claim every cube: Cube {
    every beside: Cube {
      if affects_at(amendment, change, name, cube, beside) {
        any contact in contacts { is_found_at(parcels, contact, change.key(), name) }
      }
    }
  } by {
    if parcels.find_where(parcel => parcel.box.has(cube)) is some(here)
        and parcels.find_where(parcel => parcel.box.has(beside)) is some(there) {
      faces.step_is_a_contact(contacts, boxes, here, there, cube, beside)
      keys_tell_apart(parcels[here].change, change)
      prove is_across(parcels, here, there, change.key(), name)
    }
  }
}

proof fn none_is_made_up(amendment: Amendment, contacts: [Contact], change: Change, name: Text) {
  spec parcels = amendment.parcels

  require every contact in contacts { contact.is_between(parcels.map(parcel => parcel.box)) }

  claim every contact in contacts {
    if is_found_at(parcels, contact, change.key(), name) { affects(amendment, change, name) }
  } by {
    keys_tell_apart(parcels[contact.lower].change, change)
    keys_tell_apart(parcels[contact.upper].change, change)
    prove every cube: Cube {
      above = faces.next(cube, contact.axis)
      if parcels[contact.lower].box.has(cube) and parcels[contact.upper].box.has(above) {
        affects_at(amendment, change, name, cube, above)
          or affects_at(amendment, change, name, above, cube)
      }
    }
  }
}
