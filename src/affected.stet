// Finds the neighbors that an amendment affects.
import ./amendment { Amendment, ChangeKey }
import ./faces
import ./neighbors { Border }

// For each transfer, finds the units that have no part in it, and that share a face with its space
// in either version. A transfer that has none is left out.
pub fn find(amendment: Amendment) -> Map<ChangeKey, Map<Text, Border>> {
  parcels = amendment.parcels[..]
  var found = Map<ChangeKey, Map<Text, Border>>()
  for contact in faces.contacts(parcels.map(parcel => parcel.box)) {
    for (moved, beside) in [(contact.lower, contact.upper), (contact.upper, contact.lower)] {
      change = parcels[moved].change
      if not change.is_transfer() { continue }

      for name in parcels[beside].change.claimants().difference(change.claimants()) {
        edit borders = found.get_or_insert(change.key(), Map())
        borders.get_or_insert(name, Border {}).add(contact, is_from_lower: beside == contact.lower)
      }
    }
  }

  found
}
