// Finds the walls and floors that units share.
import ./faces { Contact, next }
import ./plan { Plan }
import ./register { Register }
import ./space { Axis, Cube }

// What a unit shares with something else, in square centimeters, as seen from that unit.
pub data Border { wall: i128 = 0, floor: i128 = 0, ceiling: i128 = 0 }

// Adds an area that the unit is on the lower side of if `is_from_lower`, and on the upper if not.
pub fn Border.add(edit self, axis: Axis, area: i128, is_from_lower: Bool) {
  if axis != :z { @wall += area } else if is_from_lower { @ceiling += area } else { @floor += area }
}

// There's a square centimeter of face at which `lower` ends and `upper` begins.
pub spec fn abuts(plan: Plan, lower: Text, upper: Text, axis: Axis) -> Bool {
  any cube: Cube { abuts_at(plan, lower, upper, axis, cube) }
}

spec fn abuts_at(plan: Plan, lower: Text, upper: Text, axis: Axis, cube: Cube) -> Bool {
  plan.gives(lower, cube)
    and not plan.gives(lower, next(cube, axis))
    and plan.gives(upper, next(cube, axis))
    and not plan.gives(upper, cube)
}

pub spec fn share_a_face(plan: Plan, one: Text, other: Text) -> Bool {
  any axis: Axis {
    abuts(plan, one, other, axis) or abuts(plan, other, one, axis)
  }
}

// The keys are a unit and its neighbor, so each pair is there both ways round.
pub fn borders(register: Register) -> Map<(Text, Text), Border> {
  claim every pair, _ in result { share_a_face(register.plan, pair.0, pair.1) }

  // No neighbor is missed.
  claim every one: Text {
    every other: Text {
      if share_a_face(register.plan, one, other) { result.has((one, other)) }
    }
  }

  contacts = faces.contacts(register.lots.map(lot => lot.box))
  var found = Map<(Text, Text), Border>()
  for at, contact in contacts {
    invariant every pair, _ in found { share_a_face(register.plan, pair.0, pair.1) }
    invariant every i in 0..at { is_recorded(found, register, contacts[i]) }

    pairs = units_that_meet(register, contact)
    for seen, (lower, upper) in pairs {
      invariant every pair, _ in found { share_a_face(register.plan, pair.0, pair.1) }
      invariant every i in 0..at { is_recorded(found, register, contacts[i]) }
      invariant every i in 0..seen { found.has(pairs[i]) and found.has((pairs[i].1, pairs[i].0)) }

      found.get_or_insert((lower, upper), Border {})
        .add(contact.axis, contact.area, is_from_lower: true)
      found.get_or_insert((upper, lower), Border {})
        .add(contact.axis, contact.area, is_from_lower: false)
    }
  }

  proof faces_are_at_contacts(register, contacts)
  found
}

// `lower` ends at the contact, and `upper` begins there.
spec fn meet_at(register: Register, contact: Contact, lower: Text, upper: Text) -> Bool {
  register.lots.get(contact.lower) is some(below)
    and register.lots.get(contact.upper) is some(above)
    and below.holding.claimants.has(lower)
    and not above.holding.claimants.has(lower)
    and above.holding.claimants.has(upper)
    and not below.holding.claimants.has(upper)
}

spec fn is_recorded(
  found: Map<(Text, Text), Border>,
  register: Register,
  contact: Contact,
) -> Bool {
  every lower: Text {
    every upper: Text {
      if meet_at(register, contact, lower, upper) {
        found.has((lower, upper)) and found.has((upper, lower))
      }
    }
  }
}

// The two sides of a face have different claimants, so they're in different lots.
proof fn faces_are_at_contacts(register: Register, contacts: [Contact]) {
  require faces.misses_none(contacts, register.lots.map(lot => lot.box))
  claim every lower: Text {
    every upper: Text {
      every axis: Axis {
        every cube: Cube {
          if abuts_at(register.plan, lower, upper, axis, cube) {
            any contact in contacts { meet_at(register, contact, lower, upper) }
          }
        }
      }
    }
  } by {
    if register.lots.find_where(lot => lot.box.has(cube)) is some(below)
        and register.lots.find_where(lot => lot.box.has(next(cube, axis))) is some(above) {
      prove faces.abut(register.lots[below].box, register.lots[above].box, axis)
      prove faces.lists(contacts, below, above, axis)
    }
  }
}

// A unit that's on both sides of the contact has no face there.
fn units_that_meet(register: Register, contact: Contact) -> List<(Text, Text)> {
  proved require contact.is_between(register.lots.map(lot => lot.box))
  claim every pair in result { abuts(register.plan, pair.0, pair.1, contact.axis) }
  claim every lower: Text {
    every upper: Text {
      if meet_at(register, contact, lower, upper) { result.has((lower, upper)) }
    }
  }

  below = register.lots[contact.lower].holding.claimants
  above = register.lots[contact.upper].holding.claimants
  beginning = above.difference(below).keys()
  below.difference(above).keys().flat_map(lower => beginning.map(upper => (lower, upper)))
}
