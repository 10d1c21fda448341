// Finds the walls and floors that units share.
import ./faces { Contact, next }
import ./plan { Plan }
import ./register { Register }
import ./space { Axis, Cube }

// What a unit shares with something else, in square centimeters, as seen from that unit.
pub data Border { wall: i128 = 0, floor: i128 = 0, ceiling: i128 = 0 }

// Adds a contact whose lower box is the unit's if `is_from_lower`, and whose upper box is if not.
pub fn Border.add(edit self, contact: Contact, is_from_lower: Bool) {
  if contact.axis != :z {
    @wall += contact.area
  } else if is_from_lower {
    @ceiling += contact.area
  } else {
    @floor += contact.area
  }
}

// There's a square centimeter of face at which `lower` ends and `upper` begins.
pub spec fn abuts(plan: Plan, lower: Text, upper: Text, axis: Axis) -> Bool {
  any cube: Cube {
    plan.gives(lower, cube)
      and not plan.gives(lower, next(cube, axis))
      and plan.gives(upper, next(cube, axis))
      and not plan.gives(upper, cube)
  }
}

pub spec fn share_a_face(plan: Plan, one: Text, other: Text) -> Bool {
  any axis: Axis {
    abuts(plan, one, other, axis) or abuts(plan, other, one, axis)
  }
}

// The keys are a unit and its neighbor, so each pair is there both ways round.
pub fn borders(register: Register) -> Map<(Text, Text), Border> {
  claim every pair, _ in result { share_a_face(register.plan, pair.0, pair.1) }

  var found = Map<(Text, Text), Border>()
  for contact in faces.contacts(register.lots.map(lot => lot.box)) {
    for (lower, upper) in units_that_meet(register, contact) {
      found.get_or_insert((lower, upper), Border {}).add(contact, is_from_lower: true)
      found.get_or_insert((upper, lower), Border {}).add(contact, is_from_lower: false)
    }
  }

  found
}

// A unit that's on both sides of the contact has no face there.
fn units_that_meet(register: Register, contact: Contact) -> List<(Text, Text)> {
  proved require contact.is_between(register.lots.map(lot => lot.box))
  claim every pair in result { abuts(register.plan, pair.0, pair.1, contact.axis) }

  below = register.lots[contact.lower].holding.claimants
  above = register.lots[contact.upper].holding.claimants
  beginning = above.difference(below).keys()
  below.difference(above).keys().flat_map(lower => beginning.map(upper => (lower, upper)))
}
