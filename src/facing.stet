// Finds the units that face each other across a wall or a slab.
import ./crossings { Crossing, have_wall_between }
import ./inspection
import ./neighbors { Border }
import ./plan { Plan }
import ./register { Lot, Register }
import ./space { Cube }
import ./thickness { Thickness }

// `thinnest` is the shortest crossing, in centimeters.
pub data Facing { border: Border, thinnest: Int }

spec fn faces_at(
  plan: Plan,
  thickest: Int,
  one: Text,
  other: Text,
  own: Cube,
  beyond: Cube,
) -> Bool {
  one != other
    and plan.gives(one, own)
    and plan.gives(other, beyond)
    and have_wall_between(plan, thickest, own, beyond)
}

pub spec fn faces(plan: Plan, thickest: Int, one: Text, other: Text) -> Bool {
  any own: Cube {
    any beyond: Cube { faces_at(plan, thickest, one, other, own, beyond) }
  }
}

spec fn is_within(found: Map<(Text, Text), Facing>, one: Text, other: Text, limit: Int) -> Bool {
  found.get((one, other)) is some(facing) and facing.thinnest <= limit
}

// The keys are a unit and one that it faces, so each pair is there both ways round.
pub fn between_units(register: Register, thickest: Thickness) -> Map<(Text, Text), Facing> {
  // No pair is missed or made up.
  claim every one: Text {
    every other: Text {
      result.has((one, other)) == faces(register.plan, thickest, one, other)
    }
  }

  // A pair's `thinnest` is the least thickness at which it would be found.
  claim every one: Text {
    every other: Text {
      every limit in 0..=thickest {
        is_within(result, one, other, limit) == faces(register.plan, limit, one, other)
      }
    }
  }

  all = crossings.find(register.lots, proof_only(register.plan), thickest)
  found = at_crossings(register.lots, all)
  prove every one: Text {
    every other: Text {
      every limit in 0..=thickest {
        is_within(found, one, other, limit) == faces(register.plan, limit, one, other)
      }
    }
  } by {
    each_is_found(register, all, thickest, one, other, limit)
    none_is_made_up(register, all, thickest, one, other, limit)
  }

  prove every crossing in all { crossing.length() <= thickest } by {
    prove crossings.is_across_wall(
      register.plan,
      thickest,
      crossing.ends().0,
      crossing.ends().1,
      crossing.axis,
    )
  }

  prove every one: Text {
    every other: Text {
      found.has((one, other)) == is_within(found, one, other, thickest)
    }
  } by {
    if found.get((one, other)) is some(facing) {
      prove is_within(found, one, other, facing.thinnest)
    }
  }

  found
}

spec fn are_across(lots: [Lot], crossing: Crossing, lower: Text, upper: Text) -> Bool {
  lower != upper
    and lots.get(crossing.lower) is some(below)
    and lots.get(crossing.upper) is some(above)
    and below.holding.claimants.has(lower)
    and above.holding.claimants.has(upper)
}

spec fn is_found_at(lots: [Lot], crossing: Crossing, one: Text, other: Text, limit: Int) -> Bool {
  crossing.length() <= limit
    and (are_across(lots, crossing, one, other) or are_across(lots, crossing, other, one))
}

fn at_crossings(lots: [Lot], all: [Crossing]) -> Map<(Text, Text), Facing> {
  claim every one: Text {
    every other: Text {
      every limit: Int {
        is_within(result, one, other, limit)
          == any crossing in all { is_found_at(lots, crossing, one, other, limit) }
      }
    }
  }

  var found = Map<(Text, Text), Facing>()
  for crossing in all { add_crossing(edit found, lots, crossing) }
  found
}

fn add_crossing(edit found: Map<(Text, Text), Facing>, lots: [Lot], crossing: Crossing) {
  claim every one: Text {
    every other: Text {
      every limit: Int {
        is_within(found, one, other, limit)
          == (is_within(old found, one, other, limit)
            or is_found_at(lots, crossing, one, other, limit))
      }
    }
  }

  pairs = units_across(lots, crossing)
  for seen, (lower, upper) in pairs {
    invariant every one: Text {
      every other: Text {
        every limit: Int {
          is_within(found, one, other, limit)
            == (is_within(old found, one, other, limit)
              or (crossing.length() <= limit
                and (pairs[..seen].has((one, other)) or pairs[..seen].has((other, one)))))
        }
      }
    }

    add_side(edit found, (lower, upper), crossing, is_from_lower: true)
    add_side(edit found, (upper, lower), crossing, is_from_lower: false)
  }
}

fn units_across(lots: [Lot], crossing: Crossing) -> List<(Text, Text)> {
  claim every lower: Text {
    every upper: Text {
      result.has((lower, upper)) == are_across(lots, crossing, lower, upper)
    }
  }

  below = lots[crossing.lower].holding.claimants.keys()
  above = lots[crossing.upper].holding.claimants.keys()
  pairs = below.flat_map(lower => above.map(upper => (lower, upper)))
  prove every pair in pairs { below.has(pair.0) and above.has(pair.1) }
  prove every lower in below {
    every upper in above { pairs.has((lower, upper)) }
  }

  pairs.filter(pair => pair.0 != pair.1)
}

fn add_side(
  edit found: Map<(Text, Text), Facing>,
  pair: (Text, Text),
  crossing: Crossing,
  is_from_lower: Bool,
) {
  claim every one: Text {
    every other: Text {
      every limit: Int {
        is_within(found, one, other, limit)
          == (is_within(old found, one, other, limit)
            or (pair == (one, other) and crossing.length() <= limit))
      }
    }
  }

  edit facing = found.get_or_insert(pair, Facing { border: Border {}, thinnest: crossing.length() })
  facing.border.add(crossing.axis, crossing.area(), is_from_lower)
  facing.thinnest = min(facing.thinnest, crossing.length())
}

proof fn each_is_found(
  register: Register,
  all: [Crossing],
  thickest: Int,
  one: Text,
  other: Text,
  limit: Int,
) {
  require every crossing in all { crossing.is_true_of(register.lots, register.plan, thickest) }
  require crossings.misses_none(all, register.plan, thickest), limit <= thickest

  claim every own: Cube {
    every beyond: Cube {
      if faces_at(register.plan, limit, one, other, own, beyond) {
        any crossing in all { is_found_at(register.lots, crossing, one, other, limit) }
      }
    }
  } by {
    prove any crossing in all { crossing.joins(own, beyond) or crossing.joins(beyond, own) }
  }
}

proof fn none_is_made_up(
  register: Register,
  all: [Crossing],
  thickest: Int,
  one: Text,
  other: Text,
  limit: Int,
) {
  require every crossing in all { crossing.is_true_of(register.lots, register.plan, thickest) }

  claim every crossing in all {
    if is_found_at(register.lots, crossing, one, other, limit) {
      faces(register.plan, limit, one, other)
    }
  } by {
    (from, to) = crossing.ends()
    prove crossings.is_across_wall(register.plan, limit, from, to, crossing.axis)
    prove faces_at(register.plan, limit, one, other, from, to)
      or faces_at(register.plan, limit, one, other, to, from)
  }
}
