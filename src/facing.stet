// Finds the units that face each other across a wall or a slab.
import ./crossings { Crossing }
import ./inspection { Thickness }
import ./neighbors { Border }
import ./register { Register }

// `thinnest` is the shortest crossing, in centimeters.
pub data Facing { border: Border, thinnest: Int }

// The keys are a unit and one that it faces, so each pair is there both ways round.
pub fn between_units(register: Register, thickest: Thickness) -> Map<(Text, Text), Facing> {
  var found = Map<(Text, Text), Facing>()
  for crossing in crossings.find(register.lots, proof_only(register.plan), thickest) {
    for (lower, upper) in units_across(register, crossing) {
      add_side(edit found, (lower, upper), crossing, is_from_lower: true)
      add_side(edit found, (upper, lower), crossing, is_from_lower: false)
    }
  }

  found
}

fn units_across(register: Register, crossing: Crossing) -> List<(Text, Text)> {
  below = register.lots[crossing.lower].holding.claimants.keys()
  above = register.lots[crossing.upper].holding.claimants.keys()
  below.flat_map(lower => above.filter(upper => upper != lower).map(upper => (lower, upper)))
}

fn add_side(
  edit found: Map<(Text, Text), Facing>,
  pair: (Text, Text),
  crossing: Crossing,
  is_from_lower: Bool,
) {
  edit facing = found.get_or_insert(pair, Facing { border: Border {}, thinnest: crossing.length() })
  facing.border.add(crossing.axis, crossing.area(), is_from_lower)
  facing.thinnest = min(facing.thinnest, crossing.length())
}
