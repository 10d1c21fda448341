// A building and its units, each as a list of boxes that may overlap.
import json { Json }
import ./division { Piece, covers }
import ./space { Box, Cube }

pub type Kind = apartment | cellar | common

pub Kind is Json

pub data Unit { name: Text, kind: Kind, boxes: List<Box> }

pub data Plan { building: List<Box>, units: List<Unit> }

pub spec fn Plan.is_inside(self, cube: Cube) -> Bool {
  any box in @building { box.has(cube) }
}

pub spec fn Plan.gives(self, name: Text, cube: Cube) -> Bool {
  any unit in @units {
    unit.name == name and any box in unit.boxes { box.has(cube) }
  }
}

pub spec fn Plan.is_claimed(self, cube: Cube) -> Bool {
  any name: Text { @gives(name, cube) }
}

pub spec fn Plan.has_distinct_names(self) -> Bool { @units.all_distinct(unit => unit.name) }

// The units whose names the other plan doesn't have, in this plan's order.
pub fn Plan.units_not_in(self, other: Plan) -> List<Unit> {
  claim every unit: Unit {
    result.has(unit)
      == (@units.has(unit) and every there in other.units { there.name != unit.name })
  }

  names = Set.of(other.units.map(unit => unit.name))
  @units.filter(unit => not names.has(unit.name))
}

// What a box in a plan belongs to.
pub type Label = building | unit(Text)

pub fn Plan.pieces(self) -> List<Piece<Label>> {
  claim every cube: Cube { covers(result, Label.building, cube) == @is_inside(cube) }
  claim every cube: Cube {
    every name: Text { covers(result, Label.unit(name), cube) == @gives(name, cube) }
  }

  @building.map(box => Piece { label: Label.building, box })
    + @units.flat_map(unit => unit.boxes.map(box => Piece { label: Label.unit(unit.name), box }))
}

// What a plan says of some space.
pub data Holding { is_inside: Bool, claimants: Set<Text> }

pub spec fn Holding.describes(self, plan: Plan, cube: Cube) -> Bool {
  @is_inside == plan.is_inside(cube)
    and every name: Text { @claimants.has(name) == plan.gives(name, cube) }
}

pub fn Holding.of(labels: Set<Label>) -> Holding {
  claim result.is_inside == labels.has(:building)
  claim every name: Text { result.claimants.has(name) == labels.has(:unit(name)) }

  var claimants = Set<Text>()
  for label in labels {
    invariant every name: Text {
      claimants.has(name) == (labels.has(:unit(name)) and not _rest.has(:unit(name)))
    }

    if label is :unit(name) { claimants.add(name) }
  }

  Holding { is_inside: labels.has(:building), claimants }
}

pub fn Holding.is_open_air(self) -> Bool { not @is_inside and @claimants.is_empty() }

// The claimants, in an order that doesn't depend on the drawing.
pub fn Holding.names(self) -> List<Text> {
  claim result.size == @claimants.size
  claim every name: Text { result.has(name) == @claimants.has(name) }

  @claimants.keys().sorted()
}

// `outside` is space that's claimed, but isn't in the building.
pub type Status = singly_claimed | disputed | unassigned | outside

pub spec fn Plan.is_claimed_twice(self, cube: Cube) -> Bool {
  any one: Text {
    any other: Text { one != other and @gives(one, cube) and @gives(other, cube) }
  }
}

pub spec fn Plan.has_status(self, cube: Cube, status: Status) -> Bool {
  match status {
    :singly_claimed => @is_inside(cube) and @is_claimed(cube) and not @is_claimed_twice(cube)
    :disputed => @is_inside(cube) and @is_claimed_twice(cube)
    :unassigned => @is_inside(cube) and not @is_claimed(cube)
    :outside => not @is_inside(cube) and @is_claimed(cube)
  }
}

// Each cube of the building has just one claimant, and no other cube has any.
pub spec fn Plan.is_sound(self) -> Bool {
  every cube: Cube {
    @is_claimed(cube) == @is_inside(cube) and not @is_claimed_twice(cube)
  }
}

pub fn Holding.status(self) -> Status {
  if not @is_inside { return :outside }
  match @claimants.size {
    0 => :unassigned
    1 => :singly_claimed
    else => :disputed
  }
}

pub fn Holding.key(self) -> (Bool, List<Text>) { (@is_inside, @names()) }

pub spec fn Holding.agrees_with(self, other: Holding) -> Bool {
  @is_inside == other.is_inside
    and every name: Text { @claimants.has(name) == other.claimants.has(name) }
}

pub proof fn keys_tell_apart(one: Holding, other: Holding) {
  claim (one.key() == other.key()) == one.agrees_with(other)

  if one.agrees_with(other) {
    same_members_sorted(one.names(), other.names(), (a, b) => a < b)
  }
}
