// Reads a plan from JSON. README.md describes the format.
import json { Json }
import scan
import ./names
import ./number { Number }
import ./outline { Corner }
import ./plan { Kind, Plan, Unit }
import ./space { Box, Cube, Span, takes_in }

data PlanEntry is Json { building: Parts, units: List<UnitEntry> }
data UnitEntry is Json { name: Text, kind: Kind, parts: Parts }
data Part is Json { floor: Number, ceiling: Number, outline: List<(Number, Number)> }
type Parts = List<Part> where not it.is_empty(), "needs at least one part"

// The message says where the mistake is, and what it is.
pub data Invalid { message: Text }

fn Part.corners(self) -> List<Corner> {
  claim result.size == @outline.size
  claim every at, written in @outline { result[at] == (written.0.value, written.1.value) }

  @outline.map(((x, y)) => (x.value, y.value))
}

spec fn Part.is_well_drawn(self) -> Bool {
  @floor.value < @ceiling.value
    and outline.is_right_angled(@corners())
    and outline.encloses_something(@corners())
    and outline.is_unambiguous(@corners())
}

spec fn Part.has(self, cube: Cube) -> Bool {
  @floor.value <= cube.z < @ceiling.value and outline.winding(@corners(), cube) != 0
}

// Each part can be read in just one way, and the boxes take in the same space as the parts.
spec fn are_filled(parts: [Part], boxes: [Box]) -> Bool {
  (every part in parts { part.is_well_drawn() }) and every cube: Cube {
    takes_in(boxes, cube) == any part in parts { part.has(cube) }
  }
}

spec fn UnitEntry.is_read_as(self, unit: Unit) -> Bool {
  unit.name == names.tidied(@name) and unit.kind == @kind and are_filled(@parts, unit.boxes)
}

spec fn PlanEntry.is_read_as(self, plan: Plan) -> Bool {
  are_filled(@building, plan.building)
    and plan.units.size == @units.size
    and every index, unit in plan.units { @units[index].is_read_as(unit) }
}

spec fn UnitEntry.has_direction_char(self) -> Bool {
  any char in @name.char_list() { names.is_direction_char(char) }
}

pub fn read(source: Str) -> Plan {
  claim if succeeds { json.decode_strict<PlanEntry>(source).is_read_as(result) }
  claim if succeeds { result.has_distinct_names() }
  claim if succeeds {
    every unit in json.decode_strict<PlanEntry>(source).units { not unit.has_direction_char() }
  }

  // A misspelled field is refused, since to skip it could drop a claim.
  entry = json.decode_strict<PlanEntry>(source) catch e { fail malformed(source, e) }

  building = fill_parts(entry.building, "the building")
  var units = List<Unit>(), taken = Set<Text>()
  for index, unit in entry.units {
    invariant units.size == index
      and every i, earlier in units { entry.units[i].is_read_as(earlier) }
    invariant every earlier in units { taken.has(names.clash_key(earlier.name)) }
    invariant every earlier in entry.units[..index] { not earlier.has_direction_char() }

    name = names.read(unit.name) catch problem {
      fail Invalid { message: "unit {index + 1}: the name {problem}" }
    }

    owner = "unit {json.quote(name)}"
    if not taken.add(names.clash_key(name)) {
      fail Invalid { message: "{owner}: an earlier unit has the same name" }
    }

    units.push(Unit { name, kind: unit.kind, boxes: fill_parts(unit.parts, owner) })
  }

  Plan { building, units }
}

fn malformed(source: Str, error: json.Error) -> Invalid {
  // Some of the library's reasons give the line already.
  if error.offset is some(offset) and not "{error.reason}".starts_with("line ") {
    return Invalid { message: "line {scan.position(source, offset).line}: {error}" }
  }

  Invalid { message: "{error}" }
}

fn fill_parts(parts: [Part], owner: Str) -> List<Box> {
  claim succeeds == every part in parts { part.is_well_drawn() }
  claim if succeeds { are_filled(parts, result) }

  var boxes = List<Box>()
  for index, part in parts {
    invariant are_filled(parts[..index], boxes)

    if part.ceiling.value <= part.floor.value {
      fail Invalid { message: "{owner}, part {index + 1}: the ceiling isn't above the floor" }
    }

    filled = outline.fill(part.corners(), Span {
      low: part.floor.value,
      high: part.ceiling.value,
    }) catch problem {
      fail Invalid { message: "{owner}, part {index + 1}: {problem}" }
    }

    boxes.append(filled)
  }

  boxes
}
