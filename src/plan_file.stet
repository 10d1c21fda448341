// Reads a plan from JSON. README.md describes the format.
import json { Json }
import scan
import unicode
import ./outline { Corner }
import ./plan { Kind, Plan, Unit }
import ./space { Box, Coordinate, Span }

data PlanEntry is Json { building: Parts, units: List<UnitEntry> }
data UnitEntry is Json { name: Text, kind: Kind, parts: Parts }
data Part is Json { floor: Coordinate, ceiling: Coordinate, outline: List<Corner> }
type Parts = List<Part> where not it.is_empty(), "needs at least one part"

// The message says where the mistake is, and what it is.
pub data Invalid { message: Text }

pub fn read(source: Str) -> Plan {
  // A misspelled field is refused, since to skip it could drop a claim.
  entry = json.decode_strict<PlanEntry>(source) catch e { fail malformed(source, e) }

  building = fill_parts(entry.building, "the building")
  var units = List<Unit>(), taken = Set<Text>()
  for index, unit in entry.units {
    name = read_name(unit.name, index + 1)
    owner = "unit {json.quote(name)}"
    if not taken.add(unicode.name_key(name)) {
      fail Invalid { message: "{owner}: an earlier unit has the same name" }
    }

    units.push(Unit { name, kind: unit.kind, boxes: fill_parts(unit.parts, owner) })
  }

  Plan { building, units }
}

fn malformed(source: Str, error: json.Error) -> Invalid {
  // Some of the library's reasons give the line already.
  if error.offset is some(offset) and not "{error.reason}".starts_with("line ") {
    return Invalid { message: "line {scan.position(source, offset).line}: {error}" }
  }

  Invalid { message: "{error}" }
}

// Two versions of a plan are matched by name, so differences that nobody can see are removed or
// refused.
fn read_name(written: Str, position: Int) -> Text {
  visible = unicode.split_where(written, unicode.is_default_ignorable).join("")
  name = unicode.nfc(unicode.words(visible).join(" "))
  if name.is_empty() {
    fail Invalid { message: "unit {position}: the name is blank" }
  }

  if name.char_list().any(char => char.is_unsafe_to_print()) {
    fail Invalid { message: "unit {position}: the name has a control character" }
  }

  name
}

fn fill_parts(parts: [Part], owner: Str) -> List<Box> {
  var boxes = List<Box>()
  for index, part in parts {
    if part.ceiling <= part.floor {
      fail Invalid { message: "{owner}, part {index + 1}: the ceiling isn't above the floor" }
    }

    filled = outline.fill(part.outline, Span {
      low: part.floor,
      high: part.ceiling,
    }) catch problem {
      fail Invalid { message: "{owner}, part {index + 1}: {problem}" }
    }

    boxes.append(filled)
  }

  boxes
}
