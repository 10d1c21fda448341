// Follows units from one version of a plan to the next, when their names change.
import json
import unicode
import ./plan { Plan, Unit }
import ./plan_file { Invalid, read_name }

// What one unit is called in the earlier plan, and in the later one.
pub data Renaming { before: Text, after: Text }

// Reads OLD=NEW.
pub fn read(value: Str) -> Renaming {
  quoted = json.quote(value)
  (left, some(right)) = value.cut('=')
    else fail Invalid { message: "{quoted} has no = between the old name and the new" }

  before = read_name(left, "{quoted}: the old name")
  after = read_name(right, "{quoted}: the new name")
  if before == after { fail invalid(before, "is both the old name and the new") }

  Renaming { before, after }
}

fn invalid(name: Str, reason: Str) -> Invalid { Invalid { message: "{json.quote(name)} {reason}" } }

// The earlier plan, as if it had used the new names.
pub fn apply(renamings: [Renaming], take before: Plan, after: Plan) -> Plan {
  check(renamings, before, after)

  new_names = Map.of(renamings, renaming => (renaming.before, renaming.after))
  for edit unit in before.units {
    if new_names.get(unit.name) is some(name) { unit.name = name }
  }

  before
}

fn check(renamings: [Renaming], before: Plan, after: Plan) {
  earlier = Set.of(before.units.map(unit => unit.name))
  later = Set.of(after.units.map(unit => unit.name))
  var old_names = Set<Text>(), new_names = Set<Text>()
  for Renaming { before: was, after: now } in renamings {
    if not earlier.has(was) { fail invalid(was, "isn't in the earlier plan") }
    if not later.has(now) { fail invalid(now, "isn't in the later plan") }
    if not old_names.add(was) { fail invalid(was, "is given twice as an old name") }
    if not new_names.add(now) { fail invalid(now, "is given twice as a new name") }
  }

  // Two units with one name would count as one, and that would hide a transfer between them.
  by_key = Map.of(renamings, renaming => (unicode.name_key(renaming.after), renaming.after))
  for unit in before.units {
    if not old_names.has(unit.name) and by_key.get(unicode.name_key(unit.name)) is some(name) {
      holder = json.quote(unit.name)
      fail invalid(name, "is taken: the earlier plan has a unit {holder}, which isn't renamed")
    }
  }
}

// The renamings, in the order of the later plan's units.
pub fn in_order(renamings: [Renaming], after: Plan) -> List<Renaming> {
  var places = Map<Text, Int>()
  for place, unit in after.units { places[unit.name] = place }
  renamings.sorted_by(renaming => places[renaming.after])
}
