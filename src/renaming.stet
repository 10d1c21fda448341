// Follows units from one version of a plan to the next, when their names change.
import json
import ./names
import ./plan { Plan }
import ./space { Cube }

// What one unit is called in the earlier plan, and in the later one.
pub data Renaming { before: Text, after: Text }

// The message says which renaming can't be used, and why.
pub data Invalid { message: Text }

// Reads OLD=NEW.
pub fn read(value: Str) -> Renaming {
  claim if succeeds { result.before != result.after }

  quoted = json.quote(value)
  (left, some(right)) = value.cut('=')
    else fail Invalid { message: "{quoted} has no = between the old name and the new" }

  before = read_name(left, "{quoted}: the old name")
  after = read_name(right, "{quoted}: the new name")
  if before == after { fail invalid(before, "is both the old name and the new") }

  Renaming { before, after }
}

fn read_name(written: Str, subject: Str) -> Text {
  names.read(written) catch problem { fail Invalid { message: "{subject} {problem}" } }
}

fn invalid(name: Str, reason: Str) -> Invalid { Invalid { message: "{json.quote(name)} {reason}" } }

spec fn is_old_name(renamings: [Renaming], name: Text) -> Bool {
  any renaming in renamings { renaming.before == name }
}

// The unit that was called `was` is now called `now`, which is the same name unless it's renamed.
pub spec fn leads_to(renamings: [Renaming], was: Text, now: Text) -> Bool {
  if is_old_name(renamings, was) {
    any renaming in renamings { renaming.before == was and renaming.after == now }
  } else {
    now == was
  }
}

spec fn Renaming.is_between(self, before: Plan, after: Plan) -> Bool {
  (any unit in before.units { unit.name == @before })
    and any unit in after.units { unit.name == @after }
}

// No name is given twice, each is in its plan, and none of the new ones is still in use.
pub spec fn can_apply(renamings: [Renaming], before: Plan, after: Plan) -> Bool {
  renamings.all_distinct(renaming => renaming.before)
    and renamings.all_distinct(renaming => renaming.after)
    and (every renaming in renamings { renaming.is_between(before, after) })
    and every unit in before.units {
      is_old_name(renamings, unit.name)
        or every renaming in renamings { not names.clash(renaming.after, unit.name) }
    }
}

// The plans are the same, unit by unit, apart from just these changes of name.
pub spec fn is_renamed(before: Plan, renamings: [Renaming], renamed: Plan) -> Bool {
  renamed.building == before.building
    and renamed.units.size == before.units.size
    and every at, unit in renamed.units {
      leads_to(renamings, before.units[at].name, unit.name)
        and unit.kind == before.units[at].kind
        and unit.boxes == before.units[at].boxes
    }
}

// The earlier plan, as if it had used the new names.
pub fn apply(renamings: [Renaming], take before: Plan, after: Plan) -> Plan {
  claim succeeds == can_apply(renamings, old before, after)
  claim if succeeds { is_renamed(old before, renamings, result) }
  claim if succeeds and renamings.is_empty() { result == old before }
  claim if succeeds and (old before).has_distinct_names() { result.has_distinct_names() }

  // Renamed or not, each unit has just the space that it had, and none of another's.
  claim if succeeds {
    every at, unit in result.units {
      every cube: Cube {
        result.gives(unit.name, cube) == (old before).gives((old before).units[at].name, cube)
      }
    }
  }

  check(renamings, before, after)

  new_names = Map.of(renamings, renaming => (renaming.before, renaming.after))
  for edit unit in before.units {
    if new_names.get(unit.name) is some(name) { unit.name = name }
  }

  before
}

fn check(renamings: [Renaming], before: Plan, after: Plan) {
  claim succeeds == can_apply(renamings, before, after)

  earlier = Set.of(before.units.map(unit => unit.name))
  later = Set.of(after.units.map(unit => unit.name))
  var old_names = Set<Text>(), new_names = Set<Text>()
  for at, Renaming { before: was, after: now } in renamings {
    invariant every name: Text { old_names.has(name) == is_old_name(renamings[..at], name) }
    invariant every name: Text {
      new_names.has(name) == any done in renamings[..at] { done.after == name }
    }

    invariant renamings[..at].all_distinct(renaming => renaming.before)
    invariant renamings[..at].all_distinct(renaming => renaming.after)
    invariant every done in renamings[..at] { done.is_between(before, after) }

    if not earlier.has(was) { fail invalid(was, "isn't in the earlier plan") }
    if not later.has(now) { fail invalid(now, "isn't in the later plan") }
    if not old_names.add(was) { fail invalid(was, "is given twice as an old name") }
    if not new_names.add(now) { fail invalid(now, "is given twice as a new name") }
  }

  // Two units with one name would count as one, and that would hide a transfer between them.
  by_key = Map.of(renamings, renaming => (names.clash_key(renaming.after), renaming.after))
  for unit in before.units {
    if not old_names.has(unit.name) and by_key.get(names.clash_key(unit.name)) is some(name) {
      holder = json.quote(unit.name)
      fail invalid(name, "is taken: the earlier plan has a unit {holder}, which isn't renamed")
    }
  }
}

// The renamings, in the order of the later plan's units.
pub fn in_order(renamings: [Renaming], after: Plan) -> List<Renaming> {
  claim is_permutation(result, renamings)

  var places = Map<Text, Int>()
  for place, unit in after.units { places[unit.name] = place }
  renamings.sorted_by(renaming => places[renaming.after])
}
