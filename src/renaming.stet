// Follows units from one version of a plan to the next, when their names change.
import json
import ./plan_file { Invalid, read_name }

// What one unit is called in the earlier plan, and in the later one.
pub data Renaming { before: Text, after: Text }

// Reads OLD=NEW.
pub fn read(value: Str) -> Renaming {
  quoted = json.quote(value)
  (left, some(right)) = value.cut('=')
    else fail Invalid { message: "{quoted} has no = between the old name and the new" }

  before = read_name(left, "{quoted}: the old name")
  after = read_name(right, "{quoted}: the new name")
  if before == after {
    fail Invalid { message: "{json.quote(before)} is both the old name and the new" }
  }

  Renaming { before, after }
}
