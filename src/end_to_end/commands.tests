// Runs the real main on a simulated machine, for the end-to-end tests.
import random
import server/scenarios { CommandResult, run_command, write_file }
import ../main
import ./grid { Care, Drawing, Edit, Grid, Scale }
import ./plans { amended, draft }
import ./printed

// The machine starts with the files `draft` and `amended`.
pub fn with_plans(scene: fn()) {
  files = [("draft", draft.bytes), ("amended", amended.bytes)]
  scenarios.run(main.main, autostart: false, files: files, scene)
}

pub fn compare_with(options: Str, before: Str, after: Str) -> CommandResult {
  write_file("before", before)
  write_file("after", after)
  run_command("compare {options} before after")
}

// Takes pairs of an old name and a new one.
pub fn as_options(renamings: [(Text, Text)]) -> Text {
  renamings.map(((was, now)) => "--renamed '{was}={now}'").join(" ")
}

// How a report of `compare` begins if no space changes hands.
pub const no_transfers = """
  Transfers
    None

  Units that gain or lose space (m³)
    None

  Affected neighbors (m²)
    None

  """

pub type Edits = List<Edit> where it.size <= 8

// A generated plan, and the edits that make its next version.
pub data Revision { seed: u64, scale: Scale, care: Care, edits: Edits }

// Runs `compare` on the two versions, and checks its report against the model.
pub fn Revision.expect_compared(self, has_walls: Bool = false, has_renamings: Bool = false) {
  var rng = random.new(@seed)
  lines = Grid(edit rng, @scale)
  before = Drawing(edit rng, @care)
  var edited = before.redrawn(edit rng)
  for change in @edits { edited.amend(edit rng, change) }

  // Only a unit that's in both versions can be renamed.
  kept = before.units.filter(unit => edited.units.any(other => other.name == unit.name))
  renamings: List<(Text, Text)> = if has_renamings {
    Drawing { ..before, units: kept }.any_renamings(edit rng)
  } else {
    []
  }

  after = edited.renamed(renamings)
  thickest = if has_walls { lines.any_thickness(edit rng) } else { none }
  walls = if thickest is some(limit) { "--walls {limit}" } else { "" }
  with_plans(() => {
    compared =
      compare_with("{walls} {as_options(renamings)}", before.json(lines), after.json(lines))
    printed.expect_comparison(
      compared.stdout, compared.exit_code, lines, before, after, thickest, renamings,
    )
  })
}
