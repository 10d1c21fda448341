// The output of `register compare`.
import ./amendment { Balance, Difference, KindChange, UnitChange }
import ./comparison { AcrossWalls, AffectedUnit, Comparison, Findings }
import ./renaming { Renaming }
import ./wording { columns, cubic_meters, finding, holder, section }

pub fn write(comparison: Comparison) -> Text {
  match comparison {
    :only_redrawn => "No space changes hands.\n"
    :amended(findings) => full_report(findings)
  }
}

fn full_report(findings: Findings) -> Text {
  claim result.starts_with("Transfers")
  claim if not findings.renamings.is_empty() { result.ends_with(name_section(findings.renamings)) }

  var sections: List<Text> = [
    section("Transfers", transfer_list(findings.transfers)),
    section("Units that gain or lose space (m³)", balance_table(findings.balances)),
    section("Affected neighbors (m²)", affected_table("Neighbor", findings.neighbors)),
  ]
  if findings.across_walls is some(AcrossWalls { thickest, units }) {
    heading = "Affected across walls up to {thickest} cm (m²)"
    sections.push(section(heading, affected_table("Unit", units)))
  }

  sections += if_any(
    "Changes to the building alone",
    findings.building_changes.map(building_line).join(""),
  )
  sections += if_any("New and abolished units", findings.unit_changes.map(unit_line).join("\n"))
  sections += if_any("Changes of kind", findings.kind_changes.map(kind_line).join("\n"))
  if not findings.renamings.is_empty() { sections.push(name_section(findings.renamings)) }

  sections.join("\n")
}

// A section that's left out if it has nothing to say.
fn if_any(heading: Str, body: Str) -> List<Text> {
  if body.is_empty() { [] } else { [section(heading, body)] }
}

fn transfer_list(transfers: [Difference]) -> Text {
  var text = ""
  for index, Difference { change, boxes } in transfers {
    text.add(
      finding("Transfer {index + 1}, from {holder(change.before)} to {holder(change.after)}", boxes)
    )
  }

  text
}

fn balance_table(balances: [(Text, Balance)]) -> Text {
  var rows = List<List<Text>>()
  for (name, balance) in balances {
    amounts = [
      balance.kept + balance.lost,
      balance.gained,
      balance.lost,
      balance.kept + balance.gained,
    ]
    rows.push([name] + amounts.map(cubic_meters))
  }

  header: List<Text> = ["Unit", "Before", "Gained", "Lost", "After"]
  columns(header, rows, [:left, :right, :right, :right, :right])
}

fn affected_table(first_column: Str, units: [AffectedUnit]) -> Text {
  rows = units.map(unit => [unit.name, "{unit.transfer + 1}"] + wording.areas(unit.border))
  header: List<Text> = [first_column, "Transfer", "Wall", "Floor", "Ceiling"]
  columns(header, rows, [:left, :right, :right, :right, :right])
}

fn building_line(difference: Difference) -> Text {
  now = difference.change.after
  verb = if now.is_inside { "Added" } else { "Removed" }
  finding("{verb}, claimed by {wording.names(now.names())}", difference.boxes)
}

fn unit_line(change: UnitChange) -> Text {
  "{wording.name(change.name)}: {change.fate.name} ({change.kind.name})"
}

fn kind_line(change: KindChange) -> Text {
  "{wording.name(change.name)}: from {change.before.name} to {change.after.name}"
}

pub fn name_section(renamings: [Renaming]) -> Text {
  claim result.starts_with("Changes of name")
  claim before section(_, body) {
    every change in renamings { body.contains(name_line(change)) }
  }

  section("Changes of name", renamings.map(name_line).join("\n"))
}

fn name_line(change: Renaming) -> Text {
  "{wording.name(change.after)}: formerly {wording.name(change.before)}"
}
