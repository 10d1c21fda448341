// The output of `register compare`.
import ./affected { Affected }
import ./affected_across
import ./affected_beside
import ./amendment { Amendment, Difference, KindChange, UnitChange, is_only_redrawn }
import ./inspection
import ./plan { Plan }
import ./renaming { Renaming }
import ./wording { columns, cubic_meters, finding, holder, section }
import ./thickness

// Returns none if the two versions differ only in how they're drawn. The amendment's earlier plan
// has the new names already.
pub fn write(amendment: Amendment, renamings: [Renaming], walls: thickness.Thickness?) -> Text? {
  proved require amendment.before.has_distinct_names()
  claim (result is none)
    == (renamings.is_empty() and is_only_redrawn(amendment.before, amendment.after))
  claim if result is some(text) { text.starts_with("Transfers") }
  claim if result is some(text) and not renamings.is_empty() {
    text.ends_with(name_section(renamings, amendment.after))
  }

  transfers = amendment.transfers()
  building_changes = amendment.building_changes()
  kind_changes = amendment.kind_changes()
  if transfers.is_empty()
      and building_changes.is_empty()
      and kind_changes.is_empty()
      and renamings.is_empty() {
    return none
  }

  var sections: List<Text> = [
    section("Transfers", transfer_list(transfers)),
    section("Units that gain or lose space (m³)", balance_table(amendment)),
    section(
      "Affected neighbors (m²)",
      affected_table("Neighbor", amendment, transfers, affected_beside.find(amendment)),
    ),
  ]
  if walls is some(thickest) {
    across = affected_across.find(amendment, thickest)
    sections.push(
      section(
        "Affected across walls up to {thickest} cm (m²)",
        affected_table("Unit", amendment, transfers, across),
      )
    )
  }

  if not building_changes.is_empty() {
    sections.push(
      section("Changes to the building alone", building_changes.map(building_line).join(""))
    )
  }

  unit_changes = amendment.unit_changes()
  if not unit_changes.is_empty() {
    sections.push(section("New and abolished units", unit_changes.map(unit_line).join("\n")))
  }

  if not kind_changes.is_empty() {
    sections.push(section("Changes of kind", kind_changes.map(kind_line).join("\n")))
  }

  if not renamings.is_empty() { sections.push(name_section(renamings, amendment.after)) }

  sections.join("\n")
}

fn transfer_list(transfers: [Difference]) -> Text {
  var text = ""
  for index, Difference { change, boxes } in transfers {
    text.add(
      finding("Transfer {index + 1}, from {holder(change.before)} to {holder(change.after)}", boxes)
    )
  }

  text
}

fn balance_table(amendment: Amendment) -> Text {
  balances = amendment.balances()
  var rows = List<List<Text>>()
  for name in amendment.unit_names() {
    balance = balances.get(name) else panic("a plan that's been read has no empty unit")
    if balance.gained == 0 and balance.lost == 0 { continue }

    amounts = [
      balance.kept + balance.lost,
      balance.gained,
      balance.lost,
      balance.kept + balance.gained,
    ]
    rows.push([name] + amounts.map(cubic_meters))
  }

  header: List<Text> = ["Unit", "Before", "Gained", "Lost", "After"]
  columns(header, rows, [:left, :right, :right, :right, :right])
}

fn affected_table(
  first_column: Str,
  amendment: Amendment,
  transfers: [Difference],
  by_change: Affected,
) -> Text {
  var rows_by_unit = Map.of(amendment.unit_names(), name => (name, List<List<Text>>()))
  for index, transfer in transfers {
    borders = by_change.get(transfer.change.key()) else continue
    for name, border in borders {
      rows_by_unit[name].push([name, "{index + 1}"] + wording.areas(border))
    }
  }

  header: List<Text> = [first_column, "Transfer", "Wall", "Floor", "Ceiling"]
  columns(header, rows_by_unit.values().flat_map(rows => rows), [
    :left,
    :right,
    :right,
    :right,
    :right,
  ])
}

fn building_line(difference: Difference) -> Text {
  now = difference.change.after
  verb = if now.is_inside { "Added" } else { "Removed" }
  finding("{verb}, claimed by {wording.names(now.names())}", difference.boxes)
}

fn unit_line(change: UnitChange) -> Text {
  "{wording.name(change.name)}: {change.fate.name} ({change.kind.name})"
}

fn kind_line(change: KindChange) -> Text {
  "{wording.name(change.name)}: from {change.before.name} to {change.after.name}"
}

pub fn name_section(renamings: [Renaming], after: Plan) -> Text {
  claim result.starts_with("Changes of name")
  claim before section(_, body) {
    every change in renamings { body.contains(name_line(change)) }
  }

  section("Changes of name", renaming.in_order(renamings, after).map(name_line).join("\n"))
}

fn name_line(change: Renaming) -> Text {
  "{wording.name(change.after)}: formerly {wording.name(change.before)}"
}
