// The output of `register check`.
import unicode
import ./facing
import ./inspection { Inspection }
import ./neighbors
import ./plan { Status }
import ./pockets
import ./register { Register }
import ./volumes { Volumes }
import ./wording { columns, cubic_meters, finding, section }
import ./thickness { Thickness }

pub fn write(inspection: Inspection, totals: Volumes) -> Text {
  register = inspection.register
  var sections: List<Text> = [section("Volumes (m³)", building_table(totals))]
  if inspection.thickest is some(thickest) {
    sections.push(section("Unassigned space (m³)", unassigned_table(totals, thickest)))
  }

  sections += [
    section("Units (m³)", unit_table(register)),
    section("Double claims", claims_with(register, :disputed)),
    section("Unassigned pockets", pocket_list(inspection)),
    section("Claims outside the building", claims_with(register, :outside)),
    section("Shared walls and floors (m²)", border_table(register)),
  ]
  if inspection.thickest is some(thickest) {
    sections.push(
      section("Facing across walls up to {thickest} cm (m²)", facing_table(register, thickest))
    )
  }

  sections.join("\n")
}

fn building_table(totals: Volumes) -> Text {
  rows: List<List<Text>> = [
    ["Singly claimed", cubic_meters(totals.singly_claimed)],
    ["Disputed", cubic_meters(totals.disputed)],
    ["Unassigned", cubic_meters(totals.unassigned)],
    ["Building", cubic_meters(totals.building)],
  ]
  unicode.format_table(rows, [:left, :right])
}

fn unassigned_table(totals: Volumes, thickest: Thickness) -> Text {
  rows: List<List<Text>> = [
    ["Walls up to {thickest} cm", cubic_meters(totals.walls)],
    ["Pockets", cubic_meters(totals.pockets)],
  ]
  unicode.format_table(rows, [:left, :right])
}

fn unit_table(register: Register) -> Text {
  claimed = volumes.of_units(register)
  var rows = List<List<Text>>()
  for unit in register.plan.units {
    var row: List<Text> = [unit.name, unit.kind.name]
    for status in [Status.singly_claimed, Status.disputed, Status.outside] {
      row.push(cubic_meters(claimed.get((unit.name, status)) else 0))
    }

    rows.push(row)
  }

  header: List<Text> = ["Unit", "Kind", "Singly claimed", "Disputed", "Outside"]
  columns(header, rows, [:left, :left, :right, :right, :right])
}

fn claims_with(register: Register, status: Status) -> Text {
  register.regions(status)
    .map(region => finding(wording.names(region.holding.names()), region.boxes))
    .join("")
}

fn pocket_list(inspection: Inspection) -> Text {
  var text = ""
  for index, pocket in pockets.find(inspection) {
    text.add(finding("Pocket {index + 1}, next to {wording.names(pocket.neighbors)}", pocket.boxes))
  }

  text
}

fn border_table(register: Register) -> Text {
  rows = rows_by_pair(register, neighbors.borders(register), wording.areas)
  header: List<Text> = ["Unit", "Neighbor", "Wall", "Floor", "Ceiling"]
  columns(header, rows, [:left, :left, :right, :right, :right])
}

fn facing_table(register: Register, thickest: Thickness) -> Text {
  rows = rows_by_pair(
    register,
    facing.between_units(register, thickest),
    found => wording.areas(found.border) + ["{found.thinnest}"],
  )
  header: List<Text> = ["Unit", "Faces", "Wall", "Floor", "Ceiling", "Thinnest (cm)"]
  columns(header, rows, [:left, :left, :right, :right, :right, :right])
}

// Both the first units and the second are in the plan's order.
fn rows_by_pair<T: Copy + Owned>(
  register: Register,
  by_pair: Map<(Text, Text), T>,
  fields: fn(T) -> List<Text>,
) -> List<List<Text>> {
  var order = Map<Text, Size>()
  for index, unit in register.plan.units { order[unit.name] = index }

  by_pair.entry_list()
    .sorted_by(entry => (order[entry.key.0], order[entry.key.1]))
    .map(entry => [entry.key.0, entry.key.1] + fields(entry.value))
}
