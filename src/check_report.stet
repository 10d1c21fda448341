// The output of `register check`.
import unicode
import ./plan { Status }
import ./register { Region, Register }
import ./volumes { Volumes }
import ./wording { columns, cubic_meters, finding, section }

pub fn write(register: Register, totals: Volumes) -> Text {
  regions = register.regions()
  [
    section("Volumes (m³)", building_table(totals)),
    section("Units (m³)", unit_table(register)),
    section("Double claims", claims_with(regions, :disputed)),
    section("Claims outside the building", claims_with(regions, :outside)),
  ].join("\n")
}

fn building_table(totals: Volumes) -> Text {
  rows: List<List<Text>> = [
    ["Singly claimed", cubic_meters(totals.singly_claimed)],
    ["Disputed", cubic_meters(totals.disputed)],
    ["Unassigned", cubic_meters(totals.unassigned)],
    ["Building", cubic_meters(totals.building)],
  ]
  unicode.format_table(rows, [:left, :right])
}

fn unit_table(register: Register) -> Text {
  claimed = volumes.of_units(register)
  var rows = List<List<Text>>()
  for unit in register.plan.units {
    var row: List<Text> = [unit.name, unit.kind.name]
    for status in [Status.singly_claimed, Status.disputed, Status.outside] {
      row.push(cubic_meters(claimed.get((unit.name, status)) else 0))
    }

    rows.push(row)
  }

  header: List<Text> = ["Unit", "Kind", "Singly claimed", "Disputed", "Outside"]
  columns(header, rows, [:left, :left, :right, :right, :right])
}

fn claims_with(regions: [Region], status: Status) -> Text {
  regions
    .filter(region => region.holding.status() == status)
    .map(region => finding(wording.names(region.holding.names()), region.boxes))
    .join("")
}
