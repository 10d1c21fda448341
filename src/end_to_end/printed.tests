// Reads a printed report back, and compares all of it with a generated plan, a cell at a time.
import ./grid { Cell, Drawing, Grid, Survey, all_cells, cells_of }
import ../samples { around, box, flood, spots_in }

// Splits text into its headings, each with the text that's indented below it.
fn sections(text: Str) -> List<(Text, Text)> {
  var found = List<(Text, Text)>()
  for line in text.lines() {
    if line.strip_prefix("  ") is some(inner) {
      found[found.size - 1].1.add("{inner}\n")
    } else if not line.is_empty() {
      found.push((line, ""))
    }
  }

  found
}

type Row = List<Text>

fn rows(table: Str) -> List<Row> {
  table.lines().map(
    line => line.split_text("  ")
      .filter(field => not field.is_blank())
      .map(field => "{field.trim()}")
  )
}

fn with_header(header: Row, body: [Row]) -> List<Row> {
  if body.is_empty() { [["None"]] } else { [header] + body }
}

fn cubic_meters(amount: i128) -> Text {
  "{amount / 1_000_000}.{Int(amount % 1_000_000).zero_pad(6)}"
}

fn square_meters(amount: i128) -> Text { "{amount / 10_000}.{Int(amount % 10_000).zero_pad(4)}" }

fn quoted(names: [Text]) -> Text {
  match names {
    [] => "nobody"
    [only] => "\"{only}\""
    [first, second] => "\"{first}\" and \"{second}\""
    else => "\"{names[0]}\", {quoted(names[1..])}"
  }
}

// The cells of the box whose six coordinates are in a line. They have to be on the grid.
fn cells_in(line: Str, grid: Grid) -> List<Cell> {
  numbers = line.replace(",", "").words().filter_map(word => word.to_int())
  lines = [grid.x, grid.y, grid.z]
  at = List.filled_by(
    6,
    index => lines[index / 2].find(numbers[index]) else panic("a box is off the grid"),
  )
  spots_in(box(at[0], at[1], at[2], at[3], at[4], at[5]))
}

// A title, and the cells that are listed below it.
type Finding = (Text, List<Cell>)

fn expect_findings(body: Str, grid: Grid, expected: [Finding]) {
  if expected.is_empty() {
    expect body == "None\n"
    return
  }

  expect sections(body).map(
    ((heading, boxes)) => (heading, boxes.lines().flat_map(line => cells_in(line, grid)).sorted())
  )
    == expected.map(
      ((title, cells)) => ("{title}: {cubic_meters(grid.volume(cells))} m³", cells.sorted())
    )
}

fn by_title(cells: [Cell], title: fn(Cell) -> Text) -> List<Finding> {
  cells.group_by(title).map((text, alike) => (text, alike))
}

// The wall, floor and ceiling that each unit shares with something, by their places in the table.
type Areas = Map<(Int, Int), [i128; 3]>

fn add_face(edit areas: Areas, pair: (Int, Int), face: [i128; 3]) {
  edit total = areas.get_or_insert(pair, [0, 0, 0])
  for index, area in face { total[index] += area }
}

fn area_rows(areas: Areas, first: [Text], second: [Text]) -> List<Row> {
  areas.keys()
    .sorted()
    .map(pair => [first[pair.0], second[pair.1]] + areas[pair].map(square_meters))
}

fn place(names: [Text], name: Text) -> Int { names.find(name) else panic("a claimant is a unit") }

type State = singly_claimed | disputed | unassigned | outside | open_air

fn state(survey: Survey, cell: Cell) -> State {
  match (survey.building.has(cell), survey.claimants(cell).size) {
    (true, 0) => :unassigned
    (true, 1) => :singly_claimed
    (true, _) => :disputed
    (false, 0) => :open_air
    (false, _) => :outside
  }
}

fn cells_that_are(survey: Survey, wanted: State) -> List<Cell> {
  all_cells().filter(cell => state(survey, cell) == wanted)
}

// The unassigned cells that no cube of a centimeter more than the thickest wall reaches into.
fn wall_cells(grid: Grid, survey: Survey, thickest: Int?) -> Set<Cell> {
  limit = thickest else return Set()
  free = Set.of(cells_that_are(survey, :unassigned))
  var roomy = Set<Cell>()
  for cube in grid.cubes(limit + 1) {
    cells = spots_in(cube)
    if cells.all(cell => free.has(cell)) { roomy.extend(cells) }
  }

  free.difference(roomy)
}

fn holder(survey: Survey, cell: Cell) -> Text {
  quoted(survey.claimants(cell))
    + if survey.building.has(cell) { "" } else { " (outside the building)" }
}

pub fn expect_boxes(report: Str, grid: Grid, survey: Survey, thickest: Int? = none) {
  walls = wall_cells(grid, survey, thickest)
  var listed = List<(Cell, Text)>()
  for row in rows(report)[1..] {
    cells = cells_in(row[..3].join(" "), grid)
    expect row[3] == cubic_meters(grid.volume(cells))
    for cell in cells { listed.push((cell, row[4])) }
  }

  expect listed.sorted()
    == all_cells()
      .sorted()
      .filter(cell => state(survey, cell) != :open_air)
      .map(cell => (cell, holder(survey, cell) + if walls.has(cell) { " (wall)" } else { "" }))
}

pub fn expect_check(
  report: Str,
  exit_code: Int,
  grid: Grid,
  drawing: Drawing,
  thickest: Int? = none,
) {
  survey = drawing.survey()
  walls = wall_cells(grid, survey, thickest)
  free = Set.of(cells_that_are(survey, :unassigned)).difference(walls)
  is_sound =
    all_cells().all(cell => state(survey, cell) is :singly_claimed | :open_air or walls.has(cell))
  expect exit_code == if is_sound { 0 } else { 1 }

  bodies = Map.of_pairs(sections(report))
  expect rows(bodies["Volumes (m³)"]) == volume_rows(grid, survey)
  expect rows(bodies["Units (m³)"]) == unit_rows(grid, drawing, survey)
  for (heading, conflict) in [
    ("Double claims", State.disputed),
    ("Claims outside the building", State.outside),
  ] {
    expect_findings(
      bodies[heading],
      grid,
      by_title(cells_that_are(survey, conflict), cell => quoted(survey.claimants(cell))),
    )
  }

  expect_findings(bodies["Unassigned pockets"], grid, pockets(survey, free))
  expect rows(bodies["Shared walls and floors (m²)"]) == border_rows(grid, drawing, survey)

  limit = thickest else return
  expect rows(bodies["Unassigned space (m³)"]) == [
    ["Walls up to {limit} cm", cubic_meters(grid.volume(walls.keys()))],
    ["Pockets", cubic_meters(grid.volume(free.keys()))],
  ]
  expect rows(bodies["Facing across walls up to {limit} cm (m²)"])
    == facing_rows(grid, drawing, survey, limit)
}

fn volume_rows(grid: Grid, survey: Survey) -> List<Row> {
  [
    ["Singly claimed", cubic_meters(grid.volume(cells_that_are(survey, :singly_claimed)))],
    ["Disputed", cubic_meters(grid.volume(cells_that_are(survey, :disputed)))],
    ["Unassigned", cubic_meters(grid.volume(cells_that_are(survey, :unassigned)))],
    ["Building", cubic_meters(grid.volume(survey.building.keys()))],
  ]
}

fn unit_rows(grid: Grid, drawing: Drawing, survey: Survey) -> List<Row> {
  body = drawing.units.map(unit => {
    cells = cells_of(unit.parts).keys()
    [unit.name, unit.kind] + [State.singly_claimed, :disputed, :outside].map(
      wanted => cubic_meters(grid.volume(cells.filter(cell => state(survey, cell) == wanted)))
    )
  })

  with_header(["Unit", "Kind", "Singly claimed", "Disputed", "Outside"], body)
}

fn pockets(survey: Survey, free: Set<Cell>) -> List<Finding> {
  var found = List<Finding>()
  for start in free {
    if found.any(((_, cells)) => cells.has(start)) { continue }
    cells = flood(start, free)
    names = Set.of(cells.flat_map(around).flat_map(cell => survey.claimants(cell))).keys().sorted()
    found.push(("Pocket {found.size + 1}, next to {quoted(names)}", cells))
  }

  found
}

fn border_rows(grid: Grid, drawing: Drawing, survey: Survey) -> List<Row> {
  names = drawing.units.map(unit => unit.name)
  var areas: Areas = Map()
  for cell, here in survey.claims {
    for beyond in around(cell) {
      there = survey.claimants(beyond)
      for unit in here.filter(name => not there.has(name)) {
        for neighbor in there.filter(name => not here.has(name)) {
          add_face(
            edit areas,
            (place(names, unit), place(names, neighbor)),
            grid.face(cell, beyond),
          )
        }
      }
    }
  }

  with_header(["Unit", "Neighbor", "Wall", "Floor", "Ceiling"], area_rows(areas, names, names))
}

// The cell where a line that goes from `cell` into `first` comes out of a wall, if it does.
fn across_wall(grid: Grid, survey: Survey, cell: Cell, first: Cell, thickest: Int) -> Cell? {
  var at = first
  while state(survey, at) == :unassigned {
    at = (at.0 + first.0 - cell.0, at.1 + first.1 - cell.1, at.2 + first.2 - cell.2)
  }

  if state(survey, at) != :open_air and 1 <= grid.distance(cell, at) <= thickest {
    at
  } else {
    none
  }
}

fn facing_rows(grid: Grid, drawing: Drawing, survey: Survey, thickest: Int) -> List<Row> {
  names = drawing.units.map(unit => unit.name)
  var areas: Areas = Map(), lengths = Map<(Text, Text), List<Int>>()
  for cell, here in survey.claims {
    for first in around(cell) {
      beyond = across_wall(grid, survey, cell, first, thickest) else continue
      for unit in here {
        for other in survey.claimants(beyond).filter(name => name != unit) {
          add_face(edit areas, (place(names, unit), place(names, other)), grid.face(cell, beyond))
          lengths.get_or_insert((unit, other), []).push(grid.distance(cell, beyond))
        }
      }
    }
  }

  with_header(
    ["Unit", "Faces", "Wall", "Floor", "Ceiling", "Thinnest (cm)"],
    area_rows(areas, names, names).map(row => row + ["{lengths[(row[0], row[1])].sorted()[0]}"]),
  )
}

pub fn expect_comparison(
  report: Str,
  exit_code: Int,
  grid: Grid,
  earlier: Drawing,
  after: Drawing,
  thickest: Int? = none,
  renamings: [(Text, Text)] = [],
) {
  before = earlier.renamed(renamings)
  (was, now) = (before.survey(), after.survey())
  moved = all_cells().filter(cell => was.claimants(cell) != now.claimants(cell))
  rebuilt = all_cells()
    .filter(cell => was.building.has(cell) != now.building.has(cell) and not moved.has(cell))
  unmatched = unmatched_lines(before, after, "abolished") + unmatched_lines(after, before, "new")
  kinds = kind_lines(before, after)
  if moved.is_empty() and rebuilt.is_empty() and kinds.is_empty() and renamings.is_empty() {
    expect unmatched.is_empty()
    expect exit_code == 0 and report == "No space changes hands.\n"
    return
  }

  expect exit_code == 1

  bodies = Map.of_pairs(sections(report))
  var transfers = by_title(moved, cell => "from {holder(was, cell)} to {holder(now, cell)}")
  for index in 0..transfers.size {
    transfers[index].0 = "Transfer {index + 1}, {transfers[index].0}"
  }

  expect_findings(bodies["Transfers"], grid, transfers)

  names = Set.of((before.units + after.units).map(unit => unit.name)).keys()
  expect rows(bodies["Units that gain or lose space (m³)"]) == balance_rows(grid, names, was, now)
  expect rows(bodies["Affected neighbors (m²)"]) == affected_rows(grid, names, transfers, was, now)
  if thickest is some(limit) {
    expect rows(bodies["Affected across walls up to {limit} cm (m²)"])
      == across_rows(grid, names, transfers, [was, now], limit)
  }

  last_sections = [
    ("Changes to the building alone", rebuilt.size),
    ("New and abolished units", unmatched.size),
    ("Changes of kind", kinds.size),
    ("Changes of name", renamings.size),
  ]
  expect bodies.keys()[if thickest is none { 3 } else { 4 }..]
    == last_sections.filter(((_, size)) => size > 0).map(((heading, _)) => "{heading}")

  expect (bodies.get("New and abolished units") else "") == unmatched
  expect (bodies.get("Changes of kind") else "") == kinds
  expect bodies.has("Changes of name") == not renamings.is_empty()
  if not renamings.is_empty() {
    expect sections(report).last() == ("Changes of name", name_lines(renamings, after))
  }

  expect bodies.has("Changes to the building alone") == not rebuilt.is_empty()
  if bodies.get("Changes to the building alone") is some(body) {
    expect_findings(body, grid, by_title(rebuilt, cell => {
      verb = if now.building.has(cell) { "Added" } else { "Removed" }
      "{verb}, claimed by {quoted(now.claimants(cell))}"
    }))
  }
}

fn unmatched_lines(own: Drawing, other: Drawing, word: Str) -> Text {
  var lines = ""
  for unit in own.units {
    if other.units.all(there => there.name != unit.name) {
      lines.add("\"{unit.name}\": {word} ({unit.kind})\n")
    }
  }

  lines
}

fn kind_lines(before: Drawing, after: Drawing) -> Text {
  var lines = ""
  for now in after.units {
    for was in before.units {
      if was.name == now.name and was.kind != now.kind {
        lines.add("\"{now.name}\": from {was.kind} to {now.kind}\n")
      }
    }
  }

  lines
}

fn name_lines(renamings: [(Text, Text)], after: Drawing) -> Text {
  var lines = ""
  for unit in after.units {
    for (was, now) in renamings {
      if now == unit.name { lines.add("\"{now}\": formerly \"{was}\"\n") }
    }
  }

  lines
}

fn balance_rows(grid: Grid, names: [Text], was: Survey, now: Survey) -> List<Row> {
  var body = List<Row>()
  for name in names {
    had = Set.of(all_cells().filter(cell => was.claimants(cell).has(name)))
    has = Set.of(all_cells().filter(cell => now.claimants(cell).has(name)))
    if had == has { continue }

    spaces = [had, has.difference(had), had.difference(has), has]
    body.push([name] + spaces.map(cells => cubic_meters(grid.volume(cells.keys()))))
  }

  with_header(["Unit", "Before", "Gained", "Lost", "After"], body)
}

fn affected_rows(
  grid: Grid,
  names: [Text],
  transfers: [Finding],
  was: Survey,
  now: Survey,
) -> List<Row> {
  var areas: Areas = Map()
  for index, (_, cells) in transfers {
    for cell in cells {
      parties = Set.of(was.claimants(cell) + now.claimants(cell))
      for beyond in around(cell) {
        for name in Set.of(was.claimants(beyond) + now.claimants(beyond)).difference(parties) {
          add_face(edit areas, (place(names, name), index), grid.face(beyond, cell))
        }
      }
    }
  }

  numbers = List.filled_by(transfers.size, index => "{index + 1}")
  with_header(
    ["Neighbor", "Transfer", "Wall", "Floor", "Ceiling"],
    area_rows(areas, names, numbers),
  )
}

fn across_rows(
  grid: Grid,
  names: [Text],
  transfers: [Finding],
  versions: [Survey],
  thickest: Int,
) -> List<Row> {
  var areas: Areas = Map()
  for index, (_, cells) in transfers {
    for cell in cells {
      parties = Set.of(versions.flat_map(survey => survey.claimants(cell)))
      for first in around(cell) {
        var faced = Set<Text>()
        for survey in versions {
          if survey.claimants(cell).is_empty() { continue }
          beyond = across_wall(grid, survey, cell, first, thickest) else continue
          faced.extend(survey.claimants(beyond))
        }

        for name in faced.difference(parties) {
          add_face(edit areas, (place(names, name), index), grid.face(first, cell))
        }
      }
    }
  }

  numbers = List.filled_by(transfers.size, index => "{index + 1}")
  with_header(["Unit", "Transfer", "Wall", "Floor", "Ceiling"], area_rows(areas, names, numbers))
}

// The sections that --walls may not change, and that it doesn't add.
pub fn apart_from_walls(report: Str) -> List<(Text, Text)> {
  sections(report).filter(
    ((heading, _)) => not heading.starts_with("Unassigned") and not heading.contains("across walls")
  )
}
