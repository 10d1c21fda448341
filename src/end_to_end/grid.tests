// Generates whole plan files, and knows what they mean without any of the program's code. They're
// drawn on an uneven grid, so a model that looks at one cell at a time can cover any lengths.
import random { Rng }
import ../samples { Spot, box, spots_in }
import ../space { Box }

const side = 8
const stories = 4

// A cell of the grid, by its indexes.
pub type Cell = Spot

// Lowest first.
pub fn all_cells() -> List<Cell> { spots_in(box(0, side, 0, side, 0, stories)) }

// Where the lines between the cells are, in centimeters.
pub data Grid { x: List<Int>, y: List<Int>, z: List<Int> }

pub table Scale | reach: Int {
  centimeters   | 6
  rooms         | 2000
  largest       | 1_000_000_000_000
}

pub fn Grid.new(edit rng: Rng, scale: Scale) -> Grid {
  Grid {
    x: lines(edit rng, scale, side),
    y: lines(edit rng, scale, side),
    z: lines(edit rng, scale, stories),
  }
}

fn lines(edit rng: Rng, scale: Scale, cells: Int) -> List<Int> {
  var chosen = Set.of([-scale.reach, scale.reach])
  while chosen.size <= cells { chosen.add(rng.between(-scale.reach, scale.reach)) }
  chosen.keys().sorted()
}

fn gap(lines: [Int], index: Int) -> i128 { lines[index + 1] - lines[index] }

pub fn Grid.volume(self, cells: [Cell]) -> i128 {
  cells.sum(((x, y, z)) => gap(@x, x) * gap(@y, y) * gap(@z, z))
}

// A thickest wall that's as thick as some cell, or a centimeter more or less, if that's allowed.
pub fn Grid.any_thickness(self, edit rng: Rng) -> Int {
  lines = pick(edit rng, [@x, @y, @z])
  near = Int(gap(lines, rng.below(lines.size - 1))) + rng.between(-1, 1)
  if 1 <= near <= 200 { near } else { rng.between(1, 200) }
}

// The cells that a cube with edges of this length reaches into, for each place where it's against
// a line on every axis. Any space that has room for such a cube is filled by those that are.
pub fn Grid.cubes(self, edge: Int) -> List<Box> {
  var cubes = List<Box>()
  for x in stretches(@x, edge) {
    for y in stretches(@y, edge) {
      for z in stretches(@z, edge) { cubes.push(box(x.0, x.1, y.0, y.1, z.0, z.1)) }
    }
  }

  cubes
}

// From each line, the fewest cells that have this length, going up and going down.
fn stretches(lines: [Int], length: Int) -> Set<(Int, Int)> {
  var found = Set<(Int, Int)>()
  for at, line in lines {
    if lines.find_where(other => other >= line + length) is some(end) { found.add((at, end)) }
    if lines.find_last_where(other => other <= line - length) is some(start) {
      found.add((start, at))
    }
  }

  found
}

// The centimeters between two cells that are in a straight line.
pub fn Grid.distance(self, one: Cell, other: Cell) -> Int {
  (low, high) = (min(one, other), max(one, other))
  if low.0 != high.0 { return @x[high.0] - @x[low.0 + 1] }
  if low.1 != high.1 { @y[high.1] - @y[low.1 + 1] } else { @z[high.2] - @z[low.2 + 1] }
}

// The wall, the floor and the ceiling that one cell shares with the next.
pub fn Grid.face(self, own: Cell, beyond: Cell) -> [i128; 3] {
  (width, depth, height) = (gap(@x, own.0), gap(@y, own.1), gap(@z, own.2))
  if beyond.0 != own.0 { return [depth * height, 0, 0] }
  if beyond.1 != own.1 { return [width * height, 0, 0] }
  if beyond.2 < own.2 { [0, width * depth, 0] } else { [0, 0, width * depth] }
}

type Square = (Int, Int)

// An outline, and the squares that it was drawn around.
pub data Part { corners: List<Square>, squares: List<Square>, floor: Int, ceiling: Int }

pub data Owner { name: Text, kind: Text, parts: List<Part> }

pub data Drawing { building: List<Part>, units: List<Owner> }

pub fn cells_of(parts: [Part]) -> Set<Cell> {
  var cells = Set<Cell>()
  for part in parts {
    for z in part.floor..part.ceiling { cells.extend(part.squares.map(((x, y)) => (x, y, z))) }
  }

  cells
}

// What a drawing says of each cell.
pub data Survey { building: Set<Cell>, claims: Map<Cell, List<Text>> }

pub fn Drawing.survey(self) -> Survey {
  var claims = Map<Cell, List<Text>>()
  for unit in @units.sorted_by(unit => unit.name[..]) {
    for cell in cells_of(unit.parts) { claims.get_or_insert(cell, []).push(unit.name) }
  }

  Survey { building: cells_of(@building), claims }
}

// In alphabetical order.
pub fn Survey.claimants(self, cell: Cell) -> List<Text> { @claims.get(cell) else [] }

pub fn Drawing.json(self, grid: Grid) -> Text {
  units = @units.map(unit => {
    parts = parts_json(unit.parts, grid)
    "\{\"name\": \"{unit.name}\", \"kind\": \"{unit.kind}\", \"parts\": {parts}}"
  })

  "\{\"building\": {parts_json(@building, grid)}, \"units\": [{units.join(",\n")}]}"
}

fn parts_json(parts: [Part], grid: Grid) -> Text {
  written = parts.map(part => {
    heights = "\"floor\": {grid.z[part.floor]}, \"ceiling\": {grid.z[part.ceiling]}"
    corners = part.corners.map(((x, y)) => "[{grid.x[x]}, {grid.y[y]}]")
    "\{{heights}, \"outline\": [{corners.join(", ")}]}"
  })

  "[{written.join(", ")}]"
}

// A `sound` plan has no conflicts, a `flawed` one differs from such a plan by one cell, a `spaced`
// one has a building that fills the grid around its units, and in a `careless` one they're
// anywhere.
pub type Care = sound | flawed | spaced | careless

pub fn Drawing.new(edit rng: Rng, care: Care) -> Drawing {
  var units = List.filled_by(rng.between(2, 30), index => any_unit(edit rng, "U{index}"))
  if care == :careless {
    return Drawing { building: List.filled_by(6, _ => any_part(edit rng)), units }
  }

  building = if care == :spaced {
    in_strips(edit rng, Set.of(all_cells()))
  } else {
    units.flat_map(unit => unit.parts)
  }

  var taken = Set<Cell>()
  for edit unit in units {
    cells = cells_of(unit.parts)
    if cells.has_any(taken) { unit.parts = in_strips(edit rng, cells.difference(taken)) }
    taken.add_all(cells)
  }

  units.retain(unit => not unit.parts.is_empty())
  if care == :flawed { toggle_a_cell(edit rng, edit units[0].parts) }
  Drawing { building, units }
}

// The same space in other outlines, with the units in another order.
pub fn Drawing.redrawn(self, edit rng: Rng) -> Drawing {
  var units = @units.map(unit => Owner { ..unit, parts: in_strips(edit rng, cells_of(unit.parts)) })
  rng.shuffle(edit units)
  Drawing { building: in_strips(edit rng, cells_of(@building)), units }
}

// New names for some of the units, as (old, new) in any order. They include chains and swaps.
pub fn Drawing.any_renamings(self, edit rng: Rng) -> List<(Text, Text)> {
  var chosen = @units.map(unit => unit.name).filter(_ => rng.chance(0.5))
  rng.shuffle(edit chosen)
  var names = chosen + List.filled_by(rng.below(4), index => "Apt {index}")
  rng.shuffle(edit names)
  List
    .filled_by(chosen.size, index => (chosen[index], names[index]))
    .filter(((was, now)) => was != now)
}

pub fn Drawing.renamed(self, renamings: [(Text, Text)]) -> Drawing {
  units = @units.map(unit => Owner {
    ..unit,
    name: renamings.first_where(((was, _)) => was == unit.name)?.1 else unit.name,
  })

  Drawing { ..self, units }
}

pub type Edit =
  | nudge_unit
  | nudge_building
  | add_wing
  | sell_part
  | add_unit
  | remove_unit
  | change_kind

pub fn Drawing.amend(edit self, edit rng: Rng, change: Edit) {
  (one, other) = (rng.below(@units.size), rng.below(@units.size))
  match change {
    :nudge_unit => toggle_a_cell(edit rng, edit @units[one].parts)
    :nudge_building => toggle_a_cell(edit rng, edit @building)
    :add_wing => @building.push(any_part(edit rng))
    :sell_part => if @units[one].parts.size > 1 {
      part = @units[one].parts.remove(0)
      @units[other].parts.push(part)
    }
    :add_unit => @units.push(any_unit(edit rng, "New {rng.next()}"))
    :remove_unit => if @units.size > 1 { @units.remove(one) }
    :change_kind => @units[one].kind = pick(edit rng, kinds)
  }
}

fn toggle_a_cell(edit rng: Rng, edit parts: List<Part>) {
  var cells = cells_of(parts)
  if cells.size > 1 and rng.chance(0.4) {
    cells.swap_remove(pick(edit rng, cells.keys()))
  } else {
    cells.add(pick(edit rng, all_cells()))
  }

  parts = in_strips(edit rng, cells)
}

fn pick<T: Copy>(edit rng: Rng, items: [T]) -> T { items[rng.below(items.size)] }

const kinds: List<Text> = ["apartment", "cellar", "common"]

fn any_unit(edit rng: Rng, name: Str) -> Owner {
  Owner {
    name,
    kind: pick(edit rng, kinds),
    parts: List.filled_by(rng.between(1, 2), _ => any_part(edit rng)),
  }
}

fn any_part(edit rng: Rng) -> Part {
  var (corners, squares) = if rng.chance(0.2) { ring(edit rng) } else { jagged(edit rng) }
  if rng.chance(0.5) {
    corners = corners.map(((x, y)) => (y, x))
    squares = squares.map(((x, y)) => (y, x))
  }

  floor = rng.below(stories)
  Part {
    corners: retraced(edit rng, corners),
    squares,
    floor,
    ceiling: min(floor + rng.between(1, 2), stories),
  }
}

// Columns of different lengths, on both sides of one row.
fn jagged(edit rng: Rng) -> (List<Square>, List<Square>) {
  (left, row) = (rng.below(side), rng.below(side))
  var front = List<Square>(), back = List<Square>(), squares = List<Square>()
  for x in left..rng.between(left + 1, side) {
    (low, high) = (max(row - rng.below(3), 0), min(row + 1 + rng.below(3), side))
    front.extend([(x, low), (x + 1, low)])
    back.extend([(x, high), (x + 1, high)])
    for y in low..high { squares.push((x, y)) }
  }

  (front + back.reversed(), squares)
}

// Eight squares around a shaft.
fn ring(edit rng: Rng) -> (List<Square>, List<Square>) {
  corners = [(0, 0), (3, 0), (3, 3), (0, 3), (0, 1), (1, 1), (1, 2), (2, 2), (2, 1), (0, 1)]
  squares = [(0, 0), (1, 0), (2, 0), (0, 1), (2, 1), (0, 2), (1, 2), (2, 2)]
  (left, front) = (rng.below(side - 2), rng.below(side - 2))
  (corners.map(((x, y)) => (left + x, front + y)), squares.map(((x, y)) => (left + x, front + y)))
}

// The same outline from any corner, in either direction, and perhaps with a corner twice.
fn retraced(edit rng: Rng, corners: [Square]) -> List<Square> {
  start = rng.below(corners.size)
  traced = corners[start..] + corners[..start + rng.below(2)]
  if rng.chance(0.5) { traced } else { traced.reversed() }
}

// Draws a space as strips along x, which are cut at random.
fn in_strips(edit rng: Rng, cells: Set<Cell>) -> List<Part> {
  var parts = List<Part>(), left = copy cells
  for (x, y, z) in cells {
    var end = x
    while left.has((end, y, z)) and (end == x or rng.chance(0.8)) {
      left.swap_remove((end, y, z))
      end += 1
    }

    if end == x { continue }
    corners = retraced(edit rng, [(x, y), (end, y), (end, y + 1), (x, y + 1)])
    parts.push(Part {
      corners,
      squares: List.filled_by(end - x, step => (x + step, y)),
      floor: z,
      ceiling: z + 1,
    })
  }

  parts
}
