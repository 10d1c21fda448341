// Turns vertices back into boxes, which are joined as far as they can be along x, then y, then z.
// A sweep goes up z, and finds its cross-sections by sweeping along y. At each stop it redraws only
// the blocks that touch a change, since those are the only ones that can be joined differently.
import ./cluster { Cluster }
import ./space { Axis, Box, Coordinate, Cube, Span, reach }
import ./vertex { Vertex, weight_at }

// The weight is 1 in a shape. In the change at a stop, it's -1 where the shape ends.
pub data Block { box: Box, weight: Int } where weight != 0

pub spec fn count_at(blocks: [Block], cube: Cube) -> Int {
  blocks.count(block => block.box.has(cube))
}

spec fn total_at(blocks: [Block], cube: Cube) -> Int {
  blocks.sum(block => if block.box.has(cube) { block.weight } else { 0 })
}

// One block has the cube and this weight, or none has it if that's 0.
pub spec fn shows(blocks: [Block], cube: Cube, weight: Int) -> Bool {
  count_at(blocks, cube) == Int(weight != 0) and total_at(blocks, cube) == weight
}

pub fn of(vertices: [Vertex]) -> List<Block> {
  claim every cube: Cube {
    if space.everywhere().has(cube) { shows(result, cube, weight_at(vertices, cube)) }
  }

  sorted = in_order(vertices)
  first = sorted.first() else return []
  if sorted.any(point => point.z != first.z) { return swept(sorted, :z) }
  if sorted.any(point => point.y != first.y) { swept(sorted, :y) } else { runs(sorted) }
}

// Those that add to some cube, from the bottom up.
fn in_order(vertices: [Vertex]) -> List<Vertex> {
  claim every cube: Cube {
    if space.everywhere().has(cube) { weight_at(result, cube) == weight_at(vertices, cube) }
  }

  claim every j in 0..result.size {
    every i in 0..j { result[i].position() <= result[j].position() }
  }

  inside = vertices.filter(point => point.x < reach and point.y < reach and point.z < reach)
  vertex.merged(vertex.in_lines(inside, :x)).sorted_by(point => point.position())
}

// Each block goes on from the line of vertices as far as y and z reach.
fn runs(line: [Vertex]) -> List<Block> {
  proved require every j in 0..line.size {
    every i in 0..j {
      line[i].x <= line[j].x and line[i].y == line[j].y and line[i].z == line[j].z
    }
  }

  claim every cube: Cube {
    if space.everywhere().has(cube) { shows(result, cube, weight_at(line, cube)) }
  }

  var found = List<Block>(), weight = 0
  for at, point in line {
    weight += point.weight
    if weight == 0 { continue }

    box = Box {
      x: Span { low: point.x, high: line.get(at + 1)?.x else reach },
      y: Span { low: point.y, high: reach },
      z: Span { low: point.z, high: reach },
    }

    found.push(Block { box, weight })
  }

  found
}

// An open block goes on as far as the axis reaches, until a stop ends it.
fn swept(sorted: [Vertex], axis: Axis) -> List<Block> {
  proved require every j in 0..sorted.size {
    every i in 0..j { sorted[i].along(axis) <= sorted[j].along(axis) }
  }

  claim every cube: Cube {
    if space.everywhere().has(cube) { shows(result, cube, weight_at(sorted, cube)) }
  }

  var open = List<Block>(), done = List<Block>(), start: Size = 0
  while start < sorted.size {
    stop = sorted[start].along(axis)
    end = sorted.partition_point(point => point.along(axis) <= stop)
    done.append(advance(edit open, sorted[start..end], axis, stop))
    start = end
  }

  joined(done + open, axis)
}

// Adds the vertices at a stop, and returns the blocks that end there.
fn advance(edit open: List<Block>, changes: [Vertex], axis: Axis, stop: Coordinate) -> List<Block> {
  touched = take_touched(edit open, changes)
  var ahead = copy changes, ended = List<Block>()
  for block in touched {
    (before, after) = block.box.split(axis, stop)
    ended.push(Block { ..block, box: before })
    vertex.add_box(edit ahead, after, block.weight)
  }

  open.append(of(ahead))
  ended
}

fn take_touched(edit open: List<Block>, changes: [Vertex]) -> List<Block> {
  if open.is_empty() { return [] }

  changed = Cluster(of(changes).map(block => block.box))
  touched = open.filter(block => changed.touches(block.box))
  open.retain(block => not changed.touches(block.box))
  touched
}

// Mends the blocks that a stop ended, and then began again just as they were.
fn joined(take blocks: List<Block>, axis: Axis) -> List<Block> {
  blocks.sort_by(block => (block.box.x.low, block.box.y.low, block.box.z.low))
  var kept = List<Block>()
  for block in blocks {
    if edit kept.last() is some(last) and last.joined_to(block, axis) is some(both) {
      last = both
    } else {
      kept.push(block)
    }
  }

  kept
}

fn Block.joined_to(self, next: Block, axis: Axis) -> Block? {
  (own, beyond) = (@box.along(axis), next.box.along(axis))
  if own.high != beyond.low or Block { ..self, box: @box.with_span(axis, beyond) } != next {
    return none
  }

  Block { ..self, box: @box.with_span(axis, Span { ..own, high: beyond.high }) }
}
