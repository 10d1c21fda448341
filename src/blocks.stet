// Turns vertices back into boxes, which are joined as far as they can be along x, then y, then z.
// A sweep goes up z, and finds its cross-sections by sweeping along y. At each stop it redraws only
// the blocks that touch a change, since those are the only ones that can be joined differently.
import ./cluster { Cluster }
import ./space { Axis, Box, Coordinate, Cube, Span, reach }
import ./vertex { Vertex, weight_at }

// The weight is 1 in a shape. In the change at a stop, it's -1 where the shape ends.
pub data Block { box: Box, weight: Int } where weight != 0

pub spec fn count_at(blocks: [Block], cube: Cube) -> Int {
  blocks.count(block => block.box.has(cube))
}

spec fn total_at(blocks: [Block], cube: Cube) -> Int {
  blocks.sum(block => if block.box.has(cube) { block.weight } else { 0 })
}

spec fn are_apart(blocks: [Block]) -> Bool {
  every cube: Cube {
    if space.everywhere().has(cube) { count_at(blocks, cube) <= 1 }
  }
}

spec fn are_alike_at(these: [Block], those: [Block], cube: Cube) -> Bool {
  count_at(these, cube) == count_at(those, cube) and total_at(these, cube) == total_at(those, cube)
}

// One block has the cube and this weight, or none has it if that's 0.
pub spec fn shows(blocks: [Block], cube: Cube, weight: Int) -> Bool {
  count_at(blocks, cube) == Int(weight != 0) and total_at(blocks, cube) == weight
}

proof fn weight_is_shown(blocks: [Block], cube: Cube) {
  require count_at(blocks, cube) <= 1
  decreases blocks.size
  claim shows(blocks, cube, total_at(blocks, cube))

  if blocks.size > 0 { weight_is_shown(blocks[..blocks.size - 1], cube) }
}

// This calls itself through `swept`, by way of `advance` and `take_touched`, but only with vertices
// that lie on one stop. Those differ on one axis fewer, so it goes from a space to a plane and then
// to a line, where it ends.
pub fn of(vertices: [Vertex]) -> List<Block> {
  claim every cube: Cube {
    if space.everywhere().has(cube) { shows(result, cube, weight_at(vertices, cube)) }
  }

  sorted = in_order(vertices)
  first = sorted.first() else return []

  // The outermost sweep is the last to join blocks, so z has to come first, and then y. An axis on
  // which the vertices don't differ is skipped: its one stop would bring them all back here.
  if sorted.any(point => point.z != first.z) { return swept(sorted, :z) }
  if sorted.any(point => point.y != first.y) { swept(sorted, :y) } else { runs(sorted) }
}

// The vertices that add to some cube, from the bottom up. One at `reach` adds to none.
fn in_order(vertices: [Vertex]) -> List<Vertex> {
  claim every cube: Cube {
    if space.everywhere().has(cube) { weight_at(result, cube) == weight_at(vertices, cube) }
  }

  claim every j in 0..result.size {
    every i in 0..j { result[i].position() <= result[j].position() }
  }

  inside = vertices.filter(point => point.x < reach and point.y < reach and point.z < reach)
  vertex.merged(vertex.in_lines(inside, :x)).sorted_by(point => point.position())
}

// Each block goes on from the line of vertices as far as y and z reach.
fn runs(line: [Vertex]) -> List<Block> {
  proved require every j in 0..line.size {
    every i in 0..j {
      line[i].x <= line[j].x and line[i].y == line[j].y and line[i].z == line[j].z
    }
  }

  claim every cube: Cube {
    if space.everywhere().has(cube) { shows(result, cube, weight_at(line, cube)) }
  }

  var found = List<Block>(), weight = 0
  for at, point in line {
    invariant every cube: Cube {
      if space.everywhere().has(cube) {
        shows(
          found,
          cube,
          if at == line.size or cube.x < line[at].x { weight_at(line, cube) } else { 0 },
        )
      }
    }

    weight += point.weight
    prove every cube: Cube {
      if point.x <= cube.x and (at + 1 == line.size or cube.x < line[at + 1].x) {
        weight_at(line, cube) == if point.y <= cube.y and point.z <= cube.z { weight } else { 0 }
      }
    } by {
      if point.y <= cube.y and point.z <= cube.z { first_add_up(line, at + 1, cube) }
    }

    if weight == 0 { continue }

    box = Box {
      x: Span { low: point.x, high: line.get(at + 1)?.x else reach },
      y: Span { low: point.y, high: reach },
      z: Span { low: point.z, high: reach },
    }

    found.push(Block { box, weight })
  }

  found
}

proof fn first_add_up(line: [Vertex], count: Int, cube: Cube) {
  require 0 <= count <= line.size
  require every i, point in line {
    point.adds_to(cube) == if i < count { point.weight } else { 0 }
  }

  decreases line.size
  claim weight_at(line, cube) == line[..count].sum(point => point.weight)

  if line.size > 0 {
    first_add_up(line[..line.size - 1], min(count, line.size - 1), cube)
  }
}

// An open block goes on as far as the axis reaches, until a stop ends it.
fn swept(sorted: [Vertex], axis: Axis) -> List<Block> {
  proved require every j in 0..sorted.size {
    every i in 0..j { sorted[i].along(axis) <= sorted[j].along(axis) }
  }

  claim every cube: Cube {
    if space.everywhere().has(cube) { shows(result, cube, weight_at(sorted, cube)) }
  }

  var open = List<Block>(), done = List<Block>(), start: Size = 0
  while start < sorted.size {
    invariant every cube: Cube {
      if space.everywhere().has(cube) {
        count_at(done, cube) + count_at(open, cube) <= 1
          and total_at(done, cube) + total_at(open, cube) == weight_at(sorted[..start], cube)
      }
    }

    invariant every cube: Cube {
      if start < sorted.size and cube.along(axis) >= sorted[start].along(axis) {
        count_at(done, cube) == 0
      }
    }

    stop = sorted[start].along(axis)
    end = sorted.partition_point(point => point.along(axis) <= stop)
    done.append(advance(edit open, sorted[start..end], axis, stop))
    start = end
  }

  all = joined(done + open, axis)
  prove every cube: Cube {
    if space.everywhere().has(cube) { shows(all, cube, weight_at(sorted, cube)) }
  } by {
    weight_is_shown(all, cube)
  }

  all
}

// Adds the vertices at a stop, and returns the blocks that end there.
fn advance(edit open: List<Block>, changes: [Vertex], axis: Axis, stop: Coordinate) -> List<Block> {
  proved require every point in changes { point.along(axis) >= stop }
  proved require are_apart(open)
  claim are_apart(open)
  claim every cube: Cube {
    if space.everywhere().has(cube) {
      total_at(result, cube) + total_at(open, cube)
        == total_at(old open, cube) + weight_at(changes, cube)
    }
  }

  claim every cube: Cube {
    if cube.along(axis) >= stop { count_at(result, cube) == 0 }
  }

  claim every cube: Cube {
    if space.everywhere().has(cube) and cube.along(axis) < stop {
      count_at(result, cube) + count_at(open, cube) == count_at(old open, cube)
    }
  }

  touched = take_touched(edit open, changes)
  var ahead = copy changes, ended = List<Block>()
  for at, block in touched {
    invariant every cube: Cube {
      if cube.along(axis) < stop {
        are_alike_at(ended, touched[..at], cube) and weight_at(ahead, cube) == 0
      } else {
        shows(ended, cube, 0)
          and weight_at(ahead, cube) == weight_at(changes, cube) + total_at(touched[..at], cube)
      }
    }

    (before, after) = block.box.split(axis, stop)
    ended.push(Block { ..block, box: before })
    vertex.add_box(edit ahead, after, block.weight)
  }

  // So no new block overlaps one that wasn't touched.
  prove every cube: Cube {
    if space.everywhere().has(cube) and count_at(open, cube) != 0 { weight_at(ahead, cube) == 0 }
  } by {
    prove count_at(touched, cube) == 0
    weight_is_shown(touched, cube)
  }

  // These all lie on the stop, but for the open blocks' far ends, which `in_order` drops.
  open.append(of(ahead))
  ended
}

// Takes out the open blocks that touch the space that changes at a stop.
fn take_touched(edit open: List<Block>, changes: [Vertex]) -> List<Block> {
  claim every cube: Cube {
    count_at(result, cube) + count_at(open, cube) == count_at(old open, cube)
      and total_at(result, cube) + total_at(open, cube) == total_at(old open, cube)
  }

  claim every cube: Cube {
    if weight_at(changes, cube) != 0 { count_at(open, cube) == 0 }
  }

  if open.is_empty() { return [] }

  changed = Cluster(of(changes).map(block => block.box))
  var touched = List<Block>(), others = List<Block>()
  for at, block in open {
    invariant every cube: Cube {
      count_at(touched, cube) + count_at(others, cube) == count_at(open[..at], cube)
        and total_at(touched, cube) + total_at(others, cube) == total_at(open[..at], cube)
    }

    invariant every cube: Cube {
      if weight_at(changes, cube) != 0 { count_at(others, cube) == 0 }
    }

    if changed.touches(block.box) { touched.push(block) } else { others.push(block) }
  }

  open = others
  touched
}

// Mends the blocks that a stop ended, and then began again just as they were.
fn joined(take blocks: List<Block>, axis: Axis) -> List<Block> {
  claim every cube: Cube { are_alike_at(result, old blocks, cube) }

  blocks.sort_by(block => (block.box.x.low, block.box.y.low, block.box.z.low))
  var kept = List<Block>()
  for at, block in blocks {
    invariant every cube: Cube { are_alike_at(kept, blocks[..at], cube) }

    if edit kept.last() is some(last) and last.joined_to(block, axis) is some(both) {
      last = both
    } else {
      kept.push(block)
    }
  }

  kept
}

fn Block.joined_to(self, next: Block, axis: Axis) -> Block? {
  (own, beyond) = (@box.along(axis), next.box.along(axis))
  if own.high != beyond.low or Block { ..self, box: @box.with_span(axis, beyond) } != next {
    return none
  }

  Block { ..self, box: @box.with_span(axis, Span { ..own, high: beyond.high }) }
}
