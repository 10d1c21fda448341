// A space whose size in memory depends only on how many corners it really has.
import ./cover
import ./space { Axis, Box, Coordinate, Cube, Span, reach, takes_in }
import ./vertex { Vertex, weight_at }

pub type Shape { pub readonly vertices: List<Vertex> }
  claim every cube: Cube {
    0 <= weight_at(@vertices, cube) <= Int(space.everywhere().has(cube))
  }

pub spec fn Shape.has(self, cube: Cube) -> Bool { weight_at(@vertices, cube) == 1 }

// The boxes may overlap.
pub fn Shape.new(boxes: [Box]) -> Shape {
  claim every cube: Cube { result.has(cube) == takes_in(boxes, cube) }

  bounds = space.bounds(boxes) else return Shape { vertices: [] }
  holes = cover.uncovered(bounds, boxes)
  var vertices = List<Vertex>()
  vertex.add_box(edit vertices, bounds, 1)
  for at, hole in holes {
    invariant every cube: Cube {
      weight_at(vertices, cube) == Int(bounds.has(cube)) - holes[..at].count(box => box.has(cube))
    }

    vertex.add_box(edit vertices, hole, -1)
  }

  Shape { vertices: vertex.merged(vertex.in_lines(vertices, :z)) }
}

pub fn Shape.is_empty(self) -> Bool { @vertices.is_empty() }

// How much of a region a shape has. It's `undecided` if the shape may have a face in there.
pub type Coverage = full | empty | undecided

pub fn Shape.coverage(self, region: Box) -> Coverage {
  claim every cube: Cube {
    if region.has(cube) and result != :undecided { @has(cube) == (result == :full) }
  }

  Box { x, y, z } = region
  if @vertices.any(point => x.straddles(point.x) or y.straddles(point.y) or z.straddles(point.z)) {
    return :undecided
  }

  weight = @vertices.sum(point => if point.x <= x.low and point.y <= y.low and point.z <= z.low {
    point.weight
  } else {
    0
  })

  if weight == 1 { :full } else { :empty }
}

// Cuts the shape in two, and returns the lower half first.
pub fn Shape.split(take self, axis: Axis, at: Coordinate) -> (Shape, Shape) {
  claim every cube: Cube {
    result.0.has(cube) == ((old self).has(cube) and cube.along(axis) < at)
  }

  claim every cube: Cube {
    result.1.has(cube) == ((old self).has(cube) and cube.along(axis) >= at)
  }

  if @vertices.all(point => point.along(axis) >= at) { return (Shape { vertices: [] }, self) }
  if @vertices.all(point => point.along(axis) <= at) {
    prove every cube: Cube {
      if cube.along(axis) >= at {
        weight_at(@vertices, cube) == weight_at(@vertices, cube.moved(axis, reach))
      }
    }

    return (self, Shape { vertices: [] })
  }

  // Moved onto the cut, the other half's vertices cancel out, but for those of the cut face.
  lines = vertex.in_lines(@vertices, axis)
  lower = vertex.merged(lines.map(point => point.moved(axis, min(point.along(axis), at))))
  upper = vertex.merged(lines.map(point => point.moved(axis, max(point.along(axis), at))))
  prove every cube: Cube {
    weight_at(lower, cube)
      == weight_at(lines, if cube.along(axis) < at { cube } else { cube.moved(axis, reach) })
  }

  prove every cube: Cube {
    weight_at(upper, cube) == if cube.along(axis) < at { 0 } else { weight_at(lines, cube) }
  }

  (Shape { vertices: lower }, Shape { vertices: upper })
}

// The edges that run along an axis. The weights on each line add up to 0.
pub fn Shape.edges(self, axis: Axis) -> List<Span> {
  lines = vertex.in_lines(@vertices, axis)
  var found = List<Span>(), weight = 0
  for at, point in lines {
    weight += point.weight
    if weight != 0 {
      found.push(Span { low: point.along(axis), high: lines[at + 1].along(axis) })
    }
  }

  found
}
