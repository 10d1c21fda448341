// Describes space as a sum of vertices. Those of boxes that meet cancel out, so the ones that are
// left don't depend on how the space was drawn.
import ./space { Axis, Box, Coordinate, Cube }

// It adds its weight to every cube that's at or beyond it on all three axes.
pub data Vertex { x: Coordinate, y: Coordinate, z: Coordinate, weight: Int }

pub spec fn Vertex.adds_to(self, cube: Cube) -> Int {
  if @x <= cube.x and @y <= cube.y and @z <= cube.z { @weight } else { 0 }
}

pub spec fn weight_at(vertices: [Vertex], cube: Cube) -> Int {
  vertices.sum(point => point.adds_to(cube))
}

pub fn Vertex.along(self, axis: Axis) -> Coordinate {
  match axis {
    :x => @x
    :y => @y
    :z => @z
  }
}

pub fn Vertex.moved(self, axis: Axis, to: Coordinate) -> Vertex {
  match axis {
    :x => Vertex { ..self, x: to }
    :y => Vertex { ..self, y: to }
    :z => Vertex { ..self, z: to }
  }
}

// A key that sorts vertices from the bottom up.
pub fn Vertex.position(self) -> (Int, Int, Int) { (@z, @y, @x) }

pub fn add_box(edit vertices: List<Vertex>, box: Box, weight: Int) {
  claim every cube: Cube {
    weight_at(vertices, cube)
      == weight_at(old vertices, cube) + if box.has(cube) { weight } else { 0 }
  }

  Box { x, y, z } = box
  vertices.extend([
    Vertex { x: x.low, y: y.low, z: z.low, weight },
    Vertex { x: x.high, y: y.low, z: z.low, weight: -weight },
    Vertex { x: x.low, y: y.high, z: z.low, weight: -weight },
    Vertex { x: x.high, y: y.high, z: z.low, weight },
    Vertex { x: x.low, y: y.low, z: z.high, weight: -weight },
    Vertex { x: x.high, y: y.low, z: z.high, weight },
    Vertex { x: x.low, y: y.high, z: z.high, weight },
    Vertex { x: x.high, y: y.high, z: z.high, weight: -weight },
  ])
}

// Adds up each run of vertices that are in the same place, and drops those that cancel out.
pub fn merged(vertices: [Vertex]) -> List<Vertex> {
  claim every cube: Cube { weight_at(result, cube) == weight_at(vertices, cube) }

  var kept = List<Vertex>()
  for point in vertices {
    var weight = point.weight
    if kept.last() is some(last) and last.position() == point.position() {
      weight += last.weight
      _ = kept.pop()
    }

    if weight != 0 { kept.push(Vertex { ..point, weight }) }
  }

  kept
}

// Puts those on each line along the axis together, and in order.
pub fn in_lines(take vertices: List<Vertex>, axis: Axis) -> List<Vertex> {
  claim every cube: Cube { weight_at(result, cube) == weight_at(old vertices, cube) }

  match axis {
    :x => vertices.sort_with((a, b) => (a.z, a.y, a.x) < (b.z, b.y, b.x))
    :y => vertices.sort_with((a, b) => (a.z, a.x, a.y) < (b.z, b.x, b.y))
    :z => vertices.sort_with((a, b) => (a.y, a.x, a.z) < (b.y, b.x, b.z))
  }

  vertices
}
