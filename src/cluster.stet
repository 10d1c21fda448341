// Tells quickly whether a box touches any of many others.
import ./space { Box, Cube, takes_in }

pub type Cluster = empty | one(Box) | halves(bounds: Box, first: Cluster, second: Cluster)

pub spec fn Cluster.has(self, cube: Cube) -> Bool {
  match self {
    :empty => false
    :one(box) => box.has(cube)
    :halves(bounds, first, second) => bounds.has(cube) and (first.has(cube) or second.has(cube))
  }
}

// It's quickest if boxes that are close in the list are close in space.
pub fn Cluster.new(boxes: [Box]) -> Cluster {
  claim every cube: Cube {
    if takes_in(boxes, cube) { result.has(cube) }
  }

  bounds = space.bounds(boxes) else return :empty
  if boxes.size == 1 { return :one(boxes[0]) }

  half = boxes.size / 2
  :halves(bounds, Cluster(boxes[..half]), Cluster(boxes[half..]))
}

pub fn Cluster.touches(self, other: Box) -> Bool {
  claim every cube: Cube {
    if @has(cube) and other.has(cube) { result }
  }

  match self {
    :empty => false
    :one(box) => box.touches(other)
    :halves(bounds, first, second) =>
      bounds.touches(other) and (first.touches(other) or second.touches(other))
  }
}
