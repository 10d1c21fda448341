// Tells quickly whether a box touches any of many others.
import ./space { Box }

pub type Cluster = empty | one(Box) | halves(bounds: Box, first: Cluster, second: Cluster)

// It's quickest if boxes that are close in the list are close in space.
pub fn Cluster.new(boxes: [Box]) -> Cluster {
  claim every other: Box {
    result.touches(other) == any box in boxes { box.touches(other) }
  }

  bounds = space.bounds(boxes) else return :empty
  if boxes.size == 1 { return :one(boxes[0]) }

  half = boxes.size / 2
  :halves(bounds, Cluster(boxes[..half]), Cluster(boxes[half..]))
}

pub fn Cluster.touches(self, other: Box) -> Bool {
  match self {
    :empty => false
    :one(box) => box.touches(other)
    :halves(bounds, first, second) =>
      bounds.touches(other) and (first.touches(other) or second.touches(other))
  }
}
