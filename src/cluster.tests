import ./samples { SmallBox }

test "a cluster touches a box if one of its own does" (drawn: List<SmallBox>, other: SmallBox) {
  boxes = drawn.map(small => small.box())
  expect Cluster(boxes).touches(other.box()) == boxes.any(box => box.touches(other.box()))
}
