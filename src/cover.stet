// Finds the space that's left between boxes, however much they overlap.
import ./space { Axis, Box, Coordinate, Cube, Span, takes_in }

// Divides the part of `region` that no box covers.
pub fn uncovered(region: Box, boxes: [Box]) -> List<Box> {
  claim every cube: Cube {
    result.count(box => box.has(cube)) == Int(region.has(cube) and not takes_in(boxes, cube))
  }

  var near = boxes.filter(box => box.overlaps(region)), rest = region
  for axis in Axis.all { rest = trimmed(rest, near, axis) else return [] }

  near.retain(box => box.overlaps(rest))
  if near.is_empty() { return [rest] }

  (axis, at) = middle_face(rest, near)
  (lower, upper) = rest.split(axis, at)
  uncovered(lower, near) + uncovered(upper, near)
}

// Cuts off both ends of a region, as far as they're covered by boxes that go right across it.
// Returns none if that leaves nothing.
fn trimmed(region: Box, boxes: [Box], axis: Axis) -> Box? {
  claim every cube: Cube {
    if not takes_in(boxes, cube) {
      (result is some(rest) and rest.has(cube)) == region.has(cube)
    }
  }

  claim if result is some(rest) { region.encloses(rest) }

  whole = region.along(axis)
  var slabs =
    boxes.filter(box => box.with_span(axis, whole).encloses(region)).map(box => box.along(axis))
  var low = whole.low, high = whole.high
  slabs.sort_by_int(slab => slab.low)
  for slab in slabs {
    invariant every cube: Cube {
      if region.has(cube) and cube.along(axis) < low { takes_in(boxes, cube) }
    }

    if slab.low <= low { low = max(low, slab.high) }
  }

  slabs.sort_by_int(slab => -slab.high)
  for slab in slabs {
    invariant every cube: Cube {
      if region.has(cube) and cube.along(axis) >= high { takes_in(boxes, cube) }
    }

    if slab.high >= high { high = min(high, slab.low) }
  }

  if low < high { region.with_span(axis, Span { low, high }) } else { none }
}

// The choice affects only the speed. A cut halves the faces along its own axis, so taking the axis
// that has the most never slices a region thinly while the others are left crowded.
fn middle_face(region: Box, boxes: [Box]) -> (Axis, Coordinate) {
  var (axis, faces) = (Axis.z, List<Coordinate>())
  for other in [Axis.z, :y, :x] {
    inside = faces_inside(region, boxes, other)
    if inside.size > faces.size { (axis, faces) = (other, inside) }
  }

  faces.sort_by_int(at => at)
  (axis, faces[faces.size / 2])
}

fn faces_inside(region: Box, boxes: [Box], axis: Axis) -> List<Coordinate> {
  var faces = boxes.map(box => box.along(axis).low) + boxes.map(box => box.along(axis).high)
  faces.retain(at => region.along(axis).straddles(at))
  faces
}
