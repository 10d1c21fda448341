// Finds the boxes that share a face.
import ./space { Axis, Box, Cube, Span }

// The cube on the other side of a cube's upper face.
pub spec fn next(cube: Cube, axis: Axis) -> Cube {
  match axis {
    :x => Cube { ..cube, x: cube.x + 1 }
    :y => Cube { ..cube, y: cube.y + 1 }
    :z => Cube { ..cube, z: cube.z + 1 }
  }
}

// A square centimeter of face has `lower` on one side, and `upper` on the other.
pub spec fn meet(lower: Box, upper: Box, axis: Axis) -> Bool {
  any cube: Cube { lower.has(cube) and upper.has(next(cube, axis)) }
}

// Two boxes, by their indexes, and the square centimeters where one ends and the other begins.
pub data Contact { lower: Size, upper: Size, axis: Axis, area: i128 }

pub spec fn Contact.is_between(self, boxes: [Box]) -> Bool {
  @lower < boxes.size
    and @upper < boxes.size
    and @area > 0
    and meet(boxes[@lower], boxes[@upper], @axis)
}

pub fn contacts(boxes: [Box]) -> List<Contact> {
  claim every contact in result { contact.is_between(boxes) }

  var found = List<Contact>()
  for axis in Axis.all {
    for (lower, upper) in facing_pairs(boxes, axis) {
      area = shared_area(boxes[lower], boxes[upper], axis)
      if area > 0 { found.push(Contact { lower, upper, axis, area }) }
    }
  }

  found
}

fn shared_area(lower: Box, upper: Box, axis: Axis) -> i128 {
  claim (result > 0)
    == (lower.along(axis).high == upper.along(axis).low and meet(lower, upper, axis))

  if lower.along(axis).high != upper.along(axis).low { return 0 }
  (across, up) = axes_in_face(axis)
  area = i128(shared_length(lower.along(across), upper.along(across)))
    * shared_length(lower.along(up), upper.along(up))

  spec corner = Cube {
    x: if axis == :x { lower.x.high - 1 } else { max(lower.x.low, upper.x.low) },
    y: if axis == :y { lower.y.high - 1 } else { max(lower.y.low, upper.y.low) },
    z: if axis == :z { lower.z.high - 1 } else { max(lower.z.low, upper.z.low) },
  }

  prove if area > 0 { lower.has(corner) and upper.has(next(corner, axis)) }
  area
}

fn shared_length(a: Span, b: Span) -> Int { max(min(a.high, b.high) - max(a.low, b.low), 0) }

table axes_in_face(axis: Axis) -> (Axis, Axis) {
  :x => (:y, :z)
  :y => (:x, :z)
  :z => (:x, :y)
}

// One end of a box. `is_top` is true where the box ends, and false where it begins.
data Face { index: Size, box: Box, is_top: Bool }

// Returns the pairs in which the first box ends where the second begins, and their faces overlap.
fn facing_pairs(boxes: [Box], axis: Axis) -> List<(Size, Size)> {
  var planes = Map<Int, List<Face>>()
  for index, box in boxes {
    planes.get_or_insert(box.along(axis).high, []).push(Face { index, box, is_top: true })
    planes.get_or_insert(box.along(axis).low, []).push(Face { index, box, is_top: false })
  }

  (across, up) = axes_in_face(axis)
  var pairs = List<(Size, Size)>()
  for _, faces in planes {
    // To sweep along a stack of strips, and not through it, would compare every two of them.
    pairs.append(
      if sweep_cost(faces, across) <= sweep_cost(faces, up) {
        pairs_in_plane(faces, across, up)
      } else {
        pairs_in_plane(faces, up, across)
      }
    )
  }

  pairs
}

// The number of pairs that a sweep along this axis compares.
fn sweep_cost(faces: [Face], axis: Axis) -> Int {
  ends = faces.map(face => face.box.along(axis).high).sorted()
  apart = faces.sum(face => ends.partition_point(end => end <= face.box.along(axis).low))
  faces.size * (faces.size - 1) / 2 - apart
}

fn pairs_in_plane(faces: [Face], swept: Axis, other: Axis) -> List<(Size, Size)> {
  var pairs = List<(Size, Size)>(), open = List<Face>()
  for face in faces.sorted_by(face => face.box.along(swept).low) {
    open.retain(earlier => earlier.box.along(swept).overlaps(face.box.along(swept)))
    for earlier in open {
      if earlier.is_top != face.is_top
          and earlier.box.along(other).overlaps(face.box.along(other)) {
        pairs.push(
          if earlier.is_top { (earlier.index, face.index) } else { (face.index, earlier.index) }
        )
      }
    }

    open.push(face)
  }

  pairs
}
