// Finds the boxes that share a face.
import ./space { Axis, Box, Cube, Span }

// The cube on the other side of a cube's upper face.
pub spec fn next(cube: Cube, axis: Axis) -> Cube {
  match axis {
    :x => Cube { ..cube, x: cube.x + 1 }
    :y => Cube { ..cube, y: cube.y + 1 }
    :z => Cube { ..cube, z: cube.z + 1 }
  }
}

pub spec fn are_beside(one: Cube, other: Cube) -> Bool {
  any axis: Axis { other == next(one, axis) or one == next(other, axis) }
}

// A square centimeter of face has `lower` on one side, and `upper` on the other.
pub spec fn meet(lower: Box, upper: Box, axis: Axis) -> Bool {
  any cube: Cube { lower.has(cube) and upper.has(next(cube, axis)) }
}

// Two boxes, by their indexes, and the square centimeters where one ends and the other begins.
pub data Contact { lower: Size, upper: Size, axis: Axis, area: i128 }

pub spec fn Contact.is_between(self, boxes: [Box]) -> Bool {
  @lower < boxes.size
    and @upper < boxes.size
    and @area > 0
    and meet(boxes[@lower], boxes[@upper], @axis)
}

pub spec fn Contact.joins(self, one: Int, other: Int) -> Bool {
  (@lower == one and @upper == other) or (@lower == other and @upper == one)
}

pub spec fn lists(contacts: [Contact], lower: Int, upper: Int, axis: Axis) -> Bool {
  any contact in contacts {
    contact.lower == lower and contact.upper == upper and contact.axis == axis
  }
}

// The boxes meet, and don't overlap.
pub spec fn abut(lower: Box, upper: Box, axis: Axis) -> Bool {
  lower.along(axis).high == upper.along(axis).low and meet(lower, upper, axis)
}

pub spec fn misses_none(contacts: [Contact], boxes: [Box]) -> Bool {
  every axis: Axis {
    every lower, below in boxes {
      every upper, above in boxes {
        if abut(below, above, axis) { lists(contacts, lower, upper, axis) }
      }
    }
  }
}

pub fn contacts(boxes: [Box]) -> List<Contact> {
  claim every contact in result { contact.is_between(boxes) }
  claim misses_none(result, boxes)

  contacts_along(boxes, :x) + contacts_along(boxes, :y) + contacts_along(boxes, :z)
}

// If a step from one cube to the next leaves one box and enters another, they have a contact.
pub proof fn step_is_a_contact(
  contacts: [Contact],
  boxes: [Box],
  one: Int,
  other: Int,
  from: Cube,
  to: Cube,
) {
  require misses_none(contacts, boxes), are_beside(from, to)
  require boxes.get(one) is some(box) and box.has(from) and not box.has(to)
  require boxes.get(other) is some(box) and box.has(to) and not box.has(from)
  claim any contact in contacts { contact.joins(one, other) }
}

pub fn contacts_along(boxes: [Box], axis: Axis) -> List<Contact> {
  claim every contact in result {
    contact.is_between(boxes) and abut(boxes[contact.lower], boxes[contact.upper], axis)
  }

  claim every lower, below in boxes {
    every upper, above in boxes {
      if abut(below, above, axis) { lists(result, lower, upper, axis) }
    }
  }

  pairs = facing_pairs(boxes, axis)
  var found = List<Contact>()
  for at, (lower, upper) in pairs {
    invariant every i in 0..at {
      if boxes.get(pairs[i].0) is some(below)
          and boxes.get(pairs[i].1) is some(above)
          and abut(below, above, axis) {
        lists(found, pairs[i].0, pairs[i].1, axis)
      }
    }

    area = shared_area(boxes[lower], boxes[upper], axis)
    if area > 0 { found.push(Contact { lower, upper, axis, area }) }
  }

  found
}

fn shared_area(lower: Box, upper: Box, axis: Axis) -> i128 {
  claim (result > 0) == abut(lower, upper, axis)

  if lower.along(axis).high != upper.along(axis).low { return 0 }
  (across, up) = axes_in_face(axis)
  area = i128(shared_length(lower.along(across), upper.along(across)))
    * shared_length(lower.along(up), upper.along(up))

  spec corner = Cube {
    x: if axis == :x { lower.x.high - 1 } else { max(lower.x.low, upper.x.low) },
    y: if axis == :y { lower.y.high - 1 } else { max(lower.y.low, upper.y.low) },
    z: if axis == :z { lower.z.high - 1 } else { max(lower.z.low, upper.z.low) },
  }

  prove if area > 0 { lower.has(corner) and upper.has(next(corner, axis)) }
  area
}

fn shared_length(a: Span, b: Span) -> Int { max(min(a.high, b.high) - max(a.low, b.low), 0) }

table axes_in_face(axis: Axis) -> (Axis, Axis) {
  :x => (:y, :z)
  :y => (:x, :z)
  :z => (:x, :y)
}

// One end of a box. `is_top` is true where the box ends, and false where it begins.
data Face { index: Size, box: Box, is_top: Bool }

// Returns the pairs in which the first box ends where the second begins, and their faces overlap.
fn facing_pairs(boxes: [Box], axis: Axis) -> List<(Size, Size)> {
  claim every lower, below in boxes {
    every upper, above in boxes {
      if abut(below, above, axis) { result.has((lower, upper)) }
    }
  }

  planes = faces_by_plane(boxes, axis)
  (across, up) = axes_in_face(axis)
  var pairs = List<(Size, Size)>()
  for _, faces in planes {
    invariant every at, plane in planes { _rest.has(at) or pairs_up(pairs, plane, across, up) }

    // To sweep along a stack of strips, and not through it, would compare every two of them.
    pairs.append(
      if sweep_cost(faces, across) <= sweep_cost(faces, up) {
        pairs_in_plane(faces, across, up)
      } else {
        pairs_in_plane(faces, up, across)
      }
    )
  }

  pairs
}

spec fn is_filed(
  planes: Map<Int, List<Face>>,
  at: Int,
  index: Int,
  box: Box,
  is_top: Bool,
) -> Bool {
  planes.get(at) is some(faces) and any face in faces {
    face.index == index and face.box == box and face.is_top == is_top
  }
}

fn faces_by_plane(boxes: [Box], axis: Axis) -> Map<Int, List<Face>> {
  claim every index, box in boxes {
    is_filed(result, box.along(axis).high, index, box, true)
      and is_filed(result, box.along(axis).low, index, box, false)
  }

  var planes = Map<Int, List<Face>>()
  for index, box in boxes {
    invariant every i in 0..index {
      is_filed(planes, boxes[i].along(axis).high, i, boxes[i], true)
    }

    invariant every i in 0..index {
      is_filed(planes, boxes[i].along(axis).low, i, boxes[i], false)
    }

    planes.get_or_insert(box.along(axis).high, []).push(Face { index, box, is_top: true })
    planes.get_or_insert(box.along(axis).low, []).push(Face { index, box, is_top: false })
  }

  planes
}

spec fn Face.is_under(self, other: Face, across: Axis, up: Axis) -> Bool {
  @is_top
    and not other.is_top
    and @box.along(across).overlaps(other.box.along(across))
    and @box.along(up).overlaps(other.box.along(up))
}

// Each top in a plane is paired with each bottom that overlaps it.
spec fn pairs_up(pairs: [(Size, Size)], faces: [Face], across: Axis, up: Axis) -> Bool {
  every top in faces {
    every bottom in faces {
      if top.is_under(bottom, across, up) { pairs.has((top.index, bottom.index)) }
    }
  }
}

// The number of pairs that a sweep along this axis compares.
fn sweep_cost(faces: [Face], axis: Axis) -> Int {
  ends = faces.map(face => face.box.along(axis).high).sorted()
  apart = faces.sum(face => ends.partition_point(end => end <= face.box.along(axis).low))
  faces.size * (faces.size - 1) / 2 - apart
}

fn pairs_in_plane(faces: [Face], swept: Axis, other: Axis) -> List<(Size, Size)> {
  claim pairs_up(result, faces, swept, other)

  in_order = faces.sorted_by(face => face.box.along(swept).low)
  var pairs = List<(Size, Size)>(), open = List<Face>()
  for at, face in in_order {
    invariant pairs_up(pairs, in_order[..at], swept, other)
    invariant every i in 0..at {
      open.has(in_order[i])
        or in_order[i].box.along(swept).high <= in_order[at - 1].box.along(swept).low
    }

    open.retain(earlier => earlier.box.along(swept).overlaps(face.box.along(swept)))
    for seen, earlier in open {
      invariant pairs_up(pairs, in_order[..at], swept, other)
      invariant every i in 0..seen {
        if open[i].is_under(face, swept, other) { pairs.has((open[i].index, face.index)) }
      }

      invariant every i in 0..seen {
        if face.is_under(open[i], swept, other) { pairs.has((face.index, open[i].index)) }
      }

      if earlier.is_top != face.is_top
          and earlier.box.along(other).overlaps(face.box.along(other)) {
        pairs.push(
          if earlier.is_top { (earlier.index, face.index) } else { (face.index, earlier.index) }
        )
      }
    }

    open.push(face)
  }

  pairs
}
