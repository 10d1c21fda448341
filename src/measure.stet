// What a volume means: a count of cubic centimeters, whatever boxes they're drawn with.
import ./space { Box, Cube, Span, reach }

// The number of cubes that are in some part of space.
pub spec fn cubes_where(is_in: fn(Cube) -> Bool) -> Int {
  opaque
  range_list(-reach, reach).sum(x => cubes_in_sheet(is_in, x))
}

spec fn cubes_in_sheet(is_in: fn(Cube) -> Bool, x: Int) -> Int {
  opaque
  range_list(-reach, reach).sum(y => cubes_in_column(is_in, x, y))
}

spec fn cubes_in_column(is_in: fn(Cube) -> Bool, x: Int, y: Int) -> Int {
  opaque
  range_list(-reach, reach).sum(z => if is_in(Cube { x, y, z }) { 1 } else { 0 })
}

// Each cube that passes `is_in` is in exactly one of the boxes, and no other cube is in any.
pub spec fn tiles(boxes: [Box], is_in: fn(Cube) -> Bool) -> Bool {
  every cube: Cube {
    boxes.count(box => box.has(cube)) == if is_in(cube) { 1 } else { 0 }
  }
}

// If some items divide a space, and `keep` picks those that lie in a part of it, then the items
// that are kept divide that part, and have its volume.
pub proof fn selection_adds_up<T: Exact>(
  items: [T],
  box_of: fn(T) -> Box,
  keep: fn(T) -> Bool,
  is_in: fn(Cube) -> Bool,
) {
  require every cube: Cube {
    if is_in(cube) { items.count(item => box_of(item).has(cube)) == 1 }
  }

  require every item in items {
    every cube: Cube {
      if box_of(item).has(cube) { keep(item) == is_in(cube) }
    }
  }

  claim every cube: Cube {
    items.filter(keep).count(item => box_of(item).has(cube)) == if is_in(cube) { 1 } else { 0 }
  }

  claim items.filter(keep).sum(item => box_of(item).volume()) == cubes_where(is_in)
  claim (cubes_where(is_in) > 0) == any cube: Cube { is_in(cube) }

  prove every cube: Cube {
    items.filter(keep).count(item => box_of(item).has(cube)) == if is_in(cube) { 1 } else { 0 }
  }

  tiles_add_up(items.filter(keep).map(box_of), is_in)
  some_space_has_volume(items.filter(keep).map(box_of), is_in)
}

pub proof fn some_space_has_volume(boxes: [Box], is_in: fn(Cube) -> Bool) {
  require tiles(boxes, is_in)
  claim (boxes.sum(box => box.volume()) > 0) == any cube: Cube { is_in(cube) }

  if boxes.first() is some(first) { prove first.has(first.corner()) and is_in(first.corner()) }
}

// The count is taken a column and then a sheet at a time. At each level, the sum over positions and
// the sum over boxes are swapped.
pub proof fn tiles_add_up(boxes: [Box], is_in: fn(Cube) -> Bool) {
  require tiles(boxes, is_in)
  claim boxes.sum(box => box.volume()) == cubes_where(is_in)

  prove every x in range_list(-reach, reach) {
    cubes_in_sheet(is_in, x) == boxes.sum(box => in_sheet(box, x))
  } by {
    sheet_adds_up(boxes, is_in, x)
  }

  prove every box in boxes {
    box.volume() == range_list(-reach, reach).sum(x => in_sheet(box, x))
  } by {
    sum_over_span(box.x, box.y.length() * box.z.length(), x => in_sheet(box, x), -reach, reach)
  }

  sum_by_rows_or_columns(
    range_list(-reach, reach),
    boxes,
    (x, box) => in_sheet(box, x),
    x => cubes_in_sheet(is_in, x),
    box => box.volume(),
  )
}

spec fn in_sheet(box: Box, x: Int) -> Int {
  if box.x.has(x) { box.y.length() * box.z.length() } else { 0 }
}

spec fn in_column(box: Box, x: Int, y: Int) -> Int {
  if box.x.has(x) and box.y.has(y) { box.z.length() } else { 0 }
}

spec fn in_cube(box: Box, x: Int, y: Int, z: Int) -> Int {
  if box.has(Cube { x, y, z }) { 1 } else { 0 }
}

proof fn sheet_adds_up(boxes: [Box], is_in: fn(Cube) -> Bool, x: Int) {
  require tiles(boxes, is_in)
  claim cubes_in_sheet(is_in, x) == boxes.sum(box => in_sheet(box, x))

  prove every y in range_list(-reach, reach) {
    cubes_in_column(is_in, x, y) == boxes.sum(box => in_column(box, x, y))
  } by {
    column_adds_up(boxes, is_in, x, y)
  }

  prove every box in boxes {
    in_sheet(box, x) == range_list(-reach, reach).sum(y => in_column(box, x, y))
  } by {
    sum_over_span(
      box.y,
      if box.x.has(x) { box.z.length() } else { 0 },
      y => in_column(box, x, y),
      -reach,
      reach,
    )
  }

  sum_by_rows_or_columns(
    range_list(-reach, reach),
    boxes,
    (y, box) => in_column(box, x, y),
    y => cubes_in_column(is_in, x, y),
    box => in_sheet(box, x),
  )
}

proof fn column_adds_up(boxes: [Box], is_in: fn(Cube) -> Bool, x: Int, y: Int) {
  require tiles(boxes, is_in)
  claim cubes_in_column(is_in, x, y) == boxes.sum(box => in_column(box, x, y))

  prove every box in boxes {
    in_column(box, x, y) == range_list(-reach, reach).sum(z => in_cube(box, x, y, z))
  } by {
    sum_over_span(
      box.z,
      if box.x.has(x) and box.y.has(y) { 1 } else { 0 },
      z => in_cube(box, x, y, z),
      -reach,
      reach,
    )
  }

  sum_by_rows_or_columns(
    range_list(-reach, reach),
    boxes,
    (z, box) => in_cube(box, x, y, z),
    z => if is_in(Cube { x, y, z }) { 1 } else { 0 },
    box => in_column(box, x, y),
  )
}

// Adds up a function that's `amount` inside the span, and 0 outside it.
proof fn sum_over_span(span: Span, amount: Int, term: fn(Int) -> Int, from: Int, to: Int) {
  require from <= span.low, from <= to
  require every at in from..to {
    term(at) == if span.has(at) { amount } else { 0 }
  }

  decreases to - from
  claim range_list(from, to).sum(term) == max(min(to, span.high) - span.low, 0) * amount

  if from < to { sum_over_span(span, amount, term, from, to - 1) }
}
