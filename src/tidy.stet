// Redraws a space with few boxes, for people to read.
import ./space { Box, Cube, Span, takes_in }
import ./sweep { present_at }

// These affect only the speed.
const batch_size = 128
const max_growth = 32

// Each cube of the space that was drawn is in just one of the boxes, and no other cube is in any.
pub spec fn fill_once(boxes: [Box], drawn: [Box]) -> Bool {
  every cube: Cube {
    boxes.count(box => box.has(cube)) == Int(takes_in(drawn, cube))
  }
}

// Returns boxes that don't overlap and that fill the same space, lowest first. They depend only on
// that space, and not on how it was drawn.
pub fn redraw(boxes: [Box]) -> List<Box> {
  claim fill_once(result, boxes)

  swept_by_halves(boxes) else swept_upward(boxes)
}

// A sweep looks at a box again at every floor and ceiling that it passes. Under a slope that's
// thousands of times, so the boxes in each half are joined first. Returns none as soon as that
// makes far more boxes, as it can where a diagonal wall runs up into a slope.
fn swept_by_halves(boxes: [Box]) -> List<Box>? {
  claim if result is some(swept) { fill_once(swept, boxes) }

  half = boxes.size / 2
  swept = if boxes.size <= batch_size {
    swept_upward(boxes)
  } else {
    first = try swept_by_halves(boxes[..half])
    second = try swept_by_halves(boxes[half..])
    swept_upward(first + second)
  }

  if swept.size <= max_growth * boxes.size { swept } else { none }
}

fn swept_upward(boxes: [Box]) -> List<Box> {
  claim fill_once(result, boxes)

  prisms = boxes.map(box => Prism { base: Rectangle { x: box.x, y: box.y }, z: box.z })
  slabs = sweep.extrude(prisms)
  prove every cube: Cube {
    slabs.count(slab => slab.0.has(cube) and slab.1.has(cube.z)) == Int(takes_in(boxes, cube))
  } by {
    if space.everywhere().has(cube) {
      section = sweep.parts_of(present_at(prisms, cube.z))
      prove section.count(rectangle => rectangle.has(cube)) == Int(takes_in(boxes, cube))
      sweep.strips_match_parts(slabs, cube.z, section, rectangle => rectangle.has(cube))
    }
  }

  redrawn = slabs.map(((base, z)) => Box { x: base.x, y: base.y, z })
  redrawn.sorted_by(box => box.position())
}

// All the space that has one key, and one of the items that it was made of.
pub data Group<T> { sample: T, boxes: List<Box> }

// Its space is that of the items which pass a test.
pub spec fn Group.covers_just(
  self,
  items: [T],
  box_of: fn(T) -> Box,
  is_in: fn(T) -> Bool,
) -> Bool {
  every cube: Cube {
    takes_in(@boxes, cube) == any item in items { is_in(item) and box_of(item).has(cube) }
  }
}

// Redraws the items that have the same key together. The groups are lowest first.
pub fn gather<T: Copy + Owned, K: Key + Copy>(
  items: [T],
  box_of: fn(T) -> Box,
  key: fn(T) -> K,
) -> List<Group<T>> {
  proved require every cube: Cube { items.count(item => box_of(item).has(cube)) <= 1 }
  claim every cube: Cube {
    result.sum(group => group.boxes.count(box => box.has(cube)))
      == items.count(item => box_of(item).has(cube))
  }

  claim result.is_empty() == items.is_empty()
  claim every group in result { not group.boxes.is_empty() }
  claim every group in result {
    group.covers_just(items, box_of, item => key(item) == key(group.sample))
  }

  groups = merge_by_key(items, box_of, key).sorted_by(group => group.boxes[0].position())
  prove every group in groups {
    group.covers_just(items, box_of, item => key(item) == key(group.sample))
  } by {
    covers_its_items(group, items, box_of, item => key(item) == key(group.sample))
  }

  groups
}

fn merge_by_key<T: Copy + Owned, K: Key + Copy>(
  items: [T],
  box_of: fn(T) -> Box,
  key: fn(T) -> K,
) -> List<Group<T>> {
  proved require every cube: Cube { items.count(item => box_of(item).has(cube)) <= 1 }
  claim every cube: Cube {
    result.sum(group => group.boxes.count(box => box.has(cube)))
      == items.count(item => box_of(item).has(cube))
  }

  claim result.is_empty() == items.is_empty()
  claim every group in result {
    group.is_made_of(items.filter(item => key(item) == key(group.sample)), box_of)
  }

  by_key = items.group_by(key)
  spec entries = by_key.entry_list()
  prove every entry in entries {
    every cube: Cube { entry.value.count(item => box_of(item).has(cube)) <= 1 }
  }

  groups = by_key.map((_, alike) => merge(alike, box_of))
  prove every i, group in groups { group.is_made_of(entries[i].value, box_of) }
  prove every i, group in groups { key(group.sample) == entries[i].key }
  prove every group in groups {
    group.is_made_of(items.filter(item => key(item) == key(group.sample)), box_of)
  }

  prove every cube: Cube {
    groups.sum(group => group.boxes.count(box => box.has(cube)))
      == items.count(item => box_of(item).has(cube))
  } by {
    sum_by_groups(items, key, by_key, item => Int(box_of(item).has(cube)))
  }

  groups
}

spec fn Group.is_made_of(self, items: [T], box_of: fn(T) -> Box) -> Bool {
  items.size > 0 and identical(@sample, items[0]) and not @boxes.is_empty() and every cube: Cube {
    @boxes.count(box => box.has(cube)) == min(items.count(item => box_of(item).has(cube)), 1)
  }
}

proof fn covers_its_items<T>(
  group: Group<T>,
  items: [T],
  box_of: fn(T) -> Box,
  is_in: fn(T) -> Bool,
) {
  require group.is_made_of(items.filter(is_in), box_of)
  claim group.covers_just(items, box_of, is_in)

  prove every cube: Cube {
    takes_in(group.boxes, cube) == any item in items { is_in(item) and box_of(item).has(cube) }
  } by {
    prove items.filter(is_in).count(item => box_of(item).has(cube))
      == items.count(item => is_in(item) and box_of(item).has(cube))
    count_range(items, item => is_in(item) and box_of(item).has(cube))
  }
}

fn merge<T: Copy + Owned>(items: [T], box_of: fn(T) -> Box) -> Group<T> {
  claim result.is_made_of(items, box_of)

  group = Group { sample: items[0], boxes: redraw(items.map(box_of)) }
  prove takes_in(items.map(box_of), box_of(items[0]).corner())
  group
}

data Prism { base: Rectangle, z: Span }

Prism is sweep.Swept {
  fn span(self) -> Span { @z }
  fn section(present: [Prism]) -> List<Rectangle> {
    joined_along_y(present.map(prism => prism.base))
  }
}

data Rectangle { x: Span, y: Span }

Rectangle is sweep.Swept {
  fn span(self) -> Span { @y }
  fn section(present: [Rectangle]) -> List<Span> { joined_along_x(present) }
}

spec fn Rectangle.has(self, cube: Cube) -> Bool { @x.has(cube.x) and @y.has(cube.y) }

fn joined_along_y(bases: [Rectangle]) -> List<Rectangle> {
  claim every cube: Cube {
    result.count(rectangle => rectangle.has(cube)) == Int(any base in bases { base.has(cube) })
  }

  strips = sweep.extrude(bases)
  prove every cube: Cube {
    strips.count(strip => strip.0.has(cube.x) and strip.1.has(cube.y))
      == Int(any base in bases { base.has(cube) })
  } by {
    if space.everywhere().y.has(cube.y) and space.everywhere().x.has(cube.x) {
      runs = sweep.parts_of(present_at(bases, cube.y))
      prove runs.count(run => run.has(cube.x)) == Int(any base in bases { base.has(cube) })
      sweep.strips_match_parts(strips, cube.y, runs, run => run.has(cube.x))
    }
  }

  strips.map(((x, y)) => Rectangle { x, y })
}

fn joined_along_x(row: [Rectangle]) -> List<Span> {
  claim every x: Int {
    result.count(run => run.has(x)) == Int(any rectangle in row { rectangle.x.has(x) })
  }

  spans = row.map(rectangle => rectangle.x).sorted_by(span => span.low)
  var runs = List<Span>()
  for at, span in spans {
    invariant every i in 0..runs.size - 1 { runs[i].high < runs[runs.size - 1].low }
    invariant every run in runs {
      every i in at..spans.size { run.low <= spans[i].low }
    }

    invariant every x: Int {
      runs.count(run => run.has(x)) == Int(any i in 0..at { spans[i].has(x) })
    }

    if edit runs.last() is some(run) and span.low <= run.high {
      run = Span { ..run, high: max(run.high, span.high) }
    } else {
      runs.push(span)
    }
  }

  runs
}
