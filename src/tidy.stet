// Redraws a space with few boxes, for people to read.
import ./blocks
import ./shape { Shape }
import ./space { Box, Cube, takes_in }

// Each cube of the space that was drawn is in just one of the boxes, and no other cube is in any.
pub spec fn fill_once(boxes: [Box], drawn: [Box]) -> Bool {
  every cube: Cube {
    boxes.count(box => box.has(cube)) == Int(takes_in(drawn, cube))
  }
}

// Returns boxes that don't overlap and that fill the same space, lowest first. They depend only on
// that space, and not on how it was drawn.
pub fn redraw(boxes: [Box]) -> List<Box> {
  claim fill_once(result, boxes)

  blocks.of(Shape(boxes).vertices).map(block => block.box).sorted_by(box => box.position())
}

// All the space that has one key, and one of the items that it was made of.
pub data Group<T> { sample: T, boxes: List<Box> }

// Its space is that of the items which pass a test.
pub spec fn Group.covers_just(
  self,
  items: [T],
  box_of: fn(T) -> Box,
  is_in: fn(T) -> Bool,
) -> Bool {
  every cube: Cube {
    takes_in(@boxes, cube) == any item in items { is_in(item) and box_of(item).has(cube) }
  }
}

// Redraws the items that have the same key together. The groups are lowest first.
pub fn gather<T: Copy + Owned, K: Key + Copy>(
  items: [T],
  box_of: fn(T) -> Box,
  key: fn(T) -> K,
) -> List<Group<T>> {
  proved require every cube: Cube { items.count(item => box_of(item).has(cube)) <= 1 }
  claim every cube: Cube {
    result.sum(group => group.boxes.count(box => box.has(cube)))
      == items.count(item => box_of(item).has(cube))
  }

  claim result.is_empty() == items.is_empty()
  claim every group in result { not group.boxes.is_empty() }
  claim every group in result {
    group.covers_just(items, box_of, item => key(item) == key(group.sample))
  }

  groups = merge_by_key(items, box_of, key).sorted_by(group => group.boxes[0].position())
  prove every group in groups {
    group.covers_just(items, box_of, item => key(item) == key(group.sample))
  } by {
    covers_its_items(group, items, box_of, item => key(item) == key(group.sample))
  }

  groups
}

fn merge_by_key<T: Copy + Owned, K: Key + Copy>(
  items: [T],
  box_of: fn(T) -> Box,
  key: fn(T) -> K,
) -> List<Group<T>> {
  proved require every cube: Cube { items.count(item => box_of(item).has(cube)) <= 1 }
  claim every cube: Cube {
    result.sum(group => group.boxes.count(box => box.has(cube)))
      == items.count(item => box_of(item).has(cube))
  }

  claim result.is_empty() == items.is_empty()
  claim every group in result {
    group.is_made_of(items.filter(item => key(item) == key(group.sample)), box_of)
  }

  by_key = items.group_by(key)
  spec entries = by_key.entry_list()
  prove every entry in entries {
    every cube: Cube { entry.value.count(item => box_of(item).has(cube)) <= 1 }
  }

  groups = by_key.map((_, alike) => merge(alike, box_of))
  prove every i, group in groups { group.is_made_of(entries[i].value, box_of) }
  prove every i, group in groups { key(group.sample) == entries[i].key }
  prove every group in groups {
    group.is_made_of(items.filter(item => key(item) == key(group.sample)), box_of)
  }

  prove every cube: Cube {
    groups.sum(group => group.boxes.count(box => box.has(cube)))
      == items.count(item => box_of(item).has(cube))
  } by {
    sum_by_groups(items, key, by_key, item => Int(box_of(item).has(cube)))
  }

  groups
}

spec fn Group.is_made_of(self, items: [T], box_of: fn(T) -> Box) -> Bool {
  items.size > 0 and identical(@sample, items[0]) and not @boxes.is_empty() and every cube: Cube {
    @boxes.count(box => box.has(cube)) == min(items.count(item => box_of(item).has(cube)), 1)
  }
}

proof fn covers_its_items<T>(
  group: Group<T>,
  items: [T],
  box_of: fn(T) -> Box,
  is_in: fn(T) -> Bool,
) {
  require group.is_made_of(items.filter(is_in), box_of)
  claim group.covers_just(items, box_of, is_in)

  prove every cube: Cube {
    takes_in(group.boxes, cube) == any item in items { is_in(item) and box_of(item).has(cube) }
  } by {
    prove items.filter(is_in).count(item => box_of(item).has(cube))
      == items.count(item => is_in(item) and box_of(item).has(cube))
    count_range(items, item => is_in(item) and box_of(item).has(cube))
  }
}

fn merge<T: Copy + Owned>(items: [T], box_of: fn(T) -> Box) -> Group<T> {
  claim result.is_made_of(items, box_of)

  group = Group { sample: items[0], boxes: redraw(items.map(box_of)) }
  prove takes_in(items.map(box_of), box_of(items[0]).corner())
  group
}
