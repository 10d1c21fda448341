// Divides overlapping, labeled boxes into cells that don't overlap. Space is cut in two, again and
// again, until no box has a face inside a part.
import ./space { Axis, Box, Coordinate, Cube, takes_in }
import ./tidy

pub data Piece<L> { label: L, box: Box }

// A box that lies wholly inside the space of each of its labels, and outside that of any other.
pub data Cell<L: Key> { box: Box, labels: Set<L> }

pub spec fn covers<L: Key>(pieces: [Piece<L>], label: L, cube: Cube) -> Bool {
  any piece in pieces { piece.label == label and piece.box.has(cube) }
}

// Divides all of space, so the cells with no labels are what lies around the pieces.
pub fn divide<L: Key + Copy + Owned>(pieces: [Piece<L>]) -> List<Cell<L>> {
  claim every cube: Cube {
    result.count(cell => cell.box.has(cube)) == if space.everywhere().has(cube) { 1 } else { 0 }
  }

  claim every cell in result {
    every cube: Cube {
      every label: L {
        if cell.box.has(cube) { cell.labels.has(label) == covers(pieces, label, cube) }
      }
    }
  }

  divide_within(space.everywhere(), Set<L>(), simplified(pieces) else pieces)
}

// Redraws each label's space, so that the work doesn't depend on how it was drawn. Thousands of a
// label's boxes may overlap, and one label's upright bands would cut another's flat layers into a
// cell for each pair. To redraw only some labels could bring that about, so it's all or none.
fn simplified<L: Key + Copy + Owned>(pieces: [Piece<L>]) -> List<Piece<L>>? {
  claim if result is some(simple) {
    every cube: Cube {
      every label: L { covers(simple, label, cube) == covers(pieces, label, cube) }
    }
  }

  by_label = pieces.group_by(piece => piece.label)
  var done = List<Piece<L>>()
  for label, alike in by_label {
    invariant every cube: Cube {
      every other: L {
        covers(done, other, cube) == (covers(pieces, other, cube) and not _rest.has(other))
      }
    }

    boxes = try tidy.simplify(alike.map(piece => piece.box))
    proof group_has_its_space(pieces, label, alike)
    add_pieces(edit done, label, boxes)
  }

  done
}

proof fn group_has_its_space<L: Key + Copy + Owned>(
  pieces: [Piece<L>],
  label: L,
  alike: [Piece<L>],
) {
  require every piece in alike { piece.label == label and pieces.has(piece) }
  require every piece in pieces { piece.label != label or alike.has(piece) }
  claim every cube: Cube {
    takes_in(alike.map(piece => piece.box), cube) == covers(pieces, label, cube)
  }
}

fn add_pieces<L: Key + Copy + Owned>(edit pieces: List<Piece<L>>, label: L, boxes: [Box]) {
  claim every cube: Cube {
    every other: L {
      covers(pieces, other, cube)
        == (covers(old pieces, other, cube) or (other == label and takes_in(boxes, cube)))
    }
  }

  pieces.append(boxes.map(box => Piece { label, box }))
}

// `settled` has the labels that are already known to cover all of `region`.
fn divide_within<L: Key + Copy + Owned>(
  region: Box,
  settled: Set<L>,
  pieces: [Piece<L>],
) -> List<Cell<L>> {
  claim every cube: Cube {
    result.count(cell => cell.box.has(cube)) == if region.has(cube) { 1 } else { 0 }
  }

  claim every cell in result {
    every cube: Cube {
      every label: L {
        if cell.box.has(cube) {
          region.has(cube)
            and cell.labels.has(label) == (settled.has(label) or covers(pieces, label, cube))
        }
      }
    }
  }

  (labels, undecided) = narrow(region, settled, pieces)
  if undecided.is_empty() { return [Cell { box: region, labels }] }

  cut = best_cut(region, undecided.map(piece => piece.box))
  (lower, upper) = region.split(cut.axis, cut.at)
  divide_within(lower, labels, undecided) + divide_within(upper, labels, undecided)
}

// Settles the labels of the pieces that cover all of `region`, and returns the pieces that still
// matter there.
fn narrow<L: Key + Copy + Owned>(
  region: Box,
  settled: Set<L>,
  pieces: [Piece<L>],
) -> (Set<L>, List<Piece<L>>) {
  claim every cube: Cube {
    every label: L {
      if region.has(cube) {
        (result.0.has(label) or covers(result.1, label, cube))
          == (settled.has(label) or covers(pieces, label, cube))
      }
    }
  }

  var labels = copy settled
  for piece in pieces {
    if piece.box.encloses(region) { labels.add(piece.label) }
  }

  undecided = pieces.filter(piece => piece.box.overlaps(region) and not labels.has(piece.label))
  (labels, undecided)
}

// `cost` is the sum of the squares of the numbers of boxes on the two sides. That favors an even
// cut, unless it goes through many boxes, as a cut through the middle of nested ones does.
data Cut { axis: Axis, at: Coordinate, cost: Int }

// The choice of cut affects only the speed, and the number of cells.
fn best_cut(region: Box, boxes: [Box]) -> Cut {
  cuts = Axis.all.filter_map(axis => best_cut_along(region, boxes, axis))
  cuts.min_by(cut => cut.cost) else panic("a box that covers part of a region has a face inside it")
}

fn best_cut_along(region: Box, boxes: [Box], axis: Axis) -> Cut? {
  lows = boxes.map(box => box.along(axis).low).sorted()
  highs = boxes.map(box => box.along(axis).high).sorted()
  var faces = (lows + highs).filter(at => region.along(axis).straddles(at))
  faces.dedup()

  cuts = faces.map(at => {
    below = lows.partition_point(low => low < at)
    above = highs.size - highs.partition_point(high => high <= at)
    Cut { axis, at, cost: below * below + above * above }
  })

  cuts.min_by(cut => cut.cost)
}
