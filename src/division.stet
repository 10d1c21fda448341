// Divides overlapping, labeled boxes into cells that don't overlap. Space is cut in two, again and
// again, until no label's space has a face inside a part.
import ./cuts { Cuts }
import ./shape { Shape }
import ./space { Axis, Box, Coordinate, Cube, takes_in }

pub data Piece<L> { label: L, box: Box }

// A box that lies wholly inside the space of each of its labels, and outside that of any other.
pub data Cell<L: Key> { box: Box, labels: Set<L> }

pub spec fn covers<L: Key>(pieces: [Piece<L>], label: L, cube: Cube) -> Bool {
  any piece in pieces { piece.label == label and piece.box.has(cube) }
}

// Divides all of space, so the cells with no labels are what lies around the pieces.
pub fn divide<L: Key + Copy + Owned>(pieces: [Piece<L>]) -> List<Cell<L>> {
  claim every cube: Cube {
    result.count(cell => cell.box.has(cube)) == if space.everywhere().has(cube) { 1 } else { 0 }
  }

  claim every cell in result {
    every cube: Cube {
      every label: L {
        if cell.box.has(cube) { cell.labels.has(label) == covers(pieces, label, cube) }
      }
    }
  }

  divide_within(space.everywhere(), Set<L>(), extents_of(pieces))
}

// A label's space, or the part of it that's in some region.
data Extent<L> { label: L, shape: Shape }

spec fn reaches<L: Key>(extents: [Extent<L>], label: L, cube: Cube) -> Bool {
  any extent in extents { extent.label == label and extent.shape.has(cube) }
}

fn extents_of<L: Key + Copy + Owned>(pieces: [Piece<L>]) -> List<Extent<L>> {
  claim every cube: Cube {
    every label: L { reaches(result, label, cube) == covers(pieces, label, cube) }
  }

  by_label = pieces.group_by(piece => piece.label)
  var done = List<Extent<L>>()
  for label, alike in by_label {
    invariant every cube: Cube {
      every other: L {
        reaches(done, other, cube) == (covers(pieces, other, cube) and not _rest.has(other))
      }
    }

    proof group_has_its_space(pieces, label, alike)
    done.push(Extent { label, shape: Shape(alike.map(piece => piece.box)) })
  }

  done
}

proof fn group_has_its_space<L: Key + Copy + Owned>(
  pieces: [Piece<L>],
  label: L,
  alike: [Piece<L>],
) {
  require every piece in alike { piece.label == label and pieces.has(piece) }
  require every piece in pieces { piece.label != label or alike.has(piece) }
  claim every cube: Cube {
    takes_in(alike.map(piece => piece.box), cube) == covers(pieces, label, cube)
  }
}

// Each cube of the region is in just one cell, which has the settled labels and those that reach
// it.
spec fn divide_up<L: Key>(
  cells: [Cell<L>],
  region: Box,
  settled: Set<L>,
  extents: [Extent<L>],
) -> Bool {
  (every cube: Cube {
    cells.count(cell => cell.box.has(cube)) == Int(region.has(cube))
  })
    and every cell in cells {
      every cube: Cube {
        every label: L {
          if cell.box.has(cube) {
            region.has(cube)
              and cell.labels.has(label) == (settled.has(label) or reaches(extents, label, cube))
          }
        }
      }
    }
}

// `settled` has the labels that are already known to cover all of `region`.
fn divide_within<L: Key + Copy + Owned>(
  region: Box,
  settled: Set<L>,
  take extents: List<Extent<L>>,
) -> List<Cell<L>> {
  claim divide_up(result, region, settled, old extents)

  (labels, undecided) = narrow(region, settled, extents)
  if undecided.is_empty() { return [Cell { box: region, labels }] }

  Cuts { axis, places } =
    cuts.choose(region, along => undecided.flat_map(extent => extent.shape.edges(along)))
  divide_at(region, labels, undecided, axis, places)
}

fn divide_at<L: Key + Copy + Owned>(
  region: Box,
  settled: Set<L>,
  take extents: List<Extent<L>>,
  axis: Axis,
  places: [Coordinate],
) -> List<Cell<L>> {
  claim divide_up(result, region, settled, old extents)

  middle = places.size / 2
  at = places.get(middle) else return divide_within(region, settled, extents)
  (lower, upper) = region.split(axis, at)
  (below, above) = split_all(extents, axis, at)
  divide_at(lower, settled, below, axis, places[..middle])
    + divide_at(upper, settled, above, axis, places[middle + 1..])
}

// Settles the labels that cover all of `region`, and returns the extents that cover part of it.
fn narrow<L: Key + Copy + Owned>(
  region: Box,
  settled: Set<L>,
  take extents: List<Extent<L>>,
) -> (Set<L>, List<Extent<L>>) {
  claim every cube: Cube {
    every label: L {
      if region.has(cube) {
        (result.0.has(label) or reaches(result.1, label, cube))
          == (settled.has(label) or reaches(old extents, label, cube))
      }
    }
  }

  var labels = copy settled, undecided = List<Extent<L>>()
  for extent in take extents {
    match extent.shape.coverage(region) {
      :full => labels.add(extent.label)
      :empty => {}
      :undecided => undecided.push(extent)
    }
  }

  (labels, undecided)
}

fn split_all<L: Key + Copy + Owned>(
  take extents: List<Extent<L>>,
  axis: Axis,
  at: Coordinate,
) -> (List<Extent<L>>, List<Extent<L>>) {
  claim are_halves(result.0, result.1, old extents, axis, at)

  var below = List<Extent<L>>(), above = List<Extent<L>>()
  for Extent { label, shape: whole } in take extents {
    (lower, upper) = whole.split(axis, at)
    if not lower.is_empty() { below.push(Extent { label, shape: lower }) }
    if not upper.is_empty() { above.push(Extent { label, shape: upper }) }
  }

  (below, above)
}

spec fn are_halves<L: Key>(
  below: [Extent<L>],
  above: [Extent<L>],
  whole: [Extent<L>],
  axis: Axis,
  at: Int,
) -> Bool {
  every cube: Cube {
    every label: L {
      reaches(whole, label, cube)
        == if cube.along(axis) < at {
          reaches(below, label, cube)
        } else {
          reaches(above, label, cube)
        }
    }
  }
}
