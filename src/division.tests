import ./samples { SmallBox, box, holds, small_spots }

type Color = red | green | blue

test "each spot is in one cell, which has the labels of the pieces there" (
  drawn: List<(Color, SmallBox)>,
) {
  pieces = drawn.map(((label, small)) => Piece { label, box: small.box() })
  cells = divide(pieces)
  for spot in small_spots() {
    labels = Set.of(pieces.filter(piece => holds(piece.box, spot)).map(piece => piece.label))
    expect cells.filter(cell => holds(cell.box, spot)).map(cell => cell.labels) == [labels]
  }
}

test "a block of flats makes at most two cells for each flat" {
  var pieces = List<Piece<Int>>()
  for level in 0..10 {
    for door in 0..10 {
      width = 500 + level
      flat = box(door * width, (door + 1) * width, 0, 900, level * 300, (level + 1) * 300)
      pieces.push(Piece { label: pieces.size, box: flat })
    }
  }

  expect divide(pieces).count(cell => not cell.labels.is_empty()) <= 2 * pieces.size
}

test "boxes inside one another make six cells each" {
  pieces =
    List.filled_by(100, at => Piece { label: at, box: box(-at, 1 + at, -at, 1 + at, -at, 1 + at) })
  expect divide(pieces).size == 6 * 100 + 1
}

fn colored(label: Color, boxes: [Box]) -> List<Piece<Color>> {
  boxes.map(part => Piece { label, box: part })
}

test "the cells don't depend on how each label's space is drawn" (drawn: List<(Color, SmallBox)>) {
  whole = drawn.map(((label, small)) => Piece { label, box: small.box() })
  crumbs =
    whole.flat_map(piece => colored(piece.label, samples.spots_in(piece.box).map(samples.box_at)))
  expect divide(crumbs) == divide(whole)
}

test "a wedge under a roof isn't cut into a cell for each pair of steps" {
  steps = 300
  roof = List.filled_by(steps, step => box(step, step + 1, 0, steps, 0, step + 1))
  wedge = List.filled_by(steps, step => box(step, step + 1, 0, steps - step, 0, step + 1))
  expect divide(colored(:red, roof) + colored(:blue, wedge))
      .count(cell => not cell.labels.is_empty())
    <= 2 * steps
}

test "a staggered terrace makes a cell for each layer of each house, either way round" {
  is_swapped = each(false, true)
  var pieces = List<Piece<Int>>()
  for house in 0..20 {
    for step in 0..50 {
      drawn = box(
        600 * house,
        600 * house + 600,
        5 * house + step,
        5 * house + 1000 - step,
        step,
        step + 1,
      )
      layer = if is_swapped { Box { ..drawn, x: drawn.y, y: drawn.x } } else { drawn }
      pieces.extend([Piece { label: house, box: layer }, Piece { label: -1, box: layer }])
    }
  }

  expect divide(pieces).count(cell => not cell.labels.is_empty()) == 20 * 50
}
