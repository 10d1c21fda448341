import ./samples { box, holds, spots_in }

const level = Span { low: 0, high: 1 }

fn area(corners: [Corner]) -> i128 { fill(corners, level).sum(part => part.volume()) }

test "an L is two boxes, whichever way it's drawn" {
  corners: List<Corner> = [(0, 0), (4, 0), (4, 1), (1, 1), (1, 3), (0, 3)]
  expect fill(each(corners, corners.reversed(), corners + [(0, 0)]), level)
    == [box(0, 4, 0, 1, 0, 1), box(0, 1, 1, 3, 0, 1)]
}

test "an outline can go in and around a shaft" {
  around: List<Corner> = [(0, 0), (3, 0), (3, 3), (0, 3), (0, 1)]
  expect area(around + [(1, 1), (1, 2), (2, 2), (2, 1), (0, 1)]) == 8
}

test "bad outlines are refused" {
  expect area([(0, 0), (4, 0), (4, 3)]) fails Problem.slanted((4, 3), (0, 0))
  expect area([]) fails Problem.encloses_nothing
  expect area([(0, 0), (0, 5), (0, 2)]) fails Problem.encloses_nothing
  expect area([(0, 0), (1, 0), (1, 2), (2, 2), (2, 1), (0, 1)]) fails Problem.crosses_itself

  square: List<Corner> = [(0, 0), (1, 0), (1, 1), (0, 1)]
  expect area(square + square) fails Problem.crosses_itself
}

type Small = Int where 0 <= it <= 4

// Counts the sides that pass below a square, where the code looks at those to its left.
fn winding_around(corners: [Corner], x: Int, y: Int) -> Int {
  var winding = 0
  for at, from in corners {
    to = corners[(at + 1) % corners.size]
    if from.1 <= y and from.0 <= x < to.0 { winding += 1 }
    if from.1 <= y and to.0 <= x < from.0 { winding -= 1 }
  }

  winding
}

test "any closed path is filled exactly, or else refused" (stops: List<(Small, Small)>) {
  var corners = List<Corner>()
  for at, stop in stops {
    corners.extend([(stop.0, stop.1), (stops[(at + 1) % stops.size].0, stop.1)])
  }

  spots = spots_in(box(-1, 5, -1, 5, 0, 1))
  windings = Set.of(spots.map(spot => winding_around(corners, spot.0, spot.1)))
  if windings.size == 1 {
    expect fill(corners, level) fails Problem.encloses_nothing
  } else if windings != Set.of([0, 1]) and windings != Set.of([0, -1]) {
    expect fill(corners, level) fails Problem.crosses_itself
  } else {
    boxes = fill(corners, level)
    for spot in spots {
      expect boxes.count(part => holds(part, spot)) == winding_around(corners, spot.0, spot.1).abs()
    }
  }
}
