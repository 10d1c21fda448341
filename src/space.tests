import ./samples { box }

test "a box's volume is exact, up to the largest" {
  expect box(-1, 1, 0, 3, 10, 15).volume() == 30
  expect "{everywhere().volume()}" == "8" + "0".repeat(36)
}

test "boxes that only touch don't overlap" {
  cube = box(0, 2, 0, 2, 0, 2)
  expect cube.overlaps(box(1, 3, 1, 3, 1, 3))
  expect not cube.overlaps(
    each(box(2, 3, 0, 2, 0, 2), box(0, 2, 2, 3, 0, 2), box(0, 2, 0, 2, 2, 3))
  )
}
