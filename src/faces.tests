import ./samples { SmallBox, box }

test "a face is a contact, and an edge, a corner or a gap isn't" {
  cube = box(0, 2, 0, 2, 0, 2)
  expect contacts([box(1, 5, 0, 9, 2, 3), cube])
    == [Contact { lower: 1, upper: 0, axis: :z, area: 2 }]

  apart = each(box(2, 4, 2, 4, 0, 2), box(2, 4, 2, 4, 2, 4), box(3, 4, 0, 2, 0, 2))
  expect contacts([cube, apart]).is_empty()
}

test "the sweep finds what trying every pair does" (drawn: List<SmallBox>) {
  boxes = drawn.map(small => small.box())
  var expected = List<Contact>()
  for axis in Axis.all {
    for lower, below in boxes {
      for upper, above in boxes {
        area = shared_area(below, above, axis)
        if area > 0 { expected.push(Contact { lower, upper, axis, area }) }
      }
    }
  }

  found = contacts(boxes)
  expect found.size == expected.size and Set.of(found) == Set.of(expected)
}
