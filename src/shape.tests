import ./samples { SmallBox, Spot, Start, box, box_at, holds, small_spots }

fn Shape.spots(self) -> List<Spot> {
  small_spots().filter(spot => @coverage(box_at(spot)) == :full)
}

fn Shape.in_order(self) -> List<Vertex> { @vertices.sorted_by(point => point.position()) }

test "a shape has the spots of its boxes, and the same vertices however it's drawn" (
  drawn: List<SmallBox>,
) {
  boxes = drawn.map(small => small.box())
  filled = small_spots().filter(spot => boxes.any(part => holds(part, spot)))
  expect Shape(boxes).spots() == filled
  expect Shape(boxes).vertices == Shape(filled.map(box_at)).vertices
}

test "each half of a shape has just the vertices of the space on its side" (
  drawn: List<SmallBox>,
  axis: Axis,
  at: Start,
) {
  whole = Shape(drawn.map(small => small.box()))
  crumbs = whole.spots().map(box_at)
  (lower, upper) = whole.split(axis, at)
  expect lower.in_order() == Shape(crumbs.filter(crumb => crumb.along(axis).low < at)).in_order()
  expect upper.in_order() == Shape(crumbs.filter(crumb => crumb.along(axis).low >= at)).in_order()
}

test "a room that's drawn in two parts has four edges along each axis" {
  room = box(0, 5, 0, 6, 0, 7)
  axis = each(Axis.all)
  expect Shape([box(0, 3, 0, 6, 0, 7), box(2, 5, 0, 6, 0, 7)]).edges(axis)
    == List.filled(4, room.along(axis))
}
