// Boxes whose faces are parallel to the axes, in whole centimeters. Heights are on the z axis.

// The plans set no limit. This one is the largest power of ten at which every volume fits an i128.
pub const reach = 1_000_000_000_000

pub type Coordinate = Int where -reach <= it <= reach
pub type Axis = x | y | z

// The centimeters from `low` up to `high`.
pub data Span { low: Coordinate, high: Coordinate } where low < high

pub data Box { x: Span, y: Span, z: Span }

// One cubic centimeter, named by its lowest corner. Claims describe space as a set of these.
pub spec data Cube { x: Int, y: Int, z: Int }

pub spec fn Cube.along(self, axis: Axis) -> Int {
  match axis {
    :x => @x
    :y => @y
    :z => @z
  }
}

pub spec fn Cube.moved(self, axis: Axis, to: Int) -> Cube {
  match axis {
    :x => Cube { ..self, x: to }
    :y => Cube { ..self, y: to }
    :z => Cube { ..self, z: to }
  }
}

// A line along the axis goes through both.
pub spec fn Cube.is_in_line(self, other: Cube, axis: Axis) -> Bool {
  (axis == :x or @x == other.x) and (axis == :y or @y == other.y) and (axis == :z or @z == other.z)
}

pub spec fn Span.has(self, at: Int) -> Bool { @low <= at < @high }

pub spec fn Box.has(self, cube: Cube) -> Bool {
  @x.has(cube.x) and @y.has(cube.y) and @z.has(cube.z)
}

pub spec fn Box.is_in_line(self, cube: Cube, axis: Axis) -> Bool {
  (axis == :x or @x.has(cube.x))
    and (axis == :y or @y.has(cube.y))
    and (axis == :z or @z.has(cube.z))
}

pub spec fn takes_in(boxes: [Box], cube: Cube) -> Bool {
  any box in boxes { box.has(cube) }
}

pub spec fn Box.corner(self) -> Cube { Cube { x: @x.low, y: @y.low, z: @z.low } }

pub fn Span.length(self) -> Int { @high - @low }

pub fn Span.overlaps(self, other: Span) -> Bool { @low < other.high and other.low < @high }

pub fn Span.encloses(self, other: Span) -> Bool { @low <= other.low and other.high <= @high }

fn Span.shared_with(self, other: Span) -> Span? {
  if not @overlaps(other) { return none }
  Span { low: max(@low, other.low), high: min(@high, other.high) }
}

// Returns true if a cut at `at` would leave something on both sides.
pub fn Span.straddles(self, at: Int) -> Bool { @low < at < @high }

// The box that holds every other.
pub fn everywhere() -> Box {
  all = Span { low: -reach, high: reach }
  Box { x: all, y: all, z: all }
}

pub fn Box.along(self, axis: Axis) -> Span {
  match axis {
    :x => @x
    :y => @y
    :z => @z
  }
}

pub fn Box.with_span(self, axis: Axis, span: Span) -> Box {
  match axis {
    :x => Box { ..self, x: span }
    :y => Box { ..self, y: span }
    :z => Box { ..self, z: span }
  }
}

// A key that sorts boxes from the bottom up.
pub fn Box.position(self) -> (Int, Int, Int) { (@z.low, @y.low, @x.low) }

// In cubic centimeters.
pub fn Box.volume(self) -> i128 { i128(@x.length()) * @y.length() * @z.length() }

pub fn Box.overlaps(self, other: Box) -> Bool {
  claim result == any cube: Cube { @has(cube) and other.has(cube) }

  spec corner = Cube {
    x: max(@x.low, other.x.low),
    y: max(@y.low, other.y.low),
    z: max(@z.low, other.z.low),
  }

  overlaps = @x.overlaps(other.x) and @y.overlaps(other.y) and @z.overlaps(other.z)
  prove if overlaps { @has(corner) and other.has(corner) }
  overlaps
}

pub fn Box.encloses(self, other: Box) -> Bool {
  @x.encloses(other.x) and @y.encloses(other.y) and @z.encloses(other.z)
}

// The part of the box that the lines through `other`, along an axis, also go through.
pub fn Box.in_line_with(self, other: Box, axis: Axis) -> Box? {
  claim every cube: Cube {
    (result is some(part) and part.is_in_line(cube, axis))
      == (@is_in_line(cube, axis) and other.is_in_line(cube, axis))
  }

  claim if result is some(part) { @encloses(part) and part.along(axis) == @along(axis) }

  lines = other.with_span(axis, @along(axis))
  Box {
    x: try @x.shared_with(lines.x),
    y: try @y.shared_with(lines.y),
    z: try @z.shared_with(lines.z),
  }
}

// Cuts the box in two, and returns the lower half first.
pub fn Box.split(self, axis: Axis, at: Coordinate) -> (Box, Box) {
  require @along(axis).straddles(at)

  claim every cube: Cube { @has(cube) == (result.0.has(cube) or result.1.has(cube)) }
  claim every cube: Cube { not (result.0.has(cube) and result.1.has(cube)) }

  span = @along(axis)
  (@with_span(axis, Span { ..span, high: at }), @with_span(axis, Span { ..span, low: at }))
}

fn Span.grown_to_hold(self, other: Span) -> Span {
  Span { low: min(@low, other.low), high: max(@high, other.high) }
}

pub fn Box.grown_to_hold(self, other: Box) -> Box {
  Box { x: @x.grown_to_hold(other.x), y: @y.grown_to_hold(other.y), z: @z.grown_to_hold(other.z) }
}

// The smallest box that holds all of these, if there are any.
pub fn bounds(boxes: [Box]) -> Box? {
  claim every box in boxes { result is some(all) and all.encloses(box) }

  var all = try boxes.first()
  for box in boxes { all = all.grown_to_hold(box) }
  all
}

fn Span.touches(self, other: Span) -> Bool { @low <= other.high and other.low <= @high }

// They overlap or meet, if only at a corner.
pub fn Box.touches(self, other: Box) -> Bool {
  @x.touches(other.x) and @y.touches(other.y) and @z.touches(other.z)
}
