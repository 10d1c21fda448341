// Values for the tests of every module.
import ./plan { Plan, Unit }
import ./space { Box, Coordinate, Span }

pub fn box(
  left: Coordinate,
  right: Coordinate,
  front: Coordinate,
  back: Coordinate,
  floor: Coordinate,
  ceiling: Coordinate,
) -> Box {
  Box {
    x: Span { low: left, high: right },
    y: Span { low: front, high: back },
    z: Span { low: floor, high: ceiling },
  }
}

// Each name is an apartment, which has all the boxes that are listed with it.
pub fn plan_of(claims: [(Str, Box)], building: [Box] = [box(0, 9, 0, 9, 0, 9)]) -> Plan {
  units = claims
    .group_by(((name, _)) => "{name}")
    .map((name, own) => Unit { name, kind: :apartment, boxes: own.map(((_, part)) => part) })

  Plan { building, units }
}

// Generated boxes lie within a few centimeters of the origin, so that they often meet.
pub type Start = Int where -2 <= it <= 1
pub type Length = Int where 1 <= it <= 3
pub data SmallBox { x: Start, y: Start, z: Start, width: Length, depth: Length, height: Length }

pub fn SmallBox.box(self) -> Box { box(@x, @x + @width, @y, @y + @depth, @z, @z + @height) }

// The lowest corner of a cubic centimeter.
pub type Spot = (Int, Int, Int)

// Every spot that a SmallBox can reach.
pub fn small_spots() -> List<Spot> { spots_in(box(-2, 4, -2, 4, -2, 4)) }

pub fn spots_in(within: Box) -> List<Spot> {
  var spots = List<Spot>()
  for z in within.z.low..within.z.high {
    for y in within.y.low..within.y.high {
      for x in within.x.low..within.x.high { spots.push((x, y, z)) }
    }
  }

  spots
}

pub fn holds(within: Box, spot: Spot) -> Bool {
  within.x.low <= spot.0 < within.x.high
    and within.y.low <= spot.1 < within.y.high
    and within.z.low <= spot.2 < within.z.high
}

pub fn box_at(spot: Spot) -> Box {
  box(spot.0, spot.0 + 1, spot.1, spot.1 + 1, spot.2, spot.2 + 1)
}

// The six spots that share a face with this one.
pub fn around(spot: Spot) -> List<Spot> {
  (x, y, z) = spot
  [(x - 1, y, z), (x + 1, y, z), (x, y - 1, z), (x, y + 1, z), (x, y, z - 1), (x, y, z + 1)]
}

// The free spots that are joined to `start` by faces.
pub fn flood(start: Spot, free: Set<Spot>) -> List<Spot> {
  var reached: List<Spot> = [start], done = 0
  while done < reached.size {
    for beyond in around(reached[done]) {
      if free.has(beyond) { reached.push_unique(beyond) }
    }

    done += 1
  }

  reached.sorted()
}
