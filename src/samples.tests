// Values for the tests of every module.
import ./space { Box, Coordinate, Span }

pub fn box(
  left: Coordinate,
  right: Coordinate,
  front: Coordinate,
  back: Coordinate,
  floor: Coordinate,
  ceiling: Coordinate,
) -> Box {
  Box {
    x: Span { low: left, high: right },
    y: Span { low: front, high: back },
    z: Span { low: floor, high: ceiling },
  }
}
