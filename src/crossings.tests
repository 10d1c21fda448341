import ./model { Shell, Sketch, Thin }
import ./register { Register }
import ./samples { Spot, holds, small_spots, spots_in }

test "the crossings have each line through a wall once" (
  sketch: Sketch,
  shell: Shell,
  thickest: Thin,
) {
  drawn = sketch.within(shell)
  var expected = List<(Spot, Spot)>()
  for spot in small_spots() {
    for (_, beyond) in drawn.across_walls(spot, thickest) {
      if spot < beyond { expected.push((spot, beyond)) }
    }
  }

  lots = Register(drawn.plan()).lots
  var lines = List<(Spot, Spot)>()
  for Crossing { lower, upper, axis, gap } in find(lots, proof_only(drawn.plan()), thickest) {
    span = gap.along(axis)
    starts = spots_in(gap.with_span(axis, Span { low: span.low - 1, high: span.low }))
    ends = spots_in(gap.with_span(axis, Span { low: span.high, high: span.high + 1 }))
    for index, start in starts {
      expect holds(lots[lower].box, start) and holds(lots[upper].box, ends[index])
      lines.push((start, ends[index]))
    }
  }

  expect lines.sorted() == expected.sorted()
}
