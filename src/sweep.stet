// Builds shapes from their cross-sections.
import ./space { Coordinate, Span }

// Sweeps along a line on which each item has a span. Wherever the items that are present change,
// `section` gives the distinct parts of the cross-section there. Returns each part with the longest
// spans over which it stays the same, so the result depends only on the cross-sections.
pub fn extrude<T: Plain, Part: Key + Plain, E>(
  items: [T],
  span_of: fn(T) -> Span,
  section: fn([T]) -> List<Part> fails E,
) -> List<(Part, Span)> {
  var stops = items.flat_map(item => [span_of(item).low, span_of(item).high]).sorted()
  stops.dedup()

  waiting = items.sorted_by(item => span_of(item).low)
  var next = 0, present = List<T>(), began = Map<Part, Coordinate>(), done = List<(Part, Span)>()
  for stop in stops {
    present.retain(item => span_of(item).high > stop)
    while waiting.get(next) is some(item) and span_of(item).low == stop {
      present.push(item)
      next += 1
    }

    going_on = Map.of(section(present), part => (part, began.get(part) else stop))
    for part, low in began {
      if not going_on.has(part) { done.push((part, Span { low, high: stop })) }
    }

    began = going_on
  }

  done
}
