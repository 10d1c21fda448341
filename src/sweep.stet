// Builds shapes from their cross-sections.
import ./space { Coordinate, Span, reach }

// Something that takes up a span of the line that's swept. This is a trait because a proof can't
// use the claims of a section that's passed as a function.
pub trait Swept {
  type Part: Key + Plain
  span(self) -> Span

  // The distinct parts of the cross-section, where just these items are present.
  section(present: [Self]) -> List<Self.Part>
}

// The last stop has no items, so this ends every strip there, whatever `section` does.
pub fn parts_of<T: Swept + Plain>(present: [T]) -> List<T.Part> {
  if present.is_empty() { [] } else { T.section(present) }
}

// The items whose spans have a position, in the order in which they begin.
pub spec fn present_at<T: Swept + Plain + Equal>(items: [T], at: Int) -> List<T> {
  claim every item in items {
    if item.span().has(at) { result.has(item) }
  }

  claim every item in result { items.has(item) and item.span().has(at) }

  having(by_start(items), at)
}

spec fn having<T: Swept + Plain>(items: [T], at: Int) -> List<T> {
  items.filter(item => item.span().has(at))
}

fn by_start<T: Swept + Plain>(items: [T]) -> List<T> { items.sorted_by(item => item.span().low) }

// The number of strips that have a part at a position.
pub spec fn copies_at<Part: Key>(strips: [(Part, Span)], part: Part, at: Int) -> Int {
  strips.count(strip => strip.0 == part and strip.1.has(at))
}

// Sweeps along a line on which each item has a span. Wherever the items that are present change,
// it takes the cross-section. Returns each part with the longest spans over which it stays the
// same, so the result depends only on the cross-sections.
pub fn extrude<T: Swept + Plain + Equal>(items: [T]) -> List<(T.Part, Span)> {
  // The strips at any position are the parts of the cross-section there, once each.
  claim every at: Int {
    parts_of(present_at(items, at)) returns _ and every part: T.Part {
      copies_at(result, part, at) == Int(parts_of(present_at(items, at)).has(part))
    }
  }

  waiting = by_start(items)
  stops = ends_of(waiting)
  var next: Size = 0
  var present = List<T>()
  var began = Map<T.Part, Coordinate>()
  var done = List<(T.Part, Span)>()
  spec var reached = -reach - 1
  for index, stop in stops {
    invariant reached == if index == 0 { -reach - 1 } else { stops[index - 1] }
    invariant next <= waiting.size
    invariant every i, item in waiting { (i < next) == (item.span().low <= reached) }
    invariant identical(present, having(waiting, reached))
    invariant every _, low in began { low <= reached }
    invariant every strip in done { strip.1.high <= reached }
    invariant parts_of(present) returns _
      and every part: T.Part { began.has(part) == parts_of(present).has(part) }
    invariant every at: Int {
      if at <= reached {
        parts_of(having(waiting, at)) returns _ and every part: T.Part {
          so_far(done, began, part, at) == Int(parts_of(having(waiting, at)).has(part))
        }
      }
    }

    // Nothing begins or ends between two stops, so the cross-section stays the same there.
    prove every item in waiting {
      not (reached < item.span().low < stop) and not (reached < item.span().high < stop)
    }

    prove every at in reached..stop { identical(having(waiting, at), present) } by {
      filter_same(waiting, item => item.span().has(at), item => item.span().has(reached))
    }

    prove every at in reached..stop {
      every part: T.Part { so_far(done, began, part, at) == Int(began.has(part)) }
    }

    advance(edit present, edit next, waiting, proof_only(reached), stop)
    cut(edit done, edit began, parts_of(present), stop)
    spec reached = stop
  }

  prove every item in waiting { item.span().high <= reached }
  prove every at: Int {
    if at >= reached { identical(having(waiting, at), []) }
  }

  prove every part: T.Part { not began.has(part) }
  prove every at: Int {
    every part: T.Part { copies_at(done, part, at) == so_far(done, began, part, at) }
  }

  done
}

// Where the items begin and end, in order.
fn ends_of<T: Swept + Plain>(items: [T]) -> List<Coordinate> {
  claim every item in items { result.has(item.span().low) and result.has(item.span().high) }

  claim every j in 0..result.size {
    every i in 0..j { result[i] < result[j] }
  }

  var ends = items.flat_map(item => [item.span().low, item.span().high]).sorted()
  ends.dedup()
  ends
}

// Moves the sweep on to `stop`. `next` is the first item that hasn't begun.
fn advance<T: Swept + Plain>(
  edit present: List<T>,
  edit next: Size,
  waiting: [T],
  reached: ProofOnly<Int>,
  stop: Int,
) {
  proved require reached < stop, next <= waiting.size
  proved require every j in 0..waiting.size {
    every i in 0..j { waiting[i].span().low <= waiting[j].span().low }
  }

  proved require every i, item in waiting {
    if i < next { item.span().low <= reached } else { item.span().low >= stop }
  }

  proved require identical(present, having(waiting, reached))
  claim next <= waiting.size
  claim every i, item in waiting { (i < next) == (item.span().low <= stop) }
  claim identical(present, having(waiting, stop))

  proof still_present(waiting, next, reached, stop)
  present.retain(item => item.span().high > stop)
  while waiting.get(next) is some(item) and item.span().low == stop {
    // It's right for the items so far. The rest begin later, so they'll add nothing.
    invariant identical(present, having(waiting[..next], stop))

    present.push(item)
    next += 1
  }

  proof none_later(waiting, next, stop)
}

proof fn none_later<T: Swept + Plain>(items: [T], next: Int, at: Int) {
  require 0 <= next <= items.size, every i in next..items.size { items[i].span().low > at }
  decreases items.size - next
  claim identical(having(items[..next], at), having(items, at))

  if next < items.size { none_later(items, next + 1, at) }
}

proof fn still_present<T: Swept + Plain>(items: [T], next: Int, from: Int, to: Int) {
  require 0 <= next <= items.size, from < to
  require every i, item in items { (i < next) == (item.span().low <= from) }
  decreases items.size
  claim identical(
    having(items, from).filter(item => item.span().high > to),
    having(items[..next], to),
  )

  if items.size > 0 {
    still_present(items[..items.size - 1], min(next, items.size - 1), from, to)
  }
}

// The same as `copies_at`, but with the strips that have begun and haven't ended.
spec fn so_far<Part: Key>(
  done: [(Part, Span)],
  began: Map<Part, Coordinate>,
  part: Part,
  at: Int,
) -> Int {
  copies_at(done, part, at) + Int(began.get(part) is some(low) and low <= at)
}

// Ends the strips whose parts aren't in the cross-section at `stop`, and begins those that are new.
fn cut<Part: Key + Plain>(
  edit done: List<(Part, Span)>,
  edit began: Map<Part, Coordinate>,
  parts: [Part],
  stop: Coordinate,
) {
  proved require every _, low in began { low < stop }
  proved require every strip in done { strip.1.high <= stop }
  claim every _, low in began { low <= stop }
  claim every strip in done { strip.1.high <= stop }
  claim every part: Part { began.has(part) == parts.has(part) }
  claim every at: Int {
    every part: Part {
      so_far(done, began, part, at)
        == if at < stop { so_far(old done, old began, part, at) } else { Int(parts.has(part)) }
    }
  }

  going_on = Map.of(parts, part => (part, began.get(part) else stop))
  for part, low in began {
    invariant every strip in done { strip.1.high <= stop }
    invariant every at: Int {
      every other: Part {
        copies_at(done, other, at)
          == copies_at(old done, other, at) + Int(
            not _rest.has(other)
              and not going_on.has(other)
              and began.get(other) is some(from)
              and from <= at < stop
          )
      }
    }

    if not going_on.has(part) { done.push((part, Span { low, high: stop })) }
  }

  began = going_on
}

// If the strips at a position are a cross-section's parts, then a point that's in at most one of
// those parts is in as many strips.
pub proof fn strips_match_parts<Part: Key>(
  strips: [(Part, Span)],
  at: Int,
  parts: [Part],
  has_point: fn(Part) -> Bool,
) {
  require every part: Part { copies_at(strips, part, at) == Int(parts.has(part)) }
  require parts.count(has_point) <= 1
  claim strips.count(strip => has_point(strip.0) and strip.1.has(at)) == parts.count(has_point)
  claim every strip in strips {
    if strip.1.has(at) { parts.has(strip.0) }
  }

  prove every strip in strips {
    if strip.1.has(at) { copies_at(strips, strip.0, at) > 0 and parts.has(strip.0) }
  }
}

pub proof fn sum_of_present<T: Swept + Plain + Equal>(items: [T], at: Int, amount: fn(T) -> Int) {
  claim present_at(items, at).sum(amount)
    == items.sum(item => if item.span().has(at) { amount(item) } else { 0 })

  prove is_permutation(by_start(items), items)
}
