// Finds the strips that an outline's sides enclose. A line sweeps up y, and stops wherever a side
// begins or ends. A run along x that stays the same from stop to stop makes one strip.
import ./space { Coordinate, Cube, Span, reach }

// A side that runs along y. `turn` is what crossing it from the left adds to the number of times
// that the outline winds around a point.
pub data Side { x: Coordinate, y: Span, turn: i8 }

// A stretch of a line that the outline winds around the same number of times.
pub data Run { x: Span, winding: Int } where winding != 0

pub data Strip { run: Run, y: Span }

pub spec fn Strip.is_over(self, cube: Cube) -> Bool { @run.x.has(cube.x) and @y.has(cube.y) }

spec fn Side.turn_left_of(self, cube: Cube) -> Int {
  if @x <= cube.x { @turn } else { 0 }
}

// How many times the sides wind around a cube.
pub spec fn winding_of(sides: [Side], cube: Cube) -> Int {
  sides.sum(side => if side.y.has(cube.y) { side.turn_left_of(cube) } else { 0 })
}

pub spec fn turns_on_line(sides: [Side], y: Int) -> Int {
  sides.sum(side => if side.y.has(y) { Int(side.turn) } else { 0 })
}

// The sides cross any line as often one way as the other.
pub spec fn is_closed(sides: [Side]) -> Bool {
  every cube: Cube { turns_on_line(sides, cube.y) == 0 }
}

// One strip is over the cube and has this winding, or none is if that's 0.
pub spec fn shows(strips: [Strip], cube: Cube, times: Int) -> Bool {
  strips.count(strip => strip.is_over(cube)) == Int(times != 0) and every strip in strips {
    if strip.is_over(cube) { strip.run.winding == times }
  }
}

// The strips are as long as they can be, so they depend only on what the sides enclose.
pub fn between(sides: [Side]) -> List<Strip> {
  proved require is_closed(sides)
  claim every cube: Cube { shows(result, cube, winding_of(sides, cube)) }

  strips = sweep(sides)
  prove every cube: Cube { shows(strips, cube, winding_of(sides, cube)) } by {
    if space.everywhere().y.has(cube.y) {
      present = present_at(sides, cube.y)
      sum_of_present(sides, cube.y, side => Int(side.turn))
      sum_of_present(sides, cube.y, side => side.turn_left_of(cube))
      runs = runs_of(present)
      strips_match_runs(strips, runs, cube)
    }
  }

  strips
}

// The sides that reach a line, in the order in which they begin.
spec fn present_at(sides: [Side], at: Int) -> List<Side> {
  claim every side in sides {
    if side.y.has(at) { result.has(side) }
  }

  claim every side in result { sides.has(side) and side.y.has(at) }

  having(by_start(sides), at)
}

spec fn having(sides: [Side], at: Int) -> List<Side> { sides.filter(side => side.y.has(at)) }

fn by_start(sides: [Side]) -> List<Side> { sides.sorted_by(side => side.y.low) }

// The number of strips that have a run on a line.
spec fn copies_at(strips: [Strip], run: Run, at: Int) -> Int {
  strips.count(strip => strip.run == run and strip.y.has(at))
}

fn sweep(sides: [Side]) -> List<Strip> {
  // The strips on any line are the runs there, once each.
  claim every at: Int {
    runs_of(present_at(sides, at)) returns _ and every run: Run {
      copies_at(result, run, at) == Int(runs_of(present_at(sides, at)).has(run))
    }
  }

  waiting = by_start(sides)
  stops = ends_of(waiting)
  var next: Size = 0
  var present = List<Side>()
  var began = Map<Run, Coordinate>()
  var done = List<Strip>()
  spec var reached = -reach - 1
  for index, stop in stops {
    invariant reached == if index == 0 { -reach - 1 } else { stops[index - 1] }
    invariant next <= waiting.size
    invariant every i, side in waiting { (i < next) == (side.y.low <= reached) }
    invariant identical(present, having(waiting, reached))
    invariant every _, low in began { low <= reached }
    invariant every strip in done { strip.y.high <= reached }
    invariant runs_of(present) returns _
      and every run: Run { began.has(run) == runs_of(present).has(run) }
    invariant every at: Int {
      if at <= reached {
        runs_of(having(waiting, at)) returns _ and every run: Run {
          so_far(done, began, run, at) == Int(runs_of(having(waiting, at)).has(run))
        }
      }
    }

    // Nothing begins or ends between two stops, so the runs stay the same there.
    prove every side in waiting {
      not (reached < side.y.low < stop) and not (reached < side.y.high < stop)
    }

    prove every at in reached..stop { identical(having(waiting, at), present) } by {
      filter_same(waiting, side => side.y.has(at), side => side.y.has(reached))
    }

    prove every at in reached..stop {
      every run: Run { so_far(done, began, run, at) == Int(began.has(run)) }
    }

    advance(edit present, edit next, waiting, proof_only(reached), stop)
    cut(edit done, edit began, runs_of(present), stop)
    spec reached = stop
  }

  prove every side in waiting { side.y.high <= reached }
  prove every at: Int {
    if at >= reached { identical(having(waiting, at), []) }
  }

  prove every run: Run { not began.has(run) }
  prove every at: Int {
    every run: Run { copies_at(done, run, at) == so_far(done, began, run, at) }
  }

  done
}

// Where the sides begin and end, in order.
fn ends_of(sides: [Side]) -> List<Coordinate> {
  claim every side in sides { result.has(side.y.low) and result.has(side.y.high) }

  claim every j in 0..result.size {
    every i in 0..j { result[i] < result[j] }
  }

  var ends = sides.flat_map(side => [side.y.low, side.y.high]).sorted()
  ends.dedup()
  ends
}

// Moves the sweep on to `stop`. `next` is the first side that hasn't begun.
fn advance(
  edit present: List<Side>,
  edit next: Size,
  waiting: [Side],
  reached: ProofOnly<Int>,
  stop: Int,
) {
  proved require reached < stop, next <= waiting.size
  proved require every j in 0..waiting.size {
    every i in 0..j { waiting[i].y.low <= waiting[j].y.low }
  }

  proved require every i, side in waiting {
    if i < next { side.y.low <= reached } else { side.y.low >= stop }
  }

  proved require identical(present, having(waiting, reached))
  claim next <= waiting.size
  claim every i, side in waiting { (i < next) == (side.y.low <= stop) }
  claim identical(present, having(waiting, stop))

  proof still_present(waiting, next, reached, stop)
  present.retain(side => side.y.high > stop)
  while waiting.get(next) is some(side) and side.y.low == stop {
    // It's right for the sides so far. The rest begin later, so they'll add nothing.
    invariant identical(present, having(waiting[..next], stop))

    present.push(side)
    next += 1
  }

  proof none_later(waiting, next, stop)
}

proof fn none_later(sides: [Side], next: Int, at: Int) {
  require 0 <= next <= sides.size, every i in next..sides.size { sides[i].y.low > at }
  decreases sides.size - next
  claim identical(having(sides[..next], at), having(sides, at))

  if next < sides.size { none_later(sides, next + 1, at) }
}

proof fn still_present(sides: [Side], next: Int, from: Int, to: Int) {
  require 0 <= next <= sides.size, from < to
  require every i, side in sides { (i < next) == (side.y.low <= from) }
  decreases sides.size
  claim identical(having(sides, from).filter(side => side.y.high > to), having(sides[..next], to))

  if sides.size > 0 {
    still_present(sides[..sides.size - 1], min(next, sides.size - 1), from, to)
  }
}

// The same as `copies_at`, but with the strips that have begun and haven't ended.
spec fn so_far(done: [Strip], began: Map<Run, Coordinate>, run: Run, at: Int) -> Int {
  copies_at(done, run, at) + Int(began.get(run) is some(low) and low <= at)
}

// Ends the strips whose runs aren't there at `stop`, and begins those that are new.
fn cut(edit done: List<Strip>, edit began: Map<Run, Coordinate>, runs: [Run], stop: Coordinate) {
  proved require every _, low in began { low < stop }
  proved require every strip in done { strip.y.high <= stop }
  claim every _, low in began { low <= stop }
  claim every strip in done { strip.y.high <= stop }
  claim every run: Run { began.has(run) == runs.has(run) }
  claim every at: Int {
    every run: Run {
      so_far(done, began, run, at)
        == if at < stop { so_far(old done, old began, run, at) } else { Int(runs.has(run)) }
    }
  }

  going_on = Map.of(runs, run => (run, began.get(run) else stop))
  for run, low in began {
    invariant every strip in done { strip.y.high <= stop }
    invariant every at: Int {
      every other: Run {
        copies_at(done, other, at)
          == copies_at(old done, other, at) + Int(
            not _rest.has(other)
              and not going_on.has(other)
              and began.get(other) is some(from)
              and from <= at < stop
          )
      }
    }

    if not going_on.has(run) { done.push(Strip { run, y: Span { low, high: stop } }) }
  }

  began = going_on
}

// If the strips on a cube's line are these runs, and the cube is over at most one of the runs, then
// it's over as many strips.
proof fn strips_match_runs(strips: [Strip], runs: [Run], cube: Cube) {
  require every run: Run { copies_at(strips, run, cube.y) == Int(runs.has(run)) }
  require runs.count(run => run.x.has(cube.x)) <= 1
  claim strips.count(strip => strip.is_over(cube)) == runs.count(run => run.x.has(cube.x))
  claim every strip in strips {
    if strip.y.has(cube.y) { runs.has(strip.run) }
  }

  prove every strip in strips {
    if strip.y.has(cube.y) {
      copies_at(strips, strip.run, cube.y) > 0 and runs.has(strip.run)
    }
  }
}

proof fn sum_of_present(sides: [Side], at: Int, amount: fn(Side) -> Int) {
  claim present_at(sides, at).sum(amount)
    == sides.sum(side => if side.y.has(at) { amount(side) } else { 0 })

  prove is_permutation(by_start(sides), sides)
}

spec fn turns_left_of(sides: [Side], cube: Cube) -> Int {
  sides.sum(side => side.turn_left_of(cube))
}

// No sides are present before the first stop or after the last. The sweep's proof needs to see that
// there are no runs then, without knowing that `enclosed_runs` returns.
fn runs_of(present: [Side]) -> List<Run> {
  if present.is_empty() { [] } else { enclosed_runs(present) }
}

// Goes along a line from left to right. The run that began at `low` ends where the winding changes,
// which sides at the same x only do together.
fn enclosed_runs(sides: [Side]) -> List<Run> {
  claim if sides.sum(side => Int(side.turn)) == 0 {
    every cube: Cube {
      result.count(run => run.x.has(cube.x)) == Int(turns_left_of(sides, cube) != 0)
    }
  }

  claim every run in result {
    every cube: Cube {
      if run.x.has(cube.x) { run.winding == turns_left_of(sides, cube) }
    }
  }

  in_order = sides.sorted_by(side => side.x)
  var runs = List<Run>(), turns = 0, winding = 0, low: Coordinate = -reach
  for at, side in in_order {
    invariant turns == in_order[..at].sum(passed => Int(passed.turn))
    invariant if at < in_order.size { low <= in_order[at].x } else { winding == turns }
    invariant every cube: Cube {
      if low <= cube.x and (at == in_order.size or cube.x < in_order[at].x) {
        turns_left_of(sides, cube) == winding
      }
    }

    invariant every cube: Cube {
      runs.count(run => run.x.has(cube.x)) == Int(cube.x < low and turns_left_of(sides, cube) != 0)
    }

    turns += side.turn
    if in_order.get(at + 1) is some(next) and next.x == side.x { continue }

    prove every cube: Cube {
      if side.x <= cube.x and (at + 1 == in_order.size or cube.x < in_order[at + 1].x) {
        turns_left_of(sides, cube) == turns
      }
    } by {
      first_are_left(in_order, at + 1, cube)
    }

    if turns == winding { continue }
    if winding != 0 { runs.push(Run { x: Span { low, high: side.x }, winding }) }
    (winding, low) = (turns, side.x)
  }

  runs
}

proof fn first_are_left(sides: [Side], count: Int, cube: Cube) {
  require 0 <= count <= sides.size, every i, side in sides { (i < count) == (side.x <= cube.x) }
  decreases sides.size
  claim turns_left_of(sides, cube) == sides[..count].sum(side => Int(side.turn))

  if sides.size > 0 {
    first_are_left(sides[..sides.size - 1], min(count, sides.size - 1), cube)
  }
}
