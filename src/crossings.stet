// Finds where a straight line crosses a wall, from one claimed lot to another.
import ./faces
import ./inspection
import ./plan { Plan }
import ./register { Lot, divide_up }
import ./space { Axis, Box, Coordinate, Cube, Span }
import ./thickness { Thickness }

// Going up the axis from a cube, there's only unassigned space before `end`.
spec fn is_clear(plan: Plan, from: Cube, axis: Axis, end: Int) -> Bool {
  every cube: Cube {
    if from.is_in_line(cube, axis) and from.along(axis) < cube.along(axis) < end {
      plan.has_status(cube, :unassigned)
    }
  }
}

// A line goes up the axis from one cube to the other, across 1 to `thickest` that are unassigned.
pub spec fn is_across_wall(plan: Plan, thickest: Int, from: Cube, to: Cube, axis: Axis) -> Bool {
  from.is_in_line(to, axis)
    and 1 <= to.along(axis) - from.along(axis) - 1 <= thickest
    and is_clear(plan, from, axis, to.along(axis))
}

pub spec fn have_wall_between(plan: Plan, thickest: Int, one: Cube, other: Cube) -> Bool {
  any axis: Axis {
    is_across_wall(plan, thickest, one, other, axis)
      or is_across_wall(plan, thickest, other, one, axis)
  }
}

// The lines that are to be found.
spec fn is_wanted(plan: Plan, thickest: Int, from: Cube, to: Cube, axis: Axis) -> Bool {
  plan.is_claimed(from) and plan.is_claimed(to) and is_across_wall(plan, thickest, from, to, axis)
}

// Two claimed lots, by their indexes, and unassigned space that reaches from one to the other.
pub data Crossing { lower: Size, upper: Size, axis: Axis, gap: Box }

pub fn Crossing.length(self) -> Int { @gap.along(@axis).length() }

pub fn Crossing.area(self) -> i128 { @gap.volume() / @length() }

// The cubes are at the two ends of a line through the gap.
pub spec fn Crossing.joins(self, from: Cube, to: Cube) -> Bool {
  @gap.is_in_line(from, @axis)
    and from.is_in_line(to, @axis)
    and from.along(@axis) == @gap.along(@axis).low - 1
    and to.along(@axis) == @gap.along(@axis).high
}

// The two ends of one such line.
pub spec fn Crossing.ends(self) -> (Cube, Cube) {
  claim @joins(result.0, result.1)

  span = @gap.along(@axis)
  (@gap.corner().moved(@axis, span.low - 1), @gap.corner().moved(@axis, span.high))
}

pub spec fn Crossing.is_true_of(self, lots: [Lot], plan: Plan, thickest: Int) -> Bool {
  @lower < lots.size and @upper < lots.size and every from: Cube {
    every to: Cube {
      if @joins(from, to) {
        lots[@lower].box.has(from)
          and lots[@upper].box.has(to)
          and is_wanted(plan, thickest, from, to, @axis)
      }
    }
  }
}

pub spec fn lists(crossings: [Crossing], from: Cube, to: Cube, axis: Axis) -> Bool {
  any crossing in crossings { crossing.axis == axis and crossing.joins(from, to) }
}

pub spec fn misses_none(crossings: [Crossing], plan: Plan, thickest: Int) -> Bool {
  every axis: Axis {
    every from: Cube {
      every to: Cube {
        if is_wanted(plan, thickest, from, to, axis) { lists(crossings, from, to, axis) }
      }
    }
  }
}

// Each line that crosses a wall is in just one crossing.
pub fn find(lots: [Lot], plan: ProofOnly<Plan>, thickest: Thickness) -> List<Crossing> {
  proved require divide_up(lots, plan)
  claim every crossing in result { crossing.is_true_of(lots, plan, thickest) }
  claim misses_none(result, plan, thickest)

  Search(lots, plan, :x, thickest).all()
    + Search(lots, plan, :y, thickest).all()
    + Search(lots, plan, :z, thickest).all()
}

// `ahead` has, for each lot, those that begin where it ends.
type Search {
  lots: [Lot],
  plan: ProofOnly<Plan>,
  ahead: List<List<Size>>,
  axis: Axis,
  thickest: Thickness,
}
  claim divide_up(@lots, @plan)
  claim are_ahead(@ahead, @lots, @axis)

spec fn are_ahead(ahead: [List<Size>], lots: [Lot], axis: Axis) -> Bool {
  ahead.size == lots.size and every at, lot in lots {
    every next: Size {
      ahead[at].has(next) == (next < lots.size and faces.abut(lot.box, lots[next].box, axis))
    }
  }
}

fn Search.new(lots: [Lot], plan: ProofOnly<Plan>, axis: Axis, thickest: Thickness) -> Search {
  proved require divide_up(lots, plan)
  claim identical(result.lots, lots)
    and identical(result.plan, plan)
    and result.axis == axis
    and result.thickest == thickest

  Search { lots, plan, ahead: lots_ahead(lots, axis), axis, thickest }
}

fn lots_ahead(lots: [Lot], axis: Axis) -> List<List<Size>> {
  claim are_ahead(result, lots, axis)

  contacts = faces.contacts_along(lots.map(lot => lot.box), axis)
  var ahead = List.filled(lots.size, List<Size>())
  for seen, contact in contacts {
    invariant every at, list in ahead {
      every next: Size {
        list.has(next) == any i in 0..seen { contacts[i].lower == at and contacts[i].upper == next }
      }
    }

    ahead[contact.lower].push(contact.upper)
  }

  ahead
}

// The lines that leave the lot `source` at `start`, and go through `box`, which is part of the lot
// `at` and as long as it is.
data Beam { source: Size, start: Coordinate, at: Size, box: Box }

spec fn Beam.leaves(self, from: Cube, axis: Axis) -> Bool {
  @box.is_in_line(from, axis) and from.along(axis) == @start - 1
}

// So far, the beam has crossed nothing but what may be wall.
spec fn Search.has_reached(self, beam: Beam) -> Bool {
  end = beam.box.along(@axis).high
  beam.source < @lots.size
    and beam.at < @lots.size
    and @lots[beam.at].box.encloses(beam.box)
    and @lots[beam.at].box.along(@axis).high == end
    and not @lots[beam.source].holding.claimants.is_empty()
    and 0 <= end - beam.start <= @thickest
    and every from: Cube {
      if beam.leaves(from, @axis) {
        @lots[beam.source].box.has(from) and is_clear(@plan, from, @axis, end)
      }
    }
}

// One of the beam's lines is wanted, and hasn't arrived yet.
spec fn Search.is_under_way(self, beam: Beam, from: Cube, to: Cube) -> Bool {
  beam.leaves(from, @axis)
    and is_wanted(@plan, @thickest, from, to, @axis)
    and to.along(@axis) >= beam.box.along(@axis).high
}

fn Search.all(self) -> List<Crossing> {
  claim every crossing in result { crossing.is_true_of(@lots, @plan, @thickest) }
  claim every from: Cube {
    every to: Cube {
      if is_wanted(@plan, @thickest, from, to, @axis) { lists(result, from, to, @axis) }
    }
  }

  var found = List<Crossing>()
  for source in 0..@lots.size {
    invariant every from: Cube {
      every to: Cube {
        if is_wanted(@plan, @thickest, from, to, @axis)
            and any i in 0..source { @lots[i].box.has(from) } {
          lists(found, from, to, @axis)
        }
      }
    }

    found.append(@leave(source))
  }

  found
}

fn Search.leave(self, source: Size) -> List<Crossing> {
  require source < @lots.size
  claim every crossing in result { crossing.is_true_of(@lots, @plan, @thickest) }
  claim every from: Cube {
    every to: Cube {
      if is_wanted(@plan, @thickest, from, to, @axis) and @lots[source].box.has(from) {
        lists(result, from, to, @axis)
      }
    }
  }

  Lot { box, holding } = @lots[source]
  if holding.claimants.is_empty() { return [] }
  beam = Beam { source, start: box.along(@axis).high, at: source, box }
  prove every from: Cube {
    every to: Cube {
      if is_wanted(@plan, @thickest, from, to, @axis) and box.has(from) {
        @is_under_way(beam, from, to)
      }
    }
  } by {
    first = from.moved(@axis, from.along(@axis) + 1)
    prove @plan.has_status(first, :unassigned)
  }

  @follow(beam)
}

// A wall may be made of many lots, but each takes the beam at least a centimeter further.
fn Search.follow(self, beam: Beam) -> List<Crossing> {
  proved require @has_reached(beam)
  claim every crossing in result { crossing.is_true_of(@lots, @plan, @thickest) }
  claim every from: Cube {
    every to: Cube {
      if @is_under_way(beam, from, to) { lists(result, from, to, @axis) }
    }
  }

  nexts = @ahead[beam.at]
  var found = List<Crossing>()
  for seen, next in nexts {
    invariant every from: Cube {
      every to: Cube {
        if @is_under_way(beam, from, to) and any i in 0..seen { @is_in_way(nexts[i], from) } {
          lists(found, from, to, @axis)
        }
      }
    }

    found.append(@enter(beam, next))
  }

  proof goes_on(self, beam)
  found
}

spec fn Search.is_in_way(self, index: Int, from: Cube) -> Bool {
  @lots.get(index) is some(lot) and lot.box.is_in_line(from, @axis)
}

// A line that's under way isn't about to go into the open air.
proof fn goes_on(search: Search, beam: Beam) {
  require search.has_reached(beam)
  claim every from: Cube {
    every to: Cube {
      if search.is_under_way(beam, from, to) {
        any next in search.ahead[beam.at] { search.is_in_way(next, from) }
      }
    }
  } by {
    axis = search.axis
    end = beam.box.along(axis).high
    (last, first) = (from.moved(axis, end - 1), from.moved(axis, end))
    prove search.lots[beam.at].box.has(last)
      and not search.lots[beam.at].box.has(first)
      and first == faces.next(last, axis)
    prove search.lots.count(lot => lot.box.has(first)) == 1
    if search.lots.find_where(lot => lot.box.has(first)) is some(next) {
      prove search.ahead[beam.at].has(next) and search.is_in_way(next, from)
    }
  }
}

fn Search.enter(self, beam: Beam, next: Size) -> List<Crossing> {
  proved require @has_reached(beam)
  proved require next < @lots.size
    and @lots[next].box.along(@axis).low == beam.box.along(@axis).high
  claim every crossing in result { crossing.is_true_of(@lots, @plan, @thickest) }
  claim every from: Cube {
    every to: Cube {
      if @is_under_way(beam, from, to) and @is_in_way(next, from) { lists(result, from, to, @axis) }
    }
  }

  lot = @lots[next]
  box = lot.box.in_line_with(beam.box, @axis) else return []
  span = box.along(@axis)
  prove every from: Cube {
    every to: Cube {
      if @is_under_way(beam, from, to) and @is_in_way(next, from) {
        box.is_in_line(from, @axis)
          and if lot.holding.claimants.is_empty() {
            lot.holding.is_inside and span.high <= to.along(@axis)
          } else {
            span.low == to.along(@axis)
          }
      }
    }
  } by {
    first = from.moved(@axis, span.low)
    prove lot.box.has(first) and lot.holding.describes(@plan, first)
    prove first == to or @plan.has_status(first, :unassigned)
    prove if lot.holding.claimants.is_empty() {
      not @plan.is_claimed(first) and not lot.box.has(to)
    } else {
      @plan.is_claimed(first)
    }
  }

  if lot.holding.claimants.is_empty() {
    is_wall = lot.holding.is_inside and span.high - beam.start <= @thickest
    return if is_wall { @follow(Beam { ..beam, at: next, box }) } else { [] }
  }

  // Lots that touch have no wall between them.
  if span.low == beam.start { return [] }
  gap = box.with_span(@axis, Span { low: beam.start, high: span.low })
  [Crossing { lower: beam.source, upper: next, axis: @axis, gap }]
}
