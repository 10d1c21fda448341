// Finds where a straight line crosses a wall, from one claimed lot to another.
import ./faces
import ./inspection { Thickness }
import ./register { Lot }
import ./space { Axis, Box, Coordinate, Span }

// Two claimed lots, by their indexes, and unassigned space that reaches from one to the other.
pub data Crossing { lower: Size, upper: Size, axis: Axis, gap: Box }

pub fn Crossing.length(self) -> Int { @gap.along(@axis).length() }

pub fn Crossing.area(self) -> i128 { @gap.volume() / @length() }

// Each line that crosses a wall is in just one crossing.
pub fn find(lots: [Lot], thickest: Thickness) -> List<Crossing> {
  Axis.all.flat_map(axis => find_along(lots, thickest, axis))
}

// `ahead` has, for each lot, those that begin where it ends.
data Search { lots: [Lot], ahead: List<List<Size>>, axis: Axis, thickest: Thickness }

// The lines that leave the lot `source` at `start`, and go through `box`, which is part of the lot
// `at` and as long as it is.
data Beam { source: Size, start: Coordinate, at: Size, box: Box }

fn find_along(lots: [Lot], thickest: Thickness, axis: Axis) -> List<Crossing> {
  search = Search { lots, ahead: lots_ahead(lots, axis), axis, thickest }
  var found = List<Crossing>()
  for source, Lot { box, holding } in lots {
    if holding.claimants.is_empty() { continue }
    found.append(search.follow(Beam { source, start: box.along(axis).high, at: source, box }))
  }

  found
}

fn lots_ahead(lots: [Lot], axis: Axis) -> List<List<Size>> {
  var ahead = List.filled(lots.size, List<Size>())
  for contact in faces.contacts_along(lots.map(lot => lot.box), axis) {
    ahead[contact.lower].push(contact.upper)
  }

  ahead
}

// A wall may be made of many lots, but each takes the beam at least a centimeter further.
fn Search.follow(self, beam: Beam) -> List<Crossing> {
  @ahead[beam.at].flat_map(next => @enter(beam, next))
}

fn Search.enter(self, beam: Beam, next: Size) -> List<Crossing> {
  lot = @lots[next]
  box = lot.box.in_line_with(beam.box, @axis) else return []
  span = box.along(@axis)
  if lot.holding.claimants.is_empty() {
    is_wall = lot.holding.is_inside and span.high - beam.start <= @thickest
    return if is_wall { @follow(Beam { ..beam, at: next, box }) } else { [] }
  }

  // Lots that touch have no wall between them.
  if span.low == beam.start { return [] }
  gap = box.with_span(@axis, Span { low: beam.start, high: span.low })
  [Crossing { lower: beam.source, upper: next, axis: @axis, gap }]
}
