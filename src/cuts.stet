// Chooses where to cut a region. The choice affects only the speed, and the number of cells.
import ./space { Axis, Box, Coordinate, Span }

// Parallel cuts, in order.
pub data Cuts { axis: Axis, places: List<Coordinate> }

// The numbers of edges that have some length below a cut and above it, and that it goes through.
data Cut { at: Coordinate, below: Int, above: Int, severed: Int }

// This favors an even cut, unless it goes through many edges, as one through nested boxes does.
fn Cut.cost(self) -> Int { @below * @below + @above * @above }

// It costs at most a tenth more than a cut that halves the edges and goes through none.
fn Cut.is_nearly_perfect(self) -> Bool {
  edges = @below + @above - @severed
  20 * @cost() <= 11 * edges * edges
}

// `edges_along` gives the edges of all that's in the region, which has to have a face inside it.
pub fn choose(region: Box, edges_along: fn(Axis) -> List<Span>) -> Cuts {
  var choices = List<(Int, Cuts)>()

  // A good cut on an earlier axis wins, so that slopes are cut alike. If one were in layers and the
  // next in bands, each layer would share a face with each band.
  for axis in [Axis.z, :y, :x] {
    edges = edges_along(axis)
    all = possible_cuts(region.along(axis), edges)
    best = all.min_by(cut => cut.cost()) else continue

    // If the cuts that are as clean go through few edges in all, it's quicker to make them at once.
    clean = all.filter(cut => cut.severed <= best.severed)
    chosen: List<Cut> = if clean.sum(cut => cut.severed) <= edges.size / 8 { clean } else { [best] }
    choices.push((best.cost(), Cuts { axis, places: chosen.map(cut => cut.at) }))
    if best.is_nearly_perfect() { break }
  }

  choices.min_by(((cost, _)) => cost)?.1 else panic("the region has a face inside it")
}

fn possible_cuts(within: Span, edges: [Span]) -> List<Cut> {
  lows = edges.map(edge => edge.low).sorted()
  highs = edges.map(edge => edge.high).sorted()
  var ends = (lows + highs).filter(at => within.straddles(at)).sorted()
  ends.dedup()

  ends.map(at => {
    below = lows.partition_point(low => low < at)
    above = highs.size - highs.partition_point(high => high <= at)
    Cut { at, below, above, severed: below + above - edges.size }
  })
}
