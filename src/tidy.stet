// Redraws a space with few boxes, for people to read.
import ./space { Box, Cube, Span, takes_in }
import ./sweep { present_at }

// Returns boxes that don't overlap and that fill the same space, lowest first. They depend only on
// that space, and not on how it was drawn.
pub fn redraw(boxes: [Box]) -> List<Box> {
  claim every cube: Cube {
    result.count(box => box.has(cube)) == Int(takes_in(boxes, cube))
  }

  prisms = boxes.map(box => Prism { base: Rectangle { x: box.x, y: box.y }, z: box.z })
  slabs = sweep.extrude(prisms)
  prove every cube: Cube {
    slabs.count(slab => slab.0.has(cube) and slab.1.has(cube.z)) == Int(takes_in(boxes, cube))
  } by {
    if space.everywhere().has(cube) {
      section = sweep.parts_of(present_at(prisms, cube.z))
      prove section.count(rectangle => rectangle.has(cube)) == Int(takes_in(boxes, cube))
      sweep.strips_match_parts(slabs, cube.z, section, rectangle => rectangle.has(cube))
    }
  }

  redrawn = slabs.map(((base, z)) => Box { x: base.x, y: base.y, z })
  prove every cube: Cube {
    redrawn.count(box => box.has(cube))
      == slabs.count(slab => slab.0.has(cube) and slab.1.has(cube.z))
  }

  redrawn.sorted_by(box => box.position())
}

data Prism { base: Rectangle, z: Span }

Prism is sweep.Swept {
  fn span(self) -> Span { @z }
  fn section(present: [Prism]) -> List<Rectangle> {
    joined_along_y(present.map(prism => prism.base))
  }
}

data Rectangle { x: Span, y: Span }

Rectangle is sweep.Swept {
  fn span(self) -> Span { @y }
  fn section(present: [Rectangle]) -> List<Span> { joined_along_x(present) }
}

spec fn Rectangle.has(self, cube: Cube) -> Bool { @x.has(cube.x) and @y.has(cube.y) }

fn joined_along_y(bases: [Rectangle]) -> List<Rectangle> {
  claim every cube: Cube {
    result.count(rectangle => rectangle.has(cube)) == Int(any base in bases { base.has(cube) })
  }

  strips = sweep.extrude(bases)
  prove every cube: Cube {
    strips.count(strip => strip.0.has(cube.x) and strip.1.has(cube.y))
      == Int(any base in bases { base.has(cube) })
  } by {
    if space.everywhere().y.has(cube.y) and space.everywhere().x.has(cube.x) {
      runs = sweep.parts_of(present_at(bases, cube.y))
      prove runs.count(run => run.has(cube.x)) == Int(any base in bases { base.has(cube) })
      sweep.strips_match_parts(strips, cube.y, runs, run => run.has(cube.x))
    }
  }

  strips.map(((x, y)) => Rectangle { x, y })
}

fn joined_along_x(row: [Rectangle]) -> List<Span> {
  claim every x: Int {
    result.count(run => run.has(x)) == Int(any rectangle in row { rectangle.x.has(x) })
  }

  spans = row.map(rectangle => rectangle.x).sorted_by(span => span.low)
  var runs = List<Span>()
  for at, span in spans {
    invariant every i in 0..runs.size - 1 { runs[i].high < runs[runs.size - 1].low }
    invariant every run in runs {
      every i in at..spans.size { run.low <= spans[i].low }
    }

    invariant every x: Int {
      runs.count(run => run.has(x)) == Int(any i in 0..at { spans[i].has(x) })
    }

    if edit runs.last() is some(run) and span.low <= run.high {
      run = Span { ..run, high: max(run.high, span.high) }
    } else {
      runs.push(span)
    }
  }

  runs
}
