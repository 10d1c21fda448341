// A slow, obvious model of SPEC.md, which looks at one cubic centimeter at a time.
import ./neighbors { Border }
import ./plan { Holding, Plan }
import ./samples { SmallBox, Spot, around, holds, plan_of }

pub type Who = a | b | c | d

// A generated plan. Its units may overlap themselves and each other, and leave the building.
pub data Sketch { building: List<SmallBox>, claims: List<(Who, SmallBox)> }

pub fn Sketch.plan(self) -> Plan {
  plan_of(
    @claims.map(((who, small)) => (who.name, small.box())),
    @building.map(small => small.box()),
  )
}

pub fn Sketch.is_inside(self, spot: Spot) -> Bool {
  @building.any(small => holds(small.box(), spot))
}

pub fn Sketch.gives(self, who: Who, spot: Spot) -> Bool {
  @claims.any(((owner, small)) => owner == who and holds(small.box(), spot))
}

pub fn Sketch.is_unassigned(self, spot: Spot) -> Bool {
  @is_inside(spot) and @claimants(spot).is_empty()
}

// Where a line from a claimed spot crosses a wall, its first spot in that wall and the one beyond.
pub fn Sketch.across_walls(self, spot: Spot, thickest: Int) -> List<(Spot, Spot)> {
  if @claimants(spot).is_empty() { return [] }
  around(spot).filter_map(first => {
    var at = first, crossed = 0
    while @is_unassigned(at) {
      at = (at.0 + first.0 - spot.0, at.1 + first.1 - spot.1, at.2 + first.2 - spot.2)
      crossed += 1
    }

    if 1 <= crossed <= thickest and not @claimants(at).is_empty() { (first, at) } else { none }
  })
}

// The thicknesses that a sketch has room for.
pub type Thin = Int where 1 <= it <= 3

// A building that's `filled_out` takes in every small spot, so that more units face each other.
pub type Shell = as_drawn | filled_out

pub fn Sketch.within(self, shell: Shell) -> Sketch {
  if shell == :as_drawn { return self }

  var building = List<SmallBox>()
  for x in [-2, 1] {
    for y in [-2, 1] {
      for z in [-2, 1] {
        building.push(SmallBox { x, y, z, width: 3, depth: 3, height: 3 })
      }
    }
  }

  Sketch { ..self, building }
}

// In alphabetical order.
pub fn Sketch.claimants(self, spot: Spot) -> List<Text> {
  Who.all.filter(who => @gives(who, spot)).map(who => "{who.name}")
}

// Adds the square centimeter between a unit's spot and one that's next to it.
pub fn add_face(edit border: Border, own: Spot, beyond: Spot) {
  if beyond.2 == own.2 { border.wall += 1 }
  if beyond.2 < own.2 { border.floor += 1 }
  if beyond.2 > own.2 { border.ceiling += 1 }
}

pub fn Sketch.holding(self, spot: Spot) -> Holding {
  Holding { is_inside: @is_inside(spot), claimants: Set.of(@claimants(spot)) }
}
