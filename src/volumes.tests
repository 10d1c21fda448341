import ./inspection
import ./model { Sketch }
import ./plan { Unit }
import ./samples { Spot, small_spots }
import ./space
import ./thickness { Thickness }

fn status_at(sketch: Sketch, spot: Spot) -> Status? {
  count = sketch.claimants(spot).size
  if not sketch.is_inside(spot) {
    return if count > 0 { :outside } else { none }
  }

  if count == 0 { :unassigned } else if count == 1 { :singly_claimed } else { :disputed }
}

test "volumes are counts of spots" (sketch: Sketch) {
  register = Register(sketch.plan())
  statuses = small_spots().filter_map(spot => status_at(sketch, spot))
  expect of_building(Inspection(register, none)) == Volumes {
    singly_claimed: statuses.count(status => status == :singly_claimed),
    disputed: statuses.count(status => status == :disputed),
    unassigned: statuses.count(status => status == :unassigned),
    walls: 0,
    pockets: statuses.count(status => status == :unassigned),
    outside: statuses.count(status => status == :outside),
    building: small_spots().count(spot => sketch.is_inside(spot)),
  }

  var expected = Map<(Text, Status), i128>()
  for spot in small_spots() {
    status = status_at(sketch, spot) else continue
    for name in sketch.claimants(spot) { expected.get_or_insert((name, status), 0) += 1 }
  }

  expect of_units(register) == expected
}

test "one cubic centimeter isn't lost in the largest building" {
  thickest: Thickness? = each(none, 200)
  speck = Unit { name: "speck", kind: :cellar, boxes: [samples.box_at((0, 0, 0))] }
  register = Register(Plan { building: [space.everywhere()], units: [speck] })
  volumes = of_building(Inspection(register, thickest))
  expect volumes.singly_claimed == 1
  expect "{volumes.unassigned}" == "7" + "9".repeat(36)
  expect volumes.pockets == volumes.unassigned and volumes.walls == 0
}
