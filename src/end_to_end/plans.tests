// The plan files that the end-to-end tests start from, and ways to write others.
import ../samples { box }
import ../space { Box }

pub const draft: Str = embed "../../examples/draft.json"
pub const amended: Str = embed "../../examples/amended.json"

pub fn plan_json(building: [Box], units: [Text]) -> Text {
  "\{\"building\": {parts_json(building)}, \"units\": [{units.join(", ")}]}"
}

// The name goes into the JSON as it is, so it may have escapes.
pub fn unit_json(name: Str, boxes: [Box], kind: Str = "apartment") -> Text {
  "\{\"name\": \"{name}\", \"kind\": \"{kind}\", \"parts\": {parts_json(boxes)}}"
}

fn parts_json(boxes: [Box]) -> Text {
  parts = boxes.map((Box { x, y, z }) => {
    corners = [(x.low, y.low), (x.high, y.low), (x.high, y.high), (x.low, y.high)]
    outline = corners.map(corner => "[{corner.0}, {corner.1}]").join(", ")
    "\{\"floor\": {z.low}, \"ceiling\": {z.high}, \"outline\": [{outline}]}"
  })

  "[{parts.join(", ")}]"
}

// A room that's 5 m deep and 3 m high.
pub fn room(left: Int, right: Int) -> List<Box> { [box(left, right, 0, 500, 0, 300)] }

// Units that stand side by side and fill their building. Each is an apartment that's 4 m wide,
// unless it's given another width or kind.
pub fn in_a_row(names: [Text], widths: [Int] = [], kinds: [Text] = []) -> Text {
  var units = List<Text>(), left = 0
  for at, name in names {
    right = left + (widths.get(at) else 400)
    units.push(unit_json(name, room(left, right), kinds.get(at) else "apartment"))
    left = right
  }

  plan_json(room(0, left), units)
}
