// How amounts, boxes and owners are written in every report. Nothing is rounded.
import json
import unicode
import ./neighbors { Border }
import ./plan { Holding }
import ./space { Box, Span }

pub fn cubic_meters(cubic_centimeters: i128) -> Text { with_places(cubic_centimeters, 6) }

fn square_meters(square_centimeters: i128) -> Text { with_places(square_centimeters, 4) }

fn with_places(amount: i128, places: Size) -> Text {
  require amount >= 0

  digits = "{amount}".pad_start(places + 1, '0')
  "{digits[..digits.size - places]}.{digits[digits.size - places..]}"
}

expect cubic_meters(0) == "0.000000"
expect cubic_meters(1) == "0.000001"
expect cubic_meters(120_500_000) == "120.500000"
expect square_meters(120_500) == "12.0500"

pub fn areas(border: Border) -> List<Text> {
  [square_meters(border.wall), square_meters(border.floor), square_meters(border.ceiling)]
}

fn extent(box: Box) -> Text { "x {range(box.x)}, y {range(box.y)}, z {range(box.z)}" }

pub fn range(span: Span) -> Text { "{span.low} to {span.high}" }

// Names are in quotes, so that a unit can't pass for two units, or for nobody.
pub fn name(unit: Str) -> Text { json.quote(unit) }

pub fn names(units: [Text]) -> Text {
  last = units.last() else return "nobody"
  others = units[..units.size - 1].map(unit => name(unit)).join(", ")
  if units.size == 1 { name(last) } else { "{others} and {name(last)}" }
}

expect names(["a", "b", `c" and "d`]) == `"a", "b" and "c\" and \"d"`

pub fn holder(holding: Holding) -> Text {
  who = names(holding.names())
  if holding.is_inside { who } else { "{who} (outside the building)" }
}

// A heading with its body indented below it.
pub fn section(heading: Str, body: Str) -> Text {
  claim result.starts_with(heading)

  lines = if body.is_empty() { "None".lines() } else { body.lines() }
  "{heading}\n{lines.map(line => "  {line}\n").join("")}"
}

// Has no header if it has no rows, so that its section says "None".
pub fn columns(header: List<Text>, rows: [List<Text>], alignments: [unicode.Align]) -> Text {
  if rows.is_empty() { "" } else { unicode.format_table([header] + rows, alignments) }
}

// A line that names some space and gives its volume, and then a line for each of its boxes.
pub fn finding(title: Str, boxes: [Box]) -> Text {
  heading = "{title}: {cubic_meters(boxes.sum(box => box.volume()))} m³"
  section(heading, boxes.map(box => extent(box)).join("\n"))
}
