// How amounts, boxes and owners are written in every report. Nothing is rounded.
import json
import ./plan { Holding }
import ./space { Box, Span }

pub fn cubic_meters(cubic_centimeters: i128) -> Text { with_places(cubic_centimeters, 6) }

fn with_places(amount: i128, places: Size) -> Text {
  require amount >= 0

  digits = "{amount}".pad_start(places + 1, '0')
  "{digits[..digits.size - places]}.{digits[digits.size - places..]}"
}

expect cubic_meters(0) == "0.000000"
expect cubic_meters(1) == "0.000001"
expect cubic_meters(120_500_000) == "120.500000"

pub fn extent(box: Box) -> Text { "x {range(box.x)}, y {range(box.y)}, z {range(box.z)}" }

pub fn range(span: Span) -> Text { "{span.low} to {span.high}" }

// Names are in quotes, so that a unit can't pass for two units, or for nobody.
pub fn name(unit: Str) -> Text { json.quote(unit) }

pub fn holder(holding: Holding) -> Text {
  who = if holding.claimants.is_empty() {
    "nobody"
  } else {
    holding.names().map(unit => name(unit)).join(" and ")
  }

  if holding.is_inside { who } else { "{who} (outside the building)" }
}
