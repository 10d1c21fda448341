// Returns the value of some JSON, or why it's refused.
fn reading(source: Str) -> Text {
  number = json.decode_strict<Number>(source) catch e { return "{e.reason}" }
  "{number.value}"
}

test "zeros after a point change nothing" {
  expect reading("300.0") == "300"
  expect reading("-250.000") == "-250"
  expect reading(each("-0.0", "0.0", "-0")) == "0"
}

test "any coordinate is read exactly, and no fraction is small enough to be dropped" (
  value: Coordinate,
  places: u8,
) {
  zeros = "0".repeat(places)
  expect reading("{value}.{zeros}0") == "{value}"
  expect reading("{value}.{zeros}1{zeros}") == "must be a whole number"
  expect reading(json.encode(Number { value })) == "{value}"
}

test "the range is the same with a point" {
  (sign, point) = (each("", "-"), each("", ".0", ".000000000000000000000000"))
  expect reading("{sign}1000000000000{point}") == "{sign}1000000000000"
  expect reading("{sign}1000000000001{point}") == "must be -1000000000000 to 1000000000000"
  expect reading("{sign}18446744073709551916{point}") == "is out of range"  // 2⁶⁴ + 300
}

test "an exponent is refused, even if the number is whole" {
  expect reading(each("3e2", "3E2", "3.0e2", "300.0e0", "300.0E+0", "3000e-1", "0e0"))
    == "can't have an exponent"
}

test "what isn't a JSON number is refused" {
  expect reading("null") == "is null"
  expect reading(each(`"300"`, `"300.0"`, "true", "[300.0]", `{}`)) == "must be a whole number"
  expect reading(each("300.", ".0", "-.0", "+300.0", "0300.0", "300.0.0", "NaN"))
    .starts_with("must be JSON")
}
