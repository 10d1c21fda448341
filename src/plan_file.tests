import unicode
import ./samples { box }

const sample = """
  \{"building": [\{"floor": -250, "ceiling": 300, "outline": [[0,0], [9,0], [9,8], [0,8]]}],
   "units": [
    \{"name": "Flat", "kind": "apartment", "parts": [
      \{"floor": 0, "ceiling": 250, "outline": [[0,0], [4,0], [4,8], [0,8]]},
      \{"floor": 50, "ceiling": 299, "outline": [[4,0], [7,0], [7,8], [4,8]]}]},
    \{"name": "Store", "kind": "cellar", "parts": [
      \{"floor": -200, "ceiling": 0, "outline": [[1,1], [2,1], [2,2], [1,2]]}]}]}
  """

// Returns why the sample is refused after one change.
fn refusal(from: Str, to: Str) -> Text {
  _ = read(sample.replace(from, to)) catch e { return e.message }
  "accepted"
}

test "a plan with a split level is read" {
  split_level: List<Box> = [box(0, 4, 0, 8, 0, 250), box(4, 7, 0, 8, 50, 299)]
  expect read(sample) == Plan {
    building: [box(0, 9, 0, 8, -250, 300)],
    units: [
      Unit { name: "Flat", kind: :apartment, boxes: split_level },
      Unit { name: "Store", kind: :cellar, boxes: [box(1, 2, 1, 2, -200, 0)] },
    ],
  }
}

test "a mistake in a drawing is named with its unit and part" {
  expect refusal("299", each("50", "49"))
    == `unit "Flat", part 2: the ceiling isn't above the floor`
  expect refusal("[9,8]", "[8,8]")
    == "the building, part 1: the side from [9, 0] to [8, 8] is slanted"
  expect refusal("[2,1], [2,2], ", "") == `unit "Store", part 1: the outline encloses no area`
}

test "a mistake in the JSON is named with its line" {
  expect refusal("299", "299.5") == `line 5: "units[0].parts[1].ceiling": must be a whole number`
  expect refusal("299", "1000000000001")
    == `line 5: "units[0].parts[1].ceiling": must be -1000000000000 to 1000000000000`
  expect refusal("cellar", "garage")
    == `line 6: "units[1].kind": must be apartment, cellar or common`
  expect refusal(`"floor": 50`, `"floor": 50, "holes": []`)
    == `"units[0].parts[1]": line 5: the name at column 19 isn't allowed here`
  expect refusal(`"floor": 50`, `"floor": 50, "floor": 60`)
    == `line 5: "units[0].parts[1].floor": appears twice`
  expect refusal("[7,8]", "[7,8,9]")
    == `line 5: "units[0].parts[1].outline[2][2]": has the wrong number of items`
  expect read(`{"building": [], "units": []}`) fails Invalid {
    message: `line 1: "building": needs at least one part`,
  }
}

test "a tiny fraction or an exponent is named with its line and field" {
  expect refusal("300", "300.00000000000000001")
    == `line 1: "building[0].ceiling": must be a whole number`
  expect refusal("[0,0], [4,0]", "[0,0], [4.0e2,0]")
    == `line 4: "units[0].parts[0].outline[1][0]": can't have an exponent`
}

test "names are tidied, and have to be visible and distinct" {
  expect read(sample.replace("Store", ` Ca\u200bfe\u0301\u00a0 2`)).units[1].name == "Café 2"
  expect refusal("Store", " flat") == `unit "flat": an earlier unit has the same name`
  expect refusal("Store", " ") == "unit 2: the name is blank"
  expect refusal("Store", `a\u001b[2J`) == "unit 2: the name has a control character"
}

const direction_codes: List<Text> = [
  "061C", "200E", "200F", "202A", "202B", "202C", "202D", "202E", "2066", "2067", "2068", "2069",
]

test "a text-direction character is refused anywhere in a name, before any other complaint" {
  code = each(direction_codes)
  escape = "\\u{code}"
  written = each(escape, escape.lower_ascii(), json.decode<Text>("\"{escape}\""))

  // It stands at the *. The last four names are also blank, taken, unsafe, or have a second one.
  name = each("*Store", "St*ore", "Store *", "*", "Flat*", `\u001b*`, `*1\u202c`)
  expect refusal("Store", name.replace("*", written))
    == "unit 2: the name has a text-direction character (U+{code})"
}

test "every other invisible character is dropped from a name" {
  for code in 0..=0x10FFFF {
    char = Char.of(u32(code)) else continue
    if unicode.is_default_ignorable(char) and not direction_codes.has(code.hex(4).upper_ascii()) {
      expect read(sample.replace("Store", "St{char}ore")).units[1].name == "Store"
    }
  }
}

test "Hebrew and Arabic names are accepted" {
  name = each("דירה 12", "شقة 21")
  expect read(sample.replace("Store", name)).units[1].name == name
}

test "a damaged plan is read or refused, and never panics" (position: u16, new_byte: u8?) {
  var bytes = copy sample.bytes
  index = Int(position) % bytes.size
  if new_byte is some(byte) { bytes[index] = byte } else { bytes.truncate(index) }
  _ = read(bytes.utf8_lossy()) catch e {
    expect not e.message.is_empty()
    return
  }
}
