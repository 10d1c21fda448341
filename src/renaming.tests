import ./plan { Unit }
import ./samples { box }

test "a value is split at its first =, and its names are tidied" {
  expect read("A=B=C") == Renaming { before: "A", after: "B=C" }
  expect read(" Flat \u{A0}1 = Ca\u{200B}fe\u{301}") == Renaming { before: "Flat 1", after: "Café" }
}

test "a value needs two different names that a plan could have" {
  (value, message) = each(
    ("Flat 1", `"Flat 1" has no = between the old name and the new`),
    ("", `"" has no = between the old name and the new`),
    (" =B", `" =B": the old name is blank`),
    ("Flat  1= Flat 1", `"Flat 1" is both the old name and the new`),
    ("A=", `"A=": the new name is blank`),
    ("A=B\u{1B}", `"A=B\u001b": the new name has a control character`),
    ("A\u{202E}=B", "\"A\u{202E}=B\": the old name has a text-direction character (U+202E)"),
    ("A=\u{200F}", "\"A=\u{200F}\": the new name has a text-direction character (U+200F)"),
  )
  expect read(value) fails Invalid { message }
}

// A row of units with these names.
fn row(names: Str) -> Plan {
  var units = List<Unit>()
  for at, name in names.words().list() {
    units.push(Unit { name, kind: :apartment, boxes: [box(at, at + 1, 0, 1, 0, 1)] })
  }

  Plan { building: [box(0, 9, 0, 1, 0, 1)], units }
}

fn renamed(values: Str, before: Str, after: Str) -> Plan {
  apply(values.words().map(value => read(value)), row(before), row(after))
}

test "renamings apply at once, and each unit keeps its place and its space" {
  expect renamed(each("A=B B=C", "B=C A=B"), "A B D", "D C B A") == row("B C D")
  expect renamed("A=B B=A", "A B", "A B") == row("B A")
  expect renamed("a=A", "a B", "A B") == row("A B")
  expect renamed("A=b B=C", "A B", "b C") == row("b C")
  expect renamed("", "A B", "C") == row("A B")
}

test "a renaming that doesn't fit the plans is refused, with the name at fault" {
  (values, message) = each(
    ("a=X", `"a" isn't in the earlier plan`),
    ("A=X X=Y", `"X" isn't in the earlier plan`),
    ("A=x", `"x" isn't in the later plan`),
    ("A=X A=Y", `"A" is given twice as an old name`),
    ("A=X A=X", `"A" is given twice as an old name`),
    ("A=X B=X", `"X" is given twice as a new name`),
    ("A=B", `"B" is taken: the earlier plan has a unit "B", which isn't renamed`),
    ("A=B B=c", `"c" is taken: the earlier plan has a unit "C", which isn't renamed`),
  )
  expect renamed(values, "A B C", "B c X Y") fails Invalid { message }
}
