test "a value is split at its first =, and its names are tidied" {
  expect read("A=B=C") == Renaming { before: "A", after: "B=C" }
  expect read(" Flat \u{A0}1 = Ca\u{200B}fe\u{301}") == Renaming { before: "Flat 1", after: "Café" }
}

test "a value needs two different names that a plan could have" {
  (value, message) = each(
    ("Flat 1", `"Flat 1" has no = between the old name and the new`),
    ("", `"" has no = between the old name and the new`),
    (" =B", `" =B": the old name is blank`),
    ("Flat  1= Flat 1", `"Flat 1" is both the old name and the new`),
    ("A=", `"A=": the new name is blank`),
    ("A=B\u{1B}", `"A=B\u001b": the new name has a control character`),
    ("A\u{202E}=B", "\"A\u{202E}=B\": the old name has a text-direction character (U+202E)"),
    ("A=\u{200F}", "\"A=\u{200F}\": the new name has a text-direction character (U+200F)"),
  )
  expect read(value) fails Invalid { message }
}
