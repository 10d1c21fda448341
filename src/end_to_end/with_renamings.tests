// What `--renamed` does to `compare`.
import server/scenarios { CommandResult }
import ../samples { box }
import ./commands { Revision, as_options, compare_with, no_transfers, with_plans }
import ./plans { in_a_row, plan_json, room, unit_json }

const three_flats = in_a_row(["Flat 1", "Flat 2", "Flat 3"])
const with_apt_3 = in_a_row(["Flat 1", "Flat 2", "Apt 3"])

// The result of a comparison that finds nothing but these changes of name.
fn only_renamed(lines: [Str]) -> CommandResult {
  CommandResult {
    exit_code: 1,
    stdout: "{no_transfers}\nChanges of name\n{lines.map(line => "  {line}\n").join("")}",
  }
}

test "a change of name gives a full report and ends with 1, though nothing else differs"
    with scenarios {
  with_plans(() => {
    expect compare_with("--renamed 'Flat 3=Apt 3'", three_flats, with_apt_3)
      == only_renamed([`"Apt 3": formerly "Flat 3"`])
  })
}

test "a wall that moves between renamed flats is the only transfer" with scenarios {
  with_plans(() => {
    after = plan_json(room(0, 1200), [
      unit_json("West", room(850, 1200)),
      unit_json("Middle", room(400, 850)),
      unit_json("Flat 1", room(0, 400)),
    ])
    expect compare_with("--renamed 'Flat 2=Middle' --renamed 'Flat 3=West'", three_flats, after)
      == CommandResult {
        exit_code: 1,
        stdout: """
          Transfers
            Transfer 1, from "West" to "Middle": 7.500000 m³
              x 800 to 850, y 0 to 500, z 0 to 300

          Units that gain or lose space (m³)
            Unit       Before    Gained      Lost      After
            Middle  60.000000  7.500000  0.000000  67.500000
            West    60.000000  0.000000  7.500000  52.500000

          Affected neighbors (m²)
            None

          Changes of name
            "West": formerly "Flat 3"
            "Middle": formerly "Flat 2"

          """,
      }
  })
}

test "two flats move up by one, whichever renaming comes first" with scenarios {
  with_plans(() => {
    (one, other) = ("--renamed 'Flat 1=Flat 2'", "--renamed 'Flat 2=Flat 3'")
    before = in_a_row(["Flat 1", "Flat 2"], widths: [400, 800])
    after = in_a_row(["Flat 2", "Flat 3"], widths: [400, 800])
    expect compare_with(each("{one} {other}", "{other} {one}"), before, after)
      == only_renamed([`"Flat 2": formerly "Flat 1"`, `"Flat 3": formerly "Flat 2"`])
  })
}

test "a flat and a cellar swap names, and keep their kinds" with scenarios {
  with_plans(() => {
    before = in_a_row(["A", "B"], widths: [400, 600], kinds: ["apartment", "cellar"])
    after = in_a_row(["B", "A"], widths: [400, 600], kinds: ["apartment", "cellar"])
    expect compare_with("--renamed A=B --renamed B=A", before, after)
      == only_renamed([`"B": formerly "A"`, `"A": formerly "B"`])
  })
}

test "the names in a renaming are tidied, and a new unit may take the old one" with scenarios {
  with_plans(() => {
    options = "--renamed ' Flat  1 = Cafe\u{301}' --renamed 'Flat 2=East'"
    before = in_a_row(["Flat 1", "Flat 2"], widths: [800, 400])
    after = in_a_row(["Flat 1", `Caf\u00e9`, "East"], widths: [300, 500, 400])
    expect compare_with(options, before, after) == CommandResult {
      exit_code: 1,
      stdout: """
        Transfers
          Transfer 1, from "Café" to "Flat 1": 45.000000 m³
            x 0 to 300, y 0 to 500, z 0 to 300

        Units that gain or lose space (m³)
          Unit        Before     Gained       Lost      After
          Café    120.000000   0.000000  45.000000  75.000000
          Flat 1    0.000000  45.000000   0.000000  45.000000

        Affected neighbors (m²)
          None

        New and abolished units
          "Flat 1": new (apartment)

        Changes of name
          "Café": formerly "Flat 1"
          "East": formerly "Flat 2"

        """,
    }
  })
}

test "a unit has its new name across a wall, and in a change of kind" with scenarios {
  with_plans(() => {
    building = [box(0, 1080, 0, 660, 0, 590)]
    loft = [box(30, 1050, 30, 630, 310, 560)]
    first = unit_json("Flat 1", [box(30, 430, 30, 630, 30, 280)])
    before = [
      first,
      unit_json("Flat 2", [box(450, 1050, 30, 630, 30, 280)]),
      unit_json("Loft", loft, "common"),
    ]
    after = [
      first,
      unit_json("Flat 2", [box(450, 950, 30, 630, 30, 280)]),
      unit_json("Flat 3", loft),
    ]
    options = "--walls 30 --renamed 'Loft=Flat 3'"
    expect compare_with(options, plan_json(building, before), plan_json(building, after))
      == CommandResult {
        exit_code: 1,
        stdout: """
          Transfers
            Transfer 1, from "Flat 2" to nobody: 15.000000 m³
              x 950 to 1050, y 30 to 630, z 30 to 280

          Units that gain or lose space (m³)
            Unit       Before    Gained       Lost      After
            Flat 2  90.000000  0.000000  15.000000  75.000000

          Affected neighbors (m²)
            None

          Affected across walls up to 30 cm (m²)
            Unit    Transfer    Wall   Floor  Ceiling
            Flat 3         1  0.0000  6.0000   0.0000

          Changes of kind
            "Flat 3": from common to apartment

          Changes of name
            "Flat 3": formerly "Loft"

          """,
      }
  })
}

test "a renamed unit is neither new nor abolished" with scenarios {
  with_plans(() => {
    before = in_a_row(["Flat 1", "Laundry"], kinds: ["apartment", "common"])
    after = in_a_row(["Flat 1", "Flat 2"])
    expect compare_with("--renamed 'Laundry=Flat 2'", before, after) == CommandResult {
      exit_code: 1,
      stdout: """
        {no_transfers}
        Changes of kind
          "Flat 2": from common to apartment

        Changes of name
          "Flat 2": formerly "Laundry"

        """,
    }
  })
}

test "an old name may begin with a dash, and a new one may have an = or a quote" with scenarios {
  with_plans(() => {
    before = in_a_row(["Flat 1", "Flat 2", "-A"])
    after = in_a_row(["Flat 1", "Flat 2", `B=\"C\"`])
    expect compare_with(`--renamed '-A=B="C"'`, before, after)
      == only_renamed([`"B=\"C\"": formerly "-A"`])
  })
}

test "compare --renamed prints what generated edits do to each cell" (
  revision: Revision,
  has_walls: Bool,
) with scenarios {
  revision.expect_compared(has_walls: has_walls, has_renamings: true)
}

test "a renaming that can't be applied ends with 2, and prints no report" with scenarios {
  with_plans(() => {
    split = in_a_row(["Flat 1", "Flat 2", "Apt 3", "Apt 4"], widths: [400, 400, 200, 200])
    (options, after, message) = each(
      ("'Flat 9=Apt 3'", with_apt_3, `"Flat 9" isn't in the earlier plan`),
      ("'Flat 3=apt 3'", with_apt_3, `"apt 3" isn't in the later plan`),
      ("'Flat 3=Apt 3' --renamed 'Flat 3=Apt 4'", split, `"Flat 3" is given twice as an old name`),
      ("'Flat 3'", three_flats, `"Flat 3" has no = between the old name and the new`),
      ("'Flat 3=Flat 3'", three_flats, `"Flat 3" is both the old name and the new`),
      (
        "'Flat 3=Flat 2'",
        in_a_row(["Flat 1", "Flat 2"], widths: [400, 800]),
        `"Flat 2" is taken: the earlier plan has a unit "Flat 2", which isn't renamed`,
      ),
    )
    expect compare_with("--renamed {options}", three_flats, after)
      == CommandResult { exit_code: 2, stderr: "register: --renamed: {message}\n" }
  })
}

test "a flat can't take the name of the cellar that it takes in" with scenarios {
  with_plans(() => {
    before = in_a_row(["A", "B"], widths: [400, 600], kinds: ["apartment", "cellar"])
    message = `"B" is taken: the earlier plan has a unit "B", which isn't renamed`
    expect compare_with("--renamed A=B", before, in_a_row(["B"], widths: [1000]))
      == CommandResult { exit_code: 2, stderr: "register: --renamed: {message}\n" }
  })
}

test "any two renamings are refused, or give the report on an earlier plan with the new names"
    with scenarios {
  earlier: List<Text> = ["A", "B", "C"]
  later: List<Text> = ["B", "a", "D"]
  after = in_a_row(later, widths: [500, 300, 400])
  pairs = ["A", "B", "C", "D"].flat_map(was => ["A", "a", "B", "D"].map(now => ("{was}", "{now}")))
  with_plans(() => {
    for one in pairs {
      for other in pairs {
        renamings = [one, other]
        compared = compare_with(as_options(renamings), in_a_row(earlier), after)
        names = earlier.map(name => renamings.first_where(((was, _)) => was == name)?.1 else name)
        as_if = compare_with("", in_a_row(names), after)
        fits = one.0 != other.0
          and renamings.all(((was, now)) => was != now and earlier.has(was) and later.has(now))
        if fits and as_if.exit_code != 2 {
          expect compared.exit_code == 1
          expect compared.stdout.starts_with("{as_if.stdout}\nChanges of name\n")
        } else {
          expect compared.exit_code == 2 and compared.stdout.is_empty()
        }
      }
    }
  })
}
