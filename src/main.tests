// These tests run the real main on a simulated machine.
import random
import server/scenarios { CommandResult, run_command, start_command, write_file }
import ./samples { box }
import ./end_to_end/commands { Revision, as_options, compare_with, no_transfers, with_plans }
import ./end_to_end/grid { Care, Drawing, Grid, Scale }
import ./end_to_end/plans { amended, draft, in_a_row, plan_json, room, unit_json }
import ./end_to_end/printed

const inner_faces: Str = embed "../examples/inner_faces.json"
const inner_faces_check: Str = embed "../examples/inner_faces.check.txt"

test "a plan that can't be used ends the command with 2" with scenarios {
  with_plans(() => {
    expect run_command("boxes x")
      == CommandResult { exit_code: 2, stderr: "register: x: no such file or folder\n" }

    write_file("bad", draft.replace("[620,800]", "[600,800]"))
    message =
      `register: bad: unit "Flat 1", part 1: the side from [620, 300] to [600, 800] is slanted`
    expect run_command("boxes bad") == CommandResult { exit_code: 2, stderr: "{message}\n" }
    expect run_command("boxes").exit_code == 2
  })
}

test "a reader that goes away ends the command with 141" with scenarios {
  with_plans(() => {
    process = start_command("boxes draft")
    process.close_output()
    expect process.wait_for_exit(1m) == 141
  })
}

test "a thickness that isn't a whole number from 1 to 200 ends the command with 2" with scenarios {
  with_plans(() => {
    command = each("check amended", "boxes amended", "compare amended amended")
    for value in ["0", "201", "-30", "30.5", "thin", "99999999999999999999"] {
      refused = run_command("{command} --walls {value}")
      expect refused.exit_code == 2 and refused.stdout.is_empty()
      expect refused.stderr.starts_with("register: --walls")
    }

    for value in [1, 200] {
      expect run_command("{command} --walls {value}").exit_code == 0
    }
  })
}

const shell = box(0, 1080, 0, 660, 0, 600)

// Two stories of two flats, drawn to their inner faces. The lower story's wall begins at `wall`.
fn four_flats(wall: Int) -> List<Text> {
  [
    unit_json("Flat 1", [box(30, wall, 30, 630, 30, 280)]),
    unit_json("Flat 2", [box(wall + 20, 1050, 30, 630, 30, 280)]),
    unit_json("Flat 3", [box(30, 430, 30, 630, 305, 570)]),
    unit_json("Flat 4", [box(450, 1050, 30, 630, 305, 570)]),
  ]
}

test "check --walls passes flats that are drawn to their inner faces" with scenarios {
  with_plans(() => {
    write_file("plan", plan_json([shell], four_flats(430)))
    expect run_command("check plan").exit_code == 1
    expect run_command("check --walls 30 plan") == CommandResult {
      stdout: """
        Volumes (m³)
          Singly claimed  309.000000
          Disputed          0.000000
          Unassigned      118.680000
          Building        427.680000

        Unassigned space (m³)
          Walls up to 30 cm  118.680000
          Pockets              0.000000

        Units (m³)
          Unit    Kind       Singly claimed  Disputed   Outside
          Flat 1  apartment       60.000000  0.000000  0.000000
          Flat 2  apartment       90.000000  0.000000  0.000000
          Flat 3  apartment       63.600000  0.000000  0.000000
          Flat 4  apartment       95.400000  0.000000  0.000000

        Double claims
          None

        Unassigned pockets
          None

        Claims outside the building
          None

        Shared walls and floors (m²)
          None

        Facing across walls up to 30 cm (m²)
          Unit    Faces      Wall    Floor  Ceiling  Thinnest (cm)
          Flat 1  Flat 2  15.0000   0.0000   0.0000             20
          Flat 1  Flat 3   0.0000   0.0000  24.0000             25
          Flat 2  Flat 1  15.0000   0.0000   0.0000             20
          Flat 2  Flat 4   0.0000   0.0000  36.0000             25
          Flat 3  Flat 1   0.0000  24.0000   0.0000             25
          Flat 3  Flat 4  15.9000   0.0000   0.0000             20
          Flat 4  Flat 2   0.0000  36.0000   0.0000             25
          Flat 4  Flat 3  15.9000   0.0000   0.0000             20

        """,
    }
  })
}

test "check --walls finds a forgotten cupboard, with the walls around it" with scenarios {
  with_plans(() => {
    write_file("plan", inner_faces)
    expect run_command("check --walls 30 plan")
      == CommandResult { exit_code: 1, stdout: inner_faces_check }
  })
}

test "with --walls 30, gaps of 1 and 30 cm are wall, and one of 31 cm is a pocket" with scenarios {
  with_plans(() => {
    lefts = [("A", 0), ("B", 330), ("C", 661), ("D", 962)]
    flats = lefts.map(((name, left)) => unit_json(name, room(left, left + 300)))
    write_file("plan", plan_json(room(0, 1262), flats))
    expect run_command("check --walls 30 plan") == CommandResult {
      exit_code: 1,
      stdout: """
        Volumes (m³)
          Singly claimed  180.000000
          Disputed          0.000000
          Unassigned        9.300000
          Building        189.300000

        Unassigned space (m³)
          Walls up to 30 cm  4.650000
          Pockets            4.650000

        Units (m³)
          Unit  Kind       Singly claimed  Disputed   Outside
          A     apartment       45.000000  0.000000  0.000000
          B     apartment       45.000000  0.000000  0.000000
          C     apartment       45.000000  0.000000  0.000000
          D     apartment       45.000000  0.000000  0.000000

        Double claims
          None

        Unassigned pockets
          Pocket 1, next to "B" and "C": 4.650000 m³
            x 630 to 661, y 0 to 500, z 0 to 300

        Claims outside the building
          None

        Shared walls and floors (m²)
          None

        Facing across walls up to 30 cm (m²)
          Unit  Faces     Wall   Floor  Ceiling  Thinnest (cm)
          A     B      15.0000  0.0000   0.0000             30
          B     A      15.0000  0.0000   0.0000             30
          C     D      15.0000  0.0000   0.0000              1
          D     C      15.0000  0.0000   0.0000              1

        """,
    }
  })
}

test "a unit faces each claimant beyond a wall, but not itself, or across air or another unit"
    with scenarios {
  with_plans(() => {
    units = [
      unit_json("A", [
        box(0, 200, 0, 500, 0, 300),
        box(210, 400, 0, 500, 0, 300),
        box(0, 400, 500, 600, 0, 100),
      ]),
      unit_json("B", [box(420, 800, 0, 500, 0, 300), box(420, 800, 500, 600, 0, 100)]),
      unit_json("C", [box(420, 500, 0, 100, 0, 300)], "cellar"),
      unit_json("D", [box(800, 810, 0, 500, 0, 300)], "common"),
      unit_json("E", [box(810, 1000, 0, 500, 0, 300)]),
    ]
    write_file("plan", plan_json([box(0, 1000, 0, 500, 0, 300)], units))
    expect run_command("check --walls 30 plan") == CommandResult {
      exit_code: 1,
      stdout: """
        Volumes (m³)
          Singly claimed  143.100000
          Disputed          2.400000
          Unassigned        4.500000
          Building        150.000000

        Unassigned space (m³)
          Walls up to 30 cm  4.500000
          Pockets            0.000000

        Units (m³)
          Unit  Kind       Singly claimed  Disputed   Outside
          A     apartment       58.500000  0.000000  4.000000
          B     apartment       54.600000  2.400000  3.800000
          C     cellar           0.000000  2.400000  0.000000
          D     common           1.500000  0.000000  0.000000
          E     apartment       28.500000  0.000000  0.000000

        Double claims
          "B" and "C": 2.400000 m³
            x 420 to 500, y 0 to 100, z 0 to 300

        Unassigned pockets
          None

        Claims outside the building
          "A": 4.000000 m³
            x 0 to 400, y 500 to 600, z 0 to 100
          "B": 3.800000 m³
            x 420 to 800, y 500 to 600, z 0 to 100

        Shared walls and floors (m²)
          Unit  Neighbor     Wall   Floor  Ceiling
          B     D         15.0000  0.0000   0.0000
          D     B         15.0000  0.0000   0.0000
          D     E         15.0000  0.0000   0.0000
          E     D         15.0000  0.0000   0.0000

        Facing across walls up to 30 cm (m²)
          Unit  Faces     Wall   Floor  Ceiling  Thinnest (cm)
          A     B      15.0000  0.0000   0.0000             20
          A     C       3.0000  0.0000   0.0000             20
          B     A      15.0000  0.0000   0.0000             20
          C     A       3.0000  0.0000   0.0000             20

        """,
    }
  })
}

test "boxes labels walls, and doesn't join them with a pocket" with scenarios {
  with_plans(() => {
    write_file(
      "plan",
      plan_json(
        [box(0, 1000, 0, 500, 0, 300)],
        [
          unit_json("A", [box(0, 400, 0, 500, 0, 300)]),
          unit_json("B", [box(420, 900, 0, 500, 0, 280)]),
        ],
      ),
    )
    expect run_command("boxes --walls 30 plan") == CommandResult {
      stdout: """
        x (cm)       y (cm)    z (cm)             m³  Claimed by
        0 to 400     0 to 500  0 to 300    60.000000  "A"
        400 to 420   0 to 500  0 to 280     2.800000  nobody (wall)
        420 to 900   0 to 500  0 to 280    67.200000  "B"
        900 to 1000  0 to 500  0 to 300    15.000000  nobody
        400 to 900   0 to 500  280 to 300   5.000000  nobody (wall)

        """,
    }
  })
}

test "compare --walls finds the flat above a wall that moves" with scenarios {
  with_plans(() => {
    write_file("before", plan_json([shell], four_flats(430)))
    write_file("after", plan_json([shell], four_flats(530)))
    expect run_command("compare --walls 30 before after") == CommandResult {
      exit_code: 1,
      stdout: """
        Transfers
          Transfer 1, from nobody to "Flat 1": 3.000000 m³
            x 430 to 450, y 30 to 630, z 30 to 280
          Transfer 2, from "Flat 2" to "Flat 1": 12.000000 m³
            x 450 to 530, y 30 to 630, z 30 to 280
          Transfer 3, from "Flat 2" to nobody: 3.000000 m³
            x 530 to 550, y 30 to 630, z 30 to 280

        Units that gain or lose space (m³)
          Unit       Before     Gained       Lost      After
          Flat 1  60.000000  15.000000   0.000000  75.000000
          Flat 2  90.000000   0.000000  15.000000  75.000000

        Affected neighbors (m²)
          Neighbor  Transfer     Wall   Floor  Ceiling
          Flat 1           3  15.0000  0.0000   0.0000
          Flat 2           1  15.0000  0.0000   0.0000

        Affected across walls up to 30 cm (m²)
          Unit    Transfer    Wall   Floor  Ceiling
          Flat 4         2  0.0000  4.8000   0.0000
          Flat 4         3  0.0000  1.2000   0.0000

        """,
    }
  })
}

test "compare --walls finds no change in a plan that's only redrawn" with scenarios {
  with_plans(() => {
    var flats = four_flats(430)
    write_file("before", plan_json([shell], flats))

    flats[0] = unit_json("Flat 1", [box(30, 45, 30, 630, 30, 280), box(40, 430, 30, 630, 30, 280)])
    halves = [box(0, 440, 0, 660, 0, 600), box(440, 1080, 0, 660, 0, 600)]
    write_file("after", plan_json(halves, flats))
    expect run_command("compare --walls 30 before after")
      == CommandResult { stdout: "No space changes hands.\n" }
  })
}

test "the units affected across walls come before a change of kind, even if there are none"
    with scenarios {
  with_plans(() => {
    write_file("sold", amended.replace("common", "apartment"))
    expect run_command("compare --walls 12 amended sold").stdout.contains("""
      Affected neighbors (m²)
        None

      Affected across walls up to 12 cm (m²)
        None

      Changes of kind
      """)
  })
}

test "with --walls, check and boxes print what a generated plan says of each cell" (
  seed: u64,
  scale: Scale,
  care: Care,
) with scenarios {
  var rng = random.new(seed)
  lines = Grid(edit rng, scale)
  drawing = Drawing(edit rng, care)
  thickest = lines.any_thickness(edit rng)
  redrawn = drawing.redrawn(edit rng)
  with_plans(() => {
    write_file("plan", drawing.json(lines))
    checked = run_command("check --walls {thickest} plan")
    printed.expect_check(checked.stdout, checked.exit_code, lines, drawing, thickest)

    divided = run_command("boxes --walls {thickest} plan")
    expect divided.exit_code == 0
    printed.expect_boxes(divided.stdout, lines, drawing.survey(), thickest)

    write_file("redrawn", redrawn.json(lines))
    expect run_command("boxes --walls {thickest} redrawn") == divided
  })
}

test "compare --walls prints what generated edits do to each cell" (revision: Revision)
    with scenarios {
  revision.expect_compared(has_walls: true)
}

test "--walls changes no claim, neighbor or transfer in generated plans" (
  seed: u64,
  scale: Scale,
  care: Care,
) with scenarios {
  var rng = random.new(seed)
  lines = Grid(edit rng, scale)
  (one, other) = (Drawing(edit rng, care).json(lines), Drawing(edit rng, care).json(lines))
  thickest = lines.any_thickness(edit rng)
  with_plans(() => {
    write_file("one", one)
    write_file("other", other)
    for command in ["check one", "compare one other"] {
      expect printed.apart_from_walls(run_command("{command} --walls {thickest}").stdout)
        == printed.apart_from_walls(run_command(command).stdout)
    }
  })
}

const three_flats = in_a_row(["Flat 1", "Flat 2", "Flat 3"])
const with_apt_3 = in_a_row(["Flat 1", "Flat 2", "Apt 3"])

// The result of a comparison that finds nothing but these changes of name.
fn only_renamed(lines: [Str]) -> CommandResult {
  CommandResult {
    exit_code: 1,
    stdout: "{no_transfers}\nChanges of name\n{lines.map(line => "  {line}\n").join("")}",
  }
}

test "a change of name gives a full report and ends with 1, though nothing else differs"
    with scenarios {
  with_plans(() => {
    expect compare_with("--renamed 'Flat 3=Apt 3'", three_flats, with_apt_3)
      == only_renamed([`"Apt 3": formerly "Flat 3"`])
  })
}

test "a wall that moves between renamed flats is the only transfer" with scenarios {
  with_plans(() => {
    after = plan_json(room(0, 1200), [
      unit_json("West", room(850, 1200)),
      unit_json("Middle", room(400, 850)),
      unit_json("Flat 1", room(0, 400)),
    ])
    expect compare_with("--renamed 'Flat 2=Middle' --renamed 'Flat 3=West'", three_flats, after)
      == CommandResult {
        exit_code: 1,
        stdout: """
          Transfers
            Transfer 1, from "West" to "Middle": 7.500000 m³
              x 800 to 850, y 0 to 500, z 0 to 300

          Units that gain or lose space (m³)
            Unit       Before    Gained      Lost      After
            Middle  60.000000  7.500000  0.000000  67.500000
            West    60.000000  0.000000  7.500000  52.500000

          Affected neighbors (m²)
            None

          Changes of name
            "West": formerly "Flat 3"
            "Middle": formerly "Flat 2"

          """,
      }
  })
}

test "two flats move up by one, whichever renaming comes first" with scenarios {
  with_plans(() => {
    (one, other) = ("--renamed 'Flat 1=Flat 2'", "--renamed 'Flat 2=Flat 3'")
    before = in_a_row(["Flat 1", "Flat 2"], widths: [400, 800])
    after = in_a_row(["Flat 2", "Flat 3"], widths: [400, 800])
    expect compare_with(each("{one} {other}", "{other} {one}"), before, after)
      == only_renamed([`"Flat 2": formerly "Flat 1"`, `"Flat 3": formerly "Flat 2"`])
  })
}

test "the names in a renaming are tidied, and a new unit may take the old one" with scenarios {
  with_plans(() => {
    options = "--renamed ' Flat  1 = Cafe\u{301}' --renamed 'Flat 2=East'"
    before = in_a_row(["Flat 1", "Flat 2"], widths: [800, 400])
    after = in_a_row(["Flat 1", `Caf\u00e9`, "East"], widths: [300, 500, 400])
    expect compare_with(options, before, after) == CommandResult {
      exit_code: 1,
      stdout: """
        Transfers
          Transfer 1, from "Café" to "Flat 1": 45.000000 m³
            x 0 to 300, y 0 to 500, z 0 to 300

        Units that gain or lose space (m³)
          Unit        Before     Gained       Lost      After
          Café    120.000000   0.000000  45.000000  75.000000
          Flat 1    0.000000  45.000000   0.000000  45.000000

        Affected neighbors (m²)
          None

        New and abolished units
          "Flat 1": new (apartment)

        Changes of name
          "Café": formerly "Flat 1"
          "East": formerly "Flat 2"

        """,
    }
  })
}

test "a unit has its new name across a wall, and in a change of kind" with scenarios {
  with_plans(() => {
    building = [box(0, 1080, 0, 660, 0, 590)]
    loft = [box(30, 1050, 30, 630, 310, 560)]
    first = unit_json("Flat 1", [box(30, 430, 30, 630, 30, 280)])
    before = [
      first,
      unit_json("Flat 2", [box(450, 1050, 30, 630, 30, 280)]),
      unit_json("Loft", loft, "common"),
    ]
    after = [
      first,
      unit_json("Flat 2", [box(450, 950, 30, 630, 30, 280)]),
      unit_json("Flat 3", loft),
    ]
    options = "--walls 30 --renamed 'Loft=Flat 3'"
    expect compare_with(options, plan_json(building, before), plan_json(building, after))
      == CommandResult {
        exit_code: 1,
        stdout: """
          Transfers
            Transfer 1, from "Flat 2" to nobody: 15.000000 m³
              x 950 to 1050, y 30 to 630, z 30 to 280

          Units that gain or lose space (m³)
            Unit       Before    Gained       Lost      After
            Flat 2  90.000000  0.000000  15.000000  75.000000

          Affected neighbors (m²)
            None

          Affected across walls up to 30 cm (m²)
            Unit    Transfer    Wall   Floor  Ceiling
            Flat 3         1  0.0000  6.0000   0.0000

          Changes of kind
            "Flat 3": from common to apartment

          Changes of name
            "Flat 3": formerly "Loft"

          """,
      }
  })
}

test "an old name may begin with a dash, and a new one may have an = or a quote" with scenarios {
  with_plans(() => {
    before = in_a_row(["Flat 1", "Flat 2", "-A"])
    after = in_a_row(["Flat 1", "Flat 2", `B=\"C\"`])
    expect compare_with(`--renamed '-A=B="C"'`, before, after)
      == only_renamed([`"B=\"C\"": formerly "-A"`])
  })
}

test "a renaming that can't be applied ends with 2, and prints no report" with scenarios {
  with_plans(() => {
    split = in_a_row(["Flat 1", "Flat 2", "Apt 3", "Apt 4"], widths: [400, 400, 200, 200])
    (options, after, message) = each(
      ("'Flat 9=Apt 3'", with_apt_3, `"Flat 9" isn't in the earlier plan`),
      ("'Flat 3=apt 3'", with_apt_3, `"apt 3" isn't in the later plan`),
      ("'Flat 3=Apt 3' --renamed 'Flat 3=Apt 4'", split, `"Flat 3" is given twice as an old name`),
      ("'Flat 3'", three_flats, `"Flat 3" has no = between the old name and the new`),
      ("'Flat 3=Flat 3'", three_flats, `"Flat 3" is both the old name and the new`),
      (
        "'Flat 3=Flat 2'",
        in_a_row(["Flat 1", "Flat 2"], widths: [400, 800]),
        `"Flat 2" is taken: the earlier plan has a unit "Flat 2", which isn't renamed`,
      ),
    )
    expect compare_with("--renamed {options}", three_flats, after)
      == CommandResult { exit_code: 2, stderr: "register: --renamed: {message}\n" }
  })
}

test "check and boxes don't take --renamed" with scenarios {
  with_plans(() => {
    refused = run_command("{each("check", "boxes")} --renamed 'Flat 1=Flat 2' amended")
    expect refused.exit_code == 2 and refused.stdout.is_empty()
    expect refused.stderr.starts_with("register: unknown option --renamed")
  })
}

test "compare --renamed prints what generated edits do to each cell" (
  revision: Revision,
  has_walls: Bool,
) with scenarios {
  revision.expect_compared(has_walls: has_walls, has_renamings: true)
}

test "any two renamings are refused, or give the report on an earlier plan with the new names"
    with scenarios {
  earlier: List<Text> = ["A", "B", "C"]
  later: List<Text> = ["B", "a", "D"]
  after = in_a_row(later, widths: [500, 300, 400])
  pairs = ["A", "B", "C", "D"].flat_map(was => ["A", "a", "B", "D"].map(now => ("{was}", "{now}")))
  with_plans(() => {
    for one in pairs {
      for other in pairs {
        renamings = [one, other]
        compared = compare_with(as_options(renamings), in_a_row(earlier), after)
        names = earlier.map(name => renamings.first_where(((was, _)) => was == name)?.1 else name)
        as_if = compare_with("", in_a_row(names), after)
        fits = one.0 != other.0
          and renamings.all(((was, now)) => was != now and earlier.has(was) and later.has(now))
        if fits and as_if.exit_code != 2 {
          expect compared.exit_code == 1
          expect compared.stdout.starts_with("{as_if.stdout}\nChanges of name\n")
        } else {
          expect compared.exit_code == 2 and compared.stdout.is_empty()
        }
      }
    }
  })
}

test "a renamed unit is neither new nor abolished" with scenarios {
  with_plans(() => {
    before = in_a_row(["Flat 1", "Laundry"], kinds: ["apartment", "common"])
    after = in_a_row(["Flat 1", "Flat 2"])
    expect compare_with("--renamed 'Laundry=Flat 2'", before, after) == CommandResult {
      exit_code: 1,
      stdout: """
        {no_transfers}
        Changes of kind
          "Flat 2": from common to apartment

        Changes of name
          "Flat 2": formerly "Laundry"

        """,
    }
  })
}

test "a second --walls can't pass a gap of a meter" with scenarios {
  with_plans(() => {
    flats = [unit_json("Flat 1", room(0, 400)), unit_json("Flat 2", room(500, 900))]
    write_file("plan", plan_json(room(0, 900), flats))
    refused = run_command(
      each("check --walls 30 plan --walls 200", "compare --walls 30 --walls 30 plan plan")
    )
    expect refused.exit_code == 2 and refused.stdout.is_empty()
    expect refused.stderr.starts_with("register: --walls")
  })
}

test "every command refuses a repeated --walls, however it's written" with scenarios {
  with_plans(() => {
    command = each("check amended", "boxes amended", "compare amended amended")
    expect run_command("{command} --walls 30 {each("--walls 30", "--walls 200", "--walls=1")}")
      == CommandResult { exit_code: 2, stderr: "register: --walls was given twice (see --help)\n" }
  })
}
