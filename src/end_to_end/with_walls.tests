// What `--walls` does to each command.
import random
import server/scenarios { CommandResult, run_command, write_file }
import ../samples { box }
import ../space { reach }
import ./commands { Revision, with_plans }
import ./grid { Care, Drawing, Grid, Scale }
import ./plans { amended, plan_json, room, unit_json }
import ./printed

const inner_faces: Str = embed "../../examples/inner_faces.json"
const inner_faces_check: Str = embed "../../examples/inner_faces.check.txt"
const shell = box(0, 1080, 0, 660, 0, 600)

// Two stories of two flats, drawn to their inner faces. The lower story's wall begins at `wall`.
fn four_flats(wall: Int) -> List<Text> {
  [
    unit_json("Flat 1", [box(30, wall, 30, 630, 30, 280)]),
    unit_json("Flat 2", [box(wall + 20, 1050, 30, 630, 30, 280)]),
    unit_json("Flat 3", [box(30, 430, 30, 630, 305, 570)]),
    unit_json("Flat 4", [box(450, 1050, 30, 630, 305, 570)]),
  ]
}

test "check --walls passes flats that are drawn to their inner faces" with scenarios {
  with_plans(() => {
    write_file("plan", plan_json([shell], four_flats(430)))
    expect run_command("check plan").exit_code == 1
    expect run_command("check --walls 30 plan") == CommandResult {
      stdout: """
        Volumes (m³)
          Singly claimed  309.000000
          Disputed          0.000000
          Unassigned      118.680000
          Building        427.680000

        Unassigned space (m³)
          Walls up to 30 cm  118.680000
          Pockets              0.000000

        Units (m³)
          Unit    Kind       Singly claimed  Disputed   Outside
          Flat 1  apartment       60.000000  0.000000  0.000000
          Flat 2  apartment       90.000000  0.000000  0.000000
          Flat 3  apartment       63.600000  0.000000  0.000000
          Flat 4  apartment       95.400000  0.000000  0.000000

        Double claims
          None

        Unassigned pockets
          None

        Claims outside the building
          None

        Shared walls and floors (m²)
          None

        Facing across walls up to 30 cm (m²)
          Unit    Faces      Wall    Floor  Ceiling  Thinnest (cm)
          Flat 1  Flat 2  15.0000   0.0000   0.0000             20
          Flat 1  Flat 3   0.0000   0.0000  24.0000             25
          Flat 2  Flat 1  15.0000   0.0000   0.0000             20
          Flat 2  Flat 4   0.0000   0.0000  36.0000             25
          Flat 3  Flat 1   0.0000  24.0000   0.0000             25
          Flat 3  Flat 4  15.9000   0.0000   0.0000             20
          Flat 4  Flat 2   0.0000  36.0000   0.0000             25
          Flat 4  Flat 3  15.9000   0.0000   0.0000             20

        """,
    }
  })
}

test "check --walls finds a forgotten cupboard, with the walls around it" with scenarios {
  with_plans(() => {
    write_file("plan", inner_faces)
    expect run_command("check --walls 30 plan")
      == CommandResult { exit_code: 1, stdout: inner_faces_check }
  })
}

test "with --walls 30, gaps of 1 and 30 cm are wall, and one of 31 cm is a pocket" with scenarios {
  with_plans(() => {
    lefts = [("A", 0), ("B", 330), ("C", 661), ("D", 962)]
    flats = lefts.map(((name, left)) => unit_json(name, room(left, left + 300)))
    write_file("plan", plan_json(room(0, 1262), flats))
    expect run_command("check --walls 30 plan") == CommandResult {
      exit_code: 1,
      stdout: """
        Volumes (m³)
          Singly claimed  180.000000
          Disputed          0.000000
          Unassigned        9.300000
          Building        189.300000

        Unassigned space (m³)
          Walls up to 30 cm  4.650000
          Pockets            4.650000

        Units (m³)
          Unit  Kind       Singly claimed  Disputed   Outside
          A     apartment       45.000000  0.000000  0.000000
          B     apartment       45.000000  0.000000  0.000000
          C     apartment       45.000000  0.000000  0.000000
          D     apartment       45.000000  0.000000  0.000000

        Double claims
          None

        Unassigned pockets
          Pocket 1, next to "B" and "C": 4.650000 m³
            x 630 to 661, y 0 to 500, z 0 to 300

        Claims outside the building
          None

        Shared walls and floors (m²)
          None

        Facing across walls up to 30 cm (m²)
          Unit  Faces     Wall   Floor  Ceiling  Thinnest (cm)
          A     B      15.0000  0.0000   0.0000             30
          B     A      15.0000  0.0000   0.0000             30
          C     D      15.0000  0.0000   0.0000              1
          D     C      15.0000  0.0000   0.0000              1

        """,
    }
  })
}

test "the largest building is one pocket, but for a speck in its far corner" with scenarios {
  with_plans(() => {
    speck = unit_json("Speck", [samples.box_at((reach - 1, reach - 1, reach - 1))], "cellar")
    write_file("plan", plan_json([space.everywhere()], [speck]))
    expect run_command("check --walls 200 plan") == CommandResult {
      exit_code: 1,
      stdout: """
        Volumes (m³)
          Singly claimed                                0.000001
          Disputed                                      0.000000
          Unassigned      7999999999999999999999999999999.999999
          Building        8000000000000000000000000000000.000000

        Unassigned space (m³)
          Walls up to 200 cm                                0.000000
          Pockets             7999999999999999999999999999999.999999

        Units (m³)
          Unit   Kind    Singly claimed  Disputed   Outside
          Speck  cellar        0.000001  0.000000  0.000000

        Double claims
          None

        Unassigned pockets
          Pocket 1, next to "Speck": 7999999999999999999999999999999.999999 m³
            x -1000000000000 to 1000000000000, y -1000000000000 to 1000000000000, z -1000000000000 to 999999999999
            x -1000000000000 to 1000000000000, y -1000000000000 to 999999999999, z 999999999999 to 1000000000000
            x -1000000000000 to 999999999999, y 999999999999 to 1000000000000, z 999999999999 to 1000000000000

        Claims outside the building
          None

        Shared walls and floors (m²)
          None

        Facing across walls up to 200 cm (m²)
          None

        """,
    }
  })
}

test "a unit faces each claimant beyond a wall, but not itself, or across air or another unit"
    with scenarios {
  with_plans(() => {
    units = [
      unit_json("A", [
        box(0, 200, 0, 500, 0, 300),
        box(210, 400, 0, 500, 0, 300),
        box(0, 400, 500, 600, 0, 100),
      ]),
      unit_json("B", [box(420, 800, 0, 500, 0, 300), box(420, 800, 500, 600, 0, 100)]),
      unit_json("C", [box(420, 500, 0, 100, 0, 300)], "cellar"),
      unit_json("D", [box(800, 810, 0, 500, 0, 300)], "common"),
      unit_json("E", [box(810, 1000, 0, 500, 0, 300)]),
    ]
    write_file("plan", plan_json([box(0, 1000, 0, 500, 0, 300)], units))
    expect run_command("check --walls 30 plan") == CommandResult {
      exit_code: 1,
      stdout: """
        Volumes (m³)
          Singly claimed  143.100000
          Disputed          2.400000
          Unassigned        4.500000
          Building        150.000000

        Unassigned space (m³)
          Walls up to 30 cm  4.500000
          Pockets            0.000000

        Units (m³)
          Unit  Kind       Singly claimed  Disputed   Outside
          A     apartment       58.500000  0.000000  4.000000
          B     apartment       54.600000  2.400000  3.800000
          C     cellar           0.000000  2.400000  0.000000
          D     common           1.500000  0.000000  0.000000
          E     apartment       28.500000  0.000000  0.000000

        Double claims
          "B" and "C": 2.400000 m³
            x 420 to 500, y 0 to 100, z 0 to 300

        Unassigned pockets
          None

        Claims outside the building
          "A": 4.000000 m³
            x 0 to 400, y 500 to 600, z 0 to 100
          "B": 3.800000 m³
            x 420 to 800, y 500 to 600, z 0 to 100

        Shared walls and floors (m²)
          Unit  Neighbor     Wall   Floor  Ceiling
          B     D         15.0000  0.0000   0.0000
          D     B         15.0000  0.0000   0.0000
          D     E         15.0000  0.0000   0.0000
          E     D         15.0000  0.0000   0.0000

        Facing across walls up to 30 cm (m²)
          Unit  Faces     Wall   Floor  Ceiling  Thinnest (cm)
          A     B      15.0000  0.0000   0.0000             20
          A     C       3.0000  0.0000   0.0000             20
          B     A      15.0000  0.0000   0.0000             20
          C     A       3.0000  0.0000   0.0000             20

        """,
    }
  })
}

test "boxes labels walls, and doesn't join them with a pocket" with scenarios {
  with_plans(() => {
    write_file(
      "plan",
      plan_json(
        [box(0, 1000, 0, 500, 0, 300)],
        [
          unit_json("A", [box(0, 400, 0, 500, 0, 300)]),
          unit_json("B", [box(420, 900, 0, 500, 0, 280)]),
        ],
      ),
    )
    expect run_command("boxes --walls 30 plan") == CommandResult {
      stdout: """
        x (cm)       y (cm)    z (cm)             m³  Claimed by
        0 to 400     0 to 500  0 to 300    60.000000  "A"
        400 to 420   0 to 500  0 to 280     2.800000  nobody (wall)
        420 to 900   0 to 500  0 to 280    67.200000  "B"
        900 to 1000  0 to 500  0 to 300    15.000000  nobody
        400 to 900   0 to 500  280 to 300   5.000000  nobody (wall)

        """,
    }
  })
}

test "with --walls, check and boxes print what a generated plan says of each cell" (
  seed: u64,
  scale: Scale,
  care: Care,
) with scenarios {
  var rng = random.new(seed)
  lines = Grid(edit rng, scale)
  drawing = Drawing(edit rng, care)
  thickest = lines.any_thickness(edit rng)
  redrawn = drawing.redrawn(edit rng)
  with_plans(() => {
    write_file("plan", drawing.json(lines))
    checked = run_command("check --walls {thickest} plan")
    printed.expect_check(checked.stdout, checked.exit_code, lines, drawing, thickest)

    divided = run_command("boxes --walls {thickest} plan")
    expect divided.exit_code == 0
    printed.expect_boxes(divided.stdout, lines, drawing.survey(), thickest)

    write_file("redrawn", redrawn.json(lines))
    expect run_command("boxes --walls {thickest} redrawn") == divided
  })
}

test "compare --walls finds the flat above a wall that moves" with scenarios {
  with_plans(() => {
    write_file("before", plan_json([shell], four_flats(430)))
    write_file("after", plan_json([shell], four_flats(530)))
    expect run_command("compare --walls 30 before after") == CommandResult {
      exit_code: 1,
      stdout: """
        Transfers
          Transfer 1, from nobody to "Flat 1": 3.000000 m³
            x 430 to 450, y 30 to 630, z 30 to 280
          Transfer 2, from "Flat 2" to "Flat 1": 12.000000 m³
            x 450 to 530, y 30 to 630, z 30 to 280
          Transfer 3, from "Flat 2" to nobody: 3.000000 m³
            x 530 to 550, y 30 to 630, z 30 to 280

        Units that gain or lose space (m³)
          Unit       Before     Gained       Lost      After
          Flat 1  60.000000  15.000000   0.000000  75.000000
          Flat 2  90.000000   0.000000  15.000000  75.000000

        Affected neighbors (m²)
          Neighbor  Transfer     Wall   Floor  Ceiling
          Flat 1           3  15.0000  0.0000   0.0000
          Flat 2           1  15.0000  0.0000   0.0000

        Affected across walls up to 30 cm (m²)
          Unit    Transfer    Wall   Floor  Ceiling
          Flat 4         2  0.0000  4.8000   0.0000
          Flat 4         3  0.0000  1.2000   0.0000

        """,
    }
  })
}

test "compare --walls finds no change in a plan that's only redrawn" with scenarios {
  with_plans(() => {
    var flats = four_flats(430)
    write_file("before", plan_json([shell], flats))

    flats[0] = unit_json("Flat 1", [box(30, 45, 30, 630, 30, 280), box(40, 430, 30, 630, 30, 280)])
    halves = [box(0, 440, 0, 660, 0, 600), box(440, 1080, 0, 660, 0, 600)]
    write_file("after", plan_json(halves, flats))
    expect run_command("compare --walls 30 before after")
      == CommandResult { stdout: "No space changes hands.\n" }
  })
}

test "the units affected across walls come before a change of kind, even if there are none"
    with scenarios {
  with_plans(() => {
    write_file("sold", amended.replace("common", "apartment"))
    expect run_command("compare --walls 12 amended sold").stdout.contains("""
      Affected neighbors (m²)
        None

      Affected across walls up to 12 cm (m²)
        None

      Changes of kind
      """)
  })
}

test "compare --walls prints what generated edits do to each cell" (revision: Revision)
    with scenarios {
  revision.expect_compared(has_walls: true)
}

test "--walls changes no claim, neighbor or transfer in generated plans" (
  seed: u64,
  scale: Scale,
  care: Care,
) with scenarios {
  var rng = random.new(seed)
  lines = Grid(edit rng, scale)
  (one, other) = (Drawing(edit rng, care).json(lines), Drawing(edit rng, care).json(lines))
  thickest = lines.any_thickness(edit rng)
  with_plans(() => {
    write_file("one", one)
    write_file("other", other)
    for command in ["check one", "compare one other"] {
      expect printed.apart_from_walls(run_command("{command} --walls {thickest}").stdout)
        == printed.apart_from_walls(run_command(command).stdout)
    }
  })
}
