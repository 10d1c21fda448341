// What `check` and `boxes` say of one plan.
import random
import server/scenarios { CommandResult, run_command, write_file }
import ../samples { box }
import ./commands { with_plans }
import ./grid { Care, Drawing, Grid, Scale }
import ./plans { amended, plan_json, unit_json }
import ./printed

const draft_boxes: Str = embed "../../examples/draft.boxes.txt"
const draft_check: Str = embed "../../examples/draft.check.txt"

test "boxes lists every box with its claimants" with scenarios {
  with_plans(() => {
    expect run_command("boxes draft") == CommandResult { stdout: draft_boxes }
  })
}

test "check reports on a plan with conflicts, and ends with 1" with scenarios {
  with_plans(() => {
    expect run_command("check draft") == CommandResult { exit_code: 1, stdout: draft_check }
  })
}

test "check ends with 0 only if there's no conflict of any kind" with scenarios {
  with_plans(() => {
    expect run_command("check amended").exit_code == 0

    // Flat 3's last part starts too low, starts too high, or goes through the roof.
    heights = each(`449, "ceiling": 600`, `451, "ceiling": 600`, `450, "ceiling": 601`)
    write_file("changed", amended.replace(`450, "ceiling": 600`, heights))
    expect run_command("check changed").exit_code == 1
  })
}

test "a claim outside the building is listed, and isn't in the building's volume" with scenarios {
  with_plans(() => {
    write_file("tall", amended.replace(`450, "ceiling": 600`, `450, "ceiling": 610`))
    report = run_command("check tall").stdout
    expect report.contains("Singly claimed  816.000000\n")
    expect report.contains("Building        816.000000\n")
    expect report.contains("""
      Claims outside the building
        "Flat 3": 1.500000 m³
          x 700 to 1200, y 0 to 300, z 600 to 610
      """)
  })
}

test "each set of claimants is listed once, inside the building and outside it" with scenarios {
  with_plans(() => {
    units = [
      unit_json("C", [box(0, 500, 0, 400, 0, 300)]),
      unit_json("A", [box(300, 1100, 0, 400, 0, 300)]),
      unit_json("B", [box(400, 1200, 0, 400, 0, 300)], "common"),
    ]
    write_file("plan", plan_json([box(0, 1000, 0, 400, 0, 300)], units))
    expect run_command("check plan") == CommandResult {
      exit_code: 1,
      stdout: """
        Volumes (m³)
          Singly claimed   36.000000
          Disputed         84.000000
          Unassigned        0.000000
          Building        120.000000

        Units (m³)
          Unit  Kind       Singly claimed   Disputed    Outside
          C     apartment       36.000000  24.000000   0.000000
          A     apartment        0.000000  84.000000  12.000000
          B     common           0.000000  72.000000  24.000000

        Double claims
          "A" and "C": 12.000000 m³
            x 300 to 400, y 0 to 400, z 0 to 300
          "A", "B" and "C": 12.000000 m³
            x 400 to 500, y 0 to 400, z 0 to 300
          "A" and "B": 60.000000 m³
            x 500 to 1000, y 0 to 400, z 0 to 300

        Unassigned pockets
          None

        Claims outside the building
          "A" and "B": 12.000000 m³
            x 1000 to 1100, y 0 to 400, z 0 to 300
          "B": 12.000000 m³
            x 1100 to 1200, y 0 to 400, z 0 to 300

        Shared walls and floors (m²)
          None

        """,
    }
  })
}

test "a building with no units is one pocket" with scenarios {
  with_plans(() => {
    write_file("empty", plan_json([box(0, 2, 0, 2, 0, 3)], []))
    checked = run_command("check empty")
    expect checked.exit_code == 1
    expect checked.stdout.contains(
      "Pocket 1, next to nobody: 0.000012 m³\n    x 0 to 2, y 0 to 2, z 0 to 3\n\n"
    )
  })
}

test "flats that meet only at an edge share no wall, and leave two pockets" with scenarios {
  with_plans(() => {
    flats = [
      unit_json("A", [box(0, 400, 0, 300, 0, 300)]),
      unit_json("B", [box(400, 1000, 300, 800, 0, 300)]),
    ]
    write_file("plan", plan_json([box(0, 1000, 0, 800, 0, 300)], flats))
    expect run_command("check plan") == CommandResult {
      exit_code: 1,
      stdout: """
        Volumes (m³)
          Singly claimed  126.000000
          Disputed          0.000000
          Unassigned      114.000000
          Building        240.000000

        Units (m³)
          Unit  Kind       Singly claimed  Disputed   Outside
          A     apartment       36.000000  0.000000  0.000000
          B     apartment       90.000000  0.000000  0.000000

        Double claims
          None

        Unassigned pockets
          Pocket 1, next to "A" and "B": 54.000000 m³
            x 400 to 1000, y 0 to 300, z 0 to 300
          Pocket 2, next to "A" and "B": 60.000000 m³
            x 0 to 400, y 300 to 800, z 0 to 300

        Claims outside the building
          None

        Shared walls and floors (m²)
          None

        """,
    }
  })
}

test "check and boxes print what a generated plan says of each cell" (
  seed: u64,
  scale: Scale,
  care: Care,
) with scenarios {
  var rng = random.new(seed)
  lines = Grid(edit rng, scale)
  drawing = Drawing(edit rng, care)
  with_plans(() => {
    write_file("plan", drawing.json(lines))
    checked = run_command("check plan")
    printed.expect_check(checked.stdout, checked.exit_code, lines, drawing)

    divided = run_command("boxes plan")
    expect divided.exit_code == 0
    printed.expect_boxes(divided.stdout, lines, drawing.survey())
  })
}
