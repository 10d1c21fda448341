// What `compare` says of two versions of a plan.
import random
import server/scenarios { CommandResult, run_command, write_file }
import ../samples { box }
import ./commands { Revision, compare_with, no_transfers, with_plans }
import ./grid { Care, Drawing, Grid, Scale }
import ./plans { amended, draft, in_a_row, plan_json, room, unit_json }

const comparison: Str = embed "../../examples/compare.txt"

test "compare lists the transfers, but not Flat 3, which is only redrawn" with scenarios {
  with_plans(() => {
    expect run_command("compare draft amended")
      == CommandResult { exit_code: 1, stdout: comparison }
  })
}

test "a dispute is settled and a flat grows outside, while the building changes shape"
    with scenarios {
  with_plans(() => {
    before = plan_json(
      [box(0, 800, 0, 500, 0, 400)],
      [unit_json("Flat 1", room(0, 450)), unit_json("Flat 2", room(400, 900))],
    )
    after = plan_json(room(0, 900), [
      unit_json("Flat 1", room(0, 400)),
      unit_json("Flat 2", room(400, 1000)),
    ])
    expect compare_with("", before, after) == CommandResult {
      exit_code: 1,
      stdout: """
        Transfers
          Transfer 1, from "Flat 1" and "Flat 2" to "Flat 2": 7.500000 m³
            x 400 to 450, y 0 to 500, z 0 to 300
          Transfer 2, from nobody (outside the building) to "Flat 2" (outside the building): 15.000000 m³
            x 900 to 1000, y 0 to 500, z 0 to 300

        Units that gain or lose space (m³)
          Unit       Before     Gained      Lost      After
          Flat 1  67.500000   0.000000  7.500000  60.000000
          Flat 2  75.000000  15.000000  0.000000  90.000000

        Affected neighbors (m²)
          None

        Changes to the building alone
          Added, claimed by "Flat 2": 15.000000 m³
            x 800 to 900, y 0 to 500, z 0 to 300
          Removed, claimed by nobody: 40.000000 m³
            x 0 to 800, y 0 to 500, z 300 to 400

        """,
    }
  })
}

test "compare ends with 0 if a plan is only redrawn" with scenarios {
  with_plans(() => {
    // Flat 3's first part is drawn wider, over space that its second part has already.
    write_file(
      "redrawn",
      amended.replace("[500,0], [500,800]", "[500,0], [500,300], [900,300], [900,800]"),
    )
    expect run_command("compare amended redrawn")
      == CommandResult { stdout: "No space changes hands.\n" }
  })
}

test "a generated plan that's redrawn has the same boxes, and no transfer" (
  seed: u64,
  scale: Scale,
  care: Care,
) with scenarios {
  var rng = random.new(seed)
  lines = Grid(edit rng, scale)
  original = Drawing(edit rng, care)
  redrawn = original.redrawn(edit rng)
  with_plans(() => {
    write_file("original", original.json(lines))
    write_file("redrawn", redrawn.json(lines))
    expect run_command("boxes redrawn") == run_command("boxes original")
    expect run_command("compare original redrawn")
      == CommandResult { stdout: "No space changes hands.\n" }
  })
}

test "compare reports a change of kind or of the building, though nothing is transferred"
    with scenarios {
  with_plans(() => {
    write_file("sold", amended.replace("common", "apartment"))
    expect run_command("compare amended sold") == CommandResult {
      exit_code: 1,
      stdout: "{no_transfers}\nChanges of kind\n  \"Stairs\": from common to apartment\n",
    }

    write_file(
      "attic",
      amended.replace(`600, "outline": [[0,0], [1200,0]`, `700, "outline": [[0,0], [1200,0]`),
    )
    (command, verb) = each(("compare amended attic", "Added"), ("compare attic amended", "Removed"))
    expect run_command(command) == CommandResult {
      exit_code: 1,
      stdout: """
        {no_transfers}
        Changes to the building alone
          {verb}, claimed by nobody: 96.000000 m³
            x 0 to 1200, y 0 to 800, z 600 to 700

        """,
    }
  })
}

test "space that leaves the building is listed with all of its claimants" with scenarios {
  with_plans(() => {
    write_file(
      "low",
      draft.replace(`600, "outline": [[0,0], [1200,0]`, `200, "outline": [[0,0], [1200,0]`),
    )
    expect run_command("compare draft low").stdout
      .contains(`Removed, claimed by "Flat 1" and "Flat 2": 1.000000 m³`)
  })
}

test "a unit with a new name is a new unit" with scenarios {
  with_plans(() => {
    write_file("renamed", amended.replace("Flat 1", "Flat 9"))
    report = run_command("compare amended renamed").stdout
    expect report.contains(`Transfer 1, from "Flat 1" to "Flat 9": 135.000000 m³`)
    expect report.contains("Flat 1  135.000000    0.000000  135.000000    0.000000\n")
    expect report.contains("Flat 9    0.000000  135.000000    0.000000  135.000000\n")
  })
}

test "compare gives the kinds of a laundry and of the unit that replaces it" with scenarios {
  with_plans(() => {
    kind = each("apartment", "common")
    before = in_a_row(["Flat 1", "Laundry"], kinds: ["apartment", "common"])
    after = in_a_row(["Flat 1", "Flat 2"], kinds: ["apartment", kind])
    expect compare_with("", before, after) == CommandResult {
      exit_code: 1,
      stdout: """
        Transfers
          Transfer 1, from "Laundry" to "Flat 2": 60.000000 m³
            x 400 to 800, y 0 to 500, z 0 to 300

        Units that gain or lose space (m³)
          Unit        Before     Gained       Lost      After
          Laundry  60.000000   0.000000  60.000000   0.000000
          Flat 2    0.000000  60.000000   0.000000  60.000000

        Affected neighbors (m²)
          Neighbor  Transfer     Wall   Floor  Ceiling
          Flat 1           1  15.0000  0.0000   0.0000

        New and abolished units
          "Laundry": abolished (common)
          "Flat 2": new ({kind})

        """,
    }
  })
}

test "abolished and then new units come in their plans' orders, between the other sections"
    with scenarios {
  with_plans(() => {
    before = plan_json(room(0, 200) + room(200, 400) + room(400, 800) + room(800, 1000), [
      unit_json("Store", room(0, 200), "cellar"),
      unit_json("Laundry", room(200, 400), "common"),
      unit_json("Flat 1", room(400, 800)),
      unit_json("Hall", room(800, 1000), "common"),
    ])
    after = plan_json(room(0, 1030), [
      unit_json("Flat 1", room(0, 300)),
      unit_json("Bikes", room(300, 400), "common"),
      unit_json("Flat 2", room(400, 800)),
      unit_json("Hall", room(800, 1000), "cellar"),
    ])
    expect compare_with("--walls 30 --renamed 'Flat 1=Flat 2'", before, after) == CommandResult {
      exit_code: 1,
      stdout: """
        Transfers
          Transfer 1, from "Store" to "Flat 1": 30.000000 m³
            x 0 to 200, y 0 to 500, z 0 to 300
          Transfer 2, from "Laundry" to "Flat 1": 15.000000 m³
            x 200 to 300, y 0 to 500, z 0 to 300
          Transfer 3, from "Laundry" to "Bikes": 15.000000 m³
            x 300 to 400, y 0 to 500, z 0 to 300

        Units that gain or lose space (m³)
          Unit        Before     Gained       Lost      After
          Store    30.000000   0.000000  30.000000   0.000000
          Laundry  30.000000   0.000000  30.000000   0.000000
          Flat 1    0.000000  45.000000   0.000000  45.000000
          Bikes     0.000000  15.000000   0.000000  15.000000

        Affected neighbors (m²)
          Neighbor  Transfer     Wall   Floor  Ceiling
          Store            2  15.0000  0.0000   0.0000
          Laundry          1  15.0000  0.0000   0.0000
          Flat 2           3  15.0000  0.0000   0.0000
          Flat 1           3  15.0000  0.0000   0.0000
          Bikes            2  15.0000  0.0000   0.0000

        Affected across walls up to 30 cm (m²)
          None

        Changes to the building alone
          Added, claimed by nobody: 4.500000 m³
            x 1000 to 1030, y 0 to 500, z 0 to 300

        New and abolished units
          "Store": abolished (cellar)
          "Laundry": abolished (common)
          "Flat 1": new (apartment)
          "Bikes": new (common)

        Changes of kind
          "Hall": from common to cellar

        Changes of name
          "Flat 2": formerly "Flat 1"

        """,
    }
  })
}

test "compare prints what generated edits do to each cell" (revision: Revision) with scenarios {
  revision.expect_compared()
}
