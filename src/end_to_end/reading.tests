// How the commands read a plan's outlines, names and numbers.
import random
import server/scenarios { CommandResult, run_command, write_file }
import ./commands { with_plans }
import ./grid { Care, Drawing, Grid, Scale }
import ./plans { in_a_row }

test "an outline may repeat a corner, have a spike and go around a shaft" with scenarios {
  with_plans(() => {
    write_file(
      "plan",
      """
        \{"building": [
          \{"floor": 0, "ceiling": 300, "outline": [[0,0], [900,0], [900,900], [0,900]]},
          \{"floor": -150, "ceiling": 0, "outline": [[300,300], [600,300], [600,600], [300,600]]}],
         "units": [
          \{"name": "Flat 1", "kind": "apartment", "parts": [
            \{"floor": 0, "ceiling": 300, "outline": [
              [0,0], [900,0], [900,0], [1000,0], [900,0], [900,900], [0,900],
              [0,300], [300,300], [300,600], [600,600], [600,300], [0,300]]},
            \{"floor": 150, "ceiling": 300, "outline": [[900,0], [1000,0], [1000,300], [900,300]]}]},
          \{"name": "Lift", "kind": "common", "parts": [\{"floor": -150, "ceiling": 300,
            "outline": [[300,300], [600,300], [600,600], [300,600]]}]}]}
        """,
    )
    expect run_command("boxes plan") == CommandResult {
      stdout: """
        x (cm)       y (cm)      z (cm)              m³  Claimed by
        300 to 600   300 to 600  -150 to 300  40.500000  "Lift"
        0 to 900     0 to 300    0 to 300     81.000000  "Flat 1"
        0 to 300     300 to 600  0 to 300     27.000000  "Flat 1"
        600 to 900   300 to 600  0 to 300     27.000000  "Flat 1"
        0 to 900     600 to 900  0 to 300     81.000000  "Flat 1"
        900 to 1000  0 to 300    150 to 300    4.500000  "Flat 1" (outside the building)

        """,
    }
  })
}

test "every command refuses an outline that crosses itself, and prints no report" with scenarios {
  with_plans(() => {
    bow_tie = "[[0,0], [1,0], [1,2], [2,2], [2,1], [0,1]]"
    write_file(
      "bad",
      `{"building": [{"floor": 0, "ceiling": 3, "outline": O}], "units": []}`.replace("O", bow_tie),
    )
    expect run_command(each("check bad", "boxes bad", "compare bad draft", "compare draft bad"))
      == CommandResult {
        exit_code: 2,
        stderr: "register: bad: the building, part 1: the outline crosses itself\n",
      }
  })
}

test "an outline that crosses itself is named by its unit and part" with scenarios {
  with_plans(() => {
    write_file(
      "plan",
      """
        \{"building": [\{"floor": 0, "ceiling": 300, "outline": [[0,0], [200,0], [200,200], [0,200]]}],
         "units": [\{"name": "Flat 1", "kind": "apartment", "parts": [
          \{"floor": 0, "ceiling": 300, "outline": [[0,0], [100,0], [100,100], [0,100]]},
          \{"floor": 0, "ceiling": 300,
            "outline": [[0,0], [100,0], [100,200], [200,200], [200,100], [0,100]]}]}]}
        """,
    )
    expect run_command("check plan") == CommandResult {
      exit_code: 2,
      stderr: "register: plan: unit \"Flat 1\", part 2: the outline crosses itself\n",
    }
  })
}

test "every command refuses flats whose numbers read backwards, and prints no report"
    with scenarios {
  with_plans(() => {
    write_file("good", in_a_row(["Flat 12", "Flat 21"]))
    write_file("bad", in_a_row(["Flat \u{202E}12\u{202C}", "Flat \u{202E}21\u{202C}"]))
    expect run_command(each("compare good bad", "compare bad good", "check bad", "boxes bad"))
      == CommandResult {
        exit_code: 2,
        stderr: "register: bad: unit 1: the name has a text-direction character (U+202E)\n",
      }
  })
}

test "an escaped text-direction character is refused too" with scenarios {
  with_plans(() => {
    write_file("marks", in_a_row(["Flat 12", `Flat \u200f2\u200f1`]))
    expect run_command("check marks") == CommandResult {
      exit_code: 2,
      stderr: "register: marks: unit 2: the name has a text-direction character (U+200F)\n",
    }

    write_file("blank", in_a_row([`\u061c\u2067`, "Flat 21"]))
    expect run_command("boxes blank") == CommandResult {
      exit_code: 2,
      stderr: "register: blank: unit 1: the name has a text-direction character (U+061C)\n",
    }
  })
}

test "Hebrew and Arabic names are printed, without their invisible characters" with scenarios {
  with_plans(() => {
    write_file("plan", in_a_row(["דירה 12", "شقة 2\u{200B}1"]))
    expect run_command("boxes plan") == CommandResult {
      stdout: """
        x (cm)      y (cm)    z (cm)           m³  Claimed by
        0 to 400    0 to 500  0 to 300  60.000000  "דירה 12"
        400 to 800  0 to 500  0 to 300  60.000000  "شقة 21"

        """,
    }
  })
}

test "check reads whole numbers that have a point" with scenarios {
  with_plans(() => {
    write_file(
      "plan",
      """
        \{"building": [\{"floor": -250.000, "ceiling": 300.0,
          "outline": [[0.0, 0.0], [800.0, 0.0], [800.0, 600.0], [0.0, 600.0]]}],
         "units": [
          \{"name": "Flat 1", "kind": "apartment", "parts": [\{"floor": 0.0, "ceiling": 300.0,
            "outline": [[0.0, 0.0], [800.0, 0.0], [800.0, 600.0], [0.0, 600.0]]}]},
          \{"name": "Cellar 1", "kind": "cellar", "parts": [\{"floor": -250.000, "ceiling": -0.0,
            "outline": [[0.0, 0.0], [400.0, 0.0], [400.0, 600.0], [0.0, 600.0]]}]}]}
        """,
    )
    expect run_command("check plan") == CommandResult {
      exit_code: 1,
      stdout: """
        Volumes (m³)
          Singly claimed  204.000000
          Disputed          0.000000
          Unassigned       60.000000
          Building        264.000000

        Units (m³)
          Unit      Kind       Singly claimed  Disputed   Outside
          Flat 1    apartment      144.000000  0.000000  0.000000
          Cellar 1  cellar          60.000000  0.000000  0.000000

        Double claims
          None

        Unassigned pockets
          Pocket 1, next to "Cellar 1" and "Flat 1": 60.000000 m³
            x 400 to 800, y 0 to 600, z -250 to 0

        Claims outside the building
          None

        Shared walls and floors (m²)
          Unit      Neighbor    Wall    Floor  Ceiling
          Flat 1    Cellar 1  0.0000  24.0000   0.0000
          Cellar 1  Flat 1    0.0000   0.0000  24.0000

        """,
    }
  })
}

test "compare finds no change if the largest numbers gain a point and many zeros" with scenarios {
  with_plans(() => {
    parts = `[{"floor": 0, "ceiling": 300, "outline": [[-N,0], [N,0], [N,600], [-N,600]]}]`
    plan =
      `{"building": P, "units": [{"name": "Flat 1", "kind": "apartment", "parts": P}]}`.replace(
        "P",
        parts,
      )
    write_file("before", plan.replace("N", "1000000000000"))
    write_file("after", plan.replace("N", "1000000000000.000000000000000000000000"))
    expect run_command("compare before after")
      == CommandResult { stdout: "No space changes hands.\n" }
  })
}

// Gives most of a generated plan's numbers a point and some zeros.
fn with_points(edit rng: random.Rng, plan: Str) -> Text {
  var written = "", is_after_digit = false
  for char in plan.chars {
    if is_after_digit and char is ',' | ']' and rng.chance(0.8) {
      written.add("." + "0".repeat(rng.between(1, 30)))
    }

    written.push_char(char)
    is_after_digit = char.is_digit()
  }

  written
}

test "points and zeros in generated plans change no report" (seed: u64, scale: Scale, care: Care)
    with scenarios {
  var rng = random.new(seed)
  lines = Grid(edit rng, scale)
  (one, other) = (Drawing(edit rng, care).json(lines), Drawing(edit rng, care).json(lines))
  commands = ["check one", "boxes one", "compare one other"]
  with_plans(() => {
    write_file("one", one)
    write_file("other", other)
    reports = commands.map(command => run_command(command))

    write_file("one", with_points(edit rng, one))
    write_file("other", with_points(edit rng, other))
    expect commands.map(command => run_command(command)) == reports
  })
}
