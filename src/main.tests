// The command line and the exit codes. The tests in end_to_end/ cover what the commands report.
import server/scenarios { CommandResult, run_command, start_command, write_file }
import ./end_to_end/commands { with_plans }
import ./end_to_end/plans { draft, plan_json, room, unit_json }

test "a plan that can't be used ends the command with 2" with scenarios {
  with_plans(() => {
    expect run_command("boxes x")
      == CommandResult { exit_code: 2, stderr: "register: x: no such file or folder\n" }

    write_file("bad", draft.replace("[620,800]", "[600,800]"))
    message =
      `register: bad: unit "Flat 1", part 1: the side from [620, 300] to [600, 800] is slanted`
    expect run_command("boxes bad") == CommandResult { exit_code: 2, stderr: "{message}\n" }
    expect run_command("boxes").exit_code == 2
  })
}

test "a reader that goes away ends the command with 141" with scenarios {
  with_plans(() => {
    process = start_command("boxes draft")
    process.close_output()
    expect process.wait_for_exit(1m) == 141
  })
}

test "a thickness that isn't a whole number from 1 to 200 ends the command with 2" with scenarios {
  with_plans(() => {
    command = each("check amended", "boxes amended", "compare amended amended")
    for value in ["0", "201", "-30", "30.5", "thin", "99999999999999999999"] {
      refused = run_command("{command} --walls {value}")
      expect refused.exit_code == 2 and refused.stdout.is_empty()
      expect refused.stderr.starts_with("register: --walls")
    }

    for value in [1, 200] {
      expect run_command("{command} --walls {value}").exit_code == 0
    }
  })
}

test "a second --walls can't pass a gap of a meter" with scenarios {
  with_plans(() => {
    flats = [unit_json("Flat 1", room(0, 400)), unit_json("Flat 2", room(500, 900))]
    write_file("plan", plan_json(room(0, 900), flats))
    refused = run_command(
      each("check --walls 30 plan --walls 200", "compare --walls 30 --walls 30 plan plan")
    )
    expect refused.exit_code == 2 and refused.stdout.is_empty()
    expect refused.stderr.starts_with("register: --walls")
  })
}

test "every command refuses a repeated --walls, however it's written" with scenarios {
  with_plans(() => {
    command = each("check amended", "boxes amended", "compare amended amended")
    expect run_command("{command} --walls 30 {each("--walls 30", "--walls 200", "--walls=1")}")
      == CommandResult { exit_code: 2, stderr: "register: --walls was given twice (see --help)\n" }
  })
}

test "check and boxes don't take --renamed" with scenarios {
  with_plans(() => {
    refused = run_command("{each("check", "boxes")} --renamed 'Flat 1=Flat 2' amended")
    expect refused.exit_code == 2 and refused.stdout.is_empty()
    expect refused.stderr.starts_with("register: unknown option --renamed")
  })
}
