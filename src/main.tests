// These tests run the real main on a simulated machine.
import server/scenarios { CommandResult, run_command, start_command, write_file }

const draft: Str = embed "../examples/draft.json"
const amended: Str = embed "../examples/amended.json"
const draft_boxes: Str = embed "../examples/draft.boxes.txt"

fn with_plans(scene: fn()) {
  scenarios.run(main, autostart: false, files: [("draft", draft), ("amended", amended)], scene)
}

test "boxes lists every box with its claimants" with scenarios {
  with_plans(() => {
    expect run_command("boxes draft") == CommandResult { stdout: draft_boxes }
  })
}

test "a plan that can't be used ends the command with 2" with scenarios {
  with_plans(() => {
    expect run_command("boxes x")
      == CommandResult { exit_code: 2, stderr: "register: x: no such file or folder\n" }

    write_file("bad", draft.replace("[620,800]", "[600,800]"))
    message =
      `register: bad: unit "Flat 1", part 1: the side from [620, 300] to [600, 800] is slanted`
    expect run_command("boxes bad") == CommandResult { exit_code: 2, stderr: "{message}\n" }
    expect run_command("boxes").exit_code == 2
  })
}

test "a reader that goes away ends the command with 141" with scenarios {
  with_plans(() => {
    process = start_command("boxes draft")
    process.close_output()
    expect process.wait_for_exit(1m) == 141
  })
}
