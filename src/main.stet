// The command line. This is the only module that reads files or prints.
import cli
import io
import ./amendment { Amendment }
import ./boxes_report
import ./check_report
import ./compare_report
import ./plan { Plan }
import ./plan_file
import ./register { Register }
import ./volumes

// Checks who claims each part of a building. Plans are JSON files, in centimeters.
type Command =
  | check(plan: cli.File)  // report volumes, conflicts, and shared walls and floors
  | boxes(plan: cli.File)  // list the building's boxes, and who claims each
  // list transfers, and the neighbors that they affect
  | compare(before: cli.File, after: cli.File)

Command is cli.Cli

table Exit    | code: u8 {
  all_clear   | 0
  findings    | 1
  bad_input   | 2
  lost_output | 3
}

// A plan that can't be used, and why.
data Refused { message: Text }

data Report { text: Text, exit: Exit }

fn read_plan(file: cli.File) -> Plan {
  source = io.read_text(file.path()) catch e { fail Refused { message: e.unquoted() } }
  plan_file.read(source) catch e { fail Refused { message: "{file.text()}: {e.message}" } }
}

fn check(register: Register) -> Report {
  totals = volumes.of_building(register)
  Report {
    text: check_report.write(register, totals),
    exit: if totals.has_conflict() { :findings } else { :all_clear },
  }
}

fn compare(amendment: Amendment) -> Report {
  text = compare_report.write(amendment)
    else return Report { text: "No space changes hands.\n", exit: :all_clear }

  Report { text, exit: :findings }
}

fn run(command: Command) -> Report {
  match command {
    :check(file) => check(Register(read_plan(file)))
    :boxes(file) => Report { text: boxes_report.write(Register(read_plan(file))), exit: :all_clear }
    :compare(before, after) => compare(Amendment(read_plan(before), read_plan(after)))
  }
}

fn complain(exit: Exit, message: Str) -> u8 {
  io.print_error("register: {message}")
  exit.code
}

fn main() -> u8 {
  command = cli.read<Command>("register") catch e { return cli.report(e) }
  report = run(command) catch e { return complain(:bad_input, e.message) }
  io.with_stdout(print => print(report.text)) catch e {
    return complain(:lost_output, "the output is incomplete: {e}")
  }

  report.exit.code
}
