// The command line. This is the only module that reads files or prints.
import cli
import io
import ./amendment { Amendment, is_only_redrawn }
import ./boxes_report
import ./check_report
import ./compare_report
import ./comparison { Comparison }
import ./inspection { Inspection, is_sound_but_for_walls }
import ./listing { Listing }
import ./plan { Plan }
import ./plan_file
import ./register { Register }
import ./renaming { Renaming }
import ./volumes
import ./thickness { Thickness }

// Checks who claims each part of a building. Plans are JSON files, in centimeters.
type Command =
  | check(plan: cli.File, Options)  // report volumes, conflicts, and shared walls and floors
  | boxes(plan: cli.File, Options)  // list the building's boxes, and who claims each
  // list transfers, and the neighbors that they affect
  | compare(before: cli.File, after: cli.File, Options, CompareOptions)

// The options that every command takes.
data Options {
  // the thickest wall or slab to expect between inner faces, from 1 to 200
  walls: Thickness?,
}

data CompareOptions {
  renamed: List<cli.AnyText>,  // the unit called OLD in BEFORE is called NEW in AFTER
}

Command is cli.Cli
Options is cli.Cli { walls as "--walls CM" }
CompareOptions is cli.Cli { renamed as "--renamed OLD=NEW" }

table Exit    | code: u8 {
  all_clear   | 0
  findings    | 1
  bad_input   | 2
  lost_output | 3
}

// A plan or a renaming that can't be used, and why.
data Refused { message: Text }

data Report { text: Text, exit: Exit }

spec fn Report.is_verdict_on(self, plan: Plan, walls: Thickness?) -> Bool {
  passes = if walls is none { plan.is_sound() } else { is_sound_but_for_walls(plan, walls) }
  @exit.code == if passes { 0 } else { 1 }
}

spec fn Report.is_verdict_on_change(self, before: Plan, after: Plan, is_renamed: Bool) -> Bool {
  if not is_renamed and is_only_redrawn(before, after) {
    @exit.code == 0 and @text == "No space changes hands.\n"
  } else {
    @exit.code == 1 and @text.starts_with("Transfers")
  }
}

fn read_plan(file: cli.File) -> Plan {
  claim if succeeds { result.has_distinct_names() }

  source = io.read_text(file.path()) catch e { fail Refused { message: e.unquoted() } }
  plan_file.read(source) catch e { fail Refused { message: "{file.text()}: {e.message}" } }
}

fn refused_renaming(why: renaming.Invalid) -> Refused {
  Refused { message: "--renamed: {why.message}" }
}

fn read_renamings(values: [cli.AnyText]) -> List<Renaming> {
  claim if succeeds { result.size == values.size }

  values.map(value => renaming.read(value.text())) catch e { fail refused_renaming(e) }
}

fn inspect(file: cli.File, options: Options) -> Inspection {
  Inspection(Register(read_plan(file)), options.walls)
}

fn check(inspection: Inspection) -> Report {
  claim result.is_verdict_on(inspection.register.plan, inspection.thickest)

  totals = volumes.of_building(inspection)
  Report {
    text: check_report.write(inspection, totals),
    exit: if totals.has_conflict() { :findings } else { :all_clear },
  }
}

fn compare(
  take before: Plan,
  take after: Plan,
  renamings: [Renaming],
  walls: Thickness?,
) -> Report {
  proved require before.has_distinct_names()
  claim succeeds == renaming.can_apply(renamings, old before, old after)
  claim if succeeds {
    result.is_verdict_on_change(old before, old after, not renamings.is_empty())
  }

  claim if succeeds and not renamings.is_empty() {
    result.text.ends_with(compare_report.name_section(renaming.in_order(renamings, old after)))
  }

  // It's the renamed plan that's compared, and every renaming is passed on to be listed.
  claim before Comparison.new(amendment, listed, _) {
    renaming.is_renamed(old before, renamings, amendment.before)
      and amendment.after == old after
      and listed == renamings
  }

  renamed = renaming.apply(renamings, before, after) catch e { fail refused_renaming(e) }
  comparison = Comparison(Amendment(renamed, after), renamings, walls)
  Report {
    text: compare_report.write(comparison),
    exit: if comparison is :only_redrawn { :all_clear } else { :findings },
  }
}

fn run(command: Command) -> Report {
  claim if succeeds and command is :check(file, options) {
    any read_plan(from) returned plan {
      identical(from, file) and result.is_verdict_on(plan, options.walls)
    }
  }

  claim if succeeds and command is :compare(old_file, new_file, _, compare_options) {
    any read_plan(one) returned was {
      any read_plan(other) returned now {
        identical(one, old_file)
          and identical(other, new_file)
          and result.is_verdict_on_change(was, now, not compare_options.renamed.is_empty())
      }
    }
  }

  match command {
    :check(file, options) => check(inspect(file, options))
    :boxes(file, options) => Report {
      text: boxes_report.write(Listing(inspect(file, options))),
      exit: :all_clear,
    }
    :compare(before, after, options, compare_options) => {
      renamings = read_renamings(compare_options.renamed)
      compare(read_plan(before), read_plan(after), renamings, options.walls)
    }
  }
}

fn complain(exit: Exit, message: Str) -> u8 {
  io.print_error("register: {message}")
  exit.code
}

fn main() -> u8 {
  claim run called or cli.read failed _
  claim before run(wanted) {
    any cli.read<Command>(_, _, _, _, _) returned given { identical(given, wanted) }
  }

  // A report is printed whole and gives its exit code, or else the command ends with 3.
  claim every run(_) returned report {
    result == 3 or (result == report.exit.code and io.printed() == report.text)
  }

  claim if run failed _ { result == 2 }

  command = cli.read<Command>("register", reject_repeats: true) catch e { return cli.report(e) }
  report = run(command) catch e { return complain(:bad_input, e.message) }
  io.with_stdout(print => print(report.text)) catch e {
    return complain(:lost_output, "the output is incomplete: {e}")
  }

  report.exit.code
}
