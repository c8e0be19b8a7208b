// The command line of plate, which finds how a tray was misloaded and corrects its results.
import cli
import io
import system
import ./diagnosis
import ./plans { Plan }
import ./problem { Problem }
import ./report
import ./survey

// Works out how a tray of samples was misloaded, and renames its result folders to match.
data Options { command: Command }

type Command =
  | check(plan: cli.File, run: cli.File, Check)  // score the mistakes, and propose a correction

data Check {
  all: Bool,  // list every mistake that was tried
}

Options is cli.Cli { command as "COMMAND" }
Check is cli.Cli

table Outcome | exit_code: u8 {
  in_order    | 0
  proposed    | 1
  failed      | 2
  undecided   | 3
}

fn read_plan(file: cli.File) -> Plan {
  text = io.read_text(file.path())
  plans.parse(text) catch e { fail Problem("{file.text()}: {e}") }
}

fn check(plan_file: cli.File, run_folder: cli.File, options: Check) -> Outcome {
  plan = read_plan(plan_file)
  run = io.Folder.open_to_read(run_folder.path())
  seen = survey.read_run(run, plan)
  found = diagnosis.diagnose(seen.plan, seen.readings, seen.plan.mistakes_to_try())

  Console.print(report.scores(seen, found, options.all))
  match found.verdict {
    :as_planned => {
      Console.print("The trays were loaded as planned, so there's nothing to correct.")
      :in_order
    }
    :undecided => {
      Console.print(report.undecided(seen, found).trim_end())
      :undecided
    }
    :correct(mistake) => {
      Console.print("Proposed correction: {plan.describe(mistake)}.")
      :proposed
    }
  }
}

fn main() -> u8 {
  options = cli.read<Options>("plate") catch e { return cli.report(e) }
  outcome = match options.command {
    :check(plan, run, flags) => check(plan, run, flags)
  } catch e {
    return io.report(Outcome.failed.exit_code, "plate: {system.unquoted_line("{e}")}")
  }

  outcome.exit_code
}
