// The command line of plate, which finds how a tray was misloaded and corrects its results.
import cli
import io
import printf
import system
import ./corrections { Correction }
import ./diagnosis { Diagnosis }
import ./journal
import ./mistakes { Mistake }
import ./mover
import ./obstacles
import ./permissions
import ./plans { Plan, Range }
import ./problem { Problem }
import ./relabeling
import ./report
import ./stranded
import ./survey { Survey }
import ./warnings

// Measurements are never altered: nothing is removed or opened for writing, and the two calls that
// could replace a file are only made on a name that was just seen to be free.
claim never uses files except [
  files.read,
  io.Folder.open_to_edit,
  io.Folder.lock,
  io.Folder.sync,
  io.Folder.make_folders,
  io.Folder.save_new,
  io.Folder.rename_new,
  relabeling.rename_if_free,
  relabeling.save_if_free,
  permissions.check_may_write_in,
]

// A correction begins only by being approved.
claim never uses journal.begin except [approve]

// Nothing else changes a run's folders, or marks a correction's progress.
claim never uses relabeling.rename_if_free except [mover.carry_out]
claim never uses relabeling.save_if_free except [mover.carry_out]
claim never uses journal.mark except [mover.carry_out]
claim never uses io.Folder.rename_new except [mover.carry_out, journal.begin]
claim never uses io.Folder.save_new except [mover.carry_out, journal.begin]

// What's carried out was just approved, or else is the latest correction on record.
claim before mover.carry_out(_, entry) {
  (last journal.begin returned begun and identical(begun, entry))
    or (last journal.latest returned some(latest) and identical(latest, entry))
}

// A correction is only worked out for the verdict's mistake, in the run that was judged.
claim before propose(run, mistake, _) {
  last diagnosis.diagnose returned diagnosed
    and diagnosed.verdict == :correct(mistake)
    and last survey.read_run returned seen
    and identical(seen, run)
}

// A run is surveyed by the plan that was just parsed.
claim before survey.read_run(_, plan) {
  last plans.parse returned parsed and identical(parsed, plan)
}

// Every command judges all the plausible mistakes, by the plan and the readings of that survey.
claim before diagnosis.diagnose(plan, readings, tried) {
  (every mistake: Mistake { tried.has(mistake) == plan.is_plausible(mistake) })
    and last survey.read_run returned seen
    and identical(seen.plan, plan)
    and identical(seen.readings, readings)
}

// Works out how a tray of samples was misloaded, and renames its result folders to match.
data Options { command: Command }

type Command =
  | check(plan: cli.File, run: cli.File, Check)  // score the mistakes, and propose a correction
  // approve the correction that has this code
  | apply(plan: cli.File, run: cli.File, code: Text, Apply)
  | finish(run: cli.File)  // finish a correction that was interrupted

data Check {
  all: Bool,           // list every mistake that was tried
  empty: TypedRange?,  // what an empty well reads
  ignore: List<Text>,  // don't count the control that was planned for this folder
}

data Apply {
  empty: TypedRange?,  // what an empty well reads, as it was given to check
  ignore: List<Text>,  // a control that isn't to count, as it was given to check
}

// A range, with its spelling for the command that `check` prints.
data TypedRange { range: Range, spelling: Text }

TypedRange is Shown {
  fn text(self) -> Text { @spelling }
}

TypedRange is FromText {
  misfit = "must be two numbers as LOW:HIGH, with LOW no higher"

  fn read(text: Str) -> TypedRange? {
    TypedRange { range: try plans.parse_range(text), spelling: text }
  }
}

Options is cli.Cli { command as "COMMAND" }
Check is cli.Cli { empty as "--empty LOW:HIGH", ignore as "--ignore NAME" }
Apply is cli.Cli { empty as "--empty LOW:HIGH", ignore as "--ignore NAME" }

table Outcome | exit_code: u8 {
  in_order    | 0
  proposed    | 1
  failed      | 2
  undecided   | 3
}

fn read_plan(file: cli.File, empty: Range?, ignored: [Text]) -> Plan {
  text = io.read_text(file.path())
  plans.parse(text, empty, ignored) catch e { fail Problem("{file.text()}: {e}") }
}

fn examine(run: io.Folder, plan: Plan) -> (Survey, Diagnosis) {
  seen = survey.read_run(run, plan)
  found = diagnosis.diagnose(seen.plan, seen.readings, seen.plan.mistakes_to_try())
  (seen, found)
}

// Folders that are partway through a correction mustn't be diagnosed.
fn next_number(latest: journal.Entry?) -> Int {
  entry = latest else return 1
  number = entry.correction.number
  if entry.stage is not :done {
    fail Problem("correction {number} was interrupted, and `plate finish` has to complete it first")
  }

  number.checked_add(1) else fail Problem("there's no number left for another correction")
}

fn propose(seen: Survey, mistake: Mistake, number: Int) -> Correction {
  proved require diagnosis.fits_every_control(seen.plan, seen.readings, mistake)
  proved require diagnosis.has_no_false_blank(seen.plan, seen.readings, mistake)

  // With --empty, no folder is labeled as empty unless it read as that empty well should.
  claim if seen.plan.empty_range is some(empty) {
    corrections.blanks_only_empty_wells(seen.plan, seen.readings, empty, result.cycles)
  }

  claim result.number == number
  claim report.names_ignored_wells(seen.plan, result.evidence)
  claim last corrections.cycles_to_undo(plan, undone) returned found
    and identical(plan, seen.plan)
    and undone == mistake
    and result.cycles == found
  claim last corrections.readings_to_record(plan, readings, moves) returned recorded
    and identical(plan, seen.plan)
    and identical(readings, seen.readings)
    and moves == result.cycles
    and identical(result.readings, some(recorded))

  cycles = corrections.cycles_to_undo(seen.plan, mistake)
  Correction {
    number,
    mistake: seen.plan.describe(mistake),
    evidence: report.evidence(seen, mistake),
    cycles,
    readings: corrections.readings_to_record(seen.plan, seen.readings, cycles),
  }
}

fn check(plan_file: cli.File, run_folder: cli.File, options: Check) -> Outcome {
  claim never uses files except [files.read, io.Folder.lock]
  claim before plans.parse(_, empty, ignored) {
    identical(empty, options.empty?.range) and ignored == options.ignore
  }

  claim if succeeds {
    last diagnosis.diagnose returned diagnosed and match diagnosed.verdict {
      :as_planned => result is :in_order
      :correct(_) => result is :proposed
      :withheld(_, _) | :undecided => result is :undecided
    }
  }

  plan = read_plan(plan_file, options.empty?.range, options.ignore)
  run = io.Folder.open_to_read(run_folder.path())
  lock = run.lock(shared: true)
  number = next_number(journal.latest(run))
  (seen, found) = examine(run, plan)
  _ = take lock  // A pager that's left open shouldn't hold up a correction.

  Console.print(report.scores(seen.plan, found, options.all) + warnings.about_run(seen))
  match found.verdict {
    :as_planned => {
      Console.print("The folders match the plan, so there's nothing to correct.")
      :in_order
    }
    :undecided => {
      Console.print(report.undecided(seen, found).trim_end())
      :undecided
    }
    :withheld(mistake, blank) => {
      Console.print(report.withheld(seen, mistake, blank).trim_end())
      :undecided
    }
    :correct(mistake) => {
      correction = propose(seen, mistake, number)
      Console.print(report.proposal(seen, mistake, correction))
      Stdout.write(
        report.how_to_approve(
          seen.plan,
          options.empty?.spelling,
          plan_file.text(),
          run_folder.text(),
          correction.code(),
        )
      )
      :proposed
    }
  }
}

fn apply(plan_file: cli.File, run_folder: cli.File, code: Str, options: Apply) -> Outcome {
  claim before plans.parse(_, empty, ignored) {
    identical(empty, options.empty?.range) and ignored == options.ignore
  }

  // A correction's record names every control that was ignored in approving it.
  claim before journal.begin(_, begun) {
    every folder in options.ignore { begun.evidence.has("{folder} is ignored") }
  }

  run = io.Folder.open_to_edit(run_folder.path())
  _lock = run.lock()
  latest = journal.latest(run)
  entry = if latest is some(recorded) and recorded.correction.code() == code {
    recorded
  } else {
    number = next_number(latest)
    approve(run, read_plan(plan_file, options.empty?.range, options.ignore), number, code)
  }

  complete(run, entry)
  report_done(entry)
}

// Works the correction out again, so that a code is no use once the run or the plan has changed.
fn approve(run: io.Folder, plan: Plan, number: Int, code: Str) -> journal.Entry {
  claim before journal.begin(_, begun) {
    last Correction.code(begun) returned its_code and its_code == code
  }

  claim before journal.begin(_, begun) {
    last propose returned proposal and identical(proposal, begun)
  }

  claim before journal.begin(_, begun) { obstacles.check_way_is_clear(_, begun) returned _ }
  claim never uses files except [files.read, permissions.check_may_write_in, journal.begin]

  (seen, found) = examine(run, plan)
  :correct(mistake) = found.verdict else fail Problem("no correction is proposed for this run")
  correction = propose(seen, mistake, number)
  if correction.code() != code {
    fail Problem(
      "that isn't the code of the correction that's proposed now, so check the run again"
    )
  }

  obstacles.check_way_is_clear(run, correction)
  journal.begin(run, correction)
}

fn finish(run_folder: cli.File) -> Outcome {
  // Whatever the journal says, it doesn't succeed while a folder is relabeled and not in its place.
  claim if succeeds { stranded.are_all_in_place() }
  claim before mover.carry_out { stranded.check_all_are_in_place never called }

  run = io.Folder.open_to_edit(run_folder.path())
  _lock = run.lock()
  entry = journal.latest(run) else {
    stranded.check_all_are_in_place(run)
    Console.print("No correction has been approved, so there's nothing to finish.")
    return :in_order
  }

  complete(run, entry)
  stranded.check_all_are_in_place(run) catch e {
    if entry.stage is :done { fail e }
    fail Problem("correction {entry.correction.number} is done, but {e}")
  }

  report_done(entry)
}

fn complete(run: io.Folder, entry: journal.Entry) {
  number = entry.correction.number
  mover.carry_out(run, entry) catch e {
    fail Problem("{e}. Correction {number} is unfinished: mend that, and run `plate finish`")
  }
}

fn report_done(entry: journal.Entry) -> Outcome {
  state = if entry.stage is :done { "was already done" } else { "is done" }
  mistake = printf.replace_control_chars(entry.correction.mistake)
  Console.print("Correction {entry.correction.number} {state}: {mistake}.")
  :in_order
}

fn main() -> u8 {
  // A check's exit code tells its verdict, and one that fails never passes for a verdict.
  claim not check returned :in_order or result == unless_lost(0)
  claim not check returned :proposed or result == unless_lost(1)
  claim not check returned :undecided or result == unless_lost(3)
  claim not check failed _ or result == 2

  // Nor does any command whose output was lost.
  claim result == 2 or cli.report called or last Stdout.flush returned :done
  claim before Console.print { Stdout.flush never called }

  options = cli.read<Options>("plate") catch e { return cli.report(e) }
  outcome = match options.command {
    :check(plan, run, flags) => check(plan, run, flags)
    :apply(plan, run, code, flags) => apply(plan, run, code, flags)
    :finish(run) => finish(run)
  } catch e {
    return report_failure("{e}")
  }

  if Stdout.flush() is :failed(reason) {
    return report_failure("the command ran to its end, but its output was lost: {reason}")
  }

  outcome.exit_code
}

spec fn unless_lost(exit_code: u8) -> u8 {
  if last Stdout.flush returned :done { exit_code } else { 2 }
}

fn report_failure(message: Str) -> u8 {
  io.report(Outcome.failed.exit_code, "plate: {system.unquoted_line(message)}")
}
