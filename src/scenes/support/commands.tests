// Runs the program's commands, and names the answers that several tests expect.
import server/scenarios { CommandResult, main_host, read_file, run_command }
import ./lab

// The operands of a command that is told what an empty well reads.
pub const with_empty = "--empty=-0.5:0.5 plan.csv run"

pub fn run_check() -> CommandResult { run_command("check plan.csv run") }

pub fn check_with_empty() -> CommandResult { run_command("check plan.csv run --empty=-0.5:0.5") }

// Runs a command, and expects it to leave every file of the run as it was.
pub fn run_without_change(command: Str) -> CommandResult {
  before = lab.files()
  result = run_command(command)
  expect lab.files() == before
  result
}

// Returns the command with which `check` says to approve its proposal.
pub fn printed_approval(operands: Str = "plan.csv run") -> Text {
  (_, some(command)) = run_without_change("check {operands}").stdout.cut_text("run: plate ")
    else panic("nothing was proposed")
  command.trim()
}

// More than the changes that a small correction makes, so that a test can fail each of them.
pub const change_count = 80

// Fails the run's change with this number, and returns whether that left the correction unfinished.
pub fn interrupt(command: Str, change: Int) -> Bool {
  main_host().edit_disk(disk => disk.failing_changes = [change])
  code = run_command(command).exit_code
  main_host().edit_disk(disk => disk.failing_changes = [])
  code != 0
    and read_file("run/corrections/1.json") is not none
    and read_file("run/corrections/1.done") is none
}

// Approves the correction, and interrupts it soon after it has made this file.
pub fn stop_once_there_is(path: Str, operands: Str = "plan.csv run") {
  approval = printed_approval(operands)
  for change in 0..100 {
    _ = interrupt(approval, change)
    if read_file(path) is not none { return }
  }

  panic("{path} was never made")
}

pub fn refusal(message: Str) -> CommandResult {
  CommandResult { exit_code: 2, stderr: "plate: {message}\n" }
}

pub fn unfinished(reason: Str) -> CommandResult {
  refusal("{reason}. Correction 1 is unfinished: mend that, and run `plate finish`")
}

pub const nothing_proposed = refusal("no correction is proposed for this run")

pub const stale_code =
  refusal("that isn't the code of the correction that's proposed now, so check the run again")

pub const has_to_be_finished =
  refusal("correction 1 was interrupted, and `plate finish` has to complete it first")

pub const backward_done = CommandResult {
  stdout: "Correction 1 is done: tray T1 went in backward.\n",
}

pub const row_b_done = CommandResult {
  stdout: "Correction 1 is done: row B of tray T1 was skipped.\n",
}

pub const row_c_done = CommandResult {
  stdout: "Correction 1 is done: row C of tray T1 was skipped.\n",
}
