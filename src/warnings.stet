// The lines of a check that only warn. They change no verdict, exit code or approval code.
import ./corrections { Move }
import ./plans { Plan }
import ./survey { Survey }

// These follow the scores, whatever the verdict.
pub fn about_run(run: Survey) -> Text {
  line("Labeled as empty, though the plan has a sample", run.emptied)
    + line("Trays not in the plan, so not tried in any swap", run.other_trays)
}

// These end a proposal.
pub fn about_moves(run: Survey, moves: [Move]) -> Text {
  blanked = moves.filter(move => is_blanked_unscored(run.plan, move)).map(move => {
    reading = run.readings.get(move.from).map(number => "{number}") else "no reading"
    "{run.plan.slots[move.from].folder} ({reading})"
  })

  unread = moves
    .filter(move => not run.readings.has(move.from))
    .map(move => copy run.plan.slots[move.from].folder)
  line("To be labeled as empty, whatever they read", blanked)
    + line("No reading, so approve only if the instrument has finished", unread)
}

// Whether the folder gets an empty label without having been scored against --empty. With that
// option, it's only so for one that takes an ignored well's name.
fn is_blanked_unscored(plan: Plan, move: Move) -> Bool {
  move.label.is_empty() and (plan.empty_range is none or plan.slots[move.to].is_ignored)
}

// Returns a line that lists the items, or nothing if there are none.
fn line(heading: Str, items: [Text]) -> Text {
  if items.is_empty() { "" } else { "{heading}: {items.join(", ")}\n" }
}
