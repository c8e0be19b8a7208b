// Words a diagnosis for the person who has to approve it.
import shlex
import system
import unicode
import ./corrections { Correction, Move }
import ./diagnosis { Diagnosis, FalseBlank, Score }
import ./mistakes { Mistake }
import ./plans { Plan }
import ./survey { Survey }
import ./warnings

const usual_score_count = 5

// Lists the best scores first. No mistake is left out unless a control rules it out.
pub fn scores(plan: Plan, found: Diagnosis, shows_all: Bool) -> Text {
  var rows: List<List<Text>> = [["fit", "miss", "unread", "explanation"]]
  for rank, score in ranked(found) {
    if rank >= usual_score_count and score.misses > 0 and not shows_all { break }
    rows.push(["{score.fits}", "{score.misses}", "{score.unread}", plan.describe(score.mistake)])
  }

  var text = unicode.format_table(rows, [:right, :right, :right])
  hidden = found.scores.size - (rows.size - 1)
  if hidden > 0 {
    text.add("The controls rule out {hidden} more, which --all lists.\n")
  }

  text
}

fn ranked(found: Diagnosis) -> List<Score> {
  found.scores.sorted_by(score => (score.misses, score.unread))
}

// Says why nothing is proposed, and what the closest explanation lacks.
pub fn undecided(run: Survey, found: Diagnosis) -> Text {
  standing = found.scores.count(score => score.misses == 0)
  closest = ranked(found)[0]
  reason = if standing > 1 {
    "the controls leave {standing} explanations open"
  } else {
    "nothing that was tried fits every control"
  }

  text = "No correction is proposed: {reason}.\n"
  if closest.fits_every_control() { return text }
  text + as_closest(run, closest.mistake)
}

// Says why a mistake that the controls single out isn't proposed.
pub fn withheld(run: Survey, mistake: Mistake, blank: FalseBlank) -> Text {
  "No correction is proposed: {run.plan.slots[blank.measured].folder} would be labeled as empty, "
    + "but has no reading from {blank.range.low} to {blank.range.high}.\n"
    + as_closest(run, mistake)
}

fn as_closest(run: Survey, mistake: Mistake) -> Text {
  "The closest is \"{run.plan.describe(mistake)}\":\n{indented(evidence(run, mistake))}"
}

fn indented(lines: [Text]) -> Text { lines.map(line => "  {line}\n").join("") }

pub fn proposal(run: Survey, mistake: Mistake, correction: Correction) -> Text {
  moves = corrections.moves_to_undo(run.plan, mistake)
  "Proposed correction: {correction.mistake}.\n{indented(correction.evidence)}\n"
    + table_of_moves(run.plan, moves)
    + lost_samples(run.plan, mistake)
    + warnings.about_moves(run, moves)
}

fn table_of_moves(plan: Plan, moves: [Move]) -> Text {
  var rows: List<List<Text>> = [["folder", "label", "new name", "new label"]]
  for move in moves {
    (from, to) = (plan.slots[move.from], plan.slots[move.to])
    rows.push([from.folder, shown(from.sample), to.folder, shown(move.label)])
  }

  unicode.format_table(rows, [])
}

fn lost_samples(plan: Plan, mistake: Mistake) -> Text {
  var text = ""
  for well, slot in plan.slots {
    if plan.is_never_loaded(mistake, well) {
      text.add("{slot.sample}, planned for {slot.folder}, was never loaded.\n")
    }
  }

  text
}

// Returns a line to paste into a shell, which repeats the options that `apply` needs. `empty` is
// the value of --empty as it was typed. The line is bytes, since a file's name needn't be UTF-8.
pub fn how_to_approve(
  plan: Plan,
  empty: Str?,
  plan_file: Str,
  run_folder: Str,
  code: Str,
) -> List<u8> {
  var words: List<Text> = ["plate", "apply"]
  if empty is some(range) { words.push("--empty={shlex.quote(range)}") }
  for _, slot in plan.slots {
    if slot.is_ignored { words.push("--ignore={shlex.quote(slot.folder)}") }
  }

  if plan_file.starts_with("-") or run_folder.starts_with("-") { words.push("--") }
  for operand in [plan_file, run_folder, code] { words.push(shlex.quote(operand)) }
  system.raw_name_bytes("To approve it, run: {words.join(" ")}\n")
}

// Returns a line for each well that counts as a control, with what it read if this was the mistake,
// and one for each well that's ignored.
pub fn evidence(run: Survey, mistake: Mistake) -> List<Text> {
  claim names_ignored_wells(run.plan, result)

  plan = run.plan
  trial = diagnosis.Trial(plan, run.readings, mistake)
  plan.slots.filter_map((well, slot) => {
    if slot.is_ignored { return "{slot.folder} is ignored" }
    range = try diagnosis.expected_range(plan, mistake, well, slot)
    measured = mistake.measured_at(plan.shape, well)
    folder = plan.slots[measured].folder
    finding = trial.judge(well, range)
    found = match finding {
      :fits | :out_of_range => "{folder} read {run.readings[measured]}"
      :no_room | :no_room_but_row_loaded => "there was no room to load it"
      :unread => "{folder} has no reading"
    }

    contents = if diagnosis.is_judged_by_skipped_row(plan, mistake, well) {
      "(empty, as {slot.sample} was never loaded)"
    } else {
      shown(slot.sample)
    }

    remark = if finding.is_miss { ", a miss" } else { "" }
    "{slot.folder} {contents} expects {range.low} to {range.high}: {found}{remark}"
  })
}

pub spec fn names_ignored_wells(plan: Plan, lines: [Text]) -> Bool {
  every _, slot in plan.slots {
    if slot.is_ignored { lines.has("{slot.folder} is ignored") }
  }
}

fn shown(sample: Str) -> Text {
  if sample.is_empty() { "(empty)" } else { sample }
}
