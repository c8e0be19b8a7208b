// Scores each mistake against the controls, and decides whether one of them is to be corrected.
import ./corrections
import ./mistakes { Mistake }
import ./plans { Plan, Range, Slot }
import ./trays { Shape, Well }

part specs/diagnosis, proofs/diagnosis

// By the well in which each was measured. A well with no usable reading is left out.
pub type Readings = Map<Well, F64>

// What one control says about one mistake.
pub table Finding        | is_miss: Bool {
  fits                   | false
  out_of_range           | true
  unread                 | false
  no_room                | false  // It's pushed off the tray.
  no_room_but_row_loaded | true   // It's pushed off by skipping a row that's shown to be loaded.
}

// Returns what this well of the plan has to read, wherever the mistake puts it. Returns none if it
// doesn't count as a control.
pub fn expected_range(plan: Plan, mistake: Mistake, well: Well, slot: Slot) -> Range? {
  proved require identical(plan.slots.get(well), some(slot))

  claim identical(result, range_of(plan, mistake, well, slot))

  if slot.is_ignored { none } else { range_if_counted(plan, mistake, well, slot) }
}

// Returns the range that applies to this well of the plan, even if it's ignored.
inline fn range_if_counted(plan: Plan, mistake: Mistake, well: Well, slot: Slot) -> Range? {
  if is_judged_by_skipped_row(plan, mistake, well) { return plan.empty_range }
  if slot.sample.is_empty() { slot.range else plan.empty_range } else { slot.range }
}

// Whether this well's sample was never loaded, and is judged by its column of the skipped row.
pub fn is_judged_by_skipped_row(plan: Plan, mistake: Mistake, well: Well) -> Bool {
  plan.empty_range is not none and plan.is_never_loaded(mistake, well)
}

// One mistake, as it's tried against a run's controls.
pub type Trial {
  plan: read Plan,
  readings: read Readings,
  mistake: Mistake,
  skips_loaded_row: Bool,
}

pub fn Trial.new(plan: Plan, readings: Readings, mistake: Mistake) -> Trial {
  Trial { plan, readings, mistake, skips_loaded_row: skips_loaded_row(plan, readings, mistake) }
}

// Judges the control that was planned for this well, and expects this range. This and its neighbors
// are inline because scoring calls them for every control of every mistake.
pub inline fn Trial.judge(self, well: Well, range: Range) -> Finding {
  if @plan.empty_range is none and @plan.is_never_loaded(@mistake, well) {
    return if @skips_loaded_row { :no_room_but_row_loaded } else { :no_room }
  }

  compare(@readings, @mistake.measured_at(@plan.shape, well), range)
}

inline fn compare(readings: Readings, measured: Well, range: Range) -> Finding {
  reading = readings.get(measured) else return :unread
  if range.low <= reading <= range.high { :fits } else { :out_of_range }
}

// Whether the mistake skips a row that its own controls show to be loaded. Only then does a control
// that was pushed off count against it, since another sample may read just as that control would.
fn skips_loaded_row(plan: Plan, readings: Readings, mistake: Mistake) -> Bool {
  claim result
    == (mistake is :skipped_row(tray, row) and is_shown_loaded(plan, readings, tray, row))

  :skipped_row(tray, row) = mistake else return false
  var has_witness = false
  for column in 0..plan.shape.columns {
    invariant has_witness
      == any seen, its in plan.slots { seen.column < column and is_witness(seen, its, tray, row) }
    invariant every seen, its in plan.slots {
      if seen.column < column and is_witness(seen, its, tray, row) and its.range is some(own) {
        was_measured_within(plan, readings, :as_planned, seen, own)
      }
    }

    well = Well { tray, row, column }
    slot = plan.slots.get(well) else continue
    range = slot.range else continue
    if slot.sample.is_empty() or slot.is_ignored { continue }
    if compare(readings, well, range) is not :fits { return false }
    has_witness = true
  }

  has_witness
}

// How many controls fit a mistake, how many rule it out, and how many have no reading to go by.
pub data Score { mistake: Mistake, fits: Int, misses: Int, unread: Int }

pub fn Score.fits_every_control(self) -> Bool { @misses == 0 and @unread == 0 }

// The wells that may count as controls. They're picked out once, as most of a plan's wells don't.
fn wells_to_score(plan: Plan) -> Map<Well, Slot> {
  claim has_every_control(plan, result)

  plan.slots.filter((well, slot) => may_count(plan, well, slot))
}

fn may_count(plan: Plan, well: Well, slot: Slot) -> Bool {
  may_be_empty = slot.sample.is_empty() or well.row == plan.shape.rows - 1
  slot.range is not none or (plan.empty_range is not none and may_be_empty)
}

fn score_of(plan: Plan, readings: Readings, wells: Map<Well, Slot>, mistake: Mistake) -> Score {
  proved require has_every_control(plan, wells)

  claim result.mistake == mistake
  claim result.fits_every_control() == fits_every_control(plan, readings, mistake)
  claim (result.misses != 0) == is_ruled_out(plan, readings, mistake)

  prove every well, slot in plan.slots {
    wells.has(well) or range_of(plan, mistake, well, slot) is none
  }

  trial = Trial(plan, readings, mistake)
  var tally = Score { mistake, fits: 0, misses: 0, unread: 0 }
  for well, slot in wells {
    invariant tally.mistake == mistake and tally.misses >= 0 and tally.unread >= 0
    invariant tally.fits_every_control() == every seen, its in wells {
      _rest.has(seen) or fits_well(plan, readings, mistake, seen, its)
    }

    invariant (tally.misses != 0) == any seen, its in wells {
      not _rest.has(seen) and misses_well(plan, readings, mistake, seen, its)
    }

    range = expected_range(plan, mistake, well, slot) else continue
    finding = trial.judge(well, range)
    if finding is :fits {
      tally.fits += 1
    } else if finding.is_miss {
      tally.misses += 1
    } else {
      tally.unread += 1
    }
  }

  tally
}

pub type Verdict =
  | as_planned
  | correct(Mistake)
  | withheld(Mistake, FalseBlank)  // The controls single it out, but it isn't safe to correct.
  | undecided

// A well whose folder a correction would label as empty, though it has no reading in this range.
pub data FalseBlank { measured: Well, range: Range }

pub data Diagnosis { scores: List<Score>, verdict: Verdict }

pub fn diagnose(plan: Plan, readings: Readings, tried: [Mistake]) -> Diagnosis {
  // A correction is proposed only when it alone among the mistakes tried fits every control.
  // These two state SPEC.md's rule in its own words, though `stands_alone` below says more.
  claim if result.verdict is :correct(mistake) {
    mistake is not :as_planned
      and tried.has(mistake)
      and fits_every_control(plan, readings, mistake)
  }

  claim if result.verdict is :correct(mistake) {
    every other in tried {
      other == mistake or not fits_every_control(plan, readings, other)
    }
  }

  // A lost reading never decides the matter, and a run isn't called sound while there's doubt.
  claim if result.verdict is :correct(mistake) { stands_alone(plan, readings, tried, mistake) }
  claim if result.verdict is :as_planned { stands_alone(plan, readings, tried, :as_planned) }

  // A run isn't called sound, or corrected for something else, while a row may have been skipped.
  claim every mistake in tried {
    if is_possible_skip(plan, readings, mistake) {
      result.verdict is :undecided or result.verdict == :correct(mistake)
    }
  }

  // With no range for an empty well, skipping the last row never stands alone, as whatever fits it
  // also fits the plan.
  claim if result.verdict is :correct(mistake) and tried.has(:as_planned) {
    plan.empty_range is not none or not mistake.skips_last_row(plan.shape)
  } by {
    if result.verdict is :correct(found) { last_row_leaves_plan_open(plan, readings, found) }
  }

  // Whichever of the mistakes was really made, the verdict is never another one.
  claim every real in tried {
    if could_be_measured(plan, readings, real) {
      match result.verdict {
        :as_planned => real is :as_planned
        :correct(mistake) | :withheld(mistake, _) => real == mistake
        :undecided => true
      }
    }
  }

  // If the controls do single something out, there's a verdict.
  claim if result.verdict is :undecided {
    every mistake in tried { not stands_alone(plan, readings, tried, mistake) }
  }

  // Ignoring a well never gets a folder labeled as empty that doesn't read so, and a correction is
  // withheld for no other reason.
  claim if result.verdict is :correct(mistake) { has_no_false_blank(plan, readings, mistake) }
  claim if result.verdict is :withheld(mistake, _) {
    stands_alone(plan, readings, tried, mistake) and any well, slot in plan.slots {
      slot.is_ignored and is_false_blank(plan, readings, mistake, well, slot)
    }
  }

  prove every real in tried {
    if could_be_measured(plan, readings, real) { not is_ruled_out(plan, readings, real) }
  } by {
    if could_be_measured(plan, readings, real) { what_happened_has_no_miss(plan, readings, real) }
  }

  wells = wells_to_score(plan)
  scores = tried.map(mistake => score_of(plan, readings, wells, mistake))
  verdict = decide(scores)
  if verdict is :correct(mistake) and find_false_blank(plan, readings, mistake) is some(blank) {
    return Diagnosis { verdict: :withheld(mistake, blank), scores }
  }

  Diagnosis { verdict, scores }
}

fn decide(scores: [Score]) -> Verdict {
  best = scores.first_where(score => score.fits_every_control()) else return :undecided
  if scores.any(other => other.mistake != best.mistake and other.misses == 0) { return :undecided }
  if best.mistake is :as_planned { :as_planned } else { :correct(best.mistake) }
}

// An ignored well isn't scored, so the scores don't show that its folder may be labeled as empty.
fn find_false_blank(plan: Plan, readings: Readings, mistake: Mistake) -> FalseBlank? {
  require mistake.is_within(plan.shape)

  claim (result is not none) == any well, slot in plan.slots {
    slot.is_ignored and is_false_blank(plan, readings, mistake, well, slot)
  }

  if plan.empty_range is none { return none }
  for well, slot in plan.slots {
    if not slot.is_ignored { continue }
    measured = mistake.measured_at(plan.shape, well)
    is_moved_empty = slot.sample.is_empty() and measured != well
    if not is_moved_empty and not plan.is_never_loaded(mistake, well) { continue }
    range = range_if_counted(plan, mistake, well, slot) else panic("each empty well has a range")
    if compare(readings, measured, range) is not :fits { return FalseBlank { measured, range } }
  }

  none
}
