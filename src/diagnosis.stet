// Scores each mistake against the controls, and decides whether one of them is to be corrected.
import ./mistakes { Mistake }
import ./plans { Control, Plan }
import ./trays { Well }

// By the well in which each was measured. A well with no usable reading is left out.
pub type Readings = Map<Well, F64>

// What one control says about one mistake.
pub type Finding = fits | out_of_range | pushed_off | unread

pub fn judge(plan: Plan, readings: Readings, mistake: Mistake, control: Control) -> Finding {
  if plan.is_never_loaded(mistake, control.well) { return :pushed_off }
  reading = readings.get(mistake.measured_at(plan.shape, control.well)) else return :unread
  if control.low <= reading <= control.high { :fits } else { :out_of_range }
}

// Whether the mistake skips a row that its own controls show to be loaded. Only then does a control
// that was pushed off count against it, since another sample may read just as that control would.
pub fn skips_loaded_row(plan: Plan, readings: Readings, mistake: Mistake) -> Bool {
  claim result
    == (mistake is :skipped_row(tray, row) and is_shown_loaded(plan, readings, tray, row))

  :skipped_row(tray, row) = mistake else return false
  witnesses = plan.controls.filter(control => {
    control.well.tray == tray and control.well.row == row and plan.has_sample(control.well)
  })

  not witnesses.is_empty()
    and witnesses.all(control => judge(plan, readings, :as_planned, control) is :fits)
}

// How many controls fit a mistake, how many rule it out, and how many have no reading to go by.
pub data Score { mistake: Mistake, fits: Int, misses: Int, unread: Int }

pub fn Score.fits_every_control(self) -> Bool { @misses == 0 and @unread == 0 }

fn score_of(plan: Plan, readings: Readings, mistake: Mistake) -> Score {
  claim result.mistake == mistake
  claim result.fits_every_control() == fits_every_control(plan, readings, mistake)
  claim (result.misses != 0) == is_ruled_out(plan, readings, mistake)

  is_pushed_off_a_miss = skips_loaded_row(plan, readings, mistake)
  var tally = Score { mistake, fits: 0, misses: 0, unread: 0 }
  for control in plan.controls {
    match judge(plan, readings, mistake, control) {
      :fits => tally.fits += 1
      :out_of_range => tally.misses += 1
      :pushed_off if is_pushed_off_a_miss => tally.misses += 1
      :pushed_off | :unread => tally.unread += 1
    }
  }

  tally
}

pub type Verdict = as_planned | correct(Mistake) | undecided

pub data Diagnosis { scores: List<Score>, verdict: Verdict }

pub fn diagnose(plan: Plan, readings: Readings, tried: [Mistake]) -> Diagnosis {
  // A correction is proposed only when it alone among the mistakes tried fits every control.
  claim if result.verdict is :correct(mistake) {
    mistake is not :as_planned
      and tried.has(mistake)
      and fits_every_control(plan, readings, mistake)
  }

  claim if result.verdict is :correct(mistake) {
    every other in tried {
      other == mistake or not fits_every_control(plan, readings, other)
    }
  }

  // A lost reading never decides the matter, and a run isn't called sound while there's doubt.
  claim if result.verdict is :correct(mistake) { stands_alone(plan, readings, tried, mistake) }
  claim if result.verdict is :as_planned { stands_alone(plan, readings, tried, :as_planned) }

  // A run isn't called sound, or corrected for something else, while a row may have been skipped.
  claim every mistake in tried {
    if is_possible_skip(plan, readings, mistake) {
      result.verdict is :undecided or result.verdict == :correct(mistake)
    }
  }

  // Skipping the last row never stands alone, as whatever fits it also fits the plan.
  claim if result.verdict is :correct(mistake) and tried.has(:as_planned) {
    not mistake.skips_last_row(plan.shape)
  }

  // Whichever of the mistakes was really made, the verdict is never another one.
  claim every real in tried {
    if could_be_measured(plan, readings, real) {
      match result.verdict {
        :as_planned => real is :as_planned
        :correct(mistake) => real == mistake
        :undecided => true
      }
    }
  }

  // If the controls do single something out, there's a verdict.
  claim if result.verdict is :undecided {
    every mistake in tried { not stands_alone(plan, readings, tried, mistake) }
  }

  scores = tried.map(mistake => score_of(plan, readings, mistake))
  Diagnosis { verdict: decide(scores), scores }
}

fn decide(scores: [Score]) -> Verdict {
  best = scores.first_where(score => score.fits_every_control()) else return :undecided
  if scores.any(other => other.mistake != best.mistake and other.misses == 0) { return :undecided }
  if best.mistake is :as_planned { :as_planned } else { :correct(best.mistake) }
}

spec fn stands_alone(plan: Plan, readings: Readings, tried: [Mistake], mistake: Mistake) -> Bool {
  fits_every_control(plan, readings, mistake)
    and every other in tried { other == mistake or is_ruled_out(plan, readings, other) }
}

spec fn fits_every_control(plan: Plan, readings: Readings, mistake: Mistake) -> Bool {
  every control in plan.controls {
    not plan.is_never_loaded(mistake, control.well)
      and reading_of(plan, readings, mistake, control.well) is some(reading)
      and control.low <= reading <= control.high
  }
}

spec fn is_ruled_out(plan: Plan, readings: Readings, mistake: Mistake) -> Bool {
  any control in plan.controls {
    if plan.is_never_loaded(mistake, control.well) {
      mistake is :skipped_row(tray, row) and is_shown_loaded(plan, readings, tray, row)
    } else {
      reading_of(plan, readings, mistake, control.well) is some(reading)
        and not (control.low <= reading <= control.high)
    }
  }
}

// A skipped row that explains every control that it leaves on the tray, and isn't shown to be
// loaded.
spec fn is_possible_skip(plan: Plan, readings: Readings, mistake: Mistake) -> Bool {
  mistake is :skipped_row(tray, row)
    and not is_shown_loaded(plan, readings, tray, row)
    and every control in plan.controls {
      plan.is_never_loaded(mistake, control.well)
        or reads_in_range(plan, readings, mistake, control)
    }
}

spec fn is_shown_loaded(plan: Plan, readings: Readings, tray: Size, row: Size) -> Bool {
  (any control in plan.controls { is_sample_in_row(plan, control.well, tray, row) })
    and every control in plan.controls {
      if is_sample_in_row(plan, control.well, tray, row) {
        reads_in_range(plan, readings, :as_planned, control)
      }
    }
}

spec fn is_sample_in_row(plan: Plan, well: Well, tray: Size, row: Size) -> Bool {
  well.tray == tray and well.row == row and plan.slots.get(well) is some(slot) and slot.sample != ""
}

spec fn reads_in_range(plan: Plan, readings: Readings, mistake: Mistake, control: Control) -> Bool {
  reading_of(plan, readings, mistake, control.well) is some(reading)
    and control.low <= reading <= control.high
}

spec fn reading_of(plan: Plan, readings: Readings, mistake: Mistake, planned: Well) -> F64? {
  if not (mistake.is_within(plan.shape) and plan.shape.has(planned)) { return none }
  readings.get(mistake.measured_at(plan.shape, planned))
}

// Whether trays that were loaded this way could give these readings, some of which may be missing.
// This goes by where the samples really are, and shares nothing with the scoring. The samples that
// aren't controls may read anything.
spec fn could_be_measured(plan: Plan, readings: Readings, real: Mistake) -> Bool {
  real.is_within(plan.shape) and every control in plan.controls {
    every well, reading in readings {
      is_true_of(plan, real, control, well, control.low <= reading <= control.high)
    }
  }
}

// A control reads within its range wherever it's put. A skipped row reads as a control with no
// sample would, and not as the control that was meant to be there.
spec fn is_true_of(plan: Plan, real: Mistake, control: Control, well: Well, fits: Bool) -> Bool {
  if real.puts(plan.shape, control.well, well) { return fits }
  if not real.skips(well) { return true }
  has_sample = plan.slots.get(control.well) is some(slot) and slot.sample != ""
  if has_sample { well != control.well or not fits } else { fits }
}
