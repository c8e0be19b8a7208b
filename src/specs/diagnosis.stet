// The terms in which diagnosis.stet's claims are stated. None of this runs. It restates the rules
// on purpose, and mustn't call the scoring, or one slip would change both.
part of diagnosis

pub spec fn fits_every_control(plan: Plan, readings: Readings, mistake: Mistake) -> Bool {
  every well, slot in plan.slots { fits_well(plan, readings, mistake, well, slot) }
}

spec fn fits_well(
  plan: Plan,
  readings: Readings,
  mistake: Mistake,
  well: Well,
  slot: Slot,
) -> Bool {
  range = range_of(plan, mistake, well, slot) else return true
  not has_no_well_to_read(plan, mistake, well)
    and was_measured_within(plan, readings, mistake, well, range)
}

spec fn is_ruled_out(plan: Plan, readings: Readings, mistake: Mistake) -> Bool {
  any well, slot in plan.slots { misses_well(plan, readings, mistake, well, slot) }
}

spec fn misses_well(
  plan: Plan,
  readings: Readings,
  mistake: Mistake,
  well: Well,
  slot: Slot,
) -> Bool {
  range = range_of(plan, mistake, well, slot) else return false
  if has_no_well_to_read(plan, mistake, well) {
    mistake is :skipped_row(tray, row) and is_shown_loaded(plan, readings, tray, row)
  } else {
    reading_of(plan, readings, mistake, well) is some(reading) and not is_in(range, reading)
  }
}

spec fn stands_alone(plan: Plan, readings: Readings, tried: [Mistake], mistake: Mistake) -> Bool {
  fits_every_control(plan, readings, mistake)
    and every other in tried { other == mistake or is_ruled_out(plan, readings, other) }
}

// The range that README.md and NOTES.md say that a well expects. This mustn't call
// `expected_range`.
spec fn range_of(plan: Plan, mistake: Mistake, well: Well, slot: Slot) -> Range? {
  if slot.is_ignored { return none }
  if plan.empty_range is none { return slot.range }
  if slot.sample == "" { return slot.range else plan.empty_range }
  if plan.is_never_loaded(mistake, well) { plan.empty_range } else { slot.range }
}

spec fn has_no_well_to_read(plan: Plan, mistake: Mistake, well: Well) -> Bool {
  plan.empty_range is none and plan.is_never_loaded(mistake, well)
}

// Whether the well in which the mistake puts `planned` has a reading in this range.
spec fn was_measured_within(
  plan: Plan,
  readings: Readings,
  mistake: Mistake,
  planned: Well,
  range: Range,
) -> Bool {
  reading_of(plan, readings, mistake, planned) is some(reading) and is_in(range, reading)
}

spec fn reading_of(plan: Plan, readings: Readings, mistake: Mistake, planned: Well) -> F64? {
  if not (mistake.is_within(plan.shape) and plan.shape.has(planned)) { return none }
  readings.get(mistake.measured_at(plan.shape, planned))
}

spec fn is_in(range: Range, reading: F64) -> Bool { range.low <= reading <= range.high }

// A skipped row that explains every control that it leaves on the tray, and isn't shown to be
// loaded. That's only asked if there's no range for an empty well.
spec fn is_possible_skip(plan: Plan, readings: Readings, mistake: Mistake) -> Bool {
  plan.empty_range is none
    and mistake is :skipped_row(tray, row)
    and not is_shown_loaded(plan, readings, tray, row)
    and every well, slot in plan.slots {
      if slot.range is some(range) and not slot.is_ignored {
        plan.is_never_loaded(mistake, well)
          or was_measured_within(plan, readings, mistake, well, range)
      }
    }
}

spec fn is_shown_loaded(plan: Plan, readings: Readings, tray: Size, row: Size) -> Bool {
  (any well, slot in plan.slots { is_witness(well, slot, tray, row) })
    and every well, slot in plan.slots {
      if is_witness(well, slot, tray, row) and slot.range is some(range) {
        was_measured_within(plan, readings, :as_planned, well, range)
      }
    }
}

// Whether this is a control with a sample in that row, and so has a say in whether it was loaded.
spec fn is_witness(well: Well, slot: Slot, tray: Size, row: Size) -> Bool {
  well.tray == tray
    and well.row == row
    and slot.sample != ""
    and slot.range is not none
    and not slot.is_ignored
}

pub spec fn has_no_false_blank(plan: Plan, readings: Readings, mistake: Mistake) -> Bool {
  every well, slot in plan.slots { not is_false_blank(plan, readings, mistake, well, slot) }
}

// Whether correcting the mistake gives this well's name and an empty label to a folder that has no
// reading within the range for that empty well.
spec fn is_false_blank(
  plan: Plan,
  readings: Readings,
  mistake: Mistake,
  well: Well,
  slot: Slot,
) -> Bool {
  empty = plan.empty_range else return false
  (slot.sample == "" or plan.is_never_loaded(mistake, well))
    and not corrections.is_as_planned(plan, mistake, well)
    and not (reading_of(plan, readings, mistake, well) is some(reading)
      and suits_empty_well(empty, slot, reading))
}

// Whether an empty well that stands for this slot reads within the range that applies to it.
pub spec fn suits_empty_well(empty: Range, slot: Slot, reading: F64) -> Bool {
  if slot.sample == "" and slot.range is some(own) {
    is_in(own, reading)
  } else {
    is_in(empty, reading)
  }
}

// Whether trays that were loaded this way could give these readings, some of which may be missing.
// This goes by where the samples really are, and shares nothing with the scoring. The samples that
// aren't controls may read anything, and so may a well that's ignored.
spec fn could_be_measured(plan: Plan, readings: Readings, real: Mistake) -> Bool {
  real.is_within(plan.shape) and every planned, slot in plan.slots {
    slot.is_ignored or every well, reading in readings {
      match plan.empty_range {
        none => could_read_without_empty_range(plan, real, planned, slot, well, reading)
        some(empty) =>
          could_read_with_empty_range(plan.shape, real, empty, planned, slot, well, reading)
      }
    }
  }
}

// Whether `well` could have this reading, as far as the slot for `planned` goes. A control reads
// within its range wherever it's put. A skipped row reads as a control with no sample would, and
// not as the control that was meant to be there.
spec fn could_read_without_empty_range(
  plan: Plan,
  real: Mistake,
  planned: Well,
  slot: Slot,
  well: Well,
  reading: F64,
) -> Bool {
  range = slot.range else return true
  fits = is_in(range, reading)
  if real.puts(plan.shape, planned, well) { return fits }
  if not real.skips(well) { return true }
  if slot.sample != "" { well != planned or not fits } else { fits }
}

// Whether `well` could have this reading, as far as the slot for `planned` goes, once it's known
// what an empty well reads. Controls and empty wells read within their ranges wherever they're put,
// and a skipped row's wells stand for those that had no room.
spec fn could_read_with_empty_range(
  shape: Shape,
  real: Mistake,
  empty: Range,
  planned: Well,
  slot: Slot,
  well: Well,
  reading: F64,
) -> Bool {
  if real.puts(shape, planned, well) and slot.sample != "" {
    return if slot.range is some(range) { is_in(range, reading) } else { true }
  }

  is_left_empty = real.puts(shape, planned, well) or real.leaves_empty(shape, planned, well)
  not is_left_empty or suits_empty_well(empty, slot, reading)
}
