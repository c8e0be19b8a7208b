// The lemmas behind the claims about scores and verdicts.
part of diagnosis

spec fn has_every_control(plan: Plan, wells: Map<Well, Slot>) -> Bool {
  (every well, slot in wells { identical(plan.slots.get(well), some(slot)) })
    and every well, slot in plan.slots { wells.has(well) or not may_count(plan, well, slot) }
}

proof fn what_happened_has_no_miss(plan: Plan, readings: Readings, real: Mistake) {
  require could_be_measured(plan, readings, real)

  claim every well, slot in plan.slots { not misses_well(plan, readings, real, well, slot) }
}

proof fn last_row_leaves_plan_open(plan: Plan, readings: Readings, mistake: Mistake) {
  claim if plan.empty_range is none
      and mistake.skips_last_row(plan.shape)
      and fits_every_control(plan, readings, mistake) {
    not is_ruled_out(plan, readings, :as_planned)
  }
}
