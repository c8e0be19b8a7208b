// The lemmas behind the claims about cycles.
part of corrections

// No sample from outside these wells was measured in them.
spec fn is_closed(shape: Shape, mistake: Mistake, wells: Set<Well>) -> Bool {
  mistake.is_within(shape) and every well: Well {
    if shape.has(well) and wells.has(mistake.measured_at(shape, well)) { wells.has(well) }
  }
}

// A cycle that starts outside the earlier ones never enters them.
proof fn is_new(shape: Shape, mistake: Mistake, seen: Set<Well>, cycle: [Well], last: Int) {
  require is_closed(shape, mistake, seen) and follows(shape, mistake, cycle)
  require not seen.has(cycle[0]) and 0 <= last < cycle.size

  claim every at in 0..=last { not seen.has(cycle[at]) }

  if last > 0 { is_new(shape, mistake, seen, cycle, last - 1) }
}

// Whatever was measured in a cycle was planned for that cycle.
proof fn has_predecessors(shape: Shape, mistake: Mistake, cycle: [Well]) {
  require follows(shape, mistake, cycle)

  claim every well: Well {
    if shape.has(well) and cycle.has(mistake.measured_at(shape, well)) { cycle.has(well) }
  } by {
    if cycle.find(mistake.measured_at(shape, well)) is some(at) {
      spec previous = cycle[if at == 0 { cycle.size - 1 } else { at - 1 }]
      if previous != well { mistakes.wells_stay_apart(mistake, shape, previous, well) }
    }
  }
}

proof fn folders_stay_apart(plan: Plan, of_wells: [List<Well>], cycles: [Cycle]) {
  require cycles.size == of_wells.size and are_apart(of_wells)
  require every index, wells in of_wells { names(plan, cycles[index], wells) }

  claim has_no_folder_twice(cycles)
}

proof fn moved_folders_are_named(
  plan: Plan,
  mistake: Mistake,
  of_wells: [List<Well>],
  cycles: [Cycle],
) {
  require cycles.size == of_wells.size
  require every index, wells in of_wells { names(plan, cycles[index], wells) }
  require every well, _ in plan.slots {
    is_as_planned(plan, mistake, well) or any wells in of_wells { wells.has(well) }
  }

  claim every well, slot in plan.slots {
    is_as_planned(plan, mistake, well) or any cycle in cycles { cycle.has_folder(slot.folder) }
  }
}

proof fn other_folders_are_not_named(
  plan: Plan,
  mistake: Mistake,
  of_wells: [List<Well>],
  cycles: [Cycle],
) {
  require cycles.size == of_wells.size
  require every index, wells in of_wells { names(plan, cycles[index], wells) }
  require every wells in of_wells {
    every well in wells { not is_as_planned(plan, mistake, well) }
  }

  claim every well, slot in plan.slots {
    if is_as_planned(plan, mistake, well) {
      every cycle in cycles { not cycle.has_folder(slot.folder) }
    }
  }
}
