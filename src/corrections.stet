// Turns a mistake into the cycles of renames that undo it.
import codec
import json { Json }
import sha256
import ./mistakes { Mistake }
import ./plans { Plan }
import ./trays { Shape, Well }

pub type FolderName = Text where not it.is_empty() and not it.has('/')

// A name in a cycle, with the label for the folder that's going to have it.
pub data Stop { folder: FolderName, label: Text }

// Each stop gets the folder that's now at the next one, and the last gets the first's.
pub data Cycle { stops: List<Stop> } where stops.size >= 2

// Returns the stop to which the folder that's now at stop `origin` goes.
pub fn Cycle.destination(self, origin: Size) -> Stop {
  @stops[if origin == 0 { @stops.size - 1 } else { origin - 1 }]
}

// All that's needed to carry out a correction, and the grounds for it. A run's corrections are
// numbered from 1.
pub data Correction { number: Int, mistake: Text, evidence: List<Text>, cycles: List<Cycle> }

pub Correction is Json { is_saved = true }

// What a person gives to approve this correction. It covers the evidence and the number, so it
// won't approve the same moves in a run with other readings, or a second time in this one.
pub fn Correction.code(self) -> Text { codec.hex(sha256.sha256(json.encode(self))[..6]) }

pub fn cycles_to_undo(plan: Plan, mistake: Mistake) -> List<Cycle> {
  well_cycles(plan.shape, mistake)
    .map(wells => Cycle { stops: wells.map(well => stop_at(plan, mistake, well)) })
}

fn stop_at(plan: Plan, mistake: Mistake, well: Well) -> Stop {
  slot = plan.slots[well]
  Stop {
    folder: slot.folder,
    label: if plan.is_never_loaded(mistake, well) { "" } else { slot.sample },
  }
}

// Splits the wells that a mistake moves into cycles.
fn well_cycles(shape: Shape, mistake: Mistake) -> List<List<Well>> {
  require mistake.is_within(shape)

  claim every cycle in result { follows(shape, mistake, cycle) }
  claim every well in shape.wells() {
    mistake.measured_at(shape, well) == well or any cycle in result { cycle.has(well) }
  }

  // No well is in two cycles, or twice in one.
  claim are_apart(result)

  var cycles = List<List<Well>>(), seen = Set<Well>()
  wells = shape.wells()
  for at, start in wells {
    invariant every well in seen {
      any cycle in cycles { cycle.has(well) }
    }

    invariant are_apart(cycles)
    invariant every cycle in cycles {
      follows(shape, mistake, cycle) and every well in cycle { seen.has(well) }
    }

    invariant is_closed(shape, mistake, seen)
    invariant every well in wells[..at] {
      mistake.measured_at(shape, well) == well or seen.has(well)
    }

    if seen.has(start) or mistake.measured_at(shape, start) == start { continue }
    cycle = cycle_from(shape, mistake, start)
    proof is_new(shape, mistake, seen, cycle, cycle.size - 1)
    proof has_predecessors(shape, mistake, cycle)
    seen.extend(cycle)
    cycles.push(cycle)
  }

  cycles
}

fn cycle_from(shape: Shape, mistake: Mistake, start: Well) -> List<Well> {
  require mistake.is_within(shape) and shape.has(start)

  claim follows(shape, mistake, result) and result[0] == start
  claim result.all_distinct(well => well)

  var cycle: List<Well> = [start]
  loop {
    invariant cycle.size >= 1 and cycle[0] == start and cycle.all_distinct(well => well)
    invariant every well in cycle { shape.has(well) }
    invariant every at in 1..cycle.size { mistake.measured_at(shape, cycle[at - 1]) == cycle[at] }

    next = mistake.measured_at(shape, cycle[cycle.size - 1])
    if next == start { return cycle }
    prove every at in 1..cycle.size { cycle[at] != next } by {
      mistakes.wells_stay_apart(mistake, shape, cycle[at - 1], cycle[cycle.size - 1])
    }

    cycle.push(next)
  }
}

// Each well's sample was measured in the cycle's next well, and the last one's in the first.
spec fn follows(shape: Shape, mistake: Mistake, cycle: [Well]) -> Bool {
  mistake.is_within(shape)
    and cycle.size >= 1
    and (every well in cycle { shape.has(well) })
    and (every at in 1..cycle.size { mistake.measured_at(shape, cycle[at - 1]) == cycle[at] })
    and mistake.measured_at(shape, cycle[cycle.size - 1]) == cycle[0]
}

spec fn are_apart(cycles: [List<Well>]) -> Bool {
  every index, cycle in cycles {
    cycle.all_distinct(well => well) and every earlier in 0..index {
      every well in cycle { not cycles[earlier].has(well) }
    }
  }
}

// No sample from outside these wells was measured in them.
spec fn is_closed(shape: Shape, mistake: Mistake, wells: Set<Well>) -> Bool {
  mistake.is_within(shape) and every well: Well {
    if shape.has(well) and wells.has(mistake.measured_at(shape, well)) { wells.has(well) }
  }
}

// A cycle that starts outside the earlier ones never enters them.
proof fn is_new(shape: Shape, mistake: Mistake, seen: Set<Well>, cycle: [Well], last: Int) {
  require is_closed(shape, mistake, seen) and follows(shape, mistake, cycle)
  require not seen.has(cycle[0]) and 0 <= last < cycle.size

  claim every at in 0..=last { not seen.has(cycle[at]) }

  if last > 0 { is_new(shape, mistake, seen, cycle, last - 1) }
}

proof fn has_predecessors(shape: Shape, mistake: Mistake, cycle: [Well]) {
  require follows(shape, mistake, cycle)

  claim every well: Well {
    if shape.has(well) and cycle.has(mistake.measured_at(shape, well)) { cycle.has(well) }
  } by {
    if cycle.find(mistake.measured_at(shape, well)) is some(at) {
      spec previous = cycle[if at == 0 { cycle.size - 1 } else { at - 1 }]
      if previous != well { mistakes.wells_stay_apart(mistake, shape, previous, well) }
    }
  }
}
