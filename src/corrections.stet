// Turns a mistake into the cycles of renames that undo it.
import codec
import json { Json }
import sha256
import ./diagnosis { Readings }
import ./mistakes { Mistake }
import ./plans { Plan, Range }
import ./trays { Shape, Well }

part proofs/corrections

pub type FolderName = Text where not it.is_empty() and not it.has('/')

// A name in a cycle, with the label for the folder that's going to have it.
pub data Stop { folder: FolderName, label: Text }

// Each stop gets the folder that's now at the next one, and the last gets the first's. So the
// folder in a cycle of one stays where it is, and only gets a new label.
pub data Cycle { stops: List<Stop> } where stops.size >= 1

pub fn Cycle.moves(self) -> Bool { @stops.size >= 2 }

// Returns the stop to which the folder that's now at stop `origin` goes.
pub fn Cycle.destination(self, origin: Size) -> Stop {
  @stops[if origin == 0 { @stops.size - 1 } else { origin - 1 }]
}

// All that's needed to carry out a correction, and the grounds for it. A run's corrections are
// numbered from 1.
pub data Correction {
  number: Int,
  mistake: Text,
  evidence: List<Text>,
  cycles: List<Cycle>,

  // What each folder in a cycle read, by the name that it started with. One with no reading is left
  // out. It's none in a record from before readings were kept.
  readings: Map<Text, F64>?,
}

pub Correction is Json { is_saved = true }

// What a person gives to approve this correction. It covers the evidence and the number, so it
// won't approve the same moves in a run whose controls read otherwise, or a second time in this
// one. It leaves `readings` out, so that a record without them has the same code.
pub fn Correction.code(self) -> Text {
  codec.hex(sha256.sha256(json.encode(Correction { ..self, readings: none }))[..6])
}

pub fn readings_to_record(plan: Plan, readings: Readings, cycles: [Cycle]) -> Map<Text, F64> {
  // Each folder in a cycle has its own well's reading, control or not.
  claim every well, slot in plan.slots {
    if any cycle in cycles { cycle.has_folder(slot.folder) } {
      identical(result.get(slot.folder), readings.get(well))
    }
  }

  prove every one, first in plan.slots {
    every other, second in plan.slots { one == other or first.folder != second.folder }
  } by {
    if one != other { plans.folders_differ(plan, one, other) }
  }

  moved = moved_folders(cycles)
  var recorded = Map<Text, F64>()
  for well, slot in plan.slots {
    invariant every other, its in plan.slots {
      if _rest.has(other) {
        not recorded.has(its.folder)
      } else {
        not moved.has(its.folder) or identical(recorded.get(its.folder), readings.get(other))
      }
    }

    if moved.has(slot.folder) and readings.get(well) is some(reading) {
      recorded[slot.folder] = reading
    }
  }

  recorded
}

fn moved_folders(cycles: [Cycle]) -> Set<Text> {
  claim every cycle in cycles {
    every stop in cycle.stops { result.has(stop.folder) }
  }

  var folders = Set<Text>()
  for cycle in cycles {
    for stop in cycle.stops { _ = folders.add(stop.folder) }
  }

  folders
}

pub fn cycles_to_undo(plan: Plan, mistake: Mistake) -> List<Cycle> {
  // Each folder in a cycle gets the name and the label of what was really in it.
  claim every cycle in result {
    every origin, stop in cycle.stops {
      is_right_move(plan, mistake, stop.folder, cycle.destination(origin))
    }
  }

  // Each of the others holds what was planned for it.
  claim every well, slot in plan.slots {
    is_as_planned(plan, mistake, well) or any cycle in result { cycle.has_folder(slot.folder) }
  }

  // Such a folder isn't touched.
  claim every well, slot in plan.slots {
    if is_as_planned(plan, mistake, well) {
      every cycle in result { not cycle.has_folder(slot.folder) }
    }
  }

  // No folder is moved by two stops, and no name is given twice.
  claim has_no_folder_twice(result)

  of_wells = well_cycles(plan, mistake)
  cycles = of_wells.map(wells => cycle_of(plan, mistake, wells))
  proof folders_stay_apart(plan, of_wells, cycles)
  proof moved_folders_are_named(plan, mistake, of_wells, cycles)
  proof other_folders_are_not_named(plan, mistake, of_wells, cycles)
  cycles
}

// The folder of the well `from` is to get the name of the well `to`, and this label.
pub data Move { from: Well, to: Well, label: Text }

// Returns what `cycles_to_undo` does with each folder, in the same order. A record goes by names,
// and these go by wells, so that a report can look them up in the plan and the readings.
pub fn moves_to_undo(plan: Plan, mistake: Mistake) -> List<Move> {
  var moves = List<Move>()
  for wells in well_cycles(plan, mistake) {
    var to = wells[wells.size - 1]
    for from in wells {
      moves.push(Move { from, to, label: label_for(plan, mistake, to) })
      to = from
    }
  }

  moves
}

// Whether the well holds what was planned for it. An empty well in a skipped last row does.
pub spec fn is_as_planned(plan: Plan, mistake: Mistake, well: Well) -> Bool {
  mistake.puts(plan.shape, well, well)
    or (mistake.skips(well) and mistake.skips_last_row(plan.shape) and not plan.has_sample(well))
}

spec fn has_no_folder_twice(cycles: [Cycle]) -> Bool {
  every index, cycle in cycles {
    cycle.stops.all_distinct(stop => stop.folder) and every earlier in 0..index {
      every stop in cycle.stops { not cycles[earlier].has_folder(stop.folder) }
    }
  }
}

// Whether `to` has the planned name of the sample that went into this folder's well, and its label.
// A skipped row's folders take the names of what had no room, and are labeled as empty.
spec fn is_right_move(plan: Plan, mistake: Mistake, folder: Str, to: Stop) -> Bool {
  any well, measured in plan.slots {
    any planned, slot in plan.slots {
      measured.folder == folder
        and slot.folder == to.folder
        and if mistake.skips(well) {
          to.label == ""
            and mistake.leaves_empty(plan.shape, planned, well)
            and every other: Well { not mistake.puts(plan.shape, planned, other) }
        } else {
          to.label == slot.sample and mistake.puts(plan.shape, planned, well)
        }
    }
  }
}

// Whether each folder that's to be labeled as empty read within the range for that empty well.
pub spec fn blanks_only_empty_wells(
  plan: Plan,
  readings: Readings,
  empty: Range,
  cycles: [Cycle],
) -> Bool {
  every cycle in cycles {
    every origin, stop in cycle.stops {
      if cycle.destination(origin).label == "" {
        may_be_labeled_empty(plan, readings, empty, stop.folder, cycle.destination(origin))
      }
    }
  }
}

spec fn may_be_labeled_empty(
  plan: Plan,
  readings: Readings,
  empty: Range,
  folder: Str,
  to: Stop,
) -> Bool {
  any well, measured in plan.slots {
    any _, slot in plan.slots {
      measured.folder == folder
        and slot.folder == to.folder
        and readings.get(well) is some(reading)
        and diagnosis.suits_empty_well(empty, slot, reading)
    }
  }
}

spec fn Cycle.has_folder(self, folder: Str) -> Bool {
  any stop in @stops { stop.folder == folder }
}

fn cycle_of(plan: Plan, mistake: Mistake, wells: [Well]) -> Cycle {
  proved require follows(plan.shape, mistake, wells)

  claim names(plan, result, wells)
  claim every origin, stop in result.stops {
    is_right_move(plan, mistake, stop.folder, result.destination(origin))
  } by {
    spec planned = wells[if origin == 0 { wells.size - 1 } else { origin - 1 }]
    prove mistake.measured_at(plan.shape, planned) == wells[origin]
    prove plan.slots.has(planned) and plan.slots.has(wells[origin])
    mistakes.only_what_has_no_well_is_lost(mistake, plan.shape, planned)
  }

  Cycle { stops: wells.map(well => stop_at(plan, mistake, well)) }
}

fn stop_at(plan: Plan, mistake: Mistake, well: Well) -> Stop {
  Stop { folder: plan.slots[well].folder, label: label_for(plan, mistake, well) }
}

// Returns the label for the folder that's going to have this well's name.
fn label_for(plan: Plan, mistake: Mistake, well: Well) -> Text {
  if plan.is_never_loaded(mistake, well) { "" } else { plan.slots[well].sample }
}

// A skipped last row moves no folder, but its lost samples' names mustn't stay on their labels.
fn is_left_alone(plan: Plan, mistake: Mistake, well: Well) -> Bool {
  mistake.measured_at(plan.shape, well) == well and not plan.is_never_loaded(mistake, well)
}

// Splits the wells that a mistake moves or empties into cycles.
fn well_cycles(plan: Plan, mistake: Mistake) -> List<List<Well>> {
  require mistake.is_within(plan.shape)

  claim every cycle in result { follows(plan.shape, mistake, cycle) }
  claim every well: Well {
    if plan.shape.has(well) {
      is_left_alone(plan, mistake, well) or any cycle in result { cycle.has(well) }
    }
  }

  claim every cycle in result {
    every well in cycle { not is_left_alone(plan, mistake, well) }
  }

  // No well is in two cycles, or twice in one.
  claim are_apart(result)

  shape = plan.shape
  var cycles = List<List<Well>>(), seen = Set<Well>()
  wells = shape.wells()
  for at, start in wells {
    invariant every well in seen {
      any cycle in cycles { cycle.has(well) }
    }

    invariant every cycle in cycles {
      follows(shape, mistake, cycle) and every well in cycle { seen.has(well) }
    }

    invariant is_closed(shape, mistake, seen)
    invariant every well in wells[..at] { is_left_alone(plan, mistake, well) or seen.has(well) }

    if seen.has(start) or is_left_alone(plan, mistake, start) { continue }
    cycle = cycle_from(shape, mistake, start)
    proof is_new(shape, mistake, seen, cycle, cycle.size - 1)
    proof has_predecessors(shape, mistake, cycle)  // This is why `seen` stays closed.
    seen.extend(cycle)
    cycles.push(cycle)
  }

  cycles
}

fn cycle_from(shape: Shape, mistake: Mistake, start: Well) -> List<Well> {
  require mistake.is_within(shape) and shape.has(start)

  claim follows(shape, mistake, result) and result[0] == start
  claim result.all_distinct(well => well)

  var cycle: List<Well> = [start]
  loop {
    invariant cycle.size >= 1 and cycle[0] == start and cycle.all_distinct(well => well)
    invariant every well in cycle { shape.has(well) }
    invariant every at in 1..cycle.size { mistake.measured_at(shape, cycle[at - 1]) == cycle[at] }

    next = mistake.measured_at(shape, cycle[cycle.size - 1])
    if next == start { return cycle }
    prove every at in 1..cycle.size { cycle[at] != next } by {
      mistakes.wells_stay_apart(mistake, shape, cycle[at - 1], cycle[cycle.size - 1])
    }

    cycle.push(next)
  }
}

// Each well's sample was measured in the cycle's next well, and the last one's in the first.
spec fn follows(shape: Shape, mistake: Mistake, cycle: [Well]) -> Bool {
  mistake.is_within(shape)
    and cycle.size >= 1
    and (every well in cycle { shape.has(well) })
    and (every at in 1..cycle.size { mistake.measured_at(shape, cycle[at - 1]) == cycle[at] })
    and mistake.measured_at(shape, cycle[cycle.size - 1]) == cycle[0]
}

spec fn are_apart(cycles: [List<Well>]) -> Bool {
  every index, cycle in cycles {
    cycle.all_distinct(well => well) and every earlier in 0..index {
      every well in cycle { not cycles[earlier].has(well) }
    }
  }
}

// Whether the cycle's stops are the folders of these wells.
spec fn names(plan: Plan, cycle: Cycle, wells: [Well]) -> Bool {
  cycle.stops.size == wells.size and every at, well in wells {
    plan.slots.get(well) is some(slot) and cycle.stops[at].folder == slot.folder
  }
}
