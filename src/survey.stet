// Reads what the instrument wrote, and checks that it belongs to the plan.
import io
import ./diagnosis { Readings }
import ./labels { has_old_label, kept_by, label_name, without_padding }
import ./plans { Plan, Slot }
import ./problem { Problem }
import ./trays { Well }

// `plan` is the one that was given, less the samples and ranges of the folders in `emptied`. Those
// are labeled as empty, as they are after a skipped row has been corrected. `other_trays` have
// folders in the run, and aren't in the plan.
pub data Survey { plan: Plan, readings: Readings, emptied: List<Text>, other_trays: List<Text> }

pub fn read_run(run: io.Folder, plan: Plan) -> Survey {
  claim if succeeds { is_same_but_emptied(plan, result.plan) }

  // No sample drops out of the plan, unless correcting a skipped row could have left it so.
  claim if succeeds {
    every well, slot in plan.slots {
      has_sample_as_given(result.plan, well, slot) or may_be_lost(plan, well, slot)
    }
  }

  // Each folder is labeled with the sample that its well is taken to have.
  claim if succeeds {
    every well, slot in plan.slots { was_labeled_for(result.plan, well, slot.folder) }
  }

  // Each well has the reading from its own folder, or none if that has none.
  claim if succeeds {
    every well, slot in plan.slots { was_read_from(slot.folder, result.readings.get(well)) }
  }

  unplanned = unplanned_names(run, plan)
  check_no_well_is_extra(plan, unplanned)
  other_trays = trays_among(run, unplanned)
  check_no_well_is_missing(run, plan)

  var survey = Survey { plan, readings: Map(), emptied: [], other_trays }
  for well, slot in plan.slots {
    invariant is_same_but_emptied(plan, survey.plan)
    invariant every other, its in plan.slots {
      has_sample_as_given(survey.plan, other, its) or may_be_lost(plan, other, its)
    }

    invariant every other, its in plan.slots {
      if _rest.has(other) {
        not survey.readings.has(other) and has_sample_as_given(survey.plan, other, its)
      } else {
        was_read_from(its.folder, survey.readings.get(other))
          and was_labeled_for(survey.plan, other, its.folder)
      }
    }

    label = read_label(run, slot.folder)
    if label != slot.sample {
      // Correcting a skipped row blanks the last row's labels. Any other blank may hide a sample.
      is_lost = label.is_empty()
        and well.row == plan.shape.rows - 1
        and has_old_label(run.list_names(slot.folder))
      if not is_lost {
        fail Problem("{slot.folder} is labeled \"{label}\", but the plan has \"{slot.sample}\"")
      }

      survey.plan.remove_sample(well)
      survey.emptied.push(slot.folder)
    }

    if read_reading(run, slot.folder) is some(reading) { survey.readings[well] = reading }
  }

  survey
}

// Nothing differs, except that a well may have lost its sample, and with it its range.
spec fn is_same_but_emptied(given: Plan, plan: Plan) -> Bool {
  plan.shape == given.shape
    and identical(plan.empty_range, given.empty_range)
    and (every well, _ in plan.slots { given.slots.has(well) })
    and every well, slot in given.slots {
      plan.slots.get(well) is some(kept)
        and kept.folder == slot.folder
        and kept.is_ignored == slot.is_ignored
        and if kept.sample == slot.sample {
          identical(kept.range, slot.range)
        } else {
          kept.sample == "" and kept.range is none
        }
    }
}

spec fn has_sample_as_given(plan: Plan, well: Well, given: Slot) -> Bool {
  plan.slots.get(well) is some(slot) and slot.sample == given.sample
}

// Whether a skipped row could push this well's sample off, and its folder has been corrected.
spec fn may_be_lost(plan: Plan, well: Well, slot: Slot) -> Bool {
  well.row == plan.shape.rows - 1 and any io.Folder.list_names(_, listed) returned files {
    listed == slot.folder and any file in files { kept_by(file) is not none }
  }
}

spec fn was_labeled_for(plan: Plan, well: Well, folder: Str) -> Bool {
  plan.slots.get(well) is some(slot)
    and any read_label(_, from) returned label { from == folder and label == slot.sample }
}

spec fn was_read_from(folder: Str, reading: F64?) -> Bool {
  any read_reading(_, from) returned found { from == folder and identical(found, reading) }
}

// Returns the names in the run that the plan has no line for.
fn unplanned_names(run: io.Folder, plan: Plan) -> List<Text> {
  planned = Set.of(plan.slots.map((_, slot) => slot.folder[..]))
  run.list_names().filter(name => not planned.has(name))
}

// A plan that left out a tray's last row or column would turn it about the wrong center.
fn check_no_well_is_extra(plan: Plan, unplanned: [Text]) {
  for name in unplanned {
    if plans.tray_of(name) is some(tray) and plan.tray_names.has(tray) {
      fail Problem("the run has the folder {name}, but the plan has no line for it")
    }
  }
}

fn check_no_well_is_missing(run: io.Folder, plan: Plan) {
  for _, slot in plan.slots {
    if not is_folder(run, slot.folder) { fail Problem("the run has no folder {slot.folder}") }
  }
}

// Returns the trays that have a well's folder among these names, sorted.
fn trays_among(run: io.Folder, names: [Text]) -> List<Text> {
  var found = Set<Text>()
  for name in names {
    tray = plans.tray_of(name) else continue
    if not found.has(tray) and is_folder(run, name) { _ = found.add(tray) }
  }

  found.keys().sorted()
}

fn is_folder(run: io.Folder, name: Str) -> Bool { run.stat(name)?.kind == :folder }

fn read_label(run: io.Folder, folder: Str) -> Text {
  claim if succeeds { io.Folder.read_text(_, "{folder}/{folder}.label") returned _ }

  without_padding(run.read_text("{folder}/{label_name(folder)}"))
}

// An instrument may write nothing, or a word such as OVER, for a well that it couldn't measure.
pub fn read_reading(run: io.Folder, folder: Str) -> F64? {
  claim before io.Folder.read(_, path) { path == "{folder}/reading.txt" }
  claim if succeeds and result is not none { io.Folder.read returned _ }

  contents = run.read("{folder}/reading.txt") catch io.Error { reason: :missing, .. } {
    return none
  }

  without_padding(try contents.utf8()).to_float()
}
