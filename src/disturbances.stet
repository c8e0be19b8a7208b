// Vets a correction that's on record and unfinished. Its folders have to read as they did when it
// was approved, and have the labels that it has saved.
import io
import ./corrections { Cycle, Stop }
import ./journal
import ./labels { label_name }
import ./obstacles { check_none_open_for_writing, in_the_way }
import ./problem { Problem }
import ./spots {
  Occupant, disturbed, look_at, origin_of, spot_count, spot_name, was_seen_from, was_seen_in,
}
import ./survey

// Nobody can tell how a tray was loaded if it's been measured again, so the moves may not suit it.
pub fn check_is_as_approved(run: io.Folder, entry: journal.Entry) {
  claim if succeeds { is_as_approved(entry) }

  // A changed reading in any cycle is reported ahead of a changed label.
  cycles = entry.correction.cycles
  found = cycles.map(cycle => check_folders_of(run, entry, cycle))
  prove every at, cycle in cycles {
    was_each_spot_seen(entry.correction.number, cycle, found[at])
  }

  for at, cycle in cycles {
    invariant every earlier in cycles[..at] { were_labels_found_right(entry, earlier) }

    check_labels_of(run, entry.stage, cycle, found[at])
  }
}

// Finds each of the cycle's folders, and checks what was measured in it. Returns what's in each
// spot.
fn check_folders_of(run: io.Folder, entry: journal.Entry, cycle: Cycle) -> List<Occupant> {
  claim if succeeds {
    every origin in 0..cycle.stops.size { was_found_unchanged(entry, cycle, origin) }
  }

  claim if succeeds { was_each_spot_seen(entry.correction.number, cycle, result) }

  var occupants = List<Occupant>(), is_found = List.filled(cycle.stops.size, false)
  for spot in 0..spot_count(cycle) {
    invariant every origin in 0..cycle.stops.size {
      if is_found[origin] { was_found_unchanged(entry, cycle, origin) }
    }

    occupant = look_at(run, entry.correction.number, cycle, spot)
    occupants.push(occupant)
    origin = origin_in(entry.stage, cycle, spot, occupant) else continue
    name = spot_name(cycle, spot)
    check_none_open_for_writing(run, name)
    if entry.correction.readings is some(approved) {
      check_reads(run, name, approved.get(cycle.stops[origin].folder))
    }

    is_found[origin] = true
  }

  if is_found.has(false) { fail disturbed(cycle) }
  occupants
}

// Returns the stop at which the folder in this spot started, or none if the cycle has none there.
// Until all are relabeled, one with no old label is taken to be where it started.
fn origin_in(stage: journal.Stage, cycle: Cycle, spot: Size, occupant: Occupant) -> Size? {
  match occupant {
    :relabeled(origin) => origin
    :unmarked if stage is :approved and spot < cycle.stops.size => spot
    :unmarked | :nothing => none
  }
}

fn check_reads(run: io.Folder, folder: Str, approved: F64?) {
  reading = survey.read_reading(run, folder)
  if reading != approved {
    fail Problem(
      "{run.name_of(folder)} has {shown(reading)}, but was approved with {shown(approved)}"
    )
  }
}

fn shown(reading: F64?) -> Text {
  reading.map(number => "the reading {number}") else "no reading"
}

// A label that was changed or copied back during an interruption would move with its folder.
fn check_labels_of(run: io.Folder, stage: journal.Stage, cycle: Cycle, occupants: [Occupant]) {
  claim if succeeds {
    every spot, occupant in occupants {
      if occupant is :relabeled(origin) { was_labeled_in(stage, cycle, spot, origin) }
    }
  }

  for spot, occupant in occupants {
    origin = origin_in(stage, cycle, spot, occupant) else continue
    name = spot_name(cycle, spot)
    if occupant is :relabeled(_) {
      check_relabeled(run, stage, name, cycle.stops[origin].folder, cycle.destination(origin))
    } else if cycle.moves() {
      check_can_be_relabeled(run, name, cycle.destination(origin))
    }
  }
}

// `name` is what the folder is called now, and `own` is what it was called at first.
fn check_relabeled(run: io.Folder, stage: journal.Stage, name: Str, own: Str, to: Stop) {
  claim if succeeds { was_found_labeled(stage, name, own, to) }

  old_path = "{name}/{label_name(own)}"
  if own != to.folder and run.exists(old_path) {
    fail Problem("{run.name_of(old_path)} is there again, though this correction set it aside")
  }

  path = "{name}/{label_name(to.folder)}"
  if not run.exists(path) {
    if stage is :approved { return }
    fail Problem("{run.name_of(path)} is missing, but was approved as \"{to.label}\"")
  }

  contents = run.read_text(path)
  if not labels.says(contents, to.label) {
    found = labels.without_padding(contents)
    fail Problem("{run.name_of(path)} says \"{found}\", but was approved as \"{to.label}\"")
  }
}

// A folder may have a new label already, as when someone has put its old one back.
fn check_can_be_relabeled(run: io.Folder, name: Str, to: Stop) {
  path = "{name}/{label_name(to.folder)}"
  if run.exists(path) and not labels.says(run.read_text(path), to.label) {
    fail in_the_way(run, path)
  }
}

pub spec fn is_as_approved(entry: journal.Entry) -> Bool {
  (every cycle in entry.correction.cycles {
    every origin in 0..cycle.stops.size { was_found_unchanged(entry, cycle, origin) }
  }) and every cycle in entry.correction.cycles { were_labels_found_right(entry, cycle) }
}

spec fn was_each_spot_seen(number: Int, cycle: Cycle, occupants: [Occupant]) -> Bool {
  occupants.size == spot_count(cycle)
    and every spot, occupant in occupants { was_seen_in(number, cycle, spot, occupant) }
}

// Whether each folder with this correction's old label was seen to have just the approved label,
// under whichever of the cycle's names it has now.
spec fn were_labels_found_right(entry: journal.Entry, cycle: Cycle) -> Bool {
  every spot in 0..=cycle.stops.size {
    name = spot_name(cycle, spot)
    (spot == cycle.stops.size and not cycle.moves())
      or io.Folder.exists(_, name) returned false
      or any origin_of(_, number, searched, folder) returned found {
        number == entry.correction.number and searched == cycle and folder == name and match found {
          none => true
          some(origin) => was_labeled_in(entry.stage, cycle, spot, origin)
        }
      }
  }
}

spec fn was_labeled_in(stage: journal.Stage, cycle: Cycle, spot: Size, origin: Size) -> Bool {
  spot <= cycle.stops.size
    and cycle.stops.get(origin) is some(stop)
    and was_found_labeled(stage, spot_name(cycle, spot), stop.folder, cycle.destination(origin))
}

// The new label may only be missing while labels are still being saved.
spec fn was_found_labeled(stage: journal.Stage, name: Str, own: Str, to: Stop) -> Bool {
  (own == to.folder or io.Folder.exists(_, "{name}/{own}.label") returned false)
    and ((stage is :approved and io.Folder.exists(_, "{name}/{to.folder}.label") returned false)
      or any io.Folder.read_text(_, path) returned contents {
        path == "{name}/{to.folder}.label" and labels.says(contents, to.label)
      })
}

// Whether the folder that started at this stop has no file open, and reads as any record says.
spec fn was_found_unchanged(entry: journal.Entry, cycle: Cycle, origin: Size) -> Bool {
  cycle.stops.get(origin) is some(stop) and any check_none_open_for_writing(_, name) returned _ {
    is_now_called(entry, cycle, origin, name) and match entry.correction.readings {
      none => true
      some(approved) => any survey.read_reading(_, from) returned reading {
        from == name and reading == approved.get(stop.folder)
      }
    }
  }
}

// A folder is known by its old label, or by its name if it's still waiting to be relabeled.
spec fn is_now_called(entry: journal.Entry, cycle: Cycle, origin: Size, name: Str) -> Bool {
  was_seen_from(entry.correction.number, cycle, name, origin)
    or (entry.stage is :approved
      and cycle.stops.get(origin)?.folder == name
      and origin_of(_, entry.correction.number, cycle, name) returned none)
}
