// Tells which of a cycle's folders is where. A cycle has a spot for each of its stops, and if it
// moves, one more for parking.
//
// No count of steps is saved, since a crash could come between a rename and its record. Each folder
// carries its old label's file, whose name says where it started, and that shows what's left to do.
import io
import ./corrections { Cycle }
import ./labels { kept_by, old_label_name }
import ./problem { Problem }

pub fn spot_count(cycle: Cycle) -> Int {
  if cycle.moves() { cycle.stops.size + 1 } else { 1 }
}

pub fn spot_name(cycle: Cycle, spot: Size) -> Text {
  if spot == cycle.stops.size { "{cycle.stops[0].folder}.parked" } else { cycle.stops[spot].folder }
}

pub type Occupant =
  | nothing
  | relabeled(origin: Size)  // A folder whose old label says that it started at this stop.
  | unmarked                 // A folder with none of the cycle's old labels from this correction.

// This takes one spot, so that a caller can refuse a folder before a later one fails to be read.
pub fn look_at(run: io.Folder, number: Int, cycle: Cycle, spot: Size) -> Occupant {
  require spot <= cycle.stops.size

  claim if succeeds { was_seen_in(number, cycle, spot, result) }

  name = spot_name(cycle, spot)
  if not run.exists(name) { return :nothing }
  :relabeled(origin_of(run, number, cycle, name) else return :unmarked)
}

// Returns the stop at which the folder with this name started, or none if it hasn't been relabeled.
pub fn origin_of(run: io.Folder, number: Int, cycle: Cycle, name: Str) -> Size? {
  claim if succeeds and result is some(origin) { was_seen_from(number, cycle, name, origin) }
  claim if succeeds and cycle.stops.all_distinct(stop => stop.folder) {
    any io.Folder.list_names(_, listed) returned names {
      listed == name and every origin, stop in cycle.stops {
        if is_marked_as(names, stop.folder, number) { result == origin }
      }
    }
  }

  prove every one in cycle.stops {
    every other in cycle.stops {
      kept_by(old_label_name(one.folder, number)) == number
        and (old_label_name(one.folder, number) != old_label_name(other.folder, number)
          or one.folder == other.folder)
    }
  } by {
    labels.old_labels_read_back(one.folder, other.folder, number)
  }

  files = Set.of(run.list_names(name))
  cycle.stops.find_where(stop => files.has(old_label_name(stop.folder, number)))
}

pub fn disturbed(cycle: Cycle) -> Problem {
  names = cycle.stops.map(stop => copy stop.folder).join(", ")
  Problem("something else has changed the folders {names}, so put them back as they were left")
}

pub spec fn was_seen_in(number: Int, cycle: Cycle, spot: Size, occupant: Occupant) -> Bool {
  spot <= cycle.stops.size and match occupant {
    :nothing => io.Folder.exists(_, spot_name(cycle, spot)) returned false
    :unmarked => origin_of(_, number, cycle, spot_name(cycle, spot)) returned none
    :relabeled(origin) => was_seen_from(number, cycle, spot_name(cycle, spot), origin)
      and origin_of(_, number, cycle, spot_name(cycle, spot)) returned some(origin)
  }
}

pub spec fn was_seen_from(number: Int, cycle: Cycle, name: Str, origin: Size) -> Bool {
  any io.Folder.list_names(_, listed) returned files {
    listed == name
      and cycle.stops.get(origin) is some(stop)
      and files.has(old_label_name(stop.folder, number))
  }
}

// Whether a folder with these files has one old label from this correction, which was `folder`'s.
// It may have any other files, and any old labels from other corrections.
pub spec fn is_marked_as(files: [Text], folder: Str, number: Int) -> Bool {
  files.has(old_label_name(folder, number)) and every file in files {
    if kept_by(file) == number { file == old_label_name(folder, number) }
  }
}
