// Vets a new approval, for anything that would stop its correction partway.
import io
import ./corrections { Correction }
import ./labels { kept_by, label_name, old_label_name }
import ./permissions { check_may_rename, check_may_write_in, was_found_writable }
import ./problem { Problem }
import ./spots { spot_name }

// Refuses a correction that couldn't be finished, while nothing has changed yet.
pub fn check_way_is_clear(run: io.Folder, correction: Correction) {
  claim if succeeds {
    every cycle in correction.cycles {
      every stop in cycle.stops {
        check_old_labels(_, stop.folder, correction.number) returned _
          and check_none_open_for_writing(_, stop.folder) returned _
          and was_found_writable(stop.folder)
      }
    }
  }

  claim if succeeds {
    any check_may_write_in(asked) returned _ { identical(asked, run) }
  }

  check_may_write_in(run)
  for cycle in correction.cycles {
    if cycle.moves() { check_is_free(run, spot_name(cycle, cycle.stops.size)) }
    for origin, stop in cycle.stops {
      check_is_free(run, "{stop.folder}/{old_label_name(stop.folder, correction.number)}")
      if cycle.moves() {
        check_is_free(run, "{stop.folder}/{label_name(cycle.destination(origin).folder)}")
      }

      check_old_labels(run, stop.folder, correction.number)
      check_none_open_for_writing(run, stop.folder)
      folder = run.subfolder(stop.folder)
      check_may_write_in(folder)
      check_may_rename(folder, label_name(stop.folder))
      if cycle.moves() { check_may_rename(run, stop.folder) }
    }
  }
}

pub fn check_is_free(run: io.Folder, path: Str) {
  if run.exists(path) { fail in_the_way(run, path) }
}

pub fn in_the_way(folder: io.Folder, path: Str) -> Problem {
  Problem("{folder.name_of(path)} is in the way")
}

// An old label with this correction's number would pass for where the folder started, and one with
// a higher number would make the label that's kept now look like the original.
fn check_old_labels(run: io.Folder, folder: Str, number: Int) {
  claim if succeeds {
    any io.Folder.list_names(_, listed) returned files {
      listed == folder and every file in files {
        if kept_by(file) is some(other) { other < number }
      }
    }
  }

  for file in run.list_names(folder) {
    if kept_by(file) is some(other) and other >= number {
      path = run.name_of("{folder}/{file}")
      fail Problem("{path} is from a correction that this run has no record of")
    }
  }
}

// An instrument that's still at work would write its next file into another sample's folder.
pub fn check_none_open_for_writing(run: io.Folder, folder: Str) {
  for entry in run.walk(folder, enter: _ => true) {
    path = "{folder}/{entry.name}"
    if run.is_open_for_writing(path) == true {
      fail Problem("{run.name_of(path)} is still being written")
    }
  }
}
