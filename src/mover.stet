// Carries out a correction. First every folder gets its new label, and then the folders move.
import io
import ./corrections { Correction, Cycle }
import ./journal
import ./problem { Problem }
import ./rotation
import ./survey { label_name }

// Refuses a correction that couldn't be finished, while nothing has changed yet.
pub fn check_way_is_clear(run: io.Folder, correction: Correction) {
  for cycle in correction.cycles {
    check_is_free(run, spot_name(cycle, cycle.stops.size))
    for origin, stop in cycle.stops {
      check_is_free(run, "{stop.folder}/{old_label_name(stop.folder, correction.number)}")
      check_is_free(run, "{stop.folder}/{label_name(cycle.destination(origin).folder)}")
      check_is_written(run, stop.folder)
    }
  }
}

fn check_is_free(run: io.Folder, path: Str) {
  if run.exists(path) { fail Problem("{run.name_of(path)} is in the way") }
}

// An instrument that's still at work would write its next file into another sample's folder.
fn check_is_written(run: io.Folder, folder: Str) {
  for entry in run.walk(folder, enter: _ => true) {
    path = "{folder}/{entry.name}"
    if run.is_open_for_writing(path) == true {
      fail Problem("{run.name_of(path)} is still being written")
    }
  }
}

pub fn carry_out(run: io.Folder, correction: Correction) {
  for cycle in correction.cycles {
    for origin in 0..cycle.stops.size { relabel(run, correction.number, cycle, origin) }
  }

  journal.mark(run, correction, :labeled)
  for cycle in correction.cycles { turn(run, cycle) }
  journal.mark(run, correction, :done)
}

fn old_label_name(folder: Str, number: Int) -> Text { "{label_name(folder)}.before-{number}" }

fn relabel(run: io.Folder, number: Int, cycle: Cycle, origin: Size) {
  name = cycle.stops[origin].folder
  destination = cycle.destination(origin)
  folder = run.subfolder(name)
  folder.rename_new(label_name(name), old_label_name(name, number))
  folder.save_new(label_name(destination.folder), "{destination.label}\n")
}

fn spot_name(cycle: Cycle, spot: Size) -> Text {
  if spot == cycle.stops.size { "{cycle.stops[0].folder}.parked" } else { cycle.stops[spot].folder }
}

// Each rename is durable before the next begins, so a power cut can't keep them out of order.
fn turn(run: io.Folder, cycle: Cycle) {
  for number in 0..=cycle.stops.size {
    step = rotation.step(cycle.stops.size, number)
    run.rename_new(spot_name(cycle, step.from), spot_name(cycle, step.to))
  }
}
