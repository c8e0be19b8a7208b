// Carries out a correction. First every folder gets its new label, and then the folders move.
// One that's alone in its cycle is checked and labeled like the rest, and then stays where it is.
import io
import ./corrections { Cycle }
import ./disturbances { check_is_as_approved, is_as_approved }
import ./journal
import ./relabeling { relabel }
import ./rotation
import ./spots { disturbed, is_marked_as, look_at, spot_count, spot_name, was_seen_from }

// Does whatever is left of a correction, from any point at which it was interrupted.
pub fn carry_out(run: io.Folder, entry: journal.Entry) {
  spec cycles = entry.correction.cycles
  spec to_turn = cycles.filter(cycle => cycle.stops.size >= 2)

  // Nothing changes until each of its folders has been found, and seen to be as it was approved.
  claim before relabel { is_as_approved(entry) }
  claim before turn { is_as_approved(entry) }
  claim before journal.mark { is_as_approved(entry) }

  // Labels are only touched until they're marked as done, which is once every folder has its own.
  claim before relabel(_, number, cycle, _) {
    entry.stage is :approved
      and number == entry.correction.number
      and cycles.has(cycle)
      and journal.mark never called
  }

  claim before journal.mark(_, marked, stage) {
    identical(marked, entry.correction) and match stage {
      :approved => false
      :labeled => every cycle in cycles {
        every origin in 0..cycle.stops.size { relabel(_, _, cycle, origin) returned _ }
      }
      :done => turn.calls.size == to_turn.size and turn never failed
    }
  }

  // Then each cycle that moves is turned once, from the count that was found in its own folders.
  claim before turn(_, cycle, done) {
    (entry.stage is :labeled or journal.mark(_, _, :labeled) returned _)
      and to_turn.get(turn.calls.size) == cycle
      and steps_done(_, entry.correction.number, cycle) returned done
  }

  // Nothing moves until all of those have been counted.
  claim before turn {
    every cycle in to_turn { steps_done(_, _, cycle) returned _ }
  }

  claim before steps_done { turn never called }
  claim if succeeds { entry.stage is :done or journal.mark(_, _, :done) returned _ }
  claim never uses files except [files.read, journal.sync, journal.mark, relabel, turn]

  correction = entry.correction

  // A run that was killed may have left a change that's visible, and not yet on the disk.
  journal.sync(run)
  if entry.stage is :done { return }

  check_is_as_approved(run, entry)
  if entry.stage is :approved {
    for cycle in correction.cycles {
      for origin in 0..cycle.stops.size { relabel(run, correction.number, cycle, origin) }
    }

    journal.mark(run, correction, :labeled)
  }

  // Every cycle is looked at before any is turned, so nothing moves in a run that was disturbed.
  moving = correction.cycles.filter(cycle => cycle.moves())
  progress = moving.map(cycle => steps_done(run, correction.number, cycle))
  prove moving == to_turn
  for index, cycle in moving {
    invariant turn.calls.size == index

    done = progress[index]
    prove steps_done(_, correction.number, cycle) returned done
    turn(run, cycle, done)
  }

  journal.mark(run, correction, :done)
}

// Returns how many of the cycle's renames have been made, once all its folders are relabeled.
fn steps_done(run: io.Folder, number: Int, cycle: Cycle) -> Size {
  require cycle.moves()

  spec size = cycle.stops.size

  // Wherever the cycle was interrupted, it finds just that count, unless the disk fails.
  claim every done in 0..=size + 1 {
    if cycle.stops.all_distinct(stop => stop.folder) and is_left_after(number, cycle, done) {
      fails io.Error or (succeeds and result == done)
    }
  }

  // It only gives a count if it saw each folder where that many steps would leave it.
  claim if succeeds {
    result <= size + 1 and every spot in 0..=size {
      was_seen_at(number, cycle, spot, rotation.occupant(size, result, spot))
    }
  }

  claim never uses files except [files.read]

  var seen = List<Size?>()
  for spot in 0..spot_count(cycle) {
    invariant seen.size == spot
    invariant every at, folder in seen { was_seen_at(number, cycle, at, folder) }
    invariant every done in 0..=size + 1 {
      if cycle.stops.all_distinct(stop => stop.folder) and is_left_after(number, cycle, done) {
        every at, folder in seen { folder == rotation.occupant(size, done, at) }
      }
    }

    match look_at(run, number, cycle, spot) {
      :nothing => seen.push(none)
      :relabeled(origin) => seen.push(origin)
      :unmarked => fail disturbed(cycle)
    }
  }

  rotation.steps_done(cycle.stops.size, seen) else fail disturbed(cycle)
}

// Whether all that the disk has shown is what this many steps would have left.
spec fn is_left_after(number: Int, cycle: Cycle, done: Int) -> Bool {
  (every io.Folder.exists(_, name) returned is_there {
    every spot in 0..=cycle.stops.size {
      if name == spot_name(cycle, spot) {
        is_there == (rotation.occupant(cycle.stops.size, done, spot) is not none)
      }
    }
  })
    and every io.Folder.list_names(_, name) returned files {
      every spot in 0..=cycle.stops.size {
        if name == spot_name(cycle, spot)
            and rotation.occupant(cycle.stops.size, done, spot) is some(origin) {
          cycle.stops.get(origin) is some(stop) and is_marked_as(files, stop.folder, number)
        }
      }
    }
}

spec fn was_seen_at(number: Int, cycle: Cycle, spot: Int, folder: Size?) -> Bool {
  0 <= spot <= cycle.stops.size and match folder {
    none => io.Folder.exists(_, spot_name(cycle, spot)) returned false
    some(origin) => was_seen_from(number, cycle, spot_name(cycle, spot), origin)
  }
}

// Each rename is durable before the next begins, so a power cut can't keep them out of order.
fn turn(run: io.Folder, cycle: Cycle, done: Size) {
  require cycle.moves() and done <= cycle.stops.size + 1

  // It makes the steps that are left, each once and in order, and does nothing else.
  claim never uses files except [io.Folder.rename_new]
  claim before io.Folder.rename_new(place, from, to, is_durable, into) {
    identical(place, run)
      and into is none
      and is_durable
      and is_step(cycle, done + io.Folder.rename_new.calls.size, from, to)
  }

  claim if succeeds {
    done + io.Folder.rename_new.calls.size == cycle.stops.size + 1
  }

  for number in done..=cycle.stops.size {
    step = rotation.step(cycle.stops.size, number)
    run.rename_new(spot_name(cycle, step.from), spot_name(cycle, step.to))
  }
}

spec fn is_step(cycle: Cycle, number: Int, from: Str, to: Str) -> Bool {
  0 <= number <= cycle.stops.size
    and from == spot_name(cycle, rotation.step(cycle.stops.size, number).from)
    and to == spot_name(cycle, rotation.step(cycle.stops.size, number).to)
}
