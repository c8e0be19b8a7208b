// The order of renames that turns one cycle, and how to tell from the folders how far it got.
//
// A cycle of `size` folders has the spots 0 to size - 1, and spot `size` is for parking. A folder
// is known by the spot that it started in. Folder 0 is parked, each of the others moves down a
// spot, and folder 0 takes the last one. That's size + 1 steps.

pub type CycleSize = Size where it >= 2

pub data Step { from: Size, to: Size }

pub fn step(size: CycleSize, number: Size) -> Step {
  require number <= size

  Step { from: number, to: if number == 0 { size } else { number - 1 } }
}

// Returns the folder that's in a spot once this many steps are done.
pub fn occupant(size: CycleSize, done: Int, spot: Size) -> Size? {
  if spot == size {
    return if 1 <= done <= size { 0 } else { none }
  }

  if spot == done - 1 {
    return if done <= size { none } else { 0 }
  }

  if spot >= done { spot } else if spot == size - 1 { 0 } else { spot + 1 }
}

// Given the folder that was seen in each spot, returns how many steps are done. Returns none if no
// number of steps would leave them so.
pub fn steps_done(size: CycleSize, seen: [Size?]) -> Size? {
  require seen.size == size + 1

  claim if result is some(done) { done <= size + 1 and is_after(size, done, seen) }

  // Wherever it was interrupted, it goes on from just that step.
  claim every done in 0..=size + 1 {
    if is_after(size, done, seen) { result == done }
  }

  prove every done in 0..=size + 1 {
    if is_after(size, done, seen) {
      seen[if 1 <= done <= size { done - 1 } else { size }] is none
    }
  }

  // Exactly one spot is free, and it's the one that the latest step emptied.
  free = try seen.find_where(folder => folder is none)
  done = if free < size { free + 1 } else if seen[0] == 0 { 0 } else { size + 1 }
  for spot, folder in seen {
    if folder != occupant(size, done, spot) { return none }
  }

  done
}

spec fn is_after(size: CycleSize, done: Int, seen: [Size?]) -> Bool {
  seen.size == size + 1 and every spot in 0..=size { seen[spot] == occupant(size, done, spot) }
}

// A step moves one folder to a free spot, and leaves the others where they are.
pub proof fn each_step_moves_one_folder(size: CycleSize, number: Size, spot: Size) {
  require number <= size and spot <= size

  spec move = step(size, number)
  claim occupant(size, number, move.from) is not none and occupant(size, number, move.to) is none
  claim occupant(size, number + 1, spot)
    == if spot == move.from {
      none
    } else {
      occupant(size, number, if spot == move.to { move.from } else { spot })
    }
}

// Each folder starts in its own spot, and ends in the one before, with nothing left parked.
pub proof fn the_steps_turn_the_cycle(size: CycleSize, spot: Size) {
  require spot < size

  claim occupant(size, 0, spot) == spot and occupant(size, 0, size) is none
  claim occupant(size, size + 1, spot) == if spot == size - 1 { 0 } else { spot + 1 }
  claim occupant(size, size + 1, size) is none
}

// No step moves a folder that's already where it belongs.
pub proof fn an_arrived_folder_stays(size: CycleSize, number: Size) {
  require number <= size

  spec from = step(size, number).from
  claim occupant(size, number, from) != occupant(size, size + 1, from)
}

// Two steps move the same folder only when they park it and bring it back.
pub proof fn only_parking_takes_two_steps(size: CycleSize, earlier: Size, later: Size) {
  require earlier < later <= size
  require occupant(size, earlier, step(size, earlier).from)
    == occupant(size, later, step(size, later).from)

  claim step(size, earlier).to == size and step(size, later).from == size
}
