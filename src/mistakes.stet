// The ways that trays get misloaded, and where each one puts a sample.
import ./trays { Shape, Well }

pub type Mistake =
  | as_planned                          // There was no mistake.
  | backward(tray: Size)                // The tray was given a half turn.
  | skipped_row(tray: Size, row: Size)  // The row stayed empty, and the rest went in a row lower.
  | swapped(first: Size, second: Size)  // Each tray was measured under the other's name.

pub fn Mistake.is_within(self, shape: Shape) -> Bool {
  match self {
    :as_planned => true
    :backward(tray) => tray < shape.trays
    :skipped_row(tray, row) => tray < shape.trays and row < shape.rows
    :swapped(first, second) => first < shape.trays and second < shape.trays
  }
}

// Whether the mistake puts what was planned for one well into another. This is README.md's
// description, which the claims go by, so it mustn't call the code below.
pub spec fn Mistake.puts(self, shape: Shape, planned: Well, well: Well) -> Bool {
  shape.has(planned) and shape.has(well) and match self {
    :as_planned => well == planned

    // A half turn takes each well as far from the far edges as it was from the near ones.
    :backward(tray) => if planned.tray == tray {
      well.tray == tray
        and planned.row + well.row + 1 == shape.rows
        and planned.column + well.column + 1 == shape.columns
    } else {
      well == planned
    }

    // The row's samples and all below go in one row lower, if there is one.
    :skipped_row(tray, row) => if planned.tray == tray and planned.row >= row {
      well.tray == tray and well.row == planned.row + 1 and well.column == planned.column
    } else {
      well == planned
    }

    :swapped(first, second) => well.row == planned.row
      and well.column == planned.column
      and if planned.tray == first or planned.tray == second {
        planned.tray + well.tray == first + second
      } else {
        well.tray == planned.tray
      }
  }
}

// Whether this well is in the row that was skipped.
pub spec fn Mistake.skips(self, well: Well) -> Bool {
  self is :skipped_row(tray, row) and well.tray == tray and well.row == row
}

// Whether `well` is in the skipped row, in the same column as `planned` is in the last row.
pub spec fn Mistake.leaves_empty(self, shape: Shape, planned: Well, well: Well) -> Bool {
  @skips(well)
    and planned.tray == well.tray
    and planned.row + 1 == shape.rows
    and planned.column == well.column
}

pub spec fn Mistake.skips_last_row(self, shape: Shape) -> Bool {
  self is :skipped_row(_, row) and row == shape.rows - 1
}

// Returns the well in which the instrument measured what was planned for `planned`.
//
// A skipped row pushes the last row off the tray. Those wells are paired with the ones that stayed
// empty, so that every mistake is a permutation and every folder gets a name.
pub fn Mistake.measured_at(self, shape: Shape, planned: Well) -> Well {
  require @is_within(shape) and shape.has(planned)

  // The next claim covers this one, but without it `well_cycles` takes a long search to prove.
  claim shape.has(result)

  claim if @pushes_off(shape, planned) {
    @skips(result) and result.column == planned.column
  } else {
    @puts(shape, planned, result)
  }

  claim every well: Well {
    if @puts(shape, planned, well) { result == well }
  }

  match self {
    :backward(tray) if planned.tray == tray => Well {
      tray,
      row: shape.rows - 1 - planned.row,
      column: shape.columns - 1 - planned.column,
    }
    :skipped_row(tray, row) if planned.tray == tray and planned.row >= row => Well {
      ..planned,
      row: if @pushes_off(shape, planned) { row } else { planned.row + 1 },
    }
    :swapped(first, second) if planned.tray == first => Well { ..planned, tray: second }
    :swapped(first, second) if planned.tray == second => Well { ..planned, tray: first }
    else => planned
  }
}

// Whether there was no room left for what was planned for this well.
pub fn Mistake.pushes_off(self, shape: Shape, planned: Well) -> Bool {
  self is :skipped_row(tray, _) and planned.tray == tray and planned.row == shape.rows - 1
}

// A sample is pushed off just when the mistake puts it in no well.
pub proof fn only_what_has_no_well_is_lost(mistake: Mistake, shape: Shape, planned: Well) {
  require mistake.is_within(shape) and shape.has(planned)

  claim mistake.pushes_off(shape, planned)
    == every well: Well { not mistake.puts(shape, planned, well) }

  prove mistake.pushes_off(shape, planned)
    or mistake.puts(shape, planned, mistake.measured_at(shape, planned))
}

// Nothing goes into a skipped row, and no well gets two samples.
pub proof fn a_well_holds_one_sample(mistake: Mistake, shape: Shape, planned: Well, well: Well) {
  require mistake.puts(shape, planned, well)

  claim not mistake.skips(well)
  claim every other: Well {
    if mistake.puts(shape, other, well) { other == planned }
  }
}

// No folder is ever given to two samples.
pub proof fn wells_stay_apart(mistake: Mistake, shape: Shape, one: Well, other: Well) {
  require mistake.is_within(shape) and shape.has(one) and shape.has(other) and one != other

  claim mistake.measured_at(shape, one) != mistake.measured_at(shape, other)
}

// Returns the mistakes to try, given the rows that have a sample, each as (tray, row).
//
// Skipping an empty row puts the samples where skipping the next loaded row does, so the two would
// always tie. Skipping the last row moves no folder, but it's tried because it loses samples.
pub fn plausible(shape: Shape, loaded_rows: Set<(Size, Size)>) -> List<Mistake> {
  // It returns only plausible mistakes, and all of them.
  claim every mistake in result { is_plausible(shape, loaded_rows, mistake) }
  claim every mistake: Mistake {
    if is_plausible(shape, loaded_rows, mistake) { result.has(mistake) }
  }

  var mistakes: List<Mistake> = [:as_planned]
  for tray in 0..shape.trays {
    invariant every mistake: Mistake {
      if is_plausible(shape, loaded_rows, mistake) and first_tray(mistake) < tray {
        mistakes.has(mistake)
      }
    }

    mistakes.push(:backward(tray))
    for row in 0..shape.rows {
      invariant every mistake: Mistake {
        if mistake is :skipped_row(t, r) and t == tray and r < row and loaded_rows.has((t, r)) {
          mistakes.has(mistake)
        }
      }

      if loaded_rows.has((tray, row)) { mistakes.push(:skipped_row(tray, row)) }
    }

    for other in tray + 1..shape.trays {
      invariant every mistake: Mistake {
        if mistake is :swapped(first, second) and first == tray and tray < second < other {
          mistakes.has(mistake)
        }
      }

      mistakes.push(:swapped(tray, other))
    }
  }

  mistakes
}

pub spec fn is_plausible(shape: Shape, loaded_rows: Set<(Size, Size)>, mistake: Mistake) -> Bool {
  mistake.is_within(shape) and match mistake {
    :as_planned | :backward(_) => true
    :skipped_row(tray, row) => loaded_rows.has((tray, row))
    :swapped(first, second) => first < second
  }
}

spec fn first_tray(mistake: Mistake) -> Int {
  match mistake {
    :as_planned => -1
    :backward(tray) | :skipped_row(tray, _) | :swapped(tray, _) => tray
  }
}
