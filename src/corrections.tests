import ./trays

const plan_text = """
  tray,well,sample,low,high
  T,A1,a,1,2
  T,B1,b,,
  T,C1,c,,
  """

fn moves(mistake: Mistake) -> List<Text> { moves_in(plans.parse(plan_text), mistake) }

fn moves_in(plan: Plan, mistake: Mistake) -> List<Text> {
  cycles_to_undo(plan, mistake).flat_map(cycle => List.filled_by(cycle.stops.size, at => {
    to = cycle.destination(at)
    "{cycle.stops[at].folder} to {to.folder} as [{to.label}]"
  }))
}

test "the center of a backward tray stays where it is" {
  expect moves(:backward(0)) == ["T-A1 to T-C1 as [c]", "T-C1 to T-A1 as [a]"]
}

test "a skipped row's folder isn't labeled as the sample that was never loaded" {
  expect moves(:skipped_row(0, 0))
    == ["T-A1 to T-C1 as []", "T-B1 to T-A1 as [a]", "T-C1 to T-B1 as [b]"]
}

test "a skipped last row's folder keeps its name, and is labeled as empty" {
  expect moves(:skipped_row(0, 2)) == ["T-C1 to T-C1 as []"]
}

// Returns a plan of each of several shapes, whose second column is empty.
fn each_plan() -> Plan {
  shape = Shape { trays: each(1, 3), rows: each(1, 2, 5), columns: each(1, 3, 4) }
  lines = shape.wells().map(well => {
    sample = if well.column == 1 { "" } else { "a{well.tray}.{well.row}.{well.column}" }
    "T{well.tray},{trays.row_letters(well.row)}{well.column + 1},{sample},1,2\n"
  })

  plans.parse("tray,well,sample,low,high\n{lines.join("")}")
}

fn all_mistakes(shape: Shape) -> List<Mistake> {
  mistakes.plausible(shape, Set.of(shape.wells().map(well => (well.tray, well.row))))
}

test "the moves that a proposal lists are those of its cycles" {
  plan = each_plan()
  for mistake in all_mistakes(plan.shape) {
    listed = moves_to_undo(plan, mistake).map(move => {
      "{plan.slots[move.from].folder} to {plan.slots[move.to].folder} as [{move.label}]"
    })

    expect listed == moves_in(plan, mistake)
  }
}

test "each well that a mistake moves or empties is in exactly one cycle" {
  plan = each_plan()
  shape = plan.shape
  for mistake in all_mistakes(shape) {
    listed = well_cycles(plan, mistake).flat_map(cycle => copy cycle)
    changed = shape.wells().filter(well => {
      mistake.measured_at(shape, well) != well
        or (mistake.pushes_off(shape, well) and well.column != 1)
    })

    expect listed.sorted_by(well => (well.tray, well.row, well.column)) == changed
  }
}

test "a code approves one correction only" {
  plan = plans.parse(plan_text)
  one = Correction {
    number: 1,
    mistake: "m",
    evidence: ["1"],
    cycles: cycles_to_undo(plan, :backward(0)),
    readings: none,
  }

  expect one.code() != Correction { ..one, number: 2 }.code()
  expect one.code() != Correction { ..one, evidence: ["2"] }.code()
  expect one.code() != Correction { ..one, cycles: cycles_to_undo(plan, :skipped_row(0, 0)) }.code()
}

test "any reading comes back from a record as the same number" (reading: F64) {
  readings = Map<Text, F64>.of_pairs(if reading.is_finite() { [("T-A1", reading)] } else { [] })
  correction = Correction { number: 1, mistake: "m", evidence: [], cycles: [], readings }
  expect json.decode_saved<Correction>(json.pretty(json.encode(correction))) == correction
}
