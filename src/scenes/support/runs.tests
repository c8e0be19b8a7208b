// The runs that several tests start from. Each `with_` function writes plan.csv and run/ on a
// simulated machine that has the real main, and then plays the scene there.
import io
import server/scenarios { main_host, remove_file, run_command, write_file }
import ../../main
import ./commands { backward_done, printed_approval, with_empty }
import ./lab

// Both are pictures of trays, as `lab.wells` describes.
pub fn with_run(planned: Str, loaded: Str, scene: fn()) {
  scenarios.run(main.main, autostart: false, () => {
    lab.measure(planned, loaded)
    scene()
  })
}

pub fn with_readings(plan_lines: Str, readings: Str, scene: fn()) {
  scenarios.run(main.main, autostart: false, () => {
    lab.record(plan_lines, readings)
    scene()
  })
}

// A run for each kind of mistake.
pub table Mishap    | planned: Str            | loaded: Str {
  backward          | "Hab Lcd efg"           | "gfe dcL baH"
  spare_row_skipped | "Ha Lb cH __"           | "Ha __ Lb cH"
  full_tray_skipped | "Ha Lb cd"              | "__ Ha Lb"
  swapped           | "Ha Lb / cH dL / LH ef" | "LH ef / cH dL / Ha Lb"
}

// Cycles of three folders, of two and of one.
pub table Small | planned: Str | loaded: Str | operands: Str {
  skipped       | "H L c"      | "_ H L"     | "plan.csv run"
  backward      | "Ha Lb"      | "bL aH"     | "plan.csv run"
  last_row      | "Ha Lb"      | "Ha __"     | with_empty
}

// The README's example. T1 went in backward.
pub const example_t1 = """
  T1,A1,Pt-ref,85,95
  T1,A2,Ni-01,,
  T1,B1,Pd-ref,45,55
  T1,B2,Ni-03,,
  T1,C1,silica,0.5,2
  T1,C2,Ni-04,,
  """

pub const example_t2 = """
  T2,A1,Co-01,,
  T2,A2,Pt-ref,85,95
  T2,B1,Co-02,,
  T2,B2,silica,0.5,2
  T2,C1,,,
  T2,C2,,,
  """

pub fn with_example(scene: fn()) {
  readings = "61.2 1.1  35.4 48.9  22.7 90.3    17.5 88.6  41.8 0.9  0 0"
  with_readings("{example_t1}\n{example_t2}", readings, scene)
}

pub const example_approval = "apply plan.csv run be3d44ceb088"

// Corrects the example's T1, on its own.
pub fn with_t1_corrected(scene: fn()) {
  with_readings(example_t1, "61.2 1.1  35.4 48.9  22.7 90.3", () => {
    expect run_command(printed_approval()) == backward_done
    scene()
  })
}

// Takes `with_t1_corrected` back to just before its last rename.
pub fn undo_last_rename() {
  remove_file("run/corrections/1.done")
  lab.rename("run/T1-B2", "run/T1-B1.parked")
}

// The example's record, as it was saved before records had readings.
pub const record_without_readings = [
  `{"number": 1, "mistake": "tray T1 went in backward", "evidence": [`,
  `"T1-A1 Pt-ref expects 85 to 95: T1-C2 read 90.3",`,
  `"T1-B1 Pd-ref expects 45 to 55: T1-B2 read 48.9",`,
  `"T1-C1 silica expects 0.5 to 2: T1-A2 read 1.1"], "cycles": [`,
  `{"stops": [{"folder": "T1-A1", "label": "Pt-ref"}, {"folder": "T1-C2", "label": "Ni-04"}]},`,
  `{"stops": [{"folder": "T1-A2", "label": "Ni-01"}, {"folder": "T1-C1", "label": "silica"}]},`,
  `{"stops": [{"folder": "T1-B1", "label": "Pd-ref"}, {"folder": "T1-B2", "label": "Ni-03"}]}]}`,
].join("\n")

pub const corner_controls = """
  T1,A1,Pt-ref,85,95
  T1,A2,Ni-01,,
  T1,B1,Ni-02,,
  T1,B2,Ni-03,,
  T1,C1,Ni-04,,
  T1,C2,silica,0,2
  """

// Readings for `corner_controls`. Row A was skipped, but the tray also fits having gone in
// backward.
pub const good_catalyst_in_last_well = "0 0  90 40  30 88"

pub const controls_in_each_row = """
  T1,A1,Pt-ref,85,95
  T1,A2,Ni-01,,
  T1,A3,silica,0,2
  T1,B1,Pt-ref,85,95
  T1,B2,Ni-02,,
  T1,B3,silica,0,2
  T1,C1,Pt-ref,85,95
  T1,C2,Ni-03,,
  T1,C3,silica,0,2
  """

pub fn with_row_b_skipped(scene: fn()) {
  with_readings(controls_in_each_row, "90 40 1  0 -0.2 0.5  91 30 1.5", scene)
}

pub const row_b_approval = "apply --empty=-0.5:0.5 plan.csv run 15b162aaac93"

// Row C was skipped. T1-C2 reads as given, and T1-C3 was planned empty.
pub fn with_row_c_skipped(c2: Str, scene: fn()) {
  plan_lines = controls_in_each_row.replace("C3,silica,0,2", "C3,,,")
  with_readings(plan_lines, "90 40 1  91 30 1.5  0 {c2} 0.1", scene)
}

// T1 went in backward, and the Pt-ref that was planned for T1-B1 is poisoned.
pub fn with_poisoned_control(scene: fn()) {
  with_readings(controls_in_each_row, "1 55 89  0.8 30 41  1.5 40 91", scene)
}

pub const poisoned_approval = "apply --ignore=T1-B1 plan.csv run a57747325f0c"

// Row B was skipped, and the controls that were planned for T1-A1 and T1-B3 have gone bad.
pub fn with_two_bad_controls(scene: fn()) {
  with_readings(controls_in_each_row, "OVER 40 1  0 -0.2 0.1  91 30 17", scene)
}

// Approves the correction of "H b" for a skipped last row, and does none of it.
pub fn with_last_row_approved(scene: fn()) {
  with_run("H b", "H _", () => {
    write_file(
      "run/corrections/1.json",
      `{"number": 1, "mistake": "row B of tray T1 was skipped", "evidence": [], `
        + `"cycles": [{"stops": [{"folder": "T1-B1", "label": ""}]}], "readings": {"T1-B1": 0}}`,
    )
    main_host().run_function(() => io.sync_tree("run"))
    scene()
  })
}
