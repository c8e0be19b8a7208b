// These tests run the real main on a simulated machine.
import server/scenarios { CommandResult, read_file, remove_file, run_command, write_file }
import ./lab

fn with_run(planned: Str, loaded: Str, scene: fn()) {
  scenarios.run(main, autostart: false, () => {
    lab.measure(planned, loaded)
    scene()
  })
}

fn run_check() -> CommandResult { run_command("check plan.csv run") }

fn refusal(message: Str) -> CommandResult {
  CommandResult { exit_code: 2, stderr: "plate: {message}\n" }
}

test "a sound run is scored and left alone" with scenarios {
  with_run("Ha Lb / cH dL", "Ha Lb / cH dL", () => {
    expected = """
      fit  miss  unread  explanation
        4     0       0  loaded as planned
        2     2       0  tray T1 went in backward
        2     2       0  row A of tray T1 was skipped
        2     2       0  tray T2 went in backward
        2     2       0  row A of tray T2 was skipped
      The controls rule out 1 more, which --all lists.

      The trays were loaded as planned, so there's nothing to correct.

      """
    expect run_check() == CommandResult { stdout: expected }
    expect run_command("check --all plan.csv run").stdout.contains("trays T1 and T2 were swapped")
  })
}

test "a backward tray is proposed" with scenarios {
  with_run("Ha Lb", "bL aH", () => {
    result = run_check()
    expect result.exit_code == 1
    expect result.stdout.contains("Proposed correction: tray T1 went in backward.")
  })
}

test "trays with the same controls may have been swapped" with scenarios {
  with_run("Ha Lb / Hc Ld", "Hc Ld / Ha Lb", () => {
    result = run_check()
    expect result.exit_code == 3
    expect result.stdout.ends_with("proposed: the controls leave 2 explanations open.\n")
  })
}

test "when nothing fits, the closest explanation is shown with its controls" with scenarios {
  with_run("Ha Lb cH", "__ Ha Lb", () => {
    expected = """
      No correction is proposed: nothing that was tried fits every control.
      The closest is "row A of tray T1 was skipped":
        T1-A1 H expects 85 to 95: T1-B1 read 90.5
        T1-B1 L expects 5 to 15: T1-C1 read 10
        T1-C2 H expects 85 to 95: there was no room to load it, a miss

      """
    result = run_check()
    expect result.exit_code == 3 and result.stdout.ends_with(expected)
  })
}

test "a reading that's missing or isn't a number confirms nothing" with scenarios {
  with_run("Ha Lb", "bL aH", () => {
    remove_file("run/T1-B2/reading.txt")
    contents: Str? = each(none, "", "OVER", "nan", "90 91")
    if contents is some(text) { write_file("run/T1-B2/reading.txt", text) }
    result = run_check()
    expect result.exit_code == 3 and result.stdout.contains("95: T1-B2 has no reading\n")
  })
}

test "files from Windows are read, and other trays are ignored" with scenarios {
  with_run("Ha Lb", "Ha Lb", () => {
    write_file("run/T1-A1/reading.txt", "\u{feff}9.05E+1\r\n")
    write_file("run/T1-A1/T1-A1.label", "\u{feff}H\r\n")
    write_file("run/T2-A1/reading.txt", "1")
    expect run_check().exit_code == 0
  })
}

test "a run that doesn't belong to the plan is refused" with scenarios {
  with_run("Ha Lb", "bL aH", () => {
    write_file("run/T1-A2/T1-A2.label", "z")
    expect run_check() == refusal(`T1-A2 is labeled "z", but the plan has "a"`)
    write_file("run/T1-A1/T1-A1.label", "")
    expect run_check() == refusal(`T1-A1 is labeled "", but the plan has "H"`)
    write_file("plan.csv", ((read_file("plan.csv") else "").bytes) + "T1,C1,,,\nT1,C2,,,\n")
    expect run_check() == refusal("the run has no folder T1-C1")
    write_file("run/T1-D1/reading.txt", "1")
    expect run_check() == refusal("the run has the folder T1-D1, but the plan has no line for it")
  })
}

test "bad arguments and a bad plan exit with 2" with scenarios {
  with_run("Ha", "Ha", () => {
    expect run_command("check plan.csv").exit_code == 2
    expect run_command("check plan.csv x") == refusal(`"x": no such file or folder`)
    write_file("plan.csv", "tray,well,sample,low,high\nT1,?,a,1,2\n")
    expect run_check() == refusal("plan.csv: line 2: expected a well such as B07")
  })
}
