// How `check` scores the explanations, and what it concludes from them.
import server/scenarios { CommandResult, remove_file, run_command, write_file }
import ./support/commands { printed_approval, run_check }
import ./support/runs { with_run }

test "a sound run is scored and left alone" with scenarios {
  with_run("Ha Lb / cH dL", "Ha Lb / cH dL", () => {
    expected = """
      fit  miss  unread  explanation
        4     0       0  loaded as planned
        3     1       0  row B of tray T1 was skipped
        3     1       0  row B of tray T2 was skipped
        2     2       0  tray T1 went in backward
        2     2       0  row A of tray T1 was skipped
      The controls rule out 3 more, which --all lists.

      The folders match the plan, so there's nothing to correct.

      """
    expect run_check() == CommandResult { stdout: expected }
    expect run_command("check --all plan.csv run").stdout.contains("trays T1 and T2 were swapped")
  })
}

test "a backward tray is proposed" with scenarios {
  with_run("Ha Lb", "bL aH", () => {
    result = run_check()
    expect result.exit_code == 1
    expect result.stdout.contains("Proposed correction: tray T1 went in backward.")
  })
}

test "trays with the same controls may have been swapped" with scenarios {
  with_run("Ha Lb / Hc Ld", "Hc Ld / Ha Lb", () => {
    result = run_check()
    expect result.exit_code == 3
    expect result.stdout.ends_with("proposed: the controls leave 2 explanations open.\n")
  })
}

test "a control that's out of range is shown as a miss" with scenarios {
  with_run("Ha Lb", "Ha Lb", () => {
    write_file("run/T1-A1/reading.txt", "96")
    result = run_check()
    expect result.exit_code == 3
    expect result.stdout.contains("  T1-A1 H expects 85 to 95: T1-A1 read 96, a miss\n")
  })
}

test "a reading that's missing or isn't a number confirms nothing" with scenarios {
  with_run("Ha Lb", "bL aH", () => {
    remove_file("run/T1-B2/reading.txt")
    contents: Str? = each(none, "", "OVER", "nan", "90 91")
    if contents is some(text) { write_file("run/T1-B2/reading.txt", text) }
    result = run_check()
    expect result.exit_code == 3 and result.stdout.contains("95: T1-B2 has no reading\n")
  })
}

test "when nothing fits, the closest explanation is shown with its controls" with scenarios {
  with_run("Ha Lb cH", "__ Ha Lb", () => {
    expected = """
      No correction is proposed: nothing that was tried fits every control.
      The closest is "row A of tray T1 was skipped":
        T1-A1 H expects 85 to 95: T1-B1 read 90.5
        T1-B1 L expects 5 to 15: T1-C1 read 10
        T1-C2 H expects 85 to 95: there was no room to load it

      """
    result = run_check()
    expect result.exit_code == 3 and result.stdout.ends_with(expected)
  })
}

test "an explanation that's still open is listed, however many there are" with scenarios {
  with_run("H a b c d e", "H a b c d e", () => {
    output = run_check().stdout
    for row in ["B", "C", "D", "E", "F"] {
      expect output.contains("row {row} of tray T1 was skipped")
    }

    expect output.contains("The controls rule out 2 more, which --all lists.\n")
  })
}

test "a proposal shows each move, and the samples that were never loaded" with scenarios {
  with_run("H L c", "_ H L", () => {
    expected = """
      Proposed correction: row A of tray T1 was skipped.
        T1-A1 H expects 85 to 95: T1-B1 read 90.5
        T1-B1 L expects 5 to 15: T1-C1 read 10

      folder  label  new name  new label
      T1-A1   H      T1-C1     (empty)
      T1-B1   L      T1-A1     H
      T1-C1   c      T1-B1     L
      c, planned for T1-C1, was never loaded.
      To be labeled as empty, whatever they read: T1-A1 (0)

      To approve it, run: plate apply plan.csv run
      """
    expect run_check().stdout.contains(expected)
    expect run_command(printed_approval())
      == CommandResult { stdout: "Correction 1 is done: row A of tray T1 was skipped.\n" }
    expect run_check().stdout.contains("Labeled as empty, though the plan has a sample: T1-C1\n")
  })
}
