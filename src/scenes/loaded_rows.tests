// Without --empty, a control that had no room only rules out a row that's shown to be loaded.
import server/scenarios { CommandResult, run_command }
import ./support/commands {
  nothing_proposed, printed_approval, row_b_done, run_check, run_without_change,
}
import ./support/runs {
  controls_in_each_row, corner_controls, good_catalyst_in_last_well, with_readings,
}

const row_b_reads_zero = "90 40 1  0 0 0  91 30 1.5"

test "a run is sound if each row is shown to be loaded" with scenarios {
  with_readings(controls_in_each_row, "90 40 1  91 30 1.5  89 55 0.8", () => {
    expected = """
      fit  miss  unread  explanation
        6     0       0  loaded as planned
        4     2       0  row A of tray T1 was skipped
        4     2       0  row B of tray T1 was skipped
        4     2       0  row C of tray T1 was skipped
        0     6       0  tray T1 went in backward

      The folders match the plan, so there's nothing to correct.

      """
    expect run_check() == CommandResult { stdout: expected }
  })
}

test "a control with no room is a miss if the row is shown to be loaded" with scenarios {
  plan_lines = """
    T1,A1,Pt-ref,85,95
    T1,A2,,0,0.5
    T1,A3,,0,0.5
    T1,B1,Pt-ref,85,95
    T1,B2,Ni-01,,
    T1,B3,Ni-02,,
    """
  with_readings(plan_lines, "90 30 30  90 0 0", () => {
    result = run_check()
    expect result.exit_code == 3
    expect result.stdout.contains("The closest is \"row A of tray T1 was skipped\":\n")
    expect result.stdout.ends_with("85 to 95: there was no room to load it, a miss\n")
  })
}

test "a row isn't shown to be loaded by only some of its controls" with scenarios {
  with_readings(controls_in_each_row, row_b_reads_zero, () => {
    expected = """
      fit  miss  unread  explanation
        4     0       2  row B of tray T1 was skipped
        5     1       0  loaded as planned
        3     3       0  row A of tray T1 was skipped
        3     3       0  row C of tray T1 was skipped
        1     5       0  tray T1 went in backward

      No correction is proposed: nothing that was tried fits every control.
      The closest is "row B of tray T1 was skipped":
        T1-A1 Pt-ref expects 85 to 95: T1-A1 read 90
        T1-A3 silica expects 0 to 2: T1-A3 read 1
        T1-B1 Pt-ref expects 85 to 95: T1-C1 read 91
        T1-B3 silica expects 0 to 2: T1-C3 read 1.5
        T1-C1 Pt-ref expects 85 to 95: there was no room to load it
        T1-C3 silica expects 0 to 2: there was no room to load it

      """
    expect run_check() == CommandResult { exit_code: 3, stdout: expected }
  })
}

test "an empty well doesn't show that its row was loaded" with scenarios {
  plan_lines = """
    T1,A1,Pt-ref,85,95
    T1,A2,Ni-01,,
    T1,B1,Ni-02,,
    T1,B2,,0,0.5
    T1,C1,Ni-03,,
    T1,C2,silica,0,2
    """
  with_readings(plan_lines, "90 40  0 0  30 0", () => {
    expected = """
      fit  miss  unread  explanation
        3     0       0  loaded as planned
        2     0       1  row B of tray T1 was skipped
        2     1       0  row C of tray T1 was skipped
        1     2       0  tray T1 went in backward
        1     2       0  row A of tray T1 was skipped

      No correction is proposed: the controls leave 2 explanations open.

      """
    expect run_check() == CommandResult { exit_code: 3, stdout: expected }
  })
}

test "a control with no reading doesn't show that the last row was loaded" with scenarios {
  plan_lines = """
    T1,A1,Pt-ref,85,95
    T1,A2,Ni-01,,
    T1,B1,Ni-02,,
    T1,B2,Pt-ref,85,95
    T1,C1,Pt-ref,85,95
    T1,C2,Ni-03,,
    """
  with_readings(plan_lines, "90 40  30 91  ? 55", () => {
    expected = """
      fit  miss  unread  explanation
        2     0       1  loaded as planned
        2     0       1  row C of tray T1 was skipped
        1     2       0  row B of tray T1 was skipped
        0     3       0  tray T1 went in backward
        0     3       0  row A of tray T1 was skipped

      No correction is proposed: the controls leave 2 explanations open.
      The closest is "loaded as planned":
        T1-A1 Pt-ref expects 85 to 95: T1-A1 read 90
        T1-B2 Pt-ref expects 85 to 95: T1-B2 read 91
        T1-C1 Pt-ref expects 85 to 95: T1-C1 has no reading

      """
    expect run_check() == CommandResult { exit_code: 3, stdout: expected }
  })
}

test "a skipped row doesn't pass as sound when a dead catalyst reads like silica" with scenarios {
  with_readings(corner_controls, "90 40  0 0  30 1.1", () => {
    expected = """
      fit  miss  unread  explanation
        2     0       0  loaded as planned
        1     0       1  row B of tray T1 was skipped
        1     1       0  row C of tray T1 was skipped
        0     2       0  tray T1 went in backward
        0     2       0  row A of tray T1 was skipped

      No correction is proposed: the controls leave 2 explanations open.

      """
    expect run_check() == CommandResult { exit_code: 3, stdout: expected }
  })
}

test "a skipped row doesn't pass as backward when a good catalyst reads like Pt-ref"
    with scenarios {
  with_readings(corner_controls, good_catalyst_in_last_well, () => {
    expected = """
      fit  miss  unread  explanation
        2     0       0  tray T1 went in backward
        1     0       1  row A of tray T1 was skipped
        0     1       1  row B of tray T1 was skipped
        0     1       1  row C of tray T1 was skipped
        0     2       0  loaded as planned

      No correction is proposed: the controls leave 2 explanations open.

      """
    expect run_check() == CommandResult { exit_code: 3, stdout: expected }
  })
}

test "the code for a backward tray is refused while a skipped row is open" with scenarios {
  with_readings(corner_controls, good_catalyst_in_last_well, () => {
    expect run_without_change("apply plan.csv run 95a11d5ad599") == nothing_proposed
  })
}

test "a backward tray is proposed if other controls rule the skipped rows out" with scenarios {
  with_readings(corner_controls, "1.1 61  35 48  22 90", () => {
    expected = """
      fit  miss  unread  explanation
        2     0       0  tray T1 went in backward
        0     1       1  row A of tray T1 was skipped
        0     1       1  row B of tray T1 was skipped
        0     1       1  row C of tray T1 was skipped
        0     2       0  loaded as planned

      Proposed correction: tray T1 went in backward.
        T1-A1 Pt-ref expects 85 to 95: T1-C2 read 90
        T1-C2 silica expects 0 to 2: T1-A1 read 1.1

      folder  label   new name  new label
      T1-A1   Pt-ref  T1-C2     silica
      T1-C2   silica  T1-A1     Pt-ref
      T1-A2   Ni-01   T1-C1     Ni-04
      T1-C1   Ni-04   T1-A2     Ni-01
      T1-B1   Ni-02   T1-B2     Ni-03
      T1-B2   Ni-03   T1-B1     Ni-02

      To approve it, run: plate apply plan.csv run 9e6741add01f

      """
    expect run_check() == CommandResult { exit_code: 1, stdout: expected }
  })
}

test "a skipped row is proposed once the controls with no room are cleared" with scenarios {
  cleared = controls_in_each_row
    .replace("C1,Pt-ref,85,95", "C1,Pt-ref,,")
    .replace("C3,silica,0,2", "C3,silica,,")
  with_readings(cleared, row_b_reads_zero, () => {
    expect run_command(printed_approval()) == row_b_done
  })
}
