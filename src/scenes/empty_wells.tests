// With --empty, each well that an explanation leaves empty counts as a control.
import server/scenarios { CommandResult, run_command, write_file }
import ./support/commands { check_with_empty, row_b_done, run_check, run_without_change }
import ./support/runs { row_b_approval, with_readings, with_row_b_skipped, with_row_c_skipped }

test "with --empty, a full tray's skipped row is proposed" with scenarios {
  with_row_b_skipped(() => {
    expected = """
      fit  miss  unread  explanation
        7     0       0  row B of tray T1 was skipped
        5     1       0  loaded as planned
        3     4       0  row A of tray T1 was skipped
        3     4       0  row C of tray T1 was skipped
        1     5       0  tray T1 went in backward

      Proposed correction: row B of tray T1 was skipped.
        T1-A1 Pt-ref expects 85 to 95: T1-A1 read 90
        T1-A3 silica expects 0 to 2: T1-A3 read 1
        T1-B1 Pt-ref expects 85 to 95: T1-C1 read 91
        T1-B3 silica expects 0 to 2: T1-C3 read 1.5
        T1-C1 (empty, as Pt-ref was never loaded) expects -0.5 to 0.5: T1-B1 read 0
        T1-C2 (empty, as Ni-03 was never loaded) expects -0.5 to 0.5: T1-B2 read -0.2
        T1-C3 (empty, as silica was never loaded) expects -0.5 to 0.5: T1-B3 read 0.5

      folder  label   new name  new label
      T1-B1   Pt-ref  T1-C1     (empty)
      T1-C1   Pt-ref  T1-B1     Pt-ref
      T1-B2   Ni-02   T1-C2     (empty)
      T1-C2   Ni-03   T1-B2     Ni-02
      T1-B3   silica  T1-C3     (empty)
      T1-C3   silica  T1-B3     silica
      Pt-ref, planned for T1-C1, was never loaded.
      Ni-03, planned for T1-C2, was never loaded.
      silica, planned for T1-C3, was never loaded.

      To approve it, run: plate apply --empty=-0.5:0.5 plan.csv run 15b162aaac93

      """
    expect check_with_empty() == CommandResult { exit_code: 1, stdout: expected }
  })
}

test "once a full tray's skipped row is corrected, the run is sound with --empty or without"
    with scenarios {
  with_row_b_skipped(() => {
    expect run_command(row_b_approval) == row_b_done
    with_option = """
      fit  miss  unread  explanation
        7     0       0  loaded as planned
        3     4       0  row A of tray T1 was skipped
        3     4       0  row B of tray T1 was skipped
        1     6       0  tray T1 went in backward
      Labeled as empty, though the plan has a sample: T1-C1, T1-C2, T1-C3

      The folders match the plan, so there's nothing to correct.

      """
    expect check_with_empty() == CommandResult { stdout: with_option }

    without_option = """
      fit  miss  unread  explanation
        4     0       0  loaded as planned
        3     1       0  row A of tray T1 was skipped
        3     1       0  row B of tray T1 was skipped
        1     3       0  tray T1 went in backward
      Labeled as empty, though the plan has a sample: T1-C1, T1-C2, T1-C3

      The folders match the plan, so there's nothing to correct.

      """
    expect run_check() == CommandResult { stdout: without_option }
  })
}

test "with --empty, a well that's planned empty counts, by its own range if it has one"
    with scenarios {
  plan_lines = """
    T1,A1,Pt-ref,85,95
    T1,A2,Ni-01,,
    T1,A3,,,
    T1,B1,Ni-02,,
    T1,B2,Ni-03,,
    T1,B3,,0,3
    T1,C1,Ni-04,,
    T1,C2,Ni-05,,
    T1,C3,silica,0,2
    """
  with_readings(plan_lines, "90 40 -0.5  0 0.6 2.5  30 55 1.1", () => {
    expected = """
      fit  miss  unread  explanation
        4     0       0  loaded as planned
        4     2       0  row B of tray T1 was skipped
        1     3       0  tray T1 went in backward
        3     3       0  row C of tray T1 was skipped
        2     4       0  row A of tray T1 was skipped

      The folders match the plan, so there's nothing to correct.

      """
    expect check_with_empty() == CommandResult { stdout: expected }
  })
}

test "with --empty, a row that looks empty doesn't by itself rule out the plan" with scenarios {
  plan_lines = """
    T1,A1,Pt-ref,85,95
    T1,A2,Ni-01,,
    T1,B1,silica,0,2
    T1,B2,Ni-02,,
    T1,C1,silica,0,2
    T1,C2,Ni-03,,
    """
  with_readings(plan_lines, "90 40  0 0  1.1 30", () => {
    expected = """
      fit  miss  unread  explanation
        3     0       0  loaded as planned
        4     0       0  row B of tray T1 was skipped
        1     2       0  tray T1 went in backward
        2     2       0  row C of tray T1 was skipped
        1     3       0  row A of tray T1 was skipped

      No correction is proposed: the controls leave 2 explanations open.

      """
    expect check_with_empty() == CommandResult { exit_code: 3, stdout: expected }
  })
}

test "with --empty, an empty well with no reading is unread" with scenarios {
  with_row_c_skipped("?", () => {
    expected = """
      fit  miss  unread  explanation
        6     0       1  row C of tray T1 was skipped
        5     1       0  loaded as planned
        3     4       0  row A of tray T1 was skipped
        3     4       0  row B of tray T1 was skipped
        1     5       0  tray T1 went in backward

      No correction is proposed: nothing that was tried fits every control.
      The closest is "row C of tray T1 was skipped":
        T1-A1 Pt-ref expects 85 to 95: T1-A1 read 90
        T1-A3 silica expects 0 to 2: T1-A3 read 1
        T1-B1 Pt-ref expects 85 to 95: T1-B1 read 91
        T1-B3 silica expects 0 to 2: T1-B3 read 1.5
        T1-C1 (empty, as Pt-ref was never loaded) expects -0.5 to 0.5: T1-C1 read 0
        T1-C2 (empty, as Ni-03 was never loaded) expects -0.5 to 0.5: T1-C2 has no reading
        T1-C3 (empty) expects -0.5 to 0.5: T1-C3 read 0.1

      """
    expect check_with_empty() == CommandResult { exit_code: 3, stdout: expected }
  })
}

test "with --empty, an empty well that's out of range is shown as a miss" with scenarios {
  with_row_c_skipped("0", () => {
    write_file("run/T1-C3/reading.txt", "0.6")
    result = check_with_empty()
    expect result.exit_code == 3
    expect result.stdout.ends_with("  T1-C3 (empty) expects -0.5 to 0.5: T1-C3 read 0.6, a miss\n")
  })
}

test "a skipped last row is listed by column, and its evidence in the plan's order" with scenarios {
  plan_lines = "T1,B2,b,,\nT1,A2,,,\nT1,B1,L,5,15\nT1,A1,H,85,95"
  with_readings(plan_lines, "0 0 0 90", () => {
    expected = """
      Proposed correction: row B of tray T1 was skipped.
        T1-B2 (empty, as b was never loaded) expects -0.5 to 0.5: T1-B2 read 0
        T1-A2 (empty) expects -0.5 to 0.5: T1-A2 read 0
        T1-B1 (empty, as L was never loaded) expects -0.5 to 0.5: T1-B1 read 0
        T1-A1 H expects 85 to 95: T1-A1 read 90

      folder  label  new name  new label
      T1-B1   L      T1-B1     (empty)
      T1-B2   b      T1-B2     (empty)
      """
    expect check_with_empty().stdout.contains(expected)
  })
}

test "an --empty that isn't a range is refused, and nothing changes" with scenarios {
  range = each("0.5:-0.5", "", "0", "0:", "x:1", "nan:1", "0:1:2")
  command = each("check plan.csv run", "apply plan.csv run 15b162aaac93")
  with_row_b_skipped(() => {
    result = run_without_change("{command} --empty={range}")
    expect result.exit_code == 2 and result.stdout == "" and result.stderr.contains("--empty")
  })
}
