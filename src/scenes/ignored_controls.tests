// With --ignore, a control that has gone bad doesn't count.
import json
import server/scenarios { CommandResult, read_file, run_command }
import ../corrections { Correction }
import ./support/commands {
  backward_done, nothing_proposed, printed_approval, refusal, row_b_done, run_check,
  run_without_change, with_empty,
}
import ./support/lab
import ./support/runs {
  corner_controls, poisoned_approval, with_poisoned_control, with_readings, with_row_b_skipped,
  with_run, with_two_bad_controls,
}

fn recorded_evidence(number: Int) -> List<Text> {
  saved = read_file("run/corrections/{number}.json") else panic("it was approved")
  json.decode_saved<Correction>(saved).evidence
}

fn with_one_control_in_each_row(scene: fn()) {
  plan_lines = corner_controls
    .replace("B1,Ni-02,,", "B1,Pd-ref,45,55")
    .replace("Ni-03", "Ni-02")
    .replace("Ni-04", "Ni-03")
  with_readings(plan_lines, "90 40  12 30  55 1", scene)
}

test "a mistake is proposed once the control that has gone bad is ignored" with scenarios {
  with_poisoned_control(() => {
    expected = """
      fit  miss  unread  explanation
        5     0       0  tray T1 went in backward
        0     3       2  row A of tray T1 was skipped
        0     3       2  row B of tray T1 was skipped
        0     3       2  row C of tray T1 was skipped
        0     5       0  loaded as planned

      Proposed correction: tray T1 went in backward.
        T1-A1 Pt-ref expects 85 to 95: T1-C3 read 91
        T1-A3 silica expects 0 to 2: T1-C1 read 1.5
        T1-B1 is ignored
        T1-B3 silica expects 0 to 2: T1-B1 read 0.8
        T1-C1 Pt-ref expects 85 to 95: T1-A3 read 89
        T1-C3 silica expects 0 to 2: T1-A1 read 1

      folder  label   new name  new label
      T1-A1   Pt-ref  T1-C3     silica
      T1-C3   silica  T1-A1     Pt-ref
      T1-A2   Ni-01   T1-C2     Ni-03
      T1-C2   Ni-03   T1-A2     Ni-01
      T1-A3   silica  T1-C1     Pt-ref
      T1-C1   Pt-ref  T1-A3     silica
      T1-B1   Pt-ref  T1-B3     silica
      T1-B3   silica  T1-B1     Pt-ref

      To approve it, run: plate apply --ignore=T1-B1 plan.csv run a57747325f0c

      """
    expect run_command("check plan.csv run --ignore=T1-B1")
      == CommandResult { exit_code: 1, stdout: expected }
  })
}

test "an approval needs its check's --ignore, its record names it, and a later check forgets it"
    with scenarios {
  with_poisoned_control(() => {
    expect run_without_change("apply plan.csv run a57747325f0c") == nothing_proposed

    expect run_command(poisoned_approval) == backward_done
    expect recorded_evidence(1)[2] == "T1-B1 is ignored"

    expected = """
      fit  miss  unread  explanation
        5     0       0  loaded as planned
        3     2       0  row B of tray T1 was skipped
        3     2       0  row C of tray T1 was skipped
        2     3       0  row A of tray T1 was skipped
        0     5       0  tray T1 went in backward

      The folders match the plan, so there's nothing to correct.

      """
    expect run_command("check plan.csv run --ignore=T1-B1") == CommandResult { stdout: expected }
    expect run_check().exit_code == 3
  })
}

test "a bad control that isn't ignored still counts" with scenarios {
  with_two_bad_controls(() => {
    expected = """
      fit  miss  unread  explanation
        5     1       0  row B of tray T1 was skipped
        3     2       0  loaded as planned
        1     3       1  tray T1 went in backward
        2     3       1  row A of tray T1 was skipped
        2     4       0  row C of tray T1 was skipped

      No correction is proposed: nothing that was tried fits every control.
      The closest is "row B of tray T1 was skipped":
        T1-A1 is ignored
        T1-A3 silica expects 0 to 2: T1-A3 read 1
        T1-B1 Pt-ref expects 85 to 95: T1-C1 read 91
        T1-B3 silica expects 0 to 2: T1-C3 read 17, a miss
        T1-C1 (empty, as Pt-ref was never loaded) expects -0.5 to 0.5: T1-B1 read 0
        T1-C2 (empty, as Ni-03 was never loaded) expects -0.5 to 0.5: T1-B2 read -0.2
        T1-C3 (empty, as silica was never loaded) expects -0.5 to 0.5: T1-B3 read 0.1

      """
    expect run_command("check plan.csv run --empty=-0.5:0.5 --ignore=T1-A1")
      == CommandResult { exit_code: 3, stdout: expected }
  })
}

test "a row whose only control is ignored isn't shown to be loaded" with scenarios {
  with_one_control_in_each_row(() => {
    expected = """
      fit  miss  unread  explanation
        2     0       0  loaded as planned
        1     0       1  row B of tray T1 was skipped
        1     1       0  row C of tray T1 was skipped
        0     2       0  tray T1 went in backward
        0     2       0  row A of tray T1 was skipped

      No correction is proposed: the controls leave 2 explanations open.

      """
    expect run_command("check plan.csv run --ignore=T1-B1")
      == CommandResult { exit_code: 3, stdout: expected }
  })
}

test "only a control can be ignored, and not every one" with scenarios {
  command = each("check plan.csv run", "apply plan.csv run a57747325f0c")
  (options, reason) = each(
    ("--ignore=T1-A2", "T1-A2 has no low and high, so it isn't a control to ignore"),
    ("--ignore=T1-A01", `there's no well "T1-A01" to ignore`),
    ("--ignore=", `there's no well "" to ignore`),
    (
      "--ignore=T1-A1 --ignore=T1-C2 --empty=0:0",
      "every well that has a low and a high is ignored, so there's no control",
    ),
  )
  with_one_control_in_each_row(() => {
    expect run_without_change("{command} --ignore=T1-B1 {options}") == refusal("plan.csv: {reason}")
  })
}

test "a control that an earlier correction blanked can be ignored, and the record names it"
    with scenarios {
  operands = "--ignore=T1-C1 " + each("plan.csv run", with_empty)
  with_run("Ha Lb Hc", "__ Ha Lb", () => {
    expect run_command(printed_approval(with_empty)).exit_code == 0

    // Now it reads as if it had gone in backward.
    for at, (tray, well, _) in lab.wells("Ha Lb Hc") {
      lab.set_reading("{tray}-{well}", ["0", "0", "50", "10", "50", "90"][at])
    }

    expect run_command(printed_approval(operands)).stdout
      == "Correction 2 is done: tray T1 went in backward.\n"
    expect recorded_evidence(2).has("T1-C1 is ignored")
  })
}

test "an ignored control that was never loaded is labeled as empty only if its folder reads so"
    with scenarios {
  with_row_b_skipped(() => {
    operands = "--ignore=T1-C1 {with_empty}"
    approval = printed_approval(operands)
    lab.set_reading("T1-B1", each(some("41"), some("0.6")))
    beginning = """
      fit  miss  unread  explanation
        6     0       0  row B of tray T1 was skipped
      """
    ending = """
      No correction is proposed: T1-B1 would be labeled as empty, but has no reading from -0.5 to 0.5.
      The closest is "row B of tray T1 was skipped":
        T1-A1 Pt-ref expects 85 to 95: T1-A1 read 90
        T1-A3 silica expects 0 to 2: T1-A3 read 1
        T1-B1 Pt-ref expects 85 to 95: T1-C1 read 91
        T1-B3 silica expects 0 to 2: T1-C3 read 1.5
        T1-C1 is ignored
        T1-C2 (empty, as Ni-03 was never loaded) expects -0.5 to 0.5: T1-B2 read -0.2
        T1-C3 (empty, as silica was never loaded) expects -0.5 to 0.5: T1-B3 read 0.5

      """
    result = run_command("check {operands}")
    expect result.exit_code == 3
    expect result.stdout.starts_with(beginning) and result.stdout.ends_with(ending)

    expect run_without_change(approval) == nothing_proposed

    lab.set_reading("T1-B1", "0.1")
    expect run_command(approval) == row_b_done
  })
}

test "ignoring a bad blank doesn't get its folder labeled as empty" with scenarios {
  plan_lines = "T1,A1,Pt-ref,85,95\nT1,A2,,-1,1\nT1,B1,Pd-ref,45,55\nT1,B2,Ni-01,,"
  with_readings(plan_lines, "30 50  7 90", () => {
    expected = """
      fit  miss  unread  explanation
        2     0       0  tray T1 went in backward
        0     2       0  loaded as planned
        0     3       0  row A of tray T1 was skipped
        0     3       0  row B of tray T1 was skipped

      No correction is proposed: T1-B1 would be labeled as empty, but has no reading from -1 to 1.
      The closest is "tray T1 went in backward":
        T1-A1 Pt-ref expects 85 to 95: T1-B2 read 90
        T1-A2 is ignored
        T1-B1 Pd-ref expects 45 to 55: T1-A2 read 50

      """
    expect run_command("check plan.csv run --empty=-1:1 --ignore=T1-A2")
      == CommandResult { exit_code: 3, stdout: expected }
  })
}
