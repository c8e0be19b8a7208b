// The command that `check` prints, and what its code approves.
import server/scenarios { CommandResult, read_file, run_command, write_file }
import ./support/commands {
  backward_done, has_to_be_finished, nothing_proposed, printed_approval, row_b_done, run_check,
  run_without_change, stale_code, stop_once_there_is,
}
import ./support/lab
import ./support/runs {
  example_approval, poisoned_approval, row_b_approval, with_poisoned_control, with_readings,
  with_row_b_skipped, with_run, with_two_bad_controls,
}

type Change = reading | low | high | blanked_label | sample_name

test "a swap is approved by its own code, and only once" with scenarios {
  plan_lines = """
    T1,A1,Pt-ref,85,95
    T1,A2,Ni-01,,
    T1,B1,Pd-ref,45,55
    T1,B2,Ni-02,,
    T2,A1,Pd-ref,45,55
    T2,A2,Co-01,,
    T2,B1,silica,0.5,2
    T2,B2,Co-02,,
    """
  with_readings(plan_lines, "51 17.5  1.2 41.8    90.3 22.7  48.9 35.4", () => {
    expected = """
      fit  miss  unread  explanation
        4     0       0  trays T1 and T2 were swapped
        1     2       1  row A of tray T2 was skipped
        0     3       1  row A of tray T1 was skipped
        0     3       1  row B of tray T1 was skipped
        0     3       1  row B of tray T2 was skipped
      The controls rule out 3 more, which --all lists.

      Proposed correction: trays T1 and T2 were swapped.
        T1-A1 Pt-ref expects 85 to 95: T2-A1 read 90.3
        T1-B1 Pd-ref expects 45 to 55: T2-B1 read 48.9
        T2-A1 Pd-ref expects 45 to 55: T1-A1 read 51
        T2-B1 silica expects 0.5 to 2: T1-B1 read 1.2

      folder  label   new name  new label
      T1-A1   Pt-ref  T2-A1     Pd-ref
      T2-A1   Pd-ref  T1-A1     Pt-ref
      T1-A2   Ni-01   T2-A2     Co-01
      T2-A2   Co-01   T1-A2     Ni-01
      T1-B1   Pd-ref  T2-B1     silica
      T2-B1   silica  T1-B1     Pd-ref
      T1-B2   Ni-02   T2-B2     Co-02
      T2-B2   Co-02   T1-B2     Ni-02

      To approve it, run: plate apply plan.csv run 23804081c340

      """
    expect run_check() == CommandResult { exit_code: 1, stdout: expected }
    expect run_without_change(example_approval) == stale_code

    approval = "apply plan.csv run 23804081c340"
    expect run_command(approval)
      == CommandResult { stdout: "Correction 1 is done: trays T1 and T2 were swapped.\n" }
    expect run_without_change(approval)
      == CommandResult { stdout: "Correction 1 was already done: trays T1 and T2 were swapped.\n" }
  })
}

test "the command that's printed works for a run whose name begins with a dash" with scenarios {
  with_run("Ha Lb", "bL aH", () => {
    lab.rename("run", "-run")
    expect run_command(printed_approval("-- plan.csv -run")).exit_code == 0
  })
}

test "the printed command has --empty as it was typed, ahead of any --" with scenarios {
  with_row_b_skipped(() => {
    lab.rename("run", "-run")
    approval = printed_approval("--empty -.50:5e-1 -- plan.csv -run")
    expect approval == "apply --empty=-.50:5e-1 -- plan.csv -run 15b162aaac93"
    expect run_command(approval) == row_b_done
  })
}

test "the printed command ignores each well once, in the plan's order, after --empty"
    with scenarios {
  with_two_bad_controls(() => {
    expected = """
      fit  miss  unread  explanation
        5     0       0  row B of tray T1 was skipped
        2     2       0  loaded as planned
        2     2       1  row A of tray T1 was skipped
        0     3       1  tray T1 went in backward
        1     4       0  row C of tray T1 was skipped

      Proposed correction: row B of tray T1 was skipped.
        T1-A1 is ignored
        T1-A3 silica expects 0 to 2: T1-A3 read 1
        T1-B1 Pt-ref expects 85 to 95: T1-C1 read 91
        T1-B3 is ignored
        T1-C1 (empty, as Pt-ref was never loaded) expects -0.5 to 0.5: T1-B1 read 0
        T1-C2 (empty, as Ni-03 was never loaded) expects -0.5 to 0.5: T1-B2 read -0.2
        T1-C3 (empty, as silica was never loaded) expects -0.5 to 0.5: T1-B3 read 0.1

      folder  label   new name  new label
      T1-B1   Pt-ref  T1-C1     (empty)
      T1-C1   Pt-ref  T1-B1     Pt-ref
      T1-B2   Ni-02   T1-C2     (empty)
      T1-C2   Ni-03   T1-B2     Ni-02
      T1-B3   silica  T1-C3     (empty)
      T1-C3   silica  T1-B3     silica
      Pt-ref, planned for T1-C1, was never loaded.
      Ni-03, planned for T1-C2, was never loaded.
      silica, planned for T1-C3, was never loaded.

      To approve it, run: plate apply --empty=-0.5:0.5 --ignore=T1-A1 --ignore=T1-B3 plan.csv run c82dc14f47dd

      """
    options = "--ignore=T1-B3 --ignore=T1-A1 --empty=-0.5:0.5 --ignore=T1-B3"
    expect run_command("check plan.csv run {options}")
      == CommandResult { exit_code: 1, stdout: expected }
    expect run_command("apply plan.csv run c82dc14f47dd {options}") == row_b_done
  })
}

test "a code is refused once the readings have changed" with scenarios {
  with_run("Ha Lb", "bL aH", () => {
    approval = printed_approval()
    for (reading, expected) in [("91", stale_code), ("50", nothing_proposed)] {
      write_file("run/T1-B2/reading.txt", reading)
      expect run_without_change(approval) == expected
    }
  })
}

test "a code is refused after the least change to a reading, a range or a label" with scenarios {
  with_run("Ha Lb", "bL aH", () => {
    approval = printed_approval()
    plan = read_file("plan.csv") else panic("it was just written")
    match each(Change.all) {
      :reading => write_file("run/T1-B2/reading.txt", "90.50000000001")
      :low => write_file("plan.csv", plan.replace("85,95", "85.00000000001,95"))
      :high => write_file("plan.csv", plan.replace("85,95", "85,95.00000000001"))
      :blanked_label => {
        write_file("run/T1-B2/T1-B2.label", "")
        write_file("run/T1-B2/T1-A2.label.before-1", "a")
      }
      :sample_name => {
        write_file("plan.csv", plan.replace("A2,a,", "A2,A,"))
        write_file("run/T1-A2/T1-A2.label", "A")
      }
    }

    expect run_without_change(approval) == stale_code
  })
}

test "a new approval is judged with the --empty that apply is given" with scenarios {
  with_row_b_skipped(() => {
    expect run_without_change("apply plan.csv run 15b162aaac93") == nothing_proposed
    expect run_without_change("apply --empty=-0.5:0.6 plan.csv run 15b162aaac93") == stale_code
    write_file("run/T1-B2/reading.txt", "-0.3")
    expect run_without_change(row_b_approval) == stale_code
  })
}

test "a code needs just the same wells to be ignored, whatever they read" with scenarios {
  with_poisoned_control(() => {
    lab.set_reading("T1-B3", "90")
    for options in ["", "--ignore=T1-A1", "--ignore=T1-A1 --ignore=T1-B1"] {
      expect run_command("apply plan.csv run a57747325f0c {options}") == stale_code
    }

    expect run_command("{printed_approval()} --ignore=T1-B1") == stale_code
    expect run_command(poisoned_approval) == backward_done
  })
}

test "an interrupted correction isn't finished by another correction's code" with scenarios {
  with_run("H L c", "_ H L", () => {
    stop_once_there_is("run/T1-A1.parked/reading.txt")
    expect run_without_change("apply plan.csv run 000000000000") == has_to_be_finished
  })
}
