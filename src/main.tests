// Runs the real main on a simulated machine. These tests are of the command line as a whole, and
// scenes/ has a file of them for each rule. Their helpers are in scenes/support/.
import server/scenarios { CommandResult, check_concurrent, run_command, write_file }
import ./scenes/support/commands { backward_done, printed_approval, refusal, run_check, with_empty }
import ./scenes/support/runs { example_approval, with_example, with_run }

test "bad arguments and a bad plan exit with 2" with scenarios {
  with_run("Ha", "Ha", () => {
    expect run_command("check plan.csv").exit_code == 2
    expect run_command("check plan.csv x") == refusal(`"x": no such file or folder`)
    write_file("plan.csv", "tray,well,sample,low,high\nT1,?,a,1,2\n")
    expect run_check() == refusal("plan.csv: line 2: expected a well such as B07")
  })
}

test "the example's proposal and code are as they've always been" with scenarios {
  with_example(() => {
    expected = """
      fit  miss  unread  explanation
        5     0       0  tray T1 went in backward
        2     2       1  row A of tray T1 was skipped
        2     2       1  row B of tray T1 was skipped
        2     2       1  row C of tray T1 was skipped
        2     3       0  loaded as planned
        1     4       0  row B of tray T2 was skipped
        0     5       0  trays T1 and T2 were swapped
        0     5       0  tray T2 went in backward
        0     5       0  row A of tray T2 was skipped

      Proposed correction: tray T1 went in backward.
        T1-A1 Pt-ref expects 85 to 95: T1-C2 read 90.3
        T1-B1 Pd-ref expects 45 to 55: T1-B2 read 48.9
        T1-C1 silica expects 0.5 to 2: T1-A2 read 1.1
        T2-A2 Pt-ref expects 85 to 95: T2-A2 read 88.6
        T2-B2 silica expects 0.5 to 2: T2-B2 read 0.9

      folder  label   new name  new label
      T1-A1   Pt-ref  T1-C2     Ni-04
      T1-C2   Ni-04   T1-A1     Pt-ref
      T1-A2   Ni-01   T1-C1     silica
      T1-C1   silica  T1-A2     Ni-01
      T1-B1   Pd-ref  T1-B2     Ni-03
      T1-B2   Ni-03   T1-B1     Pd-ref

      To approve it, run: plate apply plan.csv run be3d44ceb088

      """
    expect run_command("check plan.csv run --all")
      == CommandResult { exit_code: 1, stdout: expected }
    expect run_command(example_approval) == backward_done
  })
}

test "two commands at once act as if one ran after the other" with scenarios {
  set_time_limit(300s)
  with_run("H a b", "b a H", () => {
    commands: List<Text> = [printed_approval(), "finish run", "check plan.csv run"]
    check_concurrent(commands[each(0..3)], commands[each(0..3)])
  })
}

test "commands take turns over a skipped last row" with scenarios {
  set_time_limit(300s)
  with_run("H L", "H _", () => {
    commands: List<Text> = [printed_approval(with_empty), "finish run", "check {with_empty}"]
    check_concurrent(commands[0], commands[each(0..3)])
  })
}
