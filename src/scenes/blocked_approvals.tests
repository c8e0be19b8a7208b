// An approval changes nothing if something would stop its correction partway.
import io
import server/scenarios { main_host, run_command, write_file }
import ./support/commands {
  printed_approval, refusal, row_c_done, run_check, run_without_change, with_empty,
}
import ./support/lab
import ./support/runs { example_approval, with_example, with_row_c_skipped, with_run }

test "nothing changes if a name that the correction needs is taken" with scenarios {
  path = each("run/T1-A2.parked", "run/T1-B2/T1-A1.label", "run/T1-B2/T1-B2.label.before-1")
  with_run("Ha Lb", "bL aH", () => {
    write_file(path, "someone's work")
    expect run_without_change(printed_approval()) == refusal("{path} is in the way")
  })
}

test "a mark that's left from a lost record doesn't pass for progress" with scenarios {
  path = each("run/corrections/1.labeled", "run/corrections/1.done")
  with_run("Ha Lb", "bL aH", () => {
    write_file(path, "")
    expect run_without_change(printed_approval()) == refusal("{path} is in the way")
  })
}

test "an old label from a correction that isn't on record stops a new one" with scenarios {
  // The first would pass for where the folder started, and the others would hide its original.
  path = "run/T1-A1/" + each("T1-B2.label.before-1", "T1-A2.label.before-1", "T1-A1.label.before-2")
  with_run("Ha Lb", "bL aH", () => {
    write_file(path, "z\n")
    expect run_without_change(printed_approval())
      == refusal("{path} is from a correction that this run has no record of")
  })
}

test "a stray old label stops a folder from being relabeled" with scenarios {
  (file, reason) = each(
    ("T1-C2.label.before-1", "is in the way"),
    ("T1-A1.label.before-1", "is from a correction that this run has no record of"),
    ("T1-C2.label.before-2", "is from a correction that this run has no record of"),
  )
  with_row_c_skipped("0", () => {
    write_file("run/T1-C2/{file}", "z\n")
    expect run_without_change(printed_approval(with_empty)) == refusal("run/T1-C2/{file} {reason}")
  })
}

test "one read-only folder doesn't leave the run half relabeled" with scenarios {
  with_example(() => {
    lab.set_mode("run/T1-B2", 0o555)
    expect run_without_change(example_approval)
      == refusal("can't write in run/T1-B2: access is denied")
    expect run_check().exit_code == 1
  })
}

test "whatever is read-only, a correction is either done or not begun" with scenarios {
  set_time_limit(300s)
  (planned, loaded) = ("H a b / L c d", "b a H / L c d")
  needed: List<Text> = ["run", "run/corrections", "run/T1-A1", "run/T1-C1"]
  with_run(planned, loaded, () => {
    approval = printed_approval()
    if each(false, true) {
      main_host().run_function(() => io.make_folders("run/corrections"))
    }

    paths = lab.paths_in_run()
    path = paths[each(0..paths.size)]
    lab.set_mode(path, 0o555)
    if needed.has(path) {
      expect run_without_change(approval) == refusal("can't write in {path}: access is denied")
      expect lab.paths_in_run() == paths
    } else {
      expect run_command(approval).exit_code == 0
      lab.expect_corrected(planned, loaded)
    }
  })
}

test "a folder that's only relabeled has to be writable, and one that's left alone needn't be"
    with scenarios {
  with_row_c_skipped("0", () => {
    approval = printed_approval(with_empty)
    for folder in ["T1-C2", "T1-C3"] { lab.set_mode("run/{folder}", 0o555) }
    expect run_without_change(approval) == refusal("can't write in run/T1-C2: access is denied")

    lab.set_mode("run/T1-C2", 0o755)
    write_file("run/T1-C1.parked", "someone's work")
    expect run_command(approval) == row_c_done
  })
}
