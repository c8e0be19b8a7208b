// What the commands do when corrections/ is damaged, unreadable or gone.
import io
import server/scenarios {
  CommandResult, main_host, read_file, remove_file, run_command, write_file,
}
import ./support/commands {
  change_count, interrupt, printed_approval, refusal, run_without_change, stop_once_there_is,
}
import ./support/lab
import ./support/runs {
  Small, record_without_readings, undo_last_rename, with_example, with_readings, with_run,
  with_t1_corrected,
}

const nothing_to_finish = CommandResult {
  stdout: "No correction has been approved, so there's nothing to finish.\n",
}

fn stranded(folder: Str) -> CommandResult {
  refusal("run/{folder} was relabeled and isn't in its place, so a correction's record is missing")
}

fn remove_journal() {
  main_host().run_function(() => io.remove_tree("run/corrections"))
}

// Gives the example's T1-A1 the label of T1-C2, as this correction would.
fn relabel_first_folder(number: Int) {
  remove_file("run/T1-A1/T1-A1.label")
  write_file("run/T1-A1/T1-A1.label.before-{number}", "Pt-ref\n")
  write_file("run/T1-A1/T1-C2.label", "Ni-04\n")
}

test "a damaged journal is refused" with scenarios {
  with_run("H L c", "_ H L", () => {
    stop_once_there_is("run/T1-A1.parked/reading.txt")
    saved = read_file("run/corrections/1.json") else panic("it was approved")
    write_file("run/corrections/1.json", each(saved[..40], saved.replace(`"T1-B1"`, `"../T1-B1"`)))
    result = run_without_change("finish run")
    expect result.exit_code == 2
      and result.stderr.starts_with("plate: run/corrections/1.json is damaged")
  })
}

test "a record that was copied under another number is refused" with scenarios {
  with_run("Ha Lb", "bL aH", () => {
    expect run_command(printed_approval()).exit_code == 0
    write_file(
      "run/corrections/2.json",
      read_file("run/corrections/1.json") else panic("it's done"),
    )
    expect run_without_change("finish run")
      == refusal("run/corrections/2.json has another number inside")
  })
}

test "a journal that can't be read isn't taken for an empty one" with scenarios {
  with_run("H L c", "_ H L", () => {
    stop_once_there_is("run/T1-A1.parked/reading.txt")
    main_host().edit_disk(disk => disk.denied = ["run/corrections"])
    expect run_command(each("finish run", "check plan.csv run"))
      == refusal(`"run/corrections": access is denied`)
  })
}

test "finish names a parked folder whose record is gone" with scenarios {
  with_t1_corrected(() => {
    undo_last_rename()
    remove_file("run/corrections/1.json")
    expect run_without_change("finish run") == stranded("T1-B1.parked")
  })
}

test "finish names a folder that has another well's label and no record" with scenarios {
  with_example(() => {
    relabel_first_folder(1)
    expect run_without_change("finish run") == stranded("T1-A1")
  })
}

test "an earlier correction doesn't pass for the one whose record is gone" with scenarios {
  with_t1_corrected(() => {
    write_file("run/corrections/1.json", record_without_readings)
    relabel_first_folder(2)
    expect run_without_change("finish run") == stranded("T1-A1")
  })
}

test "a corrected run that has lost its record has nothing to finish" with scenarios {
  with_t1_corrected(() => {
    remove_journal()
    expect run_command("finish run") == nothing_to_finish
  })
}

test "wherever the record was lost, finish names the first folder that's on its way"
    with scenarios {
  set_time_limit(300s)
  small = each(Small.all)
  change = each(0..change_count)
  with_run(small.planned, small.loaded, () => {
    _ = interrupt(printed_approval(small.operands), change)
    remove_journal()

    // A folder is on its way from when its label is set aside until it has another well's name.
    // In a skipped last row, it's until it has its new label.
    files = lab.files()
    on_their_way = files.filter_map((path, spectrum) => {
      folder = try path.strip_suffix("/raw/spectrum")
      origin = try spectrum.cut_text(" in ").1
      if small is :last_row and files.has("{folder}/{origin}.label") { return none }
      has_begun = files.has("{folder}/{origin}.label.before-1")
      if has_begun and folder.trim_suffix(".parked") == origin { "{folder}" } else { none }
    })

    match on_their_way.min() {
      some(folder) => expect run_without_change("finish run") == stranded(folder)
      none => expect run_command("finish run") == nothing_to_finish
    }
  })
}

test "finish passes over a folder that it may not read, and any below the run's own"
    with scenarios {
  with_example(() => {
    relabel_first_folder(1)
    write_file("run/T1-A2/copy/T1-A2.label.before-1", "Ni-01\n")
    write_file("run/T1-A2.label.before-1", "Ni-01\n")
    lab.set_mode("run/T1-A1", each(0o000, 0o333))
    expect run_command("finish run") == nothing_to_finish

    write_file("run/other/T1-A2.label.before-1", "Ni-01\n")
    expect run_without_change("finish run") == stranded("other")
  })
}

test "a failing disk doesn't make finish pass over a folder" with scenarios {
  with_readings("T1,A1,Pt-ref,85,95", "90", () => {
    relabel_first_folder(1)
    call = each(0..30)
    main_host().edit_disk(disk => disk.failing_calls = [call])
    expect run_command("finish run").exit_code == 2
  })
}

test "finishing one tray's correction doesn't hide that another's was lost" with scenarios {
  with_example(() => {
    stop_once_there_is("run/corrections/1.json")
    write_file("run/T3-A1.parked/T3-A1.label.before-1", "z\n")
    expect run_command("finish run") == refusal(
      "correction 1 is done, but run/T3-A1.parked was relabeled and isn't in its place, "
        + "so a correction's record is missing"
    )
    expect read_file("run/T1-A1/reading.txt") == "90.3\n"
    expect run_without_change("finish run") == stranded("T3-A1.parked")
  })
}
