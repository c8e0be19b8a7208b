// These tests run the real main on a simulated machine.
import io
import server/scenarios {
  CommandResult, check_concurrent, main_host, read_file, remove_file, run_command, write_file,
}
import ./scenes/support/commands {
  backward_done, change_count, interrupt, printed_approval, refusal, run_check, run_without_change,
  stop_once_there_is, unfinished, with_empty,
}
import ./scenes/support/lab
import ./scenes/support/runs {
  Small, example_approval, example_t1, record_without_readings, undo_last_rename, with_example,
  with_readings, with_run, with_t1_corrected,
}

test "bad arguments and a bad plan exit with 2" with scenarios {
  with_run("Ha", "Ha", () => {
    expect run_command("check plan.csv").exit_code == 2
    expect run_command("check plan.csv x") == refusal(`"x": no such file or folder`)
    write_file("plan.csv", "tray,well,sample,low,high\nT1,?,a,1,2\n")
    expect run_check() == refusal("plan.csv: line 2: expected a well such as B07")
  })
}

type Disturbance = free_spot_filled | old_label_removed | folder_moved

test "nothing moves in a run that someone disturbed after the interruption" with scenarios {
  with_run("H L c", "_ H L", () => {
    stop_once_there_is("run/T1-A1.parked/reading.txt")
    match each(Disturbance.all) {
      :free_spot_filled => write_file("run/T1-A1/reading.txt", "a new measurement")
      :old_label_removed => remove_file("run/T1-B1/T1-B1.label.before-1")
      :folder_moved => lab.rename("run/T1-C1", "run/T1-A1")
    }

    result = run_without_change("finish run")
    expect result.exit_code == 2
      and result.stderr.contains("something else has changed the folders")
  })
}

test "a label that someone wrote after the interruption is neither replaced nor accepted"
    with scenarios {
  with_run("H L c", "_ H L", () => {
    stop_once_there_is("run/corrections/1.json")
    write_file("run/T1-B1/T1-A1.label", "z\n")
    expect run_command("finish run").stderr
      .starts_with("plate: run/T1-B1/T1-A1.label is in the way")
    expect read_file("run/T1-B1/T1-A1.label") == "z\n"
    expect read_file("run/T1-A1/raw/spectrum") == "[] in T1-A1"

    remove_file("run/T1-B1/T1-A1.label")
    expect run_command("finish run").exit_code == 0
    lab.expect_corrected("H L c", "_ H L")
  })
}

test "folders that have moved aren't labeled again if the journal loses its marks" with scenarios {
  with_run("H L c", "_ H L", () => {
    expect run_command(printed_approval()).exit_code == 0
    for mark in ["labeled", "done"] { remove_file("run/corrections/1.{mark}") }
    result = run_without_change("finish run")
    expect result.exit_code == 2
      and result.stderr.contains("something else has changed the folders")
  })
}

test "a damaged journal is refused" with scenarios {
  with_run("H L c", "_ H L", () => {
    stop_once_there_is("run/T1-A1.parked/reading.txt")
    saved = read_file("run/corrections/1.json") else panic("it was approved")
    write_file("run/corrections/1.json", each(saved[..40], saved.replace(`"T1-B1"`, `"../T1-B1"`)))
    result = run_without_change("finish run")
    expect result.exit_code == 2
      and result.stderr.starts_with("plate: run/corrections/1.json is damaged")
  })
}

test "a record that was copied under another number is refused" with scenarios {
  with_run("Ha Lb", "bL aH", () => {
    expect run_command(printed_approval()).exit_code == 0
    write_file(
      "run/corrections/2.json",
      read_file("run/corrections/1.json") else panic("it's done"),
    )
    expect run_without_change("finish run")
      == refusal("run/corrections/2.json has another number inside")
  })
}

test "a journal that can't be read isn't taken for an empty one" with scenarios {
  with_run("H L c", "_ H L", () => {
    stop_once_there_is("run/T1-A1.parked/reading.txt")
    main_host().edit_disk(disk => disk.denied = ["run/corrections"])
    expect run_command(each("finish run", "check plan.csv run"))
      == refusal(`"run/corrections": access is denied`)
  })
}

test "the example's proposal and code are as they've always been" with scenarios {
  with_example(() => {
    expected = """
      fit  miss  unread  explanation
        5     0       0  tray T1 went in backward
        2     2       1  row A of tray T1 was skipped
        2     2       1  row B of tray T1 was skipped
        2     2       1  row C of tray T1 was skipped
        2     3       0  loaded as planned
        1     4       0  row B of tray T2 was skipped
        0     5       0  trays T1 and T2 were swapped
        0     5       0  tray T2 went in backward
        0     5       0  row A of tray T2 was skipped

      Proposed correction: tray T1 went in backward.
        T1-A1 Pt-ref expects 85 to 95: T1-C2 read 90.3
        T1-B1 Pd-ref expects 45 to 55: T1-B2 read 48.9
        T1-C1 silica expects 0.5 to 2: T1-A2 read 1.1
        T2-A2 Pt-ref expects 85 to 95: T2-A2 read 88.6
        T2-B2 silica expects 0.5 to 2: T2-B2 read 0.9

      folder  label   new name  new label
      T1-A1   Pt-ref  T1-C2     Ni-04
      T1-C2   Ni-04   T1-A1     Pt-ref
      T1-A2   Ni-01   T1-C1     silica
      T1-C1   silica  T1-A2     Ni-01
      T1-B1   Pd-ref  T1-B2     Ni-03
      T1-B2   Ni-03   T1-B1     Pd-ref

      To approve it, run: plate apply plan.csv run be3d44ceb088

      """
    expect run_command("check plan.csv run --all")
      == CommandResult { exit_code: 1, stdout: expected }
    expect run_command(example_approval) == backward_done
  })
}

test "a tray that was measured again isn't turned around" with scenarios {
  with_example(() => {
    stop_once_there_is("run/corrections/1.json")
    lab.record(example_t1, "90.1 60.8  49.2 35.0  1.2 22.9")
    expect run_without_change(each("finish run", example_approval))
      == unfinished("run/T1-A1 has the reading 90.1, but was approved with the reading 61.2")
  })
}

test "readings are compared as numbers, and whatever isn't one is no reading" with scenarios {
  (approved, approved_words) = each(
    (some("0"), "the reading 0"),
    (some("61.2"), "the reading 61.2"),
    (some("OVER"), "no reading"),
    (none, "no reading"),
  )
  (now, now_words) = each(
    (some("-0.0"), "the reading 0"),
    (some("\u{feff}+6.120E1\r\n"), "the reading 61.2"),
    (some("61.20000000001"), "the reading 61.20000000001"),
    (some("nan"), "no reading"),
    (some(""), "no reading"),
    (none, "no reading"),
  )
  with_example(() => {
    lab.set_reading("T1-A1", approved)
    stop_once_there_is("run/corrections/1.json")
    lab.set_reading("T1-A1", now)
    refused = unfinished("run/T1-A1 has {now_words}, but was approved with {approved_words}")
    expect run_command("finish run")
      == if now_words == approved_words { backward_done } else { refused }
  })
}

test "a reading doesn't matter in a folder that stays put, or once the correction is done"
    with scenarios {
  with_example(() => {
    stop_once_there_is("run/corrections/1.json")
    lab.set_reading("T2-A2", "5")
    expect run_command("finish run") == backward_done
    lab.set_reading("T1-A1", "5")
    expect run_command(each("finish run", example_approval))
      == CommandResult { stdout: "Correction 1 was already done: tray T1 went in backward.\n" }
  })
}

test "a changed reading is named, even if measuring again has filled the free spot" with scenarios {
  with_run("H L c", "_ H L", () => {
    stop_once_there_is("run/T1-A1.parked/reading.txt")
    lab.measure("H L c", "H L c")
    expect run_without_change("finish run")
      == unfinished("run/T1-B1 has the reading 10, but was approved with the reading 90.5")
  })
}

test "nothing is labeled while one of the correction's folders is gone" with scenarios {
  with_example(() => {
    stop_once_there_is("run/corrections/1.json")
    lab.rename("run/T1-B2", "run/elsewhere")
    expect run_without_change("finish run") == unfinished(
      "something else has changed the folders T1-B1, T1-B2, so put them back as they were left"
    )
  })
}

test "a record without readings is finished without comparing them" with scenarios {
  with_t1_corrected(() => {
    undo_last_rename()
    write_file("run/corrections/1.json", record_without_readings)
    lab.set_reading("T1-B1.parked", each("35.4", "36"))
    expect run_command("finish run") == backward_done

    expected = """
      fit  miss  unread  explanation
        3     0       0  loaded as planned
        2     1       0  row C of tray T1 was skipped
        1     2       0  row B of tray T1 was skipped
        0     3       0  tray T1 went in backward
        0     3       0  row A of tray T1 was skipped

      The folders match the plan, so there's nothing to correct.

      """
    expect run_check() == CommandResult { stdout: expected }
  })
}

test "wherever it was interrupted, a correction waits until each folder reads as approved"
    with scenarios {
  set_time_limit(300s)
  small = each(Small.all)
  change = each(0..change_count)
  with_run(small.planned, small.loaded, () => {
    approval = printed_approval(small.operands)
    if not interrupt(approval, change) { return }
    for path, approved in lab.files() {
      folder = path.strip_suffix("/reading.txt") else continue
      if small is :last_row and folder.starts_with("T1-A") { continue }  // It's left alone.
      write_file("run/{path}", "7.25")
      expected = unfinished(
        "run/{folder} has the reading 7.25, but was approved with the reading {approved.trim()}"
      )
      expect run_without_change("finish run") == expected
        and run_without_change(approval) == expected
      write_file("run/{path}", approved)
    }

    expect run_command("finish run").exit_code == 0
    lab.expect_corrected(small.planned, small.loaded)
  })
}

fn stranded(folder: Str) -> CommandResult {
  refusal("run/{folder} was relabeled and isn't in its place, so a correction's record is missing")
}

fn remove_journal() {
  main_host().run_function(() => io.remove_tree("run/corrections"))
}

// Gives the example's T1-A1 the label of T1-C2, as this correction would.
fn relabel_first_folder(number: Int) {
  remove_file("run/T1-A1/T1-A1.label")
  write_file("run/T1-A1/T1-A1.label.before-{number}", "Pt-ref\n")
  write_file("run/T1-A1/T1-C2.label", "Ni-04\n")
}

test "finish names a parked folder whose record is gone" with scenarios {
  with_t1_corrected(() => {
    undo_last_rename()
    remove_file("run/corrections/1.json")
    expect run_without_change("finish run") == stranded("T1-B1.parked")
  })
}

test "finish names a folder that has another well's label and no record" with scenarios {
  with_example(() => {
    relabel_first_folder(1)
    expect run_without_change("finish run") == stranded("T1-A1")
  })
}

test "an earlier correction doesn't pass for the one whose record is gone" with scenarios {
  with_t1_corrected(() => {
    write_file("run/corrections/1.json", record_without_readings)
    relabel_first_folder(2)
    expect run_without_change("finish run") == stranded("T1-A1")
  })
}

test "a corrected run that has lost its record has nothing to finish" with scenarios {
  with_t1_corrected(() => {
    remove_journal()
    expect run_command("finish run") == nothing_to_finish
  })
}

const nothing_to_finish = CommandResult {
  stdout: "No correction has been approved, so there's nothing to finish.\n",
}

test "wherever the record was lost, finish names the first folder that's on its way"
    with scenarios {
  set_time_limit(300s)
  small = each(Small.all)
  change = each(0..change_count)
  with_run(small.planned, small.loaded, () => {
    _ = interrupt(printed_approval(small.operands), change)
    remove_journal()

    // A folder is on its way from when its label is set aside until it has another well's name.
    // In a skipped last row, it's until it has its new label.
    files = lab.files()
    on_their_way = files.filter_map((path, spectrum) => {
      folder = try path.strip_suffix("/raw/spectrum")
      origin = try spectrum.cut_text(" in ").1
      if small is :last_row and files.has("{folder}/{origin}.label") { return none }
      has_begun = files.has("{folder}/{origin}.label.before-1")
      if has_begun and folder.trim_suffix(".parked") == origin { "{folder}" } else { none }
    })

    match on_their_way.min() {
      some(folder) => expect run_without_change("finish run") == stranded(folder)
      none => expect run_command("finish run") == nothing_to_finish
    }
  })
}

test "finish passes over a folder that it may not read, and any below the run's own"
    with scenarios {
  with_example(() => {
    relabel_first_folder(1)
    write_file("run/T1-A2/copy/T1-A2.label.before-1", "Ni-01\n")
    write_file("run/T1-A2.label.before-1", "Ni-01\n")
    lab.set_mode("run/T1-A1", each(0o000, 0o333))
    expect run_command("finish run") == nothing_to_finish

    write_file("run/other/T1-A2.label.before-1", "Ni-01\n")
    expect run_without_change("finish run") == stranded("other")
  })
}

test "a failing disk doesn't make finish pass over a folder" with scenarios {
  with_readings("T1,A1,Pt-ref,85,95", "90", () => {
    relabel_first_folder(1)
    call = each(0..30)
    main_host().edit_disk(disk => disk.failing_calls = [call])
    expect run_command("finish run").exit_code == 2
  })
}

test "finishing one tray's correction doesn't hide that another's was lost" with scenarios {
  with_example(() => {
    stop_once_there_is("run/corrections/1.json")
    write_file("run/T3-A1.parked/T3-A1.label.before-1", "z\n")
    expect run_command("finish run") == refusal(
      "correction 1 is done, but run/T3-A1.parked was relabeled and isn't in its place, "
        + "so a correction's record is missing"
    )
    expect read_file("run/T1-A1/reading.txt") == "90.3\n"
    expect run_without_change("finish run") == stranded("T3-A1.parked")
  })
}

test "two commands at once act as if one ran after the other" with scenarios {
  set_time_limit(300s)
  with_run("H a b", "b a H", () => {
    commands: List<Text> = [printed_approval(), "finish run", "check plan.csv run"]
    check_concurrent(commands[each(0..3)], commands[each(0..3)])
  })
}

test "a label that the instrument wrote again doesn't pass for the empty one" with scenarios {
  with_run("Ha Lb", "Ha __", () => {
    stop_once_there_is("run/T1-B1/T1-B1.label.before-1", with_empty)
    lab.measure("Ha Lb", "Ha __")
    expect run_without_change("finish run")
      == unfinished(`run/T1-B1/T1-B1.label says "L", but was approved as ""`)
  })
}

test "commands take turns over a skipped last row" with scenarios {
  set_time_limit(300s)
  with_run("H L", "H _", () => {
    commands: List<Text> = [printed_approval(with_empty), "finish run", "check {with_empty}"]
    check_concurrent(commands[0], commands[each(0..3)])
  })
}

test "a correction isn't finished while a new label is changed or deleted" with scenarios {
  with_example(() => {
    stop_once_there_is("run/corrections/1.labeled")
    path = "run/T1-A2/T1-C1.label"
    is_deleted = each(false, true)
    if is_deleted { remove_file(path) } else { write_file(path, "Pt-ref\n") }
    state = if is_deleted { "is missing" } else { `says "Pt-ref"` }
    expect run_without_change(each("finish run", example_approval))
      == unfinished("{path} {state}, but was approved as \"silica\"")

    write_file(path, "silica\n")
    expect run_command("finish run") == backward_done
  })
}

test "a correction isn't finished while a folder has its old label again" with scenarios {
  with_example(() => {
    stop_once_there_is("run/T1-A1/T1-C2.label")
    write_file("run/T1-A1/T1-A1.label", "Pt-ref\n")
    expect run_without_change(each(example_approval, "finish run"))
      == unfinished("run/T1-A1/T1-A1.label is there again, though this correction set it aside")
  })
}

// Expects both ways of resuming to refuse while this file is so, and then puts it back.
fn expect_waits(approval: Str, path: Str, contents: Str?, reason: Str) {
  original = read_file(path)
  lab.set_file(path, contents)
  for command in ["finish run", approval] {
    expect run_without_change(command) == unfinished("{path} {reason}")
  }

  lab.set_file(path, original)
}

test "wherever it was interrupted, a correction waits until each folder has just its approved label"
    with scenarios {
  set_time_limit(300s)
  small = each(Small.all)
  change = each(0..change_count)
  with_run(small.planned, small.loaded, () => {
    approval = printed_approval(small.operands)
    if not interrupt(approval, change) { return }
    files = lab.files()
    var saved = Map<Text, Text>()
    for old_label, _ in files {
      (folder, some(origin)) = (old_label.strip_suffix(".label.before-1") else continue).cut('/')
        else panic("it's in a folder")
      if small is not :last_row {
        reason = "is there again, though this correction set it aside"
        expect_waits(approval, "run/{folder}/{origin}.label", files[old_label], reason)
      }

      for file, contents in files {
        if not (file.starts_with("{folder}/") and file.ends_with(".label")) { continue }
        path = "run/{file}"
        approved = "but was approved as \"{contents.trim()}\""
        for wrong in ["z", "{contents.trim()}z", ""] {
          if wrong == contents.trim() { continue }
          expect_waits(approval, path, "{wrong}\n", "says \"{wrong}\", {approved}")
        }

        if files.has("corrections/1.labeled") {
          expect_waits(approval, path, none, "is missing, {approved}")
        }

        saved[path] = contents
      }
    }

    // A label that's been mended in another editor is the same to `check`.
    for path, contents in saved { write_file(path, "\u{feff} {contents.trim()}\r\n") }
    expect run_command("finish run").exit_code == 0
    expect run_check().exit_code == 0
  })
}

test "a new label is looked at even if its folder's old one has been put back" with scenarios {
  with_example(() => {
    stop_once_there_is("run/T1-B2/T1-B1.label")
    remove_file("run/T1-A1/T1-C2.label")  // Resuming would save this first.
    lab.rename("run/T1-B2/T1-B2.label.before-1", "run/T1-B2/T1-B2.label")
    expect_waits(example_approval, "run/T1-B2/T1-B1.label", "z\n", "is in the way")
    expect run_command("finish run") == backward_done
  })
}
