// An unfinished correction changes nothing while its folders' readings, places or labels aren't as
// it left them. The tests take those in turn, and then which of two faults is reported.
import server/scenarios { CommandResult, read_file, remove_file, run_command, write_file }
import ./support/commands {
  backward_done, change_count, has_to_be_finished, interrupt, printed_approval, run_check,
  run_without_change, stop_once_there_is, unfinished, with_empty,
}
import ./support/lab
import ./support/runs {
  Small, example_approval, example_t1, record_without_readings, undo_last_rename, with_example,
  with_readings, with_run, with_t1_corrected,
}

type Disturbance = free_spot_filled | old_label_removed | folder_moved

// Expects both ways of resuming to refuse while this file is so, and then puts it back.
fn expect_waits(approval: Str, path: Str, contents: Str?, reason: Str) {
  original = read_file(path)
  lab.set_file(path, contents)
  for command in ["finish run", approval] {
    expect run_without_change(command) == unfinished("{path} {reason}")
  }

  lab.set_file(path, original)
}

// A backward tray whose folders all have their new labels, and haven't begun to move.
fn with_all_relabeled(scene: fn()) {
  plan_lines = "T1,A1,Pt-ref,85,95\nT1,A2,Ni-01,,\nT1,B1,Pd-ref,45,55\nT1,B2,Ni-02,,"
  with_readings(plan_lines, "35.4 48.9  22.7 90.3", () => {
    expect run_command(printed_approval()) == backward_done
    remove_file("run/corrections/1.done")
    exchange("run/T1-A1", "run/T1-B2")
    exchange("run/T1-A2", "run/T1-B1")
    scene()
  })
}

fn exchange(one: Path, other: Path) {
  lab.rename(one, "aside")
  lab.rename(other, one)
  lab.rename("aside", other)
}

test "a tray that was measured again isn't turned around" with scenarios {
  with_example(() => {
    stop_once_there_is("run/corrections/1.json")
    lab.record(example_t1, "90.1 60.8  49.2 35.0  1.2 22.9")
    expect run_without_change(each("finish run", example_approval))
      == unfinished("run/T1-A1 has the reading 90.1, but was approved with the reading 61.2")
  })
}

test "readings are compared as numbers, and whatever isn't one is no reading" with scenarios {
  (approved, approved_words) = each(
    (some("0"), "the reading 0"),
    (some("61.2"), "the reading 61.2"),
    (some("OVER"), "no reading"),
    (none, "no reading"),
  )
  (now, now_words) = each(
    (some("-0.0"), "the reading 0"),
    (some("\u{feff}+6.120E1\r\n"), "the reading 61.2"),
    (some("61.20000000001"), "the reading 61.20000000001"),
    (some("nan"), "no reading"),
    (some(""), "no reading"),
    (none, "no reading"),
  )
  with_example(() => {
    lab.set_reading("T1-A1", approved)
    stop_once_there_is("run/corrections/1.json")
    lab.set_reading("T1-A1", now)
    refused = unfinished("run/T1-A1 has {now_words}, but was approved with {approved_words}")
    expect run_command("finish run")
      == if now_words == approved_words { backward_done } else { refused }
  })
}

test "a reading doesn't matter in a folder that stays put, or once the correction is done"
    with scenarios {
  with_example(() => {
    stop_once_there_is("run/corrections/1.json")
    lab.set_reading("T2-A2", "5")
    expect run_command("finish run") == backward_done
    lab.set_reading("T1-A1", "5")
    expect run_command(each("finish run", example_approval))
      == CommandResult { stdout: "Correction 1 was already done: tray T1 went in backward.\n" }
  })
}

test "a changed reading is named, even if measuring again has filled the free spot" with scenarios {
  with_run("H L c", "_ H L", () => {
    stop_once_there_is("run/T1-A1.parked/reading.txt")
    lab.measure("H L c", "H L c")
    expect run_without_change("finish run")
      == unfinished("run/T1-B1 has the reading 10, but was approved with the reading 90.5")
  })
}

test "a record without readings is finished without comparing them" with scenarios {
  with_t1_corrected(() => {
    undo_last_rename()
    write_file("run/corrections/1.json", record_without_readings)
    lab.set_reading("T1-B1.parked", each("35.4", "36"))
    expect run_command("finish run") == backward_done

    expected = """
      fit  miss  unread  explanation
        3     0       0  loaded as planned
        2     1       0  row C of tray T1 was skipped
        1     2       0  row B of tray T1 was skipped
        0     3       0  tray T1 went in backward
        0     3       0  row A of tray T1 was skipped

      The folders match the plan, so there's nothing to correct.

      """
    expect run_check() == CommandResult { stdout: expected }
  })
}

test "wherever it was interrupted, a correction waits until each folder reads as approved"
    with scenarios {
  set_time_limit(300s)
  small = each(Small.all)
  change = each(0..change_count)
  with_run(small.planned, small.loaded, () => {
    approval = printed_approval(small.operands)
    if not interrupt(approval, change) { return }
    for path, approved in lab.files() {
      folder = path.strip_suffix("/reading.txt") else continue
      if small is :last_row and folder.starts_with("T1-A") { continue }  // It's left alone.
      write_file("run/{path}", "7.25")
      expected = unfinished(
        "run/{folder} has the reading 7.25, but was approved with the reading {approved.trim()}"
      )
      expect run_without_change("finish run") == expected
        and run_without_change(approval) == expected
      write_file("run/{path}", approved)
    }

    expect run_command("finish run").exit_code == 0
    lab.expect_corrected(small.planned, small.loaded)
  })
}

test "nothing is labeled while one of the correction's folders is gone" with scenarios {
  with_example(() => {
    stop_once_there_is("run/corrections/1.json")
    lab.rename("run/T1-B2", "run/elsewhere")
    expect run_without_change("finish run") == unfinished(
      "something else has changed the folders T1-B1, T1-B2, so put them back as they were left"
    )
  })
}

test "nothing moves in a run that someone disturbed after the interruption" with scenarios {
  with_run("H L c", "_ H L", () => {
    stop_once_there_is("run/T1-A1.parked/reading.txt")
    match each(Disturbance.all) {
      :free_spot_filled => write_file("run/T1-A1/reading.txt", "a new measurement")
      :old_label_removed => remove_file("run/T1-B1/T1-B1.label.before-1")
      :folder_moved => lab.rename("run/T1-C1", "run/T1-A1")
    }

    result = run_without_change("finish run")
    expect result.exit_code == 2
      and result.stderr.contains("something else has changed the folders")
  })
}

test "folders that have moved aren't labeled again if the journal loses its marks" with scenarios {
  with_run("H L c", "_ H L", () => {
    expect run_command(printed_approval()).exit_code == 0
    for mark in ["labeled", "done"] { remove_file("run/corrections/1.{mark}") }
    result = run_without_change("finish run")
    expect result.exit_code == 2
      and result.stderr.contains("something else has changed the folders")
  })
}

test "a correction isn't finished while a new label is changed or deleted" with scenarios {
  with_example(() => {
    stop_once_there_is("run/corrections/1.labeled")
    path = "run/T1-A2/T1-C1.label"
    is_deleted = each(false, true)
    if is_deleted { remove_file(path) } else { write_file(path, "Pt-ref\n") }
    state = if is_deleted { "is missing" } else { `says "Pt-ref"` }
    expect run_without_change(each("finish run", example_approval))
      == unfinished("{path} {state}, but was approved as \"silica\"")

    write_file(path, "silica\n")
    expect run_command("finish run") == backward_done
  })
}

test "a correction isn't finished while a folder has its old label again" with scenarios {
  with_example(() => {
    stop_once_there_is("run/T1-A1/T1-C2.label")
    write_file("run/T1-A1/T1-A1.label", "Pt-ref\n")
    expect run_without_change(each(example_approval, "finish run"))
      == unfinished("run/T1-A1/T1-A1.label is there again, though this correction set it aside")
  })
}

test "a label that the instrument wrote again doesn't pass for the empty one" with scenarios {
  with_run("Ha Lb", "Ha __", () => {
    stop_once_there_is("run/T1-B1/T1-B1.label.before-1", with_empty)
    lab.measure("Ha Lb", "Ha __")
    expect run_without_change("finish run")
      == unfinished(`run/T1-B1/T1-B1.label says "L", but was approved as ""`)
  })
}

test "a label that someone wrote after the interruption is neither replaced nor accepted"
    with scenarios {
  with_run("H L c", "_ H L", () => {
    stop_once_there_is("run/corrections/1.json")
    write_file("run/T1-B1/T1-A1.label", "z\n")
    expect run_command("finish run").stderr
      .starts_with("plate: run/T1-B1/T1-A1.label is in the way")
    expect read_file("run/T1-B1/T1-A1.label") == "z\n"
    expect read_file("run/T1-A1/raw/spectrum") == "[] in T1-A1"

    remove_file("run/T1-B1/T1-A1.label")
    expect run_command("finish run").exit_code == 0
    lab.expect_corrected("H L c", "_ H L")
  })
}

test "a new label is looked at even if its folder's old one has been put back" with scenarios {
  with_example(() => {
    stop_once_there_is("run/T1-B2/T1-B1.label")
    remove_file("run/T1-A1/T1-C2.label")  // Resuming would save this first.
    lab.rename("run/T1-B2/T1-B2.label.before-1", "run/T1-B2/T1-B2.label")
    expect_waits(example_approval, "run/T1-B2/T1-B1.label", "z\n", "is in the way")
    expect run_command("finish run") == backward_done
  })
}

test "wherever it was interrupted, a correction waits until each folder has just its approved label"
    with scenarios {
  set_time_limit(300s)
  small = each(Small.all)
  change = each(0..change_count)
  with_run(small.planned, small.loaded, () => {
    approval = printed_approval(small.operands)
    if not interrupt(approval, change) { return }
    files = lab.files()
    var saved = Map<Text, Text>()
    for old_label, _ in files {
      (folder, some(origin)) = (old_label.strip_suffix(".label.before-1") else continue).cut('/')
        else panic("it's in a folder")
      if small is not :last_row {
        reason = "is there again, though this correction set it aside"
        expect_waits(approval, "run/{folder}/{origin}.label", files[old_label], reason)
      }

      for file, contents in files {
        if not (file.starts_with("{folder}/") and file.ends_with(".label")) { continue }
        path = "run/{file}"
        approved = "but was approved as \"{contents.trim()}\""
        for wrong in ["z", "{contents.trim()}z", ""] {
          if wrong == contents.trim() { continue }
          expect_waits(approval, path, "{wrong}\n", "says \"{wrong}\", {approved}")
        }

        if files.has("corrections/1.labeled") {
          expect_waits(approval, path, none, "is missing, {approved}")
        }

        saved[path] = contents
      }
    }

    // A label that's been mended in another editor is the same to `check`.
    for path, contents in saved { write_file(path, "\u{feff} {contents.trim()}\r\n") }
    expect run_command("finish run").exit_code == 0
    expect run_check().exit_code == 0
  })
}

test "a changed reading is reported ahead of a changed label in an earlier cycle" with scenarios {
  with_all_relabeled(() => {
    write_file("run/T1-A1/T1-B2.label", "Ni-09\n")
    lab.set_reading("T1-B1", "23.1\n")
    expect run_without_change("finish run")
      == unfinished("run/T1-B1 has the reading 23.1, but was approved with the reading 22.7")
    expect run_check() == has_to_be_finished
  })
}

test "a changed reading is reported ahead of a later folder that can't be read" with scenarios {
  with_all_relabeled(() => {
    lab.set_reading("T1-A1", "5")
    lab.set_mode("run/T1-B2", 0o000)
    expect run_without_change("finish run")
      == unfinished("run/T1-A1 has the reading 5, but was approved with the reading 35.4")
  })
}
