// A correction is finished from wherever it stopped.
import io
import server/scenarios {
  CommandResult, main_host, power_loss, read_file, remove_file, run_command, write_file,
}
import ./support/commands {
  backward_done, change_count, has_to_be_finished, interrupt, printed_approval, row_b_done,
  run_check, stop_once_there_is, unfinished, with_empty,
}
import ./support/lab
import ./support/runs {
  Small, corner_controls, good_catalyst_in_last_well, poisoned_approval, row_b_approval,
  with_last_row_approved, with_poisoned_control, with_readings, with_row_b_skipped, with_run,
}

test "correcting a small tray takes few enough changes to fail each" with scenarios {
  small = each(Small.all)
  with_run(small.planned, small.loaded, () => {
    approval = printed_approval(small.operands)
    before = main_host().edit_disk(disk => disk.changes_tried)
    expect run_command(approval).exit_code == 0
    expect main_host().edit_disk(disk => disk.changes_tried) - before < change_count
  })
}

test "whatever fails, the same command finishes the correction for good" with scenarios {
  set_time_limit(300s)
  small = each(Small.all)
  with_run(small.planned, small.loaded, () => {
    approval = printed_approval(small.operands)
    first = simulate(() => run_command(approval))
    if first.exit_code != 0 { expect run_command(approval).exit_code == 0 }
    power_loss()
    lab.expect_corrected(small.planned, small.loaded)
    expect run_check().exit_code == 0
  })
}

test "whatever fails while a correction is being finished, it can be finished without the plan"
    with scenarios {
  set_time_limit(300s)
  path = each("run/T1-A1/T1-A1.label.before-1", "run/T1-A1.parked/reading.txt")
  with_run("H L c", "_ H L", () => {
    stop_once_there_is(path)
    expect run_check() == has_to_be_finished
    remove_file("plan.csv")
    _ = simulate(() => run_command("finish run"))
    expect run_command("finish run").exit_code == 0
    power_loss()
    lab.expect_corrected("H L c", "_ H L")
  })
}

test "what an interrupted command left unsynced is synced by the one that finishes" with scenarios {
  set_time_limit(300s)
  change = each(0..change_count)
  with_run("H L c", "_ H L", () => {
    approval = printed_approval()
    _ = interrupt(approval, change)
    expect run_command(approval).exit_code == 0
    main_host().edit_disk(disk => disk.restart(0))  // This loses all that wasn't synced.
    lab.expect_corrected("H L c", "_ H L")
    expect run_check().exit_code == 0
  })
}

test "a correction is finished on a disk whose renames can't refuse to replace" with scenarios {
  set_time_limit(300s)
  with_run("H a b", "b a H", () => {
    main_host().edit_disk(disk => disk.supports_new_renames = false)
    approval = printed_approval()
    _ = simulate(() => run_command(approval))
    expect run_command(approval).exit_code == 0
    lab.expect_corrected("H a b", "b a H")
  })
}

test "a label that's replaced under its own name survives a kill and then a power cut"
    with scenarios {
  set_time_limit(300s)
  (change, seed) = (each(0..12), each(0..8))
  with_last_row_approved(() => {
    // The last command was killed before it could sync this.
    main_host().run_function(() => {
      io.rename("run/T1-B1/T1-B1.label", "run/T1-B1/T1-B1.label.before-1", durable: false)
    })

    main_host().edit_disk(disk => disk.power_loss_after = change)
    _ = run_command("finish run")
    main_host().edit_disk(disk => disk.restart(seed))
    expect run_command("finish run").exit_code == 0
    lab.expect_corrected("H b", "H _")
  })
}

test "a correction whose folder turns read-only is finished once that's mended" with scenarios {
  with_run("Ha Lb", "bL aH", () => {
    stop_once_there_is("run/corrections/1.json")
    lab.set_mode("run/T1-B2", 0o555)
    expect run_command(each("finish run", "apply plan.csv run 188cf3a98141"))
      == unfinished(`"run/T1-B2/T1-B2.label": access is denied`)
    lab.set_mode("run/T1-B2", 0o755)
    expect run_command("finish run").exit_code == 0
    lab.expect_corrected("Ha Lb", "bL aH")
  })
}

test "a later correction is resumed by its own old labels, whatever earlier ones left"
    with scenarios {
  with_run("H a b", "H a b", () => {
    // Correction 1 turned the tray, so each folder has the other's old label. The next is the
    // tenth.
    for number in [1, 9] {
      write_file(
        "run/corrections/{number}.json",
        `{"number": N, "mistake": "m", "evidence": [], "cycles": []}`.replace("N", "{number}"),
      )
      write_file("run/corrections/{number}.done", "")
    }

    write_file("run/T1-A1/T1-C1.label.before-1", "first\n")
    write_file("run/T1-C1/T1-A1.label.before-1", "second\n")
    write_file("run/T1-A1/reading.txt", "50")
    write_file("run/T1-C1/reading.txt", "90")
    stop_once_there_is(each("run/T1-A1/T1-C1.label", "run/T1-A1.parked/reading.txt"))
    expect run_command("finish run")
      == CommandResult { stdout: "Correction 10 is done: tray T1 went in backward.\n" }
    expect read_file("run/T1-A1/reading.txt") == "90"
    expect read_file("run/T1-A1/T1-A1.label") == "H\n"
    expect read_file("run/T1-A1/T1-A1.label.before-1") == "second\n"
    expect read_file("run/T1-A1/T1-C1.label.before-10") == "b\n"
  })
}

test "an approved correction is finished, even if it wouldn't be proposed now" with scenarios {
  command = each("finish run", "apply plan.csv run 95a11d5ad599")
  with_readings(corner_controls, good_catalyst_in_last_well, () => {
    write_file(
      "run/corrections/1.json",
      [
        `{"number": 1, "mistake": "tray T1 went in backward", "evidence": [`,
        `"T1-A1 Pt-ref expects 85 to 95: T1-C2 read 88",`,
        `"T1-C2 silica expects 0 to 2: T1-A1 read 0"], "cycles": [`,
        `{"stops": [{"folder": "T1-A1", "label": "Pt-ref"}, {"folder": "T1-C2", "label": "silica"}]},`,
        `{"stops": [{"folder": "T1-A2", "label": "Ni-01"}, {"folder": "T1-C1", "label": "Ni-04"}]},`,
        `{"stops": [{"folder": "T1-B1", "label": "Ni-02"}, {"folder": "T1-B2", "label": "Ni-03"}]}]}`,
      ].join("\n"),
    )
    expect run_command(command) == backward_done
    expect read_file("run/T1-A1/reading.txt") == "88\n"
    expect read_file("run/T1-A1/T1-A1.label") == "Pt-ref\n"
  })
}

test "an interrupted correction is finished without --empty" with scenarios {
  with_row_b_skipped(() => {
    stop_once_there_is("run/T1-B1.parked/reading.txt", with_empty)
    expect run_command(each("finish run", "apply plan.csv run 15b162aaac93", row_b_approval))
      == row_b_done
  })
}

test "an interrupted correction is finished without --ignore, if that well reads as approved"
    with scenarios {
  command = each("finish run", "apply plan.csv run a57747325f0c", poisoned_approval)
  with_poisoned_control(() => {
    stop_once_there_is("run/corrections/1.json", "--ignore=T1-B1 plan.csv run")
    remove_file("plan.csv")
    lab.set_reading("T1-B3", "90")
    expect run_command(command)
      == unfinished("run/T1-B3 has the reading 90, but was approved with the reading 41")
    lab.set_reading("T1-B3", "41")
    expect run_command(command) == backward_done
    expect read_file("run/T1-B1/reading.txt") == "41"
  })
}
