// A run has to have the plan's folders, each labeled with its planned sample.
import server/scenarios { CommandResult, main_host, read_file, run_command, write_file }
import ./support/commands { printed_approval, refusal, run_check }
import ./support/runs { with_run }

test "a run that doesn't belong to the plan is refused" with scenarios {
  with_run("Ha Lb", "bL aH", () => {
    write_file("run/T1-A2/T1-A2.label", "z")
    expect run_check() == refusal(`T1-A2 is labeled "z", but the plan has "a"`)
    write_file("run/T1-A1/T1-A1.label", "")
    expect run_check() == refusal(`T1-A1 is labeled "", but the plan has "H"`)
    write_file("plan.csv", ((read_file("plan.csv") else "").bytes) + "T1,C1,,,\nT1,C2,,,\n")
    expect run_check() == refusal("the run has no folder T1-C1")
    write_file("run/T1-D1/reading.txt", "1")
    expect run_check() == refusal("the run has the folder T1-D1, but the plan has no line for it")
  })
}

test "files from Windows are read, and other trays are ignored" with scenarios {
  with_run("Ha Lb", "Ha Lb", () => {
    write_file("run/T1-A1/reading.txt", "\u{feff}9.05E+1\r\n")
    write_file("run/T1-A1/T1-A1.label", "\u{feff}H\r\n")
    write_file("run/T2-A1/reading.txt", "1")
    expect run_check().exit_code == 0
  })
}

test "a reading that can't be opened stops the check" with scenarios {
  with_run("Ha Lb", "bL aH", () => {
    main_host().edit_disk(disk => disk.denied = ["run/T1-B2/reading.txt"])
    expect run_check() == refusal(`"run/T1-B2/reading.txt": access is denied`)
  })
}

test "a well that's planned to be empty can't be labeled with a sample" with scenarios {
  with_run("Ha L_", "_L aH", () => {
    write_file("run/T1-B2/T1-B2.label", "z")
    expect run_check() == refusal(`T1-B2 is labeled "z", but the plan has ""`)
  })
}

test "blank labels don't let a skipped row pass as sound" with scenarios {
  with_run("Ha Lb cd", "Ha Lb __", () => {
    expect run_check().exit_code == 3
    for folder in ["T1-C1", "T1-C2"] { write_file("run/{folder}/{folder}.label", "") }
    expect run_check() == refusal(`T1-C1 is labeled "", but the plan has "c"`)
  })
}

test "a blank label doesn't take a sample's name out of a correction" with scenarios {
  with_run("Ha Lb", "bL aH", () => {
    write_file("run/T1-A2/T1-A2.label", "")
    expect run_check() == refusal(`T1-A2 is labeled "", but the plan has "a"`)
  })
}

test "a corrected folder's label may be blank only in the last row" with scenarios {
  (folder, sample) = each(("T1-A1", "H"), ("T1-A2", "a"))
  with_run("Ha Lb", "bL aH", () => {
    expect run_command(printed_approval()).exit_code == 0
    write_file("run/{folder}/{folder}.label", "")
    expect run_check() == refusal("{folder} is labeled \"\", but the plan has \"{sample}\"")
  })
}

test "a control's label may be blank only in a corrected folder, and then it has no range"
    with scenarios {
  with_run("Ha Lb", "Ha _b", () => {
    write_file("run/T1-B1/T1-B1.label", "")
    expect run_check() == refusal(`T1-B1 is labeled "", but the plan has "L"`)

    write_file("run/T1-B1/T1-B1.label.before-1", "L")
    expected = """
      fit  miss  unread  explanation
        1     0       0  loaded as planned
        1     0       0  row B of tray T1 was skipped
        0     1       0  tray T1 went in backward
        0     1       0  row A of tray T1 was skipped
      Labeled as empty, though the plan has a sample: T1-B1

      No correction is proposed: the controls leave 2 explanations open.

      """
    expect run_check() == CommandResult { exit_code: 3, stdout: expected }
  })
}

test "a run whose only control is labeled as empty is undecided" with scenarios {
  with_run("a L", "a _", () => {
    write_file("run/T1-B1/T1-B1.label", "")
    write_file("run/T1-B1/T1-B1.label.before-1", "L")
    result = run_check()
    expect result.exit_code == 3 and result.stdout.ends_with("leave 3 explanations open.\n")
  })
}

test "a sample that was never loaded stays so through a second correction" with scenarios {
  with_run("H L c", "_ H L", () => {
    expect run_command(printed_approval()).exit_code == 0
    write_file("plan.csv", "tray,well,sample,low,high\nT1,A1,H,0,0\nT1,B1,L,5,15\nT1,C1,c,,")
    expect run_command(printed_approval()).stdout
      == "Correction 2 is done: tray T1 went in backward.\n"
    expect read_file("run/T1-C1/T1-C1.label") == "\n"
    expect run_check().exit_code == 0
  })
}
