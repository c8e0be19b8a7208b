// What a correction leaves in the run's folders and in its record.
import json
import sim
import server/scenarios { CommandResult, read_file, run_command, write_file }
import ../corrections { Correction }
import ../mistakes { Mistake }
import ./support/commands {
  backward_done, check_with_empty, printed_approval, row_b_done, row_c_done, run_check, with_empty,
}
import ./support/lab
import ./support/runs {
  Mishap, example_approval, with_example, with_last_row_approved, with_row_c_skipped, with_run,
}

type Filling = high | low | sample | empty

// Misloads a tray by rearranging its picture, as a person would its samples.
fn misloaded(trays: [List<Text>], mistake: Mistake) -> List<List<Text>> {
  var loaded = copy trays
  match mistake {
    :as_planned => {}
    :backward(tray) =>
      loaded[tray] = trays[tray].reversed().map(word => word.bytes.reversed().utf8_lossy())
    :skipped_row(tray, row) => {
      loaded[tray].insert(row, "__")
      _ = loaded[tray].pop()
    }
    :swapped(first, second) => loaded.swap(first, second)
  }

  loaded
}

test "an approved correction gives each folder its sample's name and label" with scenarios {
  mishap = each(Mishap.all)
  with_run(mishap.planned, mishap.loaded, () => {
    expect run_command(printed_approval()).exit_code == 0
    lab.expect_corrected(mishap.planned, mishap.loaded)
    expect run_check().stdout.starts_with("fit  miss  unread  explanation\n")
    expect run_check().stdout.lines()[1].ends_with(" 0       0  loaded as planned")
  })
}

test "in any layout, a proposal is never the wrong correction" (fillings: [Filling; 11])
    with scenarios {
  var letters = "H"
  for index, filling in fillings {
    letters.push(match filling {
      :high => 'H'
      :low => 'L'
      :sample => "abcdefghijk"[index]
      :empty => '_'
    })
  }

  trays =
    List.filled_by(2, tray => List.filled_by(3, row => "{letters[tray * 6 + row * 2..][..2]}"))
  planned = trays.map(rows => rows.join(" ")).join(" / ")
  (tray, row) = (Sim.below(2), Sim.below(3))
  mistakes: List<Mistake> = [:backward(tray), :skipped_row(tray, row), :swapped(0, 1), :as_planned]
  loaded = misloaded(trays, sim.one_of(mistakes)).map(rows => rows.join(" ")).join(" / ")
  for operands in ["plan.csv run", with_empty] {
    with_run(planned, loaded, () => {
      code = run_command("check {operands}").exit_code
      expect code is 0 | 1 | 3
      if code == 0 { expect loaded == planned }
      if code == 1 {
        expect run_command(printed_approval(operands)).exit_code == 0
        lab.expect_corrected(planned, loaded)
      }
    })
  }
}

test "an approval records what each folder that moves reads then" with scenarios {
  with_example(() => {
    // No control was measured in these, so the code still works.
    write_file("run/T1-A1/reading.txt", "62")
    write_file("run/T1-B1/reading.txt", "OVER")
    expect run_command(example_approval) == backward_done

    saved = read_file("run/corrections/1.json") else panic("it was approved")
    expect json.decode_saved<Correction>(saved).readings == Map<Text, F64>.of_pairs([
      ("T1-A1", 62.0),
      ("T1-A2", 1.1),
      ("T1-B2", 48.9),
      ("T1-C1", 22.7),
      ("T1-C2", 90.3),
    ])
  })
}

test "a skipped last row is relabeled where it is, except for a well that was planned empty"
    with scenarios {
  with_row_c_skipped("0", () => {
    expected = """
        T1-C3 (empty) expects -0.5 to 0.5: T1-C3 read 0.1

      folder  label   new name  new label
      T1-C1   Pt-ref  T1-C1     (empty)
      T1-C2   Ni-03   T1-C2     (empty)
      Pt-ref, planned for T1-C1, was never loaded.
      Ni-03, planned for T1-C2, was never loaded.

      To approve it, run: plate apply --empty=-0.5:0.5 plan.csv run
      """
    result = check_with_empty()
    expect result.exit_code == 1 and result.stdout.contains(expected)

    var corrected = lab.files()
    for (folder, sample) in [("T1-C1", "Pt-ref"), ("T1-C2", "Ni-03")] {
      corrected["{folder}/{folder}.label"] = "\n"
      corrected["{folder}/{folder}.label.before-1"] = "{sample}\n"
    }

    expect run_command(printed_approval(with_empty)) == row_c_done
    var found = lab.files()
    saved = found["corrections/1.json"]
    expect json.decode_saved<Correction>(saved).readings
      == Map<Text, F64>.of_pairs([("T1-C1", 0.0), ("T1-C2", 0.0)])
    found.retain((path, _) => not path.starts_with("corrections/"))
    expect found == corrected

    for again in [check_with_empty(), run_check()] {
      expect again.exit_code == 0 and again.stdout.contains("has a sample: T1-C1, T1-C2\n")
    }
  })
}

test "a folder that keeps its name is relabeled, and isn't moved" with scenarios {
  with_last_row_approved(() => {
    write_file("run/T1-B1.parked", "someone's work")
    expect run_command("finish run") == row_b_done
    lab.expect_corrected("H b", "H _")
    expect read_file("run/T1-B1.parked") == "someone's work"
  })
}

test "approving twice, or finishing what's done, moves nothing" with scenarios {
  with_run("Ha Lb", "bL aH", () => {
    expect run_command("finish run").stdout.ends_with("there's nothing to finish.\n")
    approval = printed_approval()
    expect run_command(approval).exit_code == 0
    done = CommandResult { stdout: "Correction 1 was already done: tray T1 went in backward.\n" }
    expect run_command(approval) == done and run_command("finish run") == done
    lab.expect_corrected("Ha Lb", "bL aH")
  })
}

test "a second correction keeps the original label" with scenarios {
  with_run("Ha Lb", "bL aH", () => {
    expect run_command(printed_approval()).exit_code == 0
    write_file(
      "plan.csv",
      "tray,well,sample,low,high\nT1,A1,H,49,51\nT1,A2,a,5,15\nT1,B1,L,,\nT1,B2,b,,",
    )
    expect run_command(printed_approval()).stdout
      == "Correction 2 is done: tray T1 went in backward.\n"
    expect read_file("run/T1-A1/raw/spectrum") == "[b] in T1-A1"
    expect read_file("run/T1-A1/T1-A1.label.before-1") == "H\n"
    expect read_file("run/T1-A1/T1-B2.label.before-2") == "b\n"
    expect read_file("run/T1-A1/T1-A1.label") == "H\n"
  })
}

test "a skipped last row can be a run's second correction" with scenarios {
  with_run("Ha Lb", "bL aH", () => {
    expect run_command(printed_approval()).exit_code == 0
    for folder in ["T1-B1", "T1-B2"] { lab.set_reading(folder, "0") }
    expect run_command(printed_approval(with_empty)).stdout
      == "Correction 2 is done: row B of tray T1 was skipped.\n"
    expect read_file("run/T1-B1/T1-A2.label.before-1") == "a\n"
    expect read_file("run/T1-B1/T1-B1.label.before-2") == "L\n"
    expect read_file("run/T1-B1/T1-B1.label") == "\n"
  })
}
