// The lines of a check that only warn: of unplanned trays, of folders that would be labeled as
// empty, and of folders with no reading.
import file_details
import io
import server/scenarios { CommandResult, main_host, run_command, write_file }
import ./support/commands { printed_approval, row_b_done, run_check, with_empty }
import ./support/lab
import ./support/runs {
  Mishap, example_t1, example_t2, with_readings, with_row_b_skipped, with_run,
}

const not_in_the_plan = "Trays not in the plan, so not tried in any swap: "

// Something in the run that the plan doesn't name, and the tray whose well it could be.
table Extra      | path: Str        | tray: Str? {
  first_well     | "T2-A1"          | "T2"
  another_well   | "T2-AB012"       | "T2"
  longer_number  | "T10-A01"        | "T10"
  lower_case     | "t1-A1"          | "t1"
  hyphenated     | "T1-A1-B2"       | "T1-A1"
  inner_space    | "T2 (2)-A1"      | "T2 (2)"
  accented       | "é-A1"           | "é"
  hidden         | ".T3-A1"         | ".T3"
  no_tray        | "-A1"            | none
  no_well        | "T4-notes"       | none
  column_zero    | "T5-A0"          | none
  lower_well     | "T6-a1"          | none
  parked         | "T7-A1.parked"   | none
  leading_space  | " T8-A1"         | none
  trailing_space | "T8 -A1"         | none
  two_lines      | "T9\nT9-A1"      | none
  not_utf8       | "T\u{10fe80}-A1" | none
  nested         | "T1-A1/T11-A1"   | none
}

type ExtraKind = folder | file | link

// What the instrument has left in a folder where no control was measured.
table Leftover | reading: Str? {
  number       | "12.4"
  zero         | "0"
  word         | "OVER"
  blank_file   | ""
  no_file      | none
}

// Mistakes whose corrections label some folders as empty.
table Blanking      | planned: Str            | loaded: Str             | options: Str {
  backward          | "Ha_ Lb_"               | "_bL _aH"               | ""
  swapped           | "H_ Lb / _H dL / LH ef" | "LH ef / _H dL / H_ Lb" | ""
  spare_row         | "Ha Lb __"              | "__ Ha Lb"              | ""
  full_tray         | "Ha Lb cd"              | "__ Ha Lb"              | ""
  control_ignored   | "Ha Lb Hc"              | "__ Ha Lb"              | "--ignore=T1-C1"
  backward_in_range | "Ha_ Lb_"               | "_bL _aH"               | "--empty=0:13"
  last_row_in_range | "Ha Hb"                 | "Ha __"                 | "--empty=0:13"
  ignored_in_range  | "Ha Lb Hc"              | "__ Ha Lb"              | "--empty=0:13 --ignore=T1-C1"
}

// Gives each such folder its leftover. Returns the number that each of them reads, if any.
fn leave(loaded: Str, leftovers: [Leftover]) -> Map<Text, Text?> {
  var numbers = Map<Text, Text?>()
  for index, (tray, well, sample) in lab.wells(loaded) {
    if sample is "H" | "L" { continue }
    leftover = leftovers[index]
    lab.set_reading("{tray}-{well}", leftover.reading)
    numbers["{tray}-{well}"] = if leftover is :number | :zero { leftover.reading } else { none }
  }

  numbers
}

// Returns the first column of a proposal's table of moves.
fn folders_in_table(output: Str) -> List<Text> {
  (_, some(rows)) = output.cut_text("new label\n") else panic("there's no table")
  rows.lines().filter(row => row.starts_with("T") and row[2] == '-').map(row => "{row.cut(' ').0}")
}

// Returns what the line that begins like this lists. One that lists nothing mustn't be printed.
fn listed_after(beginning: Str, output: Str) -> List<Text> {
  line = output.lines().first_where(line => line.starts_with(beginning)) else return []
  line.trim_prefix(beginning).split_text(", ").map(item => "{item}")
}

test "a check names the trays that its plan leaves out" with scenarios {
  t1 = "T1,A1,Pt-ref,85,95\nT1,A2,Ni-01,,\nT1,B1,Pd-ref,45,55\nT1,B2,Ni-02,,"
  t2 = "T2,A1,Co-01,,\nT2,A2,Pd-ref,45,55\nT2,B1,Co-02,,\nT2,B2,Pt-ref,85,95"
  with_readings("{t1}\n{t2}", "30 50  40 90    90 10  50 20", () => {
    write_file("plan.csv", "tray,well,sample,low,high\n{t1}\n")
    write_file("run/T10-A01/reading.txt", "7\n")
    write_file("run/T3-notes/todo.txt", "order more silica\n")
    write_file("run/T4-A1", "a plain file\n")
    expected = """
      fit  miss  unread  explanation
        2     0       0  tray T1 went in backward
        0     1       1  row A of tray T1 was skipped
        0     1       1  row B of tray T1 was skipped
        0     2       0  loaded as planned
      Trays not in the plan, so not tried in any swap: T10, T2

      Proposed correction: tray T1 went in backward.
        T1-A1 Pt-ref expects 85 to 95: T1-B2 read 90
        T1-B1 Pd-ref expects 45 to 55: T1-A2 read 50

      folder  label   new name  new label
      T1-A1   Pt-ref  T1-B2     Ni-02
      T1-B2   Ni-02   T1-A1     Pt-ref
      T1-A2   Ni-01   T1-B1     Pd-ref
      T1-B1   Pd-ref  T1-A2     Ni-01

      To approve it, run: plate apply plan.csv run d9ca058e8bf0

      """
    expect run_check() == CommandResult { exit_code: 1, stdout: expected }
  })
}

test "unplanned trays are named after the folders that were labeled as empty" with scenarios {
  with_run("H L c", "_ H L", () => {
    expect run_command(printed_approval()).exit_code == 0
    write_file("run/T2-A1/reading.txt", "1")
    expect run_check().stdout.contains("has a sample: T1-C1\n{not_in_the_plan}T2\n\n")
  })
}

test "whatever else is in the run, a check names just the unplanned trays and changes no answer" (
  extras: [(Extra, ExtraKind); 8],
) with scenarios {
  // The run is sound, is proposed a correction, or is undecided.
  with_run("Ha Lb", each("Ha Lb", "bL aH", "ab LH"), () => {
    alone = run_check()
    var trays = Set<Text>()
    for (extra, kind) in extras {
      main_host().run_function(() => {
        run = io.Folder.open_to_edit("run")
        if run.exists(extra.path) { return }
        match kind {
          :folder => run.make_folders(extra.path)
          :file => run.save(extra.path, "")
          :link => file_details.make_symlink_below(run, extra.path, "T1-A2")
        }

        if kind is :folder and extra.tray is some(tray) { _ = trays.add(tray) }
      })
    }

    names = trays.keys().sorted_by(tray => copy tray.bytes).join(", ")
    line = if trays.is_empty() { "" } else { "{not_in_the_plan}{names}\n" }
    (scores, some(rest)) = alone.stdout.cut_text("\n\n") else panic("there's no blank line")
    expect run_check() == CommandResult { ..alone, stdout: "{scores}\n{line}\n{rest}" }
  })
}

test "a proposal shows what the folders that it would label as empty read" with scenarios {
  readings = "90.3 22.7  12.4 35.4  48.9 61.2    17.5 88.6  41.8 0.9  0 0"
  with_readings("{example_t1}\n{example_t2}", readings, () => {
    expected = """
      fit  miss  unread  explanation
        4     0       0  row B of tray T1 was skipped
        3     1       0  loaded as planned
        3     1       0  row A of tray T1 was skipped
        3     1       0  row C of tray T1 was skipped
        2     2       0  tray T1 went in backward
      The controls rule out 4 more, which --all lists.

      Proposed correction: row B of tray T1 was skipped.
        T1-A1 Pt-ref expects 85 to 95: T1-A1 read 90.3
        T1-B1 Pd-ref expects 45 to 55: T1-C1 read 48.9
        T1-C1 is ignored
        T2-A2 Pt-ref expects 85 to 95: T2-A2 read 88.6
        T2-B2 silica expects 0.5 to 2: T2-B2 read 0.9

      folder  label   new name  new label
      T1-B1   Pd-ref  T1-C1     (empty)
      T1-C1   silica  T1-B1     Pd-ref
      T1-B2   Ni-03   T1-C2     (empty)
      T1-C2   Ni-04   T1-B2     Ni-03
      silica, planned for T1-C1, was never loaded.
      Ni-04, planned for T1-C2, was never loaded.
      To be labeled as empty, whatever they read: T1-B1 (12.4), T1-B2 (35.4)

      To approve it, run: plate apply --ignore=T1-C1 plan.csv run 6f646b8cce89

      """
    expect run_command("check plan.csv run --ignore=T1-C1")
      == CommandResult { exit_code: 1, stdout: expected }
  })
}

test "a proposal shows what the wells that were planned empty read, ahead of the unmeasured ones"
    with scenarios {
  plan_lines = """
    T1,A1,Pt-ref,85,95
    T1,A2,,,
    T1,A3,Ni-01,,
    T1,B1,Pd-ref,45,55
    T1,B2,Ni-02,,
    T1,B3,,,
    T2,A1,Co-01,,
    T2,A2,Pt-ref,85,95
    T2,A3,Co-02,,
    T2,B1,Co-03,,
    T2,B2,Pd-ref,45,55
    T2,B3,Co-04,,
    """
  with_readings(plan_lines, "-0.1 OVER 50  30 ? 90    ? 88 41  17 52 33", () => {
    expected = """
      fit  miss  unread  explanation
        4     0       0  tray T1 went in backward
        2     1       1  row A of tray T1 was skipped
        2     1       1  row B of tray T1 was skipped
        0     1       3  trays T1 and T2 were swapped
        2     2       0  loaded as planned
      The controls rule out 3 more, which --all lists.

      Proposed correction: tray T1 went in backward.
        T1-A1 Pt-ref expects 85 to 95: T1-B3 read 90
        T1-B1 Pd-ref expects 45 to 55: T1-A3 read 50
        T2-A2 Pt-ref expects 85 to 95: T2-A2 read 88
        T2-B2 Pd-ref expects 45 to 55: T2-B2 read 52

      folder  label    new name  new label
      T1-A1   Pt-ref   T1-B3     (empty)
      T1-B3   (empty)  T1-A1     Pt-ref
      T1-A2   (empty)  T1-B2     Ni-02
      T1-B2   Ni-02    T1-A2     (empty)
      T1-A3   Ni-01    T1-B1     Pd-ref
      T1-B1   Pd-ref   T1-A3     Ni-01
      To be labeled as empty, whatever they read: T1-A1 (-0.1), T1-B2 (no reading)
      No reading, so approve only if the instrument has finished: T1-A2, T1-B2

      To approve it, run: plate apply plan.csv run bf01a62320aa

      """
    expect run_check() == CommandResult { exit_code: 1, stdout: expected }
  })
}

test "with --empty, a proposal shows the reading that an ignored well's evidence leaves out"
    with scenarios {
  with_row_b_skipped(() => {
    expect run_command("check --ignore=T1-C1 {with_empty}").stdout.contains(
      "was never loaded.\nTo be labeled as empty, whatever they read: T1-B1 (0)\n\nTo approve it"
    )
  })
}

test "with --empty, just the folders that take an ignored well's name are listed as to be blanked"
    with scenarios {
  plan_lines = """
    T1,A1,Pt-ref,85,95
    T1,A2,Ni-01,,
    T1,A3,Ni-02,,
    T1,B1,Pd-ref,45,55
    T1,B2,silica,0.5,2
    T1,B3,,,
    """
  with_readings(plan_lines, "90.3 22.7 35.4  0.1 -0.1 0", () => {
    expected = """
      fit  miss  unread  explanation
        3     0       0  row B of tray T1 was skipped
        2     1       0  loaded as planned
        0     3       0  tray T1 went in backward
        0     3       0  row A of tray T1 was skipped

      Proposed correction: row B of tray T1 was skipped.
        T1-A1 Pt-ref expects 85 to 95: T1-A1 read 90.3
        T1-B1 (empty, as Pd-ref was never loaded) expects -0.2 to 0.2: T1-B1 read 0.1
        T1-B2 is ignored
        T1-B3 (empty) expects -0.2 to 0.2: T1-B3 read 0

      folder  label   new name  new label
      T1-B1   Pd-ref  T1-B1     (empty)
      T1-B2   silica  T1-B2     (empty)
      Pd-ref, planned for T1-B1, was never loaded.
      silica, planned for T1-B2, was never loaded.
      To be labeled as empty, whatever they read: T1-B2 (-0.1)

      To approve it, run: plate apply --empty=-0.2:0.2 --ignore=T1-B2 plan.csv run 760b4571103c

      """
    expect run_command("check plan.csv run --empty=-0.2:0.2 --ignore=T1-B2")
      == CommandResult { exit_code: 1, stdout: expected }
    expect run_command("apply --empty=-0.2:0.2 --ignore=T1-B2 plan.csv run 760b4571103c")
      == row_b_done
  })
}

test "whatever the mistake and the options, a proposal shows what each folder that it blanks read" (
  leftovers: [Leftover; 12],
) with scenarios {
  set_time_limit(300s)
  blanking = each(Blanking.all)
  operands = "{blanking.options} plan.csv run"
  with_run(blanking.planned, blanking.loaded, () => {
    numbers = leave(blanking.loaded, leftovers)
    result = run_command("check {operands}")
    shown = listed_after("To be labeled as empty, whatever they read: ", result.stdout)
    if result.exit_code != 1 {
      expect result.exit_code == 3 and shown.is_empty()
      expect numbers.any((_, number) => number is none)
      return
    }

    expect run_command(printed_approval(operands)).exit_code == 0
    files = lab.files()
    var expected = List<Text>()
    for folder in folders_in_table(result.stdout) {
      now = files.keys().filter_map(path => path.strip_suffix("/{folder}.label.before-1"))[0]
      if files["{now}/{now}.label"] != "\n" { continue }

      // With --empty, the evidence may show it instead.
      number = numbers[folder] else "no reading"
      if operands.contains("--empty") and result.stdout.contains(": {folder} read {number}\n") {
        continue
      }

      expected.push("{folder} ({number})")
    }

    expect shown == expected
  })
}

test "a proposal names a folder that would move before it has a reading" with scenarios {
  plan_lines = """
    T1,A1,Pt-ref,85,95
    T1,A2,Ni-01,,
    T1,A3,Ni-02,,
    T1,B1,Pd-ref,45,55
    T1,B2,Ni-03,,
    T1,B3,Ni-04,,
    """
  with_readings(plan_lines, "10 20 50  30 ? 90", () => {
    expected = """
      fit  miss  unread  explanation
        2     0       0  tray T1 went in backward
        0     1       1  row A of tray T1 was skipped
        0     1       1  row B of tray T1 was skipped
        0     2       0  loaded as planned

      Proposed correction: tray T1 went in backward.
        T1-A1 Pt-ref expects 85 to 95: T1-B3 read 90
        T1-B1 Pd-ref expects 45 to 55: T1-A3 read 50

      folder  label   new name  new label
      T1-A1   Pt-ref  T1-B3     Ni-04
      T1-B3   Ni-04   T1-A1     Pt-ref
      T1-A2   Ni-01   T1-B2     Ni-03
      T1-B2   Ni-03   T1-A2     Ni-01
      T1-A3   Ni-02   T1-B1     Pd-ref
      T1-B1   Pd-ref  T1-A3     Ni-02
      No reading, so approve only if the instrument has finished: T1-B2

      To approve it, run: plate apply plan.csv run dc3c99b4c141

      """
    expect run_check() == CommandResult { exit_code: 1, stdout: expected }
  })
}

test "whatever is still unmeasured, a proposal names just the folders that would move without it" (
  mishap: Mishap,
  leftovers: [Leftover; 12],
) with scenarios {
  with_run(mishap.planned, mishap.loaded, () => {
    numbers = leave(mishap.loaded, leftovers)
    result = run_check()
    named =
      listed_after("No reading, so approve only if the instrument has finished: ", result.stdout)
    if result.exit_code != 1 {
      expect result.exit_code == 3 and named.is_empty()
      return
    }

    // What counts is which folders an approval really touches.
    expect run_command(printed_approval()).exit_code == 0
    touched = lab.files().filter_map((path, _) => {
      "{try (try path.cut('/').1).strip_suffix(".label.before-1")}"
    })

    in_table = folders_in_table(result.stdout)
    expect in_table.sorted() == touched.sorted()
    expect named == in_table.filter(folder => numbers.has(folder) and numbers[folder] is none)
  })
}
