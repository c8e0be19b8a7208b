// Plays the team and the instrument, and looks at the files that the program leaves.
import file_details
import io
import server/scenarios { main_host, remove_file, write_file }

// Trays are drawn as in "Ha Lb __ / cH de fg", with a word for each row and a letter for each
// sample. H and L are controls, and _ is an empty well. Returns each well's tray, name and sample.
pub fn wells(picture: Str) -> List<(Text, Text, Text)> {
  var found = List<(Text, Text, Text)>()
  for tray, rows in picture.split('/').list() {
    for row, word in rows.words().list() {
      for column, letter in word.bytes {
        sample = if letter == '_' { "" } else { "{Char(letter)}" }
        found.push(("T{tray + 1}", "{Char("ABCDEF"[row])}{column + 1}", sample))
      }
    }
  }

  found
}

table reading_of(sample: Str) -> Str {
  "H"  => "90.5"
  "L"  => "10"
  ""   => "0"
  else => "50"
}

table range_of(sample: Str) -> Str {
  "H"  => "85,95"
  "L"  => "5,15"
  else => ","
}

// Writes plan.csv and run/. The instrument labels by the plan, and measures what was loaded.
pub fn measure(planned: Str, loaded: Str) {
  var plan = "tray,well,sample,low,high\n"
  actual = wells(loaded)
  for index, (tray, well, sample) in wells(planned) {
    plan.add("{tray},{well},{sample},{range_of(sample)}\n")
    folder = "{tray}-{well}"
    write_file("run/{folder}/{folder}.label", "{sample}\n")
    write_file("run/{folder}/reading.txt", "{reading_of(actual[index].2)}\n")
    write_file("run/{folder}/raw/spectrum", "[{actual[index].2}] in {folder}")
  }

  write_file("plan.csv", plan)
}

// Writes plan.csv with these lines, and run/ with a word of `readings` for each. ? is no reading.
pub fn record(plan_lines: Str, readings: Str) {
  write_file("plan.csv", "tray,well,sample,low,high\n{plan_lines}\n")
  words = readings.words().list()
  for index, line in plan_lines.lines() {
    [tray, well, sample, _, _] = line.split(',').list() else panic("not a line of a plan")
    folder = "{tray}-{well}"
    write_file("run/{folder}/{folder}.label", "{sample}\n")
    if words[index] != "?" { write_file("run/{folder}/reading.txt", "{words[index]}\n") }
  }
}

// Writes the file, or removes it if there are no contents.
pub fn set_file(path: Str, contents: Str?) {
  if contents is some(text) { write_file(path, text) } else { remove_file(path) }
}

pub fn set_reading(folder: Str, reading: Str?) { set_file("run/{folder}/reading.txt", reading) }

pub fn set_mode(path: Str, mode: Int) {
  main_host().run_function(() => {
    file_details.set_metadata(io.Folder.open_to_edit("."), path, mode: mode)
  })
}

pub fn rename(from: Path, to: Path) { main_host().run_function(() => io.rename(from, to)) }

// Returns the run's own path, and that of each file and folder in it.
pub fn paths_in_run() -> List<Text> {
  entries = main_host().run_function(() => io.walk("run", _ => true))
  ["run"] + entries.map(entry => "run/{entry.name}")
}

// Returns the contents of each file of the run, by its path.
pub fn files() -> Map<Text, Text> {
  main_host().edit_disk(disk => {
    var found = Map<Text, Text>()
    for path, contents in disk.files {
      if path.strip_prefix("run/") is some(rest) { found[rest] = contents.utf8_lossy() }
    }

    found
  })
}

// If fewer samples were loaded than planned, returns the last row's folders in the tray that's
// short.
fn lost_row(planned: Str, loaded: Str) -> List<Text> {
  if loaded.count("_") == planned.count("_") { return [] }
  (before, after) = (planned.split('/').list(), loaded.split('/').list())
  var short = 0
  while before[short] == after[short] { short += 1 }
  in_tray = wells(planned).filter(((tray, _, _)) => tray == "T{short + 1}")
  last_row = in_tray[in_tray.size - 1].1[0]
  in_tray.filter(((_, well, _)) => well[0] == last_row).map(((tray, well, _)) => "{tray}-{well}")
}

// Expects each folder to be named and labeled for what was loaded in it, and to hold all that the
// instrument wrote there. It goes by the spectra, which say where and what they were measured on.
pub fn expect_corrected(planned: Str, loaded: Str) {
  found = files()
  var unclaimed = Map.of(wells(loaded), ((tray, well, sample)) => ("{tray}-{well}", sample))
  labels = Map.of(wells(planned), ((tray, well, sample)) => ("{tray}-{well}", sample))
  lost = lost_row(planned, loaded)
  for folder, planned_sample in labels {
    (_, some(origin)) = found["{folder}/raw/spectrum"].cut_text(" in ") else panic("not a spectrum")
    sample = unclaimed.swap_remove(origin) else panic("{origin} is there twice")
    expect sample == if lost.has(folder) { "" } else { planned_sample }

    var expected = Map<Text, Text>()
    expected["{folder}/{folder}.label"] = "{sample}\n"
    expected["{folder}/reading.txt"] = "{reading_of(sample)}\n"
    expected["{folder}/raw/spectrum"] = "[{sample}] in {origin}"
    if origin != folder or sample != planned_sample {
      expected["{folder}/{origin}.label.before-1"] = "{labels[origin]}\n"
    }

    var inside = copy found
    inside.retain((path, _) => path.starts_with("{folder}/"))
    expect inside == expected
  }
}
