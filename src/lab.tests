// Plays the team and the instrument, for the tests that run the whole program.
import server/scenarios { write_file }

// Trays are drawn as in "Ha Lb __ / cH de fg", with a word for each row and a letter for each
// sample. H and L are controls, and _ is an empty well. Returns each well's tray, name and sample.
pub fn wells(picture: Str) -> List<(Text, Text, Text)> {
  var found = List<(Text, Text, Text)>()
  for tray, rows in picture.split('/').list() {
    for row, word in rows.words().list() {
      for column, letter in word.bytes {
        sample = if letter == '_' { "" } else { "{Char(letter)}" }
        found.push(("T{tray + 1}", "{Char("ABCDEF"[row])}{column + 1}", sample))
      }
    }
  }

  found
}

table reading_of(sample: Str) -> Str {
  "H"  => "90.5"
  "L"  => "10"
  ""   => "0"
  else => "50"
}

table range_of(sample: Str) -> Str {
  "H"  => "85,95"
  "L"  => "5,15"
  else => ","
}

// Writes plan.csv and run/. The instrument labels by the plan, and measures what was loaded.
pub fn measure(planned: Str, loaded: Str) {
  var plan = "tray,well,sample,low,high\n"
  actual = wells(loaded)
  for index, (tray, well, sample) in wells(planned) {
    plan.add("{tray},{well},{sample},{range_of(sample)}\n")
    folder = "{tray}-{well}"
    write_file("run/{folder}/{folder}.label", "{sample}\n")
    write_file("run/{folder}/reading.txt", "{reading_of(actual[index].2)}\n")
    write_file("run/{folder}/raw/spectrum", "[{actual[index].2}] in {folder}")
  }

  write_file("plan.csv", plan)
}
