// Trays are drawn as in "H. .. / L. ..", with a word for each row. In a plan, H and L are controls
// that read 9 and 1, 0 is an empty well that has to read 0, _ is any other empty well, and a dot is
// a sample. In readings, each digit is one, and ? is a well with none.
fn cells(picture: Str) -> List<(Well, u8)> {
  var found = List<(Well, u8)>()
  for tray, rows in picture.split('/').list() {
    for row, word in rows.words().list() {
      for column, cell in word.bytes { found.push((Well { tray, row, column }, cell)) }
    }
  }

  found
}

fn verdict(planned: Str, measured: Str, empty: Range? = none, ignored: [Text] = []) -> Verdict {
  diagnosed(planned, measured, empty, ignored).verdict
}

fn diagnosed(planned: Str, measured: Str, empty: Range?, ignored: [Text] = []) -> Diagnosis {
  var text = "tray,well,sample,low,high\n"
  for (well, cell) in cells(planned) {
    rest = match cell {
      'H' => "high,8,9"
      'L' => "low,1,2"
      '0' => ",0,0"
      '_' => ",,"
      else => "sample,,"
    }

    text.add("T{well.tray},{trays.row_letters(well.row)}{well.column + 1},{rest}\n")
  }

  var readings = Readings()
  for (well, cell) in cells(measured) {
    if cell.to_digit(10) is some(digit) { readings[well] = F64(digit) }
  }

  plan = plans.parse(text, empty, ignored)
  diagnose(plan, readings, plan.mistakes_to_try())
}

test "each kind of mistake is found" {
  expect verdict("H. L. __", "95 15 00") == :as_planned
  expect verdict("H. L. __", "00 51 59") == :correct(:backward(0))
  expect verdict("H. L. __", "00 95 15") == :correct(:skipped_row(0, 0))
  expect verdict("H. L. __", "95 00 15") == :correct(:skipped_row(0, 1))
  expect verdict("H. .. / L. ..", "15 55 / 95 55") == :correct(:swapped(0, 1))
}

test "a range includes its ends and no more" {
  expect verdict("H. ..", "55 5{each(8, 9)}") == :correct(:backward(0))
  expect verdict("H. ..", "55 57") == :undecided
}

test "nothing is proposed when two mistakes fit" {
  // With no control in row B, skipping it looks like skipping row C.
  expect verdict("H. .. L. __", "95 00 55 15") == :undecided
}

test "nothing is proposed for two mistakes at once" {
  expect verdict("H. .. / L. ..", "55 59 / 55 51") == :undecided
}

test "a tray that reads the same both ways is neither corrected nor called sound" {
  expect verdict("H. .H", "95 59") == :undecided
}

test "a run isn't called sound if its last row may never have been loaded" {
  expect verdict("HH HL HH / H_ __ ._", "99 91 99 / 90 00 00") == :undecided
}

test "a missing reading neither confirms a mistake nor rules one out" {
  expect verdict("H. ..", "55 5?") == :undecided
  expect verdict("H. ..", "?5 59") == :undecided
  expect verdict("H. ..", "5? 59") == :correct(:backward(0))
}

test "a control that was pushed off the tray doesn't fit, but an empty well may" {
  expect verdict("H. L.", "15 95") == :undecided
  expect verdict("H. 0.", "00 95") == :correct(:skipped_row(0, 0))
}

test "a control that was pushed off doesn't rule out a row that isn't shown to be loaded" {
  expect verdict(".. HL", "19 55") == :undecided
  expect verdict("H. HL", "19 59") == :correct(:backward(0))  // Other controls still can.
}

test "a row is shown to be loaded only by its own controls that have a sample" {
  expect verdict("H. H. H.", "95 95 95") == :as_planned
  expect verdict("H. .. H.", "95 55 95") == :undecided
  expect verdict("H. .0 H.", "95 50 90") == :undecided
  expect verdict("H. .. H. / L. L. L.", "95 55 95 / 15 15 15") == :undecided
}

const only_zero = Range { low: 0.0, high: 0.0 }

test "once empty wells have a range, a full tray's skipped row is found" {
  expect verdict("H. L. H.", "00 95 15", only_zero) == :correct(:skipped_row(0, 0))
  expect verdict("H. L. H.", "95 00 15", only_zero) == :correct(:skipped_row(0, 1))
  expect verdict("H. L. H.", "95 15 00", only_zero) == :correct(:skipped_row(0, 2))
}

test "controls in just the corners can show a tray to be sound, once empty wells have a range" {
  expect verdict("H. .. .L", "95 55 51") == :undecided
  expect verdict("H. .. .L", "95 55 51", only_zero) == :as_planned
}

test "a row that looks empty doesn't rule out the plan, since samples may read anything" {
  expect verdict("H. L. ..", "95 15 00", only_zero) == :undecided
}

test "an empty well with no reading neither confirms a skipped row nor rules it out" {
  expect verdict("H. L. H.", "95 15 0?", only_zero) == :undecided
  expect verdict("H. L. ..", "95 15 ??", only_zero) == :undecided
}

test "an empty well keeps its own range, even in a skipped row" {
  wide = Range { low: 0.0, high: 3.0 }
  expect verdict("H. L. H_", "33 95 15", wide) == :correct(:skipped_row(0, 0))
  expect verdict("H. L. H0", "30 95 15", wide) == :correct(:skipped_row(0, 0))
  expect verdict("H. L. H0", "33 95 15", wide) == :undecided
}

test "a control that's ignored decides nothing, whatever it reads" {
  empty = each(none, some(only_zero))
  bad = each("9", "5", "0", "?")
  expect verdict("HL HL HL", "{bad}1 91 91", empty, ["T0-A1"]) == :as_planned
  expect verdict("HL HL HL", "19 19 1{bad}", empty, ["T0-A1"]) == :correct(:backward(0))
}

test "a control that's ignored neither shows its row to be loaded, nor keeps it from being shown" {
  expect verdict("H. H. H.", "95 95 95", ignored: ["T0-B1"]) == :undecided
  expect verdict("H. HH H.", "95 59 95", ignored: ["T0-B1"]) == :as_planned
}

test "a control that's ignored isn't missed when there's no room for it" {
  expect verdict("H. L. H.", "00 95 15") == :undecided
  expect verdict("H. L. H.", "00 95 15", ignored: ["T0-C1"]) == :correct(:skipped_row(0, 0))
}

test "an empty well that's ignored doesn't fall back on the range for empty wells" {
  expect verdict("H0 L. H.", "95 15 95", only_zero, ["T0-A2"]) == :as_planned
}

fn withheld(mistake: Mistake, row: Size, column: Size, range: Range) -> Verdict {
  :withheld(mistake, FalseBlank { measured: Well { tray: 0, row, column }, range })
}

test "ignoring a control that was never loaded doesn't get a folder wrongly labeled as empty" {
  bad = each("9", "?")
  expect verdict("H. L. HL", "00 95 15", only_zero, ["T0-C1"]) == :correct(:skipped_row(0, 0))
  expect verdict("H. L. HL", "{bad}0 95 15", only_zero, ["T0-C1"])
    == withheld(:skipped_row(0, 0), 0, 0, only_zero)
  expect verdict("H. L. HL", "95 15 {bad}0", only_zero, ["T0-C1"])
    == withheld(:skipped_row(0, 2), 2, 0, only_zero)
}

test "an ignored empty well's folder has to read within that well's own range, if it moves" {
  wide = Range { low: 0.0, high: 3.0 }
  expect verdict("H0 L.", "51 09", wide, ["T0-A2"]) == :correct(:backward(0))
  expect verdict("H0 L.", "51 39", wide, ["T0-A2"]) == withheld(:backward(0), 1, 0, only_zero)
  expect verdict("H0 L.", "51 39", none, ["T0-A2"]) == :correct(:backward(0))

  // These folders are left alone.
  expect verdict("H0 L. H.", "95 00 15", wide, ["T0-A2"]) == :correct(:skipped_row(0, 1))
  expect verdict("H. L. H0", "95 15 05", wide, ["T0-C2"]) == :correct(:skipped_row(0, 2))
}

// What's planned for a well, and what it reads wherever it's put. Samples may read like controls.
table Filling   | planned: Str | reading: Str {
  high          | "H"          | "9"
  low           | "L"          | "1"
  empty_control | "0"          | "0"
  empty         | "_"          | "0"
  good_sample   | "."          | "9"
  poor_sample   | "."          | "1"
  dead_sample   | "."          | "0"
  other_sample  | "."          | "5"
}

fn draw(rows: [[Filling; 2]], cell: fn(Filling) -> Text) -> Text {
  words = rows.map(row => cell(row[0]) + cell(row[1]))
  "{words[..3].join(" ")} / {words[3..].join(" ")}"
}

test "whatever the samples read, a skipped row passes as nothing else" (rows: [[Filling; 2]; 6]) {
  planned = draw(rows, filling => filling.planned)
  if not planned.bytes.any(cell => cell is 'H' | 'L' | '0') { return }  // Such a plan is refused.

  for index, skipped in rows {
    if skipped.all(filling => filling is :empty | :empty_control) { continue }
    (tray, row) = (index / 3, index % 3)
    var loaded = copy rows[..]
    _ = loaded.remove(tray * 3 + 2)
    loaded.insert(index, [:empty, :empty])
    found = verdict(planned, draw(loaded, filling => filling.reading))
    expect found is :undecided or found == :correct(:skipped_row(tray, row))
  }
}

// Returns the rows as this mistake would load them. What had no room becomes an empty well.
fn load(rows: [[Filling; 2]], mistake: Mistake) -> List<[Filling; 2]> {
  var loaded = copy rows
  match mistake {
    :as_planned => {}
    :backward(tray) => for row in 0..3 {
      opposite = rows[tray * 3 + 2 - row]
      loaded[tray * 3 + row] = [opposite[1], opposite[0]]
    }
    :skipped_row(tray, row) => {
      var lost = loaded.remove(tray * 3 + 2)
      for edit filling in lost {
        if filling is not :empty_control { filling = :empty }
      }

      loaded.insert(tray * 3 + row, lost)
    }
    :swapped(_, _) => loaded = rows[3..] + rows[..3]
  }

  loaded
}

// Finds where a mistake puts a well, by loading trays in which it's the only control.
fn place_of(planned: Well, mistake: Mistake) -> Well {
  var rows = List<[Filling; 2]>.filled(6, [:other_sample, :other_sample])
  rows[planned.tray * 3 + planned.row][planned.column] = :empty_control
  drawn = cells(draw(load(rows, mistake), filling => filling.planned))
  (drawn.first_where(((_, cell)) => cell == '0') else panic("it's never lost")).0
}

// A slow model of a score, for empty wells that read 0 to 1. It goes by what's in each well.
fn model_score(
  rows: [[Filling; 2]],
  measured: Str,
  mistake: Mistake,
  ignored: [Well] = [],
) -> Score {
  var score = Score { mistake, fits: 0, misses: 0, unread: 0 }
  loaded = load(rows, mistake)
  passed_over = ignored.map(well => place_of(well, mistake))
  for (well, cell) in cells(measured) {
    if passed_over.has(well) { continue }
    allowed = match loaded[well.tray * 3 + well.row][well.column] {
      :high => "89"
      :low => "12"
      :empty_control => "0"
      :empty => "01"
      else => continue
    }

    if cell == '?' {
      score.unread += 1
    } else if allowed.has(cell) {
      score.fits += 1
    } else {
      score.misses += 1
    }
  }

  score
}

test "with a range for empty wells, scores are the model's, and a verdict is what happened" (
  rows: [[Filling; 2]; 6],
  unread: u8,
) {
  planned = draw(rows, filling => filling.planned)
  if not planned.bytes.any(cell => cell is 'H' | 'L' | '0') { return }  // Such a plan is refused.

  empty = Range { low: 0.0, high: 1.0 }
  for real in diagnosed(planned, planned, empty).scores.map(score => score.mistake) {
    var drawn = draw(load(rows, real), filling => filling.reading).into_bytes()
    at = Int(unread) % 32
    if drawn.get(at) is some(cell) and cell.is_digit() { drawn[at] = '?' }
    measured = drawn.utf8_lossy()

    found = diagnosed(planned, measured, empty)
    for score in found.scores { expect score == model_score(rows, measured, score.mistake) }
    expect found.verdict is :undecided
      or found.verdict == if real is :as_planned { :as_planned } else { :correct(real) }
  }
}

// Picks some of a plan's controls, and never the first, as one has to be left.
fn pick_controls(planned: Str, picks: [Bool; 12]) -> List<Well> {
  controls = cells(planned).filter(((_, cell)) => cell is 'H' | 'L' | '0').map(((well, _)) => well)
  controls.filter(well => well != controls[0] and picks[well.tray * 6 + well.row * 2 + well.column])
}

fn folders(wells: [Well]) -> List<Text> {
  wells.map(well => "T{well.tray}-{trays.row_letters(well.row)}{well.column + 1}")
}

// Draws what the trays read after this mistake, if the bad wells all read `reading`.
fn measure(rows: [[Filling; 2]], real: Mistake, bad: [Well], reading: u8) -> Text {
  var drawn = draw(load(rows, real), filling => filling.reading).into_bytes()
  for well in bad { drawn[offset_of(place_of(well, real))] = reading }
  drawn.utf8_lossy()
}

fn offset_of(well: Well) -> Int { well.tray * 11 + well.row * 3 + well.column }

test "with no range for empty wells, ignoring a control is just like clearing its range" (
  rows: [[Filling; 2]; 6],
  picks: [Bool; 12],
  reading: u8,
) {
  planned = draw(rows, filling => filling.planned)
  if not planned.bytes.any(cell => cell is 'H' | 'L' | '0') { return }  // Such a plan is refused.

  ignored = pick_controls(planned, picks)
  var cleared = copy planned.bytes
  for at in ignored.map(well => offset_of(well)) {
    cleared[at] = if cleared[at] == '0' { '_' } else { '.' }
  }

  for real in diagnosed(planned, planned, none).scores.map(score => score.mistake) {
    measured = measure(rows, real, ignored, "0159?"[reading % 5])
    expect diagnosed(planned, measured, none, folders(ignored))
      == diagnosed(cleared.utf8_lossy(), measured, none)
  }
}

test "with a range for empty wells and bad controls ignored, scores and verdicts are the model's" (
  rows: [[Filling; 2]; 6],
  picks: [Bool; 12],
  reading: u8,
) {
  planned = draw(rows, filling => filling.planned)
  if not planned.bytes.any(cell => cell is 'H' | 'L' | '0') { return }  // Such a plan is refused.

  ignored = pick_controls(planned, picks)
  empty = Range { low: 0.0, high: 1.0 }
  for real in diagnosed(planned, planned, empty).scores.map(score => score.mistake) {
    measured = measure(rows, real, ignored, "0159?"[reading % 5])
    found = diagnosed(planned, measured, empty, folders(ignored))
    for score in found.scores {
      expect score == model_score(rows, measured, score.mistake, ignored)
    }

    is_unsafe = ignored.any(well => is_wrongly_blanked(rows, measured, real, well))
    match found.verdict {
      :as_planned => expect real is :as_planned
      :correct(mistake) => expect mistake == real and not is_unsafe
      :withheld(mistake, _) => expect mistake == real and is_unsafe
      :undecided => {}
    }
  }
}

// Whether undoing the mistake would move or blank this well's folder, though it doesn't read as
// the empty well that it's taken for.
fn is_wrongly_blanked(rows: [[Filling; 2]], measured: Str, mistake: Mistake, well: Well) -> Bool {
  place = place_of(well, mistake)
  reading = measured[offset_of(place)]
  match load(rows, mistake)[place.tray * 3 + place.row][place.column] {
    :empty_control => place != well and reading != '0'
    :empty => reading is not '0' | '1'
    else => false
  }
}
