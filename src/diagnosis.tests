// Trays are drawn as in "H. .. / L. ..", with a word for each row. In a plan, H and L are controls
// that read 9 and 1, 0 is an empty well that has to read 0, _ is any other empty well, and a dot is
// a sample. In readings, each digit is one, and ? is a well with none.
fn cells(picture: Str) -> List<(Well, u8)> {
  var found = List<(Well, u8)>()
  for tray, rows in picture.split('/').list() {
    for row, word in rows.words().list() {
      for column, cell in word.bytes { found.push((Well { tray, row, column }, cell)) }
    }
  }

  found
}

fn verdict(planned: Str, measured: Str) -> Verdict {
  var text = "tray,well,sample,low,high\n"
  for (well, cell) in cells(planned) {
    rest = match cell {
      'H' => "high,8,9"
      'L' => "low,1,2"
      '0' => ",0,0"
      '_' => ",,"
      else => "sample,,"
    }

    text.add("T{well.tray},{trays.row_letters(well.row)}{well.column + 1},{rest}\n")
  }

  var readings = Readings()
  for (well, cell) in cells(measured) {
    if cell.to_digit(10) is some(digit) { readings[well] = F64(digit) }
  }

  plan = plans.parse(text)
  diagnose(plan, readings, plan.mistakes_to_try()).verdict
}

test "each kind of mistake is found" {
  expect verdict("H. L. __", "95 15 00") == :as_planned
  expect verdict("H. L. __", "00 51 59") == :correct(:backward(0))
  expect verdict("H. L. __", "00 95 15") == :correct(:skipped_row(0, 0))
  expect verdict("H. L. __", "95 00 15") == :correct(:skipped_row(0, 1))
  expect verdict("H. .. / L. ..", "15 55 / 95 55") == :correct(:swapped(0, 1))
}

test "a range includes its ends and no more" {
  expect verdict("H. ..", "55 5{each(8, 9)}") == :correct(:backward(0))
  expect verdict("H. ..", "55 57") == :undecided
}

test "nothing is proposed when two mistakes fit" {
  // With no control in row B, skipping it looks like skipping row C.
  expect verdict("H. .. L. __", "95 00 55 15") == :undecided
}

test "nothing is proposed for two mistakes at once" {
  expect verdict("H. .. / L. ..", "55 59 / 55 51") == :undecided
}

test "a tray that reads the same both ways is neither corrected nor called sound" {
  expect verdict("H. .H", "95 59") == :undecided
}

test "a run isn't called sound if its last row may never have been loaded" {
  expect verdict("HH HL HH / H_ __ ._", "99 91 99 / 90 00 00") == :undecided
}

test "a missing reading neither confirms a mistake nor rules one out" {
  expect verdict("H. ..", "55 5?") == :undecided
  expect verdict("H. ..", "?5 59") == :undecided
  expect verdict("H. ..", "5? 59") == :correct(:backward(0))
}

test "a control that was pushed off the tray doesn't fit, but an empty well may" {
  expect verdict("H. L.", "15 95") == :undecided
  expect verdict("H. 0.", "00 95") == :correct(:skipped_row(0, 0))
}

test "a control that was pushed off doesn't rule out a row that isn't shown to be loaded" {
  expect verdict(".. HL", "19 55") == :undecided
  expect verdict("H. HL", "19 59") == :correct(:backward(0))  // Other controls still can.
}

test "a row is shown to be loaded only by its own controls that have a sample" {
  expect verdict("H. H. H.", "95 95 95") == :as_planned
  expect verdict("H. .. H.", "95 55 95") == :undecided
  expect verdict("H. .0 H.", "95 50 90") == :undecided
  expect verdict("H. .. H. / L. L. L.", "95 55 95 / 15 15 15") == :undecided
}

// What's planned for a well, and what it reads wherever it's put. Samples may read like controls.
table Filling   | planned: Str | reading: Str {
  high          | "H"          | "9"
  low           | "L"          | "1"
  empty_control | "0"          | "0"
  empty         | "_"          | "0"
  good_sample   | "."          | "9"
  poor_sample   | "."          | "1"
  dead_sample   | "."          | "0"
  other_sample  | "."          | "5"
}

fn draw(rows: [[Filling; 2]], cell: fn(Filling) -> Text) -> Text {
  words = rows.map(row => cell(row[0]) + cell(row[1]))
  "{words[..3].join(" ")} / {words[3..].join(" ")}"
}

test "whatever the samples read, a skipped row passes as nothing else" (rows: [[Filling; 2]; 6]) {
  planned = draw(rows, filling => filling.planned)
  if not planned.bytes.any(cell => cell is 'H' | 'L' | '0') { return }  // Such a plan is refused.

  for index, skipped in rows {
    if skipped.all(filling => filling is :empty | :empty_control) { continue }
    (tray, row) = (index / 3, index % 3)
    var loaded = copy rows[..]
    _ = loaded.remove(tray * 3 + 2)
    loaded.insert(index, [:empty, :empty])
    found = verdict(planned, draw(loaded, filling => filling.reading))
    expect found is :undecided or found == :correct(:skipped_row(tray, row))
  }
}
