// The geometry of a run: some trays of one size, and the wells in them.

pub type Count = Size where it >= 1

pub data Shape { trays: Count, rows: Count, columns: Count }

// Each part counts from 0, so A1 of the first tray is all zeros.
pub data Well { tray: Size, row: Size, column: Size }

pub fn Shape.has(self, well: Well) -> Bool {
  well.tray < @trays and well.row < @rows and well.column < @columns
}

// Returns every well, tray by tray and row by row.
pub fn Shape.wells(self) -> List<Well> {
  claim every well in result { @has(well) }
  claim every well: Well {
    if @has(well) { result.has(well) }
  }

  var wells = List<Well>()
  for tray in 0..@trays {
    for row in 0..@rows {
      for column in 0..@columns { wells.push(Well { tray, row, column }) }
    }
  }

  wells
}

// Rows are lettered A to Z, and then AA, AB and so on.
pub fn row_letters(row: Size) -> Text {
  letter = Char(u8('A') + u8(row % 26))
  if row < 26 { "{letter}" } else { "{row_letters(row / 26 - 1)}{letter}" }
}

// Reads a well's name within its tray, such as B7 or B07.
pub fn parse_well(tray: Size, name: Str) -> Well? {
  claim if result is some(well) { well.tray == tray and not name.has('-') }

  letter_count = try name.bytes.find_where(byte => byte is not 'A'..='Z')
  var row_number: Size = 0
  for letter in name.bytes[..letter_count] {
    row_number = try Size.of(row_number * 26 + Int(letter) - Int(u8('A')) + 1)
  }

  column_number = try Count.of(try name.bytes[letter_count..].parse_digits(10))
  Well { tray, row: try Size.of(row_number - 1), column: column_number - 1 }
}

expect [0, 25, 26, 31].map(row => row_letters(row)) == ["A", "Z", "AA", "AF"]
expect parse_well(2, "B07") == Well { tray: 2, row: 1, column: 6 }
expect parse_well(0, each("", "A", "7", "A0", "a1", "A-1", "A+1", "A1x", "Aé")) is none
expect parse_well(0, each("A99999999999999999999", "ZZZZZZZZZZZZZZZZZZZZ1")) is none

test "a well's name reads back" (row: u16, column: u16) {
  expect parse_well(0, "{row_letters(row)}{Int(column) + 1}") == Well { tray: 0, row, column }
}
