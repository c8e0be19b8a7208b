const shape = Shape { trays: 2, rows: 3, columns: 2 }

// Draws where a mistake puts the samples that were planned as "ab cd ef / gh ij kl".
fn picture(mistake: Mistake) -> Text {
  var samples = Map<Well, Char>()
  for index, planned in shape.wells() {
    sample = if mistake.pushes_off(shape, planned) { '.' } else { Char(u8('a') + u8(index)) }
    samples[mistake.measured_at(shape, planned)] = sample
  }

  var text = ""
  for well in shape.wells() {
    if well.column == 0 {
      text.add(if well.row == 0 { " / " } else { " " })
    }

    text.push_char(samples[well])
  }

  text.trim_prefix(" / ")
}

expect picture(:as_planned) == "ab cd ef / gh ij kl"
expect picture(:backward(0)) == "fe dc ba / gh ij kl"
expect picture(:skipped_row(0, 0)) == ".. ab cd / gh ij kl"
expect picture(:skipped_row(1, 1)) == "ab cd ef / gh .. ij"
expect picture(:skipped_row(1, 2)) == "ab cd ef / gh ij .."
expect picture(:swapped(0, 1)) == "gh ij kl / ab cd ef"

test "only a loaded row can be skipped" {
  loaded_rows: List<(Size, Size)> = [(0, 1), (0, 2), (1, 0)]
  expected: List<Mistake> = [
    :as_planned,
    :backward(0),
    :skipped_row(0, 1),
    :skipped_row(0, 2),
    :swapped(0, 1),
    :backward(1),
    :skipped_row(1, 0),
  ]
  expect plausible(shape, Set.of(loaded_rows)) == expected
}
