test "progress is recognized after every step" {
  size = each(2..=6)
  var spots: List<Size?> = List.filled_by(size + 1, spot => if spot < size { spot } else { none })
  for number in 0..=size {
    expect steps_done(size, spots) == number
    move = step(size, number)
    expect spots[move.to] is none
    spots.swap(move.from, move.to)
  }

  expect steps_done(size, spots) == size + 1
}

test "a folder that's missing, doubled or out of turn isn't taken for progress" {
  expect steps_done(3, [0, none, 2, none]) is none
  expect steps_done(3, [0, 1, 2, 0]) is none
  expect steps_done(3, [1, 0, 2, none]) is none
  expect steps_done(3, [0, none, 2, 1]) is none
}
