fn shares(error: Int, positions: Int) -> List<Int> {
  adjustment = Adjustment { error, positions }
  List.filled_by(positions, index => adjustment.share_of(index + 1))
}

test "an error of exactly the tolerance is adjusted, and one more is flagged" {
  sign = each(1, -1)
  expect judge(10 * sign, 3, 10) == :adjusted(Adjustment { error: 10 * sign, positions: 3 })
  expect judge(11 * sign, 3, 10) == :flagged(11 * sign)
}

test "an error that doesn't divide evenly is still spread in whole millimeters" {
  expect shares(7, 3) == [-2, -3, -2] and shares(-7, 3) == [2, 3, 2]
  expect shares(2, 5) == [0, -1, 0, -1, 0]
  expect shares(9, 1) == [-9] and shares(0, 2) == [0, 0]
}

test "the shares cancel the error, and differ by a millimeter at most" (error: i16, extra: u8) {
  spread = shares(error, 1 + Int(extra))
  expect spread.sum() == -Int(error)
  expect spread.all(share => spread.all(other => share - other <= 1))
}
