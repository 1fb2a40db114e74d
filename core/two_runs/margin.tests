test "the conclusion is exact where a float can't tell the gain from the margin" {
  half = each(250_000_000_001, (1 << 61) + 1)
  (gain, squares) = (2 * half, i128(half) * half)
  expect margin_for(squares - 1) == margin_for(squares)
  expect conclusion_for(gain, squares - 1) == :better
  expect conclusion_for(-gain, squares - 1) == :worse
  expect conclusion_for(gain, squares) == :unclear and conclusion_for(-gain, squares) == :unclear
}
