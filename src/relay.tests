test "delays add up along a chain, in whatever order it's listed" {
  expect total_days([1, 20, 300, 4000], [2, none, 1, 1]) == [321, 20, 320, 4020]
  expect total_days([], []).is_empty()
}

test "a circle is refused" {
  expect total_days([1], [0]) fails Circular { at: 0 }
  expect total_days([1, 1, 1], [none, 2, 1]) fails Circular { at: 1 }
}
