test "an insertion, a removal and a replacement each count once" {
  expect edit_distance([1, 2, 3], [1, 2, 9, 3]) == 1
  expect edit_distance([1, 2, 3], [2, 3]) == 1
  expect edit_distance([1, 2, 3], [1, 9, 3]) == 1
  expect edit_distance([1, 2], [2, 1]) == 2
  expect edit_distance([], [1, 2]) == 2
}

test "similarity is a share of the longer passage, rounded down" {
  expect similarity([1, 2, 3], [1, 9, 3]) == 66
  expect similarity([1, 2], [1, 2, 3, 4]) == 50
  expect similarity([1, 2, 3, 4], [1, 2]) == 50
  expect similarity([], [1]) == 0
  expect similarity([], []) == 100
}

test "one changed word in a thousand is still an edit" {
  long: List<Word> = List.filled_by(1000, i => i)
  expect similarity(long, long[1..]) == 99
}
