// The old version is "A . . B . C", and the new one is "A . . . B C .".
fn drift_between(i: Size, j: Size) -> (Int, Int) {
  var matching = Matching.new(6, 7)
  matching.pair(0, 0)
  matching.pair(3, 4)
  matching.pair(5, 5)
  (old_places, new_places) = among(matching)
  found = drift(old_places[i], new_places[j])
  (found.unshared_landmarks, found.offset)
}

test "between the same landmarks, a place is measured from whichever fits better" {
  expect drift_between(1, 1) == (0, 0)
  expect drift_between(2, 3) == (0, 0)
  expect drift_between(1, 3) == (0, 1)
}

test "places that share no landmark are as far apart as the landmarks between them" {
  expect drift_between(4, 6) == (2, 1)
  expect drift_between(2, 6) == (2, 2)
}

test "a section is the same gap in both versions, even if it moved" {
  // The old version is "A . B C", and the new one is "C A . B".
  var matching = Matching.new(4, 4)
  matching.pair_all([(0, 1), (2, 3), (3, 0)])
  (old_places, new_places) = among(matching)
  (olds, news) = (gaps(old_places), gaps(new_places))
  expect olds[1] == news[2] and olds[0] == olds[1]
  expect news.map(gap => gap.unshared_landmarks(olds[1])) == [2, 0, 0, 2]
  expect news.map(gap => gap.landmarks_crossed(olds[1])) == [1, 0, 0, 1]
}
