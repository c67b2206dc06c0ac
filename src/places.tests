// The old version is "A . . B . C", and the new one is "A . . . B C .".
fn drift_between(i: Size, j: Size) -> (Int, Int) {
  var matching = Matching.new(6, 7)
  matching.pair(0, 0)
  matching.pair(3, 4)
  matching.pair(5, 5)
  found = drift(of_old(matching)[i], of_new(matching)[j])
  (found.unshared_landmarks, found.offset)
}

test "between the same landmarks, a place is measured from whichever fits better" {
  expect drift_between(1, 1) == (0, 0)
  expect drift_between(2, 3) == (0, 0)
  expect drift_between(1, 3) == (0, 1)
}

test "places that share no landmark are as far apart as the landmarks between them" {
  expect drift_between(4, 6) == (2, 1)
  expect drift_between(2, 6) == (2, 2)
}
