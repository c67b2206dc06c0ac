fn moves_for(old_of: [Size?]) -> List<Bool> {
  var matching = Matching.new(8, old_of.size)
  for j, partner in old_of {
    if partner is some(i) { matching.pair(i, j) }
  }

  matching.moves()
}

test "insertions and deletions move nothing" {
  expect moves_for([none, 0, 3, none, 4]) == [false, false, false, false, false]
}

test "a passage that jumps over others is the only one that moved" {
  expect moves_for([3, 0, 1, 2]) == [true, false, false, false]
  expect moves_for([1, 2, 3, 0]) == [false, false, false, true]
}

type Position = Int where 0 <= it < 8

test "the fewest moves explain the new order" (positions: List<Position>) {
  order = Set.of(positions).keys()
  moves = moves_for(order.map(i => Size.of(i)))
  staying = those(order, j => not moves[j])
  expect staying.is_sorted()
  for subset in 0..(1 << order.size) {
    other = those(order, j => (subset >> j) % 2 == 1)
    expect other.size <= staying.size or not other.is_sorted()
  }
}

fn those(order: [Position], is_chosen: fn(Int) -> Bool) -> List<Position> {
  var chosen = List<Position>()
  for j, i in order {
    if is_chosen(j) { chosen.push(i) }
  }

  chosen
}
