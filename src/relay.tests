test "delays add up along a chain, in whatever order it's listed" {
  expect total_days([1, 20, 300, 4000], [2, none, 1, 1]) == [321, 20, 320, 4020]
  expect total_days([], []).is_empty()
}

type Language = Int where 0 <= it < 5

test "a chain is refused only if it never reaches the original" (links: [Language?; 5]) {
  sources = links.map(link => link.map(from => Size(from)))
  lost = [0, 1, 2, 3, 4].filter(at => {
    var language = Size.of(at)
    for _ in 0..5 {
      if language is some(from) { language = sources[from] }
    }

    language is not none
  })

  if lost.first() is some(first) {
    expect total_days([0; 5], sources) fails Circular { at } and at == first
  } else {
    expect total_days([0; 5], sources) succeeds
  }
}

test "a circle is refused" {
  expect total_days([1], [0]) fails Circular { at: 0 }
  expect total_days([1, 1, 1], [none, 2, 1]) fails Circular { at: 1 }
}
