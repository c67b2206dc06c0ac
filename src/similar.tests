import random

// Ranks every free pair, and takes them in order.
fn plain_pairs(
  old_texts: [List<Word>],
  new_texts: [List<Word>],
  matching: Matching,
  threshold: Threshold,
) -> List<(Size, Size)> {
  (old_places, new_places) = places.among(matching)
  var ranked = List<(Int, Drift, Size, Size)>()
  for j, new_text in new_texts {
    for i, old_text in old_texts {
      is_free = matching.new_of[i] is none and matching.old_of[j] is none
      score = similarity(old_text, new_text)
      if is_free and score >= threshold {
        ranked.push((-score, drift(old_places[i], new_places[j]), i, j))
      }
    }
  }

  var pairs = List<(Size, Size)>()
  for (_, _, i, j) in ranked.sorted() {
    if pairs.all(pair => pair.0 != i and pair.1 != j) { pairs.push((i, j)) }
  }

  pairs.sorted()
}

// With so few words, there are many ties and long chains.
fn random_version(edit rng: random.Rng) -> List<List<Word>> {
  var texts = List<List<Word>>()
  for _ in 0..rng.between(1, 20) {
    texts.push(List.filled_by(rng.between(1, 8), _ => Word(rng.below(4))))
  }

  texts
}

test "the chain finds the same pairs as ranking them all" (seed: u64, threshold: Threshold) {
  var rng = random.new(seed)
  old_texts = random_version(edit rng)
  new_texts = random_version(edit rng)
  var matching = Matching.new(old_texts.size, new_texts.size)
  matching.pair(rng.below(old_texts.size), rng.below(new_texts.size))
  expect find_pairs(old_texts, new_texts, matching, matching, threshold).sorted()
    == plain_pairs(old_texts, new_texts, matching, threshold)
}

test "a pair is clear only if neither passage has a rival or a copy" {
  old_texts: List<List<Word>> = [[1, 1, 2], [3, 3, 2], [3, 3, 4], [5, 5, 2]]
  new_texts: List<List<Word>> = [[3, 3, 9], [5, 5, 9], [5, 5, 2], [1, 1, 9]]
  expect find_clear_edits(old_texts, new_texts, Matching.new(4, 4), 50) == [(0, 3)]
  expect find_clear_edits(new_texts, old_texts, Matching.new(4, 4), 50) == [(3, 0)]
}
