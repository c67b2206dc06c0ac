// Measures how alike two passages are, by word edit distance.
part proofs/distance

import ./words { Word, spells }

pub type Percent = Int where 0 <= it <= 100

// The textbook definition, for the first i words of a and the first j words of b.
spec fn levenshtein<T: Exact>(a: [T], b: [T], i: Int, j: Int) -> Int {
  require 0 <= i <= a.size, 0 <= j <= b.size
  decreases i + j
  claim max(i - j, j - i) <= result <= max(i, j)

  if i == 0 or j == 0 { return i + j }
  replaced = levenshtein(a, b, i - 1, j - 1) + if a[i - 1] == b[j - 1] { 0 } else { 1 }
  min(replaced, min(levenshtein(a, b, i - 1, j), levenshtein(a, b, i, j - 1)) + 1)
}

// 100% less the edit distance as a share of the longer passage, rounded down.
pub spec fn percent_alike<T: Exact>(a: [T], b: [T]) -> Int {
  opaque

  claim if a == b { result == 100 } by { zero_only_if_same(a, b, min(a.size, b.size)) }

  longer = max(a.size, b.size)
  if longer == 0 { 100 } else { (longer - levenshtein(a, b, a.size, b.size)) * 100 / longer }
}

// Returns the fewest words that have to be inserted, removed or replaced to turn a into b.
pub fn edit_distance(a: [Word], b: [Word]) -> Size {
  claim result == levenshtein(a, b, a.size, b.size)

  var row = List.filled_by(b.size + 1, j => j)
  for i, word in a {
    // The row has the distance from the first i words of a to each start of b.
    invariant every k in 0..=b.size { row[k] == levenshtein(a, b, i, k) }

    var diagonal = i, left = i + 1
    row[0] = left
    for j, other in b {
      invariant diagonal == levenshtein(a, b, i, j) and left == levenshtein(a, b, i + 1, j)

      // The new row overwrites the previous one from the left.
      invariant every k in 0..=b.size {
        row[k] == levenshtein(a, b, if k <= j { i + 1 } else { i }, k)
      }

      above = row[j + 1]
      left = min(diagonal + Int(word != other), min(above, left) + 1)
      row[j + 1] = left
      diagonal = above
    }
  }

  row[b.size]
}

// Returns the share of the longer passage that needs no edit, rounded down.
pub fn similarity(a: [Word], b: [Word]) -> Percent {
  claim result == percent_alike(a, b)

  // However long a passage is, one changed word never rounds away.
  claim (result == 100) == (a == b)

  proof zero_only_if_same(a, b, min(a.size, b.size))
  if a == b { return 100 }
  longer = max(a.size, b.size)
  (longer - edit_distance(a, b)) * 100 / longer
}
