// Lemmas about edit distance.
part of distance

proof fn zero_only_if_same<T: Exact>(a: [T], b: [T], n: Int) {
  require 0 <= n <= a.size, n <= b.size
  claim (levenshtein(a, b, n, n) == 0) == every k in 0..n { a[k] == b[k] }

  if n > 0 { zero_only_if_same(a, b, n - 1) }
}

pub proof fn alike_both_ways<T: Exact>(a: [T], b: [T]) {
  claim percent_alike(a, b) == percent_alike(b, a)

  same_both_ways(a, b, a.size, b.size)
}

proof fn same_both_ways<T: Exact>(a: [T], b: [T], i: Int, j: Int) {
  require 0 <= i <= a.size, 0 <= j <= b.size
  claim levenshtein(a, b, i, j) == levenshtein(b, a, j, i)
}

// Similarity only depends on which words are equal, so numbering the words doesn't change it.
pub proof fn numbering_keeps_similarity(
  spellings: [Text],
  a: [Word],
  b: [Word],
  a_words: [Text],
  b_words: [Text],
) {
  require spellings.all_distinct(word => word)
  require spells(spellings, a, a_words), spells(spellings, b, b_words)
  claim percent_alike(a, b) == percent_alike(a_words, b_words)
  claim (a == b) == (a_words == b_words)

  same_comparisons(a, b, a_words, b_words, a.size, b.size)
}

proof fn same_comparisons(a: [Word], b: [Word], a_words: [Text], b_words: [Text], i: Int, j: Int) {
  require 0 <= i <= a.size, 0 <= j <= b.size, a.size == a_words.size, b.size == b_words.size
  require every m in 0..a.size {
    every n in 0..b.size { (a[m] == b[n]) == (a_words[m] == b_words[n]) }
  }

  claim levenshtein(a, b, i, j) == levenshtein(a_words, b_words, i, j)
}

// How often these words occur in both texts.
pub spec fn words_in_common(words: [Word], a: [Word], b: [Word]) -> Int {
  words.sum(word => min(a.count_of(word), b.count_of(word)))
}

// A word can only go unedited if both texts have it.
pub proof fn alike_needs_common_words(words: [Word], a: [Word], b: [Word]) {
  require every word in a { words.has(word) }
  claim if a != b {
    percent_alike(a, b) * max(a.size, b.size) <= words_in_common(words, a, b) * 100
  }

  unedited_are_common(words, a, b, a.size, b.size)
}

proof fn unedited_are_common(words: [Word], a: [Word], b: [Word], i: Int, j: Int) {
  require 0 <= i <= a.size, 0 <= j <= b.size, every word in a { words.has(word) }
  decreases i + j
  claim max(i, j) - levenshtein(a, b, i, j) <= words_in_common(words, a[..i], b[..j])

  if i > 0 and j > 0 {
    unedited_are_common(words, a, b, i - 1, j - 1)
    unedited_are_common(words, a, b, i - 1, j)
    unedited_are_common(words, a, b, i, j - 1)
    one_more_word(words, a[..i - 1], b[..j - 1], a[i - 1], b[j - 1])
  }
}

proof fn one_more_word(words: [Word], a: [Word], b: [Word], x: Word, y: Word) {
  decreases words.size

  spec common = words_in_common(words, a + [x], b + [y])

  claim common >= words_in_common(words, a + [x], b)
    and common >= words_in_common(words, a, b + [y])
  claim common >= words_in_common(words, a, b) + if x == y and words.has(x) { 1 } else { 0 }

  if words.last() is some(last) { one_more_word(words[..words.size - 1], a, b, x, y) }
}

pub proof fn blank_is_like_no_text(a: [Word], b: [Word]) {
  claim if a != b and (a.size == 0 or b.size == 0) { percent_alike(a, b) == 0 }
}

pub proof fn only_same_is_all_alike(a: [Word], b: [Word]) {
  claim if percent_alike(a, b) >= 100 { a == b }

  zero_only_if_same(a, b, min(a.size, b.size))
}
