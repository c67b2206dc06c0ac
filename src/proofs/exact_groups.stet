// Lemmas about where a version's passages lie among all of its words.
part of exact_groups

// How many words come before the passage at this position.
spec fn offset(texts: [List<Word>], at: Int) -> Int {
  opaque

  require 0 <= at <= texts.size

  all_words(texts[..at]).size
}

proof fn span_is_a_slice(texts: [List<Word>], start: Int, end: Int) {
  require 0 <= start <= end <= texts.size
  claim 0 <= offset(texts, start) <= offset(texts, end) <= all_words(texts).size
  claim all_words(texts[start..end]) == all_words(texts)[offset(texts, start)..offset(texts, end)]
}

proof fn ends_with_last_word(texts: [List<Word>], start: Int) {
  require 0 <= start <= texts.size
  claim offset(texts, start) <= offset(texts, texts.size)
  claim offset(texts, texts.size) == all_words(texts).size
  claim every at in start..texts.size {
    offset(texts, start) + texts[at].size <= all_words(texts).size
  }
}
