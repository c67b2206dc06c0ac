// What stays true while two versions are read side by side.
part of exact_groups

// The rest of both versions is free, and has the same words.
spec fn are_free_and_same_from(
  matching: Matching,
  old_texts: [List<Word>],
  new_texts: [List<Word>],
  i: Int,
  j: Int,
) -> Bool {
  0 <= i <= old_texts.size
    and 0 <= j <= new_texts.size
    and (every at, partner in matching.new_of { at < i or partner is none })
    and (every at, partner in matching.old_of { at < j or partner is none })
    and all_words(old_texts[i..]) == all_words(new_texts[j..])
}

// These are the words of the passages from `start` up to `end`.
spec fn has_read(texts: [List<Word>], start: Int, end: Int, seen: [Word]) -> Bool {
  if start == end { return seen.size == 0 }
  0 <= start < end <= texts.size and all_words(texts[start..end]) == seen
}

proof fn splits_at(texts: [List<Word>], start: Int, end: Int) {
  require 0 <= start <= end <= texts.size
  claim all_words(texts[start..]) == all_words(texts[start..end]) + all_words(texts[end..])
}
