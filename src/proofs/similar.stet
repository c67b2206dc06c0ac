// What stays true while edited passages are searched for.
part of similar

// Both sides are indexed, and a passage is only taken by `matching` or by one of the pairs.
spec fn is_searching(
  old_side: Side,
  new_side: Side,
  old_texts: [List<Word>],
  new_texts: [List<Word>],
  matching: Matching,
  pairs: [(Size, Size)],
) -> Bool {
  old_side.is_indexed()
    and new_side.is_indexed()
    and old_side.texts == old_texts
    and new_side.texts == new_texts
    and (every i, is_free in old_side.is_free {
      is_free or matching.new_of.get(i) is some(some(_)) or pairs.any(pair => pair.0 == i)
    })
    and (every j, is_free in new_side.is_free {
      is_free or matching.old_of.get(j) is some(some(_)) or pairs.any(pair => pair.1 == j)
    })
}

// The index has every word of every free passage.
spec fn Side.is_indexed(self) -> Bool {
  @is_free.size == @texts.size
    and has_no_negative_count(@uses)
    and every passage, text in @texts { not @is_free[passage] or indexes(@uses, passage, text) }
}

spec fn has_no_negative_count(uses: Map<Word, List<Use>>) -> Bool {
  every _, list in uses { list.all(use => use.count >= 0) }
}

spec fn indexes(uses: Map<Word, List<Use>>, passage: Int, text: [Word]) -> Bool {
  every word in text { has_use(uses, word, passage, text.count_of(word)) }
}

spec fn has_use(uses: Map<Word, List<Use>>, word: Word, passage: Int, count: Int) -> Bool {
  uses.get(word) is some(list) and list.any(use => use.passage == passage and use.count == count)
}

spec fn Side.has_no_partner(self, text: [Word], threshold: Int) -> Bool {
  every passage, other in @texts {
    @is_free.get(passage) != true or not is_edit(text, other, threshold)
  }
}
