// What stays true while edited passages are searched for.
part of similar

// Each side indexes its version, and a passage is only taken by `matching` or by one of the pairs.
spec fn is_searching(
  old_side: Side,
  new_side: Side,
  old_texts: [List<Word>],
  new_texts: [List<Word>],
  matching: Matching,
  pairs: [(Size, Size)],
) -> Bool {
  old_side.index.texts == old_texts
    and new_side.index.texts == new_texts
    and (every i, is_free in old_side.index.is_free {
      is_free or matching.new_of.get(i) is some(some(_)) or pairs.any(pair => pair.0 == i)
    })
    and (every j, is_free in new_side.index.is_free {
      is_free or matching.old_of.get(j) is some(some(_)) or pairs.any(pair => pair.1 == j)
    })
}

spec fn Side.has_no_partner(self, text: [Word], threshold: Int) -> Bool {
  every passage, other in @index.texts {
    @index.is_free.get(passage) != true or not is_edit(text, other, threshold)
  }
}
