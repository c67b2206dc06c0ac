// A group matches a run of the old version with a run of the new one.
import ./matching { Matching }
import ./runs { Span }
import ./words { Word }

// With one passage in each version, this is just a pair.
pub data Group { old_span: Span, new_span: Span }

pub fn Group.pair(i: Size, j: Size) -> Group {
  Group { old_span: Span.of(i), new_span: Span.of(j) }
}

pub fn Group.is_free(
  self,
  matching: Matching,
  old_texts: [List<Word>],
  new_texts: [List<Word>],
) -> Bool {
  @old_span.run(old_texts).all(i => matching.new_of[i] is none)
    and @new_span.run(new_texts).all(j => matching.old_of[j] is none)
}

pub fn add(
  edit matching: Matching,
  old_texts: [List<Word>],
  new_texts: [List<Word>],
  group: Group,
) {
  matching.group(group.old_span.run(old_texts), group.new_span.run(new_texts))
}

// Returns false, and adds nothing, if one of the group's passages has a partner already.
pub fn add_if_free(
  edit matching: Matching,
  old_texts: [List<Word>],
  new_texts: [List<Word>],
  group: Group,
) -> Bool {
  if not group.is_free(matching, old_texts, new_texts) { return false }
  add(edit matching, old_texts, new_texts, group)
  true
}
