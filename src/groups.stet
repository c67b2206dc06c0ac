// A group matches a run of the old version with a run of the new one.
import ./distance { percent_alike, similarity }
import ./matching { Matching }
import ./runs { Span, all_words }
import ./words { Word }

// With one passage in each version, this is just a pair.
pub data Group { old_span: Span, new_span: Span }

pub fn Group.pair(i: Size, j: Size) -> Group {
  Group { old_span: Span.of(i), new_span: Span.of(j) }
}

// Lists the pairs and groups, in the new version's order.
pub fn of(matching: Matching) -> List<Group> {
  var found = List<Group>()
  for j, partner in matching.old_of {
    if partner is some(i) and matching.new_runs.is_head(j) {
      found.push(Group { old_span: matching.old_runs.span(i), new_span: matching.new_runs.span(j) })
    }
  }

  found
}

pub fn Group.is_free(
  self,
  matching: Matching,
  old_texts: [List<Word>],
  new_texts: [List<Word>],
) -> Bool {
  @old_span.run(old_texts).all(i => matching.new_of[i] is none)
    and @new_span.run(new_texts).all(j => matching.old_of[j] is none)
}

pub fn add(
  edit matching: Matching,
  old_texts: [List<Word>],
  new_texts: [List<Word>],
  group: Group,
) {
  claim matching.extends(old matching)
  claim is_matched(group.old_span, matching.new_of, old_texts)
  claim is_matched(group.new_span, matching.old_of, new_texts)
  claim every threshold: Int {
    if (old matching).is_sound(old_texts, new_texts, threshold)
        and group.reaches(old_texts, new_texts, threshold) {
      matching.is_sound(old_texts, new_texts, threshold)
    }
  }

  matching.group(group.old_span.run(old_texts), group.new_span.run(new_texts))
}

// Returns false, and adds nothing, if one of the group's passages has a partner already.
pub fn add_if_free(
  edit matching: Matching,
  old_texts: [List<Word>],
  new_texts: [List<Word>],
  group: Group,
) -> Bool {
  if not group.is_free(matching, old_texts, new_texts) { return false }
  add(edit matching, old_texts, new_texts, group)
  true
}

// Adds a group that a search proposes. The searches aren't proved, so this measures it again.
pub fn add_checked(
  edit matching: Matching,
  old_texts: [List<Word>],
  new_texts: [List<Word>],
  group: Group,
  threshold: Int,
) {
  proved require matching.is_sound(old_texts, new_texts, threshold)
  claim matching.extends(old matching) and matching.is_sound(old_texts, new_texts, threshold)

  old_text = runs.join(group.old_span.run(old_texts), old_texts)
  new_text = runs.join(group.new_span.run(new_texts), new_texts)
  if similarity(old_text, new_text) < threshold { panic("a search only proposes similar runs") }
  add(edit matching, old_texts, new_texts, group)
}

pub spec fn Group.reaches(
  self,
  old_texts: [List<Word>],
  new_texts: [List<Word>],
  threshold: Int,
) -> Bool {
  @old_span.start <= @old_span.end <= old_texts.size
    and @new_span.start <= @new_span.end <= new_texts.size
    and percent_alike(
      all_words(old_texts[@old_span.start..@old_span.end]),
      all_words(new_texts[@new_span.start..@new_span.end]),
    ) >= threshold
}

// Each of the span's passages has a partner, unless it has no words.
pub spec fn is_matched(span: Span, partners: [Size?], texts: [List<Word>]) -> Bool {
  every at, text in texts {
    if span.has(at) and text.size > 0 { partners.get(at) is some(some(_)) }
  }
}
