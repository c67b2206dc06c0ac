// A group matches a run of the old version with a run of the new one.
import ./distance { percent_alike, similarity }
import ./matching { Matching }
import ./runs { Span, all_words, have_words }
import ./words { Word }

// With one passage in each version, this is just a pair.
pub data Group { old_span: Span, new_span: Span }

pub fn Group.pair(i: Size, j: Size) -> Group {
  Group { old_span: Span.of(i), new_span: Span.of(j) }
}

pub fn of_pairs(pairs: [(Size, Size)]) -> List<Group> { pairs.map(((i, j)) => Group.pair(i, j)) }

// Lists the pairs and groups, in the new version's order.
pub fn of(matching: Matching) -> List<Group> {
  var found = List<Group>()
  for j, partner in matching.old_of {
    if partner is some(i) and matching.new_runs.is_head(j) {
      found.push(Group { old_span: matching.old_runs.span(i), new_span: matching.new_runs.span(j) })
    }
  }

  found
}

pub fn Group.is_free(self, matching: Matching) -> Bool {
  matching.new_of[@old_span.start..@old_span.end].all(partner => partner is none)
    and matching.old_of[@new_span.start..@new_span.end].all(partner => partner is none)
}

pub fn add(edit matching: Matching, group: Group) {
  claim matching.extends(old matching)
  claim every i, partner in (old matching).new_of {
    (matching.new_of[i] is none) == (partner is none and not group.old_span.has(i))
  }

  claim every j, partner in (old matching).old_of {
    (matching.old_of[j] is none) == (partner is none and not group.new_span.has(j))
  }

  claim every old_texts: List<List<Word>>, new_texts: List<List<Word>>, threshold: Int {
    if have_words(old_texts)
        and have_words(new_texts)
        and (old matching).is_sound(old_texts, new_texts, threshold)
        and group.reaches(old_texts, new_texts, threshold) {
      matching.is_sound(old_texts, new_texts, threshold)
    }
  }

  matching.group(group.old_span.positions(), group.new_span.positions())
}

// Returns false, and adds nothing, if one of the group's passages has a partner already.
pub fn add_if_free(edit matching: Matching, group: Group) -> Bool {
  if not group.is_free(matching) { return false }
  add(edit matching, group)
  true
}

// Returns the matching with each of these groups in turn, if its passages are still free.
pub fn added_to(matching: Matching, wanted: [Group]) -> Matching {
  var extended = copy matching
  for group in wanted { _ = add_if_free(edit extended, group) }
  extended
}

// Adds a group that a search proposes. The searches aren't proved, so this measures it again.
pub fn add_checked(
  edit matching: Matching,
  old_texts: [List<Word>],
  new_texts: [List<Word>],
  group: Group,
  threshold: Int,
) {
  proved require have_words(old_texts), have_words(new_texts)
  proved require matching.is_sound(old_texts, new_texts, threshold)
  claim matching.extends(old matching) and matching.is_sound(old_texts, new_texts, threshold)

  (old_text, new_text) = (group.old_span.words(old_texts), group.new_span.words(new_texts))
  if similarity(old_text, new_text) < threshold { panic("a search only proposes similar runs") }
  add(edit matching, group)
}

pub spec fn Group.reaches(
  self,
  old_texts: [List<Word>],
  new_texts: [List<Word>],
  threshold: Int,
) -> Bool {
  @old_span.start <= @old_span.end <= old_texts.size
    and @new_span.start <= @new_span.end <= new_texts.size
    and percent_alike(
      all_words(old_texts[@old_span.start..@old_span.end]),
      all_words(new_texts[@new_span.start..@new_span.end]),
    ) >= threshold
}
