// Lemmas that get from a finished matching to a true alignment.
part of matcher

// The alignment has the matching's pairs and groups, with their real sizes and similarities.
spec fn records(
  aligned: Alignment,
  matching: Matching,
  old_texts: [List<Word>],
  new_texts: [List<Word>],
) -> Bool {
  old_joined = matching.old_runs.joined(old_texts)
  new_joined = matching.new_runs.joined(new_texts)
  aligned.old_runs == matching.old_runs
    and aligned.new_runs == matching.new_runs
    and aligned.old_lengths == old_texts.map(text => text.size)
    and links_heads(aligned.old_entries, matching.new_of, aligned.old_runs)
    and links_heads(aligned.new_entries, matching.old_of, aligned.new_runs)
    and describes(aligned.old_entries, old_joined, aligned.new_entries, new_joined)
    and describes(aligned.new_entries, new_joined, aligned.old_entries, old_joined)
    and aligned.measures_edits(old_joined, new_joined, 0)
}

spec fn links_heads(entries: [Entry], partners: [Size?], own_runs: Runs) -> Bool {
  entries.size == partners.size and every at, entry in entries {
    entry.link?.partner == if own_runs.heads.get(at) == at { partners[at] } else { none }
  }
}

proof fn record_is_true(
  aligned: Alignment,
  matching: Matching,
  old_texts: [List<Word>],
  new_texts: [List<Word>],
  threshold: Threshold,
) {
  require records(aligned, matching, old_texts, new_texts)
  require matching.is_sound(old_texts, new_texts, threshold)
  require matching.keeps_copies(old_texts, new_texts)
  require edited_groups.leaves_no_edits(matching, old_texts, new_texts, threshold)
  claim aligned.is_true_to(old_texts, new_texts, threshold)
  claim if matching.keeps_every_word(old_texts, new_texts) { aligned.keeps_everything() }

  prove every j in 0..new_texts.size {
    if matching.keeps_new(old_texts, new_texts, j) {
      is_kept_at(aligned.new_entries, aligned.new_runs, j)
    }
  }

  prove every i in 0..old_texts.size {
    if matching.keeps_old(old_texts, new_texts, i) {
      is_kept_at(aligned.old_entries, aligned.old_runs, i)
    }
  }
}

// `exact` is the matching as it was when all the copies had been paired.
proof fn exact_matches_are_kept(
  matching: Matching,
  exact: Matching,
  old_texts: [List<Word>],
  new_texts: [List<Word>],
) {
  require matching.extends(exact), exact.is_sound(old_texts, new_texts, 100)
  require copies.leaves_no_copies(exact, old_texts, new_texts)
  claim matching.keeps_copies(old_texts, new_texts)
  claim if matches_every_word(exact, old_texts, new_texts) {
    matching.keeps_every_word(old_texts, new_texts)
  }

  prove every j, partner in exact.old_of {
    partner is none or matching.keeps_new(old_texts, new_texts, j)
  } by {
    if partner is some(i) {
      distance.only_same_is_all_alike(
        runs.text_of(exact.old_runs.members[i], old_texts),
        runs.text_of(exact.new_runs.members[exact.new_runs.heads[j]], new_texts),
      )
    }
  }
}

spec fn matches_every_word(
  matching: Matching,
  old_texts: [List<Word>],
  new_texts: [List<Word>],
) -> Bool {
  exact_groups.are_matched(matching.new_of, old_texts.size)
    and exact_groups.are_matched(matching.old_of, new_texts.size)
}

// The same passages are all paired, in any order, and however often a text is repeated.
proof fn same_passages_are_paired(
  matching: Matching,
  old_texts: [List<Word>],
  new_texts: [List<Word>],
) {
  require copies.has_only_copies(matching, old_texts, new_texts)
  require copies.leaves_no_copies(matching, old_texts, new_texts)

  claim if is_permutation(old_texts, new_texts) {
    matches_every_word(matching, old_texts, new_texts)
  }

  if is_permutation(old_texts, new_texts) {
    prove every i in 0..old_texts.size { matching.new_of[i] is not none } by {
      copy_is_paired(matching.new_of, old_texts, matching.old_of, new_texts, i)
    }

    prove every j in 0..new_texts.size { matching.old_of[j] is not none } by {
      // The same argument works from the other version.
      copy_is_paired(matching.old_of, new_texts, matching.new_of, old_texts, j)
    }
  }
}

// If the other version has as many copies of a text, and they are all paired, then their partners
// use up every copy in this version.
proof fn copy_is_paired(
  partners: [Size?],
  texts: [List<Word>],
  others: [Size?],
  other_texts: [List<Word>],
  at: Int,
) {
  require partners.size == texts.size, others.size == other_texts.size, 0 <= at < texts.size
  require every k, other in others {
    if other is some(own) {
      own < texts.size and partners[own] == k and texts[own] == other_texts[k]
    }
  }

  require texts.count_of(texts[at]) == other_texts.count_of(texts[at])
  claim if every k, other in others { other_texts[k] != texts[at] or other is not none } {
    partners[at] is not none
  }

  if every k, other in others { other_texts[k] != texts[at] or other is not none } {
    copies = positions_of(texts, texts[at])
    other_copies = positions_of(other_texts, texts[at])
    pigeonhole(other_copies, k => if others.get(k) is some(some(own)) { own } else { -1 }, copies)
  }
}

spec fn positions_of<T: Exact>(texts: [List<T>], text: List<T>) -> [Int] {
  claim result.size == texts.count_of(text) and result.all_distinct(at => at)
  claim every at in result { 0 <= at < texts.size and texts[at] == text }
  claim every at in 0..texts.size { texts[at] != text or result.has(at) }

  last = texts.last() else return []
  earlier = positions_of(texts[..texts.size - 1], text)
  if last == text { earlier + [texts.size - 1] } else { earlier }
}
