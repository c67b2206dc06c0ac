// Lemmas about what follows from a true alignment.
part of alignment

// The alignment has the matching's pairs and groups, with their real sizes and similarities.
spec fn Alignment.records(
  self,
  matching: Matching,
  old_texts: [List<Word>],
  new_texts: [List<Word>],
) -> Bool {
  old_joined = matching.old_runs.joined(old_texts)
  new_joined = matching.new_runs.joined(new_texts)
  @old_runs == matching.old_runs
    and @new_runs == matching.new_runs
    and @old_lengths == old_texts.map(text => text.size)
    and links_heads(@old_entries, matching.new_of, @old_runs)
    and links_heads(@new_entries, matching.old_of, @new_runs)
    and describes(@old_entries, old_joined, @new_entries, new_joined)
    and describes(@new_entries, new_joined, @old_entries, old_joined)
    and @measures_edits(old_joined, new_joined, 0)
}

spec fn links_heads(entries: [Entry], partners: [Size?], own_runs: Runs) -> Bool {
  entries.size == partners.size and every at, entry in entries {
    entry.link?.partner == if own_runs.heads.get(at) == at { partners[at] } else { none }
  }
}

proof fn record_is_true(
  aligned: Alignment,
  matching: Matching,
  old_texts: [List<Word>],
  new_texts: [List<Word>],
  threshold: Threshold,
) {
  require aligned.records(matching, old_texts, new_texts)
  require matching.is_sound(old_texts, new_texts, threshold)
  require matching.keeps_copies(old_texts, new_texts)
  require edited_groups.leaves_no_edits(matching, old_texts, new_texts, threshold)
  claim aligned.is_true_to(old_texts, new_texts, threshold)
  claim if matching.keeps_every_word(old_texts, new_texts) { aligned.keeps_everything() }

  prove every j in 0..new_texts.size {
    if matching.keeps_new(old_texts, new_texts, j) {
      is_kept_at(aligned.new_entries, aligned.new_runs, j)
    }
  }

  prove every i in 0..old_texts.size {
    if matching.keeps_old(old_texts, new_texts, i) {
      is_kept_at(aligned.old_entries, aligned.old_runs, i)
    }
  }
}

// `exact` is the matching as it was when all the copies had been paired.
proof fn exact_matches_are_kept(
  matching: Matching,
  exact: Matching,
  old_texts: [List<Word>],
  new_texts: [List<Word>],
) {
  require matching.extends(exact), exact.is_sound(old_texts, new_texts, 100)
  require copies.leaves_no_copies(exact, old_texts, new_texts)
  claim matching.keeps_copies(old_texts, new_texts)
  claim if matches_every_word(exact, old_texts, new_texts) {
    matching.keeps_every_word(old_texts, new_texts)
  }

  prove every j, partner in exact.old_of {
    partner is none or matching.keeps_new(old_texts, new_texts, j)
  } by {
    if partner is some(i) {
      distance.only_same_is_all_alike(
        runs.text_of(exact.old_runs.members[i], old_texts),
        runs.text_of(exact.new_runs.members[exact.new_runs.heads[j]], new_texts),
      )
    }
  }
}

spec fn matches_every_word(
  matching: Matching,
  old_texts: [List<Word>],
  new_texts: [List<Word>],
) -> Bool {
  exact_groups.are_matched(matching.new_of, old_texts.size)
    and exact_groups.are_matched(matching.old_of, new_texts.size)
}

// The same passages are all paired, in any order, and however often a text is repeated.
proof fn same_passages_are_paired(
  matching: Matching,
  old_texts: [List<Word>],
  new_texts: [List<Word>],
) {
  require copies.has_only_copies(matching, old_texts, new_texts)
  require copies.leaves_no_copies(matching, old_texts, new_texts)

  claim if is_permutation(old_texts, new_texts) {
    matches_every_word(matching, old_texts, new_texts)
  }

  if is_permutation(old_texts, new_texts) {
    prove every i in 0..old_texts.size { matching.new_of[i] is not none } by {
      copy_is_paired(matching.new_of, old_texts, matching.old_of, new_texts, i)
    }

    prove every j in 0..new_texts.size { matching.old_of[j] is not none } by {
      // The same argument works from the other version.
      copy_is_paired(matching.old_of, new_texts, matching.new_of, old_texts, j)
    }
  }
}

// If the other version has as many copies of a text, and they are all paired, then their partners
// use up every copy in this version.
proof fn copy_is_paired(
  partners: [Size?],
  texts: [List<Word>],
  others: [Size?],
  other_texts: [List<Word>],
  at: Int,
) {
  require partners.size == texts.size, others.size == other_texts.size, 0 <= at < texts.size
  require every k, other in others {
    if other is some(own) {
      own < texts.size and partners[own] == k and texts[own] == other_texts[k]
    }
  }

  require texts.count_of(texts[at]) == other_texts.count_of(texts[at])
  claim if every k, other in others { other_texts[k] != texts[at] or other is not none } {
    partners[at] is not none
  }

  if every k, other in others { other_texts[k] != texts[at] or other is not none } {
    copies = positions_of(texts, texts[at])
    other_copies = positions_of(other_texts, texts[at])
    pigeonhole(other_copies, k => if others.get(k) is some(some(own)) { own } else { -1 }, copies)
  }
}

spec fn positions_of<T: Exact>(texts: [List<T>], text: List<T>) -> [Int] {
  claim result.size == texts.count_of(text) and result.all_distinct(at => at)
  claim every at in result { 0 <= at < texts.size and texts[at] == text }
  claim every at in 0..texts.size { texts[at] != text or result.has(at) }

  last = texts.last() else return []
  earlier = positions_of(texts[..texts.size - 1], text)
  if last == text { earlier + [texts.size - 1] } else { earlier }
}

// An alignment of numbered words is just as true of the words themselves.
pub proof fn numbering_changes_nothing(
  aligned: Alignment,
  spellings: [Text],
  old_texts: [List<Word>],
  new_texts: [List<Word>],
  old_words: [List<Text>],
  new_words: [List<Text>],
  threshold: Int,
) {
  require aligned.is_true_to(old_texts, new_texts, threshold), spellings.all_distinct(word => word)
  require spells_each(spellings, old_texts, old_words), spells_each(spellings, new_texts, new_words)
  claim aligned.is_true_to(old_words, new_words, threshold)

  old_joined = aligned.old_runs.joined(old_texts)
  new_joined = aligned.new_runs.joined(new_texts)

  // In both versions, a run's numbers spell its words just as a passage's do.
  joined_keeps_spelling(spellings, aligned.old_runs, old_texts, old_words)
  joined_keeps_spelling(spellings, aligned.new_runs, new_texts, new_words)
  numbering_keeps_comparisons(spellings, old_texts, new_texts, old_words, new_words)
  numbering_keeps_comparisons(
    spellings,
    old_joined,
    new_joined,
    aligned.old_runs.joined(old_words),
    aligned.new_runs.joined(new_words),
  )
}

proof fn joined_keeps_spelling(
  spellings: [Text],
  division: Runs,
  encoded: [List<Word>],
  texts: [List<Text>],
) {
  require spells_each(spellings, encoded, texts)
  claim spells_each(spellings, division.joined(encoded), division.joined(texts))

  prove every run in division.members {
    words.spells(spellings, runs.text_of(run, encoded), runs.text_of(run, texts))
  } by {
    runs.joining_keeps_spelling(spellings, run, encoded, texts)
  }
}

// Versions that have the same passages, or the same words, still do once those are numbered.
pub proof fn numbering_keeps_sameness(
  spellings: [Text],
  old_texts: [List<Word>],
  new_texts: [List<Word>],
  old_words: [List<Text>],
  new_words: [List<Text>],
) {
  require spellings.all_distinct(word => word)
  require spells_each(spellings, old_texts, old_words), spells_each(spellings, new_texts, new_words)
  claim if is_permutation(old_words, new_words) { is_permutation(old_texts, new_texts) } by {
    // Both versions are numbered by the same function.
    prove old_texts == old_words.map(text => numbered(spellings, text))
    prove new_texts == new_words.map(text => numbered(spellings, text))

    // Applying it to both keeps one a permutation of the other.
    permutation_map(old_words, new_words, text => numbered(spellings, text))
  }

  claim if all_words(old_words) == all_words(new_words) {
    all_words(old_texts) == all_words(new_texts)
  } by {
    runs.all_words_keep_spelling(spellings, old_texts, old_words)
    runs.all_words_keep_spelling(spellings, new_texts, new_words)
  }
}

spec fn numbered(spellings: [Text], text: [Text]) -> List<Int> {
  text.map(word => spellings.find(word) else -1)
}

proof fn numbering_keeps_comparisons(
  spellings: [Text],
  old_texts: [List<Word>],
  new_texts: [List<Word>],
  old_words: [List<Text>],
  new_words: [List<Text>],
) {
  require spellings.all_distinct(word => word)
  require spells_each(spellings, old_texts, old_words), spells_each(spellings, new_texts, new_words)
  claim every i in 0..old_texts.size {
    every j in 0..new_texts.size {
      percent_alike(old_texts[i], new_texts[j]) == percent_alike(old_words[i], new_words[j])
        and (old_texts[i] == new_texts[j]) == (old_words[i] == new_words[j])
    }
  } by {
    distance.numbering_keeps_similarity(
      spellings,
      old_texts[i],
      new_texts[j],
      old_words[i],
      new_words[j],
    )
  }
}

// Both versions have the same number of kept words. This adds up a table that has a row for each
// old passage and a column for each new one, first by rows and then by columns.
pub proof fn kept_words_agree<T: Exact>(
  aligned: Alignment,
  old_texts: [List<T>],
  new_texts: [List<T>],
  threshold: Int,
) {
  require aligned.is_true_to(old_texts, new_texts, threshold)
  claim aligned.old_entries.sum(entry => if entry.is_kept() { entry.words } else { 0 })
    == aligned.new_entries.sum(entry => if entry.is_kept() { entry.words } else { 0 })

  olds = aligned.old_entries
  news = aligned.new_entries
  rows = range_list(0, olds.size)
  columns = range_list(0, news.size)
  prove every i in rows {
    kept_words(olds, i) == columns.sum(j => words_kept_as(olds, i, j))
  }

  prove every j in columns {
    kept_words(news, j) == rows.sum(i => words_kept_as(olds, i, j))
  } by {
    one_partner(news, j, olds.size)
  }

  sum_by_rows_or_columns(
    rows,
    columns,
    (i, j) => words_kept_as(olds, i, j),
    i => kept_words(olds, i),
    j => kept_words(news, j),
  )
}

proof fn one_partner(entries: [Entry], at: Int, count: Int) {
  require 0 <= at < entries.size, count >= 0
  claim range_list(0, count).sum(other => words_kept_as(entries, at, other))
    == if entries[at].link is some(link) and link.partner < count {
      kept_words(entries, at)
    } else {
      0
    }
}

spec fn kept_words(entries: [Entry], at: Int) -> Int {
  if entries.get(at) is some(entry) and entry.is_kept() { entry.words } else { 0 }
}

spec fn words_kept_as(entries: [Entry], at: Int, partner: Int) -> Int {
  if entries.get(at)?.link is some(link) and link.partner == partner {
    kept_words(entries, at)
  } else {
    0
  }
}
