// Lemmas about what follows from a true alignment.
part of alignment

// An alignment of numbered words is just as true of the words themselves.
pub proof fn numbering_changes_nothing(
  aligned: Alignment,
  spellings: [Text],
  old_texts: [List<Word>],
  new_texts: [List<Word>],
  old_words: [List<Text>],
  new_words: [List<Text>],
  threshold: Int,
) {
  require aligned.is_true_to(old_texts, new_texts, threshold), spellings.all_distinct(word => word)
  require spells_each(spellings, old_texts, old_words), spells_each(spellings, new_texts, new_words)
  claim aligned.is_true_to(old_words, new_words, threshold)

  old_joined = aligned.old_runs.joined(old_texts)
  new_joined = aligned.new_runs.joined(new_texts)

  // In both versions, a run's numbers spell its words just as a passage's do.
  joined_keeps_spelling(spellings, aligned.old_runs, old_texts, old_words)
  joined_keeps_spelling(spellings, aligned.new_runs, new_texts, new_words)
  numbering_keeps_comparisons(spellings, old_texts, new_texts, old_words, new_words)
  numbering_keeps_comparisons(
    spellings,
    old_joined,
    new_joined,
    aligned.old_runs.joined(old_words),
    aligned.new_runs.joined(new_words),
  )
}

proof fn joined_keeps_spelling(
  spellings: [Text],
  division: Runs,
  encoded: [List<Word>],
  texts: [List<Text>],
) {
  require spells_each(spellings, encoded, texts)
  claim spells_each(spellings, division.joined(encoded), division.joined(texts))

  prove every run in division.members {
    words.spells(spellings, runs.text_of(run, encoded), runs.text_of(run, texts))
  } by {
    runs.joining_keeps_spelling(spellings, run, encoded, texts)
  }
}

// Versions that have the same passages, or the same words, still do once those are numbered.
pub proof fn numbering_keeps_sameness(
  spellings: [Text],
  old_texts: [List<Word>],
  new_texts: [List<Word>],
  old_words: [List<Text>],
  new_words: [List<Text>],
) {
  require spellings.all_distinct(word => word)
  require spells_each(spellings, old_texts, old_words), spells_each(spellings, new_texts, new_words)
  claim if is_permutation(old_words, new_words) { is_permutation(old_texts, new_texts) } by {
    // Both versions are numbered by the same function.
    prove old_texts == old_words.map(text => numbered(spellings, text))
    prove new_texts == new_words.map(text => numbered(spellings, text))

    // Applying it to both keeps one a permutation of the other.
    permutation_map(old_words, new_words, text => numbered(spellings, text))
  }

  claim if all_words(old_words) == all_words(new_words) {
    all_words(old_texts) == all_words(new_texts)
  } by {
    runs.all_words_keep_spelling(spellings, old_texts, old_words)
    runs.all_words_keep_spelling(spellings, new_texts, new_words)
  }
}

spec fn numbered(spellings: [Text], text: [Text]) -> List<Int> {
  text.map(word => spellings.find(word) else -1)
}

proof fn numbering_keeps_comparisons(
  spellings: [Text],
  old_texts: [List<Word>],
  new_texts: [List<Word>],
  old_words: [List<Text>],
  new_words: [List<Text>],
) {
  require spellings.all_distinct(word => word)
  require spells_each(spellings, old_texts, old_words), spells_each(spellings, new_texts, new_words)
  claim every i in 0..old_texts.size {
    every j in 0..new_texts.size {
      percent_alike(old_texts[i], new_texts[j]) == percent_alike(old_words[i], new_words[j])
        and (old_texts[i] == new_texts[j]) == (old_words[i] == new_words[j])
    }
  } by {
    distance.numbering_keeps_similarity(
      spellings,
      old_texts[i],
      new_texts[j],
      old_words[i],
      new_words[j],
    )
  }
}

// Both versions have the same number of kept words. This adds up a table that has a row for each
// old passage and a column for each new one, first by rows and then by columns.
pub proof fn kept_words_agree<T: Exact>(
  aligned: Alignment,
  old_texts: [List<T>],
  new_texts: [List<T>],
  threshold: Int,
) {
  require aligned.is_true_to(old_texts, new_texts, threshold)
  claim aligned.old_entries.sum(entry => if entry.is_kept() { entry.words } else { 0 })
    == aligned.new_entries.sum(entry => if entry.is_kept() { entry.words } else { 0 })

  olds = aligned.old_entries
  news = aligned.new_entries
  rows = range_list(0, olds.size)
  columns = range_list(0, news.size)
  prove every i in rows {
    kept_words(olds, i) == columns.sum(j => words_kept_as(olds, i, j))
  }

  prove every j in columns {
    kept_words(news, j) == rows.sum(i => words_kept_as(olds, i, j))
  } by {
    one_partner(news, j, olds.size)
  }

  sum_by_rows_or_columns(
    rows,
    columns,
    (i, j) => words_kept_as(olds, i, j),
    i => kept_words(olds, i),
    j => kept_words(news, j),
  )
}

proof fn one_partner(entries: [Entry], at: Int, count: Int) {
  require 0 <= at < entries.size, count >= 0
  claim range_list(0, count).sum(other => words_kept_as(entries, at, other))
    == if entries[at].link is some(link) and link.partner < count {
      kept_words(entries, at)
    } else {
      0
    }
}

spec fn kept_words(entries: [Entry], at: Int) -> Int {
  if entries.get(at) is some(entry) and entry.is_kept() { entry.words } else { 0 }
}

spec fn words_kept_as(entries: [Entry], at: Int, partner: Int) -> Int {
  if entries.get(at)?.link is some(link) and link.partner == partner {
    kept_words(entries, at)
  } else {
    0
  }
}
