// Lemmas about what follows from a true alignment.
part of alignment

// The same passages in any order are all kept, however often a text is repeated.
pub proof fn reordering_keeps_everything<T: Exact>(
  aligned: Alignment,
  old_texts: [List<T>],
  new_texts: [List<T>],
  threshold: Int,
) {
  require aligned.is_true_to(old_texts, new_texts, threshold), is_permutation(old_texts, new_texts)
  claim aligned.keeps_everything()

  prove every i in 0..old_texts.size { aligned.old_entries[i].is_kept() } by {
    copy_is_kept(aligned.old_entries, old_texts, aligned.new_entries, new_texts, i)
  }

  prove every j in 0..new_texts.size { aligned.new_entries[j].is_kept() } by {
    // The same argument works from the other version.
    copy_is_kept(aligned.new_entries, new_texts, aligned.old_entries, old_texts, j)
  }
}

// If the other version has as many copies of a text, and they are all kept, then their partners use
// up every copy in this version.
proof fn copy_is_kept<T: Exact>(
  entries: [Entry],
  texts: [List<T>],
  others: [Entry],
  other_texts: [List<T>],
  at: Int,
) {
  require describes(others, other_texts, entries, texts), 0 <= at < texts.size
  require texts.count_of(texts[at]) == other_texts.count_of(texts[at])
  claim if every k, other in others { other_texts[k] != texts[at] or other.is_kept() } {
    entries[at].is_kept()
  }

  if every k, other in others { other_texts[k] != texts[at] or other.is_kept() } {
    copies = positions_of(texts, texts[at])
    other_copies = positions_of(other_texts, texts[at])
    pigeonhole(other_copies, k => others.get(k)?.link?.partner else -1, copies)
  }
}

spec fn positions_of<T: Exact>(texts: [List<T>], text: List<T>) -> [Int] {
  claim result.size == texts.count_of(text) and result.all_distinct(at => at)
  claim every at in result { 0 <= at < texts.size and texts[at] == text }
  claim every at in 0..texts.size { texts[at] != text or result.has(at) }

  last = texts.last() else return []
  earlier = positions_of(texts[..texts.size - 1], text)
  if last == text { earlier + [texts.size - 1] } else { earlier }
}

// An alignment of numbered words is just as true of the words themselves.
pub proof fn numbering_changes_nothing(
  aligned: Alignment,
  spellings: [Text],
  old_texts: [List<Word>],
  new_texts: [List<Word>],
  old_words: [List<Text>],
  new_words: [List<Text>],
  threshold: Int,
) {
  require aligned.is_true_to(old_texts, new_texts, threshold), spellings.all_distinct(word => word)
  require spells_each(spellings, old_texts, old_words), spells_each(spellings, new_texts, new_words)
  claim aligned.is_true_to(old_words, new_words, threshold)

  prove every i in 0..old_texts.size {
    every j in 0..new_texts.size {
      percent_alike(old_texts[i], new_texts[j]) == percent_alike(old_words[i], new_words[j])
        and (old_texts[i] == new_texts[j]) == (old_words[i] == new_words[j])
    }
  } by {
    distance.numbering_keeps_similarity(
      spellings,
      old_texts[i],
      new_texts[j],
      old_words[i],
      new_words[j],
    )
  }
}

// Both versions have the same number of kept words. This adds up a table that has a row for each
// old passage and a column for each new one, first by rows and then by columns.
pub proof fn kept_words_agree<T: Exact>(
  aligned: Alignment,
  old_texts: [List<T>],
  new_texts: [List<T>],
  threshold: Int,
) {
  require aligned.is_true_to(old_texts, new_texts, threshold)
  claim aligned.old_entries.sum(entry => if entry.is_kept() { entry.words } else { 0 })
    == aligned.new_entries.sum(entry => if entry.is_kept() { entry.words } else { 0 })

  olds = aligned.old_entries
  news = aligned.new_entries
  rows = range_list(0, olds.size)
  columns = range_list(0, news.size)
  prove every i in rows {
    kept_words(olds, i) == columns.sum(j => words_kept_as(olds, i, j))
  }

  prove every j in columns {
    kept_words(news, j) == rows.sum(i => words_kept_as(olds, i, j))
  } by {
    one_partner(news, j, olds.size)
  }

  sum_by_rows_or_columns(
    rows,
    columns,
    (i, j) => words_kept_as(olds, i, j),
    i => kept_words(olds, i),
    j => kept_words(news, j),
  )
}

proof fn one_partner(entries: [Entry], at: Int, count: Int) {
  require 0 <= at < entries.size, count >= 0
  claim range_list(0, count).sum(other => words_kept_as(entries, at, other))
    == if entries[at].link is some(link) and link.partner < count {
      kept_words(entries, at)
    } else {
      0
    }
}

spec fn kept_words(entries: [Entry], at: Int) -> Int {
  if entries.get(at) is some(entry) and entry.is_kept() { entry.words } else { 0 }
}

spec fn words_kept_as(entries: [Entry], at: Int, partner: Int) -> Int {
  if entries.get(at)?.link is some(link) and link.partner == partner {
    kept_words(entries, at)
  } else {
    0
  }
}
