// Lemmas about adding up and joining the passages of runs.
part of runs

// Each passage is in one run, so nothing is lost or counted twice. This adds up a table that has a
// row for each run and a column for each passage, first by rows and then by columns.
pub proof fn totals_add_up(division: Runs, amounts: [Int]) {
  require amounts.size == division.members.size
  claim division.totals(amounts).sum() == amounts.sum()

  positions = range_list(0, amounts.size)
  prove every head in positions {
    total_at(division, amounts, head) == positions.sum(at => share(division, amounts, head, at))
  } by {
    total_by_positions(division.members[head], amounts)
  }

  prove every at in positions {
    amount_at(amounts, at) == positions.sum(head => share(division, amounts, head, at))
  } by {
    one_head(division, amounts, at, amounts.size)
  }

  sum_by_rows_or_columns(
    positions,
    positions,
    (head, at) => share(division, amounts, head, at),
    head => total_at(division, amounts, head),
    at => amount_at(amounts, at),
  )
  prove division.totals(amounts) == positions.map(head => total_at(division, amounts, head))
  prove amounts == positions.map(at => amount_at(amounts, at))
}

spec fn total_at(division: Runs, amounts: [Int], head: Int) -> Int {
  if division.members.get(head) is some(run) { total_of(run, amounts) } else { 0 }
}

spec fn share(division: Runs, amounts: [Int], head: Int, at: Int) -> Int {
  if division.heads.get(at) == head { amount_at(amounts, at) } else { 0 }
}

proof fn one_head(division: Runs, amounts: [Int], at: Int, count: Int) {
  require 0 <= at < division.heads.size, count >= 0
  claim range_list(0, count).sum(head => share(division, amounts, head, at))
    == if division.heads[at] < count { amount_at(amounts, at) } else { 0 }
}

proof fn total_by_positions(run: [Size], amounts: [Int]) {
  require rises(run)
  decreases run.size
  claim total_of(run, amounts) == total_below(run, amounts, amounts.size)

  if run.last() is some(last) {
    total_by_positions(run[..run.size - 1], amounts)
    one_more_position(run[..run.size - 1], last, amounts, amounts.size)
  }
}

spec fn total_below(run: [Size], amounts: [Int], count: Int) -> Int {
  require count >= 0

  range_list(0, count)
    .sum(at => if run.any(member => member == at) { amount_at(amounts, at) } else { 0 })
}

proof fn one_more_position(run: [Size], last: Size, amounts: [Int], count: Int) {
  require not run.has(last), count >= 0
  claim total_below(run + [last], amounts, count)
    == total_below(run, amounts, count) + if last < count { amount_at(amounts, last) } else { 0 }

  if count > 0 { one_more_position(run, last, amounts, count - 1) }
}

pub proof fn joining_adds_lengths<T: Exact>(run: [Size], texts: [List<T>]) {
  decreases run.size
  claim text_of(run, texts).size == total_of(run, texts.map(text => text.size))

  if run.size > 0 { joining_adds_lengths(run[..run.size - 1], texts) }
}

pub proof fn joining_keeps_word_count<T: Exact>(division: Runs, texts: [List<T>]) {
  require texts.size == division.members.size
  claim division.joined(texts).sum(text => text.size) == texts.sum(text => text.size)

  lengths = texts.map(text => text.size)
  prove every run in division.members { text_of(run, texts).size == total_of(run, lengths) } by {
    joining_adds_lengths(run, texts)
  }

  prove division.joined(texts).map(text => text.size) == division.totals(lengths)
  totals_add_up(division, lengths)
}

pub proof fn joining_keeps_spelling(
  spellings: [Text],
  run: [Size],
  encoded: [List<Word>],
  texts: [List<Text>],
) {
  require words.spells_each(spellings, encoded, texts)
  decreases run.size
  claim words.spells(spellings, text_of(run, encoded), text_of(run, texts))

  if run.size > 0 {
    joining_keeps_spelling(spellings, run[..run.size - 1], encoded, texts)
  }
}

pub proof fn all_words_keep_spelling(
  spellings: [Text],
  encoded: [List<Word>],
  texts: [List<Text>],
) {
  require words.spells_each(spellings, encoded, texts)
  decreases texts.size
  claim words.spells(spellings, all_words(encoded), all_words(texts))

  if texts.size > 0 {
    all_words_keep_spelling(spellings, encoded[..texts.size - 1], texts[..texts.size - 1])
  }
}
