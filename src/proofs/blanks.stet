// Lemmas that get from a matching of the passages with words to one of the whole versions.
part of blanks

spec fn are_found_at(worded: [List<Word>], positions: [Size], whole: [List<Word>]) -> Bool {
  positions.size == worded.size
    and rises(positions)
    and (every k, at in positions {
      at < whole.size and whole[at] == worded[k] and worded[k].size > 0
    })
    and every at, text in whole { text.size == 0 or positions.has(at) }
}

spec fn Sifted.locates(self, run: [Size], located: [Size]) -> Bool {
  located.size == run.size
    and every n, k in run { k < @positions.size and located[n] == @positions[k] }
}

proof fn locating_keeps_text(version: Sifted, run: [Size], located: [Size]) {
  require version.locates(run, located)
  decreases run.size
  claim text_of(located, version.whole) == text_of(run, version.worded)

  if run.size > 0 {
    locating_keeps_text(version, run[..run.size - 1], located[..run.size - 1])
  }
}

// The matching has each of the matches that begin at the first `count` new passages with words, and
// leaves the blanks free.
pub spec fn restores(
  matching: Matching,
  worded: Matching,
  olds: Sifted,
  news: Sifted,
  count: Int,
) -> Bool {
  copies.fits(matching, olds.whole, news.whole)
    and copies.fits(worded, olds.worded, news.worded)
    and (every i, text in olds.whole { text.size > 0 or matching.new_of[i] is none })
    and (every j, text in news.whole { text.size > 0 or matching.old_of[j] is none })
    and every j, partner in worded.old_of {
      if j < count and partner is some(i) and worded.new_runs.heads[j] == j {
        matching.old_of[news.positions[j]] == olds.positions[i]
          and olds.locates(worded.old_runs.members[i], matching.old_runs.members[olds.positions[i]])
          and news.locates(worded.new_runs.members[j], matching.new_runs.members[news.positions[j]])
      }
    }
}

// `whole` is `restored` with its blanks paired.
pub proof fn putting_back_loses_nothing(
  whole: Matching,
  restored: Matching,
  worded: Matching,
  olds: Sifted,
  news: Sifted,
  threshold: Int,
) {
  require restores(restored, worded, olds, news, news.worded.size), threshold > 0
  require copies.adds_only_copies(whole, restored, olds.whole, news.whole)
  require copies.leaves_no_copies(whole, olds.whole, news.whole)
  require worded.keeps_copies(olds.worded, news.worded)
  require edited_groups.leaves_no_edits(worded, olds.worded, news.worded, threshold)
  claim whole.keeps_copies(olds.whole, news.whole)
  claim edited_groups.leaves_no_edits(whole, olds.whole, news.whole, threshold)
  claim if worded.keeps_every_word(olds.worded, news.worded) {
    whole.keeps_every_word(olds.whole, news.whole)
  }

  prove every k, j in news.positions {
    (worded.old_of[k] is none or whole.old_of[j] is not none)
      and if worded.keeps_new(olds.worded, news.worded, k) {
        whole.keeps_new(olds.whole, news.whole, j)
      }
  } by {
    if worded.old_of[k] is some(i) {
      match_is_restored(restored, worded, olds, news, i, worded.new_runs.heads[k])
    }
  }

  prove every k, i in olds.positions {
    (worded.new_of[k] is none or whole.new_of[i] is not none)
      and if worded.keeps_old(olds.worded, news.worded, k) {
        whole.keeps_old(olds.whole, news.whole, i)
      }
  } by {
    if worded.new_of[k] is some(j) {
      match_is_restored(restored, worded, olds, news, worded.old_runs.heads[k], j)
    }
  }

  prove every text in olds.whole {
    every other in news.whole {
      if similar.is_edit(text, other, threshold) { text.size > 0 and other.size > 0 }
    }
  } by {
    distance.blank_is_like_no_text(text, other)
  }
}

proof fn match_is_restored(
  restored: Matching,
  worded: Matching,
  olds: Sifted,
  news: Sifted,
  i: Size,
  j: Size,
) {
  require restores(restored, worded, olds, news, news.worded.size)
  require j < news.worded.size, worded.old_of[j] == i, worded.new_runs.heads[j] == j

  spec old_head = olds.positions[i]
  spec new_head = news.positions[j]

  claim every k in worded.old_runs.members[i] {
    restored.old_runs.heads[olds.positions[k]] == old_head
      and restored.new_of[olds.positions[k]] == new_head
  }

  claim every k in worded.new_runs.members[j] {
    restored.new_runs.heads[news.positions[k]] == new_head
      and restored.old_of[news.positions[k]] == old_head
  }

  claim text_of(restored.old_runs.members[old_head], olds.whole)
    == text_of(worded.old_runs.members[i], olds.worded)
  claim text_of(restored.new_runs.members[new_head], news.whole)
    == text_of(worded.new_runs.members[j], news.worded)

  locating_keeps_text(olds, worded.old_runs.members[i], restored.old_runs.members[old_head])

  // The same goes for the new run.
  locating_keeps_text(news, worded.new_runs.members[j], restored.new_runs.members[new_head])
}

// Versions that have the same passages, or the same words, still do without their blanks.
pub proof fn setting_aside_keeps_sameness(old_texts: [List<Word>], new_texts: [List<Word>]) {
  spec olds = old_texts.filter(text => text.size > 0)
  spec news = new_texts.filter(text => text.size > 0)

  claim if is_permutation(old_texts, new_texts) { is_permutation(olds, news) }
  claim all_words(olds) == all_words(old_texts) and all_words(news) == all_words(new_texts)
}
