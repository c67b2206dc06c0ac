// Records which passages of the old version became which passages of the new one.
import ./distance { percent_alike }
import ./runs { Runs, rises, text_of }
import ./words { Word }

// `new_of` and `old_of` give a passage's partner, by its position in the other version. For each
// passage of a group, that is the head of the other run.
pub type Matching {
  pub readonly new_of: List<Size?>,
  pub readonly old_of: List<Size?>,
  pub readonly old_runs: Runs,
  pub readonly new_runs: Runs,
}
  claim are_mutual(@new_of, @old_runs, @old_of)
  claim are_mutual(@old_of, @new_runs, @new_of)

// Runs name each other, so none has two partners. A passage with no partner is by itself.
spec fn are_mutual(partners: [Size?], own_runs: Runs, others: [Size?]) -> Bool {
  partners.size == own_runs.heads.size and every at, partner in partners {
    if partner is some(other) {
      other < others.size
        and others[other] == own_runs.heads[at]
        and partners[own_runs.heads[at]] == other
    } else {
      own_runs.members[at] == [at]
    }
  }
}

pub fn Matching.new(old_count: Size, new_count: Size) -> Matching {
  Matching {
    new_of: List.filled(old_count, none),
    old_of: List.filled(new_count, none),
    old_runs: Runs.new(old_count),
    new_runs: Runs.new(new_count),
  }
}

pub fn Matching.pair(edit self, i: Size, j: Size) {
  require i < @new_of.size, j < @old_of.size, @new_of[i] is none, @old_of[j] is none

  @new_of[i] = j
  @old_of[j] = i
}

pub fn Matching.pair_all(edit self, pairs: [(Size, Size)]) {
  claim @adds_only_pairs(old self)
  claim every pair in pairs { @new_of.get(pair.0) == some(some(pair.1)) }
  claim every j, partner in @old_of {
    partner == (old self).old_of[j] or pairs.any(pair => partner == pair.0 and pair.1 == j)
  }

  for (i, j) in pairs { @pair(i, j) }
}

pub fn Matching.group(edit self, old_run: [Size], new_run: [Size]) {
  require old_run.size > 0, old_run.all(i => i < @new_of.size and @new_of[i] is none)
  require new_run.size > 0, new_run.all(j => j < @old_of.size and @old_of[j] is none)
  proved require rises(old_run), rises(new_run)
  claim @extends(old self)
  claim @old_runs.members[old_run[0]] == old_run and @new_runs.members[new_run[0]] == new_run
  claim every i, partner in (old self).new_of {
    @new_of[i] == if old_run.has(i) { some(new_run[0]) } else { partner }
  }

  claim every j, partner in (old self).old_of {
    @old_of[j] == if new_run.has(j) { some(old_run[0]) } else { partner }
  }

  for i in old_run { @new_of[i] = new_run[0] }
  for j in new_run { @old_of[j] = old_run[0] }
  @old_runs.unite(old_run)
  @new_runs.unite(new_run)
}

pub fn Matching.has_groups(self) -> Bool {
  @old_runs.members.any(run => run.size > 1) or @new_runs.members.any(run => run.size > 1)
}

// Returns true if every pair and group of `earlier` is still there.
pub spec fn Matching.extends(self, earlier: Matching) -> Bool {
  @new_of.size == earlier.new_of.size
    and @old_of.size == earlier.old_of.size
    and (every i, partner in earlier.new_of {
      partner is none
        or (@new_of[i] == partner and @old_runs.members[i] == earlier.old_runs.members[i])
    })
    and (every j, partner in earlier.old_of {
      partner is none
        or (@old_of[j] == partner and @new_runs.members[j] == earlier.new_runs.members[j])
    })
}

pub spec fn Matching.adds_only_pairs(self, earlier: Matching) -> Bool {
  @extends(earlier) and @old_runs == earlier.old_runs and @new_runs == earlier.new_runs
}

// Each group is made of runs, and each pair or group is at least this similar.
pub spec fn Matching.is_sound(
  self,
  old_texts: [List<Word>],
  new_texts: [List<Word>],
  threshold: Int,
) -> Bool {
  @old_runs.divides(old_texts) and @new_runs.divides(new_texts) and every j, partner in @old_of {
    if partner is some(i) and @new_runs.heads[j] == j {
      old_text = text_of(@old_runs.members[i], old_texts)
      percent_alike(old_text, text_of(@new_runs.members[j], new_texts)) >= threshold
    }
  }
}

// This old passage is in a pair or a group whose sides have the same words.
pub spec fn Matching.keeps_old(
  self,
  old_texts: [List<Word>],
  new_texts: [List<Word>],
  i: Int,
) -> Bool {
  @new_of.get(i) is some(some(j))
    and text_of(@old_runs.members[@old_runs.heads[i]], old_texts)
      == text_of(@new_runs.members[j], new_texts)
}

pub spec fn Matching.keeps_new(
  self,
  old_texts: [List<Word>],
  new_texts: [List<Word>],
  j: Int,
) -> Bool {
  @old_of.get(j) is some(some(i))
    and text_of(@old_runs.members[i], old_texts)
      == text_of(@new_runs.members[@new_runs.heads[j]], new_texts)
}

// Of an old and a new passage that are the same, at least one is kept.
pub spec fn Matching.keeps_copies(self, old_texts: [List<Word>], new_texts: [List<Word>]) -> Bool {
  every i, old_text in old_texts {
    every j, new_text in new_texts {
      if old_text == new_text {
        @keeps_old(old_texts, new_texts, i) or @keeps_new(old_texts, new_texts, j)
      }
    }
  }
}

pub spec fn Matching.keeps_every_word(
  self,
  old_texts: [List<Word>],
  new_texts: [List<Word>],
) -> Bool {
  (every i, text in old_texts { text.size == 0 or @keeps_old(old_texts, new_texts, i) })
    and every j, text in new_texts { text.size == 0 or @keeps_new(old_texts, new_texts, j) }
}

pub proof fn pairs_keep_it_sound(
  later: Matching,
  earlier: Matching,
  old_texts: [List<Word>],
  new_texts: [List<Word>],
  threshold: Int,
) {
  require earlier.is_sound(old_texts, new_texts, threshold), later.adds_only_pairs(earlier)
  require every j, partner in later.old_of {
    if partner is some(i) and earlier.old_of[j] is none {
      percent_alike(old_texts[i], new_texts[j]) >= threshold
    }
  }

  claim later.is_sound(old_texts, new_texts, threshold)
}

// Says for each new passage whether it has moved. The longest series of pairs that are in the same
// order in both versions stays put, so inserting or deleting a passage moves no other. A group
// counts as the pair of its heads.
pub fn Matching.moves(self) -> List<Bool> {
  // Of the series of n + 1 pairs so far, ends[n] is the last pair of the one that ends earliest.
  var ends = List<(Size, Size)>(), previous = List<Size?>.filled(@old_of.size, none)
  for j, partner in @old_of {
    i = partner else continue
    if not @new_runs.is_head(j) { continue }
    length = ends.partition_point(end => end.0 < i)
    if length > 0 { previous[j] = ends[length - 1].1 }
    if length == ends.size { ends.push((i, j)) } else { ends[length] = (i, j) }
  }

  var is_moved = @old_of.map(partner => partner is not none)
  var staying = ends.last().map(end => end.1)
  while staying is some(j) {
    is_moved[j] = false
    staying = previous[j]
  }

  @new_runs.heads.map(head => is_moved[head])
}
