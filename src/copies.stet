// Pairs the passages that are the same word for word. Where a text is repeated, its surroundings
// say which copy is which, and that matters because a translator may have done only one of them.
import diff
import ./matching { Matching }
import ./places { Place }
import ./words { Word }

// Pairs the texts that each version has just once.
pub fn pair_unique(old_texts: [List<Word>], new_texts: [List<Word>]) -> Matching {
  claim has_only_copies(result, old_texts, new_texts)

  var matching = Matching.new(old_texts.size, new_texts.size)
  old_positions = free_by_text(old_texts, matching.new_of)
  new_positions = free_by_text(new_texts, matching.old_of)
  for text, positions in new_positions {
    invariant has_only_copies(matching, old_texts, new_texts)

    if positions is [j] and old_positions.get(text) is some([i]) {
      pair_if_same(edit matching, old_texts, new_texts, i, j)
    }
  }

  matching
}

// Lists the positions of each text's copies that have no partner.
pub fn free_by_text(texts: [List<Word>], partners: [Size?]) -> Map<List<Word>, List<Size>> {
  var positions = Map<List<Word>, List<Size>>()
  for at, text in texts {
    if partners[at] is none { positions.get_or_insert(text, []).push(at) }
  }

  positions
}

// Adds the other copies to the unique ones, starting with those that the draft pairs. Its other
// matches serve as landmarks, but are left unpaired, since a group may have a better claim to their
// passages. A copy only takes one of those passages if no other is left for it.
pub fn pair_around(
  unique: Matching,
  take draft: Matching,
  old_texts: [List<Word>],
  new_texts: [List<Word>],
) -> Matching {
  require draft.new_of.size == old_texts.size, draft.old_of.size == new_texts.size
  proved require has_only_copies(unique, old_texts, new_texts)
  claim has_only_copies(result, old_texts, new_texts)
    and leaves_no_copies(result, old_texts, new_texts)

  pair_repeated(edit draft, old_texts, new_texts)
  var matching = copy unique
  for j, partner in draft.old_of {
    if partner is some(i) { pair_if_same(edit matching, old_texts, new_texts, i, j) }
  }

  pair_repeated(edit matching, old_texts, new_texts)
  matching
}

// Pairs all the other copies that can be paired, going from the best evidence to none.
pub fn pair_repeated(edit matching: Matching, old_texts: [List<Word>], new_texts: [List<Word>]) {
  proved require fits(matching, old_texts, new_texts)
  claim adds_only_copies(matching, old matching, old_texts, new_texts)
  claim every j, text in new_texts {
    if matching.old_of[j] is none { has_no_free_copy(matching, old_texts, text) }
  }

  pair_adjacent(edit matching, old_texts, new_texts)
  pair_in_order(edit matching, old_texts, new_texts, :landmark_above)
  pair_in_order(edit matching, old_texts, new_texts, :landmark_below)
  pair_in_order(edit matching, old_texts, new_texts, :region)
  pair_strays(edit matching, old_texts, new_texts)
}

// Works downward from each pair and from the top, for as long as the texts agree, and then upward.
fn pair_adjacent(edit matching: Matching, old_texts: [List<Word>], new_texts: [List<Word>]) {
  proved require fits(matching, old_texts, new_texts)
  claim adds_only_copies(matching, old matching, old_texts, new_texts)

  for j in 0..new_texts.size {
    above: Int = if j == 0 { -1 } else { matching.old_of[j - 1] else continue }
    if above + 1 < old_texts.size {
      pair_if_same(edit matching, old_texts, new_texts, above + 1, j)
    }
  }

  for j in reverse 0..new_texts.size {
    below = if j + 1 == new_texts.size {
      old_texts.size
    } else {
      matching.old_of[j + 1] else continue
    }

    if below > 0 {
      pair_if_same(edit matching, old_texts, new_texts, below - 1, j)
    }
  }
}

// Something that two passages' places can have in common.
type Clue = landmark_above | landmark_below | region

fn Clue.at(self, place: Place) -> Size {
  match self {
    :landmark_above => place.gap.above.in_new
    :landmark_below => place.gap.below.in_new
    :region => place.region
  }
}

// Among the free passages that agree on the clue, pairs the copies that are in the same order.
fn pair_in_order(
  edit matching: Matching,
  old_texts: [List<Word>],
  new_texts: [List<Word>],
  clue: Clue,
) {
  proved require fits(matching, old_texts, new_texts)
  claim adds_only_copies(matching, old matching, old_texts, new_texts)

  (old_places, new_places) = places.among(matching)
  old_groups = places.free_by(old_places, place => clue.at(place))
  new_groups = places.free_by(new_places, place => clue.at(place))
  for key, news in new_groups {
    olds = old_groups.get(key) else continue
    for change in diff.items(olds.map(i => old_texts[i]), news.map(j => new_texts[j])) {
      if change is :same(a, b) {
        pair_if_same(edit matching, old_texts, new_texts, olds[a], news[b])
      }
    }
  }
}

// What's left has moved, often in a block, so each search starts after the last partner.
fn pair_strays(edit matching: Matching, old_texts: [List<Word>], new_texts: [List<Word>]) {
  proved require fits(matching, old_texts, new_texts)
  claim adds_only_copies(matching, old matching, old_texts, new_texts)
  claim every j, text in new_texts {
    if matching.old_of[j] is none { has_no_free_copy(matching, old_texts, text) }
  }

  in_old = Set.of(old_texts)
  var start: Size = 0
  for j, text in new_texts {
    if matching.old_of[j] is none
        and in_old.has(text)
        and find_free_copy(matching, old_texts, text, start) is some(i) {
      matching.pair(i, j)
    }

    if matching.old_of[j] is some(i) { start = i + 1 }
  }
}

// Finds an old passage with this text and no partner, looking first from `start` on.
fn find_free_copy(matching: Matching, old_texts: [List<Word>], text: [Word], start: Size) -> Size? {
  require matching.new_of.size == old_texts.size, start <= old_texts.size
  claim if result is some(i) { i < old_texts.size and old_texts[i] == text }
  claim if result is none { has_no_free_copy(matching, old_texts, text) }

  for i in start..old_texts.size {
    if matching.new_of[i] is none and old_texts[i] == text { return i }
  }

  for i in 0..start {
    if matching.new_of[i] is none and old_texts[i] == text { return i }
  }

  none
}

fn pair_if_same(
  edit matching: Matching,
  old_texts: [List<Word>],
  new_texts: [List<Word>],
  i: Size,
  j: Size,
) {
  proved require fits(matching, old_texts, new_texts)
  claim adds_only_copies(matching, old matching, old_texts, new_texts)

  are_free = matching.new_of[i] is none and matching.old_of[j] is none
  if are_free and old_texts[i] == new_texts[j] { matching.pair(i, j) }
}

pub spec fn fits(matching: Matching, old_texts: [List<Word>], new_texts: [List<Word>]) -> Bool {
  matching.new_of.size == old_texts.size and matching.old_of.size == new_texts.size
}

// There are no groups, and the passages of each pair are the same.
pub spec fn has_only_copies(
  matching: Matching,
  old_texts: [List<Word>],
  new_texts: [List<Word>],
) -> Bool {
  fits(matching, old_texts, new_texts)
    and (every i, run in matching.old_runs.members {
      run == [i] and matching.old_runs.heads[i] == i
    })
    and (every j, run in matching.new_runs.members {
      run == [j] and matching.new_runs.heads[j] == j
    })
    and every j, partner in matching.old_of {
      if partner is some(i) { old_texts[i] == new_texts[j] }
    }
}

pub spec fn adds_only_copies(
  matching: Matching,
  earlier: Matching,
  old_texts: [List<Word>],
  new_texts: [List<Word>],
) -> Bool {
  fits(matching, old_texts, new_texts)
    and matching.adds_only_pairs(earlier)
    and every j, partner in matching.old_of {
      if partner is some(i) and earlier.old_of[j] is none { old_texts[i] == new_texts[j] }
    }
}

pub spec fn leaves_no_copies(
  matching: Matching,
  old_texts: [List<Word>],
  new_texts: [List<Word>],
) -> Bool {
  fits(matching, old_texts, new_texts) and every j, text in new_texts {
    if matching.old_of[j] is none { has_no_free_copy(matching, old_texts, text) }
  }
}

pub spec fn has_no_free_copy(matching: Matching, old_texts: [List<Word>], text: [Word]) -> Bool {
  every i, other in old_texts {
    if other == text { matching.new_of.get(i) is some(some(_)) }
  }
}
