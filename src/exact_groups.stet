// Matches runs that have the same words, but are divided into passages differently.
part proofs/exact_groups

import ./bids { Auction, Bid, Rank }
import ./groups { Group }
import ./matching { Matching }
import ./places { Place, drift }
import ./runs { Span, all_words, have_words }
import ./words { Word }

// Returns true if the versions have the same words in the same order, with some break between
// passages that only one of them has.
pub fn is_redivided(old_texts: [List<Word>], new_texts: [List<Word>]) -> Bool {
  claim result == (all_words(old_texts) == all_words(new_texts) and old_texts != new_texts)

  old_texts.flat_map(text => text) == new_texts.flat_map(text => text) and old_texts != new_texts
}

// Each of the first `count` passages has a partner.
pub spec fn are_matched(partners: [Size?], count: Int) -> Bool {
  every at in 0..count { partners.get(at) is some(some(_)) }
}

// Matches two versions that have the same words, by cutting them wherever both have a break.
pub fn match_in_place(old_texts: [List<Word>], new_texts: [List<Word>]) -> Matching {
  proved require have_words(old_texts), have_words(new_texts)
  proved require all_words(old_texts) == all_words(new_texts)
  claim result.is_sound(old_texts, new_texts, 100)
  claim are_matched(result.new_of, old_texts.size)
  claim are_matched(result.old_of, new_texts.size)

  var matching = Matching.new(old_texts.size, new_texts.size)
  var i: Size = 0, j: Size = 0
  while smallest_match(matching, old_texts, new_texts, i, j) is some((group, _)) {
    invariant are_matched(matching.new_of, i) and are_matched(matching.old_of, j)
    invariant are_free_and_same_from(matching, old_texts, new_texts, i, j)

    groups.add(edit matching, group)
    i = group.old_span.end
    j = group.new_span.end
  }

  matching
}

// Adds the exact groups among the passages that are still free, those with most words first.
// Returns the ones that needed no tie broken.
pub fn match_free(
  edit matching: Matching,
  old_texts: [List<Word>],
  new_texts: [List<Word>],
  landmarks: Matching,
) -> List<Group> {
  proved require have_words(old_texts), have_words(new_texts)
  proved require matching.is_sound(old_texts, new_texts, 100)
  claim matching.extends(old matching) and matching.is_sound(old_texts, new_texts, 100)

  var starts = Map<Word, List<Size>>()
  for j, text in new_texts {
    if matching.old_of[j] is none { starts.get_or_insert(text[0], []).push(j) }
  }

  (old_places, new_places) = places.among(landmarks)
  search = Search { old_texts, new_texts, old_places, new_places, starts }
  var auction = Auction.new()
  for i in 0..old_texts.size { auction.offer(search.best_bid(matching, i)) }
  clear = auction.clear_groups()
  while auction.next() is some(bid) {
    if bid.group.is_free(matching) {
      groups.add_checked(edit matching, old_texts, new_texts, bid.group, 100)
    } else {
      auction.offer(search.best_bid(matching, bid.group.old_span.start))
    }
  }

  clear
}

// `starts` has the new passages that were free at first, by the word that they begin with.
type Search {
  old_texts: [List<Word>],
  new_texts: [List<Word>],
  old_places: List<Place>,
  new_places: List<Place>,
  starts: Map<Word, List<Size>>,
}

// Returns the best group whose old run begins at this passage.
fn Search.best_bid(self, matching: Matching, i: Size) -> Bid? {
  if matching.new_of[i] is not none { return none }
  var best: Bid? = none
  for j in try @starts.get(@old_texts[i][0]) {
    (group, words) = smallest_match(matching, @old_texts, @new_texts, i, j) else continue
    old_place = places.of_span(@old_places, group.old_span)
    new_place = places.of_span(@new_places, group.new_span)
    bid = Bid { group, rank: Rank { score: words }, drift: drift(old_place, new_place) }
    best = bids.better(best, bid)
  }

  best
}

// Reads on from these two passages until both versions come to a break together. If they were free
// and the same that far, it returns the group and how many words that has.
pub fn smallest_match(
  matching: Matching,
  old_texts: [List<Word>],
  new_texts: [List<Word>],
  i: Size,
  j: Size,
) -> (Group, Int)? {
  claim if result is some((group, _)) {
    group.old_span.start == i
      and group.new_span.start == j
      and i < group.old_span.end <= old_texts.size
      and j < group.new_span.end <= new_texts.size
      and all_words(old_texts[i..group.old_span.end]) == all_words(new_texts[j..group.new_span.end])
  }

  claim if result is none and are_free_and_same_from(matching, old_texts, new_texts, i, j) {
    i == old_texts.size or j == new_texts.size
  }

  var old_end = i, new_end = j, words = 0

  // The words that are left of the last passage that each run has taken in.
  var old_left: [Word] = [], new_left: [Word] = []
  spec var common: List<Word> = []
  loop {
    invariant has_read(old_texts, i, old_end, common + old_left)
    invariant has_read(new_texts, j, new_end, common + new_left)
    invariant old_left.size + new_left.size > 0 or (old_end == i and new_end == j)

    if old_left.is_empty() {
      old_left = try free_text(old_texts, matching.new_of, old_end)
      old_end += 1
    }

    if new_left.is_empty() {
      new_left = try free_text(new_texts, matching.old_of, new_end)
      new_end += 1
    }

    proof splits_at(old_texts, i, old_end)
    proof splits_at(new_texts, j, new_end)
    step = min(old_left.size, new_left.size)
    if old_left[..step] != new_left[..step] { return none }
    words += step
    if old_left.size == new_left.size { break }
    spec common = common + old_left[..step]
    old_left = old_left[step..]
    new_left = new_left[step..]
  }

  old_span = Span { start: i, end: old_end }
  (Group { old_span, new_span: Span { start: j, end: new_end } }, words)
}

// Returns none where a run can't go on: after the last passage, or at one that has a partner.
fn free_text(texts: [List<Word>], partners: [Size?], at: Size) -> [Word]? {
  if at == texts.size or partners[at] is not none { return none }
  texts[at]
}
