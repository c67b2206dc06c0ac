// Pairs the passages that were edited: the most similar free pair first, then the next, and so on.
//
// Listing every pair in order would take quadratic memory. But two passages that are each other's
// best partner get paired in that order whatever else happens, so this follows a chain of best
// partners until it comes to such a pair (the nearest-neighbor chain algorithm).
part proofs/similar

import ./distance { Percent, percent_alike, similarity }
import ./matching { Matching }
import ./places { Drift, Place, drift }
import ./word_index { WordIndex }
import ./words { Word }

// How similar two passages must be for one to count as an edit of the other.
pub type Threshold = Int where 1 <= it <= 100

// Equal texts are left out, since src/copies.stet pairs those.
pub spec fn is_edit(text: [Word], other: [Word], threshold: Int) -> Bool {
  text != other and percent_alike(text, other) >= threshold
}

// Returns the pairs, as old and new positions, among the passages that `matching` leaves free. Ties
// go by where they stand among the `landmarks`.
pub fn find_pairs(
  old_texts: [List<Word>],
  new_texts: [List<Word>],
  matching: Matching,
  landmarks: Matching,
  threshold: Threshold,
) -> List<(Size, Size)> {
  claim every pair in result {
    pair.0 < old_texts.size
      and pair.1 < new_texts.size
      and percent_alike(old_texts[pair.0], new_texts[pair.1]) >= threshold
  }

  // No two passages that are left over are alike enough to be a pair.
  claim every i, old_text in old_texts {
    every j, new_text in new_texts {
      if is_edit(old_text, new_text, threshold) {
        matching.new_of.get(i) is some(some(_))
          or matching.old_of.get(j) is some(some(_))
          or result.any(pair => pair.0 == i or pair.1 == j)
      }
    }
  }

  (old_places, new_places) = places.among(landmarks)
  var old_side = Side { index: WordIndex.new(old_texts, matching.new_of), places: old_places }
  var new_side = Side { index: WordIndex.new(new_texts, matching.old_of), places: new_places }
  var pairs = List<(Size, Size)>()
  for first in 0..old_texts.size {
    invariant is_searching(old_side, new_side, old_texts, new_texts, matching, pairs)

    if not old_side.index.is_free[first] { continue }

    // The chain alternates between the versions, and begins in the old one.
    var chain: List<Size> = [first]
    while chain.last() is some(last) {
      // Each earlier passage is paired, or has no partner left.
      invariant every k in 0..first {
        not old_side.index.is_free[k] or new_side.has_no_partner(old_texts[k], threshold)
      }

      invariant if chain.is_empty() { not old_side.index.is_free[first] } else { chain[0] == first }

      is_old = chain.size % 2 == 1
      best = if is_old {
        new_side.best_partner(old_texts[last], old_side.places[last], threshold)
      } else {
        old_side.best_partner(new_texts[last], new_side.places[last], threshold)
      }

      partner = best else {
        if chain.size > 1 {
          panic("a later passage in the chain could pair with the one before it")
        }

        break
      }

      if chain.get(chain.size - 2) == partner {
        (i, j) = if is_old { (last, partner) } else { (partner, last) }
        proof distance.alike_both_ways(old_texts[i], new_texts[j])
        pairs.push((i, j))
        old_side.index.mark_taken(i)
        new_side.index.mark_taken(j)
        chain.truncate(chain.size - 2)
      } else {
        chain.push(partner)
      }
    }
  }

  pairs
}

// Returns edits that need no tie broken: neither text is in the other version, and each is more
// like its partner than like any other passage that is still free.
pub fn find_clear_edits(
  old_texts: [List<Word>],
  new_texts: [List<Word>],
  matching: Matching,
  threshold: Threshold,
) -> List<(Size, Size)> {
  claim every pair in result {
    pair.0 < old_texts.size
      and pair.1 < new_texts.size
      and percent_alike(old_texts[pair.0], new_texts[pair.1]) >= threshold
      and not new_texts.has(old_texts[pair.0])
      and not old_texts.has(new_texts[pair.1])
  }

  (old_places, new_places) = places.among(matching)
  var old_side = Side { index: WordIndex.new(old_texts, matching.new_of), places: old_places }
  var new_side = Side { index: WordIndex.new(new_texts, matching.old_of), places: new_places }
  in_old = Set.of(old_texts)
  in_new = Set.of(new_texts)
  var pairs = List<(Size, Size)>()
  for i, text in old_texts {
    if in_new.has(text) { continue }
    j = new_side.sole_best(text, old_side.places[i], threshold) else continue
    if in_old.has(new_texts[j]) { continue }
    if old_side.sole_best(new_texts[j], new_side.places[j], threshold) != i { continue }
    pairs.push((i, j))
    old_side.index.mark_taken(i)
    new_side.index.mark_taken(j)
  }

  pairs
}

// Returns those of the clear edits that needn't be looked for again, now that groups have taken
// some passages. Each was clear without the pairs before it, so once one of those has left a
// passage behind, the rest may have a rival.
pub fn still_clear(clear_edits: [(Size, Size)], matching: Matching) -> List<(Size, Size)> {
  claim every pair in result { clear_edits.has(pair) }

  var pairs = List<(Size, Size)>()
  for (i, j) in clear_edits {
    is_free = matching.new_of[i] is none
    if is_free != (matching.old_of[j] is none) { break }
    if is_free { pairs.push((i, j)) }
  }

  pairs
}

// One version, as a search for pairs sees it.
type Side { index: WordIndex, places: List<Place> }

// The better partner is the more similar, then the nearer, and then the earlier. The chain only
// ends because there are no ties, and because a pair ranks the same from either version.
data Candidate { passage: Size, similarity: Percent, drift: Drift }

fn Candidate.beats(self, other: Candidate) -> Bool {
  (-@similarity, @drift, @passage) < (-other.similarity, other.drift, other.passage)
}

// Returns the free passage that is the best partner for a text that stands at `place`.
fn Side.best_partner(self, text: [Word], place: Place, threshold: Threshold) -> Size? {
  claim if result is some(passage) {
    passage < @index.texts.size and percent_alike(text, @index.texts[passage]) >= threshold
  }

  claim if result is none { @has_no_partner(text, threshold) }

  var best: Candidate? = none
  for hope in @hopes(text, place, threshold) {
    if best is some(leader) and leader.beats(hope) { continue }
    actual = Candidate { ..hope, similarity: similarity(text, @index.texts[hope.passage]) }
    if actual.similarity < threshold { continue }
    if best is some(leader) and leader.beats(actual) { continue }
    best = actual
  }

  best?.passage
}

// Returns the free passage that is most like the text, unless another is just as like it.
fn Side.sole_best(self, text: [Word], place: Place, threshold: Threshold) -> Size? {
  claim if result is some(passage) {
    passage < @index.texts.size and percent_alike(text, @index.texts[passage]) >= threshold
  }

  var best: Size? = none, highest = threshold - 1
  for hope in @hopes(text, place, threshold) {
    invariant highest >= threshold - 1

    if hope.similarity < highest or (hope.similarity == highest and best is none) { continue }
    actual = similarity(text, @index.texts[hope.passage])
    if actual < highest { continue }
    best = if actual > highest { hope.passage } else { none }
    highest = actual
  }

  best
}

// Lists the free passages that may reach the threshold, each with the most that its similarity
// could be: a word can only go unedited if both texts have it. The best hope comes first, so that
// most of the others never need an edit distance.
fn Side.hopes(self, text: [Word], place: Place, threshold: Threshold) -> List<Candidate> {
  claim every passage, other in @index.texts {
    if @index.is_free[passage] and is_edit(text, other, threshold) {
      result.any(hope => hope.passage == passage)
    }
  }

  in_common = @index.count_common_words(text)
  var hopes = List<Candidate>()
  for passage, common in in_common {
    // The two shortcuts below skip no passage that is alike enough.
    prove if @index.is_free[passage] and is_edit(text, @index.texts[passage], threshold) {
      common > 0 and common * 100 >= threshold * max(text.size, @index.texts[passage].size)
    }

    if common == 0 or not @index.is_free[passage] { continue }
    longer = max(text.size, @index.texts[passage].size)
    if common * 100 < threshold * longer { continue }
    hope = Candidate {
      passage,
      similarity: common * 100 / longer,
      drift: drift(@places[passage], place),
    }

    hopes.push(hope)
    if hope.beats(hopes[0]) { hopes.swap(0, hopes.size - 1) }
  }

  hopes
}
