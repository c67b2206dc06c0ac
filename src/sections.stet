// A section is what lies between the same two landmarks in both versions. This finds those that
// were edited where they stand, since pairing their identical passages first could cross the copies
// over.
import ./matching { Matching }
import ./places
import ./similar { Threshold }
import ./words { Word }

// Pairs each passage with the one in its place, in the sections where that settles a choice of copy
// and gives pairs that are just as alike.
pub fn pairs_in_place(
  landmarks: Matching,
  old_texts: [List<Word>],
  new_texts: [List<Word>],
  threshold: Threshold,
) -> List<(Size, Size)> {
  old_gaps = gaps(landmarks.new_of, places.of_old(landmarks))
  var pairs = List<(Size, Size)>()
  for bounds, news in gaps(landmarks.old_of, places.of_new(landmarks)) {
    olds = old_gaps.get(bounds) else continue
    if olds.size != news.size { continue }
    if needs_places(olds.map(i => old_texts[i]), news.map(j => new_texts[j]), threshold) {
      for k, i in olds { pairs.push((i, news[k])) }
    }
  }

  pairs
}

// The passages that aren't landmarks, by the nearest landmarks above and below.
fn gaps(partners: [Size?], all_places: [places.Place]) -> Map<(Size?, Size?), List<Size>> {
  var found = Map<(Size?, Size?), List<Size>>()
  for at, place in all_places {
    if partners[at] is not none { continue }
    found.get_or_insert((place.above.landmark, place.below.landmark), []).push(at)
  }

  found
}

fn needs_places(olds: [List<Word>], news: [List<Word>], threshold: Threshold) -> Bool {
  require olds.size == news.size

  changed = List.filled_by(olds.size, k => k).filter(k => olds[k] != news[k])
  (was, now) = (changed.map(k => olds[k]), changed.map(k => news[k]))
  (repeats_any(olds, was) or repeats_any(news, now)) and are_best_in_place(was, now, threshold)
}

fn repeats_any(section: [List<Word>], texts: [List<Word>]) -> Bool {
  var counts = Map<List<Word>, Int>()
  for text in section { counts.increment(text) }
  texts.any(text => counts.get(text) != 1)
}

// Ties go to the nearest place, so a pair is only out of place if it is more alike for that.
fn are_best_in_place(was: [List<Word>], now: [List<Word>], threshold: Threshold) -> Bool {
  if Set.of(was).has_any(Set.of(now)) { return false }
  empty = Matching.new(was.size, now.size)
  similar.find_pairs(was, now, empty, empty, threshold).all(((i, j)) => i == j)
}
