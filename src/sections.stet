// A section is what lies between the same two landmarks in both versions. This finds the sections
// that were edited or redrawn where they stand.
import ./exact_groups { smallest_match }
import ./groups { Group }
import ./matching { Matching }
import ./places
import ./runs { have_words }
import ./similar { Threshold }
import ./words { Word }

// Pairs each passage with the one in its place, in the sections where that settles a choice of copy
// and gives pairs that are just as alike. A passage that was replaced gets the one that replaced
// it.
pub fn pairs_in_place(
  landmarks: Matching,
  old_texts: [List<Word>],
  new_texts: [List<Word>],
  threshold: Threshold,
) -> List<Group> {
  (old_places, new_places) = places.among(landmarks)
  old_contents = places.free_by(old_places, place => place.gap)
  var pairs = List<Group>()
  for gap, news in places.free_by(new_places, place => place.gap) {
    olds = old_contents.get(gap) else continue
    if olds.size != news.size { continue }
    if is_settled_by_place(olds.map(i => old_texts[i]), news.map(j => new_texts[j]), threshold) {
      for k, i in olds { pairs.push(Group.pair(i, news[k])) }
    }
  }

  pairs
}

fn is_settled_by_place(olds: [List<Word>], news: [List<Word>], threshold: Threshold) -> Bool {
  require olds.size == news.size

  // A change that is made many times only has to be looked at once.
  changes =
    Set.of(List.filled_by(olds.size, k => (olds[k], news[k]))).keys().filter(((a, b)) => a != b)
  (was, now) = (changes.map(change => change.0), changes.map(change => change.1))
  if not repeats_any(olds, was) and not repeats_any(news, now) { return false }
  if Set.of(was).has_any(Set.of(now)) { return false }

  // Ties go to the nearest place, so a pair is only out of place if it is more alike for that.
  empty = Matching.new(was.size, now.size)
  similar.find_pairs(was, now, empty, empty, threshold).all(((i, j)) => i == j)
}

fn repeats_any(section: [List<Word>], texts: [List<Word>]) -> Bool {
  var counts = Map<List<Word>, Int>()
  for text in section { counts.increment(text) }
  texts.any(text => counts.get(text) != 1)
}

// Matches each section where it stands, if its passages are all free and it has the same words in
// both versions. Comparing gaps wouldn't find them all, since a landmark that is only expected, and
// still free, may lie inside one. So this reads on from each landmark while the words agree, and
// has a section wherever both versions come to another.
pub fn match_redrawn(
  edit matching: Matching,
  old_texts: [List<Word>],
  new_texts: [List<Word>],
  landmarks: Matching,
) {
  proved require have_words(old_texts), have_words(new_texts)
  proved require matching.is_sound(old_texts, new_texts, 100)
  claim matching.extends(old matching) and matching.is_sound(old_texts, new_texts, 100)

  var starts: List<(Size, Size)> = [(0, 0)], ends = Set<(Size, Size)>()
  ends.add((old_texts.size, new_texts.size))
  for landmark in groups.of(landmarks) {
    starts.push((landmark.old_span.end, landmark.new_span.end))
    ends.add((landmark.old_span.start, landmark.new_span.start))
  }

  for start in starts {
    var at = start, found = List<Group>()
    while smallest_match(matching, old_texts, new_texts, at.0, at.1) is some((group, _)) {
      found.push(group)
      at = (group.old_span.end, group.new_span.end)
      if not ends.has(at) { continue }
      for exact in found {
        groups.add_checked(edit matching, old_texts, new_texts, exact, 100)
      }

      found.clear()
    }
  }
}
