// A section is what lies between the same two landmarks in both versions. This says how far two
// passages are from sharing one, and finds the sections that were edited where they stand.
import ./groups { Group }
import ./matching { Matching }
import ./similar { Threshold }
import ./words { Word }

// A gap lies between two neighboring landmarks of one version, and is numbered from the top. In the
// other version, the gap `from_above` follows its upper landmark, and `from_below` precedes its
// lower.
pub data Gap { number: Size, from_above: Size, from_below: Size }

// Returns the gap of each old passage, and of each new one. A landmark is given the gap below it.
pub fn gaps(landmarks: Matching) -> (List<Gap>, List<Gap>) {
  heads = groups.of(landmarks).map(group => (group.old_span.start, group.new_span.start))
  olds = gap_numbers(landmarks.new_of.size, heads.map(((i, _)) => i).sorted())
  news = gap_numbers(landmarks.old_of.size, heads.map(((_, j)) => j))
  (
    link(olds, heads.map(((i, j)) => (olds[i], news[j]))),
    link(news, heads.map(((i, j)) => (news[j], olds[i]))),
  )
}

fn gap_numbers(count: Size, heads: [Size]) -> List<Size> {
  List.filled_by(count, at => heads.partition_point(head => head <= at))
}

// `below` has the gap below each landmark, in this version and in the other.
fn link(numbers: [Size], below: [(Size, Size)]) -> List<Gap> {
  others: List<Size> = [0] + below.sorted().map(((_, other)) => other) + [below.size + 1]
  numbers.map(number => Gap {
    number,
    from_above: others[number],
    from_below: others[number + 1] - 1,
  })
}

// Of its two landmarks, counts those that a gap of the other version doesn't have on the same side.
pub fn Gap.unshared_landmarks(self, other: Gap) -> Int {
  Int(@from_above != other.number) + Int(@from_below != other.number)
}

// Counts the landmarks that a passage has to cross to get from one gap to the other. It may go
// along with a landmark beside either, since a whole section can move.
pub fn Gap.landmarks_crossed(self, other: Gap) -> Int {
  min(@steps_to(other), other.steps_to(self))
}

fn Gap.steps_to(self, other: Gap) -> Int {
  min((@from_above - other.number).abs(), (@from_below - other.number).abs())
}

// Pairs each passage with the one in its place, in the sections where that settles a choice of copy
// and gives pairs that are just as alike. A passage that was replaced gets the one that replaced
// it.
pub fn pairs_in_place(
  landmarks: Matching,
  old_texts: [List<Word>],
  new_texts: [List<Word>],
  threshold: Threshold,
) -> List<Group> {
  (old_gaps, new_gaps) = gaps(landmarks)
  old_contents = contents(old_gaps, landmarks.new_of)
  var pairs = List<Group>()
  for _, news in contents(new_gaps, landmarks.old_of) {
    gap = new_gaps[news[0]]
    olds = old_contents.get(gap.from_above) else continue
    if gap.from_above != gap.from_below or olds.size != news.size { continue }
    if is_settled_by_place(olds.map(i => old_texts[i]), news.map(j => new_texts[j]), threshold) {
      for k, i in olds { pairs.push(Group.pair(i, news[k])) }
    }
  }

  pairs
}

// The passages of each gap that has some, by its number.
fn contents(all_gaps: [Gap], partners: [Size?]) -> Map<Size, List<Size>> {
  var found = Map<Size, List<Size>>()
  for at, gap in all_gaps {
    if partners[at] is none { found.get_or_insert(gap.number, []).push(at) }
  }

  found
}

fn is_settled_by_place(olds: [List<Word>], news: [List<Word>], threshold: Threshold) -> Bool {
  require olds.size == news.size

  // A change that is made many times only has to be looked at once.
  changes =
    Set.of(List.filled_by(olds.size, k => (olds[k], news[k]))).keys().filter(((a, b)) => a != b)
  (was, now) = (changes.map(change => change.0), changes.map(change => change.1))
  if not repeats_any(olds, was) and not repeats_any(news, now) { return false }
  if Set.of(was).has_any(Set.of(now)) { return false }

  // Ties go to the nearest place, so a pair is only out of place if it is more alike for that.
  empty = Matching.new(was.size, now.size)
  similar.find_pairs(was, now, empty, empty, threshold).all(((i, j)) => i == j)
}

fn repeats_any(section: [List<Word>], texts: [List<Word>]) -> Bool {
  var counts = Map<List<Word>, Int>()
  for text in section { counts.increment(text) }
  texts.any(text => counts.get(text) != 1)
}
