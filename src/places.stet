// Says where a passage stands among the matches that are known already, which serve as landmarks.
// That decides between partners whose texts are equally good.
//
// A Gap says which landmarks a passage is between, a Place adds where in the gap it is, and a Drift
// says how far apart an old and a new passage are.
import ./matching { Matching }
import ./runs { Runs, Span }

// A pair, a group or an end of the document, with its number among the landmarks of each version.
pub data Landmark { in_old: Size, in_new: Size }

const top = Landmark { in_old: 0, in_new: 0 }

// The stretch between two neighboring landmarks. One that both versions have is a section.
pub data Gap { above: Landmark, below: Landmark }

pub fn Gap.unshared_landmarks(self, other: Gap) -> Int {
  Int(@above != other.above) + Int(@below != other.below)
}

// Counts the landmarks that a passage has to cross to get from one gap to the other. It may go
// along with a landmark beside either, since a whole section can move.
pub fn Gap.landmarks_crossed(self, other: Gap) -> Int {
  min(@above.distance_to(other.above), @below.distance_to(other.below))
}

fn Landmark.distance_to(self, other: Landmark) -> Int {
  min((@in_old - other.in_old).abs(), (@in_new - other.in_new).abs())
}

// The steps count the passages between this one and each landmark. `region` counts the landmarks
// above that didn't move, so it still places a passage whose neighbors have both come from
// elsewhere. `itself` is the landmark that the passage is part of, if any.
pub data Place {
  gap: Gap,
  steps_above: Size = 0,
  steps_below: Size = 0,
  region: Size = 0,
  itself: Landmark? = none,
}

// Returns the place of each old passage, and of each new one.
pub fn among(landmarks: Matching) -> (List<Place>, List<Place>) {
  old_numbers = numbers(landmarks.new_of, landmarks.old_runs)
  new_numbers = numbers(landmarks.old_of, landmarks.new_runs)
  count = new_numbers.last() else 0
  bottom = Landmark { in_old: count + 1, in_new: count + 1 }

  moves = landmarks.moves()
  new_marks = List.filled_by(moves.size, j => landmarks.old_of[j].map(i => Mark {
    landmark: Landmark { in_old: old_numbers[i], in_new: new_numbers[landmarks.new_runs.heads[j]] },
    is_moved: moves[j],
  }))

  old_marks = landmarks.new_of.map(partner => new_marks[try partner])
  (
    places_of(old_marks, landmarks.old_runs, bottom),
    places_of(new_marks, landmarks.new_runs, bottom),
  )
}

// For each passage, counts the landmarks that begin at it or above it.
fn numbers(partners: [Size?], own_runs: Runs) -> List<Size> {
  var count: Size = 0
  List.filled_by(partners.size, at => {
    if partners[at] is not none and own_runs.is_head(at) { count += 1 }
    count
  })
}

// What a passage that is part of a landmark knows of it.
data Mark { landmark: Landmark, is_moved: Bool }

// Goes down a version to find what is above each passage, and then up to find what is below.
fn places_of(marks: [Mark?], own_runs: Runs, bottom: Landmark) -> List<Place> {
  var next = Place { gap: Gap { above: top, below: bottom } }
  var places = List<Place>()
  places.reserve(marks.size)
  for at, mark in marks {
    places.push(Place { ..next, itself: mark?.landmark })
    if mark is some(Mark { landmark, is_moved }) {
      next.gap.above = landmark
      next.steps_above = 0
      if own_runs.is_head(at) and not is_moved { next.region += 1 }
    } else {
      next.steps_above += 1
    }
  }

  var below = bottom, steps: Size = 0
  for at in reverse 0..places.size {
    edit place = places[at]
    place.gap.below = below
    place.steps_below = steps
    below = place.itself else below
    steps = if place.itself is none { steps + 1 } else { 0 }
  }

  places
}

// A run has the surroundings that it would have as one passage.
pub fn of_span(all_places: [Place], span: Span) -> Place {
  (first, last) = (all_places[span.start], all_places[span.end - 1])
  Place {
    ..first,
    gap: Gap { above: first.gap.above, below: last.gap.below },
    steps_below: last.steps_below,
    itself: if first.itself == last.itself { first.itself } else { none },
  }
}

// Lists the passages that aren't landmarks, by something that their places have in common.
pub fn free_by<K: Key + Copy + Owned>(
  all_places: [Place],
  key: fn(Place) -> K,
) -> Map<K, List<Size>> {
  var found = Map<K, List<Size>>()
  for at, place in all_places {
    if place.itself is none { found.get_or_insert(key(place), []).push(at) }
  }

  found
}

// Puts every passage in one gap. A landmark stands between two, and is given the one below it.
pub fn gaps(all_places: [Place]) -> List<Gap> {
  var found = List<Gap>()
  for stretch in all_places.chunks_by(place => place.itself) {
    (first, last) = (stretch[0], stretch[stretch.size - 1])
    found.grow_by(stretch.size, Gap {
      above: first.itself else first.gap.above,
      below: last.gap.below,
    })
  }

  found
}

// How far apart an old and a new passage are. Sharing a landmark counts for more than any offset.
pub data Drift { unshared_landmarks: Int = 0, offset: Int = 0 }

pub Drift is Ordered

pub fn Drift.minus(self, other: Drift) -> Drift {
  Drift {
    unshared_landmarks: @unshared_landmarks - other.unshared_landmarks,
    offset: @offset - other.offset,
  }
}

// The drift that settles a search's ties. Its offset tells apart even the copies within one gap.
// src/trades.stet only asks which gap a copy is in, so it has an offset of its own.
pub fn drift(a: Place, b: Place) -> Drift {
  // Nothing is nearer than the two sides of one landmark.
  if a.itself is not none and a.itself == b.itself { return Drift { offset: -1 } }

  from_above = (a.steps_above - b.steps_above).abs()
  from_below = (a.steps_below - b.steps_below).abs()
  Drift {
    unshared_landmarks: a.gap.unshared_landmarks(b.gap),
    offset: match (a.gap.above == b.gap.above, a.gap.below == b.gap.below) {
      (true, true) => min(from_above, from_below)
      (true, false) => from_above
      (false, true) => from_below
      (false, false) => (a.region - b.region).abs()
    },
  }
}

// The search for edits only ends if a pair ranks the same from either version.
pub proof fn drift_is_mutual(a: Place, b: Place) { claim drift(a, b) == drift(b, a) }
