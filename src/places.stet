// Says where a passage stands among those that are paired already, which serve as landmarks. That
// decides between partners whose texts are equally good.
import ./matching { Matching }
import ./runs { Runs, Span }

// The nearest landmark in one direction, and how many passages lie between. In both versions, a
// landmark is named by its position in the new one. The edge of the document is none, and a group
// is one landmark.
pub data Bearing { landmark: Size? = none, steps: Size = 0 }

// `region` counts the landmarks above that didn't move, so it still places a passage whose
// neighbors have both come from elsewhere. `itself` is the landmark that the passage is part of, if
// any.
pub data Place { above: Bearing, below: Bearing, region: Size, itself: Size? = none }

pub fn of_old(matching: Matching) -> List<Place> {
  among(matching.new_of, matching.old_runs, matching.moves())
}

pub fn of_new(matching: Matching) -> List<Place> {
  heads = matching.new_runs.heads
  landmarks = List.filled_by(heads.size, j => matching.old_of[j].map(_ => heads[j]))
  among(landmarks, matching.new_runs, matching.moves())
}

// A run has the surroundings that it would have as one passage.
pub fn of_span(all_places: [Place], span: Span) -> Place {
  (first, last) = (all_places[span.start], all_places[span.end - 1])
  Place {
    ..first,
    below: last.below,
    itself: if first.itself == last.itself { first.itself } else { none },
  }
}

fn among(landmarks: [Size?], own_runs: Runs, moves: [Bool]) -> List<Place> {
  above = bearings(landmarks)
  below = bearings(landmarks.reversed()).reversed()
  var places = List<Place>(), region: Size = 0
  for at, landmark in landmarks {
    places.push(Place { above: above[at], below: below[at], region, itself: landmark })
    if landmark is some(j) and own_runs.is_head(at) and not moves[j] { region += 1 }
  }

  places
}

// Returns each passage's bearing toward the start of the list.
fn bearings(landmarks: [Size?]) -> List<Bearing> {
  var found = List<Bearing>(), bearing = Bearing {}
  for landmark in landmarks {
    found.push(bearing)
    if landmark is none { bearing.steps += 1 } else { bearing = Bearing { landmark } }
  }

  found
}

// How far apart an old and a new place are. Sharing a landmark counts for more than any offset.
pub data Drift { unshared_landmarks: Int, offset: Int }

pub Drift is Ordered

pub fn drift(a: Place, b: Place) -> Drift {
  // Nothing is nearer than the two sides of one landmark.
  if a.itself is not none and a.itself == b.itself {
    return Drift { unshared_landmarks: 0, offset: -1 }
  }

  from_above = (a.above.steps - b.above.steps).abs()
  from_below = (a.below.steps - b.below.steps).abs()
  match (a.above.landmark == b.above.landmark, a.below.landmark == b.below.landmark) {
    (true, true) => Drift { unshared_landmarks: 0, offset: min(from_above, from_below) }
    (true, false) => Drift { unshared_landmarks: 1, offset: from_above }
    (false, true) => Drift { unshared_landmarks: 1, offset: from_below }
    (false, false) => Drift { unshared_landmarks: 2, offset: (a.region - b.region).abs() }
  }
}

// The search for edits only ends if a pair ranks the same from either version.
pub proof fn drift_is_mutual(a: Place, b: Place) { claim drift(a, b) == drift(b, a) }
