// What the plain models of the searches for groups share. They list every match, and rank them all.
import random { Rng }
import ./bids { Bid, Rank }
import ./groups { Group }
import ./matching { Matching }
import ./places { Gap, Place }
import ./runs { Span }
import ./words { Word }

// With so few different words, there are many ties and overlaps.
pub fn random_texts(edit rng: Rng, max_words: Size, different_words: Size) -> List<List<Word>> {
  var texts = List<List<Word>>()
  for _ in 0..rng.between(1, 12) {
    texts.push(List.filled_by(rng.between(1, max_words), _ => Word(rng.below(different_words))))
  }

  texts
}

pub fn random_pairs(edit rng: Rng, old_count: Size, new_count: Size) -> Matching {
  var matching = Matching.new(old_count, new_count)
  for _ in 0..rng.below(4) {
    (i, j) = (rng.below(old_count), rng.below(new_count))
    if matching.new_of[i] is none and matching.old_of[j] is none { matching.pair(i, j) }
  }

  matching
}

// Every run of passages that have no partner.
pub fn free_spans(partners: [Size?]) -> List<Span> {
  var spans = List<Span>()
  for start in 0..partners.size {
    for end in start + 1..=partners.size {
      if partners[start..end].all(partner => partner is none) { spans.push(Span { start, end }) }
    }
  }

  spans
}

fn place(all_places: [Place], span: Span) -> Place {
  (first, last) = (all_places[span.start], all_places[span.end - 1])
  Place {
    gap: Gap { above: first.gap.above, below: last.gap.below },
    steps_above: first.steps_above,
    steps_below: last.steps_below,
    region: first.region,
  }
}

pub fn bid(group: Group, rank: Rank, landmarks: Matching) -> Bid {
  (old_places, new_places) = places.among(landmarks)
  old_place = place(old_places, group.old_span)
  new_place = place(new_places, group.new_span)
  Bid { group, rank, drift: places.drift(old_place, new_place) }
}

pub fn taken_in_order(all_bids: [Bid], earlier: Matching) -> Matching {
  ranked = all_bids.sorted_by(one => {
    (was, now) = (one.group.old_span, one.group.new_span)
    (-one.rank.score, one.rank.parts, one.drift, was.start + now.start, was.start, was.end)
  })

  var matching = copy earlier
  for one in ranked {
    if one.group.is_free(matching) { groups.add(edit matching, one.group) }
  }

  matching
}
