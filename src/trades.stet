// Brings each repeated clause back to its own section.
//
// A stray is a pair or a group whose sides don't share the nearest landmark above or below. The
// searches take the most similar match first, so one of those can have the copy that a later match
// needs. Here they trade partners that are just as alike, for as long as that brings them nearer.
import ./copies
import ./distance { similarity }
import ./groups { Group }
import ./matching { Matching }
import ./places { Drift, Gap, Landmark, Place }
import ./runs { Span }
import ./word_index { WordIndex }
import ./words { Word }

// Returns all the matches after trading, or none if there was no trade to make. `clear` and
// `clear_groups` have the matches that the texts alone decide.
pub fn improve(
  matching: Matching,
  old_texts: [List<Word>],
  new_texts: [List<Word>],
  clear: Matching,
  clear_groups: [Group] = [],
) -> List<Group>? {
  matches = groups.of(matching)
  var strays = strays_among(matches, clear)
  if strays.is_empty() { return none }

  // These show where their neighbors came from too.
  forced = without_choice(strays, matching, old_texts, new_texts)
  landmarks = groups.added_to(clear, clear_groups + forced)

  (old_places, new_places) = places.among(landmarks)
  strays.retain(stray => is_stray(stray, landmarks, old_places, new_places))
  (old_spans, new_spans) =
    (strays.map(stray => stray.old_span), strays.map(stray => stray.new_span))
  var olds = Market.new(old_texts, old_places, matching.new_of, old_spans, is_old: true)
  var news = Market.new(new_texts, new_places, matching.old_of, new_spans, is_old: false)
  var has_traded = false
  while olds.trade(news) or news.trade(olds) { has_traded = true }
  if not has_traded { return none }

  before = Set.of(strays)
  matches.filter(group => not before.has(group))
    + List.filled_by(strays.size, k => Group { old_span: olds.spans[k], new_span: news.spans[k] })
}

fn strays_among(matches: [Group], landmarks: Matching) -> List<Group> {
  (old_places, new_places) = places.among(landmarks)
  matches.filter(group => is_stray(group, landmarks, old_places, new_places))
}

fn is_stray(group: Group, landmarks: Matching, old_places: [Place], new_places: [Place]) -> Bool {
  (was, now) = (old_places[group.old_span.start].gap, new_places[group.new_span.start].gap)
  was.unshared_landmarks(now) == 2 and group.is_free(landmarks)
}

// Returns the identical pairs that have no other copy to trade for, in either version.
fn without_choice(
  strays: [Group],
  matching: Matching,
  old_texts: [List<Word>],
  new_texts: [List<Word>],
) -> List<Group> {
  old_partners = settled(matching.new_of, strays.map(stray => stray.old_span))
  new_partners = settled(matching.old_of, strays.map(stray => stray.new_span))
  olds = copies.free_by_text(old_texts, old_partners)
  news = copies.free_by_text(new_texts, new_partners)
  strays.filter(stray => {
    text = old_texts[stray.old_span.start]
    olds.get(text) is some([_]) and news.get(text) is some([_])
  })
}

// Returns the partners that no trade can change, which is all but those in the strays' spans.
fn settled(partners: [Size?], spans: [Span]) -> List<Size?> {
  var kept = copy partners
  for span in spans { kept[span.start..span.end].fill(none) }
  kept
}

// Who has a passage. A stray is named by its position among the others.
type Holder = settled | nobody | stray(Size)

fn holders(partners: [Size?], spans: [Span]) -> List<Holder> {
  var found = partners.map(partner => if partner is none { Holder.nobody } else { Holder.settled })
  for k, span in spans { found[span.start..span.end].fill(:stray(k)) }
  found
}

// The passages of one version that can be traded. `spans` has this version's side of each stray.
// `copies` and `index` find the passages that aren't settled, by their text and by their words.
type Market {
  is_old: Bool,
  texts: [List<Word>],
  gaps: List<Gap>,
  handicaps: List<Int>,
  spans: List<Span>,
  holders: List<Holder>,
  copies: Map<List<Word>, List<Size>>,
  index: WordIndex,
}

fn Market.new(
  texts: [List<Word>],
  own_places: [Place],
  partners: [Size?],
  take spans: List<Span>,
  is_old: Bool,
) -> Market {
  gaps = places.gaps(own_places)

  // A passage is lone if it has no partner, and no stray is a copy of it.
  wanted = Set.of(spans.flat_map(span => texts[span.start..span.end]))
  is_lone = List.filled_by(texts.size, at => partners[at] is none and not wanted.has(texts[at]))
  settled_partners = settled(partners, spans)
  Market {
    is_old,
    texts,
    handicaps: handicaps(gaps, is_lone),
    gaps,
    spans,
    copies: copies.free_by_text(texts, settled_partners),
    holders: holders(partners, spans),
    index: WordIndex.new(texts, settled_partners),
  }
}

// Text tends to be deleted or added in blocks. So a passage between two lone ones probably went
// with them, and counts as one landmark farther away for each passage in its gap. With a lone one
// on just one side, it only loses a tie. The handicaps are in halves of a landmark.
fn handicaps(gaps: [Gap], is_lone: [Bool]) -> List<Int> {
  var found = List<Int>()
  for gap in gaps.chunks_by(each => each.above) {
    flags = is_lone[found.size..found.size + gap.size]
    var above = 0, below = flags.count(flag => flag)
    for flag in flags {
      below -= Int(flag)
      found.push(if above > 0 and below > 0 { 2 * gap.size } else { Int(above + below > 0) })
      above += Int(flag)
    }
  }

  found
}

// Gives each stray in turn the best trade for its side in this version. Returns true if there was
// one. Each lowers the total of the strays' drifts, so they come to an end.
fn Market.trade(edit self, other: Market) -> Bool {
  var has_traded = false
  for k in 0..@spans.size {
    offer = @best_offer(other, k) else continue
    (own, holder) = (@spans[k], @holders[offer.start])
    @give(own, holder)
    @give(offer, :stray(k))
    has_traded = true
  }

  has_traded
}

fn Market.give(edit self, span: Span, holder: Holder) {
  @holders[span.start..span.end].fill(holder)
  if holder is :stray(k) { @spans[k] = span }
}

fn Market.best_offer(self, other: Market, k: Size) -> Span? {
  own = @spans[k]
  own_drift = @drift(own, other, k)
  var best: Span? = none, most = Drift {}
  for start in @lookalikes(other, k) {
    offer = Span { start, end: start + own.size() }
    if not @is_on_offer(offer) { continue }
    rival: Size? = if @holders[start] is :stray(r) { r } else { none }
    var gain = own_drift.minus(@drift(offer, other, k))
    if rival is some(r) {
      loss = @drift(own, other, r).minus(@drift(offer, other, r))
      gain = gain.minus(loss)
    }

    if gain <= most or not @are_as_alike(own, offer, other, k) { continue }
    if rival is some(r) and not @are_as_alike(own, offer, other, r) { continue }
    best = offer
    most = gain
  }

  best
}

// Where a run may begin that is near the stray's other side, and as like it as its own is.
fn Market.lookalikes(self, other: Market, k: Size) -> List<Size> {
  (own, partner) = (@spans[k], other.spans[k].words(other.texts))
  home = other.gaps[other.spans[k].start]
  text = @texts[own.start]
  if text == partner or own != Span.of(own.start) {
    return @nearest(@copies.get(text) else panic("a stray's passages aren't settled"), home)
  }

  score = similarity(text, partner)
  var found = List<Size>()
  for at, common in @index.count_common_words(partner) {
    if common * 100 >= score * max(partner.size, @texts[at].size) { found.push(at) }
  }

  @nearest(found, home)
}

// Trying every copy would take minutes for a table that has thousands of the same cell.
const neighbors_tried = 8

// Of these positions, which are in order, returns those that share a landmark with a gap of the
// other version, and their neighbors on each side.
fn Market.nearest(self, positions: [Size], home: Gap) -> List<Size> {
  var found = List<Size>()
  for number in [@number_of(home.above), @number_of(home.below) - 1] {
    start = positions.partition_point(at => @number_of(@gaps[at].above) < number)
    end = positions.partition_point(at => @number_of(@gaps[at].above) <= number)
    found.extend(positions[..start].last_items(neighbors_tried))
    found.extend(positions[start..].first_items(end - start + neighbors_tried))
  }

  found
}

fn Market.number_of(self, landmark: Landmark) -> Int {
  if @is_old { landmark.in_old } else { landmark.in_new }
}

// Returns true if nobody has any of these passages, or they are the whole side of a stray.
fn Market.is_on_offer(self, span: Span) -> Bool {
  if @holders[span.start] is :stray(k) { return @spans[k] == span }
  span.end <= @holders.size and @holders[span.start..span.end].all(holder => holder is :nobody)
}

// How far the span is from the stray's other side, with an offset in halves of a landmark. This has
// to be the same from either version, or the trades could go on forever.
fn Market.drift(self, span: Span, other: Market, k: Size) -> Drift {
  (at, partner) = (span.start, other.spans[k].start)
  (gap, other_gap) = (@gaps[at], other.gaps[partner])
  Drift {
    unshared_landmarks: gap.unshared_landmarks(other_gap),
    offset: 2 * gap.landmarks_crossed(other_gap) + @handicaps[at] + other.handicaps[partner],
  }
}

fn Market.are_as_alike(self, a: Span, b: Span, other: Market, k: Size) -> Bool {
  if @texts[a.start..a.end] == @texts[b.start..b.end] { return true }
  partner = other.spans[k].words(other.texts)
  similarity(a.words(@texts), partner) == similarity(b.words(@texts), partner)
}
