// Matches what is left after the exact groups: edited pairs, and the groups that match one passage
// with a run. The most similar goes first, and then the one with fewest passages.
//
// The pairs are found first, as a draft. A group then has to be more similar than the pair of each
// of its passages, which rules out most runs without comparing their words.
import ./bids { Auction, Bid, Rank }
import ./distance { Percent, edit_distance, percent_alike, similarity }
import ./groups { Group }
import ./matching { Matching, pairs_keep_it_sound }
import ./places { Place, drift }
import ./runs { Span, have_words }
import ./similar { Threshold }
import ./word_index { WordIndex }
import ./words { Word }

const max_parts = 10

// Returns the groups that needed no tie broken.
pub fn match_free(
  edit matching: Matching,
  old_texts: [List<Word>],
  new_texts: [List<Word>],
  landmarks: Matching,
  clear_edits: [(Size, Size)],
  threshold: Threshold,
) -> List<Group> {
  proved require have_words(old_texts), have_words(new_texts)
  proved require matching.is_sound(old_texts, new_texts, threshold)
  proved require pairs_reach(clear_edits, old_texts, new_texts, threshold)
  claim matching.extends(old matching) and matching.is_sound(old_texts, new_texts, threshold)
  claim leaves_no_edits(matching, old_texts, new_texts, threshold)

  var clear = List<Group>()
  loop {
    invariant matching.extends(old matching) and matching.is_sound(old_texts, new_texts, threshold)

    var draft = copy matching
    draft.pair_all(similar.still_clear(clear_edits, matching))
    draft.pair_all(similar.find_pairs(old_texts, new_texts, draft, landmarks, threshold))

    outcome = challenge(draft, matching, old_texts, new_texts, landmarks, threshold)
    if outcome.settled.is_empty() {
      proof pairs_keep_it_sound(draft, matching, old_texts, new_texts, threshold)
      matching = draft
      return clear
    }

    clear.extend(outcome.clear)
    for group in outcome.settled {
      groups.add_checked(edit matching, old_texts, new_texts, group, threshold)
    }
  }
}

pub spec fn pairs_reach(
  pairs: [(Size, Size)],
  old_texts: [List<Word>],
  new_texts: [List<Word>],
  threshold: Int,
) -> Bool {
  every pair in pairs {
    pair.0 < old_texts.size
      and pair.1 < new_texts.size
      and percent_alike(old_texts[pair.0], new_texts[pair.1]) >= threshold
  }
}

// No two passages that are left over are alike enough to be a pair.
pub spec fn leaves_no_edits(
  matching: Matching,
  old_texts: [List<Word>],
  new_texts: [List<Word>],
  threshold: Int,
) -> Bool {
  every i, old_text in old_texts {
    every j, new_text in new_texts {
      if similar.is_edit(old_text, new_text, threshold) {
        matching.new_of.get(i) is some(some(_)) or matching.old_of.get(j) is some(some(_))
      }
    }
  }
}

// `settled` has the groups that beat a draft's pairs, and the pairs that still stand. It is empty
// if no group did.
data Outcome { settled: List<Group> = [], clear: List<Group> = [] }

// A group may leave a passage without its partner. What is no more similar than those two were has
// to wait for a new draft.
fn challenge(
  draft: Matching,
  earlier: Matching,
  old_texts: [List<Word>],
  new_texts: [List<Word>],
  landmarks: Matching,
  threshold: Threshold,
) -> Outcome {
  var old_scores = List<Percent>.filled(old_texts.size, 0)
  var new_scores = List<Percent>.filled(new_texts.size, 0)
  for i, partner in draft.new_of {
    if partner is some(j) and earlier.new_of[i] is none {
      old_scores[i] = similarity(old_texts[i], new_texts[j])
      new_scores[j] = old_scores[i]
    }
  }

  (old_places, new_places) = places.among(landmarks)
  search = Search {
    olds: RunFinder.new(WordIndex.new(old_texts, earlier.new_of), old_places, old_scores),
    news: RunFinder.new(WordIndex.new(new_texts, earlier.old_of), new_places, new_scores),
    threshold,
  }

  var auction = Auction.new(), matching = copy earlier
  for i in 0..old_texts.size { auction.offer(search.best_bid(matching, :split, i)) }
  for j in 0..new_texts.size { auction.offer(search.best_bid(matching, :merged, j)) }

  var outcome = Outcome { clear: auction.clear_groups() }, unsettled = 0
  while auction.next() is some(bid) and bid.rank.score > unsettled {
    Group { old_span, new_span } = bid.group
    if groups.add_if_free(edit matching, bid.group) {
      outcome.settled.push(bid.group)
      unsettled = max(unsettled, best_broken(old_span, new_span, draft.new_of, old_scores))
      unsettled = max(unsettled, best_broken(new_span, old_span, draft.old_of, new_scores))
    } else if old_span == Span.of(old_span.start) {
      auction.offer(search.best_bid(matching, :split, old_span.start))
    } else {
      auction.offer(search.best_bid(matching, :merged, new_span.start))
    }
  }

  if outcome.settled.is_empty() { return outcome }
  for i, score in old_scores {
    if score > unsettled and matching.new_of[i] is none and draft.new_of[i] is some(j) {
      outcome.settled.push(Group.pair(i, j))
    }
  }

  outcome
}

// Of the span's pairs whose partner is outside the other span, returns the highest score.
fn best_broken(span: Span, other: Span, partners: [Size?], scores: [Percent]) -> Percent {
  var best: Percent = 0
  for at in span.start..span.end {
    if partners[at] is some(partner) and not other.has(partner) { best = max(best, scores[at]) }
  }

  best
}

type Search { olds: RunFinder, news: RunFinder, threshold: Threshold }

// Finds the runs of one version that a passage of the other may match. A passage's score is the
// similarity of its pair in the draft, or 0. The free runs are in order of their words.
type RunFinder {
  index: WordIndex,
  places: List<Place>,
  scores: [Percent],
  free_runs: List<FreeRun>,
}

// `score` is the highest of its passages'.
data FreeRun { span: Span, words: Int, score: Percent }

fn RunFinder.new(
  take index: WordIndex,
  take own_places: List<Place>,
  scores: [Percent],
) -> RunFinder {
  var free_runs = List<FreeRun>()
  for start in 0..index.texts.size {
    var run = FreeRun { span: Span.of(start), words: 0, score: 0 }
    for at in start..min(start + max_parts, index.texts.size) {
      if not index.is_free[at] { break }
      run.span.end = at + 1
      run.words += index.texts[at].size
      run.score = max(run.score, scores[at])
      if run.span.size() > 1 { free_runs.push(run) }
    }
  }

  free_runs.sort_by_int(run => run.words)
  RunFinder { index, places: own_places, scores, free_runs }
}

type Shape = split | merged

// Returns the best group that this old passage was split into, or that this new one was merged
// from.
fn Search.best_bid(self, matching: Matching, shape: Shape, at: Size) -> Bid? {
  is_split = shape is :split
  own = if is_split { @olds } else { @news }
  other = if is_split { @news } else { @olds }
  if (if is_split { matching.new_of[at] } else { matching.old_of[at] }) is not none { return none }

  text = own.index.texts[at]
  least = max(@threshold, own.scores[at] + 1)
  var best: Bid? = none
  for (run, hope) in other.hopes(text, least) {
    (old_span, new_span) = if is_split { (Span.of(at), run.span) } else { (run.span, Span.of(at)) }
    var bid = Bid {
      group: Group { old_span, new_span },
      rank: Rank { score: hope, parts: run.span.size() },
      drift: drift(own.places[at], places.of_span(other.places, run.span)),
    }

    if not bid.matters(best) or not bid.group.is_free(matching) { continue }
    score = similarity(text, run.span.words(other.index.texts))
    bid.rank.score = score
    if score < least or score <= run.score or not bid.matters(best) { continue }
    if all_belong(text, run.span.positions(), other.index.texts) { best = bids.better(best, bid) }
  }

  best
}

// A part belongs if leaving it out would raise the edit distance by more than a third of its words.
fn all_belong(text: [Word], parts: [Size], texts: [List<Word>]) -> Bool {
  edits = edit_distance(text, runs.join(parts, texts))
  parts.all(part => {
    others = runs.join(parts.filter(at => at != part), texts)
    limit = edits + texts[part].size / 3

    // The difference in length is usually enough, and is much quicker to find.
    text.size - others.size > limit or edit_distance(text, others) > limit
  })
}

// Lists the runs that may be `least` alike to the text, and more than their own score, each with
// the most that its similarity could be. The best hope comes first.
fn RunFinder.hopes(self, text: [Word], least: Int) -> List<(FreeRun, Int)> {
  // Leaving a part out costs at most its unedited words, less its inserted ones. So if all the
  // parts belong, the run is less than half as long again as the text.
  start = @free_runs.partition_point(run => run.words * 100 < text.size * least)
  var hopes = List<(FreeRun, Int)>()
  for run in @free_runs[start..] {
    if run.words * 2 >= text.size * 3 or run.words * least > text.size * 100 { break }
    hope = run.most_alike(text, text.size)
    if hope > run.score { hopes.push((run, hope)) }
  }

  if hopes.is_empty() { return hopes }

  // A close match can only lack a few words, and the rarest are the quickest to look for.
  may_lack = text.size * (100 - least) / 100
  if may_lack * 4 < text.size {
    @narrow(edit hopes, text, @index.rarest_words(text, may_lack * 2 + 1), least)
  }

  if not hopes.is_empty() { @narrow(edit hopes, text, text, least) }
  hopes.sort_by_int(((_, hope)) => -hope)
  hopes
}

// Lowers the hopes by those words of the sample that each run lacks. The sample is from the text.
fn RunFinder.narrow(
  self,
  edit hopes: List<(FreeRun, Int)>,
  text: [Word],
  sample: [Word],
  least: Int,
) {
  in_common = @index.count_common_words(sample)
  unsampled = text.size - sample.size
  hopes = hopes.filter_map(((run, _)) => {
    var common = unsampled
    for at in run.span.start..run.span.end {
      if (in_common[at] + unsampled) * 3 < @index.texts[at].size { return none }
      common += in_common[at]
    }

    hope = run.most_alike(text, common)
    if hope >= least and hope > run.score { (run, hope) } else { none }
  })
}

// A word can only go unedited if both the run and the text have it.
fn FreeRun.most_alike(self, text: [Word], common_words: Int) -> Int {
  min(common_words, min(@words, text.size)) * 100 / max(@words, text.size)
}
