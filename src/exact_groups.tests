import random
import ./ranking { free_spans, random_pairs, random_texts }

fn words_in(span: Span, texts: [List<Word>]) -> List<Word> {
  texts[span.start..span.end].flat_map(text => text)
}

// How many of the span's words come before each break inside it.
fn breaks_in(span: Span, texts: [List<Word>]) -> List<Int> {
  span.positions()[1..].map(at => words_in(Span { ..span, end: at }, texts).size)
}

test "bidding finds the same groups as ranking them all" (seed: u64) {
  var rng = random.new(seed)
  old_texts = random_texts(edit rng, 3, 2)
  new_texts = random_texts(edit rng, 3, 2)
  landmarks = random_pairs(edit rng, old_texts.size, new_texts.size)

  var ranked = List<Bid>()
  for old_span in free_spans(landmarks.new_of) {
    for new_span in free_spans(landmarks.old_of) {
      text = words_in(old_span, old_texts)
      if text != words_in(new_span, new_texts) { continue }
      new_breaks = breaks_in(new_span, new_texts)
      if breaks_in(old_span, old_texts).any(at => new_breaks.has(at)) { continue }
      rank = Rank { score: text.size }
      ranked.push(ranking.bid(Group { old_span, new_span }, rank, landmarks))
    }
  }

  var found = copy landmarks
  _ = match_free(edit found, old_texts, new_texts, landmarks)
  expect found == ranking.taken_in_order(ranked, landmarks)
}
