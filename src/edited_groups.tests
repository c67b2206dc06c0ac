import random
import ./ranking { free_spans, random_pairs, random_texts }

fn belongs(text: [Word], parts: [List<Word>], at: Size) -> Bool {
  without = parts[..at].flat_map(part => part) + parts[at + 1..].flat_map(part => part)
  rise = edit_distance(text, without) - edit_distance(text, parts.flat_map(part => part))
  F64(rise) > F64(parts[at].size) / 3.0
}

fn is_allowed(olds: [List<Word>], news: [List<Word>]) -> Bool {
  [text] = olds else return news.size == 1 and is_allowed(news, olds)
  news.size == 1
    or (news.size <= 10 and List.filled_by(news.size, at => belongs(text, news, at)).all(it => it))
}

test "challenging the drafts finds the same matches as ranking them all" (seed: u64) {
  var rng = random.new(seed)
  for _ in 0..20 {
    different_words = rng.between(2, 6)
    old_texts = random_texts(edit rng, rng.between(2, 12), different_words)
    new_texts = random_texts(edit rng, rng.between(2, 12), different_words)
    landmarks = random_pairs(edit rng, old_texts.size, new_texts.size)
    threshold = rng.between(1, 80)

    var ranked = List<Bid>()
    for old_span in free_spans(landmarks.new_of) {
      for new_span in free_spans(landmarks.old_of) {
        olds = old_texts[old_span.start..old_span.end]
        news = new_texts[new_span.start..new_span.end]
        if not is_allowed(olds, news) { continue }
        score = similarity(olds.flat_map(text => text), news.flat_map(text => text))
        if score < threshold { continue }
        rank = Rank { score, parts: olds.size + news.size }
        ranked.push(ranking.bid(Group { old_span, new_span }, rank, landmarks))
      }
    }

    var found = copy landmarks
    _ = match_free(edit found, old_texts, new_texts, landmarks, [], threshold)
    expect found == ranking.taken_in_order(ranked, landmarks)
  }
}

test "knowing the clear edits changes no match" (seed: u64) {
  var rng = random.new(seed)
  for _ in 0..20 {
    old_texts = random_texts(edit rng, rng.between(2, 12), 5)
    new_texts = random_texts(edit rng, rng.between(2, 12), 5)
    empty = Matching.new(old_texts.size, new_texts.size)
    clear_edits = similar.find_clear_edits(old_texts, new_texts, empty, 30)
    var quick = copy empty, plain = copy empty
    _ = match_free(edit quick, old_texts, new_texts, empty, clear_edits, 30)
    _ = match_free(edit plain, old_texts, new_texts, empty, [], 30)
    expect quick == plain
  }
}
