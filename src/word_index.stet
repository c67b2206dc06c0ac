// Finds the passages that share words with a text, without comparing it with each of them.
import ./distance { percent_alike, words_in_common }
import ./words { Word }

// One version's passages, with an index of the words in those that were free at the start.
pub type WordIndex {
  pub readonly texts: [List<Word>],
  pub readonly is_free: List<Bool>,
  uses: Map<Word, List<Use>>,
}
  claim @is_indexed()

data Use { passage: Size, count: Int }

// The index has every word of every free passage.
spec fn WordIndex.is_indexed(self) -> Bool {
  @is_free.size == @texts.size
    and has_no_negative_count(@uses)
    and every passage, text in @texts { not @is_free[passage] or indexes(@uses, passage, text) }
}

spec fn has_no_negative_count(uses: Map<Word, List<Use>>) -> Bool {
  every _, list in uses { list.all(use => use.count >= 0) }
}

spec fn indexes(uses: Map<Word, List<Use>>, passage: Int, text: [Word]) -> Bool {
  every word in text { has_use(uses, word, passage, text.count_of(word)) }
}

spec fn has_use(uses: Map<Word, List<Use>>, word: Word, passage: Int, count: Int) -> Bool {
  uses.get(word) is some(list) and list.any(use => use.passage == passage and use.count == count)
}

pub fn WordIndex.new(texts: [List<Word>], partners: [Size?]) -> WordIndex {
  from texts
  require partners.size == texts.size
  claim result.is_indexed() and result.texts == texts
  claim result.is_free == partners.map(partner => partner is none)

  is_free = partners.map(partner => partner is none)
  var uses = Map<Word, List<Use>>()
  for passage, text in texts {
    invariant has_no_negative_count(uses)
    invariant every k in 0..passage { not is_free[k] or indexes(uses, k, texts[k]) }

    if not is_free[passage] { continue }
    counts = word_counts(text)
    for word, count in counts {
      invariant has_no_negative_count(uses)
      invariant every k in 0..passage { not is_free[k] or indexes(uses, k, texts[k]) }
      invariant every each in text {
        _rest.has(each) or has_use(uses, each, passage, text.count_of(each))
      }

      uses.get_or_insert(word, []).push(Use { passage, count })
    }
  }

  WordIndex { texts, is_free, uses }
}

fn word_counts(text: [Word]) -> Map<Word, Int> {
  claim every word: Word { (result.get(word) else 0) == text.count_of(word) }

  var counts = Map<Word, Int>()
  for word in text { counts.increment(word) }
  counts
}

pub fn WordIndex.mark_taken(edit self, passage: Size) { @is_free[passage] = false }

// Returns this many of the text's words, those that the fewest passages have.
pub fn WordIndex.rarest_words(self, text: [Word], count: Size) -> List<Word> {
  var ranked = text.map(word => (@uses.get(word)?.size else 0, word))
  ranked.sort_by_int(((passages, _)) => passages)
  ranked.first_items(count).map(((_, word)) => word)
}

// Returns how many words each free passage shares with the text.
pub fn WordIndex.count_common_words(self, text: [Word]) -> List<Int> {
  claim result.size == @texts.size
  claim every passage, other in @texts {
    if @is_free[passage] and text != other {
      percent_alike(text, other) * max(text.size, other.size) <= result[passage] * 100
    }
  }

  counts = word_counts(text)
  var in_common = List.filled(@texts.size, 0)
  for word, count in counts {
    invariant in_common.size == @texts.size
    invariant every passage, other in @texts {
      if @is_free[passage] {
        in_common[passage] + words_in_common(_rest.keys(), text, other)
          >= words_in_common(counts.keys(), text, other)
      }
    }

    uses = @uses.get(word) else continue
    spec before = in_common
    for at, use in uses {
      invariant in_common.size == before.size
      invariant every k in 0..before.size { in_common[k] >= before[k] }
      invariant every seen in uses[..at] {
        seen.passage < before.size
          and in_common[seen.passage] >= before[seen.passage] + min(count, seen.count)
      }

      in_common[use.passage] += min(count, use.count)
    }
  }

  prove every other in @texts {
    if text != other {
      percent_alike(text, other) * max(text.size, other.size)
        <= words_in_common(counts.keys(), text, other) * 100
    }
  } by {
    distance.alike_needs_common_words(counts.keys(), text, other)
  }

  in_common
}
