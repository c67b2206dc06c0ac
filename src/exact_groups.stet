// Matches runs that have the same words, but are divided into passages differently.
import ./groups { Group }
import ./matching { Matching }
import ./runs { Span }
import ./words { Word }

// Returns true if the versions have the same words in the same order, with some break between
// passages that only one of them has.
pub fn is_redivided(old_texts: [List<Word>], new_texts: [List<Word>]) -> Bool {
  lengths(old_texts) != lengths(new_texts)
    and old_texts.flat_map(text => text) == new_texts.flat_map(text => text)
}

fn lengths(texts: [List<Word>]) -> List<Int> {
  texts.map(text => text.size).filter(size => size > 0)
}

// Matches two versions that have the same words, by cutting them wherever both have a break.
pub fn match_in_place(old_texts: [List<Word>], new_texts: [List<Word>]) -> Matching {
  var matching = Matching.new(old_texts.size, new_texts.size)
  var old_start: Size = 0, new_start: Size = 0, new_end: Size = 0

  // How many more words the old span has than the new one.
  var lead = 0
  for i, text in old_texts {
    if text.is_empty() { continue }
    lead += text.size
    while lead > 0 {
      lead -= new_texts[new_end].size
      new_end += 1
    }

    if lead == 0 {
      groups.add(edit matching, old_texts, new_texts, Group {
        old_span: Span { start: old_start, end: i + 1 },
        new_span: Span { start: new_start, end: new_end },
      })

      old_start = i + 1
      new_start = new_end
    }
  }

  matching
}
