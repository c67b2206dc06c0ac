// Works out what became of each passage between two versions of a document.
import diff
import ./distance { Percent, similarity }
import ./matching { Matching }
import ./similar { Threshold }
import ./words { Word }

// Ties a passage to its partner, which is a position in the other version.
pub data Link { partner: Size, similarity: Percent, is_moved: Bool }

// A passage with no link is deleted if it's in the old version, and new if it's in the new one.
pub data Entry { words: Size, link: Link? }

// Returns true if both versions have this passage word for word, wherever it stands.
pub fn Entry.is_kept(self) -> Bool { @link is some(link) and link.similarity == 100 }

// Has an entry for each passage of each version, in order.
pub data Alignment { old_entries: List<Entry>, new_entries: List<Entry> }

pub fn align(old_texts: [List<Word>], new_texts: [List<Word>], threshold: Threshold) -> Alignment {
  // Identical passages go first, so that an edited one can't take the partner of one that moved.
  var matching = pair_identical(old_texts, new_texts)
  pairs = similar.find_pairs(old_texts, new_texts, matching, threshold)
  for (i, j) in pairs { matching.pair(i, j) }

  moves = matching.moves()
  new_entries = List.filled_by(new_texts.size, j => Entry {
    words: new_texts[j].size,
    link: matching.old_of[j].map(i => Link {
      partner: i,
      similarity: similarity(old_texts[i], new_texts[j]),
      is_moved: moves[j],
    }),
  })

  old_entries = List.filled_by(old_texts.size, i => Entry {
    words: old_texts[i].size,
    link: matching.new_of[i].map(j => Link {
      partner: j,
      similarity: similarity(old_texts[i], new_texts[j]),
      is_moved: moves[j],
    }),
  })

  Alignment { old_entries, new_entries }
}

// Pairs passages that are the same word for word. Where a text is repeated, its neighbors say which
// copy is which, and that matters because a translator may have done only one of them.
fn pair_identical(old_texts: [List<Word>], new_texts: [List<Word>]) -> Matching {
  var matching = Matching.new(old_texts.size, new_texts.size)
  for change in diff.items(old_texts, new_texts) {
    if change is :same(i, j) { matching.pair(i, j) }
  }

  // What's left has moved, often in a block, so each search starts after the last partner.
  var start: Size = 0
  for j, text in new_texts {
    if matching.old_of[j] is none and find_free_copy(matching, old_texts, text, start) is some(i) {
      matching.pair(i, j)
    }

    if matching.old_of[j] is some(i) { start = i + 1 }
  }

  matching
}

// Finds an old passage with this text and no partner, looking first from `start` on.
fn find_free_copy(matching: Matching, old_texts: [List<Word>], text: [Word], start: Size) -> Size? {
  for i in start..old_texts.size {
    if matching.new_of[i] is none and old_texts[i] == text { return i }
  }

  for i in 0..start {
    if matching.new_of[i] is none and old_texts[i] == text { return i }
  }

  none
}
