// Works out what became of each passage between two versions of a document.
part proofs/alignment

import ./copies
import ./distance { Percent, percent_alike, similarity }
import ./similar { Threshold }
import ./words { Word, spells_each }

// Ties a passage to its partner, which is a position in the other version.
pub data Link { partner: Size, similarity: Percent, is_moved: Bool }

// A passage with no link is deleted if it's in the old version, and new if it's in the new one.
pub data Entry { words: Size, link: Link? }

// Returns true if both versions have this passage word for word, wherever it stands.
pub fn Entry.is_kept(self) -> Bool { @link is some(link) and link.similarity == 100 }

// Has an entry for each passage of each version, in order.
pub data Alignment { old_entries: List<Entry>, new_entries: List<Entry> }

pub spec fn Alignment.keeps_everything(self) -> Bool {
  @old_entries.all(entry => entry.is_kept()) and @new_entries.all(entry => entry.is_kept())
}

// This is a true account of how one version became the other. A passage is a list of words, which
// may be spelled out or numbered.
pub spec fn Alignment.is_true_to<T: Exact>(
  self,
  old_texts: [List<T>],
  new_texts: [List<T>],
  threshold: Int,
) -> Bool {
  describes(@old_entries, old_texts, @new_entries, new_texts)
    and describes(@new_entries, new_texts, @old_entries, old_texts)
    and @measures_edits(old_texts, new_texts, threshold)
    and @misses_no_copy(old_texts, new_texts)
    and @misses_no_edit(old_texts, new_texts, threshold)
}

// The entries count the texts' words, each link is returned by its partner, and a passage is kept
// just when its partner has the same text.
spec fn describes<T: Exact>(
  entries: [Entry],
  texts: [List<T>],
  others: [Entry],
  other_texts: [List<T>],
) -> Bool {
  entries.size == texts.size and others.size == other_texts.size and every at, entry in entries {
    entry.words == texts[at].size
      and if entry.link is some(link) {
        link.partner < others.size
          and others[link.partner].link == Link { ..link, partner: at }
          and entry.is_kept() == (texts[at] == other_texts[link.partner])
      } else {
        not entry.is_kept()
      }
  }
}

// Each link has its two texts' real similarity, which reaches the threshold.
spec fn Alignment.measures_edits<T: Exact>(
  self,
  old_texts: [List<T>],
  new_texts: [List<T>],
  threshold: Int,
) -> Bool {
  @new_entries.size == new_texts.size and every j, entry in @new_entries {
    if entry.link is some(link) {
      link.partner < old_texts.size
        and link.similarity == percent_alike(old_texts[link.partner], new_texts[j])
        and link.similarity >= threshold
    }
  }
}

// No text is dropped from one version and also counted as new or edited in the other.
spec fn Alignment.misses_no_copy<T: Exact>(
  self,
  old_texts: [List<T>],
  new_texts: [List<T>],
) -> Bool {
  @old_entries.size == old_texts.size
    and @new_entries.size == new_texts.size
    and every i in 0..old_texts.size {
      every j in 0..new_texts.size {
        if old_texts[i] == new_texts[j] { @old_entries[i].is_kept() or @new_entries[j].is_kept() }
      }
    }
}

// No deleted passage is so like a new one that they should have been a pair.
spec fn Alignment.misses_no_edit<T: Exact>(
  self,
  old_texts: [List<T>],
  new_texts: [List<T>],
  threshold: Int,
) -> Bool {
  @old_entries.size == old_texts.size
    and @new_entries.size == new_texts.size
    and every i in 0..old_texts.size {
      every j in 0..new_texts.size {
        if @old_entries[i].link is none and @new_entries[j].link is none {
          percent_alike(old_texts[i], new_texts[j]) < threshold
        }
      }
    }
}

pub fn align(old_texts: [List<Word>], new_texts: [List<Word>], threshold: Threshold) -> Alignment {
  claim result.is_true_to(old_texts, new_texts, threshold)

  // The pairs that the texts alone decide go first, and then serve as landmarks for the others. An
  // edited passage never takes the partner of an identical one.
  var matching = copies.pair_unique(old_texts, new_texts)
  clear_edits = similar.find_clear_pairs(old_texts, new_texts, matching, threshold)
  matching.pair_all(clear_edits)
  copies.pair_repeated(edit matching, old_texts, new_texts)
  other_edits = similar.find_pairs(old_texts, new_texts, matching, threshold)
  matching.pair_all(other_edits)

  moves = matching.moves()
  new_entries = List.filled_by(new_texts.size, j => Entry {
    words: new_texts[j].size,
    link: matching.old_of[j].map(i => Link {
      partner: i,
      similarity: similarity(old_texts[i], new_texts[j]),
      is_moved: moves[j],
    }),
  })

  old_entries = List.filled_by(old_texts.size, i => Entry {
    words: old_texts[i].size,
    link: matching.new_of[i].map(j => Link {
      partner: j,
      similarity: similarity(old_texts[i], new_texts[j]),
      is_moved: moves[j],
    }),
  })

  Alignment { old_entries, new_entries }
}
