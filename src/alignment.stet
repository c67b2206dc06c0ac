// The account of what became of each passage, which pricing reads, and what makes it a true one.
// src/matcher.stet works it out.
part proofs/alignment

import ./distance { Percent, percent_alike }
import ./runs { Runs, all_words }
import ./words { Word, spells_each }

// Ties a passage to its partner, which is a position in the other version.
pub data Link { partner: Size, similarity: Percent, is_moved: Bool }

// A passage with no link is deleted if it's in the old version, and new if it's in the new one.
pub data Entry { words: Size, link: Link? }

// Returns true if both versions have this passage word for word, wherever it stands.
pub fn Entry.is_kept(self) -> Bool { @link is some(link) and link.similarity == 100 }

// Has an entry for each passage of each version, in order. A group is linked as if each of its runs
// were one passage: the head's entry has all the run's words, and the others have no words or link.
pub data Alignment {
  old_entries: List<Entry>,
  new_entries: List<Entry>,
  old_runs: Runs,
  new_runs: Runs,
  old_lengths: List<Size>,  // each old passage's own words, which limit its progress
}

// Whatever isn't kept has no words.
pub spec fn Alignment.keeps_everything(self) -> Bool {
  @old_entries.all(entry => entry.is_kept() or entry.words == 0)
    and @new_entries.all(entry => entry.is_kept() or entry.words == 0)
}

// The link of a passage's pair or group.
pub spec fn link_of(entries: [Entry], own_runs: Runs, at: Int) -> Link? {
  entries.get(try own_runs.heads.get(at))?.link
}

pub spec fn is_kept_at(entries: [Entry], own_runs: Runs, at: Int) -> Bool {
  link_of(entries, own_runs, at) is some(link) and link.similarity == 100
}

// This is a true account of how one version became the other. A passage is a list of words, which
// may be spelled out or numbered.
pub spec fn Alignment.is_true_to<T: Exact>(
  self,
  old_texts: [List<T>],
  new_texts: [List<T>],
  threshold: Int,
) -> Bool {
  old_joined = @old_runs.joined(old_texts)
  new_joined = @new_runs.joined(new_texts)
  @old_lengths == old_texts.map(text => text.size)
    and @old_runs.divides(old_texts)
    and @new_runs.divides(new_texts)
    and has_linked_heads(@old_entries, @old_runs)
    and has_linked_heads(@new_entries, @new_runs)
    and describes(@old_entries, old_joined, @new_entries, new_joined)
    and describes(@new_entries, new_joined, @old_entries, old_joined)
    and @measures_edits(old_joined, new_joined, threshold)
    and @misses_no_copy(old_texts, new_texts)
    and @misses_no_edit(old_texts, new_texts, threshold)
}

// Only a head has a link, and a run of several passages always does.
pub spec fn has_linked_heads(entries: [Entry], own_runs: Runs) -> Bool {
  entries.size == own_runs.heads.size and every at, entry in entries {
    if entry.link is none { own_runs.members[at].size <= 1 } else { own_runs.heads[at] == at }
  }
}

// The entries count the texts' words, each link is returned by its partner, and a passage is kept
// just when its partner has the same text.
pub spec fn describes<T: Exact>(
  entries: [Entry],
  texts: [List<T>],
  others: [Entry],
  other_texts: [List<T>],
) -> Bool {
  entries.size == texts.size and others.size == other_texts.size and every at, entry in entries {
    entry.words == texts[at].size
      and if entry.link is some(link) {
        link.partner < others.size
          and others[link.partner].link == Link { ..link, partner: at }
          and entry.is_kept() == (texts[at] == other_texts[link.partner])
      } else {
        not entry.is_kept()
      }
  }
}

// Each link has its two texts' real similarity, which reaches the threshold.
pub spec fn Alignment.measures_edits<T: Exact>(
  self,
  old_texts: [List<T>],
  new_texts: [List<T>],
  threshold: Int,
) -> Bool {
  @new_entries.size == new_texts.size and every j, entry in @new_entries {
    if entry.link is some(link) {
      link.partner < old_texts.size
        and link.similarity == percent_alike(old_texts[link.partner], new_texts[j])
        and link.similarity >= threshold
    }
  }
}

// No text is dropped from one version and also counted as new or edited in the other.
spec fn Alignment.misses_no_copy<T: Exact>(
  self,
  old_texts: [List<T>],
  new_texts: [List<T>],
) -> Bool {
  @old_entries.size == old_texts.size
    and @new_entries.size == new_texts.size
    and every i in 0..old_texts.size {
      every j in 0..new_texts.size {
        if old_texts[i] == new_texts[j] {
          is_kept_at(@old_entries, @old_runs, i) or is_kept_at(@new_entries, @new_runs, j)
        }
      }
    }
}

// No deleted passage is so like a new one that they should have been a pair.
spec fn Alignment.misses_no_edit<T: Exact>(
  self,
  old_texts: [List<T>],
  new_texts: [List<T>],
  threshold: Int,
) -> Bool {
  @old_entries.size == old_texts.size
    and @new_entries.size == new_texts.size
    and every i in 0..old_texts.size {
      every j in 0..new_texts.size {
        if link_of(@old_entries, @old_runs, i) is none
            and link_of(@new_entries, @new_runs, j) is none {
          percent_alike(old_texts[i], new_texts[j]) < threshold
        }
      }
    }
}
