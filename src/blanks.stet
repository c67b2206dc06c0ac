// Passages with no words play no part in how the others are matched. So they are set aside first,
// and no search for edits or groups ever sees one. Putting them back is what makes a run step over
// them.
part proofs/blanks

import ./copies
import ./distance
import ./edited_groups
import ./matching { Matching }
import ./runs { all_words, is_run, rises, text_of }
import ./similar
import ./words { Word }

// A version without its blanks. `worded` has the passages with words, and `positions` says where
// each is in the whole version.
pub type Sifted {
  pub readonly whole: [List<Word>],
  pub readonly worded: List<List<Word>>,
  positions: List<Size>,
}
  claim are_found_at(@worded, @positions, @whole)

pub fn set_aside(whole: [List<Word>]) -> Sifted {
  claim result.whole == whole and result.worded == whole.filter(text => text.size > 0)

  var worded = List<List<Word>>(), positions = List<Size>()
  for at, text in whole {
    if text.is_empty() { continue }
    worded.push(text)
    positions.push(at)
  }

  Sifted { whole, worded, positions }
}

// Returns the same pairs and groups, by their positions in the whole versions.
pub fn put_back(worded: Matching, olds: Sifted, news: Sifted) -> Matching {
  proved require copies.fits(worded, olds.worded, news.worded)
  claim restores(result, worded, olds, news, news.worded.size)
  claim every threshold: Int {
    if worded.is_sound(olds.worded, news.worded, threshold) {
      result.is_sound(olds.whole, news.whole, threshold)
    }
  }

  var matching = Matching.new(olds.whole.size, news.whole.size)
  for j, partner in worded.old_of {
    invariant restores(matching, worded, olds, news, j)
    invariant every threshold: Int {
      if worded.is_sound(olds.worded, news.worded, threshold) {
        matching.is_sound(olds.whole, news.whole, threshold)
      }
    }

    if partner is some(i) and worded.new_runs.is_head(j) {
      matching.group(
        olds.locate(worded.old_runs.members[i]),
        news.locate(worded.new_runs.members[j]),
      )
    }
  }

  matching
}

fn Sifted.locate(self, run: [Size]) -> List<Size> {
  proved require rises(run), run.all(k => k < @worded.size)
  claim @locates(run, result)
  claim rises(result)
  claim if run.size == 1 or is_run(run, @worded) { is_run(result, @whole) }
  claim text_of(result, @whole) == text_of(run, @worded) by {
    locating_keeps_text(self, run, result)
  }

  run.map(k => @positions[k])
}
