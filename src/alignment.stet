// Works out what became of each passage between two versions of a document.
part proofs/alignment

import ./blanks
import ./copies
import ./distance { Percent, percent_alike, similarity }
import ./edited_groups
import ./exact_groups
import ./groups { Group }
import ./matching { Matching, pairs_keep_it_sound }
import ./runs { Runs, all_words, have_words }
import ./sections
import ./similar { Threshold }
import ./trades
import ./words { Word, spells_each }

// Ties a passage to its partner, which is a position in the other version.
pub data Link { partner: Size, similarity: Percent, is_moved: Bool }

// A passage with no link is deleted if it's in the old version, and new if it's in the new one.
pub data Entry { words: Size, link: Link? }

// Returns true if both versions have this passage word for word, wherever it stands.
pub fn Entry.is_kept(self) -> Bool { @link is some(link) and link.similarity == 100 }

// Has an entry for each passage of each version, in order. A group is linked as if each of its runs
// were one passage: the head's entry has all the run's words, and the others have no words or link.
pub data Alignment {
  old_entries: List<Entry>,
  new_entries: List<Entry>,
  old_runs: Runs,
  new_runs: Runs,
  old_lengths: List<Size>,  // each old passage's own words, which limit its progress
}

// Whatever isn't kept has no words.
pub spec fn Alignment.keeps_everything(self) -> Bool {
  @old_entries.all(entry => entry.is_kept() or entry.words == 0)
    and @new_entries.all(entry => entry.is_kept() or entry.words == 0)
}

// The link of a passage's pair or group.
pub spec fn link_of(entries: [Entry], own_runs: Runs, at: Int) -> Link? {
  entries.get(try own_runs.heads.get(at))?.link
}

pub spec fn is_kept_at(entries: [Entry], own_runs: Runs, at: Int) -> Bool {
  link_of(entries, own_runs, at) is some(link) and link.similarity == 100
}

// This is a true account of how one version became the other. A passage is a list of words, which
// may be spelled out or numbered.
pub spec fn Alignment.is_true_to<T: Exact>(
  self,
  old_texts: [List<T>],
  new_texts: [List<T>],
  threshold: Int,
) -> Bool {
  old_joined = @old_runs.joined(old_texts)
  new_joined = @new_runs.joined(new_texts)
  @old_lengths == old_texts.map(text => text.size)
    and @old_runs.divides(old_texts)
    and @new_runs.divides(new_texts)
    and has_linked_heads(@old_entries, @old_runs)
    and has_linked_heads(@new_entries, @new_runs)
    and describes(@old_entries, old_joined, @new_entries, new_joined)
    and describes(@new_entries, new_joined, @old_entries, old_joined)
    and @measures_edits(old_joined, new_joined, threshold)
    and @misses_no_copy(old_texts, new_texts)
    and @misses_no_edit(old_texts, new_texts, threshold)
}

// Only a head has a link, and a run of several passages always does.
pub spec fn has_linked_heads(entries: [Entry], own_runs: Runs) -> Bool {
  entries.size == own_runs.heads.size and every at, entry in entries {
    if entry.link is none { own_runs.members[at].size <= 1 } else { own_runs.heads[at] == at }
  }
}

// The entries count the texts' words, each link is returned by its partner, and a passage is kept
// just when its partner has the same text.
spec fn describes<T: Exact>(
  entries: [Entry],
  texts: [List<T>],
  others: [Entry],
  other_texts: [List<T>],
) -> Bool {
  entries.size == texts.size and others.size == other_texts.size and every at, entry in entries {
    entry.words == texts[at].size
      and if entry.link is some(link) {
        link.partner < others.size
          and others[link.partner].link == Link { ..link, partner: at }
          and entry.is_kept() == (texts[at] == other_texts[link.partner])
      } else {
        not entry.is_kept()
      }
  }
}

// Each link has its two texts' real similarity, which reaches the threshold.
spec fn Alignment.measures_edits<T: Exact>(
  self,
  old_texts: [List<T>],
  new_texts: [List<T>],
  threshold: Int,
) -> Bool {
  @new_entries.size == new_texts.size and every j, entry in @new_entries {
    if entry.link is some(link) {
      link.partner < old_texts.size
        and link.similarity == percent_alike(old_texts[link.partner], new_texts[j])
        and link.similarity >= threshold
    }
  }
}

// No text is dropped from one version and also counted as new or edited in the other.
spec fn Alignment.misses_no_copy<T: Exact>(
  self,
  old_texts: [List<T>],
  new_texts: [List<T>],
) -> Bool {
  @old_entries.size == old_texts.size
    and @new_entries.size == new_texts.size
    and every i in 0..old_texts.size {
      every j in 0..new_texts.size {
        if old_texts[i] == new_texts[j] {
          is_kept_at(@old_entries, @old_runs, i) or is_kept_at(@new_entries, @new_runs, j)
        }
      }
    }
}

// No deleted passage is so like a new one that they should have been a pair.
spec fn Alignment.misses_no_edit<T: Exact>(
  self,
  old_texts: [List<T>],
  new_texts: [List<T>],
  threshold: Int,
) -> Bool {
  @old_entries.size == old_texts.size
    and @new_entries.size == new_texts.size
    and every i in 0..old_texts.size {
      every j in 0..new_texts.size {
        if link_of(@old_entries, @old_runs, i) is none
            and link_of(@new_entries, @new_runs, j) is none {
          percent_alike(old_texts[i], new_texts[j]) < threshold
        }
      }
    }
}

pub fn align(old_texts: [List<Word>], new_texts: [List<Word>], threshold: Threshold) -> Alignment {
  claim result.is_true_to(old_texts, new_texts, threshold)
  claim if is_permutation(old_texts, new_texts) { result.keeps_everything() }
  claim if all_words(old_texts) == all_words(new_texts) { result.keeps_everything() }

  (olds, news) = (blanks.set_aside(old_texts), blanks.set_aside(new_texts))
  worded = match_worded(olds.worded, news.worded, threshold)
  var matching = blanks.put_back(worded, olds, news)
  spec restored = matching

  // The only copies that are left to pair have no words.
  copies.pair_repeated(edit matching, old_texts, new_texts)
  aligned = measure(matching, old_texts, new_texts)
  proof blanks.setting_aside_keeps_sameness(old_texts, new_texts)
  proof blanks.putting_back_loses_nothing(matching, restored, worded, olds, news, threshold)
  proof pairs_keep_it_sound(matching, restored, old_texts, new_texts, threshold)
  proof record_is_true(aligned, matching, old_texts, new_texts, threshold)
  aligned
}

// Matches two versions whose passages all have words.
fn match_worded(
  old_texts: [List<Word>],
  new_texts: [List<Word>],
  threshold: Threshold,
) -> Matching {
  proved require have_words(old_texts), have_words(new_texts)
  claim result.is_sound(old_texts, new_texts, threshold)
    and result.keeps_copies(old_texts, new_texts)
  claim edited_groups.leaves_no_edits(result, old_texts, new_texts, threshold)
  claim if is_permutation(old_texts, new_texts) or all_words(old_texts) == all_words(new_texts) {
    result.keeps_every_word(old_texts, new_texts)
  }

  if exact_groups.is_redivided(old_texts, new_texts) {
    return exact_groups.match_in_place(old_texts, new_texts)
  }

  // The pairs that the texts alone decide go first, and then serve as landmarks for the others. An
  // edited passage never takes the partner of an identical one.
  unique = copies.pair_unique(old_texts, new_texts)
  clear_edits = similar.find_clear_edits(old_texts, new_texts, unique, threshold)
  var clear = copy unique
  clear.pair_all(clear_edits)
  in_place = sections.pairs_in_place(clear, old_texts, new_texts, threshold)
  var copied = copies.pair_around(
    unique,
    draft_copies(clear, in_place, old_texts, new_texts),
    old_texts,
    new_texts,
  )

  // The groups that the texts alone decide are landmarks too, but it takes a trial to find them.
  // There's no need to go again if there are none, or if the trial had no tie to settle.
  var matching = copy copied
  clear_groups = match_rest(edit matching, [], clear_edits, old_texts, new_texts, threshold)
  if not clear_groups.is_empty() and matching != landmarks(copied, clear_groups, clear_edits) {
    var guided = copy copied
    _ = match_rest(edit guided, clear_groups, clear_edits, old_texts, new_texts, threshold)

    // Groups mustn't sway an order that ends up with none.
    if guided.has_groups() { matching = guided }
  }

  // Only now is it known which copies the edits need. A trade can free passages that form a group,
  // so the steps are taken again, with the traded matches to settle their ties.
  if trades.improve(matching, clear, clear_groups, old_texts, new_texts) is some(traded) {
    hints = in_place + traded
    draft = landmarks(unique, hints, [])
    copied = copies.pair_around(unique, draft, old_texts, new_texts)
    matching = copy copied
    _ = match_rest(edit matching, hints, clear_edits, old_texts, new_texts, threshold)
  }

  proof exact_matches_are_kept(matching, copied, old_texts, new_texts)
  proof same_passages_are_paired(copied, old_texts, new_texts)
  matching
}

// Adds the repeated passages to the clear pairs. They trade before any group is looked for, since
// the wrong copy could keep one from forming.
fn draft_copies(
  clear: Matching,
  in_place: [Group],
  old_texts: [List<Word>],
  new_texts: [List<Word>],
) -> Matching {
  proved require copies.fits(clear, old_texts, new_texts)

  var draft = landmarks(clear, in_place, [])
  copies.pair_repeated(edit draft, old_texts, new_texts)
  traded = trades.improve(draft, clear, [], old_texts, new_texts) else return draft
  landmarks(clear, traded, [])
}

// Adds the exact groups, and then the edits. Returns the groups that needed no tie broken. The
// hints are matches from an earlier trial, which serve as landmarks and win any tie.
fn match_rest(
  edit matching: Matching,
  hints: [Group],
  clear_edits: [(Size, Size)],
  old_texts: [List<Word>],
  new_texts: [List<Word>],
  threshold: Threshold,
) -> List<Group> {
  proved require have_words(old_texts), have_words(new_texts)
  proved require matching.is_sound(old_texts, new_texts, 100)
  proved require edited_groups.pairs_reach(clear_edits, old_texts, new_texts, threshold)
  claim matching.extends(old matching) and matching.is_sound(old_texts, new_texts, threshold)
  claim edited_groups.leaves_no_edits(matching, old_texts, new_texts, threshold)

  var known = landmarks(matching, hints, clear_edits)
  real_edits = exact_groups.left_alone(clear_edits, matching, old_texts, new_texts, known)
  known = landmarks(matching, hints, real_edits)
  sections.match_redrawn(edit matching, old_texts, new_texts, known)

  known = landmarks(matching, hints, clear_edits)
  exact = exact_groups.match_free(edit matching, old_texts, new_texts, known)
  known = landmarks(matching, hints, clear_edits)
  edited =
    edited_groups.match_free(edit matching, old_texts, new_texts, known, clear_edits, threshold)
  exact + edited
}

// The landmarks for a step are the matches so far, and the others that they leave possible.
fn landmarks(matching: Matching, hints: [Group], clear_edits: [(Size, Size)]) -> Matching {
  var known = copy matching
  for group in hints + clear_edits.map(((i, j)) => Group.pair(i, j)) {
    _ = groups.add_if_free(edit known, group)
  }

  known
}

fn measure(matching: Matching, old_texts: [List<Word>], new_texts: [List<Word>]) -> Alignment {
  proved require copies.fits(matching, old_texts, new_texts)
  claim result.records(matching, old_texts, new_texts)

  old_joined = matching.old_runs.members.map(run => runs.join(run, old_texts))
  new_joined = matching.new_runs.members.map(run => runs.join(run, new_texts))
  moves = matching.moves()
  new_entries = List.filled_by(new_texts.size, j => Entry {
    words: new_joined[j].size,
    link: if matching.new_runs.is_head(j) and matching.old_of[j] is some(i) {
      Link { partner: i, similarity: similarity(old_joined[i], new_joined[j]), is_moved: moves[j] }
    } else {
      none
    },
  })

  old_entries = List.filled_by(old_texts.size, i => Entry {
    words: old_joined[i].size,
    link: if matching.old_runs.is_head(i) and matching.new_of[i] is some(j) {
      new_entries[j].link.map(link => Link { ..link, partner: j })
    } else {
      none
    },
  })

  Alignment {
    old_entries,
    new_entries,
    old_runs: matching.old_runs,
    new_runs: matching.new_runs,
    old_lengths: old_texts.map(text => text.size),
  }
}
