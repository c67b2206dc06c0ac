// Works out what became of each passage between two versions of a document.
part proofs/matcher

import ./alignment { Alignment, Entry, Link, describes, is_kept_at }
import ./blanks
import ./copies
import ./distance { similarity }
import ./edited_groups
import ./exact_groups
import ./groups { Group }
import ./matching { Matching, pairs_keep_it_sound }
import ./runs { Runs, all_words, have_words }
import ./sections
import ./similar { Threshold }
import ./trades
import ./words { Word }

pub fn align(old_texts: [List<Word>], new_texts: [List<Word>], threshold: Threshold) -> Alignment {
  claim result.is_true_to(old_texts, new_texts, threshold)
  claim if is_permutation(old_texts, new_texts) { result.keeps_everything() }
  claim if all_words(old_texts) == all_words(new_texts) { result.keeps_everything() }

  (olds, news) = (blanks.set_aside(old_texts), blanks.set_aside(new_texts))
  worded = match_worded(olds.worded, news.worded, threshold)
  var matching = blanks.put_back(worded, olds, news)
  spec restored = matching

  // The only copies that are left to pair have no words.
  copies.pair_repeated(edit matching, old_texts, new_texts)
  aligned = measure(matching, old_texts, new_texts)
  proof blanks.setting_aside_keeps_sameness(old_texts, new_texts)
  proof blanks.putting_back_loses_nothing(matching, restored, worded, olds, news, threshold)
  proof pairs_keep_it_sound(matching, restored, old_texts, new_texts, threshold)
  proof record_is_true(aligned, matching, old_texts, new_texts, threshold)
  aligned
}

// Matches two versions whose passages all have words.
fn match_worded(
  old_texts: [List<Word>],
  new_texts: [List<Word>],
  threshold: Threshold,
) -> Matching {
  proved require have_words(old_texts), have_words(new_texts)
  claim result.is_sound(old_texts, new_texts, threshold)
    and result.keeps_copies(old_texts, new_texts)
  claim edited_groups.leaves_no_edits(result, old_texts, new_texts, threshold)
  claim if is_permutation(old_texts, new_texts) or all_words(old_texts) == all_words(new_texts) {
    result.keeps_every_word(old_texts, new_texts)
  }

  if exact_groups.is_redivided(old_texts, new_texts) {
    return exact_groups.match_in_place(old_texts, new_texts)
  }

  // The pairs that the texts alone decide go first, and then serve as landmarks for the others. An
  // edited passage never takes the partner of an identical one.
  unique = copies.pair_unique(old_texts, new_texts)
  clear_edits = similar.find_clear_edits(old_texts, new_texts, unique, threshold)
  var clear = copy unique
  clear.pair_all(clear_edits)
  in_place = sections.pairs_in_place(clear, old_texts, new_texts, threshold)
  var copied = copies.pair_around(
    unique,
    draft_copies(clear, in_place, old_texts, new_texts),
    old_texts,
    new_texts,
  )

  // The groups that the texts alone decide are landmarks too, but it takes a trial to find them.
  // There's no need to go again if there are none, or if the trial had no tie to settle.
  var matching = copy copied
  clear_groups = match_rest(edit matching, [], clear_edits, old_texts, new_texts, threshold)
  if not clear_groups.is_empty() and matching != landmarks(copied, clear_groups, clear_edits) {
    var guided = copy copied
    _ = match_rest(edit guided, clear_groups, clear_edits, old_texts, new_texts, threshold)

    // Groups mustn't sway an order that ends up with none.
    if guided.has_groups() { matching = guided }
  }

  // Only now is it known which copies the edits need. A trade can free passages that form a group,
  // so the steps are taken again, with the traded matches to settle their ties.
  if trades.improve(matching, clear, clear_groups, old_texts, new_texts) is some(traded) {
    hints = in_place + traded
    draft = landmarks(unique, hints, [])
    copied = copies.pair_around(unique, draft, old_texts, new_texts)
    matching = copy copied
    _ = match_rest(edit matching, hints, clear_edits, old_texts, new_texts, threshold)
  }

  proof exact_matches_are_kept(matching, copied, old_texts, new_texts)
  proof same_passages_are_paired(copied, old_texts, new_texts)
  matching
}

// Adds the repeated passages to the clear pairs. They trade before any group is looked for, since
// the wrong copy could keep one from forming.
fn draft_copies(
  clear: Matching,
  in_place: [Group],
  old_texts: [List<Word>],
  new_texts: [List<Word>],
) -> Matching {
  proved require copies.fits(clear, old_texts, new_texts)

  var draft = landmarks(clear, in_place, [])
  copies.pair_repeated(edit draft, old_texts, new_texts)
  traded = trades.improve(draft, clear, [], old_texts, new_texts) else return draft
  landmarks(clear, traded, [])
}

// Adds the exact groups, and then the edits. Returns the groups that needed no tie broken. The
// hints are matches from an earlier trial, which serve as landmarks and win any tie.
fn match_rest(
  edit matching: Matching,
  hints: [Group],
  clear_edits: [(Size, Size)],
  old_texts: [List<Word>],
  new_texts: [List<Word>],
  threshold: Threshold,
) -> List<Group> {
  proved require have_words(old_texts), have_words(new_texts)
  proved require matching.is_sound(old_texts, new_texts, 100)
  proved require edited_groups.pairs_reach(clear_edits, old_texts, new_texts, threshold)
  claim matching.extends(old matching) and matching.is_sound(old_texts, new_texts, threshold)
  claim edited_groups.leaves_no_edits(matching, old_texts, new_texts, threshold)

  var known = landmarks(matching, hints, clear_edits)
  real_edits = exact_groups.left_alone(clear_edits, matching, old_texts, new_texts, known)
  known = landmarks(matching, hints, real_edits)
  sections.match_redrawn(edit matching, old_texts, new_texts, known)

  known = landmarks(matching, hints, clear_edits)
  exact = exact_groups.match_free(edit matching, old_texts, new_texts, known)
  known = landmarks(matching, hints, clear_edits)
  edited =
    edited_groups.match_free(edit matching, old_texts, new_texts, known, clear_edits, threshold)
  exact + edited
}

// The landmarks for a step are the matches so far, and the others that they leave possible.
fn landmarks(matching: Matching, hints: [Group], clear_edits: [(Size, Size)]) -> Matching {
  var known = copy matching
  for group in hints + clear_edits.map(((i, j)) => Group.pair(i, j)) {
    _ = groups.add_if_free(edit known, group)
  }

  known
}

fn measure(matching: Matching, old_texts: [List<Word>], new_texts: [List<Word>]) -> Alignment {
  proved require copies.fits(matching, old_texts, new_texts)
  claim records(result, matching, old_texts, new_texts)

  old_joined = matching.old_runs.members.map(run => runs.join(run, old_texts))
  new_joined = matching.new_runs.members.map(run => runs.join(run, new_texts))
  moves = matching.moves()
  new_entries = List.filled_by(new_texts.size, j => Entry {
    words: new_joined[j].size,
    link: if matching.new_runs.is_head(j) and matching.old_of[j] is some(i) {
      Link { partner: i, similarity: similarity(old_joined[i], new_joined[j]), is_moved: moves[j] }
    } else {
      none
    },
  })

  old_entries = List.filled_by(old_texts.size, i => Entry {
    words: old_joined[i].size,
    link: if matching.old_runs.is_head(i) and matching.new_of[i] is some(j) {
      new_entries[j].link.map(link => Link { ..link, partner: j })
    } else {
      none
    },
  })

  Alignment {
    old_entries,
    new_entries,
    old_runs: matching.old_runs,
    new_runs: matching.new_runs,
    old_lengths: old_texts.map(text => text.size),
  }
}
