// Works out what became of each passage between two versions of a document.
part proofs/matcher

import ./alignment { Alignment, Entry, Link, describes, is_kept_at }
import ./blanks
import ./copies
import ./distance { similarity }
import ./edited_groups
import ./exact_groups
import ./groups { Group }
import ./matching { Matching, pairs_keep_it_sound }
import ./runs { Runs, all_words, have_words }
import ./similar { Threshold }
import ./steps { Comparison, Pass }
import ./trades
import ./words { Word }

pub fn align(old_texts: [List<Word>], new_texts: [List<Word>], threshold: Threshold) -> Alignment {
  claim result.is_true_to(old_texts, new_texts, threshold)
  claim if is_permutation(old_texts, new_texts) { result.keeps_everything() }
  claim if all_words(old_texts) == all_words(new_texts) { result.keeps_everything() }

  (olds, news) = (blanks.set_aside(old_texts), blanks.set_aside(new_texts))
  worded = match_worded(olds.worded, news.worded, threshold)
  var matching = blanks.put_back(worded, olds, news)
  spec restored = matching

  // The only copies that are left to pair have no words.
  copies.pair_repeated(edit matching, old_texts, new_texts)
  aligned = measure(matching, old_texts, new_texts)
  proof blanks.setting_aside_keeps_sameness(old_texts, new_texts)
  proof blanks.putting_back_loses_nothing(matching, restored, worded, olds, news, threshold)
  proof pairs_keep_it_sound(matching, restored, old_texts, new_texts, threshold)
  proof record_is_true(aligned, matching, old_texts, new_texts, threshold)
  aligned
}

// Matches two versions whose passages all have words. One pass through src/steps.stet matches them
// all, but it can find out too late how a tie should have been settled. So up to two more passes
// take the same steps, with what was found as their hints.
fn match_worded(
  old_texts: [List<Word>],
  new_texts: [List<Word>],
  threshold: Threshold,
) -> Matching {
  proved require have_words(old_texts), have_words(new_texts)
  claim result.is_sound(old_texts, new_texts, threshold)
    and result.keeps_copies(old_texts, new_texts)
  claim edited_groups.leaves_no_edits(result, old_texts, new_texts, threshold)
  claim if is_permutation(old_texts, new_texts) or all_words(old_texts) == all_words(new_texts) {
    result.keeps_every_word(old_texts, new_texts)
  }

  if exact_groups.is_redivided(old_texts, new_texts) {
    return exact_groups.match_in_place(old_texts, new_texts)
  }

  comparison = Comparison.new(old_texts, new_texts, threshold)
  var pass = first_pass(comparison)
  clear_groups = pass.clear_groups  // A later pass's groups may owe their lead to its hints.
  if pass_with_groups(comparison, pass) is some(better) { pass = better }
  if pass_with_trades(comparison, pass.matching, clear_groups) is some(better) { pass = better }

  proof exact_matches_are_kept(pass.matching, pass.identical, old_texts, new_texts)
  proof same_passages_are_paired(pass.identical, old_texts, new_texts)
  pass.matching
}

// The repeated passages trade before any group is looked for, since the wrong copy could keep one
// from forming.
fn first_pass(comparison: Comparison) -> Pass {
  claim comparison.is_finished(result)

  Comparison { old_texts, new_texts, clear, in_place, .. } = comparison
  var draft = groups.added_to(clear, in_place)
  copies.pair_repeated(edit draft, old_texts, new_texts)
  if trades.improve(draft, old_texts, new_texts, clear) is some(traded) {
    draft = groups.added_to(clear, traded)
  }

  comparison.finish(comparison.pair_identical(draft))
}

// The clear groups are landmarks too, but it took a pass to find them. Returns none if the first
// pass stands.
fn pass_with_groups(comparison: Comparison, first: Pass) -> Pass? {
  proved require comparison.is_finished(first)
  claim if result is some(pass) { comparison.is_finished(pass) }

  if first.clear_groups.is_empty() { return none }
  had_tie = first.matching != comparison.landmarks(first.identical, first.clear_groups)
  if not had_tie { return none }

  // Groups mustn't sway an order that ends up with none.
  pass = comparison.finish(first.identical, hints: first.clear_groups)
  if pass.matching.has_groups() { pass } else { none }
}

// Only a whole matching shows which copies the edits need. A trade can free passages that form a
// group, so all three steps are taken again. Returns none if there is no trade to make.
fn pass_with_trades(comparison: Comparison, matching: Matching, clear_groups: [Group]) -> Pass? {
  claim if result is some(pass) { comparison.is_finished(pass) }

  Comparison { old_texts, new_texts, unique, clear, in_place, .. } = comparison
  traded = try trades.improve(matching, old_texts, new_texts, clear, clear_groups)
  hints = in_place + traded
  comparison.finish(comparison.pair_identical(groups.added_to(unique, hints)), hints)
}

fn measure(matching: Matching, old_texts: [List<Word>], new_texts: [List<Word>]) -> Alignment {
  proved require copies.fits(matching, old_texts, new_texts)
  claim records(result, matching, old_texts, new_texts)

  old_joined = matching.old_runs.members.map(run => runs.join(run, old_texts))
  new_joined = matching.new_runs.members.map(run => runs.join(run, new_texts))
  moves = matching.moves()
  new_entries = List.filled_by(new_texts.size, j => Entry {
    words: new_joined[j].size,
    link: if matching.new_runs.is_head(j) and matching.old_of[j] is some(i) {
      Link { partner: i, similarity: similarity(old_joined[i], new_joined[j]), is_moved: moves[j] }
    } else {
      none
    },
  })

  old_entries = List.filled_by(old_texts.size, i => Entry {
    words: old_joined[i].size,
    link: if matching.old_runs.is_head(i) and matching.new_of[i] is some(j) {
      new_entries[j].link.map(link => Link { ..link, partner: j })
    } else {
      none
    },
  })

  Alignment {
    old_entries,
    new_entries,
    old_runs: matching.old_runs,
    new_runs: matching.new_runs,
    old_lengths: old_texts.map(text => text.size),
  }
}
