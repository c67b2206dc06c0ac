// The three steps of matching that README.md gives: identical passages, exact groups and edits.
// src/matcher.stet says how often they are taken, and with what hints.
//
// A hint is a match that an earlier pass made. It serves as a landmark while its passages are free,
// so it wins any tie, but it is only made again if a step finds it.
import ./copies
import ./edited_groups
import ./exact_groups
import ./groups { Group }
import ./matching { Matching }
import ./runs { have_words }
import ./sections
import ./similar { Threshold }
import ./words { Word }

// Two versions without their blanks, and what their texts alone decide, which every pass begins
// with. `unique` pairs the texts that each version has once, and `clear` adds the clear edits to
// those. `in_place` has the pairs of the sections between them that were edited where they stand.
pub type Comparison {
  pub readonly old_texts: [List<Word>],
  pub readonly new_texts: [List<Word>],
  pub readonly threshold: Threshold,
  pub readonly unique: Matching,
  pub readonly clear_edits: List<(Size, Size)>,
  pub readonly clear: Matching,
  pub readonly in_place: List<Group>,
}
  claim have_words(@old_texts) and have_words(@new_texts)
  claim copies.has_only_copies(@unique, @old_texts, @new_texts)
  claim edited_groups.pairs_reach(@clear_edits, @old_texts, @new_texts, @threshold)
  claim copies.fits(@clear, @old_texts, @new_texts)

pub fn Comparison.new(
  old_texts: [List<Word>],
  new_texts: [List<Word>],
  threshold: Threshold,
) -> Comparison {
  proved require have_words(old_texts), have_words(new_texts)

  unique = copies.pair_unique(old_texts, new_texts)
  clear_edits = similar.find_clear_edits(old_texts, new_texts, unique, threshold)
  var clear = copy unique
  clear.pair_all(clear_edits)
  in_place = sections.pairs_in_place(clear, old_texts, new_texts, threshold)
  Comparison { old_texts, new_texts, threshold, unique, clear_edits, clear, in_place }
}

// One pass through the steps. `identical` is what the first made, and `matching` what all three
// did. `clear_groups` has the groups that needed no tie broken.
pub data Pass { identical: Matching, matching: Matching, clear_groups: List<Group> }

// Every passage that can have an identical partner has one, and nothing else is matched.
pub spec fn Comparison.are_all_copies(self, pairs: Matching) -> Bool {
  copies.has_only_copies(pairs, @old_texts, @new_texts)
    and copies.leaves_no_copies(pairs, @old_texts, @new_texts)
}

// The pass kept its identical pairs, made only matches that are alike enough, and left no edit.
pub spec fn Comparison.is_finished(self, pass: Pass) -> Bool {
  @are_all_copies(pass.identical)
    and pass.matching.extends(pass.identical)
    and pass.matching.is_sound(@old_texts, @new_texts, @threshold)
    and edited_groups.leaves_no_edits(pass.matching, @old_texts, @new_texts, @threshold)
}

// Step 1. The draft says which copy of a repeated text is which.
pub fn Comparison.pair_identical(self, take draft: Matching) -> Matching {
  claim @are_all_copies(result)

  copies.pair_around(@unique, draft, @old_texts, @new_texts)
}

// Steps 2 and 3.
pub fn Comparison.finish(self, take identical: Matching, hints: [Group] = []) -> Pass {
  proved require @are_all_copies(identical)
  claim @is_finished(result)

  var matching = copy identical
  exact = @add_exact_groups(edit matching, hints)
  edited = @add_edits(edit matching, hints)
  Pass { identical, matching, clear_groups: exact + edited }
}

// Step 2: the redrawn sections, and then the group with most words. Returns the clear groups.
fn Comparison.add_exact_groups(self, edit matching: Matching, hints: [Group]) -> List<Group> {
  proved require matching.is_sound(@old_texts, @new_texts, 100)
  claim matching.extends(old matching) and matching.is_sound(@old_texts, @new_texts, 100)

  bounds = @section_bounds(matching, hints)
  sections.match_redrawn(edit matching, @old_texts, @new_texts, bounds)
  landmarks = @landmarks(matching, hints)
  exact_groups.match_free(edit matching, @old_texts, @new_texts, landmarks)
}

// Step 3: edited pairs and groups. Returns the clear groups.
fn Comparison.add_edits(self, edit matching: Matching, hints: [Group]) -> List<Group> {
  proved require matching.is_sound(@old_texts, @new_texts, @threshold)
  claim matching.extends(old matching) and matching.is_sound(@old_texts, @new_texts, @threshold)
  claim edited_groups.leaves_no_edits(matching, @old_texts, @new_texts, @threshold)

  landmarks = @landmarks(matching, hints)
  edited_groups.match_free(
    edit matching,
    @old_texts,
    @new_texts,
    landmarks,
    @clear_edits,
    @threshold,
  )
}

// Ties are settled by the matches so far, and the hints and clear edits that they leave possible.
pub fn Comparison.landmarks(self, matching: Matching, hints: [Group]) -> Matching {
  groups.added_to(matching, hints + groups.of_pairs(@clear_edits))
}

// Returns the landmarks that can begin or end a redrawn section. A passage can pass for a clear
// edit of the one that it was merged into, so this leaves out the edits that exact groups would
// break.
fn Comparison.section_bounds(self, matching: Matching, hints: [Group]) -> Matching {
  proved require matching.is_sound(@old_texts, @new_texts, 100)

  if @clear_edits.is_empty() { return @landmarks(matching, hints) }
  var trial = copy matching
  _ = exact_groups.match_free(edit trial, @old_texts, @new_texts, @landmarks(matching, hints))
  unbroken = groups.of_pairs(@clear_edits).filter(pair => pair.is_free(trial))
  groups.added_to(matching, hints + unbroken)
}
