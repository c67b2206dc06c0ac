import random
import ./samples { origins, revision }

test "passages are followed through insertions, deletions and moves" {
  expect origins(revision("a|b|c", "a|b|c")) == "1 2 3"
  expect origins(revision("a|b|c", "x|a|c")) == "new 1 3"
  expect origins(revision("a|b|c", "c|a|b")) == "3* 1 2"
}

test "a second copy of a passage is new" { expect origins(revision("a|b", "a|b|a")) == "1 2 new" }

test "neighbors say which copy of a repeated passage survived" {
  expect origins(revision("a|x|b|x|c", "a|b|x|c")) == "1 3 4 5"
  expect origins(revision("a|x|b|x|c", "a|x|b|c")) == "1 2 3 5"
  expect origins(revision("a|b|x|c|d|s|x", "s|x|a|b|c|d")) == "6* 7* 1 2 4 5"
}

test "a copy is known by a landmark that isn't next to it, or by those that stayed put" {
  expect origins(revision("a|x|b|c|d|s|x|e", "s|n|x|n|a|b|c|d|e")) == "6* new 7* new 1 3 4 5 8"
  expect origins(revision("a|x|b|c|d|x|s|e", "n|x|n|s|a|b|c|d|e")) == "new 6* new 7* 1 3 4 5 8"
  expect origins(revision("a|x|b|x|c|d|e|s|t", "a|b|s|x|t|c|d|e")) == "1 3 8* 4 9* 5 6 7"
}

test "an edited passage is followed, even if it also moved" {
  expect origins(revision("a b c d|x|y", "a b c e|x|y")) == "1~75 2 3"
  expect origins(revision("a b c d|x|y", "x|y|a b c e")) == "2 3 1~75*"
}

test "a passage under the threshold is new" {
  expect origins(revision("a b c d", "a b x y")) == "1~50"
  expect origins(revision("a b c d", "a x y z")) == "new"
  expect origins(revision("a b c d", "d c b a")) == "new"
  expect origins(revision("a|", "|b")) == "2 new"
}

test "an edited copy doesn't take the partner of a passage that moved" {
  expect origins(revision("a b c d|x|y", "a b c e|x|y|a b c d")) == "new 2 3 1*"
}

test "the most similar passage wins, and then the nearest" {
  expect origins(revision("a b x y|a b c y", "a b c d")) == "2~75"
  expect origins(revision("h|a b 1|a b 2", "n|n|h|a b 3|a b 4")) == "new new 1 2~66 3~66"
}

test "a section is only paired in place if that is just as alike" {
  expect origins(revision("a b|a d|a b|a d", "a d|a b|a d|a b")) == "2 3 4 1*"
  expect origins(revision("a b|c d|a b|c d|z", "a x|c x|a b|c x|z|a b")) == "new 2~50 3 4~50 5 1*"
}

test "a clause that crossed a landmark keeps its section, though its rival is only as alike" {
  expect origins(revision("h|a b c 1|z|i|u|a b c 2|y", "i|a b c 3|u|y")) == "4 6~75* 5 7"
}

test "a clause that crossed a landmark keeps its section, if it was split or merged" {
  expect origins(revision("h|a b|z|i|u|a b|y", "i|a|b|u|y")) == "4 6* 6* 5 7"
  expect origins(revision("h|a|b|z|i|u|a|b|y", "i|a b|u|y")) == "5 7+8* 6 9"
  expect origins(revision("h|a|b|z|i|u|a|b|y", "h|a b|z|i|a|b|u|y")) == "1 2+3 4 5 7 8 6* 9"
}

test "a copy that was deleted with its neighbors counts as farther away" {
  expect origins(revision("h|a|z|i|u|v|w|a|y", "i|a|u|v|w|y")) == "4 8* 5 6 7 9"
  expect origins(revision("h|a|i|u|a", "i|a|u")) == "3 5* 4"
}

test "a moved block of repeated passages stays together, though a copy is nearer" {
  expect origins(revision("h|x|a|i|j|a|k|l|x|m", "h|i|j|k|l|x|m|x|a")) == "1 4 5 7 8 9 10 2* 3*"
}

test "the same words in the same order are matched where they stand" {
  expect origins(revision("a b c d e", "a b c|d e")) == "1 1"
  expect origins(revision("a b|c|d|e|f", "a|b c|d|e f")) == "1+2 1+2 3 4+5"
  expect origins(revision("a b|a|c", "a|b|a c")) == "1 1 2+3"
  expect origins(revision("a a|a", "a|a a")) == "1+2 1+2"
}

test "identical passages go before exact groups, and those before edits" {
  expect origins(revision("a b|a|c", "a|b|a c|x")) == "2* 1~50 3~50 new"
  expect origins(revision("a b c d", "a b c x|a b|c d")) == "new 1 1"
}

test "the exact group with most words goes first, and then the nearest" {
  expect origins(revision("a|b|c d", "a b|b c d")) == "1~50 2+3"
  expect origins(revision("h|a b|i|a b", "h|i|a|b")) == "1 3 4 4"
}

test "an exact group is as small as it can be, but has no limit" {
  expect origins(revision("a b|c d", "a|b|c|d|x")) == "1 1 2 2 new"
  expect origins(revision("a|b|c|d|e|f||g|h|i|j|k|x", "a b c d e f g h i j k"))
    == "1+2+3+4+5+6+8+9+10+11+12"
}

test "a passage whose partner went to a group can take another's" {
  expect origins(revision("a b c d e|a b c y z", "a b c d z|a b c p q|a b|c d|e"))
    == "2~80* new 1 1 1"
}

test "an edited group has up to ten parts, not counting passages with no words" {
  expect origins(revision("a|b|c|d|e||f|g|h|i|j", "a b c d e f g h i j x"))
    == "1+2+3+4+5+7+8+9+10+11~90"
  expect origins(revision("a|b|c|d|e|f|g|h|i|j|k", "a b c d e f g h i j k x"))
    == "1+2+3+4+5+6+7+8+9+10~83"
}

test "the most similar match goes first, and then the one with fewest passages" {
  expect origins(revision("a b c d e f", "a b c d x y|a b c|d e x")) == "new 1~83 1~83"
  expect origins(revision("a b c d e f", "a b c|d e x|a b c d e y")) == "new new 1~83"
  expect origins(revision("a b c d e f", "a b|c|d e x|a b c|d e y")) == "new new new 1~83 1~83"
}

test "edited text isn't regrouped from several passages to several" {
  expect origins(revision("a b|c d e f g h i j", "a b c d x f g h|i j")) == "1+2~70 new"
}

test "a clear group is a landmark for other groups, and for edited pairs" {
  draft = "a b c|x y|d e f g|x y|h i j"
  expect origins(revision(draft, "d|e|f|g|x|y")) == "3 3 3 3 4 4"
  expect origins(revision(draft, "d|e|f|x|y")) == "3~75 3~75 3~75 4 4"
  expect origins(revision(draft, "x|y|h|i|j|n")) == "4 4 5 5 5 new"
  expect origins(revision(draft, "x z|h|i|j|n")) == "4~50 5 5 5 new"
  expect origins(revision(draft, "x|y|h|i|n|n")) == "4 4 5~66 5~66 new new"
  expect origins(revision(draft, "x z|h|i|n|n")) == "4~50 5~66 5~66 new new"
}

// With so few words, passages are often alike or the same.
type FewWords = Int where 0 <= it < 4

fn texts_of(version: [List<FewWords>]) -> List<List<Word>> {
  version.map(text => text.map(word => Word(word)))
}

test "reordering keeps every passage" (version: List<List<FewWords>>, seed: u64) {
  old_texts = texts_of(version)
  var new_texts = copy old_texts, rng = random.new(seed)
  rng.shuffle(edit new_texts)
  aligned = align(old_texts, new_texts, 50)
  expect aligned.old_runs.heads.all(i => aligned.old_entries[i].is_kept())
  expect aligned.new_runs.heads.all(j => aligned.new_entries[j].is_kept())
}
