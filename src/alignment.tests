import random
import ./words { Vocabulary }

// Aligns two versions whose passages are separated by "|". For each new passage, it gives the old
// ones' positions, with the similarity if it was edited and a * if it moved, or "new".
fn origins(old_version: Str, new_version: Str) -> Text {
  var vocabulary = Vocabulary.new()
  old_texts = old_version.split('|').map(text => vocabulary.encode(text))
  new_texts = new_version.split('|').map(text => vocabulary.encode(text))
  aligned = align(old_texts, new_texts, 50)
  aligned.new_runs.heads.map(j => describe(aligned.new_entries[j], aligned.old_runs)).join(" ")
}

fn describe(entry: Entry, old_runs: Runs) -> Text {
  link = entry.link else return "new"
  positions = old_runs.members[link.partner].map(i => "{i}").join("+")
  edit_mark = if entry.is_kept() { "" } else { "~{link.similarity}" }
  "{positions}{edit_mark}{if link.is_moved { "*" } else { "" }}"
}

test "passages are followed through insertions, deletions and moves" {
  expect origins("a|b|c", "a|b|c") == "0 1 2"
  expect origins("a|b|c", "x|a|c") == "new 0 2"
  expect origins("a|b|c", "c|a|b") == "2* 0 1"
}

test "a second copy of a passage is new" { expect origins("a|b", "a|b|a") == "0 1 new" }

test "neighbors say which copy of a repeated passage survived" {
  expect origins("a|x|b|x|c", "a|b|x|c") == "0 2 3 4"
  expect origins("a|x|b|x|c", "a|x|b|c") == "0 1 2 4"
  expect origins("a|b|x|c|d|s|x", "s|x|a|b|c|d") == "5* 6* 0 1 3 4"
}

test "a copy is known by a landmark that isn't next to it, or by those that stayed put" {
  expect origins("a|x|b|c|d|s|x|e", "s|n|x|n|a|b|c|d|e") == "5* new 6* new 0 2 3 4 7"
  expect origins("a|x|b|c|d|x|s|e", "n|x|n|s|a|b|c|d|e") == "new 5* new 6* 0 2 3 4 7"
  expect origins("a|x|b|x|c|d|e|s|t", "a|b|s|x|t|c|d|e") == "0 2 7* 3 8* 4 5 6"
}

test "an edited passage is followed, even if it also moved" {
  expect origins("a b c d|x|y", "a b c e|x|y") == "0~75 1 2"
  expect origins("a b c d|x|y", "x|y|a b c e") == "1 2 0~75*"
}

test "a passage under the threshold is new" {
  expect origins("a b c d", "a b x y") == "0~50"
  expect origins("a b c d", "a x y z") == "new"
  expect origins("a b c d", "d c b a") == "new"
  expect origins("a|", "|b") == "1 new"
}

test "an edited copy doesn't take the partner of a passage that moved" {
  expect origins("a b c d|x|y", "a b c e|x|y|a b c d") == "new 1 2 0*"
}

test "the most similar passage wins, and then the nearest" {
  expect origins("a b x y|a b c y", "a b c d") == "1~75"
  expect origins("h|a b 1|a b 2", "n|n|h|a b 3|a b 4") == "new new 0 1~66 2~66"
}

test "a section is only paired in place if that is just as alike" {
  expect origins("a b|a d|a b|a d", "a d|a b|a d|a b") == "1 2 3 0*"
  expect origins("a b|c d|a b|c d|z", "a x|c x|a b|c x|z|a b") == "new 1~50 2 3~50 4 0*"
}

test "a clause that crossed a landmark keeps its section, though its rival is only as alike" {
  expect origins("h|a b c 1|z|i|u|a b c 2|y", "i|a b c 3|u|y") == "3 5~75* 4 6"
}

test "a clause that crossed a landmark keeps its section, if it was split or merged" {
  expect origins("h|a b|z|i|u|a b|y", "i|a|b|u|y") == "3 5* 5* 4 6"
  expect origins("h|a|b|z|i|u|a|b|y", "i|a b|u|y") == "4 6+7* 5 8"
  expect origins("h|a|b|z|i|u|a|b|y", "h|a b|z|i|a|b|u|y") == "0 1+2 3 4 6 7 5* 8"
}

test "a copy that was deleted with its neighbors counts as farther away" {
  expect origins("h|a|z|i|u|v|w|a|y", "i|a|u|v|w|y") == "3 7* 4 5 6 8"
  expect origins("h|a|i|u|a", "i|a|u") == "2 4* 3"
}

test "a moved block of repeated passages stays together, though a copy is nearer" {
  expect origins("h|x|a|i|j|a|k|l|x|m", "h|i|j|k|l|x|m|x|a") == "0 3 4 6 7 8 9 1* 2*"
}

test "the same words in the same order are matched where they stand" {
  expect origins("a b c d e", "a b c|d e") == "0 0"
  expect origins("a b|c|d|e|f", "a|b c|d|e f") == "0+1 0+1 2 3+4"
  expect origins("a b|a|c", "a|b|a c") == "0 0 1+2"
  expect origins("a a|a", "a|a a") == "0+1 0+1"
}

test "passages with no words are stepped over, and paired by the groups around them" {
  expect origins("a||b", "a b") == "0+2"
  expect origins("a b||c d||e f", "a||b||c||d||e||f") == "0 1 0 new 2 3 2 new 4 new 4"
}

test "a passage with no words doesn't say which copy is which" {
  expect origins("x||x", "|x|x") == "1* 0 2"
}

test "identical passages go before exact groups, and those before edits" {
  expect origins("a b|a|c", "a|b|a c|x") == "1* 0~50 2~50 new"
  expect origins("a b c d", "a b c x|a b|c d") == "new 0 0"
}

test "the exact group with most words goes first, and then the nearest" {
  expect origins("a|b|c d", "a b|b c d") == "0~50 1+2"
  expect origins("h|a b|i|a b", "h|i|a|b") == "0 2 3 3"
}

test "an exact group is as small as it can be, but has no limit" {
  expect origins("a b|c d", "a|b|c|d|x") == "0 0 1 1 new"
  expect origins("a|b|c|d|e|f||g|h|i|j|k|x", "a b c d e f g h i j k") == "0+1+2+3+4+5+7+8+9+10+11"
}

test "a passage whose partner went to a group can take another's" {
  expect origins("a b c d e|a b c y z", "a b c d z|a b c p q|a b|c d|e") == "1~80* new 0 0 0"
}

test "an edited group has up to ten parts, not counting passages with no words" {
  expect origins("a|b|c|d|e||f|g|h|i|j", "a b c d e f g h i j x") == "0+1+2+3+4+6+7+8+9+10~90"
  expect origins("a|b|c|d|e|f|g|h|i|j|k", "a b c d e f g h i j k x") == "0+1+2+3+4+5+6+7+8+9~83"
}

test "the most similar match goes first, and then the one with fewest passages" {
  expect origins("a b c d e f", "a b c d x y|a b c|d e x") == "new 0~83 0~83"
  expect origins("a b c d e f", "a b c|d e x|a b c d e y") == "new new 0~83"
  expect origins("a b c d e f", "a b|c|d e x|a b c|d e y") == "new new new 0~83 0~83"
}

test "edited text isn't regrouped from several passages to several" {
  expect origins("a b|c d e f g h i j", "a b c d x f g h|i j") == "0+1~70 new"
}

test "a clear group is a landmark for other groups, and for edited pairs" {
  draft = "a b c|x y|d e f g|x y|h i j"
  expect origins(draft, "d|e|f|g|x|y") == "2 2 2 2 3 3"
  expect origins(draft, "d|e|f|x|y") == "2~75 2~75 2~75 3 3"
  expect origins(draft, "x|y|h|i|j|n") == "3 3 4 4 4 new"
  expect origins(draft, "x z|h|i|j|n") == "3~50 4 4 4 new"
  expect origins(draft, "x|y|h|i|n|n") == "3 3 4~66 4~66 new new"
  expect origins(draft, "x z|h|i|n|n") == "3~50 4~66 4~66 new new"
}

// With so few words, passages are often alike or the same.
type FewWords = Int where 0 <= it < 4

fn texts_of(version: [List<FewWords>]) -> List<List<Word>> {
  version.map(text => text.map(word => Word(word)))
}

test "reordering keeps every passage" (version: List<List<FewWords>>, seed: u64) {
  old_texts = texts_of(version)
  var new_texts = copy old_texts, rng = random.new(seed)
  rng.shuffle(edit new_texts)
  aligned = align(old_texts, new_texts, 50)
  expect aligned.old_runs.heads.all(i => aligned.old_entries[i].is_kept())
  expect aligned.new_runs.heads.all(j => aligned.new_entries[j].is_kept())
}
