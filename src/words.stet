// Says what a word is, for both counting and comparing.
import unicode

// Splits a passage into its words, in a form that ignores spacing and how accents are encoded.
//
// Punctuation that stands alone, as in the French "« oui » ;", joins the word before it, or the
// first word if there's none before. It isn't paid for as a word, but changing it is still an edit.
pub fn split(text: Str) -> List<Text> {
  normal = unicode.nfc(text)
  var words = List<Text>(), has_seen_word = false
  for piece in unicode.words(normal) {
    is_word = piece.chars.any(c => unicode.is_letter(c) or unicode.is_digit(c))
    if words.is_empty() or (is_word and has_seen_word) {
      words.push(piece)
    } else {
      words[words.size - 1].add(" {piece}")
    }

    if is_word { has_seen_word = true }
  }

  words
}

// A word's number in a Vocabulary.
pub type Word = Size

// Gives each different word a number, counting from 0, since numbers are quicker to compare.
pub type Vocabulary { numbers: Map<Text, Word> = Map() }

pub fn Vocabulary.new() -> Vocabulary { Vocabulary {} }

pub fn Vocabulary.encode(edit self, text: Str) -> List<Word> {
  var encoded = List<Word>()
  for word in split(text) {
    next = @numbers.size
    encoded.push(@numbers.get_or_insert(word, next))
  }

  encoded
}
