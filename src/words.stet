// Says what a word is, for both counting and comparing.
import unicode

// Splits a passage into its words, in a form that ignores spacing, some typography and how accents
// are encoded.
//
// Punctuation that stands alone, as in the French "« oui » ;", joins the next word if it opens
// something, and otherwise the one before. It isn't paid for as a word, but changing it is an edit.
pub fn split(text: Str) -> List<Text> {
  // Typography goes first, since an invisible character can keep an accent from its letter.
  normal = unicode.nfc(plain_typography(text))
  var words = List<Text>(), prefix = ""
  for piece in unicode.words(normal) {
    if piece.chars.any(c => unicode.is_letter(c) or is_numeral(c)) {
      words.push(prefix + piece)
      prefix.clear()
    } else if words.is_empty() or not prefix.is_empty() or is_opening(piece) {
      prefix.add(piece)
    } else {
      words[words.size - 1].add(piece)
    }
  }

  if not prefix.is_empty() {
    if words.is_empty() { words.push(prefix) } else { words[words.size - 1].add(prefix) }
  }

  words
}

// Undoes what differs between one tool's export of a text and another's.
fn plain_typography(text: Str) -> Text {
  var plain = ""
  for c in text.chars {
    match c {
      '\u{ad}' | '\u{200b}' | '\u{2060}' | '\u{feff}' => {}  // These are invisible.
      '\u{2018}' | '\u{2019}' => plain.push('\'')
      '\u{201c}' | '\u{201d}' => plain.push('"')
      '\u{2010}' | '\u{2011}' => plain.push('-')
      else => plain.push_char(c)
    }
  }

  plain
}

fn is_numeral(c: Char) -> Bool {
  unicode.category(c) is :decimal_number | :letter_number | :other_number
}

fn is_opening(marks: Str) -> Bool {
  last = marks.char_list().last() else return false
  unicode.category(last) is :open_punctuation or last is '«' | '‹' | '¿' | '¡' | '§'
}

// The words of a passage, for claims. It covers the calls of `split` that return.
pub spec fn words_of(text: Str) -> List<Text> {
  opaque

  if split(text) returns _ { split(text) } else { [] }
}

// A word's number in a Vocabulary.
pub type Word = Size

// Gives each different word a number, counting from 0, since numbers are quicker to compare.
pub type Vocabulary { numbers: Map<Text, Word> = Map() }
  claim every at, entry in @numbers.entry_list() { entry.value == at }

pub fn Vocabulary.new() -> Vocabulary { Vocabulary {} }

// Each word's number is its position here.
pub spec fn Vocabulary.spellings(self) -> [Text] {
  claim result.all_distinct(word => word)

  @numbers.keys()
}

// Looking the numbers up gives these words.
pub spec fn spells(spellings: [Text], encoded: [Word], words: [Text]) -> Bool {
  encoded.size == words.size
    and every at, number in encoded { number < spellings.size and spellings[number] == words[at] }
}

pub spec fn spells_each(spellings: [Text], encoded: [List<Word>], texts: [List<Text>]) -> Bool {
  encoded.size == texts.size and every at, text in texts { spells(spellings, encoded[at], text) }
}

pub fn Vocabulary.encode(edit self, text: Str) -> List<Word> {
  claim spells(@spellings(), result, words_of(text))
  claim (old self).spellings().is_prefix_of(@spellings())

  words = split(text)
  var encoded = List<Word>()
  for at, word in words {
    invariant spells(@spellings(), encoded, words[..at])

    next = @numbers.size
    encoded.push(@numbers.get_or_insert(word, next))
  }

  encoded
}
