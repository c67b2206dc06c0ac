// Says what a word is, for both counting and comparing.
import unicode

// Splits a passage into its words, in a form that ignores spacing, some typography and how accents
// are encoded.
//
// Punctuation that stands alone, as in the French "« oui » ;", joins the next word if it opens
// something, and otherwise the one before. It isn't paid for as a word, but changing it is an edit.
pub fn split(text: Str) -> List<Text> {
  // Typography goes first, since an invisible character can keep an accent from its letter.
  normal = unicode.nfc(plain_typography(text))
  chars = "{unicode.words(normal).join(" ")} ".char_list()
  var words = List<Text>(), pending = Pending {}, quotations = List<Char>()
  for at, c in chars {
    if c != ' ' {
      pending.add(c, pending.role_of(chars, at, edit quotations))
    } else if not pending.is_open() and (pending.has_word or not words.is_empty()) {
      replace(edit pending, Pending {}).end(edit words)
    }
  }

  pending.end(edit words)
  words
}

// A `leading` mark, such as §, belongs to what follows it, but has no closing mark to wait for.
type Role = word | opening | closing | leading | other

// What has been read since the last word ended. `unclosed` and `is_led` are about the marks after
// its last letter or numeral.
type Pending { text: Text = "", has_word: Bool = false, unclosed: Size = 0, is_led: Bool = false }

fn Pending.is_open(self) -> Bool { @unclosed > 0 or @is_led }

fn Pending.add(edit self, c: Char, role: Role) {
  @text.push_char(c)
  match role {
    :word => {
      @has_word = true
      @unclosed = 0
      @is_led = false
    }
    :opening => @unclosed += 1
    :closing => if @unclosed > 0 { @unclosed -= 1 } else { @is_led = false }
    :leading => if @unclosed == 0 { @is_led = true }
    :other => {}
  }
}

fn Pending.end(take self, edit words: List<Text>) {
  if @text.is_empty() { return }
  if @has_word or words.is_empty() { words.push(@text) } else { words[words.size - 1].add(@text) }
}

// `quotations` has the guillemets that would close the quotations that are open, innermost last.
fn Pending.role_of(self, chars: [Char], at: Size, edit quotations: List<Char>) -> Role {
  (before, c, after) = (chars[..at], chars[at], chars[at + 1..])
  if unicode.is_letter(c) or is_numeral(c) { return :word }

  // Most marks at the end of a word close something, as in "Wort«" and the range "[10-20[".
  can_open = not @has_word or @is_open() or before.last() == '\''
  match c {
    '«' | '‹' => {
      if quotations.last() == c and before.last() != ' ' { return close(edit quotations) }
      if not can_open or begins_with_stop(after) { return :closing }
      quotations.push(if c == '«' { '»' } else { '›' })
      :opening
    }
    '»' | '›' => {
      if quotations.last() == c { return close(edit quotations) }
      if @has_word or after.first() == ' ' or begins_with_stop(after) { return :closing }

      // German and Danish open a quotation with this mark, and put no space after it.
      quotations.push(if c == '»' { '«' } else { '‹' })
      :other
    }
    '„' | '‚' | '¿' | '¡' | '§' => if can_open { :leading } else { :other }
    else => match unicode.category(c) {
      :open_punctuation if can_open or ends_with_ellipsis(before) or begins_with_ellipsis(after) =>
        :opening
      :close_punctuation => :closing
      else => :other
    }
  }
}

fn close(edit quotations: List<Char>) -> Role {
  _ = quotations.pop()
  :closing
}

// No quoted text begins with one of these, so a guillemet just before one closes a quotation.
fn begins_with_stop(chars: [Char]) -> Bool {
  chars is [',' | '.' | ';' | ':' | '!' | '?' | ')' | ']', ..] and not begins_with_ellipsis(chars)
}

fn begins_with_ellipsis(chars: [Char]) -> Bool {
  chars.first_items(4).filter(c => c != ' ') is ['…', ..] | ['.', '.', ..]
}

fn ends_with_ellipsis(chars: [Char]) -> Bool {
  chars.last() == '…' or chars.last_items(2) is ['.', '.']
}

// Undoes what differs between one tool's export of a text and another's.
fn plain_typography(text: Str) -> Text {
  var plain = ""
  for c in text.chars {
    match c {
      '\u{ad}' | '\u{200b}' | '\u{2060}' | '\u{feff}' => {}  // These are invisible.
      '\u{2018}' | '\u{2019}' => plain.push('\'')
      '\u{201c}' | '\u{201d}' => plain.push('"')
      '\u{2010}' | '\u{2011}' => plain.push('-')
      else => plain.push_char(c)
    }
  }

  plain
}

fn is_numeral(c: Char) -> Bool {
  unicode.category(c) is :decimal_number | :letter_number | :other_number
}

// The words of a passage, for claims. It covers the calls of `split` that return.
pub spec fn words_of(text: Str) -> List<Text> {
  opaque

  if split(text) returns _ { split(text) } else { [] }
}

// A word's number in a Vocabulary.
pub type Word = Size

// Gives each different word a number, counting from 0, since numbers are quicker to compare.
pub type Vocabulary { numbers: Map<Text, Word> = Map() }
  claim every at, entry in @numbers.entry_list() { entry.value == at }

pub fn Vocabulary.new() -> Vocabulary { Vocabulary {} }

// Each word's number is its position here.
pub spec fn Vocabulary.spellings(self) -> [Text] {
  claim result.all_distinct(word => word)

  @numbers.keys()
}

// Looking the numbers up gives these words.
pub spec fn spells(spellings: [Text], encoded: [Word], words: [Text]) -> Bool {
  encoded.size == words.size
    and every at, number in encoded { number < spellings.size and spellings[number] == words[at] }
}

pub spec fn spells_each(spellings: [Text], encoded: [List<Word>], texts: [List<Text>]) -> Bool {
  encoded.size == texts.size and every at, text in texts { spells(spellings, encoded[at], text) }
}

pub fn Vocabulary.encode(edit self, text: Str) -> List<Word> {
  claim spells(@spellings(), result, words_of(text))
  claim (old self).spellings().is_prefix_of(@spellings())

  words = split(text)
  var encoded = List<Word>()
  for at, word in words {
    invariant spells(@spellings(), encoded, words[..at])

    next = @numbers.size
    encoded.push(@numbers.get_or_insert(word, next))
  }

  encoded
}
