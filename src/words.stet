// Says what a word is, for both counting and comparing.
import unicode

// Splits a passage into its words, in a form that ignores spacing, some typography and how accents
// are encoded.
//
// Punctuation that stands alone, as in the French "« oui » ;", joins the next word if it opens
// something, and otherwise the one before. It isn't paid for as a word, but changing it is an edit.
pub fn split(text: Str) -> List<Text> {
  // Typography goes first, since an invisible character can keep an accent from its letter.
  normal = unicode.nfc(plain_typography(text))
  chars = unicode.words(normal).join(" ").char_list()
  var reader = Reader {}
  for at, c in chars {
    if c == ' ' {
      reader.add_space()
    } else {
      reader.add(c, reader.role_of(c, Context { before: chars[..at], after: chars[at + 1..] }))
    }
  }

  reader.end_word()
  take reader.words
}

// `pending` is what has been read since the last word ended. `unclosed` and `is_led` are about the
// marks after its last letter or numeral.
type Reader {
  words: List<Text> = [],
  pending: Text = "",
  has_word: Bool = false,
  unclosed: Size = 0,
  is_led: Bool = false,
  closers: List<Char> = [],  // the guillemets that would end the open quotations, innermost last
}

// What a character does in its text.
type Role =
  | word  // a letter or a numeral
  | opening  // a bracket, which goes with the next word unless it's closed first
  | opening_quote(closer: Char)  // « or ‹, which does the same
  | inward_quote(closer: Char)  // » or › that begins a quotation, as in German and Danish
  | closing_quote  // the guillemet that ends the innermost quotation
  | closing  // any other closing mark
  | leading  // goes with the next word, as § does, and needs no closing mark
  | other

// The rest of the passage on each side of a character, with single spaces.
data Context { before: [Char], after: [Char] }

// Returns true if the last marks read belong to a word that is still to come.
fn Reader.awaits_word(self) -> Bool { @unclosed > 0 or @is_led }

fn Reader.add_space(edit self) {
  // Marks at the start of a passage have no earlier word to join, so they wait for the first.
  has_begun = @has_word or not @words.is_empty()
  if has_begun and not @awaits_word() { @end_word() }
}

fn Reader.end_word(edit self) {
  if @pending.is_empty() { return }
  text = replace(edit @pending, "")
  if @has_word or @words.is_empty() { @words.push(text) } else { @words[@words.size - 1].add(text) }
  @has_word = false
}

fn Reader.add(edit self, c: Char, role: Role) {
  @pending.push_char(c)
  match role {
    :word => {
      @has_word = true
      @unclosed = 0
      @is_led = false
    }
    :opening => @unclosed += 1
    :opening_quote(closer) => {
      @closers.push(closer)
      @unclosed += 1
    }
    :inward_quote(closer) => @closers.push(closer)  // No space follows, so there is none to bridge.
    :closing_quote => {
      _ = @closers.pop()
      @close_mark()
    }
    :closing => @close_mark()
    :leading => if @unclosed == 0 { @is_led = true }
    :other => {}
  }
}

fn Reader.close_mark(edit self) {
  if @unclosed > 0 { @unclosed -= 1 } else { @is_led = false }
}

fn Reader.role_of(self, c: Char, context: Context) -> Role {
  if unicode.is_letter(c) or is_numeral(c) { return :word }
  match c {
    '«' => @role_of_left_guillemet(c, '»', context)
    '‹' => @role_of_left_guillemet(c, '›', context)
    '»' => @role_of_right_guillemet(c, '«', context)
    '›' => @role_of_right_guillemet(c, '‹', context)
    '„' | '‚' | '¿' | '¡' | '§' => if @can_open(context) { :leading } else { :other }
    else => match unicode.category(c) {
      :open_punctuation if @can_open(context) or context.has_ellipsis() => :opening
      :close_punctuation => :closing
      else => :other
    }
  }
}

// Most marks at the end of a word close something, as in "Wort«" and the range "[10-20[". One after
// an apostrophe doesn't, as in "l'« acquis »".
fn Reader.can_open(self, context: Context) -> Bool {
  not @has_word or @awaits_word() or context.before.last() == '\''
}

fn Reader.role_of_left_guillemet(self, c: Char, mirrored: Char, context: Context) -> Role {
  if @closers.last() == c and context.before.last() != ' ' { return :closing_quote }
  opens = @can_open(context) and not begins_with_stop(context.after)
  if opens { :opening_quote(mirrored) } else { :closing }
}

// Languages that open a quotation with this mark put no space after it.
fn Reader.role_of_right_guillemet(self, c: Char, mirrored: Char, context: Context) -> Role {
  if @closers.last() == c { return :closing_quote }
  opens = not @has_word and context.after.first() != ' ' and not begins_with_stop(context.after)
  if opens { :inward_quote(mirrored) } else { :closing }
}

// A bracket beside an ellipsis opens even inside a word, as in "un[…]able".
fn Context.has_ellipsis(self) -> Bool {
  ends_with_ellipsis(@before) or begins_with_ellipsis(@after)
}

// No quoted text begins with one of these, so a guillemet just before one closes a quotation.
fn begins_with_stop(chars: [Char]) -> Bool {
  chars is [',' | '.' | ';' | ':' | '!' | '?' | ')' | ']', ..] and not begins_with_ellipsis(chars)
}

fn begins_with_ellipsis(chars: [Char]) -> Bool {
  chars.first_items(4).filter(c => c != ' ') is ['…', ..] | ['.', '.', ..]
}

fn ends_with_ellipsis(chars: [Char]) -> Bool {
  chars.last() == '…' or chars.last_items(2) is ['.', '.']
}

// Undoes what differs between one tool's export of a text and another's.
fn plain_typography(text: Str) -> Text {
  var plain = ""
  for c in text.chars {
    match c {
      '\u{ad}' | '\u{200b}' | '\u{2060}' | '\u{feff}' => {}  // These are invisible.
      '\u{2018}' | '\u{2019}' => plain.push('\'')
      '\u{201c}' | '\u{201d}' => plain.push('"')
      '\u{2010}' | '\u{2011}' => plain.push('-')
      else => plain.push_char(c)
    }
  }

  plain
}

fn is_numeral(c: Char) -> Bool {
  unicode.category(c) is :decimal_number | :letter_number | :other_number
}

// The words of a passage, for claims. It covers the calls of `split` that return.
pub spec fn words_of(text: Str) -> List<Text> {
  opaque

  if split(text) returns _ { split(text) } else { [] }
}

// A word's number in a Vocabulary.
pub type Word = Size

// Gives each different word a number, counting from 0, since numbers are quicker to compare.
pub type Vocabulary { numbers: Map<Text, Word> = Map() }
  claim every at, entry in @numbers.entry_list() { entry.value == at }

pub fn Vocabulary.new() -> Vocabulary { Vocabulary {} }

// Each word's number is its position here.
pub spec fn Vocabulary.spellings(self) -> [Text] {
  claim result.all_distinct(word => word)

  @numbers.keys()
}

// Looking the numbers up gives these words.
pub spec fn spells(spellings: [Text], encoded: [Word], words: [Text]) -> Bool {
  encoded.size == words.size
    and every at, number in encoded { number < spellings.size and spellings[number] == words[at] }
}

pub spec fn spells_each(spellings: [Text], encoded: [List<Word>], texts: [List<Text>]) -> Bool {
  encoded.size == texts.size and every at, text in texts { spells(spellings, encoded[at], text) }
}

pub fn Vocabulary.encode(edit self, text: Str) -> List<Word> {
  claim spells(@spellings(), result, words_of(text))
  claim (old self).spellings().is_prefix_of(@spellings())

  words = split(text)
  var encoded = List<Word>()
  for at, word in words {
    invariant spells(@spellings(), encoded, words[..at])

    next = @numbers.size
    encoded.push(@numbers.get_or_insert(word, next))
  }

  encoded
}
