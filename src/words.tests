import random
import ./samples { restyled, typography }

test "words are split at any kind of space" {
  expect split(" The\tCouncil,\r\nacting\u{a0}alone ") == ["The", "Council,", "acting", "alone"]
  expect split("Το Συμβούλιο 2027/12") == ["Το", "Συμβούλιο", "2027/12"]
  expect split(each("", " \n")).is_empty()
}

test "punctuation that stands alone isn't a word of its own" {
  expect split("« oui » ; 5 % — non") == ["«oui»;", "5%—", "non"]
  expect split("* * *") == ["***"]
  expect split("a […] b « … c ( ?") == ["a[…]", "b", "«…c(?"]
}

test "an accent is the same however it's encoded" {
  expect split("e\u{301}tat") == split("\u{e9}tat")
}

test "an invisible character doesn't part a word, or an accent from its letter" {
  invisible = each("\u{ad}", "\u{200b}", "\u{2060}", "\u{feff}")
  expect split("e" + invisible + "\u{301}ta{invisible}t") == ["\u{e9}tat"]
  expect split("{invisible} {invisible}").is_empty()
}

fn normalized(text: Str) -> Text {
  var replaced: Text = text
  for (fancy, plain) in typography { replaced = replaced.replace(fancy, plain) }
  unicode.nfc(replaced)
}

test "splitting loses nothing but spacing and the listed typography" (text: Text) {
  expect split(text).join("") == unicode.words(normalized(text)).join("")
}

test "words share a number only if their case and punctuation match too" {
  var vocabulary = Vocabulary.new()
  expect vocabulary.encode("may May may, may") == [0, 1, 2, 0]
  expect vocabulary.encode("shall May") == [3, 1]
}

// Pieces of text that are words, and pieces that are only punctuation.
const words: List<Text> = ["a", "7", "état", "e\u{301}tat", "Ω", "ж", "(b)", "l’eau", "1,5", "x—"]
const marks: List<Text> = ["«", ";", "%", "—", "...", "€", "§"]
const spaces: List<Text> = [" ", "  ", "\t", "\r\n", "\u{a0}", "\u{202f}", "\u{2009}", "\u{3000}"]

type Piece = word(u8) | mark(u8)

test "each word counts once, whatever stands around it" (pieces: List<(Piece, u8)>) {
  var text = ""
  for (piece, space) in pieces {
    text.add(match piece {
      :word(n) => words[Int(n) % words.size]
      :mark(n) => marks[Int(n) % marks.size]
    })

    text.add(spaces[Int(space) % spaces.size])
  }

  // A passage of nothing but punctuation is one word.
  count = pieces.count(((piece, _)) => piece is :word(_))
  expect split(text).size == if count == 0 and not pieces.is_empty() { 1 } else { count }
}

test "only accents are normalized, so a superscript isn't its digit" {
  expect split("5 m²") != split("5 m2")
}

const openers: List<Text> = ["«", "‹", "(", "[", "„", "¿", "¡", "§"]
const closers: List<Text> = ["»", "›", ")", "]", ";", ":", "?", "!", "%", "€", "…"]

test "spaces between a word and its punctuation don't count" (
  parts: List<(List<u8>, u8, List<u8>)>,
) {
  var tight = List<Text>(), spaced = ""
  for at, (before, word, after) in parts {
    var pieces = before.map(n => openers[Int(n) % openers.size])
    pieces.push(words[Int(word) % words.size])
    pieces.append(after.map(n => closers[Int(n) % closers.size]))
    tight.push(normalized(pieces.join("")))
    for piece in pieces { spaced.add(piece + spaces[at % spaces.size]) }
  }

  expect split(spaced) == tight
  expect split(tight.join(" ")) == tight
}

const enclosures: List<(Text, Text)> = [("«", "»"), ("‹", "›"), ("(", ")"), ("[", "]")]

// Words, ellipses and quotations within quotations. Each word is "w", and each _ may be a space.
fn random_phrase(edit rng: random.Rng, depth: Int) -> Text {
  parts = List.filled_by(rng.between(1, 3), _ => match rng.below(if depth > 0 { 6 } else { 4 }) {
    0 => "…"
    1 => if rng.below(2) == 0 { "..." } else { ". . ." }
    2 => "w"
    3 => "w,"
    else => {
      (opening, closing) = enclosures[rng.below(enclosures.size)]
      inner = random_phrase(edit rng, depth - 1)
      elision = if inner.contains("w") and rng.below(2) == 0 { "l’" } else { "" }
      "{elision}{opening}_{inner}_{closing}"
    }
  })

  parts.join(" ")
}

test "spaces inside guillemets or brackets change no word" (seed: u64) {
  var rng = random.new(seed), spaced = ""
  phrase = random_phrase(edit rng, 3)
  for part in phrase.split('_') {
    spaced.add(part)
    if rng.below(3) > 0 { spaced.add(spaces[rng.below(spaces.size)]) }
  }

  expect split(spaced) == split(phrase.replace("_", ""))
  expect split(spaced).size == max(phrase.count("w"), 1)
}

test "a bracket between a word and an ellipsis may have spaces inside too" {
  expect split("un[ … ]able so...( it )") == ["un[…]able", "so...(it)"]
}

test "« opens after an apostrophe, unless a quotation that began with » is still open" {
  earlier = each("»Wort«", "fin »,", "« oui »(1)")
  expect split("{earlier} l'« acquis »").last() == "l'«acquis»"
}

test "a mark that closes something doesn't join two words" {
  expect split("das »Wort« und") == ["das", "»Wort«", "und"]
  expect split("das Wort« und") == ["das", "Wort«", "und"]
  expect split("»sag ›nie‹ 'ja'« und") == ["»sag", "›nie‹", "'ja'«", "und"]
  expect split("das »[…] Hans'« und") == ["das»[…]", "Hans'«", "und"]
  expect split("das »Wort …«, und") == ["das", "»Wort…«,", "und"]
  expect split("» Wort «, und") == ["»Wort«,", "und"]
  expect split("de [10-20[ ans") == ["de", "[10-20[", "ans"]
}

test "a numeral is a word, even if it isn't written in digits" {
  numeral = each("½", "Ⅳ", "①")
  expect split("see {numeral} here") == ["see", numeral, "here"]
}

const fragments: List<Text> = ["e", "E", "\u{301}", "7", " ", "«", "„", "–", "'", "\"", "-"]

test "a text has the same words in any typography" (picks: List<u8>, seed: u64) {
  var rng = random.new(seed)
  text = picks.map(n => fragments[Int(n) % fragments.size]).join("")
  expect split(restyled(edit rng, text)) == split(text)
}

test "no other character is ignored or taken for another" {
  for code in 0..0x10000 {
    c = Char.of(u32(code)) else continue
    if c.is_space() or typography.any(((fancy, _)) => fancy == "{c}") { continue }
    expect split("a{c}b") == [unicode.nfc("a{c}b")]
  }
}
