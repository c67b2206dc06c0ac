test "words are split at any kind of space" {
  expect split(" The\tCouncil,\r\nacting\u{a0}alone ") == ["The", "Council,", "acting", "alone"]
  expect split("Το Συμβούλιο 2027/12") == ["Το", "Συμβούλιο", "2027/12"]
  expect split(each("", " \n")).is_empty()
}

test "punctuation that stands alone isn't a word of its own" {
  expect split("« oui » ; 5 % — non") == ["« oui » ;", "5 % —", "non"]
  expect split("* * *") == ["* * *"]
}

test "an accent is the same however it's encoded" {
  expect split("e\u{301}tat") == split("\u{e9}tat")
}

test "splitting loses nothing but spacing" (text: Text) {
  expect split(text).join(" ") == unicode.words(unicode.nfc(text)).join(" ")
}

test "words share a number only if their case and punctuation match too" {
  var vocabulary = Vocabulary.new()
  expect vocabulary.encode("may May may, may") == [0, 1, 2, 0]
  expect vocabulary.encode("shall May") == [3, 1]
}
