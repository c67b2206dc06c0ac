import ./amendment
import ./samples { assignment, job_of }

test "each passage says what became of it, and where its words went" {
  var german = assignment("de")
  german.started = Map.of_pairs([("1", 2), ("2", 1)])
  job = job_of("a b c d|e f g|h|i|j|k l", "k l|h|i|j|a b c x|y z", [german])
  changes = amendment.amend(job).orders[0].passages
  expect changes.map(change => change.kind)
    == [:moved, :unchanged, :unchanged, :unchanged, :edited, :new, :deleted]
  expect changes[0].bands == [BandWords { band: :carried_over, words: 2 }]
  expect changes[4] == Change {
    kind: :edited,
    number: "5",
    was: OldPassage { number: "1", words: 4, done_words: 2, credited_words: 2 },
    similarity: 75,
    is_moved: true,
    bands: [
      BandWords { band: :discounted(german.discounts[0]), words: 2 },
      BandWords { band: :full_rate, words: 2 },
    ],
  }

  expect changes[5]
    == Change { kind: :new, number: "6", bands: [BandWords { band: :full_rate, words: 2 }] }
  expect changes[6] == Change {
    kind: :deleted,
    was: OldPassage { number: "2", words: 3, done_words: 1, credited_words: 2 },
  }
}
