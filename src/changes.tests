import ./amendment
import ./random_jobs { position, random_job, size_of }
import ./samples { assignment, job_of }

test "each passage says what became of it, and where its words went" {
  var german = assignment("de")
  german.started = Map.of_pairs([("1", 2), ("2", 1)])
  job = job_of("a b c d|e f g|h|i|j|k l", "k l|h|i|j|a b c x|y z", [german])
  changes = amendment.amend(job).orders[0].passages
  expect changes.map(change => change.kind)
    == [:moved, :unchanged, :unchanged, :unchanged, :edited, :new, :deleted]
  expect changes[0].bands == [BandWords { band: :carried_over, words: 2 }]
  expect changes[4] == Change {
    kind: :edited,
    number: "5",
    was: OldPassage { number: "1", words: 4, done_words: 2, credited_words: 2 },
    similarity: 75,
    is_moved: true,
    bands: [
      BandWords { band: :discounted(german.discounts[0]), words: 2 },
      BandWords { band: :full_rate, words: 2 },
    ],
  }

  expect changes[5]
    == Change { kind: :new, number: "6", bands: [BandWords { band: :full_rate, words: 2 }] }
  expect changes[6] == Change {
    kind: :deleted,
    was: OldPassage { number: "2", words: 3, done_words: 1, credited_words: 2 },
  }
}

test "every passage is listed once, and its words add up to the order's" (seed: u64) {
  job = random_job(seed)
  for order in amendment.amend(job).orders {
    firsts = order.passages.filter_map(change => change.new_numbers().first().map(n => position(n)))
    expect firsts.is_sorted()
    expect order.passages.flat_map(change => change.new_numbers()).sorted()
      == job.new_version.map(passage => passage.number).sorted()
    expect order.passages.flat_map(change => change.old_numbers()).sorted()
      == job.old_version.map(passage => passage.number).sorted()
    expect order.passages.sum(change => change.was?.credited_words else 0)
      == order.fee.credited_words
    expect order.fee.charges.sum(charge => charge.words)
      == job.new_version.sum(passage => size_of(passage))
    listed = order.passages.flat_map(change => change.bands)
    for charge in order.fee.charges {
      expect listed.filter(share => share.band == charge.band).sum(share => share.words)
        == charge.words
    }
  }
}

test "the passages that aren't labeled as moved are a longest run in order" (seed: u64) {
  job = random_job(seed)
  var old_places = List<Int>(), staying = List<Int>()
  for change in amendment.amend(job).orders[0].passages {
    if change.kind is :new | :deleted { continue }
    place = position(change.old_numbers()[0])
    old_places.push(place)
    if not change.is_moved { staying.push(place) }
  }

  var lengths = List<Int>()
  for j, place in old_places {
    var longest = 0
    for k in 0..j {
      if old_places[k] < place { longest = max(longest, lengths[k]) }
    }

    lengths.push(longest + 1)
  }

  expect staying.is_sorted() and staying.size == (lengths.max() else 0)
}
