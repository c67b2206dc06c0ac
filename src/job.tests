import ./samples { assignment, job_of }

fn verdict(job: Job) -> Text {
  job.check() catch problem { return "{problem}" }
  "accepted"
}

fn verdict_on(take german: Assignment) -> Text { verdict(job_of("a|b", "a|b|c", [german])) }

test "a number can't be used twice in a version" {
  var job = job_of("a|b", "a|b", [])
  expect verdict(job) == "accepted"
  job.new_version[1].number = "1"
  expect verdict(job) == "the new version has two passages numbered 1"
  job.old_version[0].number = "2"
  expect verdict(job) == "the old version has two passages numbered 2"
}

test "a language has one assignment" {
  expect verdict(job_of("a", "a", [assignment("de"), assignment("de")]))
    == "language de: it has two assignments"
}

test "progress has to be about the old version, and can't contradict itself" {
  var german = assignment("de")
  german.started["3"] = 1
  expect verdict_on(german)
    == "language de: its progress names passage 3, which isn't in the old version"
  german.started = Map.of_pairs([("2", 1)])
  expect verdict_on(german) == "accepted"
  german.finished.add("2")
  expect verdict_on(german) == "language de: passage 2 is listed as both finished and started"
  german.finished.add("9")
  expect verdict_on(german)
    == "language de: its progress names passage 9, which isn't in the old version"
}

test "discounts can't overlap, or start where no passage is paired" {
  var german = assignment("de")
  german.discounts.push(Discount { min_similarity: 0, pay_percent: 100 })
  german.discounts.push(Discount { min_similarity: 50, pay_percent: 90 })
  expect verdict_on(german) == "accepted"
  german.discounts[2].min_similarity = 49
  expect verdict_on(german)
    == "language de: a discount starts at 49%, which is below the job's min_similarity"
  german.discounts[2].min_similarity = 75
  expect verdict_on(german) == "language de: two discounts start at 75%"
}

test "a passage is finished, started or untouched" {
  german = Assignment {
    ..assignment("de"),
    finished: Set.of(["1"]),
    started: Map.of_pairs([("2", 3)]),
  }

  expect german.words_done("1", 8) == 8
  expect german.words_done("2", each(3, 8)) == 3
  expect german.words_done("3", 8) == 0
  expect german.words_done("2", 2) fails :in_language("de", :too_many_words_done("2", 2))
}
