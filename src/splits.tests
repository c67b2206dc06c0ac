// Whole orders for passages that were split, merged or regrouped.
import json
import random
import ./amendment
import ./job { Job, Relay }
import ./random_jobs { random_job, redivide, version_of }
import ./report
import ./samples { expect_as_agreed, full_timer, numbers, origins, revision, rows, series, terms }

fn summary(job: Job) -> Text { report.text(amendment.amend(job)).lines()[2] }

test "cutting a finished passage in three costs nothing" {
  job = revision("A B C", "A|B|C", ["1"])
  expect terms(job) == "36.00 to 36.00, due 2027-01-15"
  expect rows(job) == ["1|1+2+3|split|180/180|0|180 carried over"]
  expect summary(job) == "Passages: 0 unchanged, 0 moved, 0 edited, 0 new, 0 deleted, 1 split"
}

test "an empty passage among the parts is new, and isn't one of them" {
  job = revision("A B C", "A||B|C", ["1"])
  expect terms(job) == "36.00 to 36.00, due 2027-01-15"
  expect rows(job) == ["1|1+3+4|split|180/180|0|180 carried over", "-|2|new|-|-|-"]
}

test "passages that were merged and moved are carried over" {
  job = revision("A|B|C|D", "C|D|A B", ["1"])
  expect terms(job) == "48.00 to 48.00, due 2027-01-15"
  expect rows(job) == ["1+2|3|moved and merged|60/120|0|120 carried over"]

  written = json.parse(json.encode(amendment.amend(job)))
  entry = written.at("orders").item(0).at("passages").item(2)
  expect entry.at("kind").text() == "merged" and entry.at("is_moved").bool()
  expect entry.at("numbers").decode<List<Text>>() == ["3"]
  expect entry.at("was").at("numbers").decode<List<Text>>() == ["1", "2"]
}

test "beside regrouped passages, only what is new is charged for" {
  job = revision("A B|C", "A|B C|D", ["1", "2"])
  expect terms(job) == "36.00 to 48.00, due 2027-01-18"
  expect rows(job)
    == ["1+2|1+2|regrouped|180/180|0|180 carried over", "-|3|new|-|-|60 at the full rate"]
}

test "a split with an edit is priced as one edited passage, in each language" {
  var job = revision("A B C", "A|B'|C", ["1"])
  var latvian = full_timer("lv", samples.january(15))
  latvian.relay = Relay { language: "de", length_percent: 120 }
  latvian.started["1"] = 90
  job.assignments.push(latvian)

  expect terms(job) == "36.00 to 43.20, due 2027-01-18"
  expect rows(job) == ["1|1+2+3|split, 99% alike|180/180|0|180 at 20% (95%+ alike)"]
  expect terms(job, 1) == "43.20 to 47.52, due 2027-01-19"
  expect rows(job, 1)
    == ["1|1+2+3|split, 99% alike|90/180|90|90 at 20% (95%+ alike), 90 at the full rate"]
}

test "the words done of merged passages are added up" {
  var job = revision("A|B", "A B {series("x", 30)}", ["1"])
  job.assignments[0].started["2"] = 15
  expect terms(job) == "24.00 to 35.70, due 2027-01-18"
  expect rows(job)
    == ["1+2|1|merged, 80% alike|75/120|45|93 at 50% (75%+ alike), 57 at the full rate"]
}

test "a part belongs only if it saves more edits than a third of its words" {
  whole = "A {series("e", 12)}"
  seven = revision(whole, "A|{series("e", 5)} {series("x", 7)}", ["1"])
  expect terms(seven) == "14.40 to 21.60, due 2027-01-18"
  expect rows(seven) == ["1|1+2|split, 90% alike|72/72|0|72 at 50% (75%+ alike)"]

  eight = revision(whole, "A|{series("e", 4)} {series("x", 8)}", ["1"])
  expect terms(eight) == "14.40 to 22.80, due 2027-01-18"
  expect rows(eight)
    == ["1|1|edited, 83% alike|72/72|0|60 at 50% (75%+ alike)", "-|2|new|-|-|12 at the full rate"]
}

test "a group that was moved and edited says both" {
  expect rows(revision("A B|C|D", "C|D|A|B x y", []))
    == ["1|3+4|moved and split, 98% alike|0/120|120|122 at the full rate"]
}

test "the surroundings say which copy of a passage was split" {
  job = revision("A B|C|D|A B", "C|D|A|B", ["1"])
  expect terms(job) == "72.00 to 72.00, due 2027-01-15"
  expect rows(job) == ["4|3+4|split|0/120|0|120 carried over", "1|-|deleted|120/120|0|-"]
}

test "halves that aren't side by side aren't a group" {
  job = revision("A B|C", "A|C|B", ["1", "2"])
  expect terms(job) == "36.00 to 60.00, due 2027-01-18"
  expect summary(job) == "Passages: 1 unchanged, 0 moved, 1 edited, 1 new, 0 deleted"
}

test "if only the breaks changed, an identical passage elsewhere doesn't spoil a group" {
  job = revision("A B|A|C", "A|B|A C", ["1", "2", "3"])
  expect terms(job) == "48.00 to 48.00, due 2027-01-15"
  expect rows(job)
    == ["1|1+2|split|120/120|0|120 carried over", "2+3|3|merged|120/120|0|120 carried over"]
}

test "if anything moved too, an identical passage does spoil a group" {
  in_order = revision("A B|A|C|D|E", "A|B|A C|D|E", numbers(1, 5))
  expect terms(in_order) == "72.00 to 72.00, due 2027-01-15"

  swapped = revision("A B|A|C|D|E", "A|B|A C|E|D", numbers(1, 5))
  expect origins(swapped) == "2* 1~50 3~50 5* 4"
  expect terms(swapped) == "72.00 to 108.00, due 2027-01-18"
}

test "a break after a lone dash is free, but one before it is an edit" {
  after = revision("A — B", "A —|B", ["1"])
  expect rows(after) == ["1|1+2|split|120/120|0|120 carried over"]
  expect terms(after) == "24.00 to 24.00, due 2027-01-15"

  before = revision("A — B", "A|— B", ["1"])
  expect rows(before) == ["1|1+2|split, 98% alike|120/120|0|120 at 20% (95%+ alike)"]
  expect terms(before) == "24.00 to 28.80, due 2027-01-18"
}

test "groups are counted last, by kind" {
  expect summary(revision("a b|c|d e|f g|h", "a|b c|d|e|f|g|h", []))
    == "Passages: 1 unchanged, 0 moved, 0 edited, 0 new, 0 deleted, 2 split, 1 regrouped"
  expect summary(revision("a|b|c d", "a b|c|d", [])).ends_with("0 deleted, 1 split, 1 merged")
}

test "in JSON, a group has lists of numbers and any other passage has one" {
  written = json.encode(amendment.amend(revision("A|B|C", "A B|C", ["1"])))
  expect written.contains(
    `{"kind":"merged","numbers":["1"],"was":{"numbers":["1","2"],"words":120,"done_words":60,`
      + `"credited_words":0},"similarity":100,"is_moved":false,`
  )
  expect written.contains(`{"kind":"unchanged","number":"2","was":{"number":"3","words":60,`)
}

test "progress is limited by a passage's own words, and not by its group's" {
  var job = revision("A|B", "A B", [])
  number = each("1", "2")
  job.assignments[0].started[number] = 60
  expect rows(job) == ["1+2|1|merged|60/120|0|120 carried over"]
  job.assignments[0].started[number] = 61
  expect amendment.amend(job) fails :in_language("de", :too_many_words_done(_, 60))
}

test "the same words are accepted however they are divided, and change nothing" (seed: u64) {
  var job = random_job(seed), rng = random.new(seed)
  job.new_version = version_of(redivide(edit rng, job.old_version.map(passage => passage.text)))
  expect_as_agreed(job)
}
