// Whole orders for reports that repeat a clause or a cell. H1, Z1, H2 and Z2 are single words,
// which open and close two sections.
import ./amendment
import ./samples { assignment, job_of, numbers, origins, revision, rows, terms }
import ./tariff { Discount, Money }

test "a table of repeated cells is redrawn for nothing, beside an edit" {
  (cells, rows) = ("H1|A|B|A|A|A|B|Z1", "H1|A B|A A|A B|Z1")
  merged = revision("{cells}|G", "{rows}|G'", numbers(1, 9))
  expect origins(merged) == "1 2+3 4+5 6+7 8 9~98"
  expect terms(merged) == "84.40 to 86.80, due 2027-01-18"

  split = revision("{rows}|G", "{cells}|G'", numbers(1, 6))
  expect origins(split) == "1 2 2 3 3 4 4 5 6~98"
  expect terms(split) == "84.40 to 86.80, due 2027-01-18"
}

test "a table is matched where it stands, before the group with most words" {
  job = revision(
    "H1|Yes|Not applicable|Not applicable|Not applicable|Z1|G",
    "H1|Yes Not applicable|Not applicable Not applicable|Z1|G'",
    numbers(1, 7),
  )
  expect origins(job) == "1 2+3 4+5 6 7~98"
  expect terms(job) == "13.80 to 16.20, due 2027-01-18"
}

test "tables under the same header are each redrawn for nothing" {
  n = "Not applicable"
  job = revision(
    "H1|Yes|{n}|{n}|{n}|H1|No|{n}|{n}|{n}|G",
    "H1|Yes {n}|{n} {n}|H1|No {n}|{n} {n}|G'",
    numbers(1, 11),
  )
  expect rows(job) == [
    "2+3|2|merged|3/3|0|3 carried over",
    "4+5|3|merged|4/4|0|4 carried over",
    "7+8|5|merged|3/3|0|3 carried over",
    "9+10|6|merged|4/4|0|4 carried over",
    "11|7|edited, 98% alike|60/60|0|60 at 20% (95%+ alike)",
  ]
  expect terms(job) == "15.20 to 17.60, due 2027-01-18"
}

test "of two identical neighbors the first is kept, whichever was finished" {
  (finished, amended) = each((numbers(2, 2), "12.40"), (numbers(3, 3), "24.40"))
  job = revision("H1|A|A|Z1", "H1|A|Z1", finished)
  expect origins(job) == "1 2 4"
  expect terms(job) == "24.40 to {amended}, due 2027-01-15"
}

test "an added copy of finished text is new, even with a band from 100%" {
  var job = revision("A", "A|A", ["1"])
  job.assignments[0].discounts.push(Discount { min_similarity: 100, pay_percent: 0 })
  expect rows(job) == ["-|2|new|-|-|60 at the full rate"]
  expect terms(job) == "12.00 to 24.00, due 2027-01-18"
}

test "repeated clauses that are edited where they stand keep their places" {
  (finished, amended) = each((numbers(1, 3), "53.20"), (numbers(4, 6), "50.80"))
  job = revision("H1|A|B|A|B|Z1", "H1|A'|B'|A|B'|Z1", finished)
  expect origins(job) == "1 2~98 3~98 4 5~98 6"
  expect terms(job) == "48.40 to {amended}, due 2027-01-18"
}

test "swapped clauses keep their own section's copies" {
  (new_version, expected, amended) = each(
    ("H2|B|A|Z2", "5 7* 6 8", "48.80, due 2027-01-15"),
    ("H1|B|A|Z1", "1 3* 2 4", "24.40, due 2027-01-15"),
    ("H1|A'|B|Z1|H2|B|A|Z2", "1 2~98 3 4 5 7* 6 8", "51.20, due 2027-01-18"),
  )
  job = revision("H1|A|B|Z1|H2|A|B|Z2", new_version, numbers(1, 4))
  expect origins(job) == expected
  expect terms(job) == "48.80 to {amended}"
}

test "a clause that is edited and swapped with a landmark keeps its own section's copy" {
  job = revision("H1|A|Z1|H2|B|A|Z2", "H2|A'|B|Z2", numbers(1, 3))
  expect origins(job) == "4 6~98* 5 7"
  expect terms(job) == "36.80 to 36.80, due 2027-01-15"
}

// The fee of a translator who has finished the first two passages.
fn fee_after_two(old_version: Str, new_version: Str) -> Money {
  var german = assignment("de")
  german.finished = Set.of(["1", "2"])
  amendment.amend(job_of(old_version, new_version, [german])).orders[0].fee.amended
}

test "a finished passage that is deleted is paid for, though a section with a copy of it moves" {
  draft = "a|w x y z|b|c|d|e|S|w x y z|T"
  expect fee_after_two(draft, "a|b|c|d|e|S|w x y z|T") == 15
  expect fee_after_two(draft, "a|S|w x y z|T|b|c|d|e") == 15
}

test "edited neighbors say which copy of a passage was deleted or edited" {
  draft = "a a 1|w x y z|b b 1|w x y z|c c 1"
  expect fee_after_two(draft, "a a 2|b b 2|w x y z|c c 2") == 20
  expect fee_after_two(draft, "a a 2|w x y q|b b 2|w x y z|c c 2") == 22
}

test "what is moved or inserted beside an edit doesn't change its price" {
  draft = "a|w x y z|b|w x y z|c|d|e|M|N"
  expect fee_after_two(draft, "a|w x y q|b|c|d|e|M|N") == 13
  expect fee_after_two(draft, "a|M|w x y q|b|c|d|e|N") == 13
  expect fee_after_two(draft, "a|M|w x y q|N|b|c|d|e") == 13
  expect fee_after_two(draft, "a|two|more|w x y q|b|c|d|e|M|N") == 15
}
