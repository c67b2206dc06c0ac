// Whole orders for translators who have a minimum charge. A, B, C and D are texts of 60 words.
import ./amendment
import ./job { Job, Relay }
import ./pricing { Fee }
import ./random_jobs { random_job }
import ./samples { revision, rows, terms, with_minimum }
import ./tariff { Money }

fn fee_of(job: Job, language: Size = 0) -> Fee { amendment.amend(job).orders[language].fee }

fn charges_and_top_up(job: Job, language: Size = 0) -> (Money, Money?) {
  fee = fee_of(job, language)
  (fee.charges.sum(charge => charge.amount), fee.top_up)
}

test "one replaced word earns the minimum, and no more time" {
  job = revision("A|B", "A|B'", ["1", "2"])
  expect charges_and_top_up(job) == (2.40, none)
  expect terms(job) == "24.00 to 26.40, due 2027-01-18"
  expect charges_and_top_up(with_minimum(15, job)) == (2.40, 12.60)
  expect terms(with_minimum(15, job)) == "24.00 to 39.00, due 2027-01-18"
}

test "charges that just reach the minimum get no top-up" {
  job = revision("A", "A|B", ["1"])
  expect charges_and_top_up(with_minimum(12, job)) == (12, none)
  expect terms(with_minimum(12, job)) == "12.00 to 24.00, due 2027-01-18"
  expect charges_and_top_up(with_minimum(12.01, job)) == (12, 0.01)
  expect terms(with_minimum(12.01, job)) == "12.00 to 24.01, due 2027-01-18"
}

test "the credit is given in full, and doesn't count against the charges" {
  job = with_minimum(15, revision("A|B", "A|C", ["1"]))
  expect fee_of(job).credit == 12
  expect charges_and_top_up(job) == (12, 3)
  expect terms(job) == "24.00 to 27.00, due 2027-01-15"
  expect charges_and_top_up(with_minimum(10, job)) == (12, none)
  expect terms(with_minimum(10, job)) == "24.00 to 24.00, due 2027-01-15"
}

test "taking out a finished passage earns the whole minimum" {
  job = with_minimum(15, revision("A|B", "A", ["1", "2"]))
  expect charges_and_top_up(job) == (0, 15)
  expect terms(job) == "24.00 to 39.00, due 2027-01-15"
}

test "taking out a passage earns the minimum only in a language that had begun it" {
  var job = with_minimum(15, revision("A|B", "A", ["1"])), french = job.assignments[0]
  french.language = "fr"
  french.started["2"] = 1
  job.assignments.push(french)
  if each(false, true) { job.assignments[0].finished = Set() }

  expect fee_of(job).credit == 12
  expect charges_and_top_up(job) == (0, none)
  expect terms(job) == "24.00 to 12.00, due 2027-01-15"
  expect charges_and_top_up(job, 1) == (0, 15)
  expect terms(job, 1) == "24.00 to 27.20, due 2027-01-15"
}

test "cutting half of a passage is an edit, which earns the minimum even if it wasn't started" {
  finished = revision("A B", "A", ["1"])
  expect rows(finished) == ["1|1|edited, 50% alike|120/120|0|60 at the full rate"]
  expect terms(finished) == "24.00 to 36.00, due 2027-01-18"

  unstarted = with_minimum(15, revision("A B", "A"))
  expect charges_and_top_up(unstarted) == (12, 3)
  expect terms(unstarted) == "24.00 to 15.00, due 2027-01-15"
}

test "taking out a row of stars earns the minimum only if it was done" {
  done = with_minimum(15, revision("A|* * *|B", "A|B", ["1", "2", "3"]))
  expect charges_and_top_up(done) == (0, 15)
  expect terms(done) == "24.20 to 39.20, due 2027-01-15"

  unstarted = with_minimum(15, revision("A|* * *|B", "A|B", ["1", "3"]))
  expect charges_and_top_up(unstarted) == (0, none)
  expect terms(unstarted) == "24.20 to 24.00, due 2027-01-15"
}

test "an edit in a band that is free earns the whole minimum" {
  var job = with_minimum(15, revision("A|B", "A|B'", ["1", "2"]))
  job.assignments[0].discounts[0].pay_percent = 0
  expect charges_and_top_up(job) == (0, 15)
}

test "a relay's minimum is its own, and isn't scaled by its length" {
  var job = revision("A B", "A|B'", ["1"]), latvian = job.assignments[0]
  latvian.language = "lv"
  latvian.relay = Relay { language: "de", length_percent: 120 }
  latvian.minimum_charge = 15
  job.assignments.push(latvian)

  expect charges_and_top_up(job) == (4.80, none)
  expect terms(job) == "24.00 to 28.80, due 2027-01-18"
  expect charges_and_top_up(job, 1) == (5.76, 9.24)
  expect terms(job, 1) == "28.80 to 43.80, due 2027-01-19"
}

test "the top-up makes up the lines as they were rounded" {
  var job = with_minimum(15, revision("A", "A more|other", ["1"]))
  job.assignments[0].rate = 0.125
  expect fee_of(job).charges.map(charge => (charge.words, charge.amount))
    == [(0, 0), (61, 1.53), (0, 0), (1, 0.13)]
  expect fee_of(job).top_up == 13.34
  expect terms(job) == "7.50 to 22.50, due 2027-01-18"
}

test "a revision that carries every word over earns no top-up" {
  new_version = each(
    "A B|C|D l'an|",                 // unchanged
    "C|D l'an|A B|",                 // moved
    "A B|C|D l\u{2019}an|\u{200b}",  // in other typography
    "A|B C|D l'an|",                 // regrouped
    "C D l'an|A|B|",                 // merged, split and moved
    "C|A B|D l'an",                  // moved, without the empty passage
    "|A B||C|D l'an|",               // with more empty passages
  )
  job = with_minimum(15, revision("A B|C|D l'an|", new_version, ["1", "2"]))
  expect charges_and_top_up(job) == (0, none)
  expect terms(job) == "48.20 to 48.20, due 2027-01-15"
}

test "a minimum is refused just when the fee would be too large to hold" {
  job = revision("A|B", "A|B'", ["1", "2"])
  largest = Money.units(Int.max_value())
  expect fee_of(with_minimum(largest - 24, job)).amended == largest
  expect fee_of(with_minimum(largest - 23.99, job)) fails :in_language("de", :amount_too_large)
}

test "a minimum changes nothing but its own order's top-up and amended fee" (
  seed: u64,
  minimum_cents: u16,
) {
  var job = random_job(seed)
  at = Int(seed % u64(job.assignments.size))
  job.assignments[at].minimum_charge = 0
  without = amendment.amend(job)
  job.assignments[at].minimum_charge = Money.units(minimum_cents)
  var amended = amendment.amend(job)
  if amended.orders[at].fee.top_up.take() is some(top_up) {
    expect top_up > 0
    amended.orders[at].fee.amended -= top_up
  }

  expect amended == without
}
