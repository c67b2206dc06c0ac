// Whole orders for revisions that change spacing or typography.
import random
import ./amendment { Order }
import ./job { Passage }
import ./random_jobs { random_job }
import ./samples { expect_as_agreed, january, job_of, restyled, revision, terms, with_minimum }

// The order of a translator who has finished the first passage, and is due on January 15.
fn order_after_one(old_version: Str, new_version: Str) -> Order {
  var german = samples.full_timer("de", january(15))
  german.finished.add("1")
  amendment.amend(job_of(old_version, new_version, [german])).orders[0]
}

test "curling or straightening apostrophes changes neither fee nor deadline" {
  straight = "L'Union soutient l'action de l'Agence"
  curly = straight.replace("'", "\u{2019}")
  for order in [order_after_one(straight, curly), order_after_one(curly, straight)] {
    expect order.passages.map(change => change.kind) == [:unchanged]
    expect order.fee.agreed == 1 and order.fee.amended == 1
    expect order.extension.amended_deadline == january(15)
  }
}

test "invisible characters, curly quotation marks and special hyphens cost nothing" {
  order = order_after_one(
    `The Commission funds "cross-border" work`,
    "\u{feff}The Com\u{ad}mission funds \u{201c}cross\u{2011}border\u{201d} work|\u{200b}",
  )
  expect order.passages.map(change => change.kind) == [:unchanged, :new]
  expect order.passages[1].bands.is_empty()
  expect order.fee.agreed == 1 and order.fee.amended == 1
  expect order.extension.amended_deadline == january(15)
}

test "a dash for a hyphen is an edit" {
  order = order_after_one("The plan covers 2021-2027 only", "The plan covers 2021\u{2013}2027 only")
  expect order.passages[0].kind is :edited and order.passages[0].similarity == 80
  expect order.fee.agreed == 1 and order.fee.amended == 1.5
  expect order.extension.amended_deadline == january(18)
}

test "putting spaces around punctuation costs nothing" {
  var german = samples.assignment("de")
  german.finished = Set.of(["1", "2"])
  job = job_of("up by 4% today|il dit «oui»; bon", "up by 4 % today|il dit « oui » ; bon", [german])
  expect amendment.amend(job).orders[0].fee.amended == 8
}

test "spaces inside guillemets or brackets earn nothing" {
  (tight, spaced) =
    each(("«[…] w»", "« […] w »"), ("«… w»", "« … w »"), ("[…] w", "[ … ] w"), ("l'«w»", "l'« w »"))
  (before, quoted) = (samples.series("v", 30), samples.series("w", 30))
  job = with_minimum(
    15,
    revision("{before} {tight.replace("w", quoted)}", "{before} {spaced.replace("w", quoted)}", [
      "1",
    ]),
  )
  passages = amendment.amend(job).orders[0].passages
  expect passages.map(change => (change.kind, change.was?.words)) == [(:unchanged, 60)]
  expect terms(job) == "12.00 to 12.00, due 2027-01-15"
}

test "spaces inside a bracket that follows a word are an edit" {
  job = revision("A f(x)", "A f( x )", ["1"])
  expect samples.rows(job) == ["1|1|edited, 96% alike|61/61|0|62 at 20% (95%+ alike)"]
  expect terms(job) == "12.20 to 14.68, due 2027-01-18"
}

test "two exports that differ only in typography are accepted, and change nothing" (seed: u64) {
  var job = random_job(seed), rng = random.new(seed)
  job.new_version.clear()
  for edit passage in job.old_version {
    text = passage.text.replace("w0", "l'e\u{301}tat").replace("w1", `"co-op" -`)
    passage.text = restyled(edit rng, text)
    job.new_version.push(Passage { number: passage.number, text: restyled(edit rng, text) })
    if rng.below(4) == 0 {
      job.new_version.push(Passage { number: "{passage.number}a", text: restyled(edit rng, "") })
    }
  }

  job.old_version.push(Passage { number: "blank", text: restyled(edit rng, "") })
  expect_as_agreed(job)
}
