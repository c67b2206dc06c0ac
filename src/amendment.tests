import random
import ./random_jobs { random_job }
import ./samples { assignment, expect_as_agreed, full_timer, january, job_of }

// Passage 1 is edited, 2 is deleted, 3 stays, 4 stays and 5 moves. There are five new words too.
const first_draft = "a b c d|e f g|h|i|j k"
const second_draft = "j k|a b c x|h|i|v w x y z"

fn finished(language: Str, numbers: [Text]) -> Assignment {
  Assignment { ..assignment(language), finished: Set.of(numbers) }
}

test "one revision costs each language something different" {
  orders = amend(job_of(first_draft, second_draft, [
    finished("de", ["1", "2", "3", "4", "5"]),
    finished("fr", ["1"]),
    finished("it", []),
  ])).orders
  expect orders.map(order => order.purchase_order) == ["PO-de", "PO-fr", "PO-it"]
  expect orders.all(order => order.fee.agreed == 11)
  expect orders.map(order => order.fee.credit) == [0, 3, 7]
  expect orders.map(order => order.fee.amended) == [18, 15, 13]
  expect orders.map(order => order.extension.amended_deadline)
    == [january(13), january(12), january(12)]
}

test "moving, renumbering and respacing change neither fee nor deadline" {
  german = finished("de", ["1", "2"])
  [order] =
    amend(job_of(first_draft, "j  k|i|h|e f\ng|a b c d", [german])).orders else panic("one order")
  expect order.fee.amended == order.fee.agreed and order.fee.credit == 0
  expect order.extension.amended_deadline == german.deadline
}

test "a shuffled, renumbered and respaced version is accepted, and changes nothing" (seed: u64) {
  var job = random_job(seed), rng = random.new(seed)
  job.new_version = copy job.old_version
  rng.shuffle(edit job.new_version)
  for j, edit passage in job.new_version {
    passage.number = "{j}"
    passage.text = " {passage.text.replace(" ", "\u{a0}\n")}\t"
  }

  expect_as_agreed(job)
}

test "withdrawing the whole text pays for what was done, and keeps the deadline" {
  var job = job_of(first_draft, "", [finished("de", ["2"])])
  job.new_version.clear()
  job.assignments[0].started["1"] = 1
  order = amend(job).orders[0]
  expect order.fee.amended == 4 and order.extension.amended_deadline == january(11)
}

test "the job's threshold and holidays are used" {
  var job = job_of("a b c d e", "a b x y z", [finished("de", ["1"])])
  job.assignments[0].discounts[0].min_similarity = 40
  job.min_similarity = 40
  job.holidays = [january(12)]
  order = amend(job).orders[0]
  expect order.fee.amended == 7.5 and order.extension.amended_deadline == january(13)
}

test "a job that can't be priced is refused, and names the language" {
  var job = job_of("a", "x ".repeat(200), [finished("de", ["2"])])
  expect amend(job) fails :in_language("de", :unknown_passage("2"))
  job.assignments = [Assignment { ..assignment("de"), rate: 900_000_000_000_000 }]
  expect amend(job) fails :in_language("de", :amount_too_large)
  job.assignments = [
    Assignment { ..assignment("de"), deadline: Date { year: 9999, month: 12, day: 1 } },
  ]
  expect amend(job) fails :in_language("de", :deadline_too_late)
}

fn relayed(language: Str, from: Str, length_percent: tariff.LengthPercent = 100) -> Assignment {
  Assignment { ..assignment(language), relay: Relay { language: from, length_percent } }
}

test "a relay language is priced on its own progress, and waits for the one that it works from" {
  english = finished("en", ["1", "2", "3", "4", "5"])
  assignments = [relayed("ga", "mt"), relayed("mt", "en", 250), english]
  orders = amend(job_of(first_draft, second_draft, assignments)).orders
  expect orders.map(order => order.fee.agreed) == [11, 27.5, 11]
  expect orders.map(order => order.fee.amended) == [13, 32.5, 18]

  // Maltese has four days of its own, since its charged words take six and two are left.
  expect orders.map(order => order.extension.waiting_days) == [6, 2, 0]
  expect orders.map(order => order.extension.amended_deadline)
    == [january(20), january(19), january(13)]
}

test "a relay language waits even if it has less to do than before" {
  job = job_of("a b c|d", "x y|d", [finished("en", ["1"]), relayed("mt", "en")])
  expect amend(job).orders[1].extension == Extension {
    agreed_deadline: january(11),
    working_days: 1,
    waiting_days: 1,
    amended_deadline: january(12),
  }
}

test "a relay has to lead back to the original, in time" {
  expect amend(job_of("a", "b", [relayed("mt", "en")])) fails :in_language(
    "mt",
    :unknown_relay("en"),
  )
  expect amend(job_of("a", "b", [relayed("mt", "en"), relayed("en", "mt")])) fails :in_language(
    "mt",
    :circular_relay,
  )
  late = Assignment { ..assignment("en"), deadline: january(12) }
  expect amend(job_of("a", "b", [relayed("mt", "en"), late])) fails :in_language(
    "mt",
    :due_before_relay("en"),
  )
}

fn refusal_of(take assignments: List<Assignment>) -> Text {
  _ = amend(job_of("a", "x ".repeat(200), assignments)) catch problem { return "{problem}" }
  "accepted"
}

test "a refusal that comes up while pricing says what's wrong" {
  late = Assignment { ..assignment("en"), deadline: Date { year: 9999, month: 12, day: 1 } }
  expect refusal_of([relayed("mt", "en")])
    == "language mt: it is translated from en, which has no assignment"
  expect refusal_of([relayed("mt", "en"), late])
    == "language mt: it is due before en, which it is translated from"
  expect refusal_of([assignment("en"), relayed("mt", "mt")])
    == "language mt: its relays go round in a circle, and never reach the original"
  expect refusal_of([Assignment { ..assignment("de"), rate: 900_000_000_000_000 }])
    == "language de: an amount is too large to work out"
  expect refusal_of([late]) == "language en: the deadline would be after the year 9999"
}

test "a source that was due before the revision passes on its extra days, not the days since" {
  english = Assignment { ..finished("en", ["1"]), deadline: january(4) }
  maltese = Assignment { ..relayed("mt", "en"), deadline: january(15) }
  var job = job_of("a", "a|w x y z", [english, maltese])
  job.revised_on = january(14)
  expect amend(job).orders.map(order => order.extension.amended_deadline)
    == [january(15), january(19)]
}

// On Thursday, January 7, the only passage's 4,000 words are replaced by quite different ones.
fn replacement(new_words: Size, deadline: Date) -> Job {
  job_of("old ".repeat(4000), "new ".repeat(new_words), [full_timer("de", deadline)])
}

fn days_and_deadline(job: Job) -> (Size, Date) {
  extension = amend(job).orders[0].extension
  (extension.working_days, extension.amended_deadline)
}

test "text that replaces unstarted text after the deadline gets all the days that it takes" {
  job = replacement(4000, january(4))
  fee = amend(job).orders[0].fee
  expect fee.agreed == 800 and fee.amended == 800
  expect days_and_deadline(job) == (2, january(11))
}

test "text that comes near the deadline gets the days that aren't left" {
  expect days_and_deadline(replacement(4000, january(8))) == (1, january(11))

  var job = replacement(4000, january(11))
  expect days_and_deadline(job) == (0, january(11))
  job.holidays = [january(8)]
  expect days_and_deadline(job) == (1, january(12))
}

test "longer text gets the days that it adds or the days that aren't left, whichever are more" {
  fee = amend(replacement(6000, january(8))).orders[0].fee
  expect fee.agreed == 800 and fee.amended == 1200
  expect days_and_deadline(replacement(6000, january(8))) == (2, january(12))
  expect days_and_deadline(replacement(6000, january(15))) == (1, january(18))
}

test "a relay language counts the days left to its own deadline, and waits as well" {
  var job = replacement(4000, january(4))
  job.assignments.push(full_timer("lv", january(8)))
  job.assignments[1].relay = Relay { language: "de", length_percent: 120 }
  order = amend(job).orders[1]
  expect order.fee.agreed == 960 and order.fee.amended == 960
  expect order.extension == Extension {
    agreed_deadline: january(8),
    working_days: 4,
    waiting_days: 2,
    amended_deadline: january(14),
  }
}

test "a deadline that has passed stays if no words are charged" {
  [a, b, c] = ["a ", "b ", "c "].map(word => word.repeat(60)) else panic("three passages")
  job = job_of("{a}|{b}|{c}", "{b}|{a}", [full_timer("de", january(4))])
  fee = amend(job).orders[0].fee
  expect fee.agreed == 36 and fee.amended == 24
  expect days_and_deadline(job) == (0, january(4))
}
