// A slow model of fees and deadlines, to check whole orders against. It takes only the matches from
// the library, and partners.tests checks those.
import time { Date }
import ./amendment { Order }
import ./changes { Change }
import ./job { Assignment, Job, Passage }
import ./random_jobs { joined, numbered, random_job, size_of }

fn done_of(assignment: Assignment, passage: Passage) -> Int {
  if assignment.finished.has(passage.number) { return size_of(passage) }
  assignment.started.get(passage.number) else 0
}

fn cents(assignment: Assignment, words: Int, pay_percent: Int) -> Int {
  millionths =
    words * assignment.rate.units * pay_percent * (assignment.relay?.length_percent else 100)
  millionths / 1_000_000 + Int(millionths % 1_000_000 >= 500_000)
}

// The words still owed under the agreed fee, and those charged at each discount and in full.
// `changed` counts the new version's words that aren't carried over, and those done but deleted.
data Tally { owed: Int = 0, discounted: [Int; 3] = [0; 3], full: Int = 0, changed: Int = 0 }

fn fits_kind(change: Change, is_same: Bool) -> Bool {
  match (change.old_numbers().size, change.new_numbers().size) {
    (0, count) => change.kind is :new and count == 1
    (count, 0) => change.kind is :deleted and count == 1
    (1, 1) => if is_same { change.kind is :unchanged | :moved } else { change.kind is :edited }
    (1, _) => change.kind is :split
    (_, 1) => change.kind is :merged
    else => change.kind is :regrouped and is_same
  }
}

fn tally(job: Job, assignment: Assignment, order: Order) -> Tally {
  var sums = Tally {}
  for change in order.passages {
    was = joined(job.old_version, change.old_numbers())
    now = joined(job.new_version, change.new_numbers())
    done =
      change.old_numbers().sum(number => done_of(assignment, numbered(job.old_version, number)))
    size = size_of(now)
    expect fits_kind(change, was.text == now.text)
    if change.kind is not :new | :deleted and was.text == now.text {
      sums.owed += size
      continue
    }

    sums.changed += if change.kind is :deleted { done } else { size }
    sums.owed += done
    sums.full += size
    if change.similarity is some(score) {
      expect job.min_similarity <= score < 100
      if score < 50 { continue }
      reused = size * done / size_of(was)
      sums.discounted[if score >= 85 { 0 } else if score >= 70 { 2 } else { 1 }] += reused
      sums.full -= reused
    }
  }

  sums
}

// The effort is in hundredths of a new word.
fn days_taken(assignment: Assignment, effort: Int) -> Int {
  scaled = effort * (assignment.relay?.length_percent else 100)
  var days = 0
  while days * assignment.words_per_day * 10_000 < scaled { days += 1 }
  days
}

fn days_left(job: Job, deadline: Date) -> Int {
  var date = job.revised_on, days = 0
  while date < deadline {
    date = date.plus_days(1) else panic("these dates are in 2027")
    if date.weekday() <= 5 and not job.holidays.has(date) { days += 1 }
  }

  days
}

fn deadline_after(job: Job, deadline: Date, days: Int) -> Date {
  var date = deadline, left = days
  while left > 0 {
    date = date.plus_days(1) else panic("these dates are in 2027")
    if date > job.revised_on and date.weekday() <= 5 and not job.holidays.has(date) { left -= 1 }
  }

  date
}

test "fees and deadlines match the model" (seed: u64) {
  job = random_job(seed)
  orders = amendment.amend(job).orders
  old_words = job.old_version.sum(passage => size_of(passage))
  for at, assignment in job.assignments {
    order = orders[at]
    sums = tally(job, assignment, order)
    var charges = cents(assignment, sums.full, 100)
    var effort = sums.full * 100
    for k, discount in assignment.discounts {
      charges += cents(assignment, sums.discounted[k], discount.pay_percent)
      effort += sums.discounted[k] * max(discount.pay_percent, 100 - discount.min_similarity)
    }

    paid = if sums.changed > 0 { max(charges, assignment.minimum_charge.units) } else { charges }
    expect order.fee.top_up?.units == if paid > charges { some(paid - charges) } else { none }
    expect order.fee.agreed.units == cents(assignment, old_words, 100)
    expect order.fee.amended.units == cents(assignment, sums.owed, 100) + paid

    var days = max(
      days_taken(assignment, effort - (old_words - sums.owed) * 100),
      days_taken(assignment, effort) - days_left(job, assignment.deadline),
    )
    if orders.first_where(other => other.language == assignment.relay?.language) is some(source) {
      expect order.extension.waiting_days == source.extension.working_days
      expect order.extension.amended_deadline >= source.extension.amended_deadline
      days += source.extension.working_days
    }

    expect order.extension.working_days == days
    expect order.extension.amended_deadline == deadline_after(job, assignment.deadline, days)
  }
}
