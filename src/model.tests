// Checks whole amendments of random jobs against the rules, worked out the slow way. It takes only
// the pairing of passages from the library, and checks that against the texts.
import random { Rng }
import time { Date }
import ./amendment { Order }
import ./changes { Change }
import ./job { Assignment, Job, Passage, Relay }
import ./samples { january, restyled }
import ./tariff { Discount, Money, Rate }

fn random_text(edit rng: Rng) -> Text {
  List.filled_by(rng.below(9), _ => "w{rng.below(5)}").join(" ")
}

// These are alike, and can be joined into one another, so a version that repeats them has many
// ties.
const cells: List<Text> = ["a", "b", "a b", "b a", "a b c", "a b d", "c d e", "c", "f", "g", "h"]

// The same few labels stand among the cells, in any order.
fn random_cells(edit rng: Rng) -> List<Text> {
  var texts = List.filled_by(rng.below(12), _ => cells[rng.below(cells.size)])
  for n in 0..rng.below(6) { texts.insert(rng.below(texts.size + 1), "label{n}") }
  texts
}

fn revise(edit rng: Rng, old_texts: [Text]) -> List<Text> {
  var texts = List<Text>()
  for text in old_texts {
    match rng.below(6) {
      0 => {}
      1 => texts.push("{text} extra")
      2 => texts.push(text.replace("w0", "other"))
      3 => texts.insert(rng.below(texts.size + 1), text)
      else => texts.push(text)
    }

    if rng.below(5) == 0 { texts.push(random_text(edit rng)) }
  }

  texts
}

// The same words, with the breaks between passages drawn again. Some passages may be empty.
fn redivide(edit rng: Rng, texts: [Text]) -> List<Text> {
  var text = ""
  for word in texts.join(" ").words() {
    text.add(" {word}")
    while rng.below(4) == 0 { text.add("|") }
  }

  samples.version(text).map(passage => passage.text)
}

fn redivide_some(edit rng: Rng, texts: [Text]) -> List<Text> {
  var redivided = List<Text>()
  for part in texts.chunks(rng.between(1, 4)) {
    if rng.below(2) == 0 {
      redivided.append(redivide(edit rng, part))
    } else {
      redivided.extend(part)
    }
  }

  redivided
}

fn version_of(texts: [Text]) -> List<Passage> {
  List.filled_by(texts.size, at => Passage { number: "{at}", text: texts[at] })
}

fn random_assignment(edit rng: Rng, at: Int, old_version: [Passage]) -> Assignment {
  var assignment = samples.assignment("l{at}")
  assignment.rate = Rate.units(rng.below(5000))
  assignment.words_per_day = rng.between(1, 9)
  assignment.deadline = january(4 + 2 * at)
  if rng.below(2) == 0 { assignment.minimum_charge = Money.units(rng.below(1000)) }
  assignment.discounts =
    [85, 50, 70].map(from => Discount { min_similarity: from, pay_percent: rng.below(101) })
  if at > 0 and rng.below(3) > 0 {
    assignment.relay = Relay { language: "l{rng.below(at)}", length_percent: rng.between(80, 130) }
  }

  for passage in old_version {
    match rng.below(3) {
      0 => assignment.finished.add(passage.number)
      1 => assignment.started[passage.number] = rng.below(size_of(passage) + 1)
      else => {}
    }
  }

  assignment
}

pub fn random_job(seed: u64) -> Job {
  var rng = random.new(seed)
  old_texts = List.filled_by(rng.below(12), _ => random_text(edit rng))
  var new_texts = revise(edit rng, old_texts)
  if rng.below(2) == 0 { new_texts = redivide_some(edit rng, new_texts) }
  is_table = rng.below(3) == 0
  old_version = version_of(if is_table { random_cells(edit rng) } else { old_texts })
  new_version = version_of(if is_table { random_cells(edit rng) } else { new_texts })
  var assignments = List.filled_by(4, at => random_assignment(edit rng, at, old_version))
  rng.shuffle(edit assignments)

  // The revision may come before or after any deadline, and a holiday may be repeated.
  Job {
    old_version,
    new_version,
    revised_on: january(rng.between(1, 14)),
    assignments,
    holidays: List.filled_by(rng.below(6), _ => january(rng.between(1, 31))),
    min_similarity: if rng.below(2) == 0 { 50 } else { rng.between(1, 50) },
  }
}

fn size_of(passage: Passage) -> Int { passage.text.words().count() }

fn numbered(version: [Passage], number: Str) -> Passage {
  version.first_where(passage => passage.number == number) else panic("no such passage")
}

// A run, as if it were one passage.
fn joined(version: [Passage], numbers: [Text]) -> Passage {
  text = numbers.map(number => numbered(version, number).text).join(" ")
  Passage { number: numbers.join("+"), text: text.words().list().join(" ") }
}

// A passage's number is its position.
fn position(number: Str) -> Int { number.to_int() else panic("not a position") }

fn done_of(assignment: Assignment, passage: Passage) -> Int {
  if assignment.finished.has(passage.number) { return size_of(passage) }
  assignment.started.get(passage.number) else 0
}

fn cents(assignment: Assignment, words: Int, pay_percent: Int) -> Int {
  millionths =
    words * assignment.rate.units * pay_percent * (assignment.relay?.length_percent else 100)
  millionths / 1_000_000 + Int(millionths % 1_000_000 >= 500_000)
}

// The words still owed under the agreed fee, and those charged at each discount and in full.
// `changed` counts the new version's words that aren't carried over, and those done but deleted.
data Tally { owed: Int = 0, discounted: [Int; 3] = [0; 3], full: Int = 0, changed: Int = 0 }

fn fits_kind(change: Change, is_same: Bool) -> Bool {
  match (change.old_numbers().size, change.new_numbers().size) {
    (0, count) => change.kind is :new and count == 1
    (count, 0) => change.kind is :deleted and count == 1
    (1, 1) => if is_same { change.kind is :unchanged | :moved } else { change.kind is :edited }
    (1, _) => change.kind is :split
    (_, 1) => change.kind is :merged
    else => change.kind is :regrouped and is_same
  }
}

fn tally(job: Job, assignment: Assignment, order: Order) -> Tally {
  var sums = Tally {}
  for change in order.passages {
    was = joined(job.old_version, change.old_numbers())
    now = joined(job.new_version, change.new_numbers())
    done =
      change.old_numbers().sum(number => done_of(assignment, numbered(job.old_version, number)))
    size = size_of(now)
    expect fits_kind(change, was.text == now.text)
    if change.kind is not :new | :deleted and was.text == now.text {
      sums.owed += size
      continue
    }

    sums.changed += if change.kind is :deleted { done } else { size }
    sums.owed += done
    sums.full += size
    if change.similarity is some(score) {
      expect job.min_similarity <= score < 100
      if score < 50 { continue }
      reused = size * done / size_of(was)
      sums.discounted[if score >= 85 { 0 } else if score >= 70 { 2 } else { 1 }] += reused
      sums.full -= reused
    }
  }

  sums
}

test "every passage is listed once, and its words add up to the order's" (seed: u64) {
  job = random_job(seed)
  for order in amendment.amend(job).orders {
    firsts = order.passages.filter_map(change => change.new_numbers().first().map(n => position(n)))
    expect firsts.is_sorted()
    expect order.passages.flat_map(change => change.new_numbers()).sorted()
      == job.new_version.map(passage => passage.number).sorted()
    expect order.passages.flat_map(change => change.old_numbers()).sorted()
      == job.old_version.map(passage => passage.number).sorted()
    expect order.passages.sum(change => change.was?.credited_words else 0)
      == order.fee.credited_words
    expect order.fee.charges.sum(charge => charge.words)
      == job.new_version.sum(passage => size_of(passage))
    listed = order.passages.flat_map(change => change.bands)
    for charge in order.fee.charges {
      expect listed.filter(share => share.band == charge.band).sum(share => share.words)
        == charge.words
    }
  }
}

test "fees and deadlines match the model" (seed: u64) {
  job = random_job(seed)
  orders = amendment.amend(job).orders
  old_words = job.old_version.sum(passage => size_of(passage))
  for at, assignment in job.assignments {
    order = orders[at]
    sums = tally(job, assignment, order)
    var charges = cents(assignment, sums.full, 100)
    var effort = sums.full * 100
    for k, discount in assignment.discounts {
      charges += cents(assignment, sums.discounted[k], discount.pay_percent)
      effort += sums.discounted[k] * max(discount.pay_percent, 100 - discount.min_similarity)
    }

    paid = if sums.changed > 0 { max(charges, assignment.minimum_charge.units) } else { charges }
    expect order.fee.top_up?.units == if paid > charges { some(paid - charges) } else { none }
    expect order.fee.agreed.units == cents(assignment, old_words, 100)
    expect order.fee.amended.units == cents(assignment, sums.owed, 100) + paid

    var days = max(
      days_taken(assignment, effort - (old_words - sums.owed) * 100),
      days_taken(assignment, effort) - days_left(job, assignment.deadline),
    )
    if orders.first_where(other => other.language == assignment.relay?.language) is some(source) {
      expect order.extension.waiting_days == source.extension.working_days
      expect order.extension.amended_deadline >= source.extension.amended_deadline
      days += source.extension.working_days
    }

    expect order.extension.working_days == days
    expect order.extension.amended_deadline == deadline_after(job, assignment.deadline, days)
  }
}

test "a minimum changes nothing but its own order's top-up and amended fee" (
  seed: u64,
  minimum_cents: u16,
) {
  var job = random_job(seed)
  at = Int(seed % u64(job.assignments.size))
  job.assignments[at].minimum_charge = 0
  without = amendment.amend(job)
  job.assignments[at].minimum_charge = Money.units(minimum_cents)
  var amended = amendment.amend(job)
  if amended.orders[at].fee.top_up.take() is some(top_up) {
    expect top_up > 0
    amended.orders[at].fee.amended -= top_up
  }

  expect amended == without
}

// The effort is in hundredths of a new word.
fn days_taken(assignment: Assignment, effort: Int) -> Int {
  scaled = effort * (assignment.relay?.length_percent else 100)
  var days = 0
  while days * assignment.words_per_day * 10_000 < scaled { days += 1 }
  days
}

fn days_left(job: Job, deadline: Date) -> Int {
  var date = job.revised_on, days = 0
  while date < deadline {
    date = date.plus_days(1) else panic("these dates are in 2027")
    if date.weekday() <= 5 and not job.holidays.has(date) { days += 1 }
  }

  days
}

fn deadline_after(job: Job, deadline: Date, days: Int) -> Date {
  var date = deadline, left = days
  while left > 0 {
    date = date.plus_days(1) else panic("these dates are in 2027")
    if date > job.revised_on and date.weekday() <= 5 and not job.holidays.has(date) { left -= 1 }
  }

  date
}

// Compares the written words, with a whole table and none of the library's code.
fn plain_similarity(old_passage: Passage, new_passage: Passage) -> Int {
  a = old_passage.text.words().list()
  b = new_passage.text.words().list()
  var edits = List.filled_by(a.size + 1, i => List.filled_by(b.size + 1, j => i + j))
  for i, word in a {
    for j, other in b {
      replaced = edits[i][j] + Int(word != other)
      edits[i + 1][j + 1] = min(replaced, min(edits[i][j + 1], edits[i + 1][j]) + 1)
    }
  }

  longer = max(a.size, b.size)
  if longer == 0 { 100 } else { 100 - (edits[a.size][b.size] * 100).ceil_div(longer) }
}

test "no two passages are more like each other than like their partners" (seed: u64) {
  job = random_job(seed)
  changes = amendment.amend(job).orders[0].passages
  for a in changes {
    if a.kind is not :new | :deleted {
      was = joined(job.old_version, a.old_numbers())
      expect a.similarity == plain_similarity(was, joined(job.new_version, a.new_numbers()))
    }
  }

  for was in job.old_version {
    for now in job.new_version {
      score = plain_similarity(was, now)
      best = best_similarity(changes, [was.number], [now.number])
      expect score <= best or score < job.min_similarity
    }
  }
}

// Of the matches that these passages are in, the highest similarity.
fn best_similarity(changes: [Change], old_numbers: [Text], new_numbers: [Text]) -> Int {
  matches = changes.filter(change => {
    change.old_numbers().any(number => old_numbers.has(number))
      or change.new_numbers().any(number => new_numbers.has(number))
  })

  matches.filter_map(change => change.similarity).max() else 0
}

test "the passages that aren't labeled as moved are a longest run in order" (seed: u64) {
  job = random_job(seed)
  var old_places = List<Int>(), staying = List<Int>()
  for change in amendment.amend(job).orders[0].passages {
    if change.kind is :new | :deleted { continue }
    place = position(change.old_numbers()[0])
    old_places.push(place)
    if not change.is_moved { staying.push(place) }
  }

  var runs = List<Int>()
  for j, place in old_places {
    var longest = 0
    for k in 0..j {
      if old_places[k] < place { longest = max(longest, runs[k]) }
    }

    runs.push(longest + 1)
  }

  expect staying.is_sorted() and staying.size == (runs.max() else 0)
}

test "a shuffled, renumbered and respaced version is accepted, and changes nothing" (seed: u64) {
  var job = random_job(seed), rng = random.new(seed)
  job.new_version = copy job.old_version
  rng.shuffle(edit job.new_version)
  for j, edit passage in job.new_version {
    passage.number = "{j}"
    passage.text = " {passage.text.replace(" ", "\u{a0}\n")}\t"
  }

  for at, order in amendment.amend(job).orders {
    expect order.fee.amended == order.fee.agreed and order.fee.credit == 0
    expect order.extension.amended_deadline == job.assignments[at].deadline
  }
}

test "the same words are accepted however they are divided, and change nothing" (seed: u64) {
  var job = random_job(seed), rng = random.new(seed)
  job.new_version = version_of(redivide(edit rng, job.old_version.map(passage => passage.text)))
  for at, order in amendment.amend(job).orders {
    expect order.fee.amended == order.fee.agreed and order.fee.credit == 0
    expect order.extension.amended_deadline == job.assignments[at].deadline
  }
}

test "two exports that differ only in typography are accepted, and change nothing" (seed: u64) {
  var job = random_job(seed), rng = random.new(seed)
  job.new_version.clear()
  for edit passage in job.old_version {
    text = passage.text.replace("w0", "l'e\u{301}tat").replace("w1", `"co-op" -`)
    passage.text = restyled(edit rng, text)
    job.new_version.push(Passage { number: passage.number, text: restyled(edit rng, text) })
    if rng.below(4) == 0 {
      job.new_version.push(Passage { number: "{passage.number}a", text: restyled(edit rng, "") })
    }
  }

  job.old_version.push(Passage { number: "blank", text: restyled(edit rng, "") })
  for at, order in amendment.amend(job).orders {
    expect order.fee.amended == order.fee.agreed and order.fee.credit == 0
    expect order.extension.amended_deadline == job.assignments[at].deadline
  }
}

fn with_blanks(edit rng: Rng, version: [Passage]) -> List<Passage> {
  var passages = copy version
  for n in 0..rng.below(6) {
    blank = Passage { number: "blank{n}", text: restyled(edit rng, " ") }
    passages.insert(rng.below(passages.size + 1), blank)
  }

  passages
}

fn worded_matches(order: Order) -> List<(List<Text>, List<Text>)> {
  worded = order.passages.filter(change => change.bands.size + (change.was?.words else 0) > 0)
  worded.map(change => (change.old_numbers(), change.new_numbers()))
}

test "passages with no words change no match, fee or deadline, wherever they stand" (seed: u64) {
  var job = random_job(seed), rng = random.new(seed)
  job.old_version = version_of(random_cells(edit rng))
  job.new_version = version_of(random_cells(edit rng))
  job.assignments = List.filled_by(4, at => random_assignment(edit rng, at, job.old_version))
  without = amendment.amend(job).orders

  job.old_version = with_blanks(edit rng, job.old_version)
  job.new_version = with_blanks(edit rng, job.new_version)
  for at, order in amendment.amend(job).orders {
    expect order.fee == without[at].fee and order.extension == without[at].extension
    expect worded_matches(order) == worded_matches(without[at])
  }
}

// The numbers of each run's passages.
fn all_runs(version: [Passage]) -> List<List<Text>> {
  numbers = version.filter(passage => size_of(passage) > 0).map(passage => passage.number)
  var found = List<List<Text>>()
  for end in 0..=numbers.size {
    for start in 0..end { found.push(numbers[start..end]) }
  }

  found
}

test "a group is made of runs, and no run is charged for while its copy is dropped" (seed: u64) {
  job = random_job(seed)
  changes = amendment.amend(job).orders[0].passages
  old_runs = all_runs(job.old_version)
  new_runs = all_runs(job.new_version)
  for change in changes.filter(one => one.kind.is_group()) {
    expect old_runs.has(change.old_numbers()) and new_runs.has(change.new_numbers())
  }

  dropped = old_runs.filter(run => best_similarity(changes, run, []) < 100)
  dropped_texts = dropped.map(run => joined(job.old_version, run).text)
  for run in new_runs {
    if best_similarity(changes, [], run) < 100 {
      expect not dropped_texts.has(joined(job.new_version, run).text)
    }
  }
}
