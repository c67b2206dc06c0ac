// What the language service supplies, and the ways in which it can be refused.
import json { Json }
import time { Date }
import ./deadlines { WordsPerDay }
import ./distance { Percent }
import ./similar { Threshold }
import ./tariff { Discount, LengthPercent, MinimumCharge, Rate, Tariff }
import ./words { words_of }

// A number is a label such as "12" or "4a". It names a passage within one version only.
pub data Passage { number: Text, text: Text }

// Each passage of a version, as its words.
pub spec fn texts_of(version: [Passage]) -> [List<Text>] {
  version.map(passage => words_of(passage.text))
}

pub data Job {
  old_version: List<Passage>,
  new_version: List<Passage>,
  revised_on: Date,
  assignments: List<Assignment>,
  currency: Text = "EUR",
  holidays: List<Date> = [],
  min_similarity: Threshold = 50,
}

pub Job is Json

// One language's terms and progress. Progress names passages by their numbers in the old version,
// and `started` has the words done of each passage that's under way.
pub data Assignment {
  language: Text,
  translator: Text,
  purchase_order: Text,
  rate: Rate,
  words_per_day: WordsPerDay,
  deadline: Date,
  discounts: List<Discount> = [],
  finished: Set<Text> = Set(),
  started: Map<Text, Size> = Map(),
  relay: Relay? = none,
  minimum_charge: MinimumCharge = 0,
}

// The translator works from this language's translation, and not from the original.
pub data Relay { language: Text, length_percent: LengthPercent = 100 }

pub type Problem =
  | repeated_old_number(Text)
  | repeated_new_number(Text)
  | in_language(Text, LanguageProblem)

pub type LanguageProblem =
  | repeated_language
  | repeated_discount(min_similarity: Percent)
  | discount_below_threshold(min_similarity: Percent)
  | unknown_passage(number: Text)
  | finished_and_started(number: Text)
  | too_many_words_done(number: Text, words: Size)
  | unknown_relay(language: Text)
  | due_before_relay(language: Text)
  | circular_relay
  | amount_too_large
  | deadline_too_late

Problem is Shown {
  fn text(self) -> Text {
    match self {
      :repeated_old_number(number) => "the old version has two passages numbered {number}"
      :repeated_new_number(number) => "the new version has two passages numbered {number}"
      :in_language(language, problem) => "language {language}: {problem.message()}"
    }
  }
}

fn LanguageProblem.message(self) -> Text {
  match self {
    :repeated_language => "it has two assignments"
    :repeated_discount(percent) => "two discounts start at {percent}%"
    :discount_below_threshold(percent) =>
      "a discount starts at {percent}%, which is below the job's min_similarity"
    :unknown_passage(number) =>
      "its progress names passage {number}, which isn't in the old version"
    :finished_and_started(number) => "passage {number} is listed as both finished and started"
    :too_many_words_done(number, words) =>
      "more words are done than the {words} in passage {number}"
    :unknown_relay(language) => "it is translated from {language}, which has no assignment"
    :due_before_relay(language) => "it is due before {language}, which it is translated from"
    :circular_relay => "its relays go round in a circle, and never reach the original"
    :amount_too_large => "an amount is too large to work out"
    :deadline_too_late => "the deadline would be after the year 9999"
  }
}

// Each number and language names one thing, and each assignment's terms and progress make sense.
internal spec fn Job.is_consistent(self) -> Bool {
  @old_version.all_distinct(passage => passage.number)
    and @new_version.all_distinct(passage => passage.number)
    and @assignments.all_distinct(assignment => assignment.language)
    and every assignment in @assignments {
      assignment.has_sound_discounts(@min_similarity)
        and assignment.has_sound_progress(@old_version.map(passage => passage.number))
    }
}

spec fn Assignment.has_sound_discounts(self, threshold: Int) -> Bool {
  @discounts.all_distinct(discount => discount.min_similarity) and every discount in @discounts {
    discount.min_similarity >= threshold or discount.pay_percent == 100
  }
}

spec fn Assignment.has_sound_progress(self, old_numbers: [Text]) -> Bool {
  (every number in @finished { old_numbers.has(number) })
    and (every number, _ in @started { old_numbers.has(number) and not @finished.has(number) })
}

// Refuses a job that contradicts itself, since guessing what it meant could misprice an order.
pub fn Job.check(self) fails Problem {
  claim succeeds == @is_consistent()

  old_numbers = @old_version.map(passage => passage.number)
  if first_repeat(old_numbers) is some(number) { fail :repeated_old_number(number) }
  if first_repeat(@new_version.map(passage => passage.number)) is some(number) {
    fail :repeated_new_number(number)
  }

  if first_repeat(@assignments.map(assignment => assignment.language)) is some(language) {
    fail :in_language(language, :repeated_language)
  }

  known = Set.of(old_numbers)
  for assignment in @assignments {
    problem = assignment.discount_problem(@min_similarity) else assignment.progress_problem(known)
    if problem is some(found) { fail assignment.refusal(found) }
  }
}

// `source` is the assignment that this one names as its relay, and isn't due after it.
internal spec fn Job.is_source(self, assignment: Assignment, source: Size?) -> Bool {
  relay = assignment.relay else return source is none
  source is some(at)
    and at < @assignments.size
    and @assignments[at].language == relay.language
    and @assignments[at].deadline.day_number() <= assignment.deadline.day_number()
}

// Returns the position of the assignment that this one works from, or none if that's the original.
internal fn Job.source_of(self, assignment: Assignment) -> Size? fails Problem {
  claim if succeeds { @is_source(assignment, result) }

  relay = try assignment.relay
  at = @assignments.find_where(other => other.language == relay.language)
    else fail assignment.refusal(:unknown_relay(relay.language))
  if assignment.deadline < @assignments[at].deadline {
    fail assignment.refusal(:due_before_relay(relay.language))
  }

  at
}

internal fn Assignment.refusal(self, take problem: LanguageProblem) -> Problem {
  :in_language(@language, problem)
}

fn Assignment.discount_problem(self, threshold: Threshold) -> LanguageProblem? {
  claim (result is none) == @has_sound_discounts(threshold)

  if first_repeat(@discounts.map(discount => discount.min_similarity)) is some(percent) {
    return :repeated_discount(percent)
  }

  // Passages under the threshold aren't paired, so they would silently miss such a discount.
  for discount in @discounts {
    if discount.min_similarity < threshold and discount.pay_percent < 100 {
      return :discount_below_threshold(discount.min_similarity)
    }
  }

  none
}

fn Assignment.progress_problem(self, old_numbers: Set<Text>) -> LanguageProblem? {
  claim (result is none) == @has_sound_progress(old_numbers.keys())

  for number in @finished {
    if not old_numbers.has(number) { return :unknown_passage(number) }
  }

  for number, _ in @started {
    if not old_numbers.has(number) { return :unknown_passage(number) }
    if @finished.has(number) { return :finished_and_started(number) }
  }

  none
}

fn first_repeat<T: Key + Copy + Owned>(items: [T]) -> T? {
  claim (result is none) == items.all_distinct(item => item)

  var seen = Set<T>()
  for at, item in items {
    invariant seen.keys() == items[..at]

    if seen.has(item) { return item }
    seen.add(item)
  }

  none
}

internal fn Assignment.tariff(self) -> Tariff {
  claim result.rate == @rate and result.discounts == @discounts
  claim result.length_percent == if @relay is some(relay) { relay.length_percent } else { 100 }
  claim result.minimum_charge == @minimum_charge

  Tariff {
    rate: @rate,
    discounts: @discounts,
    length_percent: @relay?.length_percent else 100,
    minimum_charge: @minimum_charge,
  }
}

// Returns how much is translated of the old passage that has this number and this many words.
internal fn Assignment.words_done(self, number: Str, words: Size) -> Size fails Problem {
  claim if succeeds { result <= words }
  claim if @finished.has(number) { succeeds and result == words }
  claim fails == (not @finished.has(number) and (@started.get(number) else 0) > words)

  if @finished.has(number) { return words }
  done = @started.get(number) else return 0
  if done > words { fail @refusal(:too_many_words_done(number, words)) }
  done
}
