// Turns a revision's extra work into working days, and those into a later deadline.
part proofs/deadlines

import time { Date, DayNumber }
import ./distance { Percent }
import ./pricing { Band, Charge, Fee }
import ./tariff { LengthPercent }

pub type WordsPerDay = Int where it >= 1

// The share of a new word's time that a word in this band takes. That follows its pay, except that
// even a band that's free leaves time for the words that may have changed.
fn effort_percent(band: Band) -> Percent {
  match band {
    :carried_over => 0
    :discounted(discount) => max(discount.pay_percent, 100 - discount.min_similarity)
    :full_rate => 100
  }
}

// These are the fewest whole days that hold the charged words less the credited ones, and that
// together with the days left hold all of the charged words.
pub spec fn are_days_needed(
  days: Int,
  fee: Fee,
  length_percent: Int,
  words_per_day: Int,
  days_left: Int,
) -> Bool {
  a_day = words_per_day * 10_000
  added = (charged_work(fee) - fee.credited_words * 100) * length_percent
  overdue = charged_work(fee) * length_percent - days_left * a_day
  work = max(added, overdue)
  days >= 0 and days * a_day >= work and (days == 0 or (days - 1) * a_day < work)
}

// In hundredths of a new word.
pub spec fn charged_work(fee: Fee) -> Int { fee.charges.sum(charge => work_of(charge)) }

// This doesn't call `effort_percent`, since it's what checks that.
spec fn work_of(charge: Charge) -> Int {
  if charge.band is :discounted(discount) {
    charge.words * max(discount.pay_percent, 100 - discount.min_similarity)
  } else if charge.band is :full_rate {
    charge.words * 100
  } else {
    0
  }
}

// In hundredths of a new word.
fn charged_effort(fee: Fee) -> Int {
  claim result == charged_work(fee)

  fee.charges.sum(charge => charge.words * effort_percent(charge.band))
}

fn whole_days(effort: Int, length_percent: LengthPercent, words_per_day: WordsPerDay) -> Size {
  if effort <= 0 { return 0 }
  (effort * length_percent).ceil_div(10_000).ceil_div(words_per_day)
}

// People work from Monday to Friday, except on these holidays.
pub type Calendar { holidays: Set<DayNumber> }

pub fn Calendar.new(holidays: [Date]) -> Calendar {
  claim every date: Date {
    result.is_working_day(date.day_number()) == (date.weekday() <= 5 and not holidays.has(date))
  }

  Calendar { holidays: Set.of(holidays.map(date => date.day_number())) }
}

fn Calendar.is_working_day(self, day: Int) -> Bool {
  is_weekday = (day + 3).floor_mod(7) < 5  // Day 0 was a Thursday.
  is_weekday and not (DayNumber.of(day) is some(number) and @holidays.has(number))
}

// Returns a language's own extra days. Credited words free time, but the charged ones can't be
// begun before the revision, so all of them have to fit after it.
pub fn Calendar.extra_days(
  self,
  deadline: Date,
  revised_on: Date,
  fee: Fee,
  length_percent: LengthPercent,
  words_per_day: WordsPerDay,
) -> Size {
  spec days_left = @days_left(deadline, revised_on)

  claim are_days_needed(result, fee, length_percent, words_per_day, days_left)

  effort = charged_effort(fee)
  charged_days = whole_days(effort, length_percent, words_per_day)
  net_days = whole_days(effort - fee.credited_words * 100, length_percent, words_per_day)
  max(net_days, @days_short(deadline, revised_on, charged_days))
}

// The working days after the revision, up to and including the deadline.
pub spec fn Calendar.days_left(self, deadline: Date, revised_on: Date) -> Int {
  @working_days(revised_on.day_number(), deadline.day_number())
}

// Returns how many of these days don't fit in the days left. It stops counting once they all do, so
// a distant deadline takes no longer.
fn Calendar.days_short(self, deadline: Date, revised_on: Date, days: Size) -> Size {
  claim result == max(days - @days_left(deadline, revised_on), 0)

  var day = revised_on.day_number(), counted = 0
  while counted < days and day < deadline.day_number() {
    invariant counted <= days and counted == @working_days(revised_on.day_number(), day)

    day += 1
    if @is_working_day(day) { counted += 1 }
  }

  days - counted
}

// The date is `days` working days after the deadline, or after the revision if that came later.
pub spec fn Calendar.is_extension(
  self,
  date: Date,
  deadline: Date,
  revised_on: Date,
  days: Int,
) -> Bool {
  if days == 0 { return date == deadline }
  start = max(deadline.day_number(), revised_on.day_number())
  date.day_number() > start
    and @is_working_day(date.day_number())
    and @working_days(start, date.day_number()) == days
}

// Adds working days to a deadline. They count from the revision if that came after the deadline,
// since days that have already passed are no use. Returns none for a date after the year 9999.
pub fn Calendar.extend(self, deadline: Date, revised_on: Date, days: Size) -> Date? {
  claim if days == 0 { result == deadline }
  claim if result is some(date) { @is_extension(date, deadline, revised_on, days) }

  if days == 0 { return deadline }
  start = max(deadline.day_number(), revised_on.day_number())
  var day = start, counted = 0
  while counted < days {
    invariant start <= day and counted <= days and counted == @working_days(start, day)
    invariant counted < days or (day > start and @is_working_day(day))

    day = try DayNumber.of(day + 1)
    if @is_working_day(day) { counted += 1 }
  }

  Date.from_day_number(day)
}

// Counts the working days after `start`, up to and including `end`.
pub spec fn Calendar.working_days(self, start: Int, end: Int) -> Int {
  decreases end - start

  if end <= start { return 0 }
  @working_days(start, end - 1) + if @is_working_day(end) { 1 } else { 0 }
}
