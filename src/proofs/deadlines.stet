// Lemmas about counting working days.
part of deadlines

proof fn longer_span_has_more(calendar: Calendar, early: Int, start: Int, end: Int, late: Int) {
  decreases late - early
  claim calendar.working_days(early, late) >= 0
  claim if early <= start and end <= late {
    calendar.working_days(start, end) <= calendar.working_days(early, late)
  }

  if late > early {
    longer_span_has_more(calendar, early, start, min(end, late - 1), late - 1)
  }
}

// A relay language's own days are all left to it after its source's new deadline.
pub proof fn extending_leaves_own_days(
  calendar: Calendar,
  revised_on: Date,
  source_deadline: Date,
  source_date: Date,
  source_days: Int,
  deadline: Date,
  date: Date,
  days: Int,
) {
  require source_deadline.day_number() <= deadline.day_number(), 0 <= source_days <= days
  require calendar.is_extension(source_date, source_deadline, revised_on, source_days)
  require calendar.is_extension(date, deadline, revised_on, days)
  claim source_date.day_number() <= date.day_number()
  claim calendar.working_days(source_date.day_number(), date.day_number()) >= days - source_days

  source_start = max(source_deadline.day_number(), revised_on.day_number())
  start = max(deadline.day_number(), revised_on.day_number())
  source_end = source_date.day_number()
  end = date.day_number()
  longer_span_has_more(calendar, source_start, start, end, source_end - 1)
}

// After the revision, an amended deadline has the days that were left and all of the extra ones.
pub proof fn extending_adds_to_days_left(
  calendar: Calendar,
  revised_on: Date,
  deadline: Date,
  date: Date,
  days: Int,
) {
  require calendar.is_extension(date, deadline, revised_on, days)
  claim calendar.days_left(date, revised_on) == calendar.days_left(deadline, revised_on) + days
}

pub proof fn days_needed_are_unique(
  days: Int,
  other: Int,
  fee: Fee,
  length_percent: Int,
  words_per_day: WordsPerDay,
  days_left: Int,
) {
  require are_days_needed(days, fee, length_percent, words_per_day, days_left)
  require are_days_needed(other, fee, length_percent, words_per_day, days_left)
  claim days == other
}
