import ./samples { january }
import ./tariff { Discount }

// The revision is on Thursday, January 7.
fn days_for(band: Band, words: Size, credited_words: Size = 0, due: time.Day = 29) -> Size {
  charges: List<Charge> = [Charge { band, words, amount: 0 }]
  fee = Fee { agreed_words: 9000, agreed: 0, credited_words, credit: 0, charges, amended: 0 }
  Calendar.new([]).extra_days(january(due), january(7), fee, 100, 1000)
}

test "part of a day's work earns a whole day" {
  expect days_for(:full_rate, 0) == 0
  expect days_for(:full_rate, each(1, 1000)) == 1
  expect days_for(:full_rate, 1001) == 2
  expect days_for(:carried_over, 9000) == 0
}

test "credited words free time, but never below zero" {
  expect days_for(:full_rate, 2500, credited_words: 1500) == 1
  expect days_for(:full_rate, 2500, credited_words: each(2500, 9000)) == 0
}

test "discounted words take their share of the time, and some even if they're free" {
  expect days_for(:discounted(Discount { min_similarity: 85, pay_percent: 50 }), 4000) == 2
  expect days_for(:discounted(Discount { min_similarity: 95, pay_percent: 0 }), 4000) == 1
}

test "the days left are the working days after the revision, up to and including the deadline" {
  expect days_for(:full_rate, 2500, credited_words: 9000, due: each(4, 7)) == 3
  expect days_for(:full_rate, 2500, credited_words: 9000, due: each(8, 9, 10)) == 2
  expect days_for(:full_rate, 2500, credited_words: 9000, due: 11) == 1
  expect days_for(:full_rate, 2500, credited_words: 9000, due: each(12, 13)) == 0
}

// January 8, 2027 is a Friday.
test "weekends and holidays don't count" {
  expect Calendar.new([]).extend(january(7), january(4), 1) == january(8)
  expect Calendar.new([]).extend(january(each(8, 9, 10)), january(4), 1) == january(11)
  expect Calendar.new([january(12), january(11)]).extend(january(8), january(4), 2) == january(14)
}

test "with no extra days, even a deadline that has passed stays" {
  expect Calendar.new([]).extend(january(9), january(20), 0) == january(9)
}

test "a revision after the deadline counts from the revision" {
  expect Calendar.new([]).extend(january(4), january(14), 2) == january(18)
}

test "the working days are Monday to Friday in any year" (day: DayNumber) {
  expect Calendar.new([]).is_working_day(day) == (Date.from_day_number(day).weekday() <= 5)
}

test "there's no date after the year 9999" {
  last = Date { year: 9999, month: 12, day: 31 }
  expect Calendar.new([]).extend(Date { ..last, day: 30 }, january(4), 1) == last
  expect Calendar.new([]).extend(Date { year: 9999, month: 12, day: 30 }, january(4), 2) is none
}
