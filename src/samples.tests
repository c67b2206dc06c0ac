// Small jobs for the other tests, and short ways to read their orders.
import random { Rng }
import time { Date }
import ./amendment
import ./job { Assignment, Job, Passage }
import ./report
import ./tariff { Discount, MinimumCharge }

// January 4, 2027 is a Monday.
pub fn january(day: time.Day) -> Date { Date { year: 2027, month: 1, day } }

// Passages are separated by "|", and numbered from 1.
pub fn version(passages: Str) -> List<Passage> {
  texts = passages.split('|').list()
  List.filled_by(texts.size, at => Passage { number: "{at + 1}", text: texts[at] })
}

// A translator who charges 1.00 a word, does four words a day and hasn't started.
pub fn assignment(language: Str) -> Assignment {
  Assignment {
    language,
    translator: "Ana",
    purchase_order: "PO-{language}",
    rate: 1,
    words_per_day: 4,
    deadline: january(11),
    discounts: [Discount { min_similarity: 75, pay_percent: 50 }],
  }
}

// A translator who charges 0.20 a word, does 2,000 words a day and hasn't started.
pub fn full_timer(language: Str, deadline: Date) -> Assignment {
  Assignment {
    ..assignment(language),
    rate: 0.2,
    words_per_day: 2000,
    deadline,
    discounts: [
      Discount { min_similarity: 95, pay_percent: 20 },
      Discount { min_similarity: 75, pay_percent: 50 },
    ],
  }
}

pub fn job_of(old_version: Str, new_version: Str, take assignments: List<Assignment>) -> Job {
  Job {
    old_version: version(old_version),
    new_version: version(new_version),
    revised_on: january(7),
    assignments,
  }
}

// As in "a0 a1 a2".
pub fn series(stem: Str, count: Size) -> Text { List.filled_by(count, n => "{stem}{n}").join(" ") }

// A to E and G stand for texts of 60 words each, which have no word in common. A' is A with one
// word replaced, and so on.
fn spelled_out(version: Str) -> Text {
  var text: Text = version
  for name in ["A", "B", "C", "D", "E", "G"] {
    words = series(name.lower_ascii(), 60)
    text = text.replace("{name}'", words.replace("30", "30x")).replace(name, words)
  }

  text
}

// A job in that notation, for one full-timer who is due on January 15.
pub fn revision(old_version: Str, new_version: Str, finished: [Text] = []) -> Job {
  var german = full_timer("de", january(15))
  german.finished = Set.of(finished)
  job_of(spelled_out(old_version), spelled_out(new_version), [german])
}

// The numbers of these passages.
pub fn numbers(first: Size, last: Size) -> List<Text> {
  List.filled_by(last + 1 - first, n => "{first + n}")
}

pub fn with_minimum(minimum: MinimumCharge, take job: Job) -> Job {
  job.assignments[0].minimum_charge = minimum
  job
}

// As in "24.00 to 36.00, due 2027-01-18".
pub fn terms(job: Job, language: Size = 0) -> Text {
  order = amendment.amend(job).orders[language]
  "{order.fee.agreed} to {order.fee.amended}, due {order.extension.amended_deadline}"
}

// The printed table of passages, with a "|" between its cells.
pub fn rows(job: Job, language: Size = 0) -> List<Text> {
  printed = report.text(amendment.amend(job))
  tables = printed.split_text("\n\n").filter(section => section.starts_with("Old"))
  tables[language].lines()[1..].map(line => {
    line.split_text("  ").filter(cell => not cell.is_blank()).map(cell => cell.trim()).join("|")
  })
}

pub fn expect_as_agreed(job: Job) {
  for at, order in amendment.amend(job).orders {
    expect order.fee.amended == order.fee.agreed and order.fee.credit == 0
    expect order.extension.amended_deadline == job.assignments[at].deadline
  }
}

// Says where each new passage came from. "2+3~90*" is old passages 2 and 3, edited to be 90% alike
// and moved. A passage with no partner is "new".
pub fn origins(job: Job) -> Text {
  changes = amendment.amend(job).orders[0].passages
  labels = job.new_version.map(passage => {
    change = changes.first_where(one => one.new_numbers().has(passage.number))
      else panic("every passage is listed")
    similarity = change.similarity else return "new"
    edit_mark = if similarity == 100 { "" } else { "~{similarity}" }
    "{change.old_numbers().join("+")}{edit_mark}{if change.is_moved { "*" } else { "" }}"
  })

  labels.join(" ")
}

// The typography that README.md lists, and what each character stands for.
pub const typography: List<(Text, Text)> = [
  ("\u{ad}", ""),
  ("\u{200b}", ""),
  ("\u{2060}", ""),
  ("\u{feff}", ""),
  ("\u{2018}", "'"),
  ("\u{2019}", "'"),
  ("\u{201c}", "\""),
  ("\u{201d}", "\""),
  ("\u{2010}", "-"),
  ("\u{2011}", "-"),
]

// The text as another tool might export it, with invisible characters anywhere.
pub fn restyled(edit rng: Rng, text: Str) -> Text {
  var styled = any_spelling(edit rng, "")
  for c in text.chars {
    styled.add(any_spelling(edit rng, "{c}"))
    while rng.below(3) == 0 { styled.add(any_spelling(edit rng, "")) }
  }

  styled
}

fn any_spelling(edit rng: Rng, text: Str) -> Text {
  var spellings: List<Text> = [text]
  for (fancy, plain) in typography {
    if plain == text { spellings.push(fancy) }
  }

  spellings[rng.below(spellings.size)]
}
