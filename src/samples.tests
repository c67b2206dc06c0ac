// Small jobs for the other tests.
import random { Rng }
import time { Date }
import ./job { Assignment, Job, Passage }
import ./tariff { Discount }

// January 4, 2027 is a Monday.
pub fn january(day: time.Day) -> Date { Date { year: 2027, month: 1, day } }

// Passages are separated by "|", and numbered from 1.
pub fn version(passages: Str) -> List<Passage> {
  texts = passages.split('|').list()
  List.filled_by(texts.size, at => Passage { number: "{at + 1}", text: texts[at] })
}

// A translator who charges 1.00 a word, does four words a day and hasn't started.
pub fn assignment(language: Str) -> Assignment {
  Assignment {
    language,
    translator: "Ana",
    purchase_order: "PO-{language}",
    rate: 1,
    words_per_day: 4,
    deadline: january(11),
    discounts: [Discount { min_similarity: 75, pay_percent: 50 }],
  }
}

// A translator who charges 0.20 a word, does 2,000 words a day and hasn't started.
pub fn full_timer(language: Str, deadline: Date) -> Assignment {
  Assignment {
    ..assignment(language),
    rate: 0.2,
    words_per_day: 2000,
    deadline,
    discounts: [
      Discount { min_similarity: 95, pay_percent: 20 },
      Discount { min_similarity: 75, pay_percent: 50 },
    ],
  }
}

pub fn job_of(old_version: Str, new_version: Str, take assignments: List<Assignment>) -> Job {
  Job {
    old_version: version(old_version),
    new_version: version(new_version),
    revised_on: january(7),
    assignments,
  }
}

// The typography that README.md lists, and what each character stands for.
pub const typography: List<(Text, Text)> = [
  ("\u{ad}", ""),
  ("\u{200b}", ""),
  ("\u{2060}", ""),
  ("\u{feff}", ""),
  ("\u{2018}", "'"),
  ("\u{2019}", "'"),
  ("\u{201c}", "\""),
  ("\u{201d}", "\""),
  ("\u{2010}", "-"),
  ("\u{2011}", "-"),
]

// The text as another tool might export it, with invisible characters anywhere.
pub fn restyled(edit rng: Rng, text: Str) -> Text {
  var styled = any_spelling(edit rng, "")
  for c in text.chars {
    styled.add(any_spelling(edit rng, "{c}"))
    while rng.below(3) == 0 { styled.add(any_spelling(edit rng, "")) }
  }

  styled
}

fn any_spelling(edit rng: Rng, text: Str) -> Text {
  var spellings: List<Text> = [text]
  for (fancy, plain) in typography {
    if plain == text { spellings.push(fancy) }
  }

  spellings[rng.below(spellings.size)]
}
