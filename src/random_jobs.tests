// Random jobs for the other tests, and ways to look up their passages.
import random { Rng }
import ./job { Assignment, Job, Passage, Relay }
import ./samples { january }
import ./tariff { Discount, Money, Rate }

fn random_text(edit rng: Rng) -> Text {
  List.filled_by(rng.below(9), _ => "w{rng.below(5)}").join(" ")
}

// These are alike, and can be joined into one another, so a version that repeats them has many
// ties.
const cells: List<Text> = ["a", "b", "a b", "b a", "a b c", "a b d", "c d e", "c", "f", "g", "h"]

// The same few labels stand among the cells, in any order.
pub fn random_cells(edit rng: Rng) -> List<Text> {
  var texts = List.filled_by(rng.below(12), _ => cells[rng.below(cells.size)])
  for n in 0..rng.below(6) { texts.insert(rng.below(texts.size + 1), "label{n}") }
  texts
}

fn revise(edit rng: Rng, old_texts: [Text]) -> List<Text> {
  var texts = List<Text>()
  for text in old_texts {
    match rng.below(6) {
      0 => {}
      1 => texts.push("{text} extra")
      2 => texts.push(text.replace("w0", "other"))
      3 => texts.insert(rng.below(texts.size + 1), text)
      else => texts.push(text)
    }

    if rng.below(5) == 0 { texts.push(random_text(edit rng)) }
  }

  texts
}

// The same words, with the breaks between passages drawn again. Some passages may be empty.
pub fn redivide(edit rng: Rng, texts: [Text]) -> List<Text> {
  var text = ""
  for word in texts.join(" ").words() {
    text.add(" {word}")
    while rng.below(4) == 0 { text.add("|") }
  }

  samples.version(text).map(passage => passage.text)
}

fn redivide_some(edit rng: Rng, texts: [Text]) -> List<Text> {
  var redivided = List<Text>()
  for part in texts.chunks(rng.between(1, 4)) {
    if rng.below(2) == 0 {
      redivided.append(redivide(edit rng, part))
    } else {
      redivided.extend(part)
    }
  }

  redivided
}

pub fn version_of(texts: [Text]) -> List<Passage> {
  List.filled_by(texts.size, at => Passage { number: "{at}", text: texts[at] })
}

pub fn random_assignment(edit rng: Rng, at: Int, old_version: [Passage]) -> Assignment {
  var assignment = samples.assignment("l{at}")
  assignment.rate = Rate.units(rng.below(5000))
  assignment.words_per_day = rng.between(1, 9)
  assignment.deadline = january(4 + 2 * at)
  if rng.below(2) == 0 { assignment.minimum_charge = Money.units(rng.below(1000)) }
  assignment.discounts =
    [85, 50, 70].map(from => Discount { min_similarity: from, pay_percent: rng.below(101) })
  if at > 0 and rng.below(3) > 0 {
    assignment.relay = Relay { language: "l{rng.below(at)}", length_percent: rng.between(80, 130) }
  }

  for passage in old_version {
    match rng.below(3) {
      0 => assignment.finished.add(passage.number)
      1 => assignment.started[passage.number] = rng.below(size_of(passage) + 1)
      else => {}
    }
  }

  assignment
}

pub fn random_job(seed: u64) -> Job {
  var rng = random.new(seed)
  old_texts = List.filled_by(rng.below(12), _ => random_text(edit rng))
  var new_texts = revise(edit rng, old_texts)
  if rng.below(2) == 0 { new_texts = redivide_some(edit rng, new_texts) }
  is_table = rng.below(3) == 0
  old_version = version_of(if is_table { random_cells(edit rng) } else { old_texts })
  new_version = version_of(if is_table { random_cells(edit rng) } else { new_texts })
  var assignments = List.filled_by(4, at => random_assignment(edit rng, at, old_version))
  rng.shuffle(edit assignments)

  // The revision may come before or after any deadline, and a holiday may be repeated.
  Job {
    old_version,
    new_version,
    revised_on: january(rng.between(1, 14)),
    assignments,
    holidays: List.filled_by(rng.below(6), _ => january(rng.between(1, 31))),
    min_similarity: if rng.below(2) == 0 { 50 } else { rng.between(1, 50) },
  }
}

pub fn size_of(passage: Passage) -> Int { passage.text.words().count() }

pub fn numbered(version: [Passage], number: Str) -> Passage {
  version.first_where(passage => passage.number == number) else panic("no such passage")
}

// A run, as if it were one passage.
pub fn joined(version: [Passage], numbers: [Text]) -> Passage {
  text = numbers.map(number => numbered(version, number).text).join(" ")
  Passage { number: numbers.join("+"), text: text.words().list().join(" ") }
}

// A passage's number is its position.
pub fn position(number: Str) -> Int { number.to_int() else panic("not a position") }
