// Revises reports whose sections repeat their clauses, and keeps track of where each passage came
// from. The library has to find the same origins, since a translator may have done only one copy.
import random { Rng }
import ./amendment
import ./samples { assignment, job_of }

// `origin` is the passage's number in the old version.
data Tracked { text: Text, origin: Text? = none }

// The heading and the closing are like no other passage, but the clause is like many.
data Section { heading: Tracked, clause: Tracked, closing: Tracked }

fn add(edit texts: List<Text>, text: Str) -> Tracked {
  texts.push(text)
  Tracked { text, origin: "{texts.size}" }
}

// An edit changes the last of four words, so all the clauses are equally like an edited one.
fn maybe_edit(edit rng: Rng, passage: Tracked) -> Tracked {
  if rng.below(2) == 0 { return passage }
  Tracked { ..passage, text: "{passage.text.cut_last(' ').0} edited" }
}

// The visitors go on one side of the clause, so that it still has a neighbor to be known by.
fn revise(edit rng: Rng, section: Section, visitors: [Tracked]) -> List<Tracked> {
  var passages: List<Tracked> = [maybe_edit(edit rng, section.heading)]
  is_above = rng.below(2) == 0
  if is_above { passages.extend(visitors) }
  for _ in 0..rng.below(3) { passages.push(Tracked { text: "inserted" }) }
  if rng.below(3) > 0 { passages.push(maybe_edit(edit rng, section.clause)) }
  for _ in 0..rng.below(3) { passages.push(Tracked { text: "inserted" }) }
  if not is_above { passages.extend(visitors) }
  passages.push(maybe_edit(edit rng, section.closing))
  passages
}

test "each passage is traced to the one that it came from" (seed: u64) {
  var rng = random.new(seed), old_texts = List<Text>(), revised = List<List<Tracked>>()
  var notes = List<Tracked>()
  for n in 0..rng.below(4) { notes.push(add(edit old_texts, "note{n}")) }
  for n in 0..rng.between(2, 8) {
    section = Section {
      heading: add(edit old_texts, "heading{n} ".repeat(3) + "draft"),
      clause: add(edit old_texts, "the usual clause {rng.below(3)}"),
      closing: add(edit old_texts, "closing{n} ".repeat(3) + "draft"),
    }

    if n > 0 and rng.below(5) == 0 { continue }
    visitors = notes.split_off(rng.below(notes.size + 1))
    at = if rng.below(3) == 0 { rng.below(revised.size + 1) } else { revised.size }
    revised.insert(at, revise(edit rng, section, visitors))
  }

  passages = notes + revised.flat_map(section => section)
  new_texts = passages.map(passage => passage.text)
  order =
    amendment.amend(job_of(old_texts.join("|"), new_texts.join("|"), [assignment("de")])).orders[0]
  expect order.passages[..passages.size].map(change => change.was?.number)
    == passages.map(passage => passage.origin)
}
