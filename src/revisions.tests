// Revises reports whose sections repeat their clauses, and keeps track of where each passage came
// from. The library has to find the same origins, since a translator may have done only one copy.
import random { Rng }
import ./amendment
import ./changes { Change }
import ./samples { assignment, job_of }

// `origin` is the passage's number in the old version.
data Tracked { text: Text, origin: Text? = none }

// The heading and the closing are like no other passage, but the clause is like many.
data Section { heading: Tracked, clause: Tracked, closing: Tracked }

fn add(edit texts: List<Text>, text: Str) -> Tracked {
  texts.push(text)
  Tracked { text, origin: "{texts.size}" }
}

// An edit changes the last of four words, so all the clauses are equally like an edited one.
fn maybe_edit(edit rng: Rng, passage: Tracked) -> Tracked {
  if rng.below(2) == 0 { return passage }
  Tracked { ..passage, text: "{passage.text.cut_last(' ').0} edited" }
}

// The visitors go on one side of the clause, so that it still has a neighbor to be known by.
fn revise(edit rng: Rng, section: Section, visitors: [Tracked]) -> List<Tracked> {
  var passages: List<Tracked> = [maybe_edit(edit rng, section.heading)]
  is_above = rng.below(2) == 0
  if is_above { passages.extend(visitors) }
  for _ in 0..rng.below(3) { passages.push(Tracked { text: "inserted" }) }
  if rng.below(3) > 0 { passages.push(maybe_edit(edit rng, section.clause)) }
  for _ in 0..rng.below(3) { passages.push(Tracked { text: "inserted" }) }
  if not is_above { passages.extend(visitors) }
  passages.push(maybe_edit(edit rng, section.closing))
  passages
}

fn changes_between(old_texts: [Text], new_texts: [Text]) -> List<Change> {
  job = job_of(old_texts.join("|"), new_texts.join("|"), [assignment("de")])
  amendment.amend(job).orders[0].passages
}

fn expect_origins(old_texts: [Text], passages: [Tracked]) {
  found = changes_between(old_texts, passages.map(passage => passage.text))[..passages.size]
  expect found.map(change => change.was?.number) == passages.map(passage => passage.origin)
}

test "each passage is traced to the one that it came from" (seed: u64) {
  var rng = random.new(seed), old_texts = List<Text>(), revised = List<List<Tracked>>()
  var notes = List<Tracked>()
  for n in 0..rng.below(4) { notes.push(add(edit old_texts, "note{n}")) }
  for n in 0..rng.between(2, 8) {
    section = Section {
      heading: add(edit old_texts, "heading{n} ".repeat(3) + "draft"),
      clause: add(edit old_texts, "the usual clause {rng.below(3)}"),
      closing: add(edit old_texts, "closing{n} ".repeat(3) + "draft"),
    }

    if n > 0 and rng.below(5) == 0 { continue }
    visitors = notes.split_off(rng.below(notes.size + 1))
    at = if rng.below(3) == 0 { rng.below(revised.size + 1) } else { revised.size }
    revised.insert(at, revise(edit rng, section, visitors))
  }

  expect_origins(old_texts, notes + revised.flat_map(section => section))
}

// A clause has eight words. It shares none with another, and stays like itself if it's edited.
fn clause(name: Int) -> Text { "clause{name} ".repeat(6) + "draft{name} draft{name}" }

fn maybe_reword(edit rng: Rng, passage: Tracked) -> Tracked {
  if rng.below(4) > 0 { return maybe_edit(edit rng, passage) }
  Tracked { ..passage, text: passage.text.replace("draft", "final") }
}

test "if passages are only edited or replaced, each keeps its place" (seed: u64) {
  var rng = random.new(seed), old_texts = List<Text>(), passages = List<Tracked>()
  for n in 0..rng.between(1, 20) {
    is_repeated = rng.below(5) > 0
    passage = add(edit old_texts, clause(if is_repeated { rng.below(3) } else { 3 + n }))
    passages.push(
      if rng.below(10) == 0 {
        Tracked { text: "inserted" }
      } else {
        maybe_reword(edit rng, passage)
      }
    )
  }

  expect_origins(old_texts, passages)
}

// Makes a report whose sections each have some of the same four clauses, and deletes or moves some
// of the sections. `rearrange` is given the others' clauses, of which `own` are found nowhere else.
fn expect_sections_traced(seed: u64, own: Size, rearrange: fn(edit Rng, edit List<Tracked>)) {
  var rng = random.new(seed), old_texts = List<Text>(), revised = List<List<Tracked>>()
  for n in 0..rng.between(2, 6) {
    var names: List<Int> = [0, 1, 2, 3]
    rng.shuffle(edit names)
    names.truncate(rng.between(2, 4))
    for k in 0..own { names.insert(rng.below(names.size + 1), 4 + n * own + k) }

    heading = add(edit old_texts, "heading{n} ".repeat(3) + "draft")
    var clauses = names.map(name => maybe_reword(edit rng, add(edit old_texts, clause(name))))
    closing = add(edit old_texts, "closing{n} ".repeat(3) + "draft")
    if n != 1 and rng.below(3) == 0 { continue }

    rearrange(edit rng, edit clauses)
    clauses.insert(0, maybe_edit(edit rng, heading))
    clauses.push(maybe_edit(edit rng, closing))
    at = if rng.below(4) == 0 { rng.below(revised.size + 1) } else { revised.size }
    revised.insert(at, clauses)
  }

  expect_origins(old_texts, revised.flat_map(section => section))
}

test "clauses that are shuffled within their section keep its copies" (seed: u64) {
  expect_sections_traced(seed, 0, (edit rng, edit clauses) => rng.shuffle(edit clauses))
}

test "a clause that is swapped with a landmark keeps its section's copy" (seed: u64) {
  expect_sections_traced(seed, each(1, 3), (edit rng, edit clauses) => {
    at = rng.below(clauses.size - 1)
    clauses.swap(at, at + 1)
  })
}

// Each row has two to four cells, and is the same as no cell. Some cells are like just one row.
fn random_table(edit rng: Rng, name: Int) -> List<List<Text>> {
  List.filled_by(rng.between(1, 8), row => List.filled_by(rng.between(2, 4), column => {
    cells: List<Text> = [
      "yes",
      "yes",
      "no",
      "not applicable",
      "see{name}.{row}.{column} ".repeat(4),
    ]
    cells[rng.below(cells.size)]
  }))
}

// The numbers that these passages get, once they are added to a version.
fn add_all(edit version: List<Text>, texts: [Text]) -> List<Text> {
  texts.filter_map(text => add(edit version, text).origin)
}

test "a redrawn table is matched row by row, whatever changes around it" (seed: u64) {
  var rng = random.new(seed), old_texts = List<Text>(), new_texts = List<Text>()
  var rows = List<(List<Text>, List<Text>)>()
  is_merged = rng.below(2) == 0
  for n in 0..rng.between(2, 4) {
    if n > 0 {
      closing = add(edit old_texts, "closing{n} ".repeat(3) + "draft")
      if rng.below(2) == 0 { old_texts.push("deleted") }
      heading = add(edit old_texts, "heading{n} ".repeat(3) + "draft")
      new_texts.push(maybe_edit(edit rng, closing).text)
      if rng.below(2) == 0 { new_texts.push("inserted") }
      new_texts.push(maybe_edit(edit rng, heading).text)
    }

    for cells in random_table(edit rng, n) {
      row: List<Text> = [cells.join(" ")]
      (was, now) = if is_merged { (cells, row) } else { (row, cells) }
      rows.push((add_all(edit old_texts, was), add_all(edit new_texts, now)))
    }
  }

  groups = changes_between(old_texts, new_texts).filter(change => change.kind.is_group())
  expect groups.map(change => (change.old_numbers(), change.new_numbers())) == rows
}
