import random { Rng }
import ./amendment { Order }
import ./job { Passage }
import ./matcher
import ./random_jobs { random_assignment, random_cells, random_job, version_of }
import ./ranking { random_texts }
import ./samples { numbers, origins, restyled, revision, terms }

test "passages with no words are stepped over, and paired by the groups around them" {
  expect origins(revision("a||b", "a b")) == "1+3"
  expect origins(revision("a b||c d||e f", "a||b||c||d||e||f")) == "1 2 1 new 3 4 3 new 5 new 5"
}

test "a passage with no words doesn't say which copy is which" {
  expect origins(revision("x||x", "|x|x")) == "2* 1 3"
}

test "a passage with no words doesn't say which copy of a clause is kept" {
  (old_version, finished) = each(("H1|A|||Z1|H2|A|Z2", 5), ("H1|A|Z1|H2||A|Z2", 3))
  job = revision(old_version, "H1||A|Z1", numbers(1, finished))
  expect origins(job).split(' ').get(2) == "2"
  expect amendment.amend(job).orders[0].fee.credited_words == 62
  expect terms(job) == "24.80 to 12.40, due 2027-01-15"
}

fn with_blanks(edit rng: Rng, version: [Passage]) -> List<Passage> {
  var passages = copy version
  for n in 0..rng.below(6) {
    blank = Passage { number: "blank{n}", text: restyled(edit rng, " ") }
    passages.insert(rng.below(passages.size + 1), blank)
  }

  passages
}

fn worded_matches(order: Order) -> List<(List<Text>, List<Text>)> {
  worded = order.passages.filter(change => change.bands.size + (change.was?.words else 0) > 0)
  worded.map(change => (change.old_numbers(), change.new_numbers()))
}

test "passages with no words change no match, fee or deadline, wherever they stand" (seed: u64) {
  var job = random_job(seed), rng = random.new(seed)
  job.old_version = version_of(random_cells(edit rng))
  job.new_version = version_of(random_cells(edit rng))
  job.assignments = List.filled_by(4, at => random_assignment(edit rng, at, job.old_version))
  without = amendment.amend(job).orders

  job.old_version = with_blanks(edit rng, job.old_version)
  job.new_version = with_blanks(edit rng, job.new_version)
  for at, order in amendment.amend(job).orders {
    expect order.fee == without[at].fee and order.extension == without[at].extension
    expect worded_matches(order) == worded_matches(without[at])
  }
}

// The runs of each pair or group that has words, by their positions among the passages with words.
fn worded_runs(
  old_texts: [List<Word>],
  new_texts: [List<Word>],
  threshold: Int,
) -> List<(List<Int>, List<Int>)> {
  aligned = matcher.align(old_texts, new_texts, threshold)
  var found = List<(List<Int>, List<Int>)>()
  for j, entry in aligned.new_entries {
    if entry.words > 0 and entry.link is some(link) {
      old_run = among_worded(aligned.old_runs.members[link.partner], old_texts)
      found.push((old_run, among_worded(aligned.new_runs.members[j], new_texts)))
    }
  }

  found
}

fn among_worded(run: [Size], texts: [List<Word>]) -> List<Int> {
  run.map(at => texts[..at].count(text => text.size > 0))
}

test "the searches find the same runs when blanks stand among them" (seed: u64) {
  var rng = random.new(seed)
  for _ in 0..20 {
    (max_words, different_words) = (rng.between(2, 12), rng.between(2, 6))
    var old_texts = random_texts(edit rng, max_words, different_words)
    var new_texts = random_texts(edit rng, max_words, different_words)
    threshold = rng.between(1, 80)
    without = worded_runs(old_texts, new_texts, threshold)

    for _ in 0..rng.below(6) { old_texts.insert(rng.below(old_texts.size + 1), []) }
    for _ in 0..rng.below(6) { new_texts.insert(rng.below(new_texts.size + 1), []) }
    expect worded_runs(old_texts, new_texts, threshold) == without
  }
}
