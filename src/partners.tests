// Checks the pairs and groups of random jobs against their texts, compared the slow way.
import ./amendment
import ./changes { Change }
import ./job { Passage }
import ./random_jobs { joined, random_job, size_of }

// Compares the written words, with a whole table and none of the library's code.
fn plain_similarity(old_passage: Passage, new_passage: Passage) -> Int {
  a = old_passage.text.words().list()
  b = new_passage.text.words().list()
  var edits = List.filled_by(a.size + 1, i => List.filled_by(b.size + 1, j => i + j))
  for i, word in a {
    for j, other in b {
      replaced = edits[i][j] + Int(word != other)
      edits[i + 1][j + 1] = min(replaced, min(edits[i][j + 1], edits[i + 1][j]) + 1)
    }
  }

  longer = max(a.size, b.size)
  if longer == 0 { 100 } else { 100 - (edits[a.size][b.size] * 100).ceil_div(longer) }
}

// Of the matches that these passages are in, the highest similarity.
fn best_similarity(changes: [Change], old_numbers: [Text], new_numbers: [Text]) -> Int {
  matches = changes.filter(change => {
    change.old_numbers().any(number => old_numbers.has(number))
      or change.new_numbers().any(number => new_numbers.has(number))
  })

  matches.filter_map(change => change.similarity).max() else 0
}

test "no two passages are more like each other than like their partners" (seed: u64) {
  job = random_job(seed)
  changes = amendment.amend(job).orders[0].passages
  for a in changes {
    if a.kind is not :new | :deleted {
      was = joined(job.old_version, a.old_numbers())
      expect a.similarity == plain_similarity(was, joined(job.new_version, a.new_numbers()))
    }
  }

  for was in job.old_version {
    for now in job.new_version {
      score = plain_similarity(was, now)
      best = best_similarity(changes, [was.number], [now.number])
      expect score <= best or score < job.min_similarity
    }
  }
}

// The numbers of each run's passages.
fn all_runs(version: [Passage]) -> List<List<Text>> {
  numbers = version.filter(passage => size_of(passage) > 0).map(passage => passage.number)
  var found = List<List<Text>>()
  for end in 0..=numbers.size {
    for start in 0..end { found.push(numbers[start..end]) }
  }

  found
}

test "a group is made of runs, and no run is charged for while its copy is dropped" (seed: u64) {
  job = random_job(seed)
  changes = amendment.amend(job).orders[0].passages
  old_runs = all_runs(job.old_version)
  new_runs = all_runs(job.new_version)
  for change in changes.filter(one => one.kind.is_group()) {
    expect old_runs.has(change.old_numbers()) and new_runs.has(change.new_numbers())
  }

  dropped = old_runs.filter(run => best_similarity(changes, run, []) < 100)
  dropped_texts = dropped.map(run => joined(job.old_version, run).text)
  for run in new_runs {
    if best_similarity(changes, [], run) < 100 {
      expect not dropped_texts.has(joined(job.new_version, run).text)
    }
  }
}
