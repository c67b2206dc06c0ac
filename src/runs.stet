// A run is one or more consecutive passages of a version. It steps over passages with no words.
part proofs/runs

import ./words { Word }

// The passages from `start` up to, but not including, `end`.
pub data Span { start: Size, end: Size }

pub fn Span.of(at: Size) -> Span { Span { start: at, end: at + 1 } }

pub fn Span.size(self) -> Int { @end - @start }

pub fn Span.has(self, at: Int) -> Bool { @start <= at < @end }

// The positions rise, each passage has words, and no passage with words is skipped.
pub spec fn is_run<T: Exact>(run: [Size], texts: [List<T>]) -> Bool {
  run.size > 0
    and rises(run)
    and (every at in run { at < texts.size and texts[at].size > 0 })
    and every at, text in texts {
      if run[0] <= at <= run[run.size - 1] and text.size > 0 { run.has(at) }
    }
}

pub spec fn rises(run: [Size]) -> Bool {
  every b in 0..run.size {
    every a in 0..b { run[a] < run[b] }
  }
}

// No passage is blank, so every span is a run. src/blanks.stet sees to that for the searches.
pub spec fn have_words(texts: [List<Word>]) -> Bool { texts.all(text => text.size > 0) }

pub fn Span.positions(self) -> List<Size> {
  require @start <= @end
  claim result.size == @end - @start and rises(result)
  claim every at: Size { result.has(at) == @has(at) }
  claim every texts: List<List<Word>> {
    if @end <= texts.size { text_of(result, texts) == all_words(texts[@start..@end]) }
  }

  var positions = List<Size>()
  for at in @start..@end { positions.push(at) }
  positions
}

// Returns the words of its passages, as if they were one.
pub fn Span.words(self, texts: [List<Word>]) -> List<Word> {
  require @start <= @end <= texts.size
  claim result == all_words(texts[@start..@end])

  var joined = List<Word>()
  for text in texts[@start..@end] { joined.extend(text) }
  joined
}

// The words of these passages, as if they were one.
pub spec fn text_of<T: Exact>(run: [Size], texts: [List<T>]) -> List<T> {
  run.flat_map(at => if at < texts.size { texts[at] } else { [] })
}

pub spec fn all_words<T: Exact>(texts: [List<T>]) -> List<T> { texts.flat_map(text => text) }

pub fn join(run: [Size], texts: [List<Word>]) -> List<Word> {
  claim result == text_of(run, texts)

  var text = List<Word>()
  for at in run { text.extend(texts[at]) }
  text
}

// Divides a version into what is priced as one passage: a group's run, or a passage by itself. The
// first passage of each is its head, and stands for it. `members` is empty for any other passage.
pub type Runs { pub readonly heads: List<Size>, pub readonly members: List<List<Size>> }
  // Each passage is listed once, under its head.
  claim @heads.size == @members.size
  claim every at, head in @heads { head < @members.size and @members[head].has(at) }
  claim every head, run in @members {
    rises(run) and every at in run { at < @heads.size and @heads[at] == head and run[0] == head }
  }

// Each passage begins by itself.
pub fn Runs.new(count: Size) -> Runs {
  Runs { heads: List.filled_by(count, at => at), members: List.filled_by(count, at => [at]) }
}

pub fn Runs.is_head(self, at: Size) -> Bool { @heads[at] == at }

pub fn Runs.span(self, head: Size) -> Span {
  last = @members[head].last() else panic("a head is in its own run")
  Span { start: head, end: last + 1 }
}

pub fn Runs.unite(edit self, run: [Size]) {
  proved require run.size > 0, rises(run)
  proved require every at in run { at < @members.size and @members[at] == [at] }
  claim @heads.size == (old self).heads.size
  claim every at, head in (old self).heads {
    @heads[at] == if run.has(at) { run[0] } else { head }
  }

  claim every at, others in (old self).members { run.has(at) or @members[at] == others }
  claim @members[run[0]] == run

  for k, at in run {
    invariant every i, head in (old self).heads {
      @heads[i] == if run[..k].has(i) { run[0] } else { head }
    }

    @heads[at] = run[0]
    @members[at].clear()
  }

  @members[run[0]] = run
}

// Passages are only put together if they are a run.
pub spec fn Runs.divides<T: Exact>(self, texts: [List<T>]) -> Bool {
  @members.size == texts.size and every run in @members { run.size <= 1 or is_run(run, texts) }
}

// The version as it is priced, with all of a run's words at its head.
pub spec fn Runs.joined<T: Exact>(self, texts: [List<T>]) -> [List<T>] {
  @members.map(run => text_of(run, texts))
}

// Adds up an amount for each passage into one for each run.
pub spec fn Runs.totals(self, amounts: [Int]) -> [Int] {
  @members.map(run => total_of(run, amounts))
}

pub spec fn total_of(run: [Size], amounts: [Int]) -> Int { run.sum(at => amount_at(amounts, at)) }

spec fn amount_at(amounts: [Int], at: Int) -> Int { amounts.get(at) else 0 }
