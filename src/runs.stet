// A run is one or more consecutive passages of a version. It steps over passages with no words.
import ./words { Word }

// The passages from `start` up to, but not including, `end`.
pub data Span { start: Size, end: Size }

pub fn Span.of(at: Size) -> Span { Span { start: at, end: at + 1 } }

// The positions rise, each passage has words, and no passage with words is skipped.
pub spec fn is_run<T: Exact>(run: [Size], texts: [List<T>]) -> Bool {
  run.size > 0
    and rises(run)
    and (every at in run { at < texts.size and texts[at].size > 0 })
    and every at, text in texts {
      if run[0] <= at <= run[run.size - 1] and text.size > 0 { run.has(at) }
    }
}

pub spec fn rises(run: [Size]) -> Bool {
  every b in 0..run.size {
    every a in 0..b { run[a] < run[b] }
  }
}

// Returns the positions of the passages that have words.
pub fn Span.run(self, texts: [List<Word>]) -> List<Size> {
  var run = List<Size>()
  for at in @start..@end {
    if not texts[at].is_empty() { run.push(at) }
  }

  run
}

// The words of these passages, as if they were one.
pub spec fn text_of<T: Exact>(run: [Size], texts: [List<T>]) -> List<T> {
  run.flat_map(at => if at < texts.size { texts[at] } else { [] })
}

pub fn join(run: [Size], texts: [List<Word>]) -> List<Word> {
  claim result == text_of(run, texts)

  var text = List<Word>()
  for at in run { text.extend(texts[at]) }
  text
}

// Divides a version into what is priced as one passage: a group's run, or a passage by itself. The
// first passage of each is its head, and stands for it. `members` is empty for any other passage.
pub type Runs { pub readonly heads: List<Size>, pub readonly members: List<List<Size>> }
  // Each passage is listed once, under its head.
  claim @heads.size == @members.size
  claim every at, head in @heads { head < @members.size and @members[head].has(at) }
  claim every head, run in @members {
    rises(run) and every at in run { at < @heads.size and @heads[at] == head and run[0] == head }
  }

// Each passage begins by itself.
pub fn Runs.new(count: Size) -> Runs {
  Runs { heads: List.filled_by(count, at => at), members: List.filled_by(count, at => [at]) }
}

pub fn Runs.is_head(self, at: Size) -> Bool { @heads[at] == at }

pub fn Runs.unite(edit self, run: [Size]) {
  proved require run.size > 0, rises(run)
  proved require every at in run { at < @members.size and @members[at] == [at] }

  for at in run {
    @heads[at] = run[0]
    @members[at].clear()
  }

  @members[run[0]] = run
}

// The version as it is priced, with all of a run's words at its head.
pub spec fn Runs.joined<T: Exact>(self, texts: [List<T>]) -> [List<T>] {
  @members.map(run => text_of(run, texts))
}

// Adds up an amount for each passage into one for each run.
pub spec fn Runs.totals(self, amounts: [Int]) -> [Int] {
  @members.map(run => run.sum(at => amounts.get(at) else 0))
}
