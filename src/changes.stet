// Explains an order passage by passage, so that a translator can check it.
part proofs/changes

import ./alignment { Alignment, Entry }
import ./distance { Percent }
import ./job { Job, Passage, texts_of }
import ./pricing { Band, discounted_words }
import ./runs { Runs }
import ./tariff { Tariff }

// A passage that was both edited and moved is `edited`, and its `is_moved` is true. The last three
// are groups, which keep their kind whether or not they were edited or moved.
pub type Kind = unchanged | moved | edited | new | deleted | split | merged | regrouped

pub fn Kind.is_group(self) -> Bool { self is :split | :merged | :regrouped }

// What the change to a passage or a group means in one language. A new passage has no `was`, and a
// deleted one has no `number`. A group and its `was` both have `numbers` in place of `number`.
pub data Change {
  kind: Kind,
  number: Text? = none,
  numbers: List<Text>? = none,
  was: OldPassage? = none,
  similarity: Percent? = none,
  is_moved: Bool = false,
  bands: List<BandWords> = [],
}

// For a group, these are the totals of its old passages.
pub data OldPassage {
  number: Text? = none,
  numbers: List<Text>? = none,
  words: Size,
  done_words: Size,
  credited_words: Size,
}

pub data BandWords { band: Band, words: Size }

// Returns the numbers of its passages in the old version, whether it has none, one or several.
pub fn Change.old_numbers(self) -> List<Text> {
  was = @was else return []
  if was.number is some(number) { [number] } else { was.numbers else [] }
}

// Returns the same for the new version.
pub fn Change.new_numbers(self) -> List<Text> {
  if @number is some(number) { [number] } else { @numbers else [] }
}

// Rule 9 of NOTES.md: each passage of either version is accounted for exactly once.
pub spec fn lists_each_once(changes: [Change], job: Job) -> Bool {
  are_listed_once(job.old_version, changes.map(change => old_row(change)))
    and are_listed_once(job.new_version, changes.map(change => new_row(change)))
}

spec fn are_listed_once(version: [Passage], rows: [List<Text>]) -> Bool {
  (every passage in version {
    any row in rows { row.has(passage.number) }
  })
    and (every row in rows { row.all_distinct(number => number) })
    and every passage in version {
      every a, row in rows {
        every b, other in rows {
          if row.has(passage.number) and other.has(passage.number) { a == b }
        }
      }
    }
}

spec fn old_row(change: Change) -> List<Text> {
  if change.was is some(was) { row_of(was.number, was.numbers) } else { [] }
}

spec fn new_row(change: Change) -> List<Text> { row_of(change.number, change.numbers) }

spec fn row_of(number: Text?, numbers: List<Text>?) -> List<Text> {
  listed = numbers else []
  if number is some(only) { listed + [only] } else { listed }
}

// The list has each passage or group of the new version in order, and then each deleted passage.
pub spec fn explains(
  changes: [Change],
  job: Job,
  aligned: Alignment,
  done: [Int],
  tariff: Tariff,
) -> Bool {
  heads = heads_before(aligned, aligned.new_entries.size)
  deleted = deleted_before(aligned, aligned.old_entries.size)
  changes.size == heads.size + deleted.size
    and (every k, j in heads { changes[k].explains_new(job, aligned, done, tariff, j) })
    and (every k, i in deleted {
      changes[heads.size + k].explains_deleted(job, aligned, done, i)
    })
}

// The positions of the heads, among the first `count` new passages.
spec fn heads_before(aligned: Alignment, count: Int) -> [Int] {
  require count >= 0

  range_list(0, count).filter(j => aligned.new_runs.heads.get(j) == j)
}

// The positions of the deleted passages, among the first `count` old ones.
spec fn deleted_before(aligned: Alignment, count: Int) -> [Int] {
  require count >= 0

  range_list(0, count).filter(i => is_deleted(aligned, i))
}

spec fn is_deleted(aligned: Alignment, i: Int) -> Bool {
  aligned.old_runs.heads.get(i) == i and aligned.old_entries.get(i)?.link is none
}

spec fn Change.explains_new(
  self,
  job: Job,
  aligned: Alignment,
  done: [Int],
  tariff: Tariff,
  j: Int,
) -> Bool {
  entry = aligned.new_entries.get(j) else return false
  run = aligned.new_runs.members.get(j) else return false
  is_label(@number, @numbers, @kind, job.new_version, run)
    and are_bands_of(@bands, entry, aligned.old_entries, done, tariff)
    and if entry.link is some(link) {
      old_run = aligned.old_runs.members.get(link.partner) else []
      is_pair = old_run.size == 1 and run.size == 1
      (@was is some(was) and was.describes(job, aligned, done, link.partner, @kind))
        and @similarity == link.similarity
        and @is_moved == link.is_moved
        and (@kind is :edited) == (is_pair and link.similarity < 100)
        and (@kind is :moved) == (is_pair and link.similarity == 100 and link.is_moved)
        and (@kind is :split) == (old_run.size == 1 and run.size != 1)
        and (@kind is :merged) == (old_run.size != 1 and run.size == 1)
        and (@kind is :regrouped) == (old_run.size != 1 and run.size != 1)
        and @kind is not :new | :deleted
    } else {
      @kind is :new and @was is none and @similarity is none and not @is_moved
    }
}

// A group has a list of its run's numbers, and anything else has its one passage's number.
spec fn is_label(
  number: Text?,
  numbers: List<Text>?,
  kind: Kind,
  version: [Passage],
  run: [Size],
) -> Bool {
  if kind is :split | :merged | :regrouped {
    number is none and numbers is some(listed) and are_numbers_of(listed, version, run)
  } else {
    numbers is none and number is some(only) and are_numbers_of([only], version, run)
  }
}

spec fn are_numbers_of(numbers: [Text], version: [Passage], run: [Size]) -> Bool {
  numbers.size == run.size and every k, at in run { version.get(at)?.number == numbers[k] }
}

spec fn Change.explains_deleted(self, job: Job, aligned: Alignment, done: [Int], i: Int) -> Bool {
  @was is some(was)
    and was.describes(job, aligned, done, i, :deleted)
    and self == Change { kind: :deleted, was }
}

spec fn OldPassage.describes(
  self,
  job: Job,
  aligned: Alignment,
  done: [Int],
  i: Int,
  kind: Kind,
) -> Bool {
  entry = aligned.old_entries.get(i) else return false
  run = aligned.old_runs.members.get(i) else return false
  is_label(@number, @numbers, kind, job.old_version, run)
    and @words == entry.words
    and done.get(i) == @done_words
    and @credited_words == if entry.is_kept() { 0 } else { @words - @done_words }
}

// The bands hold each of the passage's words once, with the same discount as on the fee's lines.
spec fn are_bands_of(
  bands: [BandWords],
  entry: Entry,
  old_entries: [Entry],
  done: [Int],
  tariff: Tariff,
) -> Bool {
  bands.sum(share => share.words) == entry.words
    and bands.all_distinct(share => share.band)
    and bands.all(share => (share.band is :carried_over) == entry.is_kept())
    and (every share in bands {
      if share.band is :discounted(discount) {
        any at, offered in tariff.discounts {
          offered == discount
            and share.words == discounted_words(entry, old_entries, done, tariff, at)
        }
      }
    })
    and every at, discount in tariff.discounts {
      discounted_words(entry, old_entries, done, tariff, at) == 0
        or bands.any(share => share.band == :discounted(discount))
    }
}

// Lists the passages and groups of the new version in order, and then the deleted passages.
pub fn list(job: Job, aligned: Alignment, done: [Size], tariff: Tariff) -> List<Change> {
  claim explains(result, job, aligned, done, tariff)

  var changes = List<Change>()
  for j in 0..aligned.new_entries.size {
    invariant changes.size == heads_before(aligned, j).size
    invariant every k, at in heads_before(aligned, j) {
      changes[k].explains_new(job, aligned, done, tariff, at)
    }

    if aligned.new_runs.is_head(j) { changes.push(change_at(job, aligned, done, tariff, j)) }
  }

  spec count = changes.size
  for i, entry in aligned.old_entries {
    invariant changes.size == count + deleted_before(aligned, i).size

    // The deleted passages so far follow the new ones, in order.
    invariant every k, at in deleted_before(aligned, i) {
      changes[count + k].explains_deleted(job, aligned, done, at)
    }

    if aligned.old_runs.is_head(i) and entry.link is none {
      changes.push(Change { kind: :deleted, was: old_passage(job, aligned, done, i, :deleted) })
    }
  }

  changes
}

fn change_at(job: Job, aligned: Alignment, done: [Size], tariff: Tariff, j: Size) -> Change {
  claim result.explains_new(job, aligned, done, tariff, j)

  entry = aligned.new_entries[j]
  kind = kind_of(aligned, j)
  (number, numbers) = label(kind, job.new_version, aligned.new_runs.members[j])
  Change {
    kind,
    number,
    numbers,
    was: entry.link.map(link => old_passage(job, aligned, done, link.partner, kind)),
    similarity: entry.link?.similarity,
    is_moved: entry.link?.is_moved else false,
    bands: bands_of(entry, aligned.old_entries, done, tariff),
  }
}

fn kind_of(aligned: Alignment, j: Size) -> Kind {
  entry = aligned.new_entries[j]
  link = entry.link else return :new
  match (aligned.old_runs.members[link.partner].size, aligned.new_runs.members[j].size) {
    (1, 1) if not entry.is_kept() => :edited
    (1, 1) => if link.is_moved { :moved } else { :unchanged }
    (1, _) => :split
    (_, 1) => :merged
    else => :regrouped
  }
}

// Returns a run's `number` and `numbers`.
fn label(kind: Kind, version: [Passage], run: [Size]) -> (Text?, List<Text>?) {
  require kind.is_group() or run.size == 1
  claim is_label(result.0, result.1, kind, version, run)

  if kind.is_group() { return (none, run.map(at => version[at].number)) }
  (version[run[0]].number, none)
}

fn old_passage(job: Job, aligned: Alignment, done: [Size], i: Size, kind: Kind) -> OldPassage {
  entry = aligned.old_entries[i]
  (number, numbers) = label(kind, job.old_version, aligned.old_runs.members[i])
  OldPassage {
    number,
    numbers,
    words: entry.words,
    done_words: done[i],
    credited_words: pricing.credited_words(entry, done[i]),
  }
}

// Leaves out the bands that have no words.
fn bands_of(entry: Entry, old_entries: [Entry], done: [Size], tariff: Tariff) -> List<BandWords> {
  claim are_bands_of(result, entry, old_entries, done, tariff)

  split = pricing.split_words(entry, old_entries, done, tariff)
  var bands: List<BandWords> = [BandWords { band: :carried_over, words: split.carried_over }]
  if split.discounted is some(share) {
    bands.push(BandWords {
      band: :discounted(tariff.discounts[share.discount]),
      words: share.words,
    })
  }

  bands.push(BandWords { band: :full_rate, words: split.full_rate })
  bands.retain(each => each.words > 0)
  bands
}
