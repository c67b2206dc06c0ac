// Explains an order passage by passage, so that a translator can check it.
import ./alignment { Alignment, Entry }
import ./distance { Percent }
import ./job { Job }
import ./pricing { Band, discounted_words }
import ./tariff { Tariff }

// A passage that was both edited and moved is `edited`, and its `is_moved` is true.
pub type Kind = unchanged | moved | edited | new | deleted

// What a passage's change means in one language. A new passage has no `was`, and a deleted one has
// no `number`.
pub data Change {
  kind: Kind,
  number: Text? = none,
  was: OldPassage? = none,
  similarity: Percent? = none,
  is_moved: Bool = false,
  bands: List<BandWords> = [],
}

pub data OldPassage { number: Text, words: Size, done_words: Size, credited_words: Size }
pub data BandWords { band: Band, words: Size }

// The list has each passage of the new version in order, and then each deleted one.
pub spec fn explains(
  changes: [Change],
  job: Job,
  aligned: Alignment,
  done: [Int],
  tariff: Tariff,
) -> Bool {
  count = aligned.new_entries.size
  deleted = deleted_before(aligned, aligned.old_entries.size)
  changes.size == count + deleted.size
    and (every j in 0..count { changes[j].explains_new(job, aligned, done, tariff, j) })
    and (every k, i in deleted { changes[count + k].explains_deleted(job, aligned, done, i) })
}

// The positions of the deleted passages, among the first `count` old ones.
spec fn deleted_before(aligned: Alignment, count: Int) -> [Int] {
  require count >= 0

  range_list(0, count).filter(i => aligned.old_entries.get(i)?.link is none)
}

spec fn Change.explains_new(
  self,
  job: Job,
  aligned: Alignment,
  done: [Int],
  tariff: Tariff,
  j: Int,
) -> Bool {
  entry = aligned.new_entries.get(j) else return false
  @number == job.new_version.get(j)?.number
    and are_bands_of(@bands, entry, aligned.old_entries, done, tariff)
    and if entry.link is some(link) {
      (@was is some(was) and was.describes(job, aligned, done, link.partner))
        and @similarity == link.similarity
        and @is_moved == link.is_moved
        and (@kind is :edited) == (link.similarity < 100)
        and (@kind is :moved) == (link.similarity == 100 and link.is_moved)
        and @kind is not :new | :deleted
    } else {
      @kind is :new and @was is none and @similarity is none and not @is_moved
    }
}

spec fn Change.explains_deleted(self, job: Job, aligned: Alignment, done: [Int], i: Int) -> Bool {
  @was is some(was)
    and was.describes(job, aligned, done, i)
    and self == Change { kind: :deleted, was }
}

spec fn OldPassage.describes(self, job: Job, aligned: Alignment, done: [Int], i: Int) -> Bool {
  entry = aligned.old_entries.get(i) else return false
  job.old_version.get(i)?.number == @number
    and @words == entry.words
    and done.get(i) == @done_words
    and @credited_words == if entry.is_kept() { 0 } else { @words - @done_words }
}

// The bands hold each of the passage's words once, with the same discount as on the fee's lines.
spec fn are_bands_of(
  bands: [BandWords],
  entry: Entry,
  old_entries: [Entry],
  done: [Int],
  tariff: Tariff,
) -> Bool {
  bands.sum(share => share.words) == entry.words
    and bands.all_distinct(share => share.band)
    and bands.all(share => (share.band is :carried_over) == entry.is_kept())
    and (every share in bands {
      if share.band is :discounted(discount) {
        any at, offered in tariff.discounts {
          offered == discount
            and share.words == discounted_words(entry, old_entries, done, tariff, at)
        }
      }
    })
    and every at, discount in tariff.discounts {
      discounted_words(entry, old_entries, done, tariff, at) == 0
        or bands.any(share => share.band == :discounted(discount))
    }
}

// Lists the passages of the new version in order, and then the deleted ones.
pub fn list(job: Job, aligned: Alignment, done: [Size], tariff: Tariff) -> List<Change> {
  claim explains(result, job, aligned, done, tariff)

  var changes = List<Change>()
  for j, entry in aligned.new_entries {
    invariant changes.size == j
    invariant every k in 0..j { changes[k].explains_new(job, aligned, done, tariff, k) }

    changes.push(Change {
      kind: kind_of(entry),
      number: job.new_version[j].number,
      was: entry.link.map(link => old_passage(job, aligned, done, link.partner)),
      similarity: entry.link?.similarity,
      is_moved: entry.link?.is_moved else false,
      bands: bands_of(entry, aligned.old_entries, done, tariff),
    })
  }

  spec count = changes.size
  for i, entry in aligned.old_entries {
    invariant changes.size == count + deleted_before(aligned, i).size

    // The deleted passages so far follow the new ones, in order.
    invariant every k, at in deleted_before(aligned, i) {
      changes[count + k].explains_deleted(job, aligned, done, at)
    }

    if entry.link is none {
      changes.push(Change { kind: :deleted, was: old_passage(job, aligned, done, i) })
    }
  }

  changes
}

fn kind_of(new_entry: Entry) -> Kind {
  link = new_entry.link else return :new
  if not new_entry.is_kept() { :edited } else if link.is_moved { :moved } else { :unchanged }
}

fn old_passage(job: Job, aligned: Alignment, done: [Size], i: Size) -> OldPassage {
  entry = aligned.old_entries[i]
  OldPassage {
    number: job.old_version[i].number,
    words: entry.words,
    done_words: done[i],
    credited_words: pricing.credited_words(entry, done[i]),
  }
}

// Leaves out the bands that have no words.
fn bands_of(entry: Entry, old_entries: [Entry], done: [Size], tariff: Tariff) -> List<BandWords> {
  claim are_bands_of(result, entry, old_entries, done, tariff)

  split = pricing.split_words(entry, old_entries, done, tariff)
  var bands: List<BandWords> = [BandWords { band: :carried_over, words: split.carried_over }]
  if split.discounted is some(share) {
    bands.push(BandWords {
      band: :discounted(tariff.discounts[share.discount]),
      words: share.words,
    })
  }

  bands.push(BandWords { band: :full_rate, words: split.full_rate })
  bands.retain(each => each.words > 0)
  bands
}
