// Explains an order passage by passage, so that a translator can check it.
import ./alignment { Alignment }
import ./distance { Percent }
import ./job { Job }
import ./pricing { Band }
import ./tariff { Tariff }

// A passage that was both edited and moved is `edited`, and its `is_moved` is true.
pub type Kind = unchanged | moved | edited | new | deleted

// What a passage's change means in one language. A new passage has no `was`, and a deleted one has
// no `number`.
pub data Change {
  kind: Kind,
  number: Text? = none,
  was: OldPassage? = none,
  similarity: Percent? = none,
  is_moved: Bool = false,
  bands: List<BandWords> = [],
}

pub data OldPassage { number: Text, words: Size, done_words: Size, credited_words: Size }
pub data BandWords { band: Band, words: Size }

// Lists the passages of the new version in order, and then the deleted ones.
pub fn list(job: Job, aligned: Alignment, done: [Size], tariff: Tariff) -> List<Change> {
  var changes = List<Change>()
  for j, entry in aligned.new_entries {
    changes.push(Change {
      kind: kind_of(entry),
      number: job.new_version[j].number,
      was: entry.link.map(link => old_passage(job, aligned, done, link.partner)),
      similarity: entry.link?.similarity,
      is_moved: entry.link?.is_moved else false,
      bands: bands_of(pricing.split_words(entry, aligned.old_entries, done, tariff), tariff),
    })
  }

  for i, entry in aligned.old_entries {
    if entry.link is none {
      changes.push(Change { kind: :deleted, was: old_passage(job, aligned, done, i) })
    }
  }

  changes
}

fn kind_of(new_entry: alignment.Entry) -> Kind {
  link = new_entry.link else return :new
  if not new_entry.is_kept() { :edited } else if link.is_moved { :moved } else { :unchanged }
}

fn old_passage(job: Job, aligned: Alignment, done: [Size], i: Size) -> OldPassage {
  entry = aligned.old_entries[i]
  OldPassage {
    number: job.old_version[i].number,
    words: entry.words,
    done_words: done[i],
    credited_words: pricing.credited_words(entry, done[i]),
  }
}

// Leaves out the bands that have no words.
fn bands_of(split: pricing.Split, tariff: Tariff) -> List<BandWords> {
  var bands: List<BandWords> = [BandWords { band: :carried_over, words: split.carried_over }]
  if split.discounted is some(share) {
    bands.push(BandWords {
      band: :discounted(tariff.discounts[share.discount]),
      words: share.words,
    })
  }

  bands.push(BandWords { band: :full_rate, words: split.full_rate })
  bands.retain(each => each.words > 0)
  bands
}
