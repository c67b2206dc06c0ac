// Lemmas that get from the exact list of changes to what a translator can tell from it.
part of changes

pub proof fn explaining_lists_each_once(
  changes: [Change],
  job: Job,
  aligned: Alignment,
  done: [Int],
  tariff: Tariff,
) {
  require explains(changes, job, aligned, done, tariff)
  require aligned.is_true_to(
    texts_of(job.old_version),
    texts_of(job.new_version),
    job.min_similarity,
  )
  require job.old_version.all_distinct(passage => passage.number)
  require job.new_version.all_distinct(passage => passage.number)
  claim lists_each_once(changes, job)

  heads = heads_before(aligned, aligned.new_entries.size)
  deleted = deleted_before(aligned, aligned.old_entries.size)
  positions_are_complete(aligned, aligned.new_entries.size)
  positions_are_complete(aligned, aligned.old_entries.size)
  old_heads = heads.map(j => partner_of(aligned, j)) + deleted
  new_heads = heads + deleted.map(_ => -1)
  old_heads_are_listed(aligned, job, heads, deleted)
  heads_list_each_once(
    changes.map(change => old_row(change)),
    old_heads,
    aligned.old_runs,
    job.old_version,
  )
  heads_list_each_once(
    changes.map(change => new_row(change)),
    new_heads,
    aligned.new_runs,
    job.new_version,
  )
}

// If the list shows no work done on what was deleted, then there was none.
pub proof fn deleted_work_is_shown(
  changes: [Change],
  job: Job,
  aligned: Alignment,
  done: [Int],
  tariff: Tariff,
) {
  require explains(changes, job, aligned, done, tariff)
  require aligned.is_true_to(
    texts_of(job.old_version),
    texts_of(job.new_version),
    job.min_similarity,
  )
  require changes.all(change => change.kind is not :deleted or change.was?.done_words == 0)
  claim every i, entry in aligned.old_entries {
    entry.link is not none or entry.words == 0 or done.get(i) == 0
  }

  positions_are_complete(aligned, aligned.old_entries.size)
}

spec fn partner_of(aligned: Alignment, j: Int) -> Int {
  if aligned.new_entries.get(j)?.link is some(link) { link.partner } else { -1 }
}

proof fn positions_are_complete(aligned: Alignment, count: Int) {
  require count >= 0

  spec heads = heads_before(aligned, count)
  spec deleted = deleted_before(aligned, count)

  claim heads.all_distinct(j => j) and deleted.all_distinct(i => i)
  claim every j: Int {
    heads.has(j) == (0 <= j < count and aligned.new_runs.heads.get(j) == j)
  }

  claim every i: Int {
    deleted.has(i) == (0 <= i < count and is_deleted(aligned, i))
  }
}

// Each head is there once. A row that has no passage in this version has -1.
spec fn has_each_head(row_heads: [Int], division: Runs) -> Bool {
  (every head in division.heads { row_heads.has(head) }) and every a, head in row_heads {
    every b, other in row_heads { head < 0 or head != other or a == b }
  }
}

proof fn old_heads_are_listed(aligned: Alignment, job: Job, heads: [Int], deleted: [Int]) {
  require aligned.is_true_to(
    texts_of(job.old_version),
    texts_of(job.new_version),
    job.min_similarity,
  )
  require heads.all_distinct(j => j), deleted.all_distinct(i => i)
  require every j: Int { heads.has(j) == (aligned.new_runs.heads.get(j) == j) }
  require every i: Int { deleted.has(i) == is_deleted(aligned, i) }

  spec partners = heads.map(j => partner_of(aligned, j))

  claim has_each_head(partners + deleted, aligned.old_runs)

  prove every i, entry in aligned.old_entries {
    if entry.link is some(link) {
      heads.has(link.partner) and partner_of(aligned, link.partner) == i and partners.has(i)
    }
  }
}

proof fn heads_list_each_once(
  rows: [List<Text>],
  row_heads: [Int],
  division: Runs,
  version: [Passage],
) {
  require version.all_distinct(passage => passage.number), version.size == division.heads.size
  require rows.size == row_heads.size, has_each_head(row_heads, division)
  require every k, head in row_heads {
    are_numbers_of(rows[k], version, division.members.get(head) else [])
  }

  claim are_listed_once(version, rows)
}
