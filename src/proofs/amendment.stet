// Lemmas that get from the exact claims on an order to the rules that its translator relies on.
part of amendment

spec fn is_within_passages(job: Job, assignment: Assignment) -> Bool {
  every i, done in words_reported(job, assignment) {
    0 <= done <= texts_of(job.old_version)[i].size
  }
}

proof fn exact_fee_counts_words(fee: Fee, job: Job, aligned: Alignment, assignment: Assignment) {
  require is_true_to_job(aligned, job), is_priced(fee, job, aligned, assignment)
  require is_within_passages(job, assignment)
  claim credits_unneeded_work(fee, job, assignment)
  claim bands_every_word(fee, job)
  claim words_done(job, aligned, assignment).sum() == words_reported(job, assignment).sum()

  old_texts = texts_of(job.old_version)
  new_texts = texts_of(job.new_version)
  done = words_done(job, aligned, assignment)
  alignment.kept_words_agree(aligned, old_texts, new_texts, job.min_similarity)
  runs.totals_add_up(aligned.old_runs, words_reported(job, assignment))
  runs.joining_keeps_word_count(aligned.old_runs, old_texts)
  runs.joining_keeps_word_count(aligned.new_runs, new_texts)
  kept = aligned.old_entries.sum(entry => if entry.is_kept() { entry.words } else { 0 })
  prove fee.agreed_words == word_count(job.old_version)
  prove fee.charges.sum(charge => charge.words) == word_count(job.new_version)
  owed_is_kept_or_done(aligned.old_entries, done)
  prove kept <= fee.agreed_words - fee.credited_words <= kept + done.sum()
  prove words_paid(fee)
    == fee.agreed_words - fee.credited_words + word_count(job.new_version) - kept

  unneeded = aligned.old_runs.totals(words_unneeded(job, assignment))
  runs.totals_add_up(aligned.old_runs, words_unneeded(job, assignment))
  prove every i, entry in aligned.old_entries {
    unneeded[i] <= if entry.is_kept() { 0 } else { entry.words - done[i] }
  } by {
    run_is_credited(job, aligned, assignment, i)
  }

  rest_is_credited(aligned.old_entries, done, unneeded)
}

proof fn owed_is_kept_or_done(entries: [alignment.Entry], done: [Int]) {
  require done.size == entries.size, done.all(count => count >= 0)

  spec kept = entries.sum(entry => if entry.is_kept() { entry.words } else { 0 })

  claim kept <= pricing.words_owed(entries, done, done.size) <= kept + done.sum()
}

proof fn rest_is_credited(entries: [alignment.Entry], done: [Int], unneeded: [Int]) {
  require done.size == entries.size, unneeded.size == entries.size
  require every i, entry in entries {
    unneeded[i] <= if entry.is_kept() { 0 } else { entry.words - done[i] }
  }

  claim unneeded.sum()
    <= entries.sum(entry => entry.words) - pricing.words_owed(entries, done, done.size)
}

proof fn run_is_credited(job: Job, aligned: Alignment, assignment: Assignment, i: Int) {
  require is_true_to_job(aligned, job), is_within_passages(job, assignment)
  require 0 <= i < aligned.old_entries.size

  spec entry = aligned.old_entries[i]
  spec run = aligned.old_runs.members[i]
  spec reported = words_reported(job, assignment)
  spec unneeded = words_unneeded(job, assignment)

  claim total_of(run, unneeded)
    <= if entry.is_kept() { 0 } else { entry.words - total_of(run, reported) }

  if entry.is_kept() and entry.link is some(link) {
    link_is_alike(job, aligned, link.partner)
    prove are_alike(job, run, aligned.new_runs.members[link.partner], 100)
    prove every at in run { survives(job, at) }
  } else {
    runs.joining_adds_lengths(run, texts_of(job.old_version))
  }
}

proof fn link_is_alike(job: Job, aligned: Alignment, j: Int) {
  require is_true_to_job(aligned, job), 0 <= j < aligned.new_entries.size
  claim if aligned.new_entries[j].link is some(link) {
    are_alike(
      job,
      aligned.old_runs.members[link.partner],
      aligned.new_runs.members[j],
      link.similarity,
    )
  }
}

proof fn exact_fee_needs_reuse(fee: Fee, job: Job, aligned: Alignment, assignment: Assignment) {
  require is_true_to_job(aligned, job), is_priced(fee, job, aligned, assignment)
  claim discounts_only_reuse(fee, job, assignment)

  done = words_done(job, aligned, assignment)
  tariff = assignment.tariff()
  prove every at, discount in tariff.discounts {
    if not has_reuse(job, assignment, discount.min_similarity) {
      pricing.words_due(aligned, done, tariff, at) == 0
    }
  } by {
    prove every j, entry in aligned.new_entries {
      pricing.discounted_words(entry, aligned.old_entries, done, tariff, at) == 0
    } by {
      link_is_alike(job, aligned, j)
    }
  }
}

proof fn exact_order_spares_cuts(
  order: Order,
  job: Job,
  aligned: Alignment,
  assignment: Assignment,
) {
  require is_true_to_job(aligned, job), is_priced(order.fee, job, aligned, assignment)
  require is_explained(order.passages, job, aligned, assignment)
  claim charges_nothing_for_cuts(order)

  if only_cuts_unstarted_text(order) {
    done = words_done(job, aligned, assignment)
    changes.deleted_work_is_shown(order.passages, job, aligned, done, assignment.tariff())
    empty_lines_are_free(order.fee, aligned, done, assignment.tariff())
  }
}

proof fn empty_lines_are_free(fee: Fee, aligned: Alignment, done: [Int], terms: Tariff) {
  require fee.is_exact(aligned, done, terms)
  require fee.charges.all(charge => charge.band is :carried_over or charge.words == 0)
  claim aligned.new_entries.all(entry => entry.is_kept() or entry.words == 0)
  claim fee.charged_cents() == 0 and fee.credit >= 0
}

proof fn timed_words_fit(
  extension: Extension,
  fee: Fee,
  job: Job,
  calendar: Calendar,
  assignment: Assignment,
) {
  require is_timed(extension, fee, job, calendar, assignment)
  claim fits_charged_words(extension, fee, job, calendar, assignment)

  deadlines.extending_adds_to_days_left(
    calendar, job.revised_on, assignment.deadline, extension.amended_deadline,
    extension.working_days,
  )
}

proof fn relay_is_timed(
  extensions: [Extension],
  fees: [Fee],
  job: Job,
  calendar: Calendar,
  at: Size,
  from: Size,
) {
  require extensions.size == job.assignments.size, fees.size == job.assignments.size
  require at < job.assignments.size, job.is_source(job.assignments[at], from)
  require is_timed(extensions[at], fees[at], job, calendar, job.assignments[at])
  require is_timed(extensions[from], fees[from], job, calendar, job.assignments[from])
  require extensions[at].waiting_days == extensions[from].working_days
  claim waits_for_source(extensions, job, calendar, at)

  deadlines.extending_leaves_own_days(
    calendar,
    job.revised_on,
    job.assignments[from].deadline,
    extensions[from].amended_deadline,
    extensions[from].working_days,
    job.assignments[at].deadline,
    extensions[at].amended_deadline,
    extensions[at].working_days,
  )
}

proof fn exact_fees_agree(
  fee: Fee,
  other: Fee,
  aligned: Alignment,
  done: [Int],
  terms: Tariff,
  other_terms: Tariff,
) {
  require other_terms == Tariff { ..terms, minimum_charge: other_terms.minimum_charge }
  require fee.is_exact(aligned, done, terms), other.is_exact(aligned, done, other_terms)
  claim differ_only_in_top_up(fee, other)
  claim if terms.minimum_charge == other_terms.minimum_charge { fee == other }

  prove every at in 0..terms.discounts.size {
    pricing.words_due(aligned, done, terms, at) == pricing.words_due(aligned, done, other_terms, at)
  }

  last = fee.charges.size - 1
  prove fee.charges[..last] == other.charges[..last]
  prove fee.charges == other.charges
}
