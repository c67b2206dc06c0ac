// Lemmas that get from the exact claims on an order to the rules that its translator relies on.
part of amendment

proof fn exact_fee_counts_words(fee: Fee, job: Job, aligned: Alignment, assignment: Assignment) {
  require is_true_to_job(aligned, job), is_priced(fee, job, aligned, assignment)
  claim credits_unneeded_work(fee, job, assignment)
  claim bands_every_word(fee, job)

  old_texts = texts_of(job.old_version)
  new_texts = texts_of(job.new_version)
  done = words_reported(job, assignment)
  alignment.kept_words_agree(aligned, old_texts, new_texts, job.min_similarity)
  kept = aligned.old_entries.sum(entry => if entry.is_kept() { entry.words } else { 0 })
  prove fee.agreed_words == word_count(job.old_version)
  prove fee.charges.sum(charge => charge.words) == word_count(job.new_version)
  prove kept <= fee.agreed_words - fee.credited_words <= kept + done.sum()
  prove words_paid(fee)
    == fee.agreed_words - fee.credited_words + word_count(job.new_version) - kept
  prove every i, entry in aligned.old_entries { not entry.is_kept() or new_texts.has(old_texts[i]) }
}

proof fn exact_fee_needs_reuse(fee: Fee, job: Job, aligned: Alignment, assignment: Assignment) {
  require is_true_to_job(aligned, job), is_priced(fee, job, aligned, assignment)
  claim discounts_only_reuse(fee, job, assignment)

  done = words_reported(job, assignment)
  tariff = assignment.tariff()
  prove every at, discount in tariff.discounts {
    if not has_reuse(job, assignment, discount.min_similarity) {
      pricing.words_due(aligned, done, tariff, at) == 0
    }
  }
}

proof fn relay_is_timed(
  extensions: [Extension],
  fees: [Fee],
  job: Job,
  calendar: Calendar,
  at: Size,
  from: Size,
) {
  require extensions.size == job.assignments.size, fees.size == job.assignments.size
  require at < job.assignments.size, job.is_source(job.assignments[at], from)
  require is_timed(extensions[at], fees[at], job, calendar, job.assignments[at])
  require is_timed(extensions[from], fees[from], job, calendar, job.assignments[from])
  require extensions[at].waiting_days == extensions[from].working_days
  claim waits_for_source(extensions, job, calendar, at)

  deadlines.extending_leaves_own_days(
    calendar,
    job.revised_on,
    job.assignments[from].deadline,
    extensions[from].amended_deadline,
    extensions[from].working_days,
    job.assignments[at].deadline,
    extensions[at].amended_deadline,
    extensions[at].working_days,
  )
}
