// The terms that the claims on `amend` are written in. None of this is built into the program.
part of amendment

// The words of each old passage that the translator says are done.
spec fn words_reported(job: Job, assignment: Assignment) -> [Int] {
  job.old_version.map(passage => {
    if assignment.finished.has(passage.number) {
      words_of(passage.text).size
    } else {
      assignment.started.get(passage.number) else 0
    }
  })
}

// A run's words done are the sum of its passages'.
spec fn words_done(job: Job, aligned: Alignment, assignment: Assignment) -> [Int] {
  aligned.old_runs.totals(words_reported(job, assignment))
}

spec fn is_true_to_job(aligned: Alignment, job: Job) -> Bool {
  aligned.is_true_to(texts_of(job.old_version), texts_of(job.new_version), job.min_similarity)
}

spec fn Order.is_for(self, assignment: Assignment) -> Bool {
  @language == assignment.language
    and @translator == assignment.translator
    and @purchase_order == assignment.purchase_order
    and @rate == assignment.rate
    and @relay == assignment.relay
}

// Every line of the fee is right for this alignment, and this translator's progress and terms.
spec fn is_priced(fee: Fee, job: Job, aligned: Alignment, assignment: Assignment) -> Bool {
  fee.is_exact(aligned, words_done(job, aligned, assignment), assignment.tariff())
}

spec fn is_explained(
  passages: [Change],
  job: Job,
  aligned: Alignment,
  assignment: Assignment,
) -> Bool {
  done = words_done(job, aligned, assignment)
  changes.explains(passages, job, aligned, done, assignment.tariff())
}

// The days are the language's own plus those that it waits, and the deadline moves by just those.
spec fn is_timed(
  extension: Extension,
  fee: Fee,
  job: Job,
  calendar: Calendar,
  assignment: Assignment,
) -> Bool {
  extension.agreed_deadline == assignment.deadline
    and deadlines.are_days_needed(
      extension.working_days - extension.waiting_days,
      fee,
      assignment.tariff().length_percent,
      assignment.words_per_day,
      calendar.days_left(assignment.deadline, job.revised_on),
    )
    and calendar.is_extension(
      extension.amended_deadline, assignment.deadline, job.revised_on, extension.working_days,
    )
}

// A relay language waits for all the days of the one that it names, and no other language waits.
spec fn waits_for_source(extensions: [Extension], job: Job, calendar: Calendar, at: Int) -> Bool {
  require 0 <= at < job.assignments.size, extensions.size == job.assignments.size

  relay = job.assignments[at].relay else return extensions[at].waiting_days == 0
  any from, source in job.assignments {
    source.language == relay.language
      and extensions[at].waiting_days == extensions[from].working_days
      and leaves_own_days(extensions[from], extensions[at], calendar)
  }
}

spec fn are_timed(extensions: [Extension], fees: [Fee], job: Job, calendar: Calendar) -> Bool {
  extensions.size == job.assignments.size
    and fees.size == job.assignments.size
    and every at, assignment in job.assignments {
      is_timed(extensions[at], fees[at], job, calendar, assignment)
        and waits_for_source(extensions, job, calendar, at)
        and gives_time(assignment, extensions[at])
        and fits_charged_words(extensions[at], fees[at], job, calendar, assignment)
    }
}

spec fn are_right(orders: [Order], job: Job, aligned: Alignment, calendar: Calendar) -> Bool {
  are_timed(orders.map(order => order.extension), orders.map(order => order.fee), job, calendar)
    and every at, assignment in job.assignments {
      orders[at].is_for(assignment)
        and is_priced(orders[at].fee, job, aligned, assignment)
        and is_fair(orders[at].fee, job, assignment)
        and is_explained(orders[at].passages, job, aligned, assignment)
    }
}

// The rest are NOTES.md's rules. They compare an order with the job alone, and don't mention the
// alignment, so that a mistake in the exact claims above can't hide here too.

// Rule 1: the fee covers all that the translator reported as done.
spec fn pays_for_work_done(fee: Fee, job: Job, assignment: Assignment) -> Bool {
  fee.amended.units >= assignment.tariff().cents(words_reported(job, assignment).sum(), 100)
}

// Rule 2: what wasn't done of a text that has gone is credited. And at whatever price, no more
// words are paid for than those done and those of the new version.
spec fn credits_unneeded_work(fee: Fee, job: Job, assignment: Assignment) -> Bool {
  fee.credited_words >= words_unneeded(job, assignment).sum()
    and words_paid(fee) <= words_reported(job, assignment).sum() + word_count(job.new_version)
}

spec fn words_unneeded(job: Job, assignment: Assignment) -> [Int] {
  old_texts = texts_of(job.old_version)
  done = words_reported(job, assignment)
  range_list(0, done.size).map(i => if survives(job, i) { 0 } else { old_texts[i].size - done[i] })
}

// The old passage, or a run that it's in, has the same words as a new passage or run.
spec fn survives(job: Job, i: Int) -> Bool {
  any old_run: List<Size> {
    any new_run: List<Size> {
      old_run.any(at => at == i) and are_alike(job, old_run, new_run, 100)
    }
  }
}

// Each is one passage or a run, and their words are at least this similar.
spec fn are_alike(job: Job, old_run: [Size], new_run: [Size], min_similarity: Int) -> Bool {
  old_texts = texts_of(job.old_version)
  new_texts = texts_of(job.new_version)
  is_passage_or_run(old_run, old_texts)
    and is_passage_or_run(new_run, new_texts)
    and percent_alike(text_of(old_run, old_texts), text_of(new_run, new_texts)) >= min_similarity
}

spec fn is_passage_or_run(run: [Size], texts: [List<Text>]) -> Bool {
  (run.size == 1 and run[0] < texts.size) or is_run(run, texts)
}

// Rule 3: the new version has the same passages, in any order and with any numbers.
spec fn only_moves(job: Job) -> Bool {
  is_permutation(texts_of(job.old_version), texts_of(job.new_version))
}

spec fn is_as_agreed(order: Order, assignment: Assignment) -> Bool {
  costs_nothing(order.fee)
    and order.extension.working_days == 0
    and order.extension.amended_deadline == assignment.deadline
}

spec fn costs_nothing(fee: Fee) -> Bool {
  fee.amended == fee.agreed
    and fee.credited_words == 0
    and fee.top_up is none
    and fee.charges.all(charge => charge.band is :carried_over or charge.words == 0)
}

// Rule 4: the bands add up to the new version, and none of its words goes unpaid by being both
// credited and carried over.
spec fn bands_every_word(fee: Fee, job: Job) -> Bool {
  fee.agreed_words == word_count(job.old_version)
    and fee.charges.sum(charge => charge.words) == word_count(job.new_version)
    and words_paid(fee) >= word_count(job.new_version)
}

// Rule 5: a discount's line is empty unless some new passage or run is as like translated text as
// that discount asks.
spec fn discounts_only_reuse(fee: Fee, job: Job, assignment: Assignment) -> Bool {
  every charge in fee.charges {
    if charge.band is :discounted(discount) and charge.words > 0 {
      assignment.discounts.has(discount) and has_reuse(job, assignment, discount.min_similarity)
    }
  }
}

spec fn has_reuse(job: Job, assignment: Assignment, min_similarity: Int) -> Bool {
  any old_run: List<Size> {
    any new_run: List<Size> {
      total_of(old_run, words_reported(job, assignment)) > 0
        and are_alike(job, old_run, new_run, min_similarity)
    }
  }
}

// Rule 6: a deadline never comes forward.
spec fn gives_time(assignment: Assignment, extension: Extension) -> Bool {
  extension.amended_deadline.day_number() >= assignment.deadline.day_number()
}

// Rule 6: a relay language is never due before its source, and still has its own extra days after
// the source's new deadline.
spec fn leaves_own_days(source: Extension, extension: Extension, calendar: Calendar) -> Bool {
  arrival = source.amended_deadline.day_number()
  due = extension.amended_deadline.day_number()
  arrival <= due
    and calendar.working_days(arrival, due) >= extension.working_days - extension.waiting_days
}

// Rule 7: the charged words fit in the working days from the revision to the amended deadline.
spec fn fits_charged_words(
  extension: Extension,
  fee: Fee,
  job: Job,
  calendar: Calendar,
  assignment: Assignment,
) -> Bool {
  days = calendar.working_days(job.revised_on.day_number(), extension.amended_deadline.day_number())
  days * assignment.words_per_day * 10_000
    >= deadlines.charged_work(fee) * assignment.tariff().length_percent
}

// Rule 8: the new version has the same words in the same order, however they are divided.
spec fn has_same_words(job: Job) -> Bool {
  all_words(texts_of(job.old_version)) == all_words(texts_of(job.new_version))
}

// Rule 10: a top-up never lowers the fee, and never takes the charges past the minimum.
spec fn tops_up_within_minimum(fee: Fee, assignment: Assignment) -> Bool {
  paid_for_revision = fee.amended.units - (fee.agreed.units - fee.credit.units)
  fee.charged_cents()
    <= paid_for_revision
    <= max(fee.charged_cents(), assignment.minimum_charge.units)
}

// Rule 11: if an order carries over every word of the new version, and shows no work done on what
// was deleted, its fee doesn't rise.
spec fn charges_nothing_for_cuts(order: Order) -> Bool {
  if only_cuts_unstarted_text(order) { order.fee.amended <= order.fee.agreed }
}

spec fn only_cuts_unstarted_text(order: Order) -> Bool {
  order.fee.charges.all(charge => charge.band is :carried_over or charge.words == 0)
    and order.passages.all(change => change.kind is not :deleted or change.was?.done_words == 0)
}

spec fn word_count(version: [Passage]) -> Int { texts_of(version).sum(text => text.size) }

// The words that are still under the agreed fee, and those that are charged for on top.
spec fn words_paid(fee: Fee) -> Int {
  fee.agreed_words
    - fee.credited_words
    + fee.charges.sum(charge => if charge.band is :carried_over { 0 } else { charge.words })
}

spec fn is_fair(fee: Fee, job: Job, assignment: Assignment) -> Bool {
  pays_for_work_done(fee, job, assignment)
    and credits_unneeded_work(fee, job, assignment)
    and bands_every_word(fee, job)
    and discounts_only_reuse(fee, job, assignment)
    and tops_up_within_minimum(fee, assignment)
}

// Rule 10: whatever the minimums are, each order has the same credit, lines and own extra days, and
// its fee depends on no minimum but its own.
pub proof fn minimum_changes_only_top_up(job: Job, other: Job, at: Size) {
  require differ_only_in_minimums(job, other), at < job.assignments.size
  require Calendar.new(job.holidays) returns _  // `amend` can't return unless this call does.
  claim if amend(job) returns first and amend(other) returns second {
    differ_only_in_top_up(first.orders[at].fee, second.orders[at].fee)
      and own_days_of(first.orders[at]) == own_days_of(second.orders[at])
      and if job.assignments[at].minimum_charge == other.assignments[at].minimum_charge {
        first.orders[at].fee == second.orders[at].fee
      }
  }

  if amend(job) returns first and amend(other) returns second {
    aligned = align_versions(job)
    assignment = job.assignments[at]
    prove identical(aligned, align_versions(other))
    exact_fees_agree(
      first.orders[at].fee,
      second.orders[at].fee,
      aligned,
      words_done(job, aligned, assignment),
      assignment.tariff(),
      other.assignments[at].tariff(),
    )
    deadlines.days_needed_are_unique(
      own_days_of(first.orders[at]),
      own_days_of(second.orders[at]),
      first.orders[at].fee,
      assignment.tariff().length_percent,
      assignment.words_per_day,
      Calendar.new(job.holidays).days_left(assignment.deadline, job.revised_on),
    )
  }
}

spec fn own_days_of(order: Order) -> Int {
  order.extension.working_days - order.extension.waiting_days
}

spec fn differ_only_in_minimums(job: Job, other: Job) -> Bool {
  identical(other, Job { ..job, assignments: other.assignments })
    and other.assignments.size == job.assignments.size
    and every at, changed in other.assignments {
      identical(changed, Assignment {
        ..job.assignments[at],
        minimum_charge: changed.minimum_charge,
      })
    }
}

spec fn differ_only_in_top_up(fee: Fee, other: Fee) -> Bool {
  other == Fee { ..fee, top_up: other.top_up, amended: other.amended }
}
