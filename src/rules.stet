// The terms that the claims on `amend` are written in. None of this is built into the program.
part of amendment

// The words of each old passage that the translator says are done.
spec fn words_reported(job: Job, assignment: Assignment) -> [Int] {
  job.old_version.map(passage => {
    if assignment.finished.has(passage.number) {
      words_of(passage.text).size
    } else {
      assignment.started.get(passage.number) else 0
    }
  })
}

spec fn Order.is_for(self, assignment: Assignment) -> Bool {
  @language == assignment.language
    and @translator == assignment.translator
    and @purchase_order == assignment.purchase_order
    and @rate == assignment.rate
    and @relay == assignment.relay
}

// Every line of the fee is right for this alignment, and this translator's progress and terms.
spec fn is_priced(fee: Fee, job: Job, aligned: Alignment, assignment: Assignment) -> Bool {
  fee.is_exact(aligned, words_reported(job, assignment), assignment.tariff())
}

// Rule 1: the fee covers all that the translator reported as done.
spec fn pays_for_work_done(fee: Fee, job: Job, assignment: Assignment) -> Bool {
  fee.amended.units >= assignment.tariff().cents(words_reported(job, assignment).sum(), 100)
}

spec fn are_right(orders: [Order], job: Job, aligned: Alignment) -> Bool {
  orders.size == job.assignments.size and every at, assignment in job.assignments {
    orders[at].is_for(assignment)
      and is_priced(orders[at].fee, job, aligned, assignment)
      and pays_for_work_done(orders[at].fee, job, assignment)
      and gives_time(assignment, orders[at].extension)
  }
}

// The alignment has each old passage's number of words.
spec fn counts_old_words(aligned: Alignment, job: Job) -> Bool {
  aligned.old_entries.size == job.old_version.size and every i, passage in job.old_version {
    aligned.old_entries[i].words == words_of(passage.text).size
  }
}
