// Takes a job through matching, pricing and timing, to each language's amended order.
part rules, proofs/amendment

import json { Json }
import time { Date }
import ./alignment { Alignment }
import ./changes { Change }
import ./deadlines { Calendar }
import ./distance { percent_alike }
import ./job { Assignment, Job, Passage, Problem, Relay, texts_of }
import ./matcher
import ./pricing { Fee }
import ./relay
import ./runs { all_words, is_run, text_of, total_of }
import ./tariff { Rate, Tariff }
import ./words { Vocabulary, Word, spells_each, words_of }

// The orders are in the same sequence as the job's assignments.
pub data Amendment { revised_on: Date, currency: Text, orders: List<Order> }

pub Amendment is Json

pub data Order {
  language: Text,
  translator: Text,
  purchase_order: Text,
  rate: Rate,
  relay: Relay?,
  fee: Fee,
  extension: Extension,
  passages: List<Change>,
}

// Of the working days, `waiting_days` are spent waiting for the relay language.
pub data Extension {
  agreed_deadline: Date,
  working_days: Size,
  waiting_days: Size,
  amended_deadline: Date,
}

pub fn amend(job: Job) -> Amendment fails Problem {
  claim if succeeds { job.is_consistent() }

  // The alignment is true to the job's texts, and each order is exactly what follows from it.
  spec aligned = align_versions(job)

  claim if succeeds { is_true_to_job(aligned, job) }

  claim if succeeds {
    result.revised_on == job.revised_on
      and result.currency == job.currency
      and are_right(result.orders, job, aligned, Calendar.new(job.holidays))
  }

  // Moving and renumbering passages changes no fee and no deadline.
  claim if succeeds and only_moves(job) {
    every at, assignment in job.assignments { is_as_agreed(result.orders[at], assignment) }
  }

  // Nor does dividing the same words into other passages.
  claim if succeeds and has_same_words(job) {
    every at, assignment in job.assignments { is_as_agreed(result.orders[at], assignment) }
  }

  claim if succeeds {
    every order in result.orders { changes.lists_each_once(order.passages, job) }
  }

  claim if succeeds {
    every order in result.orders { charges_nothing_for_cuts(order) }
  }

  job.check()
  orders = amend_orders(job, align_versions(job))
  prove every at, assignment in job.assignments {
    changes.lists_each_once(orders[at].passages, job)
  } by {
    changes.explaining_lists_each_once(
      orders[at].passages,
      job,
      aligned,
      words_done(job, aligned, assignment),
      assignment.tariff(),
    )
  }

  prove every at in 0..orders.size { charges_nothing_for_cuts(orders[at]) } by {
    exact_order_spares_cuts(orders[at], job, aligned, job.assignments[at])
  }

  Amendment { revised_on: job.revised_on, currency: job.currency, orders }
}

fn align_versions(job: Job) -> Alignment {
  claim is_true_to_job(result, job)
  claim if only_moves(job) or has_same_words(job) { result.keeps_everything() }

  var vocabulary = Vocabulary.new()
  old_texts = encode_version(edit vocabulary, job.old_version)
  new_texts = encode_version(edit vocabulary, job.new_version)
  aligned = matcher.align(old_texts, new_texts, job.min_similarity)
  proof alignment.numbering_changes_nothing(
    aligned,
    vocabulary.spellings(),
    old_texts,
    new_texts,
    texts_of(job.old_version),
    texts_of(job.new_version),
    job.min_similarity,
  )
  proof alignment.numbering_keeps_sameness(
    vocabulary.spellings(),
    old_texts,
    new_texts,
    texts_of(job.old_version),
    texts_of(job.new_version),
  )
  aligned
}

fn encode_version(edit vocabulary: Vocabulary, version: [Passage]) -> List<List<Word>> {
  claim spells_each(vocabulary.spellings(), result, texts_of(version))
  claim (old vocabulary).spellings().is_prefix_of(vocabulary.spellings())

  var texts = List<List<Word>>()
  for passage in version { texts.push(vocabulary.encode(passage.text)) }
  texts
}

fn amend_orders(job: Job, aligned: Alignment) -> List<Order> fails Problem {
  proved require is_true_to_job(aligned, job)
  claim if succeeds { are_right(result, job, aligned, Calendar.new(job.holidays)) }
  claim if succeeds and aligned.keeps_everything() {
    every at, assignment in job.assignments { is_as_agreed(result[at], assignment) }
  }

  var fees = List<Fee>()
  for at, assignment in job.assignments {
    invariant fees.size == at
    invariant every k in 0..at {
      is_priced(fees[k], job, aligned, job.assignments[k])
        and is_fair(fees[k], job, job.assignments[k])
    }

    invariant if aligned.keeps_everything() { fees.all(fee => costs_nothing(fee)) }

    fees.push(fee_for(job, aligned, assignment))
  }

  extensions = extend_deadlines(job, fees)
  var orders = List<Order>()
  for at, assignment in job.assignments {
    invariant orders.size == at
    invariant every k in 0..at {
      orders[k].is_for(job.assignments[k])
        and orders[k].fee == fees[k]
        and orders[k].extension == extensions[k]
    }

    invariant every k in 0..at {
      is_explained(orders[k].passages, job, aligned, job.assignments[k])
    }

    orders.push(Order {
      language: assignment.language,
      translator: assignment.translator,
      purchase_order: assignment.purchase_order,
      rate: assignment.rate,
      relay: assignment.relay,
      fee: fees[at],
      extension: extensions[at],
      passages: changes.list(job, aligned, progress(job, aligned, assignment), assignment.tariff()),
    })
  }

  orders
}

fn fee_for(job: Job, aligned: Alignment, assignment: Assignment) -> Fee fails Problem {
  proved require is_true_to_job(aligned, job)
  claim if succeeds {
    is_priced(result, job, aligned, assignment) and is_fair(result, job, assignment)
  }

  claim if succeeds and aligned.keeps_everything() { costs_nothing(result) }

  done = progress(job, aligned, assignment)
  fee = pricing.amend_fee(aligned, done, assignment.tariff()) catch _ {
    fail assignment.refusal(:amount_too_large)
  }

  proof exact_fee_counts_words(fee, job, aligned, assignment)
  proof exact_fee_needs_reuse(fee, job, aligned, assignment)
  fee
}

// Returns the words done of each old passage, with all of a run's at its head.
fn progress(job: Job, aligned: Alignment, assignment: Assignment) -> List<Size> fails Problem {
  proved require is_true_to_job(aligned, job)
  claim if succeeds { result == words_done(job, aligned, assignment) }
  claim if succeeds { is_within_passages(job, assignment) }

  var done = List<Size>()
  for i, passage in job.old_version {
    done.push(assignment.words_done(passage.number, aligned.old_lengths[i]))
  }

  prove done == words_reported(job, assignment)
  aligned.old_runs.members.map(run => run.sum(i => done[i]))
}

fn extend_deadlines(job: Job, fees: [Fee]) -> List<Extension> fails Problem {
  proved require fees.size == job.assignments.size
  claim if succeeds { are_timed(result, fees, job, Calendar.new(job.holidays)) }
  claim if succeeds and fees.all(fee => costs_nothing(fee)) {
    result.all(extension => extension.working_days == 0)
  }

  calendar = Calendar.new(job.holidays)
  var own_days = List<Size>(), sources = List<Size?>()
  for at, assignment in job.assignments {
    invariant every k in 0..at {
      deadlines.are_days_needed(
        own_days[k],
        fees[k],
        job.assignments[k].tariff().length_percent,
        job.assignments[k].words_per_day,
        calendar.days_left(job.assignments[k].deadline, job.revised_on),
      )
    }

    invariant every k in 0..at { job.is_source(job.assignments[k], sources[k]) }
    invariant if fees.all(fee => costs_nothing(fee)) { own_days.all(days => days == 0) }

    own_days.push(
      calendar.extra_days(
        assignment.deadline,
        job.revised_on,
        fees[at],
        assignment.tariff().length_percent,
        assignment.words_per_day,
      )
    )
    sources.push(job.source_of(assignment))
  }

  days = relay.total_days(own_days, sources) catch circle {
    fail job.assignments[circle.at].refusal(:circular_relay)
  }

  var extensions = List<Extension>()
  for at, assignment in job.assignments {
    invariant extensions.size == at
    invariant every k in 0..at {
      is_timed(extensions[k], fees[k], job, calendar, job.assignments[k])
        and extensions[k].working_days == days[k]
        and extensions[k].waiting_days == days[k] - own_days[k]
    }

    amended_deadline = calendar.extend(assignment.deadline, job.revised_on, days[at])
      else fail assignment.refusal(:deadline_too_late)
    extensions.push(Extension {
      agreed_deadline: assignment.deadline,
      working_days: days[at],
      waiting_days: days[at] - own_days[at],
      amended_deadline,
    })
  }

  // The charged words fit in the days left plus the extra ones, and those all follow the revision.
  prove every at, assignment in job.assignments {
    fits_charged_words(extensions[at], fees[at], job, calendar, assignment)
  } by {
    timed_words_fit(extensions[at], fees[at], job, calendar, assignment)
  }

  prove every at in 0..job.assignments.size { waits_for_source(extensions, job, calendar, at) } by {
    if sources[at] is some(from) { relay_is_timed(extensions, fees, job, calendar, at, from) }
  }

  extensions
}
