// The library's entry point: `amend` takes a job, and returns each language's amended order.
import time { Date }
import ./alignment { Alignment }
import ./deadlines { Calendar }
import ./job { Assignment, Job, Problem, Relay }
import ./pricing { Fee }
import ./relay
import ./tariff { Rate }
import ./words { Vocabulary }

// The orders are in the same sequence as the job's assignments.
pub data Amendment { revised_on: Date, currency: Text, orders: List<Order> }

pub data Order {
  language: Text,
  translator: Text,
  purchase_order: Text,
  rate: Rate,
  relay: Relay?,
  fee: Fee,
  extension: Extension,
}

// Of the working days, `waiting_days` are spent waiting for the relay language.
pub data Extension {
  agreed_deadline: Date,
  working_days: Size,
  waiting_days: Size,
  amended_deadline: Date,
}

pub fn amend(job: Job) -> Amendment fails Problem {
  job.check()
  aligned = align_versions(job)
  fees = job.assignments.map(assignment => fee_for(job, aligned, assignment))
  extensions = extend_deadlines(job, fees)

  var orders = List<Order>()
  for at, assignment in job.assignments {
    orders.push(Order {
      language: assignment.language,
      translator: assignment.translator,
      purchase_order: assignment.purchase_order,
      rate: assignment.rate,
      relay: assignment.relay,
      fee: fees[at],
      extension: extensions[at],
    })
  }

  Amendment { revised_on: job.revised_on, currency: job.currency, orders }
}

fn fee_for(job: Job, aligned: Alignment, assignment: Assignment) -> Fee fails Problem {
  done = progress(job, aligned, assignment)
  pricing.amend_fee(aligned, done, assignment.tariff()) catch _ {
    fail assignment.refusal(:amount_too_large)
  }
}

fn extend_deadlines(job: Job, fees: [Fee]) -> List<Extension> fails Problem {
  var own_days = List<Size>(), sources = List<Size?>()
  for at, assignment in job.assignments {
    length_percent = assignment.tariff().length_percent
    own_days.push(deadlines.extra_days(fees[at], length_percent, assignment.words_per_day))
    sources.push(job.source_of(assignment))
  }

  days = relay.total_days(own_days, sources) catch circle {
    fail job.assignments[circle.at].refusal(:circular_relay)
  }

  calendar = Calendar.new(job.holidays)
  var extensions = List<Extension>()
  for at, assignment in job.assignments {
    amended_deadline = calendar.extend(assignment.deadline, job.revised_on, days[at])
      else fail assignment.refusal(:deadline_too_late)
    extensions.push(Extension {
      agreed_deadline: assignment.deadline,
      working_days: days[at],
      waiting_days: days[at] - own_days[at],
      amended_deadline,
    })
  }

  extensions
}

fn align_versions(job: Job) -> Alignment {
  var vocabulary = Vocabulary.new()
  old_texts = job.old_version.map(passage => vocabulary.encode(passage.text))
  new_texts = job.new_version.map(passage => vocabulary.encode(passage.text))
  alignment.align(old_texts, new_texts, job.min_similarity)
}

// Returns the words done of each old passage.
fn progress(job: Job, aligned: Alignment, assignment: Assignment) -> List<Size> fails Problem {
  var done = List<Size>()
  for i, passage in job.old_version {
    done.push(assignment.words_done(passage.number, aligned.old_entries[i].words))
  }

  done
}
