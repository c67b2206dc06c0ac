// The library's entry point: `amend` takes a job, and returns each language's amended order.
import time { Date }
import ./alignment { Alignment }
import ./deadlines { Calendar }
import ./job { Assignment, Job, Problem }
import ./pricing { Fee }
import ./tariff { Rate }
import ./words { Vocabulary }

// The orders are in the same sequence as the job's assignments.
pub data Amendment { revised_on: Date, currency: Text, orders: List<Order> }

pub data Order {
  language: Text,
  translator: Text,
  purchase_order: Text,
  rate: Rate,
  fee: Fee,
  extension: Extension,
}

pub data Extension { agreed_deadline: Date, working_days: Size, amended_deadline: Date }

pub fn amend(job: Job) -> Amendment fails Problem {
  job.check()
  aligned = align_versions(job)
  calendar = Calendar.new(job.holidays)

  var orders = List<Order>()
  for assignment in job.assignments {
    done = progress(job, aligned, assignment)
    fee = pricing.amend_fee(aligned, done, assignment.tariff()) catch _ {
      fail assignment.refusal(:amount_too_large)
    }

    days = deadlines.extra_days(fee, assignment.words_per_day)
    amended_deadline = calendar.extend(assignment.deadline, job.revised_on, days)
      else fail assignment.refusal(:deadline_too_late)
    orders.push(Order {
      language: assignment.language,
      translator: assignment.translator,
      purchase_order: assignment.purchase_order,
      rate: assignment.rate,
      fee,
      extension: Extension {
        agreed_deadline: assignment.deadline,
        working_days: days,
        amended_deadline,
      },
    })
  }

  Amendment { revised_on: job.revised_on, currency: job.currency, orders }
}

fn align_versions(job: Job) -> Alignment {
  var vocabulary = Vocabulary.new()
  old_texts = job.old_version.map(passage => vocabulary.encode(passage.text))
  new_texts = job.new_version.map(passage => vocabulary.encode(passage.text))
  alignment.align(old_texts, new_texts, job.min_similarity)
}

// Returns the words done of each old passage.
fn progress(job: Job, aligned: Alignment, assignment: Assignment) -> List<Size> fails Problem {
  var done = List<Size>()
  for i, passage in job.old_version {
    done.push(assignment.words_done(passage.number, aligned.old_entries[i].words))
  }

  done
}
