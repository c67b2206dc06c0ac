import json
import ./job { Job }
import ./random_jobs { random_job }
import ./samples { assignment, job_of }

test "an order with no changes is short" {
  expect text(amendment.amend(job_of("a b|c", "a b|c", [assignment("de")]))) == """
    Amended order PO-de: de, Ana
    Source revised on 2027-01-07. EUR 1.0000 a word
    Passages: 2 unchanged, 0 moved, 0 edited, 0 new, 0 deleted

                               Words   EUR
    Agreed fee                     3  3.00
    Credit for work not done       0  0.00
    New version, carried over      3  0.00
    Amended fee                       3.00

    Deadline: 2027-01-11, as agreed

    """
}

test "a top-up has a line above the amended fee, with no words" {
  var job = job_of("a b", "a b|c", [assignment("de")])
  job.assignments[0].minimum_charge = 15
  expect fee_table(amendment.amend(job).orders[0].fee, "EUR") == """
                                   Words    EUR
    Agreed fee                         2   2.00
    Credit for work not done           0   0.00
    New version, carried over          2   0.00
    New version, at the full rate      1   1.00
    Top-up to the minimum charge          14.00
    Amended fee                           17.00

    """
}

test "a passage that was moved and edited says both" {
  printed = text(amendment.amend(job_of("a b c d|x|y", "x|y|a b c e", [assignment("de")])))
  expect printed.contains("moved and edited, 75% alike")
}

test "a name can't forge a line" {
  var job = job_of("a", "b", [assignment("de")])
  job.assignments[0].translator = "Ana\nForged\u{1b}[2J"
  job.new_version[0].number = "1\nForged"
  job.old_version[0].number = "1\nForged"
  job.currency = "EUR\nForged\u{1b}[2J"
  printed = text(amendment.amend(job))
  expect not printed.contains("\nForged") and not printed.contains("\u{1b}")
}

// Reads the amount at the end of each line that starts with the label, in cents.
fn printed_cents(printed: Str, label: Str) -> List<Int> {
  printed.lines().filter(line => line.starts_with(label)).map(line => {
    line.words().last()?.replace(".", "").to_int() else panic("no amount in {line}")
  })
}

test "the printed lines add up to the order's fee, and give its deadline" (seed: u64) {
  amended = amendment.amend(random_job(seed))
  for order in amended.orders {
    printed = order_text(order, amended)
    labels = ["Agreed fee", "Credit for", "New version", "Top-up"]
    lines_total = labels.sum(label => printed_cents(printed, label).sum())
    expect lines_total == order.fee.amended.units
    expect printed_cents(printed, "Amended fee") == [order.fee.amended.units]
    expect printed.contains("Deadline: {order.extension.amended_deadline},")
  }
}

test "nothing is lost when orders are written as JSON" (seed: u64) {
  amended = amendment.amend(random_job(seed))
  expect json.decode_strict<Amendment>(json.encode(amended)) == amended
}

test "a wait of one day is explained" {
  expect deadline_line(Extension {
    agreed_deadline: samples.january(11),
    working_days: 1,
    waiting_days: 1,
    amended_deadline: samples.january(12),
  }) == "Deadline: 2027-01-12, was 2027-01-11 (1 working day more, 1 of them for the relay)"
}

test "amounts are labeled with the job's currency" {
  printed = text(amendment.amend(Job { ..job_of("a", "b", [assignment("de")]), currency: "CHF" }))
  expect printed.count("CHF") == 2 and not printed.contains("EUR")
}
