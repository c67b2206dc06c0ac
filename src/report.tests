import ./samples { assignment, job_of }

test "an order with no changes is short" {
  expect text(amendment.amend(job_of("a b|c", "a b|c", [assignment("de")]))) == """
    Amended order PO-de: de, Ana
    Source revised on 2027-01-07. EUR 1.0000 a word
    Passages: 2 unchanged, 0 moved, 0 edited, 0 new, 0 deleted

                               Words   EUR
    Agreed fee                     3  3.00
    Credit for work not done       0  0.00
    New version, carried over      3  0.00
    Amended fee                       3.00

    Deadline: 2027-01-11, as agreed

    """
}

test "a passage that was moved and edited says both" {
  printed = text(amendment.amend(job_of("a b c d|x|y", "x|y|a b c e", [assignment("de")])))
  expect printed.contains("moved and edited, 75% alike")
}

test "a name can't forge a line" {
  var job = job_of("a", "b", [assignment("de")])
  job.assignments[0].translator = "Ana\nForged\u{1b}[2J"
  job.new_version[0].number = "1\nForged"
  printed = text(amendment.amend(job))
  expect not printed.contains("\nForged") and not printed.contains("\u{1b}")
}
