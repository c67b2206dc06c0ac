import ./amendment
import ./samples { numbers, origins, revision, terms }

test "passages with no words are stepped over, and paired by the groups around them" {
  expect origins(revision("a||b", "a b")) == "1+3"
  expect origins(revision("a b||c d||e f", "a||b||c||d||e||f")) == "1 2 1 new 3 4 3 new 5 new 5"
}

test "a passage with no words doesn't say which copy is which" {
  expect origins(revision("x||x", "|x|x")) == "2* 1 3"
}

test "a passage with no words doesn't say which copy of a clause is kept" {
  (old_version, finished) = each(("H1|A|||Z1|H2|A|Z2", 5), ("H1|A|Z1|H2||A|Z2", 3))
  job = revision(old_version, "H1||A|Z1", numbers(1, finished))
  expect origins(job).split(' ').get(2) == "2"
  expect amendment.amend(job).orders[0].fee.credited_words == 62
  expect terms(job) == "24.80 to 12.40, due 2027-01-15"
}
