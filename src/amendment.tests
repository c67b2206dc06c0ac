import ./samples { assignment, january, job_of }

// Passage 1 is edited, 2 is deleted, 3 stays, 4 stays and 5 moves. There are five new words too.
const first_draft = "a b c d|e f g|h|i|j k"
const second_draft = "j k|a b c x|h|i|v w x y z"

fn finished(language: Str, numbers: [Text]) -> Assignment {
  Assignment { ..assignment(language), finished: Set.of(numbers) }
}

test "one revision costs each language something different" {
  orders = amend(job_of(first_draft, second_draft, [
    finished("de", ["1", "2", "3", "4", "5"]),
    finished("fr", ["1"]),
    finished("it", []),
  ])).orders
  expect orders.map(order => order.purchase_order) == ["PO-de", "PO-fr", "PO-it"]
  expect orders.all(order => order.fee.agreed == 11)
  expect orders.map(order => order.fee.credit) == [0, 3, 7]
  expect orders.map(order => order.fee.amended) == [18, 15, 13]
  expect orders.map(order => order.extension.amended_deadline)
    == [january(13), january(12), january(12)]
}

test "moving, renumbering and respacing change neither fee nor deadline" {
  german = finished("de", ["1", "2"])
  [order] =
    amend(job_of(first_draft, "j  k|i|h|e f\ng|a b c d", [german])).orders else panic("one order")
  expect order.fee.amended == order.fee.agreed and order.fee.credit == 0
  expect order.extension.amended_deadline == german.deadline
}

test "withdrawing the whole text pays for what was done, and keeps the deadline" {
  var job = job_of(first_draft, "", [finished("de", ["2"])])
  job.new_version.clear()
  job.assignments[0].started["1"] = 1
  order = amend(job).orders[0]
  expect order.fee.amended == 4 and order.extension.amended_deadline == january(11)
}

test "the job's threshold and holidays are used" {
  var job = job_of("a b c d e", "a b x y z", [finished("de", ["1"])])
  job.assignments[0].discounts[0].min_similarity = 40
  job.min_similarity = 40
  job.holidays = [january(12)]
  order = amend(job).orders[0]
  expect order.fee.amended == 7.5 and order.extension.amended_deadline == january(13)
}

test "a job that can't be priced is refused, and names the language" {
  var job = job_of("a", "x ".repeat(200), [finished("de", ["2"])])
  expect amend(job) fails :in_language("de", :unknown_passage("2"))
  job.assignments = [Assignment { ..assignment("de"), rate: 900_000_000_000_000 }]
  expect amend(job) fails :in_language("de", :amount_too_large)
  job.assignments = [
    Assignment { ..assignment("de"), deadline: Date { year: 9999, month: 12, day: 1 } },
  ]
  expect amend(job) fails :in_language("de", :deadline_too_late)
}
