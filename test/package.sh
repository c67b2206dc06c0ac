#!/bin/sh
# Adds the library to a new project, and calls it from there.
set -eu

library="$(cd "$(dirname "$0")/.." && pwd)"
caller="$(mktemp -d)"
trap 'rm -rf "$caller"' EXIT

cd "$caller"
stet new . tool empty
stet add "$library" service/amend
cat > src/main.stet <<'END'
import time { Date }
import service/amend { Assignment, Discount, Job, Passage }

fn main() {
  german = Assignment {
    language: "de",
    translator: "Jonas Weber",
    purchase_order: "PO-1041",
    rate: 0.25,
    words_per_day: 2000,
    deadline: Date { year: 2027, month: 1, day: 8 },
    discounts: [Discount { min_similarity: 75, pay_percent: 50 }],
    finished: Set.of(["1"]),
  }

  amended = amend.orders(Job {
    old_version: [Passage { number: "1", text: "Landings fell in 2025." }],
    new_version: [Passage { number: "1", text: "Landings rose in 2025." }],
    revised_on: Date { year: 2027, month: 1, day: 7 },
    assignments: [german],
  })

  Console.print("fee {amended.orders[0].fee.amended}")
  Console.print(amend.printed(amended))

  divided = amend.orders(Job {
    old_version: [Passage { number: "1", text: "Landings fell. Prices rose." }],
    new_version: [
      Passage { number: "1", text: "Landings fell." },
      Passage { number: "1a", text: "Prices rose." },
    ],
    revised_on: Date { year: 2027, month: 1, day: 7 },
    assignments: [german],
  })

  group = divided.orders[0].passages[0]
  if group.was?.numbers is some(before) and group.numbers is some(after) {
    Console.print("{before.join("+")} {group.kind.name} {after.join("+")}")
  }

  small = amend.orders(Job {
    old_version: [Passage { number: "1", text: "Landings fell in 2025." }],
    new_version: [Passage { number: "1", text: "Landings fell in 2026." }],
    revised_on: Date { year: 2027, month: 1, day: 7 },
    assignments: [Assignment { ..german, minimum_charge: 15 }],
  })

  if small.orders[0].fee.top_up is some(amount) { Console.print("top-up {amount}") }
}
END

stet run src/main.stet > orders.txt
grep -x 'fee 1.50' orders.txt
grep -x '1 split 1+1a' orders.txt
grep -x 'top-up 14.50' orders.txt
grep '^Deadline: 2027-01-11, was 2027-01-08' orders.txt
