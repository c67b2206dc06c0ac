import ./alignment { Link }
import ./runs { Runs }

const usual = Tariff { rate: 1, discounts: [Discount { min_similarity: 75, pay_percent: 40 }] }

fn amended(aligned: Alignment, done: Size) -> Money { amend_fee(aligned, [done], usual).amended }

fn without_groups(old_entries: [Entry], new_entries: [Entry]) -> Alignment {
  Alignment {
    old_entries,
    new_entries,
    old_runs: Runs.new(old_entries.size),
    new_runs: Runs.new(new_entries.size),
    old_lengths: old_entries.map(entry => entry.words),
  }
}

// One passage of 100 words, which now has `words`.
fn revised(words: Size, similarity: Percent, is_moved: Bool = false) -> Alignment {
  link = Link { partner: 0, similarity, is_moved }
  without_groups([Entry { words: 100, link }], [Entry { words, link }])
}

test "a deleted passage is paid as far as it was done, and the rest is credited" {
  deleted = without_groups([Entry { words: 100, link: none }], [])
  expect amended(deleted, 100) == 100
  expect amended(deleted, 30) == 30
  expect amended(deleted, 0) == 0
}

test "a moved passage changes nothing, however much was done" {
  expect amended(revised(100, 100, is_moved: true), each(0, 30, 100)) == 100
}

test "an edit to finished work is charged on top, in its band" {
  expect amended(revised(110, 80), 100) == 100 + 44
  expect amended(revised(110, 74), 100) == 100 + 110
}

test "an edit to a passage that wasn't started just replaces it" {
  expect amended(revised(110, 80), 0) == 110
}

test "an edit to half-done work is discounted for that half" {
  expect amend_fee(revised(111, 80), [50], usual) == Fee {
    agreed_words: 100,
    agreed: 100,
    credited_words: 50,
    credit: 50,
    charges: [
      Charge { band: :carried_over, words: 0, amount: 0 },
      Charge { band: :discounted(usual.discounts[0]), words: 55, amount: 22 },
      Charge { band: :full_rate, words: 56, amount: 56 },
    ],
    amended: 128,
  }
}

test "rounding the credit doesn't take a cent from finished work" {
  deleted = without_groups([Entry { words: 2, link: none }], [])
  fee = amend_fee(deleted, [1], Tariff { rate: 0.185, discounts: [] })
  expect fee.agreed == 0.37 and fee.credit == 0.18 and fee.amended == 0.19
}

test "a total that doesn't fit is refused, even if each line does" {
  dear = Tariff { rate: 900_000_000_000_000, discounts: [] }
  expect amend_fee(revised(100, 60), [100], dear) fails TooLarge {}
}

test "each edit goes on the line of the highest band that it reaches" {
  tariff = Tariff {
    rate: 1,
    discounts: [
      Discount { min_similarity: 85, pay_percent: 50 },
      Discount { min_similarity: 95, pay_percent: 50 },
      Discount { min_similarity: 75, pay_percent: 70 },
    ],
  }

  edits: [(Size, Percent); 6] = [(1, 74), (2, 75), (4, 84), (8, 85), (16, 94), (32, 95)]
  entries = List.filled_by(edits.size, partner => Entry {
    words: edits[partner].0,
    link: Link { partner, similarity: edits[partner].1, is_moved: false },
  })

  aligned = without_groups(entries, entries)
  fee = amend_fee(aligned, entries.map(entry => entry.words), tariff)
  expect fee.charges.map(charge => charge.words) == [0, 8 + 16, 32, 2 + 4, 1]
}
