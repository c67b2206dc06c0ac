test "a similarity gets the highest band that it reaches, whatever their order" {
  tariff = Tariff {
    rate: 0.2,
    discounts: [
      Discount { min_similarity: 85, pay_percent: 50 },
      Discount { min_similarity: 95, pay_percent: 30 },
      Discount { min_similarity: 75, pay_percent: 70 },
    ],
  }

  expect tariff.find_discount(74) is none
  expect tariff.find_discount(each(75, 84)) == 2
  expect tariff.find_discount(each(85, 94)) == 0
  expect tariff.find_discount(each(95, 99)) == 1
}

test "a price is rounded once, with half a cent going up" {
  tariff = Tariff { rate: 0.185, discounts: [] }
  expect tariff.price(1) == 0.19
  expect tariff.price(1000) == 185
  expect tariff.price(7, 30) == 0.39
  expect tariff.price(7, 0) == 0
}

test "a longer relay text is paid for, without rounding its words" {
  expect Tariff { rate: 0.2, discounts: [], length_percent: 115 }.price(3) == 0.69
}

test "a price that doesn't fit is refused" {
  expect Tariff { rate: 900_000_000_000_000, discounts: [] }.price(1000) fails TooLarge {}
}
