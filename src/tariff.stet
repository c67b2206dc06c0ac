// A translator's rate, discount bands and minimum charge, and what words cost under them.
import ./distance { Percent }

pub type Money = Decimal(2)
pub type Rate = Decimal(4) where it >= 0, "can't be negative"
pub type MinimumCharge = Money where it >= 0, "can't be negative"

// Text that is at least this similar to finished work earns this share of the rate.
pub data Discount { min_similarity: Percent, pay_percent: Percent }

// The words that a translator reads for each hundred of the original's.
pub type LengthPercent = Int where 1 <= it <= 1000

// The rate is for one word that the translator reads, and prices are asked for in words of the
// original. The discounts may be in any order.
pub data Tariff {
  rate: Rate,
  discounts: List<Discount>,
  length_percent: LengthPercent = 100,
  minimum_charge: MinimumCharge = 0,
}

// An amount doesn't fit in Money.
pub data TooLarge {}

// Of the discounts that this similarity reaches, the one at `at` has the highest minimum, and is
// the first that does.
pub spec fn Tariff.is_band_for(self, at: Int, similarity: Int) -> Bool {
  0 <= at < @discounts.size
    and @discounts[at].min_similarity <= similarity
    and every k, other in @discounts {
      other.min_similarity > similarity
        or other.min_similarity < @discounts[at].min_similarity
        or (other.min_similarity == @discounts[at].min_similarity and at <= k)
    }
}

// Returns the position of the discount with the highest minimum that this similarity reaches.
pub fn Tariff.find_discount(self, similarity: Percent) -> Size? {
  claim (result is none) == @discounts.all(discount => similarity < discount.min_similarity)
  claim if result is some(at) { @is_band_for(at, similarity) }

  var best: Size? = none
  for at, discount in @discounts {
    if discount.min_similarity > similarity { continue }
    if best is some(leader) and @discounts[leader].min_similarity >= discount.min_similarity {
      continue
    }

    best = at
  }

  best
}

// The exact price in cents, with half a cent rounded up.
pub spec fn Tariff.cents(self, words: Int, pay_percent: Int) -> Int {
  (words * @length_percent * pay_percent * @rate.units + 500_000) / 1_000_000
}

pub fn Tariff.price(self, words: Size, pay_percent: Percent = 100) -> Money fails TooLarge {
  claim if succeeds { result.units == @cents(words, pay_percent) and result >= 0 }
  claim fails == (@cents(words, pay_percent) > Int.max_value())

  cents = @rate.units.mul_div(words * @length_percent * pay_percent, 1_000_000, :half_up)
    else fail TooLarge {}
  Money.units(cents)
}

// Returns how far these charges fall short of the minimum, or none if they reach it.
pub fn Tariff.top_up(self, charged: Money) -> Money? {
  if charged < @minimum_charge { @minimum_charge - charged } else { none }
}
