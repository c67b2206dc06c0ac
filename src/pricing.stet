// Works out one translator's amended fee, from what changed and what they had already done.
import ./alignment { Alignment, Entry }
import ./distance { Percent }
import ./tariff { Discount, Money, Tariff, TooLarge }

// Words that are carried over are in a kept passage, so the agreed fee already covers them.
pub type Band = carried_over | discounted(Discount) | full_rate

pub fn Band.pay_percent(self) -> Percent {
  match self {
    :carried_over => 0
    :discounted(discount) => discount.pay_percent
    :full_rate => 100
  }
}

// How one passage of the new version divides among the bands.
pub data Split { carried_over: Size = 0, discounted: DiscountedWords? = none, full_rate: Size = 0 }

// `discount` is a position in the tariff's discounts.
pub data DiscountedWords { discount: Size, words: Size }

// Returns how many of an old passage's words are no longer needed, and were never translated.
pub fn credited_words(entry: Entry, done: Size) -> Size {
  require done <= entry.words

  if entry.is_kept() { 0 } else { entry.words - done }
}

// Divides a passage of the new version. `done` has the words translated of each old passage.
//
// Only translated text can be reused, so if a third of the old passage was done, a third of the new
// one is discounted. The rest of the old one is credited, and the rest of the new one is paid in
// full.
pub fn split_words(entry: Entry, old_entries: [Entry], done: [Size], tariff: Tariff) -> Split {
  if entry.is_kept() { return Split { carried_over: entry.words } }

  if entry.link is some(link)
      and done[link.partner] > 0
      and tariff.find_discount(link.similarity) is some(discount) {
    words = entry.words * done[link.partner] / old_entries[link.partner].words
    return Split { discounted: DiscountedWords { discount, words }, full_rate: entry.words - words }
  }

  Split { full_rate: entry.words }
}

pub data Charge { band: Band, words: Size, amount: Money }

// The amended fee is the agreed one, less the credit, plus the charges. There's a charge for every
// band, even if it's empty.
pub data Fee {
  agreed_words: Size,
  agreed: Money,
  credited_words: Size,
  credit: Money,
  charges: List<Charge>,
  amended: Money,
}

pub fn amend_fee(alignment: Alignment, done: [Size], tariff: Tariff) -> Fee fails TooLarge {
  require done.size == alignment.old_entries.size

  var agreed_words: Size = 0, credited: Size = 0
  for i, entry in alignment.old_entries {
    agreed_words += entry.words
    credited += credited_words(entry, done[i])
  }

  // The credit is a difference of two prices, so that rounding can't eat into finished work.
  agreed = tariff.price(agreed_words)
  still_owed = tariff.price(agreed_words - credited)

  var charges = List<Charge>(), amended = still_owed
  for (band, words) in words_by_band(alignment, done, tariff) {
    amount = tariff.price(words, band.pay_percent())
    charges.push(Charge { band, words, amount })
    amended = amended.checked_add(amount) else fail TooLarge {}
  }

  Fee {
    agreed_words,
    agreed,
    credited_words: credited,
    credit: agreed - still_owed,
    charges,
    amended,
  }
}

fn words_by_band(alignment: Alignment, done: [Size], tariff: Tariff) -> List<(Band, Size)> {
  var carried_over: Size = 0, full_rate: Size = 0
  var discounted = List<Size>.filled(tariff.discounts.size, 0)
  for entry in alignment.new_entries {
    split = split_words(entry, alignment.old_entries, done, tariff)
    carried_over += split.carried_over
    full_rate += split.full_rate
    if split.discounted is some(share) { discounted[share.discount] += share.words }
  }

  var bands: List<(Band, Size)> = [(:carried_over, carried_over)]
  for at, words in discounted { bands.push((:discounted(tariff.discounts[at]), words)) }
  bands.push((:full_rate, full_rate))
  bands
}
