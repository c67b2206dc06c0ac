// Works out one translator's amended fee, from what changed and what they had already done.
import json { Json }
import ./alignment { Alignment, Entry }
import ./distance { Percent }
import ./tariff { Discount, Money, Tariff, TooLarge }

// Words that are carried over are in a kept passage, so the agreed fee already covers them.
pub type Band = carried_over | discounted(Discount) | full_rate

pub Band is Json { tag = :member("kind") }

pub fn Band.pay_percent(self) -> Percent {
  match self {
    :carried_over => 0
    :discounted(discount) => discount.pay_percent
    :full_rate => 100
  }
}

// How one passage of the new version divides among the bands.
pub data Split { carried_over: Size = 0, discounted: DiscountedWords? = none, full_rate: Size = 0 }

// `discount` is a position in the tariff's discounts.
pub data DiscountedWords { discount: Size, words: Size }

// Returns how many of an old passage's words are no longer needed, and were never translated.
pub fn credited_words(entry: Entry, done: Size) -> Size {
  require done <= entry.words

  if entry.is_kept() { 0 } else { entry.words - done }
}

// The words of a new passage that are due the discount at position `at`. That has to be the highest
// band that the edit reaches, and it covers the share of the old passage that was done.
pub spec fn discounted_words(
  entry: Entry,
  old_entries: [Entry],
  done: [Int],
  tariff: Tariff,
  at: Int,
) -> Int {
  link = entry.link else return 0
  old_words = old_entries.get(link.partner)?.words else 0
  if entry.is_kept() or old_words == 0 or not tariff.is_band_for(at, link.similarity) { return 0 }
  entry.words * (done.get(link.partner) else 0) / old_words
}

pub spec fn Split.words_at(self, at: Int) -> Int {
  if @discounted is some(share) and share.discount == at { share.words } else { 0 }
}

// Divides a passage of the new version. `done` has the words translated of each old passage.
//
// Only translated text can be reused, so if a third of the old passage was done, a third of the new
// one is discounted. The rest of the old one is credited, and the rest of the new one is paid in
// full.
pub fn split_words(entry: Entry, old_entries: [Entry], done: [Size], tariff: Tariff) -> Split {
  require done.size == old_entries.size
  claim result.carried_over + (result.discounted?.words else 0) + result.full_rate == entry.words
  claim result.carried_over == if entry.is_kept() { entry.words } else { 0 }

  claim every at in 0..tariff.discounts.size {
    result.words_at(at) == discounted_words(entry, old_entries, done, tariff, at)
  }

  // A discount needs similar text that was translated, and covers no more than the share that was.
  claim if result.discounted is some(share) {
    entry.link is some(link)
      and share.discount < tariff.discounts.size
      and tariff.discounts[share.discount].min_similarity <= link.similarity
      and done[link.partner] > 0
      and share.words * old_entries[link.partner].words <= entry.words * done[link.partner]
  }

  if entry.is_kept() { return Split { carried_over: entry.words } }

  if entry.link is some(link)
      and done[link.partner] > 0
      and tariff.find_discount(link.similarity) is some(discount) {
    words = entry.words * done[link.partner] / old_entries[link.partner].words
    return Split { discounted: DiscountedWords { discount, words }, full_rate: entry.words - words }
  }

  Split { full_rate: entry.words }
}

pub data Charge { band: Band, words: Size, amount: Money }

// The amended fee is the agreed one, less the credit, plus the charges and any top-up to the
// minimum charge. There's a charge for every band, even if it's empty, but no top-up of zero.
pub data Fee {
  agreed_words: Size,
  agreed: Money,
  credited_words: Size,
  credit: Money,
  charges: List<Charge>,
  top_up: Money? = none,
  amended: Money,
}

// Of the first `count` old passages, the words that are still paid for under the agreed fee.
pub spec fn words_owed(old_entries: [Entry], done: [Int], count: Int) -> Int {
  require 0 <= count <= old_entries.size, done.size == old_entries.size

  range_list(0, count)
    .sum(i => if old_entries[i].is_kept() { old_entries[i].words } else { done[i] })
}

// The agreed fee is for the whole old version, and the credit is for exactly what isn't owed.
internal spec fn Fee.credits_fairly(
  self,
  old_entries: [Entry],
  done: [Int],
  tariff: Tariff,
) -> Bool {
  require done.size == old_entries.size

  old_words = old_entries.sum(entry => entry.words)
  owed = words_owed(old_entries, done, done.size)
  @agreed_words == old_words
    and @credited_words == old_words - owed
    and @agreed.units == tariff.cents(old_words, 100)
    and @agreed.units - @credit.units == tariff.cents(owed, 100)
}

// The bands hold every word of the new version once, and carry over just the kept passages.
internal spec fn Fee.covers(self, new_entries: [Entry]) -> Bool {
  @charges.sum(charge => charge.words) == new_entries.sum(entry => entry.words)
    and @charges.sum(charge => if charge.band is :carried_over { charge.words } else { 0 })
      == new_entries.sum(entry => if entry.is_kept() { entry.words } else { 0 })
}

// The lines are the carried-over words, each of the tariff's discounts and the full rate, and each
// discount's line has just the words that are due it.
internal spec fn Fee.discounts_fairly(
  self,
  alignment: Alignment,
  done: [Int],
  tariff: Tariff,
) -> Bool {
  @charges.size == tariff.discounts.size + 2
    and @charges[0].band is :carried_over
    and @charges[@charges.size - 1].band is :full_rate
    and every at, discount in tariff.discounts {
      @charges[at + 1].band == :discounted(discount)
        and @charges[at + 1].words == words_due(alignment, done, tariff, at)
    }
}

// The words of the whole new version that are due the discount at position `at`.
pub spec fn words_due(alignment: Alignment, done: [Int], tariff: Tariff, at: Int) -> Int {
  alignment.new_entries.sum(entry => {
    discounted_words(entry, alignment.old_entries, done, tariff, at)
  })
}

// The sum of the "New version" lines, in cents.
internal spec fn Fee.charged_cents(self) -> Int { @charges.sum(charge => charge.amount.units) }

// Every word of the new version is carried over, and no word was done of any deleted passage.
internal spec fn spares_all_work(alignment: Alignment, done: [Int]) -> Bool {
  alignment.new_entries.all(entry => entry.is_kept() or entry.words == 0)
    and every i, entry in alignment.old_entries { entry.link is not none or done.get(i) == 0 }
}

// The top-up is what the charges lack of the minimum, unless the revision spares all the work.
internal spec fn Fee.tops_up_fairly(
  self,
  alignment: Alignment,
  done: [Int],
  tariff: Tariff,
) -> Bool {
  lacking = tariff.minimum_charge.units - @charged_cents()
  if lacking <= 0 or spares_all_work(alignment, done) { return @top_up is none }
  @top_up is some(amount) and amount.units == lacking
}

internal spec fn Fee.adds_up(self, tariff: Tariff) -> Bool {
  @amended.units == @agreed.units - @credit.units + @charged_cents() + (@top_up?.units else 0)
    and every charge in @charges { charge.is_priced(tariff) }
}

spec fn Charge.is_priced(self, tariff: Tariff) -> Bool {
  @amount.units == match @band {
    :carried_over => 0
    :discounted(discount) => tariff.cents(@words, discount.pay_percent)
    :full_rate => tariff.cents(@words, 100)
  }
}

// Together, these fix every field of the fee.
internal spec fn Fee.is_exact(self, alignment: Alignment, done: [Int], tariff: Tariff) -> Bool {
  done.size == alignment.old_entries.size
    and (every i, entry in alignment.old_entries { 0 <= done[i] <= entry.words })
    and @credits_fairly(alignment.old_entries, done, tariff)
    and @covers(alignment.new_entries)
    and @discounts_fairly(alignment, done, tariff)
    and @tops_up_fairly(alignment, done, tariff)
    and @adds_up(tariff)
}

pub fn amend_fee(alignment: Alignment, done: [Size], tariff: Tariff) -> Fee fails TooLarge {
  require done.size == alignment.old_entries.size
  claim if succeeds { result.is_exact(alignment, done, tariff) }

  // Whatever the revision, the fee is never less than the price of the work that was done.
  claim if succeeds { result.amended.units >= tariff.cents(done.sum(), 100) }

  // A revision that keeps every word costs nothing, whether it moves, splits or merges passages, or
  // adds or deletes blank ones.
  claim if succeeds and alignment.keeps_everything() {
    result.amended == result.agreed
      and result.credited_words == 0
      and result.charges.all(charge => charge.band is :carried_over or charge.words == 0)
  }

  var agreed_words: Size = 0, credited: Size = 0
  for i, entry in alignment.old_entries {
    invariant agreed_words == alignment.old_entries[..i].sum(each => each.words)
    invariant agreed_words - credited == words_owed(alignment.old_entries, done, i)
    invariant every k in 0..i { done[k] <= alignment.old_entries[k].words }
    invariant done[..i].sum() <= agreed_words - credited
    invariant if alignment.keeps_everything() { credited == 0 }

    agreed_words += entry.words
    credited += credited_words(entry, done[i])
  }

  // The credit is a difference of two prices, so that rounding can't eat into finished work.
  agreed = tariff.price(agreed_words)
  still_owed = tariff.price(agreed_words - credited)

  var charges = List<Charge>(), amended = still_owed
  bands = words_by_band(alignment, done, tariff)
  for at, (band, words) in bands {
    invariant charges.map(charge => (charge.band, charge.words)) == bands[..at]
    invariant every charge in charges { charge.is_priced(tariff) }
    invariant amended.units == still_owed.units + charges.sum(charge => charge.amount.units)

    amount = tariff.price(words, band.pay_percent())
    charges.push(Charge { band, words, amount })
    amended = amended.checked_add(amount) else fail TooLarge {}
  }

  top_up = if earns_minimum(alignment, done) { tariff.top_up(amended - still_owed) } else { none }
  if top_up is some(amount) { amended = amended.checked_add(amount) else fail TooLarge {} }

  Fee {
    agreed_words,
    agreed,
    credited_words: credited,
    credit: agreed - still_owed,
    charges,
    top_up,
    amended,
  }
}

// A revision earns the minimum if it has words to translate, or deletes some that were translated.
// No other may raise a fee (rules 3, 8 and 11 of NOTES.md).
fn earns_minimum(alignment: Alignment, done: [Size]) -> Bool {
  require done.size == alignment.old_entries.size
  claim result == not spares_all_work(alignment, done)

  for i, entry in alignment.old_entries {
    if entry.link is none and done[i] > 0 { return true }
  }

  alignment.new_entries.any(entry => entry.words > 0 and not entry.is_kept())
}

fn words_by_band(alignment: Alignment, done: [Size], tariff: Tariff) -> List<(Band, Size)> {
  claim result.sum(band => band.1) == alignment.new_entries.sum(entry => entry.words)
  claim result.sum(band => if band.0 is :carried_over { band.1 } else { 0 })
    == alignment.new_entries.sum(entry => if entry.is_kept() { entry.words } else { 0 })
  claim if alignment.keeps_everything() {
    every band in result { band.0 is :carried_over or band.1 == 0 }
  }

  claim result.size == tariff.discounts.size + 2
  claim result[0].0 is :carried_over and result[result.size - 1].0 is :full_rate
  claim every at, discount in tariff.discounts {
    result[at + 1].0 == :discounted(discount)
      and result[at + 1].1 == words_due(alignment, done, tariff, at)
  }

  var carried_over: Size = 0, full_rate: Size = 0
  var discounted = List<Size>.filled(tariff.discounts.size, 0)
  for j, entry in alignment.new_entries {
    invariant carried_over + discounted.sum() + full_rate
      == alignment.new_entries[..j].sum(each => each.words)
    invariant carried_over
      == alignment.new_entries[..j].sum(each => if each.is_kept() { each.words } else { 0 })
    invariant every at, words in discounted {
      words == alignment.new_entries[..j].sum(each => {
        discounted_words(each, alignment.old_entries, done, tariff, at)
      })
    }

    split = split_words(entry, alignment.old_entries, done, tariff)
    carried_over += split.carried_over
    full_rate += split.full_rate
    if split.discounted is some(share) { discounted[share.discount] += share.words }
  }

  var bands: List<(Band, Size)> = [(:carried_over, carried_over)]
  for at, words in discounted {
    invariant bands.sum(band => band.1) == carried_over + discounted[..at].sum()
    invariant every k in 0..at {
      bands[k + 1] == (:discounted(tariff.discounts[k]), discounted[k])
    }

    bands.push((:discounted(tariff.discounts[at]), words))
  }

  bands.push((:full_rate, full_rate))
  bands
}
