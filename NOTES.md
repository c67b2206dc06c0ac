# Notes

## Open questions
The spec is a short brief. These are the answers taken for now.

1. **How is a relay language measured?** When a revision arrives, the translation that it works from
   hasn't been revised yet, so there is no text to compare. It is priced on the source's changes,
   scaled by an agreed length ratio, and it waits for the language that it works from.
2. **What is the agreed fee?** The spec supplies rates and no fees, so it is the old version's words
   at the translator's rate. A second revision is priced as a job of its own, from the version before
   it, and knows nothing of the first one's discounts or of the deleted work that it paid for. So
   its amended fee isn't the total owed: add its change in fee to the earlier order.
3. **What about a passage that is half done?** The words done are paid and the rest are credited. If
   it was edited, only the share that was done earns a discount. The job doesn't say which words
   those are, so the discount applies even if they are the ones that the edit removed.
4. **Can several translators share a language?** No: each language has one translator and one order.
5. **What is a source's delay, if it was due before the revision came?** Just its extra working days,
   and not the days between its old deadline and the revision. Say that English was due on January 4,
   and a revision on the 14th gives it one day, until the 15th. A language that works from it gets
   one day plus its own, although the English date moved by nine working days.
6. **Should splitting or merging passages cost anything?** It does, since a passage has one partner
   at most. If a finished passage is cut in half, it can be paid for twice, though no word changed.
7. **Should an added copy of finished text earn a discount?** It doesn't: it is new, at the full rate.
   A band that starts at 100% is accepted, but never used.
9. **Should a source that is written without spaces be refused?** It isn't supported, but nothing
   detects it, so a whole passage of Chinese is priced as one word.

## Rules that must always hold
1. I am paid for every word that I have translated, even if its passage is deleted.
2. The institution doesn't pay for deleted text that nobody started.
3. A passage that merely moved, or was renumbered, costs nothing extra and takes no extra time.
4. Every word of the new version is in exactly one pricing band.
5. I get a discounted rate only for text that is like something that I have already translated.
6. My deadline never comes forward, and if I work from another translation, I get all of its delay
   as well as my own extra time.
7. After a revision arrives, I have at least the working days that its charged words take before my
   amended deadline is up.
8. A revision that changes nothing but the typography listed in README.md changes no fee and no
   deadline.

## Other rules
- Words are separated by any Unicode space. Case and punctuation count in a comparison. Spacing, the
  encoding of accents and the listed typography don't. A passage of nothing but punctuation counts
  as one word.
- A mark or symbol that stands alone is part of the word before it, so "4 %" is the same as "4%",
  but "€ 5" differs from "€5". An opening bracket, «, ‹, „, ¿, ¡ or § is part of the word after it.
- Passages are paired by their text, never by their numbers. An identical partner comes first, and
  then the most similar.
- Where a text is repeated or edits tie, the nearest passages above and below that have a clear
  partner decide, whether those are unchanged, edited or moved. If they don't settle it, order does.
- Of a passage that is split or merged, only the most similar part can be edited. The others are new
  or deleted.
- A passage that is less alike than `min_similarity` is one deleted passage and one new one.
- As few passages as possible are labeled as moved. One that was also edited is priced as edited.
- An edited passage is at most 99% alike.
- The discounted share of a half-done passage is rounded down to whole words.
- Each line of an order is rounded once, with half a cent going up. The credit is the agreed fee less
  the price of the words still owed, so it can differ by a cent from its own words at the rate.
- A discounted word takes its band's `pay_percent` of a new word's time, but at least the share that
  the band allows to differ: 5% in a band from 95%.
- Working days are Monday to Friday, except the job's holidays. Part of a day counts as a whole one.
- If the revision comes after the deadline, extra days count from the revision. With no charged
  words and no wait, the deadline stays, even if it has passed.
- A relay's `length_percent` scales its prices and its own days. Its order still shows the
  original's words. Its progress needn't agree with its source's, since it may work from drafts.
- A whole job is refused, with the first reason found, if:
  - a passage number, a language, a finished passage or a band's start is given twice
  - progress names an unknown passage, has more words than the passage, or is both finished and started
  - a band that pays under 100% starts below `min_similarity`, where it could silently be missed
  - a relay language is missing, is due after the one that works from it, or leads round in a circle
  - an amount or a date is too large to hold
