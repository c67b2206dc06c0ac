# Notes

## Open questions
- Does a repeated passage have "a clear partner" once it has been paired, as the same header above two
  tables is? For a redrawn section it is taken to, so a table below such a header is matched where it
  stands. Read strictly, that table would go to "the group with most words", and could be charged for.
- Sections overlap when a clause is swapped with a landmark, since nothing marks a passage as a heading.
  The clause is given the copy that crosses fewest landmarks, as below. Should a job be able to say
  which passages are headings?

## Rules that must always hold
1. I am paid for every word that I have translated, even if its passage is deleted.
2. The institution doesn't pay for deleted text that nobody started.
3. A passage that merely moved, or was renumbered, costs nothing extra and takes no extra time.
4. Every word of the new version is in exactly one pricing band.
5. I get a discounted rate only for text that is like something that I have already translated.
6. My deadline never comes forward, and if I work from another translation, I get all of its extra
   working days as well as my own extra time.
7. After a revision arrives, I have at least the working days that its charged words take before my
   amended deadline is up.
8. A revision that changes nothing but the typography listed in README.md changes no fee and no
   deadline.
9. If the new version has the same words in the same order, however it is divided into passages, no
   fee and no deadline changes.
10. Each passage of either version is accounted for exactly once in my order.
11. A top-up never lowers my fee, and never takes my charges past my minimum.
12. My minimum changes no credit, no band, no deadline and no other language's order.
13. If my order carries over every word of the new version, and shows no work done on what was
    deleted, my fee doesn't rise.
14. Passages with no words, wherever they stand in either version, change no fee and no deadline.

All of these hold for passages that were split, merged or regrouped too.

## Other rules
- Each language has one translator and one order.
- Words are separated by any Unicode space. Case and punctuation count in a comparison. Spacing, the
  encoding of accents and the listed typography don't. A passage of nothing but punctuation counts
  as one word.
- Text that is written without spaces isn't refused, since a report may quote some.
- A mark or symbol that stands alone is part of the word before it, so "4 %" is the same as "4%",
  but "€ 5" differs from "€5". An opening bracket, «, ‹, „, ¿, ¡ or § is part of the word after it,
  unless it is closed first, as in "[…]".
- An opening mark at the end of a word joins it to the next only after an apostrophe, or if it is a
  bracket beside an ellipsis. So "l'« acquis »" is one word, but "f( x )" is two and "f(x)" is one. A «
  that closes a quotation begun with » in the same passage joins nothing.
- Passages are paired by their text, never by their numbers. An identical partner comes first,
  then an exact group, and then the most similar pair or group.
- An edit doesn't begin or end a redrawn section if the exact group with most words would take one of
  its passages. So when [A] [B] [C D] becomes [A B] [B C D], it is [B] and [C D] that were merged.
- Where a text is repeated, or edits or groups tie, the nearest passages above and below that have a
  clear partner decide, whether those are unchanged, edited or moved. Except in pairing identical
  passages, a clear group counts as one of them. If they don't settle it, order does.
- Matches that share neither of those landmarks trade partners that are just as alike, for as long as
  they come to share more landmarks, or else cross fewer. A copy between two deleted passages, or two
  new ones, counts as farther away. With one on just one side, it loses a tie.
- Of two groups that tie, the earlier is the one with fewer passages above it in both versions
  together, and then in the old one.
- A run steps over a passage with no words even if that has a partner. Such a passage is listed by
  itself, and counts like any other in labeling as few as possible as moved.
- A group is priced, timed and labeled as moved as if each of its runs were one passage, which stands
  where the run's first passage does.
- A passage that is less alike than `min_similarity` is one deleted passage and one new one.
- As few passages as possible are labeled as moved. One that was also edited is priced as edited.
- An edited passage is at most 99% alike.
- If a half-done passage is edited, only the share that was done earns a discount, rounded down to
  whole words. The job doesn't say which words those are, so the discount applies even if they are
  the ones that the edit removed.
- Each line of an order is rounded once, with half a cent going up. The credit is the agreed fee less
  the price of the words still owed, so it can differ by a cent from its own words at the rate.
- Charges below my `minimum_charge` are topped up to it, even if they are 0.00, if any passage with
  words is edited or new, or if I had done a word of a deleted one. Nothing else earns a top-up.
- A discounted word takes its band's `pay_percent` of a new word's time, but at least the share that
  the band allows to differ: 5% in a band from 95%.
- Working days are Monday to Friday, except the job's holidays. Part of a day counts as a whole one.
- If the revision comes after the deadline, extra days count from the revision. With no charged
  words and no wait, the deadline stays, even if it has passed.
- A relay is priced on the original's changes, since the translation that it works from hasn't been
  revised yet. Its `length_percent` scales its prices and the time that its words take. Its order
  still shows the original's words.
- A relay may work from drafts. So its progress needn't agree with its source's, and its days left
  count from the revision, even if its source is due later than that.
- A relay waits for its source's extra working days alone. If English was due on January 4, and a
  revision on the 14th gives it one day, until the 15th, a language that works from it waits one day.
- A whole job is refused, with the first reason found, if:
  - a passage number, a language, a finished passage or a band's start is given twice
  - progress names an unknown passage, has more words than the passage, or is both finished and started
  - a band that pays under 100% starts below `min_similarity`, where it could silently be missed
  - a relay language is missing, is due after the one that works from it, or leads round in a circle
  - a `minimum_charge` is negative, or has more than two decimal places
  - an amount or a date is too large to hold
