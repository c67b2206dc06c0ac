# Notes

## Rules that must always hold
These hold for passages that were split, merged or regrouped too.

1. I am paid for every word that I have translated, even if its passage is deleted.
2. The institution doesn't pay for deleted text that nobody started.
3. A passage that merely moved, or was renumbered, costs nothing extra and takes no extra time.
4. Every word of the new version is in exactly one pricing band.
5. I get a discounted rate only for text that is like something that I have already translated.
6. My deadline never comes forward, and if I work from another translation, I get all of its extra
   working days as well as my own extra time.
7. After a revision arrives, I have at least the working days that its charged words take before my
   amended deadline is up.
8. If the new version has the same words in the same order, no fee and no deadline changes. It may be
   divided into other passages, and differ in the typography that README.md lists.
9. Each passage of either version is accounted for exactly once in my order.
10. My minimum can only add a top-up, which never lowers my fee and never takes my charges past that
    minimum. It changes no credit, no band, no deadline and no other language's order.
11. If my order carries over every word of the new version, and shows no work done on what was
    deleted, my fee doesn't rise.
12. Passages with no words, wherever they stand in either version, change no fee and no deadline.

## Other rules
README.md gives the main rules, and defines the terms that these use.

### Words
- Words are separated by any Unicode space. Case and punctuation count in a comparison, but the kind
  and number of spaces and the encoding of accents don't. A passage of nothing but punctuation counts
  as one word.
- A mark or symbol that stands alone is part of the word before it, so "4 %" is the same as "4%",
  but "€ 5" differs from "€5". An opening bracket, «, ‹, „, ¿, ¡ or § is part of the word after it,
  unless it is closed first, as in "[…]".
- An opening mark at the end of a word joins it to the next only after an apostrophe, or if it is a
  bracket beside an ellipsis. So "l'« acquis »" is one word, but "f( x )" is two. A « that closes a
  quotation begun with » in the same passage joins nothing.

### Matching
- An edit doesn't begin or end a redrawn section if the exact group with most words would take one of
  its passages. So when [A] [B] [C D] becomes [A B] [B C D], it is [B] and [C D] that were merged.
- Where a text is repeated, or edits or groups tie, the nearest landmarks above and below decide. If
  they don't settle it, the earlier match wins. Of two groups, that is the one with fewer passages
  above it in both versions together, and then in the old one.
- Matches that share neither of those landmarks trade partners that are just as alike, for as long as
  they come to share more landmarks, or else cross fewer. A copy between two deleted passages, or two
  new ones, counts as farther away. With one on just one side, it loses a tie.
- As few passages as possible are labeled as moved. In that count, a group is one passage, which
  stands where its first does, and a passage with no words is like any other.

### Fees and deadlines
- Each line of an order is rounded once, with half a cent going up. The credit is the agreed fee less
  the price of the words still owed, so it can differ by a cent from its own words at the rate.
- A discounted word takes its band's `pay_percent` of a new word's time, but at least the share that
  the band allows to differ: 5% in a band from 95%.
- If the revision comes after the deadline, extra days count from the revision. With no charged
  words and no wait, the deadline stays, even if it has passed.

### Relays
- A relay is priced on the original's changes, since the translation that it works from hasn't been
  revised yet. Its `length_percent` scales its prices and the time that its words take, but its order
  shows the original's words.
- A relay may work from drafts. So its progress needn't agree with its source's, and its days left
  count from the revision, even if its source is due later than that.
- A relay waits for its source's extra working days alone. If English was due on January 4, and a
  revision on the 14th gives it one day, until the 15th, a language that works from it waits one day.
