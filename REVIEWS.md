# Reviews

## 2027-01-07, after the minimum charge

In every case here, the revision is on 2027-01-07. The language pays 0.20 a word, at 2,000 words a
day, and is due on 2027-01-15. Its bands pay 20% from 95% alike and 50% from 75% alike, and it has no
minimum unless one is given. Brackets mark passages, numbered from 1 in each version, and [ ] has no
words. A to G are texts of 60 words that share no word, and A' is A with one word replaced. H1, Z1,
H2 and Z2 are four different single words, which open and close two sections.

### Bugs

**1. Swapping two clauses within a section pairs one with its copy in another section, and changes
the fee.** The old version is [H1] [A] [B] [Z1] [H2] [A] [B] [Z2], and passages 1 to 4 are finished.

| New version | Right fee | The program's |
|-|-|-|
| [H2] [B] [A] [Z2] | 48.80 | 36.80 |
| [H1] [B] [A] [Z1] | 24.40 | 36.40 |
| [H1] [A'] [B] [Z1] [H2] [B] [A] [Z2] | 51.20, due 2027-01-18 | 48.80, due 2027-01-15 |

The right fees are what the program itself gives when [B] [A] is left as [A] [B]. By rule 3 a move
costs nothing, and by NOTES.md "the nearest passages above and below that have a clear partner
decide" which copy is which. Here the unchanged H and Z on both sides agree, with one copy of each
clause between them, so this isn't the guess that README.md allows.

In the first row, the program says that old 2 moved to new 3, and credits old 6. So the translator
loses 12.00 for finished work that was deleted (rule 1). In the second, it says that old 6 moved to
new 3, and pays for old 2 as deleted. So the institution pays 12.00 for deleted text that nobody
started (rule 2). In the third, nothing is deleted, but the two copies of A are crossed over. There
is no warning. Of 6,000 generated reports with clauses shuffled within their sections, 695 had a
wrong copy. None did without the shuffling.

**2. A passage with no words decides which copy of a clause is kept, and changes the fee.** The first
section is finished, and the second is deleted before it was started.

| Old version | New version | Right fee | The program's |
|-|-|-|-|
| [H1] [A] [ ] [ ] [Z1] [H2] [A] [Z2] | [H1] [ ] [A] [Z1] | 12.40 | 24.40 |
| [H1] [A] [Z1] [H2] [ ] [A] [Z2] | [H1] [ ] [A] [Z1] | 12.40 | 24.40 |

The first section has the same words as before, and README.md says that passages with no words stay
free. So the second section's 62 words should be credited, as they are when the last row's new
version has no blank passage. The program credits 2 words. It pays for the finished A as deleted, and
keeps the second section's A in its place (rule 2). In the first row, the blank has no clear partner,
so H1 and Z1 should decide. In the second, the only blank of each version outweighs them both.

### For the owner to decide
These follow the tickets or are named in README.md or NOTES.md, but each can cost someone money.
Everything is finished unless it says otherwise.

- **Deleting text that nobody started can raise the fee.** With nothing started and a minimum of
  15.00, [A] [B] becomes [A], and the fee goes from 24.00 to 27.00. This is NOTES.md's second question.
- **Punctuation alone can earn the whole minimum** of 15.00. Deleting a passage of `* * *` does. So
  does a break before a lone dash or bullet: [A: • B; • C] becomes [A:] [• B;] [• C], and the fee
  goes from 36.00 to 51.00, with a day more, though only the breaks changed.
- **One move elsewhere can make a free redivision cost money.** [A B] [A] [C] [D] [E] becomes
  [A] [B] [A C] [D] [E], and the fee stays 72.00. If [D] and [E] are swapped too, it is 108.00.
- **A group doesn't show which copy is which.** [A B] [C] [D E] [C] [F G], with the first two finished,
  becomes [D] [E] [C] [F] [G]. The unstarted C is credited, so the fee is 84.00 and not 96.00.
- **Identical neighbors are a guess.** [H1] [A] [A] [Z1] loses an A, and just one was finished. The fee
  is 12.40 if that was the first, and 24.40 if it was the second.
- **One changed word can cost half the fee or more.** Two passages of 90 words, regrouped as three of
  60 with one word replaced, go from 36.00 to 72.00. One of 660 words, cut in eleven with one word
  replaced, goes from 132.00 to 204.00. With 600 words in ten parts, it goes from 120.00 to 144.00.
- **Finished text can be paid for twice.** [A B] [C] becomes [A] [C] [B], and goes from 36.00 to 60.00.
  [A] becomes [A] [A], and goes from 12.00 to 24.00, even with a band from 100%.
- **A discount can cover work that is no use.** With 30 words done of [A B], its first 30 are replaced.
  30 words are still paid at 50%.
- **A Chinese sentence is one word,** priced at 0.20, with no warning.
- **Extreme jobs take minutes,** which README.md's timings don't mention. One word changed in a single
  passage of 150,000 words took 156 s (16 s at 50,000). 100 wholly rewritten passages of 2,000 words
  took 130 s. 3,000 rewritten ones of 70 words took 0.2 s, but 29 s with a `min_similarity` of 30
  and 167 s with 10. Those were generated words, with several jobs running at once. Two unrelated
  versions of 32,000 words of real prose, in passages of 70 to 5,000 words, took under 4 s.

### Also tried, with nothing wrong found
- 120,000 random small revisions against a brute-force check of the three steps of matching. No better
  pair or group was missed, no part failed to belong, and nothing panicked.
- Reports of known origin with repeated clauses that were edited or deleted, and sections that moved.
- The minimum a cent either side of the charges, at the largest amount, negative, with three decimal
  places, in a free band and for a relay. Empty versions, and no assignments.
- JSON that is cut short, doubled, not UTF-8, has a byte order mark or repeats a key. Control
  characters in names, spaced punctuation, the first and last dates, and late and circular relays.
- Tables of up to 30,000 repeated cells, redrawn, merged into rows or split, each in under 2 s.
- The library from another project, by test/package.sh.
