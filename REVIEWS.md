# Reviews

## 2027-01-07, after the minimum charge

In every case here, the revision is on 2027-01-07. The language pays 0.20 a word, at 2,000 words a
day, and is due on 2027-01-15. Its bands pay 20% from 95% alike and 50% from 75% alike, and it has no
minimum unless one is given. Brackets mark passages, numbered from 1 in each version, and [ ] has no
words. A to G are texts of 60 words that share no word, and A' is A with one word replaced. H1, Z1,
H2 and Z2 are four different single words, which open and close two sections.

### Bugs

**1. Swapping two clauses within a section pairs one with its copy in another section, and changes
the fee.** The old version is [H1] [A] [B] [Z1] [H2] [A] [B] [Z2], and passages 1 to 4 are finished.

| New version | Right fee | The program's |
|-|-|-|
| [H2] [B] [A] [Z2] | 48.80 | 36.80 |
| [H1] [B] [A] [Z1] | 24.40 | 36.40 |
| [H1] [A'] [B] [Z1] [H2] [B] [A] [Z2] | 51.20, due 2027-01-18 | 48.80, due 2027-01-15 |

The right fees are what the program itself gives when [B] [A] is left as [A] [B]. By rule 3 a move
costs nothing, and by NOTES.md "the nearest passages above and below that have a clear partner
decide" which copy is which. Here the unchanged H and Z on both sides agree, with one copy of each
clause between them, so this isn't the guess that README.md allows.

In the first row, the program says that old 2 moved to new 3, and credits old 6. So the translator
loses 12.00 for finished work that was deleted (rule 1). In the second, it says that old 6 moved to
new 3, and pays for old 2 as deleted. So the institution pays 12.00 for deleted text that nobody
started (rule 2). In the third, nothing is deleted, but the two copies of A are crossed over. There
is no warning. Of 6,000 generated reports with clauses shuffled within their sections, 695 had a
wrong copy. None did without the shuffling.

**2. A passage with no words decides which copy of a clause is kept, and changes the fee.** The first
section is finished, and the second is deleted before it was started.

| Old version | New version | Right fee | The program's |
|-|-|-|-|
| [H1] [A] [ ] [ ] [Z1] [H2] [A] [Z2] | [H1] [ ] [A] [Z1] | 12.40 | 24.40 |
| [H1] [A] [Z1] [H2] [ ] [A] [Z2] | [H1] [ ] [A] [Z1] | 12.40 | 24.40 |

The first section has the same words as before, and README.md says that passages with no words stay
free. So the second section's 62 words should be credited, as they are when the last row's new
version has no blank passage. The program credits 2 words. It pays for the finished A as deleted, and
keeps the second section's A in its place (rule 2). In the first row, the blank has no clear partner,
so H1 and Z1 should decide. In the second, the only blank of each version outweighs them both.

### For the owner to decide
These follow the tickets or are named in README.md or NOTES.md, but each can cost someone money.
Everything is finished unless it says otherwise.

- **Deleting text that nobody started can raise the fee.** With nothing started and a minimum of
  15.00, [A] [B] becomes [A], and the fee goes from 24.00 to 27.00. This is NOTES.md's second question.
- **Punctuation alone can earn the whole minimum** of 15.00. Deleting a passage of `* * *` does. So
  does a break before a lone dash or bullet: [A: • B; • C] becomes [A:] [• B;] [• C], and the fee
  goes from 36.00 to 51.00, with a day more, though only the breaks changed.
- **One move elsewhere can make a free redivision cost money.** [A B] [A] [C] [D] [E] becomes
  [A] [B] [A C] [D] [E], and the fee stays 72.00. If [D] and [E] are swapped too, it is 108.00.
- **A group doesn't show which copy is which.** [A B] [C] [D E] [C] [F G], with the first two finished,
  becomes [D] [E] [C] [F] [G]. The unstarted C is credited, so the fee is 84.00 and not 96.00.
- **Identical neighbors are a guess.** [H1] [A] [A] [Z1] loses an A, and just one was finished. The fee
  is 12.40 if that was the first, and 24.40 if it was the second.
- **One changed word can cost half the fee or more.** Two passages of 90 words, regrouped as three of
  60 with one word replaced, go from 36.00 to 72.00. One of 660 words, cut in eleven with one word
  replaced, goes from 132.00 to 204.00. With 600 words in ten parts, it goes from 120.00 to 144.00.
- **Finished text can be paid for twice.** [A B] [C] becomes [A] [C] [B], and goes from 36.00 to 60.00.
  [A] becomes [A] [A], and goes from 12.00 to 24.00, even with a band from 100%.
- **A discount can cover work that is no use.** With 30 words done of [A B], its first 30 are replaced.
  30 words are still paid at 50%.
- **A Chinese sentence is one word,** priced at 0.20, with no warning.
- **Extreme jobs take minutes,** which README.md's timings don't mention. One word changed in a single
  passage of 150,000 words took 156 s (16 s at 50,000). 100 wholly rewritten passages of 2,000 words
  took 130 s. 3,000 rewritten ones of 70 words took 0.2 s, but 29 s with a `min_similarity` of 30
  and 167 s with 10. Those were generated words, with several jobs running at once. Two unrelated
  versions of 32,000 words of real prose, in passages of 70 to 5,000 words, took under 4 s.

### Also tried, with nothing wrong found
- 120,000 random small revisions against a brute-force check of the three steps of matching. No better
  pair or group was missed, no part failed to belong, and nothing panicked.
- Reports of known origin with repeated clauses that were edited or deleted, and sections that moved.
- The minimum a cent either side of the charges, at the largest amount, negative, with three decimal
  places, in a free band and for a relay. Empty versions, and no assignments.
- JSON that is cut short, doubled, not UTF-8, has a byte order mark or repeats a key. Control
  characters in names, spaced punctuation, the first and last dates, and late and circular relays.
- Tables of up to 30,000 repeated cells, redrawn, merged into rows or split, each in under 2 s.
- The library from another project, by test/package.sh.

## 2027-01-07, a second look, where the review above didn't go

The terms and the notation are those above, and H and Z are single words. Everything is finished
unless it says otherwise. The program hasn't changed, so bugs 1 and 2 are still open, and these are
numbered on from them. None of them gives a warning.

### Bugs

**3. Merging or splitting repeated passages where they stand is charged for, if one word changes
anywhere else.** Between H and Z, only the breaks change. The one edit is in G, and is worth 2.40.

| Old version | New version | Right fee | The program's |
|-|-|-|-|
| [H] [A] [B] [A] [A] [A] [B] [Z] [G] | [H] [A B] [A A] [A B] [Z] [G'] | 86.80 | 110.80 |
| [H] [A B] [A A] [A B] [Z] [G] | [H] [A] [B] [A] [A] [A] [B] [Z] [G'] | 86.80 | 110.80 |
| [H] [A] [B] [A] [B] [A] [C] [B] [A] [Z] [G] | [H] [A B] [A B] [A C] [B A] [Z] [G'] | 110.80 | 158.80 |

Every possible exact group has 120 words, and lies between the same H and Z. So by NOTES.md order
decides, and the earlier group is "the one with fewer passages above it in both versions together".
That matches every passage where it stands, and carries it over, as the program itself does when G
is left alone. No passage between H and Z has an identical partner, so this isn't the gap above
about one move elsewhere.

In the first row, the program merges old 5+6 rather than 4+5. Then old 4 is deleted and paid for, and
the last [A B] is 120 words at the full rate. So the institution pays twice for finished text.

I generated 500 tables, each with 30 rows of four cells that say Yes, No or Partly, and changed one
word outside the table. Joining each row's cells was overcharged in 470, by up to 7.20 on a table worth
24.00, and splitting them in 409. A plain model of the rule in NOTES.md carried every one over. Other
tables, whose rows each began with a label of their own, were priced correctly.

**4. Editing repeated clauses where they stand crosses the copies over, and changes the fee.**
[H] [A] [B] [A] [B] [Z] becomes [H] [A'] [B'] [A] [B'] [Z]. Nothing is moved, added or deleted.

| Finished | Right fee | The program's |
|-|-|-|
| 1 to 3 | 53.20 | 50.80 |
| 4 to 6 | 50.80 | 53.20 |

The right fees are what the program gives when the second [A] [B] is [C] [D]. H and Z don't settle
which copy is which, so by NOTES.md order does, and as few passages as possible are labeled as moved.
Pairing each passage with the one in its place is just as similar, keeps the order and moves nothing.

The program says that old 2 is the unchanged new 4, and that old 4 and 5 were "moved and edited" into
new 2 and 3. So in the first row, the translator isn't paid for the edit to finished passage 2, and
in the second the institution pays for an edit to a finished passage that nobody touched. No two
neighbors are identical, so this isn't the guess that README.md allows, and unlike bug 1 it needs no
swap. Of 3,000 generated reports with nothing but one-word edits to four repeated clauses, 222 had a
passage paired out of its place. If "order" was meant as "the first identical copy, whatever becomes
of the others", this is a gap for the owner instead, and NOTES.md should say so.

**5. Spaces inside guillemets or brackets are charged as an edit, if they stand beside an ellipsis.**
Each passage has 30 words and then the text below, in which `w` stands for 30 more.

| Old text | New text | Right fee | The program's | With a minimum of 15.00 |
|-|-|-|-|-|
| `«[…] w»` | `« […] w »` | 12.00 | 14.40 | 27.00 |
| `«… w»` | `« … w »` | 12.00 | 14.40 | |
| `[…] w` | `[ … ] w` | 12.00 | 14.40 | 27.00 |

NOTES.md says that spacing doesn't count in a comparison, and that « or an opening bracket is part of
the word after it. `«w»` to `« w »` is indeed free. But each of these is "edited, 96% alike", and moves
the deadline to 2027-01-18. The common French `l'«acquis»` to `l'« acquis »` is charged too, and gains
a word, though NOTES.md is less clear there, since that « doesn't stand alone.

**Bug 1 also happens when the swapped clause is edited, and the other isn't repeated.** The old version
is [H1] [A] [Z1] [H2] [B] [A] [Z2], with 1 to 3 finished, and the new one is [H2] [A'] [B] [Z2]. The
right fee is 36.80, as it is for [H2] [B] [A'] [Z2]. The program takes A' for an edit of the deleted
first section's A, and gives 27.20.

### For the owner to decide
These follow the tickets, but each can cost someone money or time.

- **Mending bug 3 won't make every redrawn table free.** The ticket puts the exact group with most words
  first, even if it straddles two rows. With cells of Yes, No and Not applicable, the plain model of
  that rule left some rows out of any exact group in 393 of the 500 tables whose cells were joined.
- **Cutting text from a finished passage is charged for what is left.** [A B] becomes [A], and the fee
  goes from 24.00 to 36.00, with a day more, though there is nothing to translate. From [A] [B] it
  stays 24.00. Likewise [A] to [A B] goes from 12.00 to 36.00, but to 24.00 if B is its own passage.
- **One large group widens every row of a printed order.** Merging 60 cells makes lines of 235
  characters. With 2,000 cells and 1,000 other edits, they have nearly 9,000, and 23 orders fill 207 MB.

### Also tried, with nothing wrong found
- 21,000 reports of known origin whose repeated clauses were split or merged, with and without edits,
  among deletions, insertions and moved sections. No pair or group crossed from one section to another.
- 10,000 texts in several scripts, reordered and given other spaces, accent encodings and listed
  typography. None changed a fee or a deadline, even with a minimum.
- 5,000 jobs with chains of relays, holidays and past deadlines. The printed lines added up and agreed
  with the JSON, and the waits and dates agreed with a separate count.
- About 60 odd forms of rates, amounts, dates and progress, such as exponents, strings, nulls and keys
  repeated through an escape. Each was read exactly or refused.
- A job through a link, a pipe and `-`, the program's output as its input, and a full or closed output.
- 200,000 words of real prose, cut anew into lines, sentences, paragraphs or pages, with edits
  throughout. Each took under 8 s, except chapters cut into passages of 300 words, which took 23 s.
- From another project: the reason for a refusal, and a job and its orders to JSON and back.
