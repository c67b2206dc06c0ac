# Source Text Changed Again

This is a library, with a small command, for a language service whose document is revised while it is
being translated. You give it both versions, and each translator's terms and progress. It works out
which passages were moved, edited, added or deleted, and returns each language's amended fee and
deadline. Finished work is always paid for, deleted text that nobody started is credited, and a
passage that merely moved costs nothing extra.

## A first order
These commands build the program and price a small job. Its translator has finished only passage 1.

```sh
stet build
tmp/main <<'END'
{
  "revised_on": "2027-01-07",
  "old_version": [
    {"number": "1", "text": "Landings fell by 4% in 2025."},
    {"number": "2", "text": "The pilot scheme will end in June."},
    {"number": "3", "text": "Member States supplied the data."}
  ],
  "new_version": [
    {"number": "1", "text": "Landings fell by 6% in 2025."},
    {"number": "2", "text": "Member States supplied the data."},
    {"number": "3", "text": "Several ports have asked for aid until the spring."}
  ],
  "assignments": [{
    "language": "de",
    "translator": "Jonas Weber",
    "purchase_order": "PO-1041",
    "rate": 0.20,
    "discounts": [{"min_similarity": 75, "pay_percent": 50}],
    "words_per_day": 2000,
    "deadline": "2027-01-15",
    "finished": ["1"]
  }]
}
END
```

They print this order. The edit to the finished passage is paid at half the rate, the new passage is
paid in full, and the deleted one is credited, since it wasn't started.

```text
Amended order PO-1041: de, Jonas Weber
Source revised on 2027-01-07. EUR 0.2000 a word
Passages: 1 unchanged, 0 moved, 1 edited, 1 new, 1 deleted

Old  New  Change             Done  Credited  Words by band
1    1    edited, 83% alike   6/6         0  6 at 50% (75%+ alike)
-    3    new                   -         -  9 at the full rate
2    -    deleted             0/7         7  -

                                  Words    EUR
Agreed fee                           18   3.60
Credit for work not done              7  -1.40
New version, carried over             5   0.00
New version, at 50% (75%+ alike)      6   0.60
New version, at the full rate         9   1.80
Amended fee                               4.60

Deadline: 2027-01-18, was 2027-01-15 (1 working day more)
```

To read the job from a file, name it, as in `tmp/main examples/report.json`. With `--json`, the
orders are printed as JSON, and list the unchanged passages too. The command exits with 1 if the job
is refused, with 2 for a wrong option or a file that can't be read, and with 3 if output was lost.

Before you rely on an order, read the [limits](#limits), and
[what is proved and what is only tested](#what-is-proved-and-what-is-tested).

## The library
To use the library, run `stet add DIR service/amend` in your project, where DIR is this folder. Then
build or decode a `Job`, and pass it to `orders`, which does no input or output.
[amend.stet](amend.stet) lists all that a caller can use.

```stet
import io
import json
import service/amend { Job }

fn main() {
  revision = json.decode_strict<Job>(io.read_stdin())
  for order in amend.orders(revision).orders {
    Console.print("{order.language}: {order.fee.amended} by {order.extension.amended_deadline}")
  }
}
```

## The job
A job has the fields below, and an unknown field is refused. [examples/report.json](examples/report.json)
has two languages, one of them a relay, and [examples/report.txt](examples/report.txt) has their orders.

| Field | Meaning |
|-|-|
| `old_version`, `new_version` | Passages in order. Each has a `text` and a `number`, which is a string such as `"3a"` |
| `revised_on` | The date of the new version |
| `holidays` | Optional. Dates on which nobody works |
| `currency` | Optional. A label, `EUR` by default. Amounts have two decimal places |
| `min_similarity` | Optional. How alike two passages must be to count as an edit, 50 (%) by default |
| `assignments` | One for each language, with the fields below |
| `language`, `translator`, `purchase_order` | Names |
| `rate` | The price of a word, with up to four decimal places |
| `words_per_day`, `deadline` | The agreed pace and date |
| `discounts` | Optional. Bands, each with a `min_similarity` and the `pay_percent` of the rate that it earns |
| `minimum_charge` | Optional. The least that a revision earns, as an amount in the job's currency. It is 0 by default, and can't be negative |
| `finished` | Optional. The old numbers of the passages that are translated |
| `started` | Optional. The words done of others, by old number |
| `relay` | Optional. The `language` that this one is translated from, and that text's `length_percent` of the original's (1 to 1000, 100 by default) |

A whole job is refused, with the first reason found, if:
- a passage number, a language, a finished passage or a band's start is given twice
- progress names an unknown passage, has more words than the passage, or is both finished and started
- a band that pays under 100% starts below `min_similarity`, where it could silently be missed
- a relay language is missing, is due after the one that works from it, or leads round in a circle
- a `minimum_charge` is negative, or has more than two decimal places
- an amount or a date is too large to hold

## How it is priced
The agreed fee is the old version's words at the rate. Then, for each passage:

| Passage | Credited | Band for its words in the new version |
|-|-|-|
| Unchanged or moved | Nothing | Carried over, at no charge |
| Edited, finished | Nothing | The highest discount band that its similarity reaches, or else the full rate |
| Edited, partly done | The words not done | That band for the share that was done, rounded down to whole words, and the full rate for the rest |
| Edited, not started | All its words | The full rate |
| New | | The full rate |
| Deleted | The words not done | |

Similarity is 100% less the edit distance as a share of the longer passage, rounded down, so an edit is
at most 99% alike. A passage that is less alike than `min_similarity` is one deleted passage and one
new one. A passage that was both moved and edited is priced as edited.

Working days are Monday to Friday, except the job's holidays, and part of a day counts as a whole one.
A language's own extra working days are the larger of:
- the days that the charged words take, less the credited words
- the days that the charged words alone take, less the days left. Those are the working days after
  the revision, up to and including the agreed deadline.

A relay language also gets all the extra working days of the language that it works from.
[NOTES.md](NOTES.md) has the finer rules.

## The minimum charge
An order's **charges** are the sum of its "New version" lines, as rounded. If they come to less than
the assignment's `minimum_charge`, even to 0.00, the difference is a **top-up**, which is added to the
amended fee. The credit plays no part in that comparison, and is still given in full. A relay's
`length_percent` doesn't scale the minimum. With a minimum of 15.00:

                                   Words     EUR
    Agreed fee                       120   24.00
    Credit for work not done          60  -12.00
    New version, carried over         60    0.00
    New version, at the full rate     60   12.00
    Top-up to the minimum charge            3.00
    Amended fee                            27.00

In JSON and in the library's `Fee`, it is `top_up`, and isn't one of the `charges`. If there is none,
the line and the JSON field are left out, and the library gives `none`.

**There is no top-up if every word of the new version is carried over, and the translator had done no
word of any deleted passage.** Each language goes by its own progress. So moving, splitting or merging
passages, the typography listed below, passages with no words and deleting text that wasn't started
never raise a fee. Any other revision earns the minimum, even one that only deletes text that was begun.

## Repeated text
A translator may have done only one copy of a repeated text, so it matters which copy is which.

A **landmark** is either end of the document, or a passage or group that has a clear partner, whether
it is unchanged, edited or moved. A **section** is what lies between the same two landmarks in both
versions, and it is **redrawn** if only the breaks between its passages changed. For a redrawn
section, a repeated passage is a landmark too once it is paired, as the same header above two tables
is. Passages with no words are listed, but play no part in how the others are matched.

A clause that stays within its section keeps that section's copy, even if it was swapped with another
or edited too. But a partner that is more alike comes first, wherever it stands. Where the landmarks
leave a choice of copy, each passage of the section is paired with the one in its place, if that gives
pairs that are just as alike.

## Split and merged passages
A **run** is one or more consecutive passages of a version. It steps over passages with no words,
which are listed by themselves, and may have partners of their own. A **group** matches an old run
with a new one. It is `split` (one passage to several), `merged` (several to one) or `regrouped`
(several to several).

Passages are matched by their text, never by their numbers, in three steps, each among those left:
1. Identical passages are paired.
2. Runs with the same words form an exact group of any size, unless it can be cut into smaller exact
   matches. A section is matched where it stands if none of its passages is paired, and it has the
   same words in the same order in both versions. Then the group with most words goes first.
3. Edited pairs compete with edited groups, which match one passage with a run of two to ten, and
   must also reach `min_similarity`. Each passage of the run must belong: leaving it out would raise
   the edit distance by more than a third of its words. The most similar match goes first, and then
   the one with fewest passages.

But if both versions have the same words in the same order, divided differently, then the passages
with words are matched where they stand, in the smallest exact pairs and groups.

A group is measured, priced and timed as if each run were one passage, whose words done are the sum
of its passages'. So an exact group is carried over, and an edited one is priced as an edit. It has
one row, where its first new passage would be, and is counted once, under its own kind:

    Old  New  Change                       Done  Credited  Words by band
    1    3+4  moved and split, 98% alike  0/120       120  122 at the full rate

In JSON and in the library's `Change`, a group and its `was` each have a list, `numbers`, in place of
`number`. An exact group's similarity is 100.

## Typography
Words are counted and compared as if both versions had first been changed like this:

| Characters | Become |
|-|-|
| The invisible U+00AD, U+200B, U+2060 and U+FEFF | Nothing, so a passage of these alone has no words |
| The curly single marks U+2018 and U+2019 | `'` |
| The curly double marks U+201C and U+201D | `"` |
| The hyphens U+2010 and U+2011 | `-` |

That is the whole list. A change of guillemets, low quotation marks, dashes or case is an edit.

## Limits
The ones that you are most likely to meet come first.

### Edits and later revisions
- **Cutting text from a passage is priced as an edit,** though there is nothing new to translate. If a
  finished passage loses its second half, the first is charged for as 50% alike. Likewise, adding text
  to a passage is an edit of all of it. Either earns the minimum, even if it wasn't started.
- **A second revision** is priced as a job of its own, from the version before it. It knows nothing
  of the first one's discounts, or of the deleted work that it paid for. So its amended fee isn't
  the total owed: add its change in fee to the earlier order. It earns a minimum charge of its own.
- **An added copy of finished text** is new, at the full rate. A band that starts at 100% is
  accepted, but never used.
- **A discount can cover work that is no use.** The job doesn't say which words of a half-done passage
  are done, so their share is discounted even if the edit removed them.

### Passages that are divided differently
- **A move elsewhere can make a redivision cost money,** and so can any other change. Identical
  passages are then paired first, which can keep a group from forming. [A B] [A] [C] to [A] [B] [A C]
  is only free by itself.
- **A redrawn table can be charged for** if a word in its section changes too, or if one of its cells is
  paired with an identical passage. The group with most words can then straddle two rows, and leave
  cells out.
- **Edited text that is regrouped** from several passages to several doesn't form one group. Nor does
  an edited passage with more than ten parts. They are priced as the pairs and smaller groups in them.
- **Parts that aren't side by side** don't form one group. If a finished passage is cut in half and
  other text is put between the halves, it can be paid for twice, though none of its words changed.
- **One large group widens every row of a printed order,** since its numbers are all listed. Merging
  60 cells makes lines of over 200 characters.

### Which copy of a repeated text is which
- **Where two copies fit equally well,** as identical neighbors do, the choice is a guess, which goes
  by their order. If [H] [A] [A] [Z] loses an A, the first is kept, whichever was finished.
- **A job doesn't mark its headings,** so a heading is a landmark like any other. A clause that crossed
  a landmark is given the copy that has fewest to cross. If it crossed several, or its neighbors were
  deleted, that can be a copy under another heading.
- **Groups don't help to tell identical passages apart,** since those are paired before any group is
  found. If only a group beside it shows which copy is which, the wrong one can be paired. That can
  change a fee, or keep a group from forming.

### Words and punctuation
- **A break beside punctuation that stands alone** can change the words, since each passage is read
  by itself. Cutting "yes — no" before the dash moves it from one word to the other, which is an edit.
- **Punctuation alone can earn the whole minimum.** Such a break does, and so does deleting a finished
  passage of `* * *`, which is one word.
- **Some spaces do count.** `f( x )` isn't the same as `f(x)`, nor `das » Wort « und` as
  `das »Wort« und`.
- **Text written without spaces,** such as Chinese, is accepted, but each unspaced run of it counts
  as one word. A whole passage can be priced as one word, and the order gives no warning.

### Speed
An ordinary job takes seconds at most. test/large.py prices 5,000 passages (300,000 words) in 23
languages, in a second or two for each run. 3,000 lightly edited passages of 70 words took 0.5 s, or
1 s if each was split as well.

- **Matching is quadratic in the number of changed passages.** 30,000 edited ones took 21 s, or 23 s
  with a tenth of them split.
- **It is slowest when they all share their words.** 10,000 table rows, each reworded the same way,
  took 33 s, and 3,000 reorderings of the same 40 words took 37 s. 6,000 cells, merged in pairs into
  the same edited text, took 7 s. A table of 24,000 repeated cells, all drawn again, took 3 s.
- **A low `min_similarity` is slow.** 3,000 rewritten passages of 70 words took under a second, but
  29 s with a `min_similarity` of 30, and 167 s with 10.
- **Very long passages are slow.** One word changed in a single passage of 50,000 words took 16 s, and
  of 150,000 words 156 s. 100 wholly rewritten passages of 2,000 words took 130 s.

## What is proved, and what is tested
It is proved that each fee and deadline follows exactly from how the passages were matched, and that
finished work is always paid for. How a text is split into words, and which match is chosen when
several would do, are only tested.

The proofs cover every call that returns orders, from the library or the command. They begin with
each passage's words, and end before the orders are printed. The claims are on `amend` in
src/amendment.stet, and their terms are in src/rules.stet.

**Of the rules in NOTES.md,** this much is proved:

| Rule | What is proved |
|-|-|
| 1 | An amended fee is never less than the price of the words that the translator reported as done |
| 2 | What wasn't done of an old passage is credited, unless it, or a run that it's in, has the same words as a new passage or run. No more words are paid for than those done plus those of the new version. A top-up is extra, and can outweigh the credit |
| 3 | If a revision does nothing but move and renumber passages, no fee or deadline changes. That isn't proved for a move among other changes |
| 4 | The bands' words add up to the new version's, and at least that many are charged for or left under the agreed fee |
| 5 | A discount is used only if some new passage or run is that similar to one that the translator had begun. The likeness may be to the part that wasn't done |
| 6 | A deadline never comes forward. A relay language is never due before its source, and still has its own extra days after the source's new deadline |
| 7 | The working days from the revision to the amended deadline are enough for the words that the order charges for. Unchanged text that is still to do isn't counted |
| 8 | If the whole new version has the same words in the same order, however it is divided, no fee or deadline changes. But a break beside a lone dash or bullet can change the words, as Limits says |
| 9 | An order lists each passage of either version exactly once |
| 10 | A top-up never lowers the fee, and never takes the charges past the minimum. No minimum changes an agreed fee, a credit, a "New version" line, a language's own extra days or another language's fee |
| 11 | If an order carries over every word of the new version, and shows no work done on what was deleted, its fee doesn't rise |

**None of this proves that the right copy of a repeated text is paired.** If the translator has
finished only one copy, the wrong choice can underpay or overpay, with all of the above still true.
That a clause keeps its section's copy, or its place, is only tested, on reports of known origin.
Limits says where the choice is a guess.

**Each order** is also proved to follow exactly from how the passages were matched:
- Each side of a group is a run, and no passage is in two pairs or groups. A pair or a group is
  carried over just when its sides have the same words. No passage's text is deleted or edited in
  the old version while it is new or edited in the new.
- The similarity of a pair or a group is the one described above, by Levenshtein's distance over
  words. No deleted passage is as similar as `min_similarity` to a new one. Each match reaches
  `min_similarity`, though where there are groups that rests on the check named below.
- The order has its own assignment's names, rate, bands and progress. The credit is for exactly the
  words not done in what was deleted or edited. Each discount's line has exactly the done share of
  the edits for which it is the highest band reached. The "carried over" line is free, and has just
  the unchanged and moved passages and the exact groups. The amended fee is the agreed one, less the
  credit, plus each line's words at its price, plus any top-up.
- Its top-up is exactly what the charges lack of its own minimum. There is none if they reach it, or
  if every word of the new version is carried over and no word was done of any deleted passage.
- Its own extra days are the larger of the two figures above. It waits for all the extra days of the
  language that it names as its relay, and for none otherwise. The deadline moves by just those
  working days, which are Monday to Friday without the job's holidays.
- It lists each passage or group of the new version and then each deleted passage, with its kind and
  the numbers, words done, credit and bands that the fee was worked out from.

**A job is always refused** if it repeats a number, a language or a band, has a discount below
`min_similarity`, or has progress that is unknown, contradictory or too large. So is one whose relay
language is missing or due later.

**The proofs stop short of these,** which are only tested, by examples and mostly by plain models too:
- Splitting a text into words, which `split` in src/words.stet defines. For rule 8, the same words
  are proved to cost nothing, but that the listed typography gives the same words is only tested.
- Finding groups in a revision that changes words or their order too: that none is missed, that a
  redrawn section is matched where it stands, which goes first, the limit of ten parts and that each
  part belongs.
- That an exact group is as small as it can be.
- Which partner a passage gets when several would do. A passage that is paired as moved is proved to
  be free, but among other changes a move can alter what is paired, and so the fee.
- Rule 12, that passages with no words change no fee and no deadline. It is proved that the steps that
  match the other passages are never given one.
- Which passages are labeled as moved.
- The rest of rule 10: that no minimum changes a relay's wait, an amended date or a list of passages.
- That a good job is accepted, and that the searches for edits, groups and nearer copies end.
- That a circle of relays is refused, and the reason that any refusal gives.
- Reading a job from JSON, the printed and JSON orders, and the exit codes.

**Checked at run time:** indexes and sums, that no passage is matched twice, that the search for
edits never stops partway along a chain, and that each match from the searches for groups is exact
or reaches `min_similarity`. The proofs of the alignment rely on those checks. If one failed, the
call would panic and return no orders.

## Finding your way in the code
src/amendment.stet takes a job through these stages.

| Stage | Where it is in src/ |
|-|-|
| Checking the job | job.stet |
| Splitting passages into words | words.stet |
| Matching the versions | matcher.stet sets the blank passages aside, and makes up to three passes through steps.stet. Its result is defined in alignment.stet |
| Working out fees | pricing.stet and tariff.stet |
| Working out deadlines | deadlines.stet and relay.stet |
| Listing the changes | changes.stet, whose list report.stet prints with the rest of the order |

Each .tests file is named for a module or a subject. Their shared helpers are in samples.tests,
random_jobs.tests and ranking.tests, and the slow model of fees and deadlines is in model.tests. To
check a change, run `stet prove --thorough` and then `stet test --thorough --scripts`.
