# Source Text Changed Again

A library, with a small command, that amends translators' purchase orders and deadlines when a
document is revised mid-job. It aligns the two versions by word edit distance, and prices each
language on that translator's progress, rate and discount bands.

    stet build
    tmp/main examples/report.json           # prints the orders in examples/report.txt
    tmp/main --json examples/report.json    # the same as JSON, with unchanged passages too

With no file, it reads standard input. It exits with 1 if the job is refused, 2 for a wrong option
or a file that can't be read, and 3 if output was lost.

To use the library, build or decode a `Job` (src/job.stet) and pass it to `amend`
(src/amendment.stet), which does no input or output. From a file in this project:

```stet
import io
import json
import /src/amendment
import /src/job { Job }

fn main() {
  revision = json.decode_strict<Job>(io.read_stdin())
  for order in amendment.amend(revision).orders {
    Console.print("{order.language}: {order.fee.amended} by {order.extension.amended_deadline}")
  }
}
```

## The job
[examples/report.json](examples/report.json) is a whole one. An unknown field is refused.

| Field | Meaning |
|-|-|
| `old_version`, `new_version` | Passages in order. Each has a `text` and a `number`, which is a string such as `"3a"` |
| `revised_on` | The date of the new version |
| `holidays` | Optional. Dates on which nobody works |
| `currency` | Optional. A label, `EUR` by default. Amounts have two decimal places |
| `min_similarity` | Optional. How alike two passages must be to count as an edit, 50 (%) by default |
| `assignments` | One for each language, with the fields below |
| `language`, `translator`, `purchase_order` | Names |
| `rate` | The price of a word, with up to four decimal places |
| `words_per_day`, `deadline` | The agreed pace and date |
| `discounts` | Optional. Bands, each with a `min_similarity` and the `pay_percent` of the rate that it earns |
| `finished` | Optional. The old numbers of the passages that are translated |
| `started` | Optional. The words done of others, by old number |
| `relay` | Optional. The `language` that this one is translated from, and that text's `length_percent` of the original's (1 to 1000, 100 by default) |

## How it is priced
The agreed fee is the old version's words at the rate. Then, for each passage:

| Passage | Credited | Band for its words in the new version |
|-|-|-|
| Unchanged or moved | Nothing | Carried over, at no charge |
| Edited, finished | Nothing | The highest discount band that its similarity reaches, or else the full rate |
| Edited, partly done | The words not done | That band for the share that was done, and the full rate for the rest |
| Edited, not started | All its words | The full rate |
| New | | The full rate |
| Deleted | The words not done | |

Similarity is 100% less the edit distance as a share of the longer passage, rounded down. The
deadline moves by the working days that the charged words take, less the credited ones. A relay
language also gets all the days of the language that it works from. [NOTES.md](NOTES.md) has the
finer rules and the open questions.

## What is proved, and what is tested
Proved, for every call that returns an answer:
- An amended fee is never less than the price of the words that the translator reported as done.
- The credit is for exactly the words not done in deleted and edited passages, and the amended fee
  is the agreed one, less the credit, plus each band's words at its price.
- The bands' words add up to the new version's, and so do each passage's. The "carried over" band
  costs nothing, and has just the words of the unchanged and moved passages.
- No passage has two partners. A passage is unchanged or moved only if its partner has the same
  words, and no text is deleted or edited in the old version while it is new or edited in the new.
  If every passage is unchanged or moved, the fee stays as agreed.
- A passage gets a discount only if it reaches that band's similarity, and for no more than the
  share of its old text that was done.
- The edit distance is Levenshtein's, over words.
- A deadline never comes forward. Extending one adds exactly the working days asked for, and keeps
  it no earlier than one that was due no later and gets no more days.
- Along a chain of relays, each language's days are its own plus all of its source's.

Only tested, by examples and against slow models on random jobs:
- splitting and counting words, the similarity percentage, which edited passages are paired, and
  which are labeled as moved
- that an order is priced on its own assignment's terms, which discount line its words are added to,
  and its list of passages
- how much time each band takes, which days are working days, and that each order is given the days
  of the right relay language
- that good jobs are accepted and bad ones refused, and the JSON and printed forms

Indexes and sums are checked at run time. test/large.py prices 5,000 passages (300,000 words) in 23
languages, in a second or two for each run. Pairing is quadratic in the number of changed passages:
30,000 edited ones took 26 s, and 3,000 that were all reorderings of the same words took 43 s.
