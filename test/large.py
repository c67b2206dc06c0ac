#!/usr/bin/env python3
# Runs a long report in 23 languages through the built program, with changes whose truth is known.
import itertools
import json
import os
import random
import re
import subprocess
from collections import Counter

rng = random.Random(1)
vocabulary = [f"w{n}" for n in range(20_000)]
frequencies = list(itertools.accumulate(1 / (n + 1) for n in range(len(vocabulary))))


def new_words():
    return rng.choices(vocabulary, cum_weights=frequencies, k=rng.randint(20, 100))


old = [new_words() for _ in range(5_000)]

# Each passage of the new version, with the number that it had and whether it was edited.
new = []
for number, words in enumerate(old):
    fate = rng.random()
    if fate < 0.4:
        at = rng.randrange(len(words))
        new.append((words[:at] + ["changed"] + words[at + 1:], str(number), True))
    elif fate < 0.9:
        new.append((words, str(number), False))
    if rng.random() < 0.1:
        new.append((new_words(), None, False))
for _ in range(200):
    new.insert(rng.randrange(len(new)), new.pop(rng.randrange(len(new))))


def version(texts):
    return [{"number": str(n), "text": " ".join(words)} for n, words in enumerate(texts)]


def assignment(n, passages):
    return {
        "language": f"l{n}",
        "translator": "T",
        "purchase_order": f"PO-{n}",
        "rate": 0.2,
        "discounts": [{"min_similarity": 90, "pay_percent": 25}],
        "words_per_day": 2000,
        "deadline": "2027-06-01",
        "finished": [str(number) for number in range(min(n * 200, passages))],
        "relay": {"language": f"l{n - 1}"} if n % 4 else None,
        "minimum_charge": 15,
    }


def job_of(old_texts, new_texts):
    return json.dumps({
        "revised_on": "2027-01-07",
        "old_version": version(old_texts),
        "new_version": version(new_texts),
        "assignments": [assignment(n, len(old_texts)) for n in range(23)],
    })


def run(job, *options):
    command = [os.environ["PROGRAM"], *options]
    return subprocess.run(command, input=job, text=True, stdout=subprocess.PIPE, check=True).stdout


job = job_of(old, (words for words, _, _ in new))
orders = json.loads(run(job, "--json"))["orders"]
assert len(orders) == 23
for n, order in enumerate(orders):
    cents = 20 * sum(len(words) for words in old[:n * 200])
    for (words, was, is_edited), passage in zip(new, order["passages"]):
        assert passage.get("was", {}).get("number") == was, passage
        assert (passage["kind"] == "edited") == is_edited, passage
        if was is None or int(was) >= n * 200:
            cents += 20 * len(words)
        elif is_edited:
            cents += 5 * len(words)
    assert round(order["fee"]["amended"] * 100) == cents, order["fee"]

assert run(job).count("Amended fee") == 23


def numbers(passage):
    return [int(number) for number in passage.get("numbers") or [passage["number"]]]


# Each of 3,000 passages of 70 words is lightly edited, and many are split or merged too.
old = [rng.choices(vocabulary, cum_weights=frequencies, k=70) for _ in range(3_000)]
new, expected, start = [], [], 0
while start < len(old):
    kind = rng.choice(["edited", "split", "merged"]) if start + 10 <= len(old) else "edited"
    sources = range(start, start + (rng.randint(2, 10) if kind == "merged" else 1))
    words = [word for number in sources for word in old[number]]
    for offset in range(0, len(words), 70):
        words[offset + rng.randrange(70)] = "changed"
    parts = rng.randint(2, 10) if kind == "split" else 1
    expected.append((kind, list(sources), list(range(len(new), len(new) + parts))))
    new += [words[len(words) * n // parts:len(words) * (n + 1) // parts] for n in range(parts)]
    start = sources.stop

orders = json.loads(run(job_of(old, new), "--json"))["orders"]
assert len(orders) == 23
for order in orders:
    assert [(p["kind"], numbers(p["was"]), numbers(p)) for p in order["passages"]] == expected

# Every break is shifted and a passage is added, so one exact group has all the old passages.
words = [word for text in old for word in text]
new = [words[:35]] + [words[at:at + 70] for at in range(35, len(words), 70)] + [["added"]]
printed = run(job_of(old, new))
assert printed.count("0 unchanged, 0 moved, 0 edited, 1 new, 0 deleted, 1 regrouped\n") == 23
assert re.findall(r"^Top-up to the minimum charge +(.*)$", printed, re.MULTILINE) == ["14.80"] * 23


# A table of 6,000 rows has all its cells drawn again, so thousands of copies are out of their places.
def table():
    cells = [["Yes"], ["No"], ["Not", "applicable"]]
    return [text for row in range(6_000) for text in [[f"row{row}"]] + rng.choices(cells, k=4)]


old, new = table(), table()
job = json.loads(job_of(old, new))
del job["assignments"][1:]
passages = json.loads(run(json.dumps(job), "--json"))["orders"][0]["passages"]
for start in range(0, len(old), 5):
    row = range(start, start + 5)
    common = Counter(tuple(old[at]) for at in row) & Counter(tuple(new[at]) for at in row)
    kept = [at for at in row if "was" in passages[at] and numbers(passages[at]["was"])[0] in row]
    assert len(kept) == sum(common.values()), row
