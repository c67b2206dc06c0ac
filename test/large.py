#!/usr/bin/env python3
# Runs a long report in 23 languages through the built program, with changes whose truth is known.
import itertools
import json
import os
import random
import subprocess

rng = random.Random(1)
vocabulary = [f"w{n}" for n in range(20_000)]
frequencies = list(itertools.accumulate(1 / (n + 1) for n in range(len(vocabulary))))


def new_words():
    return rng.choices(vocabulary, cum_weights=frequencies, k=rng.randint(20, 100))


old = [new_words() for _ in range(5_000)]

# Each passage of the new version, with the number that it had and whether it was edited.
new = []
for number, words in enumerate(old):
    fate = rng.random()
    if fate < 0.4:
        at = rng.randrange(len(words))
        new.append((words[:at] + ["changed"] + words[at + 1:], str(number), True))
    elif fate < 0.9:
        new.append((words, str(number), False))
    if rng.random() < 0.1:
        new.append((new_words(), None, False))
for _ in range(200):
    new.insert(rng.randrange(len(new)), new.pop(rng.randrange(len(new))))


def version(texts):
    return [{"number": str(n), "text": " ".join(words)} for n, words in enumerate(texts)]


def assignment(n):
    return {
        "language": f"l{n}",
        "translator": "T",
        "purchase_order": f"PO-{n}",
        "rate": 0.2,
        "discounts": [{"min_similarity": 90, "pay_percent": 25}],
        "words_per_day": 2000,
        "deadline": "2027-06-01",
        "finished": [str(number) for number in range(n * 200)],
        "relay": {"language": f"l{n - 1}"} if n % 4 else None,
    }


job = json.dumps({
    "revised_on": "2027-01-07",
    "old_version": version(old),
    "new_version": version(words for words, _, _ in new),
    "assignments": [assignment(n) for n in range(23)],
})


def run(*options):
    command = [os.environ["PROGRAM"], *options]
    return subprocess.run(command, input=job, text=True, stdout=subprocess.PIPE, check=True).stdout


orders = json.loads(run("--json"))["orders"]
assert len(orders) == 23
for n, order in enumerate(orders):
    cents = 20 * sum(len(words) for words in old[:n * 200])
    for (words, was, is_edited), passage in zip(new, order["passages"]):
        assert passage.get("was", {}).get("number") == was, passage
        assert (passage["kind"] == "edited") == is_edited, passage
        if was is None or int(was) >= n * 200:
            cents += 20 * len(words)
        elif is_edited:
            cents += 5 * len(words)
    assert round(order["fee"]["amended"] * 100) == cents, order["fee"]

assert run().count("Amended fee") == 23
