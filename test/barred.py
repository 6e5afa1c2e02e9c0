#!/usr/bin/env python3
"""Checks that a reviewer who may not take the oldest listings doesn't slow $PROGRAM down."""
import itertools
import json
import os
import resource
import subprocess


def message(kind, reviewer, **fields):
    return {"type": kind, "reviewer": reviewer, **fields}


def write_listings(old_sellers, new_count):
    """Lists an Atlas for each of these sellers, and then Max's Kites."""
    listings = [(seller, "Atlas") for seller in old_sellers] + [("max", "Kite")] * new_count
    with open("listings", "w") as file:
        for i, (seller, text) in enumerate(listings):
            print(json.dumps({"id": f"L{i}", "seller": seller, "text": text}), file=file)


def numbered(messages):
    """Gives each vote its offer's number, as each `ready` and each vote leads to one offer."""
    held, last_offer = {}, 0
    for sent in messages:
        yield {**sent, "offer": held[sent["reviewer"]]} if sent["type"] == "vote" else sent
        if sent["type"] in ["ready", "vote"]:
            last_offer += 1
            held[sent["reviewer"]] = last_offer


def cpu_seconds(messages, *options):
    text = "".join(json.dumps(sent) + "\n" for sent in numbered(messages))
    command = [os.environ["PROGRAM"], "setup", "listings", "--max-backlog", "500000", *options]
    before = resource.getrusage(resource.RUSAGE_CHILDREN)
    ended = subprocess.run(command, input=text, capture_output=True, text=True, timeout=120)
    after = resource.getrusage(resource.RUSAGE_CHILDREN)
    assert ended.returncode == 1 and '"refused"' not in ended.stdout, ended.stderr
    return after.ru_utime + after.ru_stime - before.ru_utime - before.ru_stime


def shift(reviewer, votes, after_each=()):
    vote = message("vote", reviewer, category="toys")
    return [message("ready", reviewer), *[vote, *after_each] * votes, message("leave", reviewer)]


def edit(seller, number, text="Road atlas"):
    return {"type": "edit", "seller": seller, "listing": f"L{number}", "text": text}


too_slow = []


def compare(case, seconds, usual):
    if seconds > 3 * usual + 0.5:
        too_slow.append(f"{case}: {seconds:.1f} s, against {usual:.1f} s")


with open("setup", "w") as file:
    json.dump({"categories": ["books", "toys"], "supervisors": ["sue"]}, file)

write_listings(["sam"] * 200_000, 2000)
usual = cpu_seconds(shift("ann", 2000), "--margin", "1")
compare("Sam sells the first 200,000", cpu_seconds(shift("sam", 2000), "--margin", "1"), usual)
write_listings(["sam"] * 20_000, 0)
compare("Ann votes on each of 20,000", cpu_seconds(shift("ann", 20_000)), usual)

# Why Ann can't have any old listing: who sells them, and the messages that come first.
OLD, NEW = 20_000, 10_000
REASONS = {
    "sells them": (["ann"] * OLD, []),
    "has voted on them": (["sam"] * OLD, shift("ann", OLD)),
    "voted before an edit": (["sam"] * OLD, shift("ann", OLD) + [edit("sam", i) for i in range(OLD)]),
    "sells half, and has voted on half": (["ann", "sam"] * (OLD // 2), shift("ann", OLD // 2)),
    "sells half, and half need no opinion": (
        ["ann", "sam"] * (OLD // 2),
        shift("bob", OLD) + shift("cy", OLD) + [edit("ann", i) for i in range(0, OLD, 2)],
    ),
}


def interruptions(first_seller):
    """What may happen between two of Ann's votes."""
    visits = itertools.product(["ready", "leave"], ["di", "ed", "flo"])
    return {
        "nothing": [],
        "a break": [message("leave", "ann"), message("ready", "ann")],
        "others take the oldest and give it up": [message(kind, name) for kind, name in visits],
        "the oldest is edited": [edit(first_seller, 0, text) for text in ["Map", "Globe"]],
    }


# Each of these is less work than the very first run.
for reason, (sellers, opening) in REASONS.items():
    write_listings(sellers, NEW + 1)
    for between, messages in interruptions(sellers[0]).items():
        seconds = cpu_seconds(opening + shift("ann", NEW, messages), "--margin", "3", "--max-votes", "2")
        compare(f"Ann {reason}; between votes, {between}", seconds, usual)

assert not too_slow, "\n".join(too_slow)
