#!/usr/bin/env python3
"""Runs the built program, $PROGRAM, against a crowd that all answers at once, and audits its output.

usage: crowd.py [LISTINGS [REVIEWERS [OPTION...]]]

Most reviewers are careful, one in ten guesses, and now and then someone walks off with an offer.
"""
import collections
import json
import os
import queue
import random
import sys

from harness import in_background, listing, message, ruling, send, start, write_listings, write_setup

LISTINGS = int(sys.argv[1]) if len(sys.argv) > 1 else 20_000
REVIEWERS = [f"r{i}" for i in range(int(sys.argv[2]) if len(sys.argv) > 2 else 100)]
GUESSERS = set(REVIEWERS[::10])
CATEGORIES = ["books", "toys", "tools", "home", "garden"]
MARGIN, MAX_BACKLOG = 4, 1000
OPTIONS = ["--timeout", "1s", "--seed", "1", "--escalate-after", "20s", *sys.argv[3:]]

rng = random.Random(1)
# A listing's text gives away its category and its id, which the crowd and the audit need.
truth = {f"L{i}": rng.choice(CATEGORIES) for i in range(LISTINGS)}
seller = {name: rng.choice(REVIEWERS) for name in truth}
questions = [{"text": f"{c} Q{i}", "category": c} for i, c in enumerate(CATEGORIES * 40)]
write_setup(CATEGORIES, questions=questions)
os.mkfifo("listings")

outbox = queue.Queue()
weight = collections.defaultdict(lambda: 1)
backlog, settled, seen = set(), {}, collections.Counter()


def send_outbox(worker):
    while True:
        send(worker, outbox.get())


def answer(offer):
    reviewer, (category, name) = offer["reviewer"], offer["text"].split()
    assert seller.get(name) != reviewer and weight[reviewer] > 0, offer
    if rng.random() < 0.0005:
        return
    if reviewer in GUESSERS or rng.random() < 0.1:
        category = rng.choice(CATEGORIES)
    outbox.put(message("vote", reviewer, offer=offer["offer"], category=category))


def audit(decision):
    name, votes = decision["listing"], decision["votes"]
    backlog.remove(name)
    settled[name] = decision["category"]
    voters = {vote["reviewer"] for vote in votes}
    assert len(voters) == len(votes) and seller[name] not in voters, decision
    totals = dict.fromkeys(CATEGORIES, 0)
    for vote in votes:
        assert vote["weight"] == weight[vote["reviewer"]], decision
        totals[vote["category"]] += vote["weight"]
    lead = totals.pop(decision["category"]) - max(totals.values())
    assert lead >= MARGIN or decision["supervisor"] == "sue", decision
    seen["votes"] += len(votes)


with start(*OPTIONS, seconds=300) as worker:
    in_background(lambda: write_listings(listing(name, seller[name], f"{truth[name]} {name}") for name in truth))
    in_background(lambda: send_outbox(worker))
    for reviewer in REVIEWERS:
        outbox.put(message("ready", reviewer))
    for line in worker.stdout:
        event = json.loads(line)
        kind = event["type"]
        seen[kind] += 1
        if kind == "accepted":
            backlog.add(event["listing"])
            assert event["backlog"] == len(backlog), event
            assert len(backlog) <= MAX_BACKLOG or "--max-backlog" in OPTIONS, event
        elif kind == "offer":
            answer(event)
        elif kind == "taken_back" and event["reason"] == "timed_out":
            seen["timed_out"] += 1
            outbox.put(message("ready", event["reviewer"]))
        elif kind == "record":
            weight[event["reviewer"]] = event["weight"]
        elif kind == "escalated":
            name = event["listing"]
            outbox.put(ruling(name, truth[name]))
        elif kind == "settled":
            audit(event)
    assert worker.wait() == 0

right = sum(settled[name] == category for name, category in truth.items())
disqualified = {reviewer for reviewer in REVIEWERS if weight[reviewer] == 0}
print(dict(seen))
print(f"{right} of {LISTINGS} right; {len(disqualified & GUESSERS)} of {len(GUESSERS)} guessers and",
      f"{len(disqualified - GUESSERS)} others disqualified")
assert seen["settled"] == LISTINGS and right >= 0.99 * LISTINGS
assert seen["votes"] < 4 * LISTINGS, "trust should make listings cheaper than four newcomers' votes"
assert len(disqualified & GUESSERS) >= 0.8 * len(GUESSERS) and seen["timed_out"] > 0
