#!/usr/bin/env python3
"""Checks that a waiting reviewer with nothing to take doesn't slow $PROGRAM down for everyone else.

Ann may not have any open listing. For each reason why, and each kind of traffic, a run in which she
waits has to take about as much CPU time as one in which she has left.
"""
import itertools
import json
import os

from harness import cpu_seconds, in_background, is_too_slow, json_lines, listing, message, ruling, start, write_setup

BACKLOG, ROUNDS = 4000, 20_000

write_setup()
os.mkfifo("listings")


def work(seller, traffic, ann_leaves):
    with start("--max-backlog", "100000", seconds=120) as worker, open("listings", "wb") as listings:
        send_traffic(worker, listings, seller, traffic, ann_leaves)


def send_traffic(worker, listings, seller, traffic, ann_leaves):
    def send(pipe, lines, until, count):
        """Writes the lines, and reads on until `count` events have the type `until`."""
        text = json_lines(lines).encode()
        writer = in_background(lambda: (pipe.write(text), pipe.flush()))
        while count > 0:
            event = json.loads(worker.stdout.readline())
            assert event["type"] != "refused", event
            count -= event["type"] == until
        writer.join()

    def upload(ids, seller):
        send(listings, [listing(id, seller) for id in ids], "accepted", len(ids))

    upload([f"L{i}" for i in range(BACKLOG)], seller)
    anns_offers = 0 if seller == "ann" else BACKLOG
    lines = [message("ready", "ann")]
    lines += [message("vote", "ann", offer=i + 1, category="books") for i in range(anns_offers)]
    lines += [message("leave", "ann")] * ann_leaves
    send(worker.stdin, lines + [message("disqualify", "di", supervisor="sue")], "record", 1)

    lines = []
    if traffic == "listings and rulings":
        ids = [f"N{i}" for i in range(ROUNDS)]
        upload(ids, "ann")
        lines = [ruling(id, "toys") for id in ids]
    else:
        for i in range(ROUNDS):
            lines.append(message("ready", f"r{i}"))
            if traffic == "votes":  # Each vote leads to a second offer, which is given up.
                offer, category = anns_offers + 2 * i + 1, ["books", "toys"][i % 2]
                lines.append(message("vote", f"r{i}", offer=offer, category=category))
            lines.append(message("leave", f"r{i}"))
    send(worker.stdin, lines + [message("disqualify", "ed", supervisor="sue")], "record", 1)


too_slow = []
for seller, traffic in itertools.product(["ann", "sam"], ["listings and rulings", "visits", "votes"]):
    waiting, away = (cpu_seconds(work, seller, traffic, ann_leaves) for ann_leaves in (False, True))
    reason = "sells" if seller == "ann" else "has voted on"
    if is_too_slow(waiting, away):
        too_slow.append(f"Ann {reason} them all; {traffic}: {waiting:.1f} s, against {away:.1f} s")
assert not too_slow, "\n".join(too_slow)
