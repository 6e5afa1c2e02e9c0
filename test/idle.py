#!/usr/bin/env python3
"""Checks that a waiting reviewer with nothing to take doesn't slow $PROGRAM down for everyone else.

Ann may not have any open listing. For each reason why, and each kind of traffic, a run in which she
waits has to take about as much CPU time as one in which she has left.
"""
import itertools
import json
import os
import subprocess
import threading

BACKLOG, ROUNDS = 4000, 20_000

with open("setup", "w") as file:
    json.dump({"categories": ["books", "toys"], "supervisors": ["sue"]}, file)
os.mkfifo("listings")


def message(kind, reviewer, **fields):
    return {"type": kind, "reviewer": reviewer, **fields}


def cpu_seconds(seller, traffic, ann_leaves):
    command = [os.environ["PROGRAM"], "setup", "listings", "--max-backlog", "100000"]
    worker = subprocess.Popen(command, stdin=subprocess.PIPE, stdout=subprocess.PIPE)
    watchdog = threading.Timer(120, worker.kill)
    watchdog.daemon = True
    watchdog.start()
    listings = open("listings", "wb")

    def send(pipe, lines, until, count):
        """Writes the lines, and reads on until `count` events have the type `until`."""
        text = "".join(json.dumps(line) + "\n" for line in lines).encode()
        writer = threading.Thread(target=lambda: (pipe.write(text), pipe.flush()), daemon=True)
        writer.start()
        while count > 0:
            event = json.loads(worker.stdout.readline())
            assert event["type"] != "refused", event
            count -= event["type"] == until
        writer.join()

    def upload(ids, seller):
        lines = [{"id": id, "seller": seller, "text": "Atlas"} for id in ids]
        send(listings, lines, "accepted", len(ids))

    upload([f"L{i}" for i in range(BACKLOG)], seller)
    anns_offers = 0 if seller == "ann" else BACKLOG
    lines = [message("ready", "ann")]
    lines += [message("vote", "ann", offer=i + 1, category="books") for i in range(anns_offers)]
    lines += [message("leave", "ann")] * ann_leaves
    send(worker.stdin, lines + [message("disqualify", "di", supervisor="sue")], "record", 1)

    lines = []
    if traffic == "listings and rulings":
        ids = [f"N{i}" for i in range(ROUNDS)]
        upload(ids, "ann")
        lines = [{"type": "rule", "supervisor": "sue", "listing": id, "category": "toys"} for id in ids]
    else:
        for i in range(ROUNDS):
            lines.append(message("ready", f"r{i}"))
            if traffic == "votes":  # Each vote leads to a second offer, which is given up.
                offer, category = anns_offers + 2 * i + 1, ["books", "toys"][i % 2]
                lines.append(message("vote", f"r{i}", offer=offer, category=category))
            lines.append(message("leave", f"r{i}"))
    send(worker.stdin, lines + [message("disqualify", "ed", supervisor="sue")], "record", 1)

    watchdog.cancel()
    worker.kill()
    usage = os.wait4(worker.pid, 0)[2]
    listings.close()
    return usage.ru_utime + usage.ru_stime


too_slow = []
for seller, traffic in itertools.product(["ann", "sam"], ["listings and rulings", "visits", "votes"]):
    waiting, away = (cpu_seconds(seller, traffic, ann_leaves) for ann_leaves in (False, True))
    reason = "sells" if seller == "ann" else "has voted on"
    if waiting > 3 * away + 0.5:
        too_slow.append(f"Ann {reason} them all; {traffic}: {waiting:.1f} s, against {away:.1f} s")
assert not too_slow, "\n".join(too_slow)
