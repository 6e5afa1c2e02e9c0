#!/usr/bin/env python3
"""Checks that a reviewer who may not take the oldest listings doesn't slow $PROGRAM down."""
import json
import os
import resource
import subprocess


def message(kind, reviewer, **fields):
    return {"type": kind, "reviewer": reviewer, **fields}


def write_listings(old_sellers, new_count):
    """Lists an Atlas for each of these sellers, and then Max's Kites."""
    listings = [(seller, "Atlas") for seller in old_sellers] + [("max", "Kite")] * new_count
    with open("listings", "w") as file:
        for i, (seller, text) in enumerate(listings):
            print(json.dumps({"id": f"L{i}", "seller": seller, "text": text}), file=file)


def numbered(messages):
    """Gives each vote its offer's number, as each `ready` and each vote leads to one offer."""
    held, last_offer = {}, 0
    for sent in messages:
        yield {**sent, "offer": held[sent["reviewer"]]} if sent["type"] == "vote" else sent
        if sent["type"] in ["ready", "vote"]:
            last_offer += 1
            held[sent["reviewer"]] = last_offer


def cpu_seconds(messages, *options):
    text = "".join(json.dumps(sent) + "\n" for sent in numbered(messages))
    command = [os.environ["PROGRAM"], "setup", "listings", "--max-backlog", "500000", *options]
    before = resource.getrusage(resource.RUSAGE_CHILDREN)
    ended = subprocess.run(command, input=text, capture_output=True, text=True, timeout=120)
    after = resource.getrusage(resource.RUSAGE_CHILDREN)
    assert ended.returncode == 1 and '"refused"' not in ended.stdout, ended.stderr
    return after.ru_utime + after.ru_stime - before.ru_utime - before.ru_stime


def shift(reviewer, votes):
    vote = message("vote", reviewer, category="toys")
    return [message("ready", reviewer), *[vote] * votes, message("leave", reviewer)]


too_slow = []


def compare(case, seconds, usual):
    if seconds > 3 * usual + 0.5:
        too_slow.append(f"{case}: {seconds:.1f} s, against {usual:.1f} s")


with open("setup", "w") as file:
    json.dump({"categories": ["books", "toys"], "supervisors": ["sue"]}, file)

write_listings(["sam"] * 200_000, 2000)
usual = cpu_seconds(shift("ann", 2000), "--margin", "1")
compare("Sam sells the first 200,000", cpu_seconds(shift("sam", 2000), "--margin", "1"), usual)
write_listings(["sam"] * 20_000, 0)
compare("Ann votes on each of 20,000", cpu_seconds(shift("ann", 20_000)), usual)

assert not too_slow, "\n".join(too_slow)
