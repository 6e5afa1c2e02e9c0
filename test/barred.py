#!/usr/bin/env python3
"""Checks that a reviewer who may not take the oldest listings doesn't slow $PROGRAM down."""
import itertools

from harness import cpu_seconds, edit, is_too_slow, listing, message, run, write_listings, write_setup


def write_old_and_new(old_sellers, new_count):
    """Lists an Atlas for each of these sellers, and then Max's Kites."""
    listings = [(seller, "Atlas") for seller in old_sellers] + [("max", "Kite")] * new_count
    write_listings(listing(f"L{i}", seller, text) for i, (seller, text) in enumerate(listings))


def numbered(messages):
    """Gives each vote its offer's number, as each `ready` and each vote leads to one offer."""
    held, last_offer = {}, 0
    for sent in messages:
        yield {**sent, "offer": held[sent["reviewer"]]} if sent["type"] == "vote" else sent
        if sent["type"] in ["ready", "vote"]:
            last_offer += 1
            held[sent["reviewer"]] = last_offer


def replay(messages, *options):
    ended = run("--max-backlog", "500000", *options, messages=numbered(messages))
    assert ended.returncode == 1 and '"refused"' not in ended.stdout, ended.stderr


def shift(reviewer, votes, after_each=()):
    vote = message("vote", reviewer, category="toys")
    return [message("ready", reviewer), *[vote, *after_each] * votes, message("leave", reviewer)]


def edits(seller, numbers):
    return [edit(seller, f"L{number}", "Road atlas") for number in numbers]


too_slow = []


def compare(case, seconds, usual):
    if is_too_slow(seconds, usual):
        too_slow.append(f"{case}: {seconds:.1f} s, against {usual:.1f} s")


write_setup()

write_old_and_new(["sam"] * 200_000, 2000)
usual = cpu_seconds(replay, shift("ann", 2000), "--margin", "1")
compare("Sam sells the first 200,000", cpu_seconds(replay, shift("sam", 2000), "--margin", "1"), usual)
write_old_and_new(["sam"] * 20_000, 0)
compare("Ann votes on each of 20,000", cpu_seconds(replay, shift("ann", 20_000)), usual)

# Why Ann can't have any old listing: who sells them, and the messages that come first.
OLD, NEW = 20_000, 10_000
REASONS = {
    "sells them": (["ann"] * OLD, []),
    "has voted on them": (["sam"] * OLD, shift("ann", OLD)),
    "voted before an edit": (["sam"] * OLD, shift("ann", OLD) + edits("sam", range(OLD))),
    "sells half, and has voted on half": (["ann", "sam"] * (OLD // 2), shift("ann", OLD // 2)),
    "sells half, and half need no opinion": (
        ["ann", "sam"] * (OLD // 2),
        shift("bob", OLD) + shift("cy", OLD) + edits("ann", range(0, OLD, 2)),
    ),
}


def interruptions(first_seller):
    """What may happen between two of Ann's votes."""
    visits = itertools.product(["ready", "leave"], ["di", "ed", "flo"])
    return {
        "nothing": [],
        "a break": [message("leave", "ann"), message("ready", "ann")],
        "others take the oldest and give it up": [message(kind, name) for kind, name in visits],
        "the oldest is edited": [edit(first_seller, "L0", text) for text in ["Map", "Globe"]],
    }


# Each of these is less work than the very first run.
for reason, (sellers, opening) in REASONS.items():
    write_old_and_new(sellers, NEW + 1)
    for between, messages in interruptions(sellers[0]).items():
        seconds = cpu_seconds(replay, opening + shift("ann", NEW, messages), "--margin", "3", "--max-votes", "2")
        compare(f"Ann {reason}; between votes, {between}", seconds, usual)

assert not too_slow, "\n".join(too_slow)
