#!/usr/bin/env python3
"""Has the built program, $PROGRAM, edit one listing after each of 100,000 votes, and then restart."""
import json

from harness import edit, listing, message, run, write_listings, write_setup

ROUNDS = 100_000
OPTIONS = ["--margin", "2", "--state", "saved"]

write_setup()
write_listings([listing("L1")])

# Any two of these votes would settle the listing, if they were on the same text.
messages = []
for i in range(1, ROUNDS + 1):
    messages += [
        message("ready", f"r{i}"),
        message("vote", f"r{i}", offer=i, category="books"),
        message("leave", f"r{i}"),
        edit("sam", "L1", f"Atlas {i}"),
    ]
ended = run(*OPTIONS, messages=messages)
events = [json.loads(line) for line in ended.stdout.splitlines()]
assert ended.returncode == 1
assert [event["type"] for event in events] == ["resumed", "accepted", *["offer", "edited"] * ROUNDS, "unsettled"]

# Only the newcomer is asked, and about the last text.
ended = run(*OPTIONS, messages=[message("ready", name) for name in ["r1", f"r{ROUNDS}", "ann"]])
events = [json.loads(line) for line in ended.stdout.splitlines()]
assert ended.returncode == 1 and events[2:] == [
    {"type": "offer", "offer": ROUNDS + 1, "reviewer": "ann", "text": f"Atlas {ROUNDS}"},
    {"type": "taken_back", "offer": ROUNDS + 1, "reviewer": "ann", "reason": "stopped"},
    {"type": "unsettled", "id": "L1", "seller": "sam", "text": f"Atlas {ROUNDS}", "votes": []},
], events
