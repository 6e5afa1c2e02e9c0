#!/usr/bin/env python3
"""Has the built program, $PROGRAM, edit one listing after each of 100,000 votes, and then restart."""
import json
import os
import subprocess

ROUNDS = 100_000
COMMAND = [os.environ["PROGRAM"], "setup", "listings", "--margin", "2", "--state", "saved"]


def run(messages):
    """Returns the exit code and the events."""
    text = "".join(json.dumps(message) + "\n" for message in messages)
    ended = subprocess.run(COMMAND, input=text, capture_output=True, text=True, timeout=120)
    return ended.returncode, [json.loads(line) for line in ended.stdout.splitlines()]


with open("setup", "w") as file:
    json.dump({"categories": ["books", "toys"], "supervisors": ["sue"]}, file)
with open("listings", "w") as file:
    print(json.dumps({"id": "L1", "seller": "sam", "text": "Atlas"}), file=file)

# Any two of these votes would settle the listing, if they were on the same text.
messages = []
for i in range(1, ROUNDS + 1):
    messages += [
        {"type": "ready", "reviewer": f"r{i}"},
        {"type": "vote", "reviewer": f"r{i}", "offer": i, "category": "books"},
        {"type": "leave", "reviewer": f"r{i}"},
        {"type": "edit", "seller": "sam", "listing": "L1", "text": f"Atlas {i}"},
    ]
exit_code, events = run(messages)
assert exit_code == 1
assert [event["type"] for event in events] == ["resumed", "accepted", *["offer", "edited"] * ROUNDS, "unsettled"]

# Only the newcomer is asked, and about the last text.
exit_code, events = run({"type": "ready", "reviewer": name} for name in ["r1", f"r{ROUNDS}", "ann"])
assert exit_code == 1 and events[2:] == [
    {"type": "offer", "offer": ROUNDS + 1, "reviewer": "ann", "text": f"Atlas {ROUNDS}"},
    {"type": "taken_back", "offer": ROUNDS + 1, "reviewer": "ann", "reason": "stopped"},
    {"type": "unsettled", "id": "L1", "seller": "sam", "text": f"Atlas {ROUNDS}", "votes": []},
], events
