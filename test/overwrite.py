#!/usr/bin/env python3
"""Changes LISTINGS with real commands, while the built program, $PROGRAM, is taking it in.

A run either settles just the lines that its file began with, or stops and says that it changed.
"""
import itertools
import json
import shutil
import subprocess

from harness import listing, ruling, send, start, write_listings, write_setup

HARMLESS = ["cat longer >> listings", "touch listings", "rm listings", "mv longer listings"]
HARMFUL = ["cp longer listings", "cp same_size listings", "head -n 3000 original > listings", ": > listings"]
HARMFUL += ["touch -r listings same_size && cp -p same_size listings"]


def write_bookcases(name, numbers):
    write_listings((listing(f"L{number}", text="Oak bookcase") for number in numbers), name)


def run_with_change(change, options):
    """Makes the change once intake has slowed, and then rules on each listing."""
    shutil.copy("original", "listings")
    shutil.rmtree("saved", ignore_errors=True)
    write_bookcases("longer", range(10101, 15201))
    write_bookcases("same_size", range(10101, 15101))
    with start(*options, seconds=60, stderr=subprocess.PIPE, text=True) as worker:
        accepted, closed, ruled = [], [], 0
        for event in map(json.loads, worker.stdout):
            assert event["type"] != "refused", (change, event)
            if event["type"] in ["settled", "unsettled"]:
                closed.append(event.get("listing") or event["id"])
            if event["type"] != "accepted":
                continue
            accepted.append(event["listing"])
            if len(accepted) == 510:
                subprocess.run(change, shell=True, check=True)
            while len(accepted) >= 510 and ruled < len(accepted):
                send(worker, ruling(accepted[ruled], "home"))
                ruled += 1

        assert closed == accepted == [f"L{10001 + i}" for i in range(len(accepted))], change
        return worker.wait(), worker.stderr.read(), len(accepted) == 5000


write_setup()
write_bookcases("original", range(10001, 15001))

wrong = []
for change, options in itertools.product(HARMLESS + HARMFUL, [[], ["--state", "saved"]]):
    stopped = (2, "agreement: listings: the file changed during the run\n", False)
    outcome = run_with_change(change, options)
    if outcome != ((0, "", True) if change in HARMLESS else stopped):
        wrong.append(f"{change} {options}: {outcome}")
assert not wrong, "\n".join(wrong)
