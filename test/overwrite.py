#!/usr/bin/env python3
"""Changes LISTINGS with real commands, while the built program, $PROGRAM, is taking it in.

A run either settles just the lines that its file began with, or stops and says that it changed.
"""
import itertools
import json
import os
import shutil
import subprocess
import threading

HARMLESS = ["cat longer >> listings", "touch listings", "rm listings", "mv longer listings"]
HARMFUL = ["cp longer listings", "cp same_size listings", "head -n 3000 original > listings", ": > listings"]
HARMFUL += ["touch -r listings same_size && cp -p same_size listings"]


def write_listings(name, numbers):
    with open(name, "w") as file:
        for number in numbers:
            print(json.dumps({"id": f"L{number}", "seller": "sam", "text": "Oak bookcase"}), file=file)


def run(change, options):
    """Makes the change once intake has slowed, and then rules on each listing."""
    shutil.copy("original", "listings")
    shutil.rmtree("saved", ignore_errors=True)
    write_listings("longer", range(10101, 15201))
    write_listings("same_size", range(10101, 15101))
    command, pipe = [os.environ["PROGRAM"], "setup", "listings", *options], subprocess.PIPE
    worker = subprocess.Popen(command, stdin=pipe, stdout=pipe, stderr=pipe, text=True)
    watchdog = threading.Timer(60, worker.kill)
    watchdog.daemon = True
    watchdog.start()

    accepted, closed, ruled = [], [], 0
    for event in map(json.loads, worker.stdout):
        assert event["type"] != "refused", (change, event)
        if event["type"] in ["settled", "unsettled"]:
            closed.append(event.get("listing") or event["id"])
        if event["type"] != "accepted":
            continue
        accepted.append(event["listing"])
        if len(accepted) == 510:
            subprocess.run(change, shell=True, check=True)
        while len(accepted) >= 510 and ruled < len(accepted):
            ruling = {"type": "rule", "supervisor": "sue", "listing": accepted[ruled], "category": "home"}
            ruled += 1
            try:
                os.write(worker.stdin.fileno(), json.dumps(ruling).encode() + b"\n")
            except BrokenPipeError:
                pass  # The run has stopped, and reports this listing as unsettled.

    watchdog.cancel()
    assert closed == accepted == [f"L{10001 + i}" for i in range(len(accepted))], change
    return worker.wait(), worker.stderr.read(), len(accepted) == 5000


with open("setup", "w") as file:
    json.dump({"categories": ["books", "home"], "supervisors": ["sue"]}, file)
write_listings("original", range(10001, 15001))

wrong = []
for change, options in itertools.product(HARMLESS + HARMFUL, [[], ["--state", "saved"]]):
    stopped = (2, "agreement: listings: the file changed during the run\n", False)
    outcome = run(change, options)
    if outcome != ((0, "", True) if change in HARMLESS else stopped):
        wrong.append(f"{change} {options}: {outcome}")
assert not wrong, "\n".join(wrong)
