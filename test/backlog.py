#!/usr/bin/env python3
"""Has the built program, $PROGRAM, take in a large upload whose seller is ready to review.

From a named pipe, the seller waits for work throughout. From a file, the listings come first.
"""
import contextlib
import json
import os
import signal
import subprocess

from harness import in_background, listing, message, send, start, write_listings, write_setup

LISTINGS = 200_000
UPLOAD = [listing(f"L{i}") for i in range(LISTINGS)]


@contextlib.contextmanager
def start_with_sam(listings):
    """Starts a worker, and sends it Sam's `ready` and then a line that it has to refuse."""
    options = ["--max-backlog", str(2 * LISTINGS)]
    with start(*options, seconds=30, listings=listings, stderr=subprocess.DEVNULL) as worker:
        send(worker, message("ready", "sam"))
        os.write(worker.stdin.fileno(), b"hello\n")
        yield worker


def expect_accepted(worker, count):
    for i in range(count):
        line = worker.stdout.readline()
        assert line, f"only {i} listings were accepted in time"
        assert json.loads(line) == {"type": "accepted", "listing": f"L{i}", "backlog": i + 1}, line


def expect_refused(worker):
    event = json.loads(worker.stdout.readline())
    assert (event["type"], event["input"], event["line"]) == ("refused", "messages", 2), event


write_setup()
write_listings(UPLOAD, "file")
os.mkfifo("pipe")

with start_with_sam("pipe") as worker:
    expect_refused(worker)  # The pipe has no writer yet.
    in_background(lambda: write_listings(UPLOAD, "pipe"))
    expect_accepted(worker, LISTINGS)

with start_with_sam("file") as worker:
    expect_accepted(worker, LISTINGS)
    expect_refused(worker)

# A signal doesn't wait for the rest of the file, and what was accepted is still reported.
with start_with_sam("file") as worker:
    expect_accepted(worker, 1)
    worker.terminate()
    kinds = [json.loads(line)["type"] for line in worker.stdout]
    accepted = 1 + kinds.count("accepted")
    assert accepted < LISTINGS and kinds[accepted - 1:] == ["unsettled"] * accepted, accepted
    assert worker.wait() == -signal.SIGTERM
