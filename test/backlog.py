#!/usr/bin/env python3
"""Has the built program, $PROGRAM, take in a large upload whose seller is ready to review.

From a named pipe, the seller waits for work throughout. From a file, the listings come first.
"""
import contextlib
import json
import os
import signal
import subprocess
import threading

LISTINGS = 200_000
UPLOAD = "".join(json.dumps({"id": f"L{i}", "seller": "sam", "text": "Atlas"}) + "\n" for i in range(LISTINGS))


def upload(name):
    with open(name, "w") as file:
        file.write(UPLOAD)


@contextlib.contextmanager
def start(listings):
    """Starts a worker, and sends it Sam's `ready` and then a line that it has to refuse."""
    command = [os.environ["PROGRAM"], "setup", listings, "--max-backlog", str(2 * LISTINGS)]
    worker = subprocess.Popen(command, stdin=subprocess.PIPE, stdout=subprocess.PIPE, stderr=subprocess.DEVNULL)
    watchdog = threading.Timer(30, worker.kill)  # It needs about a second.
    watchdog.daemon = True
    watchdog.start()
    try:
        os.write(worker.stdin.fileno(), b'{"type":"ready","reviewer":"sam"}\nhello\n')
        yield worker
    finally:
        watchdog.cancel()
        worker.kill()
        worker.wait()


def expect_accepted(worker, count):
    for i in range(count):
        line = worker.stdout.readline()
        assert line, f"only {i} listings were accepted in time"
        assert json.loads(line) == {"type": "accepted", "listing": f"L{i}", "backlog": i + 1}, line


def expect_refused(worker):
    event = json.loads(worker.stdout.readline())
    assert (event["type"], event["input"], event["line"]) == ("refused", "messages", 2), event


with open("setup", "w") as file:
    json.dump({"categories": ["books", "toys"], "supervisors": ["sue"]}, file)
upload("file")
os.mkfifo("pipe")

with start("pipe") as worker:
    expect_refused(worker)  # The pipe has no writer yet.
    threading.Thread(target=upload, args=["pipe"], daemon=True).start()
    expect_accepted(worker, LISTINGS)

with start("file") as worker:
    expect_accepted(worker, LISTINGS)
    expect_refused(worker)

# A signal doesn't wait for the rest of the file, and what was accepted is still reported.
with start("file") as worker:
    expect_accepted(worker, 1)
    worker.terminate()
    kinds = [json.loads(line)["type"] for line in worker.stdout]
    accepted = 1 + kinds.count("accepted")
    assert accepted < LISTINGS and kinds[accepted - 1:] == ["unsettled"] * accepted, accepted
    assert worker.wait() == -signal.SIGTERM
