#!/usr/bin/env python3
"""Has the built program, $PROGRAM, take in a large upload while its seller waits for work to review."""
import json
import os
import subprocess
import threading

LISTINGS = 200_000

with open("setup", "w") as file:
    json.dump({"categories": ["books", "toys"], "supervisors": ["sue"]}, file)
with open("listings", "w") as file:
    for i in range(LISTINGS):
        print(json.dumps({"id": f"L{i}", "seller": "sam", "text": "Atlas"}), file=file)

command = [os.environ["PROGRAM"], "setup", "listings", "--max-backlog", str(2 * LISTINGS)]
worker = subprocess.Popen(command, stdin=subprocess.PIPE, stdout=subprocess.PIPE)
watchdog = threading.Timer(30, worker.kill)  # It needs about a second.
watchdog.daemon = True
watchdog.start()

try:
    os.write(worker.stdin.fileno(), b'{"type":"ready","reviewer":"sam"}\n')
    for i in range(LISTINGS):
        line = worker.stdout.readline()
        assert line, f"only {i} listings were accepted in time"
        assert json.loads(line) == {"type": "accepted", "listing": f"L{i}", "backlog": i + 1}, line
finally:
    worker.kill()
    worker.wait()
