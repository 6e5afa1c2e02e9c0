#!/usr/bin/env python3
"""Has the built program, $PROGRAM, save 200,000 decisions, and then carry on from them."""
import json
import os
import resource
import shutil
import subprocess
import time

from harness import json_lines, listing, message, run, start, write_listings, write_setup

DECISIONS, RUNS, REVIEWERS = 200_000, 4, ["ann", "bob", "cy", "di"]
OPTIONS = ["--max-backlog", str(2 * DECISIONS), "--state"]  # The folder comes next.


def add_listings(numbers):
    write_listings((listing(f"L{i}", text=f"Atlas of the world, volume {i}") for i in numbers), mode="a")


def of_type(kind, ended):
    return [event for event in ended.stdout.splitlines() if event.startswith(f'{{"type":"{kind}"')]


write_setup()

# Each run is given the whole file, which has grown, and four reviewers vote on every new listing.
made, share = [], DECISIONS // RUNS
for done in range(0, DECISIONS, share):
    add_listings(range(done, done + share))
    messages = [message("ready", name) for name in REVIEWERS]
    for offer in range(4 * done, 4 * (done + share)):
        messages.append(message("vote", REVIEWERS[offer % 4], offer=offer + 1, category="books"))
    began = time.monotonic()
    ended = run(*OPTIONS, "saved", messages=messages)
    seconds = time.monotonic() - began
    assert ended.returncode == 0 and len(of_type("skipped", ended)) == done, ended.stderr
    made += of_type("settled", ended)
    print(f"{share} decisions after {done}: {seconds:.1f} s")

write_listings([])
began = time.monotonic()
ended = run(*OPTIONS, "saved", "--decisions-after", "0")
seconds = time.monotonic() - began
print(f"a start with {DECISIONS}: {seconds:.1f} s")
events = ended.stdout.splitlines()
assert events == [f'{{"type":"resumed","backlog":0,"settled":{DECISIONS}}}', *made] and len(made) == DECISIONS
assert ended.returncode == 0 and seconds < 10

# A real failure to save: the file may not grow beyond 1 MB.
add_listings(range(50_000))
ended = run(*OPTIONS, "small", preexec_fn=lambda: resource.setrlimit(resource.RLIMIT_FSIZE, (10**6, 10**6)))
assert ended.returncode == 3 and "small" in ended.stderr and not of_type("unsettled", ended), ended
shown = len(of_type("accepted", ended))
ended = run(*OPTIONS, "small")
assert len(of_type("skipped", ended)) == shown and len(of_type("unsettled", ended)) == 50_000

# A second worker is kept out, and the first notices if its folder is taken away.
write_listings([])
with start(*OPTIONS, "small", seconds=120, stderr=subprocess.PIPE) as first:
    assert json.loads(first.stdout.readline())["backlog"] == 50_000
    ended = run(*OPTIONS, "small")
    assert ended.returncode == 2 and not ended.stdout and "small: another worker" in ended.stderr, ended
    shutil.rmtree("small")
    output, error = first.communicate(json_lines([message("ready", "ann")]).encode(), timeout=60)
    assert first.returncode == 3 and not output and b"small" in error, error

# A named pipe in a saved file's place is refused, and not waited for.
os.mkdir("piped")
os.mkfifo("piped/journal.end")
ended = run(*OPTIONS, "piped")
assert ended.returncode == 2 and not ended.stdout and "piped" in ended.stderr, ended
