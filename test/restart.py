#!/usr/bin/env python3
"""Has the built program, $PROGRAM, save 200,000 decisions, and then carry on from them."""
import json
import os
import resource
import shutil
import subprocess
import time

DECISIONS, RUNS, REVIEWERS = 200_000, 4, ["ann", "bob", "cy", "di"]
COMMAND = [os.environ["PROGRAM"], "setup", "listings", "--max-backlog", str(2 * DECISIONS), "--state"]


def add_listings(numbers):
    with open("listings", "a") as file:
        for i in numbers:
            print(json.dumps({"id": f"L{i}", "seller": "sam", "text": f"Atlas of the world, volume {i}"}), file=file)


def run(*options, messages=(), folder="saved", **settings):
    """Returns how the run ended, its events, and how many seconds it took."""
    text = "".join(json.dumps(message) + "\n" for message in messages)
    began = time.monotonic()
    ended = subprocess.run([*COMMAND, folder, *options], input=text, capture_output=True, text=True, timeout=120, **settings)
    return ended, ended.stdout.splitlines(), time.monotonic() - began


def of_type(kind, events):
    return [event for event in events if event.startswith(f'{{"type":"{kind}"')]


with open("setup", "w") as file:
    json.dump({"categories": ["books", "toys"], "supervisors": ["sue"]}, file)

# Each run is given the whole file, which has grown, and four reviewers vote on every new listing.
made, share = [], DECISIONS // RUNS
for done in range(0, DECISIONS, share):
    add_listings(range(done, done + share))
    messages = [{"type": "ready", "reviewer": name} for name in REVIEWERS]
    for offer in range(4 * done, 4 * (done + share)):
        messages.append({"type": "vote", "reviewer": REVIEWERS[offer % 4], "offer": offer + 1, "category": "books"})
    ended, events, seconds = run(messages=messages)
    assert ended.returncode == 0 and len(of_type("skipped", events)) == done, ended.stderr
    made += of_type("settled", events)
    print(f"{share} decisions after {done}: {seconds:.1f} s")

open("listings", "w").close()
ended, events, seconds = run("--decisions-after", "0")
print(f"a start with {DECISIONS}: {seconds:.1f} s")
assert events == [f'{{"type":"resumed","backlog":0,"settled":{DECISIONS}}}', *made] and len(made) == DECISIONS
assert ended.returncode == 0 and seconds < 10

# A real failure to save: the file may not grow beyond 1 MB.
add_listings(range(50_000))
ended, events, _ = run(folder="small", preexec_fn=lambda: resource.setrlimit(resource.RLIMIT_FSIZE, (10**6, 10**6)))
assert ended.returncode == 3 and "small" in ended.stderr and not of_type("unsettled", events), ended
shown = len(of_type("accepted", events))
ended, events, _ = run(folder="small")
assert len(of_type("skipped", events)) == shown and len(of_type("unsettled", events)) == 50_000

# A second worker is kept out, and the first notices if its folder is taken away.
open("listings", "w").close()
with subprocess.Popen([*COMMAND, "small"], stdin=subprocess.PIPE, stdout=subprocess.PIPE, stderr=subprocess.PIPE) as first:
    assert json.loads(first.stdout.readline())["backlog"] == 50_000
    ended, events, _ = run(folder="small")
    assert ended.returncode == 2 and not events and "small: another worker" in ended.stderr, ended
    shutil.rmtree("small")
    output, error = first.communicate(b'{"type":"ready","reviewer":"ann"}\n', timeout=60)
    assert first.returncode == 3 and not output and b"small" in error, error

# A named pipe in a saved file's place is refused, and not waited for.
os.mkdir("piped")
os.mkfifo("piped/journal.end")
ended, events, _ = run(folder="piped")
assert ended.returncode == 2 and not events and "piped" in ended.stderr, ended
