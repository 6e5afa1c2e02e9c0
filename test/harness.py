"""What the scripts in this folder share.

`stet test --scripts` runs each script in an empty folder, with the built program's path in $PROGRAM.
"""
import contextlib
import json
import os
import resource
import subprocess
import threading


def write_setup(categories=("books", "home", "toys"), **fields):
    with open("setup", "w") as file:
        json.dump({"categories": categories, "supervisors": ["sue"], **fields}, file)


def json_lines(values):
    return "".join(json.dumps(value) + "\n" for value in values)


def write_listings(listings, name="listings", mode="w"):
    with open(name, mode) as file:
        file.write(json_lines(listings))


def listing(id, seller="sam", text="Atlas"):
    return {"id": id, "seller": seller, "text": text}


def message(kind, reviewer, **fields):
    return {"type": kind, "reviewer": reviewer, **fields}


def ruling(id, category):
    return {"type": "rule", "supervisor": "sue", "listing": id, "category": category}


def edit(seller, id, text):
    return {"type": "edit", "seller": seller, "listing": id, "text": text}


def command(options, listings="listings"):
    return [os.environ["PROGRAM"], "setup", listings, *options]


def run(*options, messages=(), **settings):
    """Runs a worker to its end, with all of its messages waiting from the start."""
    text = json_lines(messages)
    return subprocess.run(command(options), input=text, capture_output=True, text=True, timeout=120, **settings)


@contextlib.contextmanager
def start(*options, seconds, listings="listings", stdin=subprocess.PIPE, stdout=subprocess.PIPE, **settings):
    """Starts a worker, and kills it when the block ends or the seconds are up."""
    worker = subprocess.Popen(command(options, listings), stdin=stdin, stdout=stdout, **settings)
    watchdog = threading.Timer(seconds, worker.kill)
    watchdog.start()
    try:
        yield worker
    finally:
        watchdog.cancel()
        worker.kill()
        worker.wait()


def send(worker, sent):
    """Sends a message at once. It's dropped if the run has already ended."""
    with contextlib.suppress(BrokenPipeError):
        os.write(worker.stdin.fileno(), json_lines([sent]).encode())


def in_background(task):
    thread = threading.Thread(target=task, daemon=True)
    thread.start()
    return thread


def cpu_seconds(task, *arguments):
    """Calls the task, and returns the CPU time of the workers that it ran."""
    before = resource.getrusage(resource.RUSAGE_CHILDREN)
    task(*arguments)
    after = resource.getrusage(resource.RUSAGE_CHILDREN)
    return after.ru_utime + after.ru_stime - before.ru_utime - before.ru_stime


def is_too_slow(seconds, usual):
    return seconds > 3 * usual + 0.5
