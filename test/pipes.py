#!/usr/bin/env python3
"""Settles one listing with the built program, $PROGRAM, when both inputs and the output are named pipes."""
import os

from harness import json_lines, listing, message, start, write_setup


def open_pipe(name):
    """Makes a named pipe, and returns its reading and writing ends."""
    os.mkfifo(name)
    with open(name, "r+b", buffering=0):  # While this is open, neither end waits for the other.
        return open(name), open(name, "w", buffering=1)


def expect_line(expected):
    line = events.readline()
    assert line == expected + "\n", line


write_setup()
os.mkfifo("listings")
stdin, messages = open_pipe("to_worker")
events, stdout = open_pipe("from_worker")
vote = message("vote", "ann", offer=1, category="books")

with start("--margin", "1", seconds=60, stdin=stdin, stdout=stdout) as worker:
    stdout.close()  # The events now end if the worker does.
    with open("listings", "w", buffering=1) as listings:
        # A message is answered while the pipe of listings is silent.
        messages.write(json_lines([message("ready", "ann"), vote]))
        expect_line('{"type":"refused","input":"messages","line":2,"reason":"the reviewer doesn\'t hold this offer"}')

        listings.write(json_lines([listing("L1")]))
        expect_line('{"type":"accepted","listing":"L1","backlog":1}')
        expect_line('{"type":"offer","offer":1,"reviewer":"ann","text":"Atlas"}')
        messages.write(json_lines([vote]))
        expect_line('{"type":"settled","listing":"L1","seller":"sam","category":"books","margin":1,'
                    '"votes":[{"reviewer":"ann","category":"books","weight":1}]}')

    assert worker.wait() == 0
