#!/usr/bin/env python3
"""Checks that $PROGRAM never throws listings away by reading them as messages.

A run either accepts its listing, or prints no event and says what's wrong with LISTINGS. That has to
hold whatever standard input is, and by whichever name LISTINGS leads to it.
"""
import os
import subprocess

from harness import listing, write_listings, write_setup

write_setup()
write_listings([listing("L1")], "file")
os.symlink("/dev/stdin", "link")
os.mkfifo("pipe")
os.mkdir("dev")
os.link("file", "dev/stdin")

RUN = 'timeout 20 "$PROGRAM" setup'
OTHER_NAMES = ["/dev//stdin", "/dev/fd/../fd/0", "link", "/dev/fd/3 3<&0"]
OTHER_NAMES += ["/proc/self/fd/0"] * os.path.exists("/proc/self/fd")
REFUSED = [f"cat file | {RUN} {name}" for name in ["/dev/stdin", "/dev/fd/0", *OTHER_NAMES]]
REFUSED += [f"{RUN} {name} < file" for name in ["/dev/stdin", "/dev/fd/0"]]
REFUSED += [f"cat file > pipe & {RUN} pipe < pipe"]
ACCEPTED = [f"true | {RUN} {name}" for name in ["dev/stdin", "/dev/fd/3 3< file"]]
ACCEPTED += [f"{RUN} file < file"]  # Each input reads a file from its start.

wrong = []
for command in REFUSED + ACCEPTED:
    run = subprocess.run(command, shell=True, stdin=subprocess.DEVNULL, capture_output=True, text=True)
    if command in REFUSED:
        is_right = run.returncode == 2 and run.stdout == "" and "LISTINGS" in run.stderr
    else:
        is_right = run.returncode == 1 and run.stdout.startswith('{"type":"accepted","listing":"L1"')
    if not is_right:
        wrong.append(f"{command}: exit {run.returncode}, {run.stdout!r}, {run.stderr!r}")
assert not wrong, "\n".join(wrong)
