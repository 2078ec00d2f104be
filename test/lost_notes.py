#!/usr/bin/env python3
"""Gives the program a standard error that can't be written, in each way that we know of."""
import os
import resource
import subprocess
from common import PROGRAM, make_chain, make_file, removing


def full_disk():
    os.dup2(os.open("/dev/full", os.O_WRONLY), 2)


def room_for_part_of_a_line():
    os.dup2(os.open("log", os.O_WRONLY | os.O_CREAT | os.O_TRUNC), 2)
    resource.setrlimit(resource.RLIMIT_FSIZE, (20, 20))


def not_open():
    os.close(2)


def reader_gone():
    reading, writing = os.pipe()
    os.dup2(writing, 2)
    os.close(reading)


def run_spoiled(arguments, spoil):
    """Returns the exit code and the listing. `spoil` is called in the child, before it starts."""
    done = subprocess.run([PROGRAM, "-m", "2M", *arguments], capture_output=True, preexec_fn=spoil)
    return done.returncode, done.stdout


# The first has no other note, the second has progress, and the third has a problem.
os.mkdir("empty")
os.mkdir("large")
for number in range(3000):
    make_file(f"large/{number:0200}")

with removing("deep"):
    os.close(make_chain("deep", "d" * 200, 21))
    for top, usual_code in [("empty", 0), ("large", 0), ("deep", 3)]:
        code, listing = run_spoiled([top, "--total"], None)
        assert code == usual_code
        for spoil, lost_code in [(full_disk, 4), (room_for_part_of_a_line, 4), (not_open, 4), (reader_gone, 141)]:
            assert run_spoiled([top], spoil) == (usual_code, listing), (top, spoil)
            assert run_spoiled([top, "--total"], spoil) == (lost_code, listing), (top, spoil)
