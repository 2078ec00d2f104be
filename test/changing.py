#!/usr/bin/env python3
"""Lists trees while entries in them are made, grown, moved and removed."""
import contextlib
import os
import random
import shutil
import threading
from common import make_file, run

steady = set()
for folder in range(20):
    os.makedirs(f"shop/{folder}")
    for number in range(2000):
        path = f"shop/{folder}/steady-{number}"
        make_file(path, number % 7)
        steady.add(path.encode())

stop = threading.Event()


def churn():
    while not stop.is_set():
        here, there = (f"shop/{random.randrange(20)}/busy-{random.randrange(20)}" for _ in range(2))
        with contextlib.suppress(OSError):  # Many of these find nothing to act on.
            match random.randrange(5):
                case 0: shutil.rmtree(here)
                case 1: os.rename(here, there)
                case 2: os.mkdir(here)
                case _: make_file(f"{here}/{random.randrange(50)}", random.randrange(7))


def sort_key(line):
    rank, _, path = line.rpartition(b"\t")
    return int(rank) if rank.isdigit() else rank, path


threading.Thread(target=churn, daemon=True).start()
shifted_runs = 0
for by in ["name", "age", "size"]:
    for reverse in [False, True]:
        code, lines, notes = run("shop", by, 2, reverse)
        keys = [sort_key(line) for line in lines]
        assert keys == sorted(set(keys), reverse=reverse)
        assert sorted(path for _, path in keys if path in steady) == sorted(steady)
        assert code == int(any("may have shifted" in note or "can't find" in note for note in notes)), notes
        shifted_runs += code
stop.set()
assert shifted_runs > 0
