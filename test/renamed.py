#!/usr/bin/env python3
"""Lists only the files of a tree in which a folder is renamed several times in each pass."""
import itertools
import os
import subprocess
import time
from common import PROGRAM

for shop in range(20):
    os.makedirs(f"s/shop-{shop}")
    for number in range(2000):
        os.mknod(f"s/shop-{shop}/{number}.jpg")
os.mkdir("s/queue-0")
for number in range(500):
    os.mknod(f"s/queue-0/{number}.json")

renames, warned = itertools.count(), 0
for _ in range(20):
    with open("out", "w") as out, open("notes", "w") as notes:
        program = subprocess.Popen([PROGRAM, *"s -q --type file --by size".split()], stdout=out, stderr=notes)
    while program.poll() is None:
        time.sleep(0.002)
        number = next(renames)
        os.rename(f"s/queue-{number}", f"s/queue-{number + 1}")

    listed, told = open("out").read(), open("notes").read()
    is_warned = "can't find s/queue-" in told
    warned += is_warned
    assert listed.count(".jpg") == 40_000
    assert program.returncode == int(is_warned or "may have shifted" in told), told
    assert program.returncode == 1 or listed.count(".json") == 500
assert warned > 0
