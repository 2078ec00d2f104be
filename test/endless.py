#!/usr/bin/env python3
"""Keeps giving the program new entries that look like old ones, as fast as its lines are read."""
import os
import subprocess
import tempfile
import time
from common import PROGRAM, UNPRIVILEGED


def make_tree(top, crowd):
    for folder, files in [(crowd, 30_000), ("users", 500)]:
        os.makedirs(f"{top}/{folder}")
        for number in range(files):
            os.mknod(f"{top}/{folder}/{number:09}")


def expect_end(command, on_line):
    with tempfile.TemporaryFile() as notes:
        with subprocess.Popen(command, stdout=subprocess.PIPE, stderr=notes) as program:
            users = 0
            for count, line in enumerate(program.stdout, 1):
                assert count <= 200_000, "the listing doesn't end"
                users += b"/users/" in line
                on_line(count)
        notes.seek(0)
        told = notes.read().decode()
    print(*command[-5:], "ended after", count, "lines")
    assert users == 500 and program.returncode == 1, told
    assert "it gave up the entries from" in told and "may have shifted" in told, told


def rename_queue(top, count):
    if count % 10_000 == 0:
        time.sleep(0.05)
        os.rename(f"{top}/queue-{count // 10_000 - 1:06}", f"{top}/queue-{count // 10_000:06}")


for by in ["name", "size"]:
    make_tree(by, "queue-000000")
    expect_end([PROGRAM, by, "-qm", "2M", "--by", by], lambda count: rename_queue(by, count))

# Only root can add files to a folder that the program, as the same user, can't search.
if UNPRIVILEGED:
    make_tree("t", "orders")
    os.chmod("t/orders", 0o644)
    command = [*UNPRIVILEGED, PROGRAM, "t", "-qm", "2M", "--by", "name"]
    expect_end(command, lambda count: os.mknod(f"t/orders/{30_000 + count:09}"))
