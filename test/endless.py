#!/usr/bin/env python3
"""Keeps giving the program new entries as fast as its lines are read, and expects it to end."""
import os
import time
from common import UNPRIVILEGED, entries, make_file, path_of, run_changing


def run_flooded(top, by, flood, most_lines, wrapper=()):
    def change(count):
        assert count <= most_lines, "the listing doesn't end"
        flood(count)

    code, lines, notes = run_changing(top, by, change, wrapper=wrapper)
    print(top, "by", by, "ended after", len(lines), "lines")
    assert code == 1, notes
    return lines, notes


def expect_none_lost(top, by):
    """An ordinary flood: an order arrives for each line that's read, in a folder that isn't the last."""
    os.makedirs(f"{top}/orders")
    os.makedirs(f"{top}/users")
    make_file(f"{top}/users/ann", 1)
    for number in range(20_000):
        make_file(f"{top}/orders/{number:09}")
    files = {path for path, _, _ in entries(top) if os.path.isfile(path)}

    def add_order(count):
        make_file(f"{top}/orders/{20_000 + count:09}")

    lines, _ = run_flooded(top, by, add_order, most_lines=4 * len(files) - 1)
    assert files <= {path_of(line) for line in lines}


def make_tree(top, crowd):
    for folder, files in [(crowd, 30_000), ("users", 500)]:
        os.makedirs(f"{top}/{folder}")
        for number in range(files):
            os.mknod(f"{top}/{folder}/{number:09}")


def expect_giving_up(top, by, flood, wrapper=()):
    """The flood's entries look like old ones, so some are given up, but none of those behind them."""
    lines, notes = run_flooded(top, by, flood, most_lines=200_000, wrapper=wrapper)
    told = "\n".join(notes)
    assert sum(b"/users/" in line for line in lines) == 500, told
    assert "it gave up the entries from" in told and "may have shifted" in told, told


def rename_queue(top, count):
    if count % 10_000 == 0:
        time.sleep(0.05)
        os.rename(f"{top}/queue-{count // 10_000 - 1:06}", f"{top}/queue-{count // 10_000:06}")


for by in ["name", "size"]:
    expect_none_lost(f"sale-{by}", by)

    make_tree(by, "queue-000000")
    expect_giving_up(by, by, lambda count: rename_queue(by, count))

# Only root can add files to a folder that the program, as the same user, can't search.
if UNPRIVILEGED:
    make_tree("t", "orders")
    os.chmod("t/orders", 0o644)
    expect_giving_up("t", "name", lambda count: os.mknod(f"t/orders/{30_000 + count:09}"), UNPRIVILEGED)
