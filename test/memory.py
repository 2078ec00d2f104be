#!/usr/bin/env python3
"""Lists trees that are shaped to strain each share of the least allowance."""
import os
from common import descend, entries, full_sort, make_chain, make_file, removing, run


def expect_full_sort(top, memory_mb):
    found = entries(top)
    for by, reverse in [("name", False), ("age", True)]:
        code, lines, notes = run(top, by, memory_mb, reverse)
        assert code == 0, notes
        assert lines == full_sort(found, by, reverse)
        assert run(top, by, memory_mb, reverse, raw=False)[0] == 0


start = os.getcwd()
with removing("all", "far", "deeper"):
    # As many levels as a path can have, and the longest paths, with every byte needing an escape.
    os.close(make_chain("all/deep", b"\x01", 2040))
    bottom = make_chain("all/long", b"\x01" * 255, 15)
    for number in range(500):
        make_file(b"\x02" * 240 + b"%d" % number, folder=bottom)

    # Names of every length, and enough short ones to use all of a batch's slots.
    os.makedirs("all/mixed")
    for number in range(20_000):
        make_file("all/mixed/" + f"{number:x}".ljust(number % 256, "x"))
        make_file(f"all/{number:x}")

    # Subfolders that have to wait at every level.
    handle = make_chain("all/wide", "next", 0)
    for _ in range(11):
        for number in range(30):
            os.mkdir(str(number).ljust(250, "x"), dir_fd=handle)
        handle = descend(handle, "next")

    # More subfolders than can wait at once, a long way down.
    bottom = make_chain("all/crowded", "node_modules", 30)
    for number in range(10_000):
        os.mkdir(f"order-{number:08}", dir_fd=bottom)

    # As many crowded folders as can stay open, one inside another.
    handle = make_chain("all/open", "n", 0)
    for _ in range(70):
        for number in range(5):
            os.mkdir(str(number).ljust(205, "x"), dir_fd=handle)
        handle = descend(handle, "n")

    expect_full_sort("all", 4)

    # The top's own full path is long, though it's named briefly.
    os.fchdir(make_chain("far", "t" * 250, 15))
    os.rename(f"{start}/all", "all")
    expect_full_sort("all", 2)
    os.chdir(start)

    # A path that's too long for the allowance is reported, and is listed with a larger one.
    os.close(make_chain("deeper", "d" * 200, 40))
    code, lines, notes = run("deeper", "name", 2)
    assert code == 3 and len(lines) == 20 and "nested too deeply" in notes[0], notes
    expect_full_sort("deeper", 16)
