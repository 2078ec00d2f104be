#!/usr/bin/env python3
"""Lists folders with --slash, among names that sort on both sides of it, and gives `comm` the lines."""
import os
import subprocess
from common import PROGRAM, entries, full_sort, longest_path, make_chain, make_file, removing, run


def expect_only_slashes_differ(top, exit_code):
    longest = len(f"{top}/") + longest_path(2)
    found = [entry for entry in entries(top, slash=True) if len(entry[0].rstrip(b"/")) <= longest]
    for by in ["name", "age", "size"]:
        for reverse in [False, True]:
            code, lines, notes = run(top, by, 2, reverse, more=["--slash", "--total", "--quiet"])
            assert code == exit_code and lines == full_sort(found, by, reverse), notes

            plain_code, plain_lines, plain_notes = run(top, by, 2, reverse, more=["--total", "--quiet"])
            assert (code, notes) == (plain_code, plain_notes)
            assert sorted(line.removesuffix(b"/") for line in lines) == sorted(plain_lines)


def save_listing(name):
    with open(name, "wb") as listing:
        subprocess.run([PROGRAM, "shop", "--slash", "-qm", "2M"], stdout=listing, check=True)


# It takes several passes, and every age ties, as do the sizes of the folders.
for number in range(3000):
    stem = f"shop/{number % 7}/{number:040}"
    for ending in ["", " copy", ".d", "0"]:
        os.makedirs(stem + ending)
    make_file(f"{stem}/inside")
    make_file(f"{stem}.txt", os.path.getsize(stem))
    os.symlink(os.path.basename(stem), f"{stem}-link")
for path, _, _ in entries("shop"):
    os.utime(path, (0, 0), follow_symlinks=False)
expect_only_slashes_differ("shop", 0)

# A folder gives way to a file, and `comm` sees just that.
save_listing("before")
swapped = f"shop/0/{0:040}.d"
os.rmdir(swapped)
make_file(swapped)
save_listing("after")
differences = subprocess.run(
    ["comm", "--check-order", "-3", "before", "after"], capture_output=True, check=True, env={"LC_ALL": "C"}
)
assert differences.stdout.decode() == f"\t{swapped}\n{swapped}/\n"

# Folders whose paths are the longest that 2M takes, before their slashes, and one that's a byte over.
with removing("long"):
    bottom = make_chain("long", b"\x01" * 254, 16)
    for number in range(300):
        os.mkdir(b"%016d" % number, dir_fd=bottom)
    expect_only_slashes_differ("long", 0)
    assert run("long", "age", 2, reverse=True, raw=False, more=["--slash"])[0] == 0
    os.mkdir(b"x" * 17, dir_fd=bottom)
    expect_only_slashes_differ("long", 3)
