#!/usr/bin/env python3
"""Changes a tree while the program waits for its reader, and checks the ranges that it names.

The program can't get to its last pass before the listing has been read, so that pass sees the tree
as it ends up, and has to account for every difference.
"""
import os
import random
import re
import shutil
from common import entries, full_sort, make_file, path_of, run_changing

SHIFT = re.compile(
    r"noroom: lines? ([\d,]+)(?: to ([\d,]+))? may have shifted"
    r" \(([\d,]+) listed, ([\d,]+) there now\): from (.+) up to (.+)"
)

random.seed(1)


def make_random_file(folder):
    path = f"{folder}/order-{random.getrandbits(128):032x}"
    make_file(path, random.randrange(50), seconds=random.randrange(50))


def change_tree(lines):
    """Makes each kind of change once, anywhere in the order, and also at both of its ends."""
    paths = [path_of(line).decode() for line in lines]
    files = [path for path in paths if "/order-" in path]
    removed, grown, touched, renamed = random.sample(files[1:-1], 4)
    for path in [files[0], removed, files[-1]]:
        os.remove(path)
    make_file(grown, os.path.getsize(grown) + 7, seconds=os.path.getmtime(grown))
    make_file(touched, os.path.getsize(touched), seconds=os.path.getmtime(touched) + 7)
    os.rename(renamed, renamed + "x")  # This leaves its range with as many entries as it had.
    make_random_file(os.path.dirname(removed))

    gone, moved = random.sample([path for path in paths if path.endswith("-small")], 2)
    shutil.rmtree(gone)
    os.rename(moved, f"shop/{random.getrandbits(32)}-moved")


def list_with_change(by, reverse, lines_first, change, slash=False):
    """Calls `change` after reading so many lines. Returns the exit code, lines and notes."""
    def change_once(count):
        if count == lines_first:
            change()

    return run_changing("shop", by, change_once, reverse, more=["--slash"] * slash)


def place_of(line):
    rank, _, path = line.decode().rpartition("\t")
    return f"{path} ({rank})" if rank else path


def expect_ranges_cover(listed, now, notes):
    """Replacing each range with as many of the tree's lines as it says must give the tree."""
    mended, done, suspect = [], 0, 0
    for note in notes:
        if re.search(r"has changed since|more changed too", note):
            continue
        *numbers, start, end = SHIFT.fullmatch(note).groups()
        first, last, count, found = (int((text or numbers[0]).replace(",", "")) for text in numbers)
        assert done < first <= last and count == last - first + 1, note
        assert start == ("the start" if first == 1 else place_of(listed[first - 1])), note
        assert end == ("the end" if last == len(listed) else place_of(listed[last])), note

        mended += listed[done:first - 1]
        replacement = now[len(mended):][:found]
        assert replacement != listed[first - 1:last], note
        mended += replacement
        done, suspect = last, suspect + count

    assert mended + listed[done:] == now
    assert suspect < len(listed) / 3  # One range of all the lines would cover anything.


for name, files in [("large", 2000), ("small", 2)]:
    for number in range(10 if name == "large" else 50):
        os.makedirs(f"shop/{number}-{name}")
        for _ in range(files):
            make_random_file(f"shop/{number}-{name}")

for by in ["name", "age", "size"]:
    for reverse in [False, True]:
        # The last of these leaves more unread than a pipe and the program's own buffer can hold.
        for lines_first, slash in [(1, False), (7000, False), (7000, True), (14_000, False)]:
            before = full_sort(entries("shop"), by, reverse)
            code, listed, notes = list_with_change(by, reverse, lines_first, lambda: change_tree(before), slash)
            assert code == 1, notes
            expect_ranges_cover(listed, full_sort(entries("shop", slash), by, reverse), notes)


def point_link_elsewhere():
    os.remove("shop")
    os.symlink("second", "shop")


# The listed folder is a link, as to a current release, and comes to stand for another tree.
os.rename("shop", "first")
os.symlink("first", "shop")
os.mkdir("second")
make_file("second/only")
code, listed, notes = list_with_change("name", False, 1, point_link_elsewhere)
assert code == 1, notes
assert notes[-1].endswith(" listed, 1 there now): from the start up to the end"), notes
