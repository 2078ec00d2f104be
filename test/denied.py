#!/usr/bin/env python3
"""Lists a tree with folders that can't be read, or can be read but not searched."""
import os
import subprocess
from common import UNPRIVILEGED, entries, full_sort, make_file, run

MODES = {"shop/locked": 0o000, "shop/search-only": 0o100, "shop/read-only": 0o400}

for folder in MODES:
    os.makedirs(f"{folder}/sub")
    make_file(f"{folder}/file")
    make_file(f"{folder}/sub/file")

# Enough for several passes, each of which meets the same problems again.
os.makedirs("shop/open")
for number in range(5000):
    make_file("shop/open/" + str(number).ljust(200, "x"), number % 7)
everything, with_slashes = entries("shop"), entries("shop", slash=True)


def expect_listing(by, reverse, hidden, named, more=()):
    """The paths that start with one of `hidden` are left out, and each of `named` is told once."""
    code, lines, notes = run("shop", by, 2, reverse, wrapper=UNPRIVILEGED, more=more)
    found = with_slashes if "--slash" in more else everything
    visible = [entry for entry in found if not entry[0].decode().rstrip("/").startswith(hidden)]
    assert code == 3, notes
    assert lines == full_sort(visible, by, reverse)
    assert any("pass 2: listed" in note for note in notes), notes
    assert sorted(note for note in notes if ": listed " not in note) == sorted(
        f"noroom: can't read {path}: access is denied" for path in named
    ), notes


try:
    for folder, mode in MODES.items():
        os.chmod(folder, mode)
    can_read = subprocess.run([*UNPRIVILEGED, "ls", "shop/locked"], capture_output=True).returncode == 0
    assert not can_read, "modes have to bind this test"

    unreadable = ["shop/locked", "shop/search-only"]
    in_unreadable = tuple(f"{folder}/" for folder in unreadable)
    for reverse in [False, True]:
        # A folder that can't be searched gives its names, but not their ages, sizes or contents.
        for more in [[], ["--slash"]]:
            named = [*unreadable, "shop/read-only/sub"]
            expect_listing("name", reverse, (*in_unreadable, "shop/read-only/sub/"), named, more)
            named.append("shop/read-only/file")
            for by in ["age", "size"]:
                expect_listing(by, reverse, (*in_unreadable, "shop/read-only/"), named, more)

        # So it gives none if a choice needs them.
        expect_listing("name", reverse, (*in_unreadable, "shop/read-only/"), named, ["--older-than", "0s"])

    # An unreadable folder only goes unmentioned if it's excluded, and not if it's merely unchosen.
    excluded = ["--exclude", "locked", "--exclude", "*-only"]
    assert run("shop", "size", 2, wrapper=UNPRIVILEGED, more=[*excluded, "--name", "file"]) == (0, [], [])
    code, lines, notes = run("shop", "name", 2, wrapper=UNPRIVILEGED, more=["--name", "none", "--total"])
    assert (code, lines, len(notes)) == (3, [], 4) and "total: 0 entries" in notes[-1], notes

    for top in MODES:
        assert run(top, "name", 2, wrapper=UNPRIVILEGED) == (2, [], [f'noroom: "{top}": access is denied'])
finally:
    for folder in MODES:
        os.chmod(folder, 0o700)
