#!/usr/bin/env python3
"""Compares choices and totals with what `find` says, on a real tree that takes many passes."""
import os
import random
import subprocess
from common import PROGRAM, entries, full_sort, make_file, run

random.seed(1)
ENDINGS = [b".log", b".log.1", b".tmp", b"\xff", b"\xc3\xa9", b"*", b"\n"]
FOLDERS = [b"shop/%d/%s" % (number, name) for number in range(10) for name in [b"keep", b"a.log"]]
for folder in FOLDERS:
    os.makedirs(folder)
for number in range(20_000):
    path = random.choice(FOLDERS) + b"/%060d" % number + random.choice(ENDINGS)
    match random.randrange(50):
        case 0: os.symlink(random.choice(["..", "nowhere", "x" * 100]), path)
        case 1: os.mkfifo(path)
        case 2 | 3:
            with open(path, "wb") as file:
                file.write(b"x" * random.randrange(9000))
                os.fsync(file.fileno())  # Until then, its blocks may still change.
            os.link(path, random.choice(FOLDERS) + b"/%d-again.log" % number)
        case _: make_file(path, random.choice([0, 1023, 1024, 1025, 1 << 40]), random.randrange(-2, 3))
everything = entries("shop")


def find(tests):
    """Returns the paths that pass the tests, and the line for their total."""
    command = ["find", "shop", "-mindepth", "1", *tests, "-printf", r"%s %b %n %y %p\0"]
    output = subprocess.run(command, capture_output=True, check=True, env={"LC_ALL": "C"}).stdout
    rows = [row.split(b" ", 4) for row in output.split(b"\0")[:-1]]
    length = sum(int(row[0]) for row in rows)
    on_disk = sum(512 * int(row[1]) for row in rows)
    linked = sum(512 * int(row[1]) for row in rows if int(row[2]) > 1 and row[3] != b"d")
    total = f"noroom: total: {len(rows):,} entries, {length:,} bytes long, {on_disk:,} bytes on disk"
    return {row[4] for row in rows}, total + (f" ({linked:,} of them hard-linked)" if linked else "")


# The words of each are split at spaces, and stand for bytes.
CASES = {
    "": "",
    "--type folder": "-type d",
    "--type link --larger-than 2": "-type l -size +2c",
    "--type other": "-type p",
    "--name *.log --name *0?": "( -name *.log -o -name *0? )",
    "--name *\udcff --name *\\* --name *1??": "( -name *\udcff -o -name *\\* -o -name *1?? )",
    "--exclude keep --exclude *.1 --type file": "( -name keep -o -name *.1 ) -prune -o -type f",
    "--larger-than 1023 --smaller-than 1025": "-size 1024c",
    "--newer-than 1969-12-31T23:59:59Z --older-than 1970-01-01T00:00:02Z": "-newermt @-1 ! -newermt @1",
    "--older-than 1d --larger-than 1K": "-mtime +0 -size +1024c",
}

for choices, tests in CASES.items():
    paths, total = find(tests.split())
    assert len(paths) > 1, choices
    chosen = [entry for entry in everything if entry[0] in paths]
    for by in ["name", "age", "size"]:
        for reverse in [False, True]:
            code, lines, notes = run("shop", by, 2, reverse, more=[*choices.split(), "--total"])
            assert code == 0 and notes[-1] == total, (notes, total)
            assert lines == full_sort(chosen, by, reverse)

    assert run("shop", "name", 2, more=choices.split())[:2] == (0, sorted(paths))

# The reader removes each entry as it comes. Links would be counted by how many were left.
subprocess.run(["find", "shop", "-name", "*-again.log", "-delete"], check=True)
paths, total = find("-name keep -prune -o -type f".split())
command = [PROGRAM, *"shop -m 2M --exclude keep --type file --total --quiet --null".split()]
with subprocess.Popen(command, stdout=subprocess.PIPE, stderr=subprocess.PIPE) as program:
    subprocess.run(["xargs", "-0", "-n", "100", "rm"], stdin=program.stdout, check=True)
    assert program.stderr.read().decode().splitlines()[-1] == total
assert program.returncode == 1
assert {path for path, _, _ in entries("shop")} == {
    path for path, _, _ in everything if path not in paths and not path.endswith(b"-again.log")
}
