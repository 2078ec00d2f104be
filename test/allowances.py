#!/usr/bin/env python3
"""Checks the memory at allowances from the least to the greatest.

Filling every share of a large allowance takes millions of entries (slow/full_batches.py). So besides
the real peak, this estimates the peak if the program touched all the memory that it reserved.
"""
import os
import subprocess
from common import PROGRAM, become_large, longest_path, make_chain, make_file, removing, watch

FILES = 2200  # A batch has room for fewer than this many of the longest paths.


@removing("long")
def measure(memory_mb, path_size, options):
    """Returns the peaks for paths of about this size, in which every byte needs an escape."""
    depth = path_size // 256 - 1
    bottom = make_chain("long", b"\x01" * 255, depth)
    names = [b"\x02" * 240 + b"%05d" % number for number in range(FILES)]
    for name in names:
        make_file(name, seconds=0, folder=bottom)

    # Removing a file that's been listed brings the longest kind of note, which has two paths.
    doomed = [names[FILES // 2]]

    def remove_once_listed(lines):
        if doomed and lines > depth + FILES * 2 // 3:
            os.remove(doomed.pop(), dir_fd=bottom)

    code, lines, *peaks = watch(["long", "--memory", f"{memory_mb}M", *options], remove_once_listed)
    assert (code, lines) == (1, depth + FILES)
    os.close(bottom)
    return peaks


def expect_all_fit(options, never_touched):
    runs = [(memory_mb, longest_path(memory_mb)) for memory_mb in [2, 3, 5, 8, 16, 20, 40, 64, 128]]
    runs += [(memory_mb, 4096) for memory_mb in [256, 1024, 4096, 100_000]]
    for memory_mb, path_size in runs:
        resident, reserved = measure(memory_mb, path_size, options)
        at_worst = reserved - never_touched
        print(f"{memory_mb}M", *options, f"peaked at {resident} KB, and could at {at_worst} KB")
        assert max(resident, at_worst) <= min(memory_mb, 4096) * 1024


def patterns(count, size):
    return [word for number in range(count) for word in ["--exclude", f"{number}".ljust(size, "z")]]


def most_patterns(memory_mb, size):
    """Returns as many patterns of this size as the allowance takes, or as a command line can hold."""
    fits, too_many = 0, 1_500_000 // (size + 30)
    while too_many - fits > 1:
        count = (fits + too_many) // 2
        command = [PROGRAM, "empty", "--memory", f"{memory_mb}M", *patterns(count, size)]
        done = subprocess.run(command, capture_output=True)
        assert done.returncode == 0 or (done.returncode == 2 and b"--memory" in done.stderr)
        fits, too_many = (count, too_many) if done.returncode == 0 else (fits, count)
    return patterns(fits, size)


def expect_choices_fit():
    """Nearly all the room goes to patterns, or half of it does, and the batch's keys have tags."""
    os.mkdir("empty")
    for memory_mb, size in [(2, 1), (2, 20_000), (4, 130), (8, 17), (16, 1100)]:
        most = most_patterns(memory_mb, size)
        for tenths in [5, 9]:
            options = ["--total", *most[:len(most) // 2 * tenths // 10 * 2]]
            resident, _ = measure(memory_mb, longest_path(memory_mb), options)
            print(f"{memory_mb}M with {len(options) // 2} patterns of {size} peaked at {resident} KB")
            assert resident <= memory_mb * 1024


# Some address space is never touched, such as most of the stack's. It's the same at any allowance.
resident, reserved = measure(2, longest_path(2), [])
expect_all_fit([], reserved - resident)
become_large()
expect_all_fit(["--by", "age", "--reverse"], reserved - resident)
expect_choices_fit()
