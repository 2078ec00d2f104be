#!/usr/bin/env python3
"""Measures the real peak at large allowances, when both the slots and the bytes of a batch fill up.

It takes some minutes. PROGRAM is the built program's full path.
"""
import os
import sys
import tempfile

sys.path.insert(0, os.path.join(os.path.dirname(os.path.abspath(__file__)), "../test"))
from common import become_large, make_chain, make_file, removing, watch

SHORT_NAMES = 3_000_000  # At 128M, a batch has fewer slots than this.
LONG_NAMES = 6000  # These make paths of 22 KB, which is about the longest that 40M takes.

work = tempfile.mkdtemp()
with removing(work):
    os.chdir(work)
    bottom = make_chain("shop/long", b"\x01" * 255, 87)
    for number in range(LONG_NAMES):
        make_file(b"\x02" * 240 + b"%05d" % number, folder=bottom)
    for number in range(SHORT_NAMES):
        make_file(f"shop/{number:x}")

    for is_parent_large in [False, True]:
        if is_parent_large:
            become_large()
        for memory_mb in [40, 48, 64, 128]:
            code, lines, resident, _ = watch(["shop", "--memory", f"{memory_mb}M"])
            print(f"{memory_mb}M peaked at {resident} KB, which is {resident / memory_mb / 1024:.0%}")
            assert (code, lines) == (0, 1 + 87 + LONG_NAMES + SHORT_NAMES)
            assert resident <= memory_mb * 1024
