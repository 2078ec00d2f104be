#!/usr/bin/env python3
"""Lists one crowded folder and many small ones, full of ties, in every order.

Usage: large.py [FILES [MEMORY_MB]]
"""
import os
import random
import sys
from common import entries, full_sort, make_file, run

files = int(sys.argv[1]) if len(sys.argv) > 1 else 100_000
memory_mb = int(sys.argv[2]) if len(sys.argv) > 2 else 2

random.seed(1)
os.makedirs("shop/crowded")
for number in range(1000):
    os.makedirs(f"shop/{number % 31}/{number}")
for _ in range(files):
    number = random.randrange(2000)
    folder = f"{number % 31}/{number}" if number < 1000 else "crowded"
    size = random.choice([0, 0, 100, random.randrange(100_000)])
    make_file(f"shop/{folder}/order-{random.getrandbits(64):x}", size, seconds=number // 100 - 5)

before = entries("shop")
for by in ["name", "age", "size"]:
    for reverse in [False, True]:
        code, lines, notes = run("shop", by, memory_mb, reverse)
        assert code == 0 and len(notes) > 4, notes
        assert lines == full_sort(before, by, reverse)

assert entries("shop") == before and os.listdir(".") == ["shop"]
