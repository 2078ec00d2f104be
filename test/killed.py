#!/usr/bin/env python3
"""Kills the program while it waits for a slow reader, which has to get only whole lines."""
import os
import random
import signal
import subprocess
import time
from common import PROGRAM, make_file

random.seed(1)
os.makedirs("s/queue")
for number in range(60_000):
    make_file(f"s/queue/{number}.json")

for options, ending in [(["-q0"], b"\0"), (["-q"], b"\n")]:
    command = [PROGRAM, "s", "--type", "file", *options]
    whole = subprocess.run(command, capture_output=True, check=True).stdout
    for kind in [signal.SIGINT, signal.SIGTERM, signal.SIGKILL] * 4:
        # A job that a shell starts in the background would otherwise ignore SIGINT.
        heed = {"preexec_fn": lambda: signal.signal(signal.SIGINT, signal.SIG_DFL)}
        with subprocess.Popen(command, stdout=subprocess.PIPE, bufsize=0, **heed) as program:
            received = b""
            for _ in range(random.randrange(1, 20)):
                received += program.stdout.read(random.randrange(1, 20_000))
                time.sleep(0.002)
            program.send_signal(kind)
            assert program.wait() == -kind
            received += program.stdout.readall()
        assert whole.startswith(received) and received.endswith(ending), (kind, received[-30:])
