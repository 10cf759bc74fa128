#!/usr/bin/env python3
"""Keeps the real kernel's queue from ever running dry, which the simulation can't."""
import signal
import subprocess
import sys
import time

from helpers import eventually, outbox, output, receipts, running_watcher, set_up

# A writer stops by itself, even if this script is killed.
WRITER = """
import os, sys, time
file, deadline = os.open(sys.argv[1], os.O_WRONLY | os.O_CREAT), time.monotonic() + 12
while time.monotonic() < deadline:
    for _ in range(1000):
        os.write(file, b"x")
"""

set_up()
(outbox / "m.batch").write_text("A,x\nEND 1\n")
with running_watcher("--poll 200ms") as watcher:
    eventually(lambda: output("status") == "A waiting\n")
    (outbox / "m.batch").unlink()
    eventually(lambda: output("status") == "A unanswered\n")

    writers = []
    try:
        for number in range(3):
            writers.append(subprocess.Popen([sys.executable, "-c", WRITER, f"outbox/{number}.tmp"]))
        time.sleep(1)
        (receipts / "1.receipt").write_text("m,A,ACCEPTED\n")
        eventually(lambda: output("status") == "A accepted\n", seconds=5)

        watcher.terminate()
        assert watcher.wait(5) == -signal.SIGTERM
        assert all(writer.poll() is None for writer in writers), "the flood had ended"
    finally:
        for writer in writers:
            writer.kill()
            writer.wait()
