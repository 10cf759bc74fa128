#!/usr/bin/env python3
"""Keeps the real kernel's queue from ever running dry, which the simulation can't."""
import os
import signal
import subprocess
import sys
import time
from pathlib import Path

TOOL = [os.environ["PROGRAM"], "--ledger", "ledger"]
WATCH = TOOL + "watch --outbox outbox --receipts receipts --poll 200ms".split()

# A writer stops by itself, even if this script is killed.
WRITER = """
import os, sys, time
file, deadline = os.open(sys.argv[1], os.O_WRONLY | os.O_CREAT), time.monotonic() + 12
while time.monotonic() < deadline:
    for _ in range(1000):
        os.write(file, b"x")
"""


def output(*words):
    return subprocess.run(TOOL + list(words), check=True, capture_output=True, text=True).stdout


def within(seconds, what, is_done):
    deadline = time.monotonic() + seconds
    while not is_done():
        assert time.monotonic() < deadline, f"{what} took over {seconds} seconds"
        time.sleep(0.02)


Path("outbox").mkdir()
Path("receipts").mkdir()
output("init")
Path("outbox/m.batch").write_text("A,x\nEND 1\n")
watcher = subprocess.Popen(WATCH, stderr=subprocess.DEVNULL)
writers = []
try:
    within(30, "reading the batch", lambda: output("status") == "A waiting\n")
    Path("outbox/m.batch").unlink()
    within(30, "noticing that it left", lambda: output("status") == "A unanswered\n")

    for number in range(3):
        writers.append(subprocess.Popen([sys.executable, "-c", WRITER, f"outbox/{number}.tmp"]))
    time.sleep(1)
    Path("receipts/1.receipt").write_text("m,A,ACCEPTED\n")
    within(5, "recording the receipt", lambda: output("status") == "A accepted\n")

    watcher.terminate()
    within(5, "stopping", lambda: watcher.poll() is not None)
    assert watcher.returncode == -signal.SIGTERM
    assert all(writer.poll() is None for writer in writers), "the flood had ended"
finally:
    for process in writers + [watcher]:
        process.kill()
        process.wait()
