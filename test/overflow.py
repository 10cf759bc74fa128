#!/usr/bin/env python3
"""Overflows the real kernel's queue, which the simulation can only imitate."""
import os
import signal
import subprocess
import time
from pathlib import Path

TOOL = [os.environ["PROGRAM"], "--ledger", "ledger"]
WATCH = TOOL + "watch --outbox outbox --receipts receipts".split()
HELD = (
    "lost: the outbox changed too fast to follow, so a batch may have gone unnoticed\n"
    "paused: nothing is sent again while a batch or a receipt is unread\n"
)
outbox = Path("outbox")


def output(*words):
    return subprocess.run(TOOL + list(words), check=True, capture_output=True, text=True).stdout


def scan():
    subprocess.run(WATCH + ["--once", "--retry-after", "0s"], check=True, stderr=subprocess.DEVNULL)


def eventually(is_done):
    deadline = time.monotonic() + 30
    while not is_done():
        assert time.monotonic() < deadline, output("investigate", "--after", "0s")
        time.sleep(0.01)


def hide_batch(watcher):
    """Holds the watcher up, and passes a batch through once its queue is full."""
    watcher.send_signal(signal.SIGSTOP)
    for number in range(int(Path("/proc/sys/fs/inotify/max_queued_events").read_text()) * 2):
        (outbox / f".{number % 2}").touch()
    (outbox / "n.batch").write_text("A,x\nEND 1\n")
    (outbox / "n.batch").unlink()


outbox.mkdir()
Path("receipts").mkdir()
output("init")
(outbox / "m.batch").write_text("A,x\nEND 1\n")
scan()
(outbox / "m.batch").unlink()
Path("receipts/1.receipt").write_text("m,A,DEFERRED\n")

watcher = subprocess.Popen(WATCH + ["--poll", "200ms"], stderr=subprocess.DEVNULL)
try:
    eventually(lambda: output("status") == "A deferred\n")
    hide_batch(watcher)
    watcher.send_signal(signal.SIGCONT)
    eventually(lambda: output("investigate", "--after", "0s") == HELD)
    output("dismiss", "--lost")
    assert output("investigate", "--after", "0s") == ""

    # The signal is handled first, so only the watcher's last look at the queue finds this one.
    hide_batch(watcher)
    watcher.send_signal(signal.SIGTERM)
    watcher.send_signal(signal.SIGCONT)
    assert watcher.wait(30) == -signal.SIGTERM
finally:
    watcher.kill()
    watcher.wait()

scan()
assert output("investigate", "--after", "0s") == HELD and output("status") == "A deferred\n"
assert not any(outbox.glob("*.batch"))
output("dismiss", "--lost")
scan()
assert (outbox / "retry-1.batch").read_text() == "A,x\nEND 1\n"
