"""What the Python scripts share. Each starts in an empty folder, with the program in $PROGRAM."""
import os
import subprocess
import time
from contextlib import contextmanager
from pathlib import Path

TOOL = [os.environ["PROGRAM"], "--ledger", "ledger"]
WATCH = "watch --outbox outbox --receipts receipts".split()
outbox, receipts = Path("outbox"), Path("receipts")


def output(*words):
    """Runs a command that has to succeed, and returns what it prints."""
    return subprocess.run(TOOL + list(words), check=True, capture_output=True, text=True).stdout


def set_up():
    outbox.mkdir()
    receipts.mkdir()
    output("init")


def the_list():
    return output("investigate", "--after", "0s")


def do_round(options="--retry-after 0s"):
    output(*WATCH, "--once", *options.split())


@contextmanager
def running_watcher(options):
    """Kills the watcher when the block ends, unless it has stopped by then."""
    watcher = subprocess.Popen(TOOL + WATCH + options.split(), stderr=subprocess.DEVNULL)
    try:
        yield watcher
    finally:
        watcher.kill()
        watcher.wait()


def eventually(is_done, seconds=30):
    deadline = time.monotonic() + seconds
    while not is_done():
        assert time.monotonic() < deadline, f"gave up after {seconds} seconds\n{the_list()}"
        time.sleep(0.01)


def overflow_queue():
    """Makes more reports than the kernel can queue for a watcher that's held up."""
    limit = int(Path("/proc/sys/fs/inotify/max_queued_events").read_text())
    for number in range(limit * 2):
        (outbox / f".{number % 2}").touch()
