#!/usr/bin/env python3
"""Races the built watcher on a real disk, which reuses inodes and has a coarse clock."""
import os
import signal
import time
from pathlib import Path

from helpers import (
    do_round, eventually, outbox, output, overflow_queue, running_watcher, set_up, the_list,
)

expected = {}  # The status that each application has to end with.


def statuses():
    return dict(line.split() for line in output("status").splitlines())


def write(name):
    path = outbox / f"{name}.batch"
    path.write_text(f"{name},x\nEND 1")
    return path


def set_time(path):
    os.utime(path, (0, path.stat().st_mtime - 3600))


def end_line(path):
    with path.open("a") as file:
        file.write("\n")


def write_again(path):
    path.unlink()
    write(path.stem)


def come_back(path):
    away = path.rename("away")
    set_time(away)
    away.rename(path)


def settle():
    """Returns once the watcher has seen all that has been done so far."""
    name = f"marker{len(expected)}"
    write(name)
    expected[name] = "accepted"
    eventually(lambda: name in statuses())


set_up()
with running_watcher("--poll 20ms --retry-after 1h") as watcher:
    settle()

    # Each change comes 0 to 5 ms after the file, so it finds the watcher at any point of its work.
    for number in range(200):
        path = write(f"once{number}")
        time.sleep(number % 11 / 2000)
        [set_time, end_line][number % 2](path)
        expected[path.stem] = "accepted"

    changes = [set_time, end_line, write_again, come_back]
    paths = [write(f"read{number}") for number in range(200)]
    settle()
    for number, path in enumerate(paths):
        change = changes[number % 4]
        change(path)
        time.sleep(number % 11 / 2000)
        is_harmless = change in (set_time, end_line)
        expected[path.stem] = "accepted" if is_harmless else "unanswered"
        if is_harmless and number % 3 == 0:
            path.unlink()
        if is_harmless and number % 3 == 1:
            path.rename(f"{path}.done")

    # The kernel's queue overflows, so nothing shows that this file isn't the one that was read.
    hidden, touched_later = write("hidden"), write("later")
    settle()
    watcher.send_signal(signal.SIGSTOP)
    overflow_queue()
    write_again(hidden)
    watcher.send_signal(signal.SIGCONT)
    settle()
    settle()  # The first may end with the survey that finds the loss, and the next starts afresh.
    output("dismiss", "--lost")
    set_time(touched_later)
    expected.update(hidden="unanswered", later="accepted")

    settle()
    for path in outbox.glob("*.batch"):
        path.rename(f"{path}.done")
    Path("answers").write_text("".join(f"{name},{name},ACCEPTED\n" for name in expected))
    Path("answers").rename("receipts/all.receipt")
    eventually(lambda: statuses()["later"] != "waiting" and "accepted" in statuses().values())

do_round("--retry-after 1h")
wrong = {name: status for name, status in statuses().items() if status != expected[name]}
assert not wrong and len(statuses()) == len(expected), wrong
listed = [line.split(":")[0].split() for line in the_list().splitlines()]
twice = {name for name, status in expected.items() if status == "unanswered"}
assert {name for kind, *names in listed if kind != "unread" for name in names} == twice, listed

# A second file that's seen half written before the first's departure is reported is also unread.
written_again = {path.stem for path in paths[changes.index(write_again)::4]}
assert {names[0] for kind, *names in listed if kind == "unread"} <= written_again, listed
