#!/usr/bin/env python3
"""Signals the built watcher, since only a real process shows that the signal is what ended it."""
import signal

from helpers import eventually, outbox, output, running_watcher, set_up


def wait_for_start(batch):
    (outbox / f"{batch}.batch").write_text(f"{batch},x\nEND 1\n")
    eventually(lambda: f"{batch} waiting" in output("status"))


set_up()
for kind in [signal.SIGINT, signal.SIGHUP, signal.SIGTERM]:
    signal.signal(kind, signal.SIG_DFL)  # A child ignores what its parent does, as under nohup.
    with running_watcher("--poll 1h") as watcher:
        wait_for_start(kind.name)
        watcher.send_signal(kind)
        assert watcher.wait(30) == -kind, kind.name
