#!/usr/bin/env python3
"""Overflows the real kernel's queue, which the simulation can only imitate."""
import signal

from helpers import (
    do_round, eventually, outbox, output, overflow_queue, receipts, running_watcher, set_up,
    the_list,
)

HELD = (
    "lost: the outbox changed too fast to follow, so a batch may have gone unnoticed\n"
    "paused: nothing is sent again while a batch or a receipt is unread\n"
)


def hide_batch(watcher):
    """Holds the watcher up, and passes a batch through once its queue is full."""
    watcher.send_signal(signal.SIGSTOP)
    overflow_queue()
    (outbox / "n.batch").write_text("A,x\nEND 1\n")
    (outbox / "n.batch").unlink()


set_up()
(outbox / "m.batch").write_text("A,x\nEND 1\n")
do_round()
(outbox / "m.batch").unlink()
(receipts / "1.receipt").write_text("m,A,DEFERRED\n")

with running_watcher("--poll 200ms") as watcher:
    eventually(lambda: output("status") == "A deferred\n")
    hide_batch(watcher)
    watcher.send_signal(signal.SIGCONT)
    eventually(lambda: the_list() == HELD)
    output("dismiss", "--lost")
    assert the_list() == ""

    # The signal is handled first, so only the watcher's last look at the queue finds this one.
    hide_batch(watcher)
    watcher.send_signal(signal.SIGTERM)
    watcher.send_signal(signal.SIGCONT)
    assert watcher.wait(30) == -signal.SIGTERM

do_round()
assert the_list() == HELD and output("status") == "A deferred\n"
assert not any(outbox.glob("*.batch"))
output("dismiss", "--lost")
do_round()
assert (outbox / "retry-1.batch").read_text() == "A,x\nEND 1\n"
