#!/usr/bin/env python3
"""Plays a portal and an unreliable older system while the built watcher is killed over and over."""
import os
import random
import time
from pathlib import Path

from helpers import do_round, outbox, output, receipts, running_watcher, set_up, the_list

LIMIT = 3

rng = random.Random(1)
expected = {}  # Each application's status, as the older system sees it.
written = []  # The receipts so far.
retries = {}  # How often each application has come back.


def put(path, text):
    Path("unfinished").write_text(text)
    Path("unfinished").rename(path)


def submit(batch):
    """Leaves a batch, and a hard link that shows it even to a watcher that's down."""
    ids = [f"{batch}-{n}" for n in range(5)]
    put(outbox / f"{batch}.batch.kept", "".join(f"{id},x\n" for id in ids) + "END 5\n")
    os.link(outbox / f"{batch}.batch.kept", outbox / f"{batch}.batch")


def take_batches():
    for path in sorted(outbox.glob("*.batch")):
        ids = [line.split(",")[0] for line in path.read_text().splitlines()[:-1]]
        path.unlink()
        lines = []
        for id in ids:
            assert expected.get(id, "deferred") == "deferred", f"{id} was sent again"
            retries[id] = retries.get(id, -1) + 1
            assert retries[id] <= LIMIT, f"{id} had too many retries"
            expected[id] = rng.choice(["accepted", "rejected", "unanswered"] + ["deferred"] * 3)
            if expected[id] != "unanswered":
                lines.append(f"{path.stem},{id},{expected[id].upper()}\n")

        for text in ["".join(lines), rng.choice(written or [""])]:
            written.append(text)
            put(receipts / f"{len(written)}.receipt", text)


set_up()
output("limit", str(LIMIT))
for number in range(100):
    with running_watcher("--poll 5ms --retry-after 0s") as watcher:
        submit(f"day{number}")
        for _ in range(rng.randrange(1, 6)):
            time.sleep(rng.random() / 30)
            take_batches()
        assert watcher.poll() is None, "the watcher stopped by itself"

while True:
    take_batches()
    do_round()
    if not any(outbox.glob("*.batch")):
        break

statuses = [line.split() for line in output("status").splitlines()]
assert sorted(id for id, _ in statuses) == sorted(expected)
listed = the_list()
lines = [line.split() for line in listed.splitlines()]
assert all(line[0] in ("vanished", "partial", "exhausted") for line in lines), listed
exhausted = {id for id in expected if expected[id] == "deferred" and retries[id] == LIMIT}
assert exhausted == {id for line in lines if line[0] == "exhausted" for id in line[6:]}, listed
for id, status in statuses:
    if id in exhausted:
        assert status == "deferred", (id, status)
        continue

    # Any other that's still deferred was in a retry that a kill caught before its rename.
    assert status == expected[id].replace("deferred", "unanswered"), (id, status, expected[id])
    assert (id in listed.split()) == (status == "unanswered"), id

assert sum(retries.values()) > 0
left = list(expected.values()).count("deferred")
print(f"{sum(retries.values())} retries, and {left} left to a person")
