#!/bin/sh
# Follows a batch through the built program, $PROGRAM, on a real disk. It runs in an empty folder.
set -eu

tool() { "$PROGRAM" --ledger ledger "$@"; }

mkdir outbox receipts
tool init
printf 'A,Ada\nEND 1\n' > outbox/mon.batch
tool watch --outbox outbox --receipts receipts --once
[ "$(tool status)" = "A waiting" ]
