#!/bin/sh
# Runs the built program, $PROGRAM, as a daemon with real inotify, locks and signals.
set -eu

tool() { "$PROGRAM" --ledger ledger "$@"; }
prints() { text=$1; shift; tool "$@" 2> /dev/null | grep -qF -- "$text"; }

eventually() {
  for _ in $(seq 300); do
    if "$@"; then return; fi
    sleep 0.1
  done
  echo "gave up waiting for: $*"
  cat log
  exit 1
}

mkdir outbox receipts
tool init
[ "$(stat -c %a ledger/journal)" = 600 ]
"$PROGRAM" --ledger ledger watch --outbox outbox --receipts receipts --poll 100ms --retry-after 0s \
  2> log &
watcher=$!
trap 'kill -9 $watcher 2> /dev/null || true' EXIT

# This batch is written in place, in two parts, and isn't UTF-8.
printf 'A,Ada\nB,Zo\353\n' > outbox/mon.batch
eventually prints 'unreadable mon' investigate
printf 'END 2\n' >> outbox/mon.batch
eventually prints 'B waiting' status

if tool watch --outbox outbox --receipts receipts --once 2> err; then exit 1; fi
grep -q 'another watcher' err

# Only the kernel's report tells of this batch, since the watcher is stopped while it's there.
kill -STOP $watcher
printf 'C,Cy\nEND 1\n' > outbox/tue.batch
rm outbox/tue.batch
kill -CONT $watcher
eventually prints 'unread tue' investigate

mv outbox/mon.batch outbox/mon.batch.taken
printf 'mon,A,ACCEPTED\nmon,B,DEFERRED\n' > receipts/first.receipt
eventually prints 'B deferred' status
sleep 0.5
[ ! -e outbox/retry-1.batch ]

printf 'C,Cy\nEND 1\n' > copy
tool recover tue copy
eventually test -e outbox/retry-1.batch
printf 'B,Zo\353\nEND 1\n' | cmp - outbox/retry-1.batch
prints 'vanished tue' investigate --after 0s

# Named pipes don't hang it.
mkfifo outbox/pipe.batch receipts/pipe.receipt
eventually prints 'unreadable pipe' investigate
eventually prints 'flawed pipe.receipt' investigate

kill -TERM $watcher
code=0
wait $watcher || code=$?
[ $code = 143 ]
