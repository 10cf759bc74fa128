#!/bin/sh
# Runs the built program, $PROGRAM, as a daemon with real inotify, locks and signals.
. "$(dirname "$0")/helpers.sh"

set_up
[ "$(stat -c %a ledger/journal)" = 600 ]
start_watcher --retry-after 0s

# This batch is written in place, in two parts, and isn't UTF-8.
printf 'A,Ada\nB,Zo\353\n' > outbox/mon.batch
eventually prints 'unreadable mon' investigate
printf 'END 2\n' >> outbox/mon.batch
eventually prints 'B waiting' status

if tool watch --outbox outbox --receipts receipts --once 2> err; then exit 1; fi
grep -q 'another watcher' err

# Only the kernel's report tells of this batch, since the watcher is stopped while it's there.
kill -STOP $watcher
printf 'C,Cy\nEND 1\n' > outbox/tue.batch
rm outbox/tue.batch
kill -CONT $watcher
eventually prints 'unread tue' investigate

mv outbox/mon.batch outbox/mon.batch.taken
printf 'mon,A,ACCEPTED\nmon,B,DEFERRED\n' > receipts/first.receipt
eventually prints 'B deferred' status
sleep 0.5
[ ! -e outbox/retry-1.batch ]

printf 'C,Cy\nEND 1\n' > copy
tool recover tue copy
eventually test -e outbox/retry-1.batch
printf 'B,Zo\353\nEND 1\n' | cmp - outbox/retry-1.batch
prints 'vanished tue' investigate --after 0s

# Named pipes don't hang it.
mkfifo outbox/pipe.batch receipts/pipe.receipt
eventually prints 'unreadable pipe' investigate
eventually prints 'flawed pipe\.receipt' investigate

stop_watcher
