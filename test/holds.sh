#!/bin/sh
# Holds and releases an application under the built watcher, $PROGRAM, which is killed in between.
. "$(dirname "$0")/helpers.sh"

set_up
printf 'A,x\nEND 1\n' > outbox/m.batch
start_watcher --retry-after 2s
eventually prints 'A waiting' status

# The hold comes before the receipt, so that a slow machine can't lose a race with the delay.
[ "$(tool hold A --why ask)" = 'A is already in m' ]
rm outbox/m.batch
printf 'm,A,DEFERRED,busy\n' > receipts/m.receipt
eventually prints '^A 0/10 held: busy$' retries
sleep 3
[ ! -e outbox/retry-1.batch ]

kill -9 $watcher
wait $watcher || true
start_watcher --retry-after 2s
sleep 1
[ ! -e outbox/retry-1.batch ]

[ "$(tool release A)" = 'released 1 application' ]
eventually test -e outbox/retry-1.batch
printf 'A,x\nEND 1\n' | cmp - outbox/retry-1.batch
