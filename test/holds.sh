#!/bin/sh
# Holds and releases an application under the built watcher, $PROGRAM, which is killed in between.
set -eu

tool() { "$PROGRAM" --ledger ledger "$@"; }
prints() { text=$1; shift; tool "$@" | grep -q -- "$text"; }

start() {
  "$PROGRAM" --ledger ledger watch --outbox outbox --receipts receipts --poll 100ms \
    --retry-after 2s 2>> log &
  watcher=$!
}

eventually() {
  for _ in $(seq 300); do
    if "$@"; then return; fi
    sleep 0.1
  done
  echo "gave up waiting for: $*"
  cat log
  exit 1
}

mkdir outbox receipts
tool init
printf 'A,x\nEND 1\n' > outbox/m.batch
start
trap 'kill -9 $watcher 2> /dev/null || true' EXIT
eventually prints 'A waiting' status

# The hold comes before the receipt, so that a slow machine can't lose a race with the delay.
[ "$(tool hold A --why ask)" = 'A is already in m' ]
rm outbox/m.batch
printf 'm,A,DEFERRED,busy\n' > receipts/m.receipt
eventually prints '^A 0/10 held: busy$' retries
sleep 3
[ ! -e outbox/retry-1.batch ]

kill -9 $watcher
wait $watcher || true
start
sleep 1
[ ! -e outbox/retry-1.batch ]

[ "$(tool release A)" = 'released 1 application' ]
eventually test -e outbox/retry-1.batch
printf 'A,x\nEND 1\n' | cmp - outbox/retry-1.batch
