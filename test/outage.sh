#!/bin/sh
# Has the built watcher, $PROGRAM, send 50 deferred batches of 300 back in retries of 300. It's
# stopped partway through, and started again.
set -eu

tool() { "$PROGRAM" --ledger ledger "$@"; }

start() {
  "$PROGRAM" --ledger ledger watch --outbox outbox --receipts receipts --retry-after 0s \
    --poll 100ms --retry-size 300 2>> log &
  watcher=$!
}

stop() {
  kill -TERM $watcher
  code=0
  wait $watcher || code=$?
  [ $code = 143 ]
}

wait_for() {
  for _ in $(seq 600); do
    if [ -e "$1" ]; then return; fi
    sleep 0.1
  done
  echo "gave up waiting for $1"
  cat log
  exit 1
}

mkdir outbox receipts sent
tool init
for batch in $(seq 50); do
  { seq -f "A$batch-%g,x" 300; echo 'END 300'; } > outbox/b$batch.batch
done
tool watch --outbox outbox --receipts receipts --once 2> log
mv outbox/*.batch sent
for batch in $(seq 50); do
  seq -f "b$batch,A$batch-%g,DEFERRED,busy" 300 > receipts/b$batch.receipt
done

start
trap 'kill -9 $watcher 2> /dev/null || true' EXIT
wait_for outbox/retry-10.batch
stop
[ ! -e outbox/retry-50.batch ]
[ "$(tool retries | grep -c ' 0/10 due: busy$')" = 300 ]

start
wait_for outbox/retry-50.batch
sleep 0.5  # Any retry too many would come by now.
stop

[ "$(ls -A outbox | wc -l)" = 50 ]
for number in $(seq 50); do
  [ "$(tail -n 1 outbox/retry-$number.batch)" = 'END 300' ]
  head -n 300 outbox/retry-$number.batch
done > retried
tool status | sed 's/ waiting$/,x/' | cmp - retried
grep -h , sent/*.batch | sort > submitted
sort retried | cmp - submitted
