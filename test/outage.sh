#!/bin/sh
# Has the built watcher, $PROGRAM, send 50 deferred batches of 300 back in retries of 300. It's
# stopped partway through, and started again.
. "$(dirname "$0")/helpers.sh"

set_up
mkdir sent
for batch in $(seq 50); do
  { seq -f "A$batch-%g,x" 300; echo 'END 300'; } > outbox/b$batch.batch
done
round
mv outbox/*.batch sent
for batch in $(seq 50); do
  seq -f "b$batch,A$batch-%g,DEFERRED,busy" 300 > receipts/b$batch.receipt
done

start_watcher --retry-after 0s --retry-size 300
within 60 test -e outbox/retry-10.batch
stop_watcher
[ ! -e outbox/retry-50.batch ]
[ "$(tool retries | grep -c ' 0/10 due: busy$')" = 300 ]

start_watcher --retry-after 0s --retry-size 300
within 60 test -e outbox/retry-50.batch
sleep 0.5  # Any retry too many would come by now.
stop_watcher

[ "$(ls -A outbox | wc -l)" = 50 ]
for number in $(seq 50); do
  [ "$(tail -n 1 outbox/retry-$number.batch)" = 'END 300' ]
  head -n 300 outbox/retry-$number.batch
done > retried
tool status | sed 's/ waiting$/,x/' | cmp - retried
grep -h , sent/*.batch | sort > submitted
sort retried | cmp - submitted
