#!/bin/sh
# Takes 200,000 applications through each command of the built program, $PROGRAM. BATCHES sets how
# many batches of 100 there are.
. "$(dirname "$0")/helpers.sh"

batches=${BATCHES:-2000}
quarter=$((batches * 25))
count() { tool status | grep -c " $1\$"; }

set_up

# A quarter each are accepted, rejected, deferred and left unanswered.
awk -v batches="$batches" 'BEGIN {
  split("ACCEPTED REJECTED DEFERRED", verdicts)
  for (b = 0; b < batches; b++) {
    batch = "outbox/b" b ".batch.taken"
    receipt = "receipts/b" b ".receipt"
    for (n = 0; n < 100; n++) {
      printf "A%d-%d,%0100d\n", b, n, n > batch
      if (n % 4) printf "b%d,A%d-%d,%s\n", b, b, n, verdicts[n % 4] > receipt
    }
    print "END 100" > batch
    close(batch)
    close(receipt)
  }
}'

round
[ "$(tail -n 1 outbox/retry-1.batch)" = "END $quarter" ]
[ "$(count accepted)" = $quarter ]
[ "$(tool investigate --after 0s | grep -c '^partial')" = "$batches" ]
tool history A0-3 | grep -q 'in retry-1'

# All of the retry is deferred again, which uses up a limit of 1.
tool limit 1
sed '$d; s/,.*/,DEFERRED,busy/; s/^/retry-1,/' outbox/retry-1.batch > receipts/retry-1.receipt
held=$((batches * 2))
head -n $held outbox/retry-1.batch | cut -d, -f1 > ids
[ "$(tool hold $(cat ids) --why ask | grep -c 'already in retry-1$')" = $held ]
rm outbox/retry-1.batch
round
[ "$(tool investigate | grep -c '^held')" = $held ]
[ "$(tool retries | grep -c ' 1/1 exhausted: busy$')" = $((quarter - held)) ]
tool release $(cat ids) > /dev/null
tool release --exhausted > /dev/null
[ "$(tool retries | grep -c ' 0/1 due: busy$')" = $quarter ]
round

rm outbox/retry-2.batch
round
[ "$(tool resolve retry-2 --as accepted | tr -dc 0-9)" = $quarter ]
tool settle A0-0 --as accepted
[ "$(count accepted)" = $((2 * quarter + 1)) ]

# The unanswered are deferred at last, and go back a few at a time.
tool status | sed -n 's/^A\([0-9]*\)\(.*\) unanswered$/b\1,A\1\2,DEFERRED/p' > receipts/late.receipt
round --retry-size 10
[ "$(tail -n 1 outbox/retry-3.batch)" = 'END 10' ]
[ "$(tool retries | grep -c ' 0/1 queued$')" = $((quarter - 21)) ]

# A large batch is mended after its correction was read, so a resend of it sends nothing.
seq $quarter | sed "s/.*/M&,old/" > outbox/old.batch.taken
round --retry-size 10
{ seq $quarter | sed "s/.*/M&,new/"; echo "END $quarter"; } > outbox/new.batch
round --retry-size 10
echo "END $quarter" >> outbox/old.batch.taken
round --retry-size 10
[ "$(tool resolve old --as resend | grep -c '^not resent: M[0-9]* is waiting$')" = $quarter ]
