# Reviews

## 2027-01-09, of 87111d4

I read all the code and ran the built program. Below, a round is `watch --once --retry-after 0s`.

### What I tried
- 84 random runs of a live watcher, each with 80 batches, sizes from 1 to 20, lines of any bytes,
  and receipts that were split, repeated and half written. Over half had SIGTERM or SIGKILL and a
  restart. No retry was too large or had a changed line, and nothing went again without a deferral.
- `--retry-size` with holds, late receipts and a second watcher, and extreme sizes, delays and
  times.
- Names that aren't UTF-8 or begin with a dash, links, pipes, subfolders, an outbox that's moved,
  a journal that's damaged or replaced while in use, and a rename that fails.
- 30,000 batches with kept links, and a million applications. Nothing took over 5 s. With lines of
  500 bytes, a command takes 2.2 GB, so README.md's 800 MB is for shorter ones.

### Bugs

**1. A NUL in a receipt's batch name stops all retries for good.** Zeros before a line are what a
crash can leave in a file, and so can truncating one that its writer still has open.
- Input: a round reads m, which holds A and B. Remove it, write this receipt, and run a round.
  ```sh
  printf 'm,A,DEFERRED,busy\n\0\0\0\0m,B,ACCEPTED\n' > receipts/1.receipt
  ```
- Right answer: a pause that a person can end, and then a retry of A. NOTES.md says "A person ends
  that pause by supplying a copy or dismissing the file", and rule 4 says that A is sent again.
- What it did: it lists `unread ����m` and `paused`, and doesn't call the receipt flawed. `dismiss`
  can't be given that name, since no argument can hold a NUL, and it refuses `m`, `1.receipt` and
  the name as printed. `recover` under the printed name doesn't help. Nor does mending or removing
  the receipt, or settling B. A stays `paused`, and so does all that's deferred later. The only way
  out is a new ledger or an old copy, and README.md forbids both.
- Nearby: with a tab in place of the zeros, the list says `unread �m`. With a byte-order mark, as
  `cat` leaves between two receipts, it looks like `unread m`, but `dismiss m` is refused. A person
  can get out of those, but has to find the real name in the receipt.

**2. A reason that's read half written stays cut short (minor).**
- Input: a round reads m, which holds A. Remove it, write `m,A,DEFERRED,not ` with no line ending,
  and run `watch --once`. Append `eligible until March` and an LF, and run that again.
- Right answer: `retries` and `history A` give `not eligible until March`. There's just one
  receipt, that's its reason, and README.md says that a receipt is read again if it changes.
- What it did: both give `not`, with no sign that it's cut. The status is right.

### For the owner to decide
I saw each of these. README.md or NOTES.md names most of them, so I don't count them as bugs.

**An application goes again though it may have been accepted.**
- Its acceptance comes during a round, after the receipts were read. With a million answers to
  record, `m,A-0,ACCEPTED` had been in the folder for 0.7 s when A-0 was retried. It was then listed
  as `doubtful`. No program can close this gap, but it grows with the round's work. It wasn't named.
- The portal sends it again while the watcher is stopped, and the batch is removed. That's with no
  kept link, or with one but under a name that was used before. Nothing is listed for that batch.
- `recover` takes a wrong copy, which lacks it. The right copy is then refused as "already been
  read".
- A flawed receipt, with `m;A;ACCEPTED`, is written over by an empty one. That ends the pause.
- The ledger is put back from a backup, or its journal loses its last change and `mark` is removed.
  retry-1 then goes out a second time, with no warning.

**A retry has a line that the portal had replaced.**
- m9 and then m10 hold A, are found together, and have the same modification time, as they may if
  they're copied with whole seconds. m10 counts as the older. With m9 deferred and m10 rejected, A
  is retried with m9's line, and no doubt is listed. NOTES.md has no rule for a tie.
- retry-1 waits with the old line, the portal's correction is read, and retry-1 is touched while the
  watcher is stopped. `history` calls that the portal's attempt. After `resolve retry-1 --as
  resend`, the old line goes again, though the correction was rejected.
- An unread batch that holds A is dismissed. A goes with the line from before it.

**Work waits, or goes to a person needlessly.**
- With `--retry-size 1`, B missed 30 retries in a row and was never listed. A came before it, was
  deferred each time, and the portal sent A again after every fifth. That's NOTES.md's open
  question.
- Any NAME.batch.ANYTHING passes for a batch that has left. A checksum file, m.batch.sha256, that
  comes before m.batch pauses all retries. A `cp -p m.batch m.batch.bak` that's found together with
  m.batch makes two attempts, even under a running watcher, so an accepted A shows as `unanswered`.
- A batch whose last LF comes during a restart is two attempts, and a kill as a retry is sent leaves
  it `vanished`. Both are listed.
- One damaged byte in the journal stops every command, even `status`, and nothing repairs it.
