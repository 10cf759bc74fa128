# Reviews

## 2027-01-09, of 87111d4

I read all the code and ran the built program. Below, a round is `watch --once --retry-after 0s`.

### What I tried
- 84 random runs of a live watcher, each with 80 batches, sizes from 1 to 20, lines of any bytes,
  and receipts that were split, repeated and half written. Over half had SIGTERM or SIGKILL and a
  restart. No retry was too large or had a changed line, and nothing went again without a deferral.
- `--retry-size` with holds, late receipts and a second watcher, and extreme sizes, delays and
  times.
- Names that aren't UTF-8 or begin with a dash, links, pipes, subfolders, an outbox that's moved,
  a journal that's damaged or replaced while in use, and a rename that fails.
- 30,000 batches with kept links, and a million applications. Nothing took over 5 s. With lines of
  500 bytes, a command takes 2.2 GB, so README.md's 800 MB is for shorter ones.

### Bugs

**1. A NUL in a receipt's batch name stops all retries for good.** Zeros before a line are what a
crash can leave in a file, and so can truncating one that its writer still has open.
- Input: a round reads m, which holds A and B. Remove it, write this receipt, and run a round.
  ```sh
  printf 'm,A,DEFERRED,busy\n\0\0\0\0m,B,ACCEPTED\n' > receipts/1.receipt
  ```
- Right answer: a pause that a person can end, and then a retry of A. NOTES.md says "A person ends
  that pause by supplying a copy or dismissing the file", and rule 4 says that A is sent again.
- What it did: it lists `unread ����m` and `paused`, and doesn't call the receipt flawed. `dismiss`
  can't be given that name, since no argument can hold a NUL, and it refuses `m`, `1.receipt` and
  the name as printed. `recover` under the printed name doesn't help. Nor does mending or removing
  the receipt, or settling B. A stays `paused`, and so does all that's deferred later. The only way
  out is a new ledger or an old copy, and README.md forbids both.
- Nearby: with a tab in place of the zeros, the list says `unread �m`. With a byte-order mark, as
  `cat` leaves between two receipts, it looks like `unread m`, but `dismiss m` is refused. A person
  can get out of those, but has to find the real name in the receipt.

**2. A reason that's read half written stays cut short (minor).**
- Input: a round reads m, which holds A. Remove it, write `m,A,DEFERRED,not ` with no line ending,
  and run `watch --once`. Append `eligible until March` and an LF, and run that again.
- Right answer: `retries` and `history A` give `not eligible until March`. There's just one
  receipt, that's its reason, and README.md says that a receipt is read again if it changes.
- What it did: both give `not`, with no sign that it's cut. The status is right.

### For the owner to decide
I saw each of these. README.md or NOTES.md names most of them, so I don't count them as bugs.

**An application goes again though it may have been accepted.**
- Its acceptance comes during a round, after the receipts were read. With a million answers to
  record, `m,A-0,ACCEPTED` had been in the folder for 0.7 s when A-0 was retried. It was then listed
  as `doubtful`. No program can close this gap, but it grows with the round's work. It wasn't named.
- The portal sends it again while the watcher is stopped, and the batch is removed. That's with no
  kept link, or with one but under a name that was used before. Nothing is listed for that batch.
- `recover` takes a wrong copy, which lacks it. The right copy is then refused as "already been
  read".
- A flawed receipt, with `m;A;ACCEPTED`, is written over by an empty one. That ends the pause.
- The ledger is put back from a backup, or its journal loses its last change and `mark` is removed.
  retry-1 then goes out a second time, with no warning.

**A retry has a line that the portal had replaced.**
- m9 and then m10 hold A, are found together, and have the same modification time, as they may if
  they're copied with whole seconds. m10 counts as the older. With m9 deferred and m10 rejected, A
  is retried with m9's line, and no doubt is listed. NOTES.md has no rule for a tie.
- retry-1 waits with the old line, the portal's correction is read, and retry-1 is touched while the
  watcher is stopped. `history` calls that the portal's attempt. After `resolve retry-1 --as
  resend`, the old line goes again, though the correction was rejected.
- An unread batch that holds A is dismissed. A goes with the line from before it.

**Work waits, or goes to a person needlessly.**
- With `--retry-size 1`, B missed 30 retries in a row and was never listed. A came before it, was
  deferred each time, and the portal sent A again after every fifth. That's NOTES.md's open
  question.
- Any NAME.batch.ANYTHING passes for a batch that has left. A checksum file, m.batch.sha256, that
  comes before m.batch pauses all retries. A `cp -p m.batch m.batch.bak` that's found together with
  m.batch makes two attempts, even under a running watcher, so an accepted A shows as `unanswered`.
- A batch whose last LF comes during a restart is two attempts, and a kill as a retry is sent leaves
  it `vanished`. Both are listed.
- One damaged byte in the journal stops every command, even `status`, and nothing repairs it.

## 2027-01-09, a second review, of 56325bc

The code is as it was for the first review, whose two bugs are still open. I looked where that one
didn't. A round is `watch --once --retry-after 0s` here too.

### What I tried
- File permissions on batches, kept links, receipts, the outbox and the ledger. I stayed root, and
  ran the watcher under `setpriv --bounding-set=-dac_override,-dac_read_search` so that modes apply.
- A person's commands after one another, and on batches that were read late.
- 200 random live runs of 80 batches, with five ways to deliver a batch (in place, by rename and by
  kept links) and six to take one, some with restarts. Nothing was accepted twice. 193 ended with
  all accepted and an empty list, and the other seven are under "A needless pause" below.
- A full disk at each write, sync, rename and open of a round that sends a retry. In all 46 cases,
  the retry went once or was listed as `vanished`.
- A real overflow of the queue, 30,000 renamed batches archived under a running watcher, subfolders
  that come and go, and a journal of 2.4 GB, which a command reads in 4 s and 4.4 GB.
- Not tried: network shares, a second user, and a real change of the clock.

### Bugs

**1. An old batch that couldn't be read at first displaces the portal's correction.** An outdated
line is sent, even after a rejection for good, or the correction's retry is lost. No doubt is listed.
- Input, with a watcher that file modes apply to:
  ```sh
  printf 'A,old\nEND 1\n' > outbox/mon.batch; chmod 0 outbox/mon.batch; round   # unreadable mon
  printf 'A,corrected\nEND 1\n' > outbox/tue.batch; round
  chmod 644 outbox/mon.batch; round                      # as the list asks, a person mends it
  rm outbox/*.batch
  printf 'mon,A,DEFERRED\ntue,A,DEFERRED\n' > receipts/1.receipt; round
  ```
- Right answer: a retry of `A,corrected`, which is what happens if mon is readable all along, or
  else `doubtful A`. NOTES.md says "A retry has the portal's latest line". README.md excuses a batch
  that's "first noticed after a newer one, or becomes a second attempt", but mon was noticed first,
  has the earlier time, and is one attempt.
- What it did: retry-1 has `A,old`, and `history` has mon after tue. With `tue,A,REJECTED`, A should
  be `rejected`, but `A,old` is sent all the same. A running watcher does both too.
- It also breaks rule 3. After tue is read, rename mon to mon.batch.done while it's unreadable, and
  run a round. Remove tue and defer it, so that A is `deferred`. Then mend mon's mode, and let a late
  receipt say `mon,A,REJECTED`. A becomes `rejected`, the correction is never retried, and the list
  is empty.
- The old line also goes if it's mon.batch.kept that can't be read at first, or if mon has a wrong
  `END 2` that's mended after tue is read. That last one needs no permissions to repeat.

**2. `resolve --as resend` can drop an application in silence.** It takes a correction whose batch
left unread, and a person who does just what README.md says.
- Input: a round reads mon, with `A,wrong`. Remove it, and let a receipt say `mon,A,REJECTED`. Under
  a running watcher, tue comes with `A,corrected` and is removed before it's read (I held the watcher
  with SIGSTOP). The list says `unread tue`, so run `recover tue COPY`. It then says `vanished tue`.
  The older system never got it, so run `resolve tue --as resend`.
- Right answer: A is sent again, or the command is refused, or the list says `doubtful A`. That last
  is what a receipt with `tue,A,DEFERRED` gets in place of the command: "it was both deferred and
  rejected, and which came last isn't known". A person who has asked for a resend mustn't be left
  to think that it's on its way.
- What it did: it prints `resolved 1 application` and exits with 0. Nothing is ever sent. A is
  `rejected`, and `investigate --after 0s` and `retries` both print nothing. So the corrected
  application never reaches the older system, and has left the list for good.

**3. A command that's run as root locks the ledger's owner out.** Only its owner can read a ledger,
so `sudo` is a natural way to reach that of a service. I couldn't change user here, so I saw this in
two halves.
- Input: `chown -R 1234:1234 ledger`, and then `hold A --why x` as root.
- Right answer: the ledger stays usable by its owner, or the command is refused. README.md says "The
  other commands work while it runs".
- What it did: the hold succeeds, and leaves `mark` as root's, with mode 0600. And when I gave `mark`
  to another user under a running watcher, that exited with 1: `"ledger/mark": access is denied`.
  A restart and `status` failed in the same way until the file was given back. `status` and
  `investigate` as root do no harm.

### For the owner to decide
I saw each of these, and the first review doesn't have them.

- **A mistaken `resolve` looks as if it can be corrected.** After `resolve m --as resend`, `resolve m
  --as accepted` exits with 0 and prints `resolved 0 applications`. The next round sends A, which
  the person has just called accepted.
- **A retry can have a line that the older system wrote.** It takes m, and leaves its refusals in
  m.batch.err, as `A,x,E42 busy` and `END 1`. That counts as the portal's second attempt. After
  `resolve m --as resend`, the retry has `A,x,E42 busy`, against rule 4's "as the portal wrote it".
- **`recover` takes any name.** `recover m.batch FILE`, typed for `recover m FILE`, exits with 0 and
  makes a batch that never existed. Its applications are listed as `vanished m.batch`, and one that
  m's receipt defers is `unanswered` and isn't retried.
- **A needless pause.** If the older system copies m.batch to m.batch.done and removes it within
  moments of its arrival, the log can say `read` and then `left before it could be read`. m stays
  `unread` though its lines were recorded, and all retries stop. `recover` with that same file
  makes every application in it a second attempt, which a person has to resolve.
- **Work in a subfolder of the outbox can stop the retries.** 20,000 new files in outbox/archive,
  while the watcher was held up, gave `lost`, though no batch there would count.
- **A clock that was ahead hides work.** I moved a journal's times a year on, as such a clock would
  have left them. A deferred application then waits for that year, and a vanished batch isn't listed
  even by `investigate --after 0s`.
- **Many copies of one line are slow for good.** After a batch with the same line 100,000 times,
  every command takes over 20 s, and that grows as the square. With differing lines, it's 0.1 s.
