# Notes

## Rules that must always hold
1. An application that may have been accepted is never sent again automatically. Once the watcher
   knows that it has lost reports, nothing is sent again until a person says so. Retries go on after
   a mere stop, so the time that the watcher was stopped is only covered if the portal writes kept
   links.
2. Every application has exactly one current status, even after a crash.
3. Old news can't undo the outcome of a newer attempt. A repeated or late receipt can't, and being
   read late never makes a batch newer than one that was noticed after it.
4. One trip is one attempt. A batch that arrives once and stays until it's taken, all under a
   running watcher, is one attempt, and its receipts count. One refusal never answers for two trips.
5. An application that was only refused for temporary reasons is sent again, byte for byte as the
   portal wrote it. But one that's held, or has used up its retries, goes in no new retry, even
   across a crash.
6. No retry holds more than the size that its watcher was given, and splitting what's ready loses
   no application and sends none twice.
7. `retries` calls `due` exactly what a round would send at that moment.
8. Nothing is stranded in silence. A batch that vanished without a receipt, or with only part of
   one, goes on the list. A deferred application is retried in time, or the list shows what stops
   it. No resend that a person asks for is dropped in silence.
9. The watcher never changes or removes a file of the portal's or the older system's.
10. No line of a receipt passes for part of another's reason.
11. No receipt can cause a pause that a person can't end.
12. A copy that's refused changes nothing.
13. A busy outbox never keeps the watcher from its work.

## Other rules

### The order of attempts
- Batches count in the order that they were noticed, and those that are found together in the order
  of their files' modification times.
- An attempt that's known only from a receipt or from `recover` counts as older than the rest. So
  does one whose renamed file turns up late, if another batch has held the application since that
  one was found to have left.
- A batch that can't be read at first takes its place from when it or its kept link was first
  noticed, however it's mended and under whatever name. It loses that place if it's recovered, or if
  a second file of its name leaves unread. One that's taken out of the outbox and put back has been
  handed over again, and is the newest. Its ids join the order of `status` when they're read or
  named.
- The older system doesn't read a batch again after answering it. So a receipt that comes before its
  batch is mended answers the mended batch, and moves to its place.
- If such a batch was dismissed, and a retry went before it was mended, the retry is the newer. The
  next one has the mended line. But if one of the two was rejected and the other deferred, the
  application is `doubtful`.
- If an attempt that only counts as older has another line or was rejected, and the portal hasn't
  been seen to send the application since, a `deferred` application is `doubtful` and isn't retried.
  A batch that's dismissed unread has no line to compare.
- A `rejected` application is `doubtful` if an attempt that only counts as older was deferred, by a
  receipt or by a resend. A resend stops counting for that once a retry has gone.
- A ledger that an older version wrote keeps the attempts and the order that it recorded.

### One attempt or two
- A file that stays in the outbox under a running watcher is one attempt, even if its times or its
  last line ending change, or it's written over in place with the same lines. That also holds for
  kept links and our own retries, and after a later rename or restart.
- A batch that leaves and comes back, is replaced by another file, or has its applications' lines
  changed is a second attempt, and so is an id's second line in one batch. No receipt answers a
  second attempt under the same batch name, so a person has to.
- It's accepted that the watcher can't see a name's reuse that happens wholly while it's stopped. If
  the first batch both came and went while it was stopped, and left no renamed file, it may also
  take a second that leaves unread for the first. Nor does it notice a waiting file that's replaced,
  if the replacement is taken before it can be read.
- A renamed file shows that its batch has left. A kept link doesn't, until a receipt or a person
  answers for that batch. If neither NAME.batch nor its link has been readable, NAME.batch is read
  first, and the two are one attempt.

### Unread batches
- A waiting file that's changed, and removed before it can be read again, counts as it was last
  read, unless it was seen with a size that no line ending explains. Then it's unread, and so is one
  that leaves, even by a rename, when it was last seen damaged. None of an unreadable batch's lines
  count.
- A batch is unread while its kept link is unfinished or damaged.
- A receipt that names an application that its batch didn't hold makes that batch unread, whether it
  comes before the batch is read or after. A renamed file that lacks the application doesn't end
  that. An id stops counting against a file or a copy once a reading has found it, or the batch is
  dismissed.
- A batch that was dismissed, and has never been read, isn't made unread again by a later receipt.
  But that receipt's ids count against a copy, so the batch can then be dismissed again.
- If several batches left unread under one name, a renamed file or a copy accounts for one of them.
  The name stays on the list for the others, even if they had been dismissed before. Only the last
  copy can be refused for lacking an id.
- An overflow is `lost` with kept links or without. That outlasts a stop or a crash, and a later
  overflow brings it back after a dismissal.

### Receipts
- If receipts disagree about one attempt, accepted beats rejected, and rejected beats deferred. What
  a person says overrules earlier receipts, and a later one overrules the person only if it's higher
  in that order.
- The good lines of a flawed receipt count. A line is bad if it has a CR anywhere before its ending,
  even if it's otherwise blank, or if its BATCH has a control character or a byte-order mark. The
  file may begin with a mark, and a CR that's its very last byte is its last line's ending.
- A dismissed receipt is listed again if it changes and is still flawed. Once one that can't be
  opened is dismissed, so is a later one of that name with the same fault.
- A batch's time without a receipt runs from when the watcher read it. An empty batch needs none.

### Retries and holds
- A retry doesn't wait to be filled, or for the last to be taken. An application that's left over
  keeps its count and its delay, and one before it in `status` goes first whenever that's ready,
  even if it has been retried already.
- An attempt that only counts as older doesn't restart the count. Nor does one of our own retries
  that becomes a second attempt, if it has the line that the application has. An old ledger's
  retries count against the limit.
- The delay runs from the receipt or from the batch's departure, whichever was later, and a release
  doesn't start it again. `resolve --as resend` skips it, but not a hold or the limit.
- `retries` goes by the `--retry-after` and the `--retry-size` of the watcher that was last started,
  even with `--once`, or by 15m and no size if there's none. A watcher counts as started once it has
  its locks and has surveyed the outbox.
- `retries` gives the reason from the first receipt that deferred the newest attempt.
- A held application isn't exhausted. A hold whose application is `accepted` or `rejected` isn't
  listed, but can be released, and is listed again if the portal sends the application again.
- The `exhausted` and `held` lines are in the order of `status`, and come before the `paused` line.

### A person's commands
- `resolve`, `settle`, `recover` and `dismiss` refuse a batch that's still in the outbox.
- `resolve` fails if it finds nothing unanswered, unless it's a mere repeat. For an id, that means
  that the same answer still stands. Without ids, it means that people have answered for something
  in that batch, and always as it does. There a `settle` counts as an answer in each of its
  application's batches, and an answer still counts once it's overruled.
- `dismiss` takes a name as it is, or else the first unread batch or flawed receipt that the list
  prints that way. A name that's too long to be an argument (128 KiB) is listed by its first 100
  bytes and `...`.

### The ledger
- A ledger's owner is its journal's. `init` also refuses a folder that's another user's, unless it's
  root's. A running watcher exits with 1 at its next round if the ledger is given to another user.
- A journal is refused if any finished change in it is damaged or missing, even the last. A last
  line past the mark that a crash cut short is dropped, and that's logged. If the mark is missing or
  damaged, nothing is dropped, and it's made again.
- The watcher exits with 1 if it can't list a folder, or write the journal or a retry. It's safe to
  start it again, unless it has logged that the pause for lost reports couldn't be saved.
