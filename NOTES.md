# Notes

## Rules that must always hold
1. An application that may have been accepted is never sent again automatically. Retries go on after
   a mere stop, so this covers the time that the watcher was stopped only if the portal writes kept
   links.
2. Every application has exactly one current status, even after a crash.
3. A repeated or late receipt can't undo the outcome of a newer attempt.
4. An application that was only refused for temporary reasons is sent again, byte for byte as the
   portal wrote it, unless it's held or has used up its retries.
5. A batch that vanished without a receipt, or with only part of one, goes on the list for a person.
6. The watcher never changes or removes a file of the portal's or the older system's.
7. A batch that arrives once and stays until it's taken, all under a running watcher, is one attempt,
   and its receipts count.
8. One refusal never answers for two trips.
9. Once the watcher knows that it has lost reports, nothing is sent again until a person says so.
10. No line of a receipt passes for part of another's reason.
11. A copy that's refused changes nothing.
12. A busy outbox never keeps the watcher from its work.
13. An application that's held, or has used up its retries, goes in no new retry, even across a
    crash.
14. No deferred application is stranded in silence: it's retried in time, or the list shows what
    stops it.
15. `retries` calls `due` exactly what a round would send at that moment.
16. No retry holds more than the size that its watcher was given.
17. Splitting what's ready among several retries loses no application, and sends none twice.
18. Being read late never makes a batch newer than one that was noticed after it.
19. No resend that a person asks for is dropped in silence.
20. No receipt can cause a pause that a person can't end.

## Other rules
- The files have the formats that README.md gives.
- The portal can send an application again by itself. So while any batch or receipt is unread,
  nothing is rebuilt: it might hold, or accept, any application. A person ends that pause by
  supplying a copy or dismissing the file.
- The portal never reuses a batch's name. If the watcher sees a reuse all the same, it goes to a
  person. It's accepted that it can't see one that happens wholly while it's stopped. If the first
  batch both came and went while it was stopped, and left no renamed file, it may also take a second
  that leaves unread for the first. Nor does it notice a waiting file that's replaced, if the
  replacement is taken before it can be read.
- An application's status is the outcome of its newest attempt. An attempt that's known only from a
  receipt or from `recover` counts as older than the rest. So does one whose renamed file turns up
  late, if another batch has held the application since that one was found to have left.
- A batch that can't be read at first takes its place from when it or its kept link was first
  noticed, however it's mended, and so do the attempts that its receipts told of meanwhile. It loses
  that place if it's recovered, if it's mended out of the outbox and put back, or if a second file
  of its name leaves unread. Its ids join the order of `status` only when they're read or named.
- The older system doesn't read a batch again after answering it. So a receipt that comes before its
  batch is mended answers the mended batch.
- If such a batch was dismissed, and a retry went before it was mended, the retry is the newer. The
  next one has the mended line. But if one of the two was rejected and the other deferred, the
  application is `doubtful`.
- Batches that are found together count in the order of their files' modification times.
- If receipts disagree about one attempt, accepted beats rejected, and rejected beats deferred.
- What a person says overrules earlier receipts. A later receipt overrules the person only if it's
  higher in that order.
- A retry has the portal's latest line for the application. If an attempt that only counts as older
  has another line or was rejected, and the portal hasn't been seen to send the application since,
  it's `doubtful` and isn't retried. A batch that's dismissed unread has no line to compare.
- A round sends one retry at most. It has all that's ready to go, or with `--retry-size N` the first
  N of those in the order of `status`. It doesn't wait to be filled, or for the last to be taken.
- An application that's left over stays `deferred`, with its count and its delay as they were, and
  isn't listed for that, however long it waits. `retries` calls it `queued`.
- An application's count is its retries, answered or not, since the portal last sent it or a person
  last released it. An attempt that only counts as older doesn't restart the count. Nor does one of
  our own retries that becomes a second attempt, if it has the line that the application has.
- A `deferred` application is exhausted if its count has reached the limit and it isn't held. The
  limit is 10 until it's set, and an old ledger's retries count against it.
- The delay doubles by the count. It runs from the receipt or from the batch's departure, whichever
  was later, and a release doesn't start it again. `resolve --as resend` skips it, but not a hold or
  the limit.
- Delays go by the `--retry-after` of the watcher that was last started, even with `--once`, and
  `retries` goes by its `--retry-size`, or its lack of one. A watcher counts as started once it has
  its locks and has surveyed the outbox.
- Only a release ends a hold. One whose application is `accepted` or `rejected` isn't listed, but
  can be released, and is listed again if the portal sends the application again.
- A hold, a release and a new limit change no status, withdraw no file and lift no other bar to a
  retry. If one id is refused, nothing is recorded for any.
- The `exhausted` and `held` lines are in the order of `status`, and come before the `paused` line.
- `retries` gives the reason from the first receipt that deferred the newest attempt, since a repeat
  changes nothing.
- A file that stays in the outbox under a running watcher is one attempt, even if its times or its
  last line ending change, or it's written over in place with the same lines. That also holds for
  NAME.batch.kept and for our own retries, and after a later rename or restart.
- A batch that leaves and comes back, is replaced by another file, or has its applications' lines
  changed is a second attempt. So is a changed file that the watcher can't be sure has stayed, and
  an id's second line in one batch. No receipt answers a second attempt under the same batch name,
  so a person has to. Attempts that a ledger has already recorded stay as they are.
- A waiting file that's changed, and removed before it can be read again, counts as it was last
  read, unless it was seen with a size that no line ending explains. Then it's unread, and so is one
  that leaves, even by a rename, when it was last seen damaged.
- A renamed file shows that its batch has left. NAME.batch.kept doesn't, until a receipt or a person
  answers for that batch. While it's unfinished or damaged, the batch is listed as unread. If
  NAME.batch has never been readable either, that's read first, and the two are one attempt.
- A receipt that names an application that its batch didn't hold marks that batch as unread, whether
  it comes before the batch is read or after. A renamed file that lacks the application doesn't end
  that, and `recover` refuses such a copy. Ids that were named before a `dismiss` of the batch don't
  count for either.
- A batch that was dismissed, and has never been read, isn't made unread again by a later receipt.
  But that receipt's ids count against a copy, so the batch can then be dismissed again.
- If several batches left unread under one name, a renamed file or a copy accounts for one of them.
  The name stays on the list for the others, even if they had been dismissed before. Only the last
  copy can be refused for lacking an id.
- Once a receipt that can't be opened is dismissed, so is a later one of that name with the same
  fault.
- The good lines of a flawed receipt count. None of an unreadable batch's lines do.
- `dismiss` takes a name as it is, or else the first unread batch or flawed receipt that the list
  prints that way. A name that's too long to be an argument (128 KiB) is listed by its first 100
  bytes and `...`.
- A CR that's a receipt's very last byte is its last line's ending. A CR before a line's ending
  makes the receipt flawed even if that line is otherwise blank.
- A batch's time without a receipt runs from when the watcher read it. An empty batch needs none.
- `resolve`, `settle`, `recover` and `dismiss` refuse a batch that's still in the outbox.
- Without ids, `resolve` refuses a batch that has nothing unanswered, unless it's a mere repeat:
  people have answered for something in that batch, and always as it does. A `settle` counts as an
  answer in each of its application's batches, and an answer still counts once it's overruled.
- A `rejected` application is `doubtful` if an attempt that only counts as older was deferred, by a
  receipt or by a resend. A resend stops counting for that once a retry has gone.
- A ledger's owner is its journal's. `init` also refuses a folder that's another user's, unless it's
  root's. A running watcher exits with 1 at its next round if the ledger is given to another user.
- A journal is refused if any finished change in it is damaged or missing, even the last. The file
  `mark` beside it says where those end. A last line past the mark that a crash cut short is
  dropped, and that's logged. If the mark is missing or damaged, nothing is dropped, and it's made
  again.
- A damaged journal stays refused, and no command repairs it, since the lost change may have
  recorded a retry.
- The watcher exits with 1 if it can't list a folder, or write the journal or a retry. It's safe to
  start it again, unless it has logged that the pause for lost reports couldn't be saved.
