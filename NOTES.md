# Notes

## Open questions
- **What do the older system's files look like?** SPEC.md gives no formats, so README.md defines
  plain ones. A batch ends with a count, since nothing else shows that it's complete.
- **Can the portal send an application again by itself?** We assume that it can. So while any batch
  or receipt is unread, nothing is rebuilt: it might hold, or accept, any application. A person ends
  that pause by supplying a copy or dismissing the file. If the portal never repeats itself, this is
  more cautious than it needs to be.
- **Does the portal ever reuse a batch's name?** We assume not, since a receipt couldn't say which
  batch it means. A reuse that the watcher sees goes to a person. It can't see one that happens
  wholly while it's stopped.

## Rules that must always hold
1. An application that may have been accepted is never sent again automatically.
2. Every application has exactly one current status, even after a crash.
3. A repeated or late receipt can't undo the outcome of a newer attempt.
4. An application that was only refused for temporary reasons is sent again, byte for byte as the
   portal wrote it.
5. A batch that vanished without a receipt, or with only part of one, goes on the list for a person.
6. The watcher never changes or removes a file of the portal's or the older system's.
