// What the journal records. Every change to the ledger is one of these events.
import time
import ./batch { Place }
import ./batch_file { Contents }
import ./receipt_file { Answer, Verdict }

// What's wrong with a receipt. `digest` is none if the file couldn't be read at all.
pub data Flaw { problem: Text, digest: Text? }

// How many retries each application may have.
pub type Limit = Int where it >= 1, "has to be 1 or more"

// How many applications one retry may hold.
pub type RetrySize = Int where it >= 1, "has to be 1 or more"

// Where a batch's contents were read.
pub type Source = waiting_file | renamed_file | imported_copy

// The two defaults are for reading older journals, whose order has to stay as it was. Everything
// else goes through `Reading.new`.
pub data Reading {
  batch: Text,
  source: Source,
  stamp: Text?,
  contents: Contents,
  // When the batch was found to have left unread, if it was.
  missed_at: Moment? = none,
  // Whether the version that recorded this kept places for mended batches.
  heeds_turns: Bool = false,
}

pub fn Reading.new(
  batch: Str,
  source: Source,
  take stamp: Text?,
  take contents: Contents,
  missed_at: Moment?,
) -> Reading {
  Reading { batch, source, stamp, contents, missed_at, heeds_turns: true }
}

pub data Rebuild { batch: Text, stamp: Text, digest: Text, ids: List<Text> }

// A file that had been read has stayed and kept its lines, but has a new time or a new ending.
pub data Touch { batch: Text, old_stamp: Text, stamp: Text, digest: Text }

pub type Event =
  | batch_read(Reading)
  | batch_moved(batch: Text, place: Place)
  | batch_unreadable(batch: Text, problem: Text)
  | batch_missed(batch: Text)  // A file left the outbox before it could be read.
  | batch_rebuilt(Rebuild)     // This is recorded before the batch goes in the outbox.
  | answered(Answer)
  | receipt_checked(file: Text, flaw: Flaw?)
  | resolved(id: Text, batch: Text, finding: Verdict)
  | settled(id: Text, was_accepted: Bool)
  | batch_dismissed(batch: Text)
  | receipt_dismissed(file: Text)
  | link_unreadable(batch: Text)  // The batch may have left, or the portal may still be writing it.
  | batch_touched(Touch)
  | reports_lost  // The kernel dropped some, so a batch may have come and gone unnoticed.
  | loss_dismissed
  | limit_set(Limit)
  | held(id: Text, note: Text)
  | released(id: Text)
  | delay_set(time.Seconds)  // A watcher has started with another `--retry-after`.
  | size_set(size: RetrySize?)  // Or with another `--retry-size`, or none.
  | rename_unreadable(batch: Text)  // It left unread, and the file that it left can't be read yet.
  | link_mended(batch: Text)  // Its kept link can be read at last, and has what was read already.
