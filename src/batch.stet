// What's known under one batch's name.
import ./attempt_order { Notice, Reservation }
import ./event { Reading, Touch }
import ./unread { Unread }

pub table Place | is_in_outbox: Bool {
  unseen        | false  // It's known only from a receipt, the portal's link or a copy.
  waiting       | true
  unreadable    | true
  gone          | false
}

pub data Batch {
  place: Place = :unseen,
  since: Moment,
  // Tells the file that was read from another that takes its name.
  stamp: Text? = none,
  // The digest of the file that has that stamp.
  digest: Text? = none,
  // One for each file that was read under this name, and for each new ending that one has had.
  digests: List<Text> = [],
  unread: Unread = Unread(),
  // This lasts until a file of this name is read, or a second one leaves unread.
  reservation: Reservation? = none,
  // Why its file couldn't be read, the last time that it couldn't.
  problem: Text? = none,
}

pub fn Batch.is_unread(self) -> Bool { @unread.is_listed }

// Whether any file of this name has been read, even if another is unread.
pub fn Batch.has_been_read(self) -> Bool { not @digests.is_empty() }

// Even a dismissed batch takes a copy, if nothing of it has been read.
pub fn Batch.takes_copy(self) -> Bool { @is_unread() or not @has_been_read() }

pub fn Batch.can_be_dismissed(self) -> Bool {
  not @place.is_in_outbox and @unread.can_be_dismissed()
}

// Whether its first file is still in the outbox, and has never been readable.
pub fn Batch.is_waiting_to_be_mended(self) -> Bool {
  @place is :unreadable and @reservation is some(kept) and kept.is_for(:waiting_file)
}

// Whether its kept link couldn't be read, and with this digest has what was read already.
pub fn Batch.is_link_mended_by(self, digest: Str) -> Bool {
  @unread.has_unreadable_link and @digests.has(digest)
}

// Whether just one file of this name has left, and the ledger knows nothing of what was in it.
pub fn Batch.was_only_missed(self) -> Bool {
  @unread.misses == 1 and not @has_been_read() and @problem is none and @reservation is none
}

pub fn Batch.note_left(edit self, now: Moment) {
  if edit @reservation is some(kept) and kept.left_at is none { kept.left_at = now }
}

pub fn Batch.note_miss(edit self, now: Notice) {
  @unread.note_miss(now)
  if @unread.has_several_misses() { @reservation = none }  // A renamed file could be either.
}

pub fn Batch.reserve_from_miss(edit self, now: Notice) {
  left_at = @unread.noticed?.at else panic("only a batch that left unread has an unreadable rename")
  @reservation = Reservation { noticed: attempt_order.notice_of_departed(self, now), left_at }
}

pub fn Batch.add_reading(edit self, reading: Reading) {
  Reading { source, stamp, contents, .. } = reading
  if source is :waiting_file or @place is :unseen {
    @stamp = stamp
    @digest = contents.digest
  }

  @digests.push_unique(contents.digest)
  @reservation = none
  @unread.note_reading(source, contents)
}

pub fn Batch.add_touch(edit self, touch: Touch) {
  @digests.push_unique(touch.digest)
  if @stamp == touch.old_stamp {
    @stamp = touch.stamp
    @digest = touch.digest
  }
}
