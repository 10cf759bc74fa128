// What's known under one batch's name.
import ./attempt_order { Notice, Reservation }
import ./batch_file { Contents }
import ./event { Reading }
import ./ledger_rules as rules

pub table Place | is_in_outbox: Bool {
  unseen        | false  // It's known only from a receipt, the portal's link or a copy.
  waiting       | true
  unreadable    | true
  gone          | false
}

pub data Batch {
  place: Place = :unseen,
  since: Moment,
  // Tells the file that was read from another that takes its name.
  stamp: Text? = none,
  // The digest of the file that has that stamp.
  digest: Text? = none,
  // One for each file that was read under this name, and for each new ending that one has had.
  digests: List<Text> = [],
  // Applications may have been handed over under this name without being read.
  has_gap: Bool = false,
  // How many files have left unread under this name, and haven't been read since. One that was
  // dismissed still counts, so that its receipts can't pass for those of the next.
  misses: Size = 0,
  // When the latest of those was found to have left, or a receipt first told of something unread.
  noticed_unread: Notice? = none,
  // This lasts until a file of this name is read, or a second one leaves unread.
  reservation: Reservation? = none,
  // Its kept link couldn't be read, and that's a reason for its gap.
  has_unreadable_link: Bool = false,
  // The applications that receipts say it held, and that no reading has found in it. A
  // dismissal empties this, since the receipts may be what's wrong.
  unfound: Set<Text> = Set(),
  // Why its file couldn't be read, the last time that it couldn't.
  problem: Text? = none,
}

pub fn Batch.note_left(edit self, now: Moment) {
  if edit @reservation is some(kept) and kept.left_at is none { kept.left_at = now }
}

pub fn Batch.reserve_from_miss(edit self, now: Notice) {
  left_at = @noticed_unread?.at else panic("only a batch that left unread has an unreadable rename")
  @reservation = Reservation { noticed: attempt_order.notice_of_departed(self, now), left_at }
}

pub fn Batch.miss(edit self, now: Notice) {
  @has_gap = true
  @misses += 1
  @noticed_unread = now
  if @misses > 1 { @reservation = none }  // A renamed file could be either of them.
}

pub fn Batch.mend_link(edit self) {
  @has_unreadable_link = false
  if @misses > 0 or not @unfound.is_empty() { return }
  @has_gap = false
  @noticed_unread = none
}

// Returns the ids that would still be unfound after reading this.
pub fn Batch.missing_from(self, contents: Contents) -> Set<Text> {
  claim result.is_empty() == rules.holds_all(contents.records, @unfound)

  if @unfound.is_empty() { return Set() }
  @unfound.difference(Set.of(contents.records.map(record => copy record.id)))
}

pub fn Batch.add_reading(edit self, reading: Reading) {
  claim if reading.source == :waiting_file and old @has_gap { @has_gap }

  Reading { source, stamp, contents, .. } = reading
  if source is :waiting_file or @place is :unseen {
    @stamp = stamp
    @digest = contents.digest
  }

  @digests.push_unique(contents.digest)
  @reservation = none

  // A file that's still waiting can't be one that left unread, and any other is only one of them.
  if source is not :waiting_file {
    @misses = max(@misses - 1, 0)
    @has_gap = @misses > 0
    @has_unreadable_link = false
  }

  // Nor is it the whole story, if it lacks something that a receipt names.
  @unfound = @missing_from(contents)
  if not @unfound.is_empty() { @has_gap = true }
  if not @has_gap { @noticed_unread = none }
}
