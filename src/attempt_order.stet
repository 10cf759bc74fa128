// The order of an application's attempts. It matters because the newest gives the application its
// status, and the portal's latest line is the one that a retry has.
//
// Attempts go in the order that their batches were first noticed, as far as that's known:
// - A retry that's sent, or a batch that's read as it waits in the outbox, is the newest.
// - A batch that can't be read at first has a place kept for it, and goes there once it's mended.
// - A renamed file's batch is the newest too, unless a receipt has told of it already, or another
//   batch has held the application since it was found to have left. Then its age isn't known.
// - Nor is the age of one that's known from a receipt or a person's copy. All of those count as
//   older than the rest, so that old news can't displace the newest attempt.
import ./application { Application, Attempt }
import ./batch { Batch }
import ./event { Reading, Source }

// When the watcher first knew that a batch had been handed over.
pub data Notice {
  at: Moment,
  // How many events there had been, or none if that says nothing of the batch's age. Unlike the
  // clock, this orders what's found together.
  turn: Size?,
}

pub fn Notice.is_after(self, other: Notice) -> Bool {
  @turn is some(own) and other.turn is some(others) and own > others
}

// Whether its batch has been read, and is known to have been noticed later.
pub fn comes_after(attempt: Attempt, noticed: Notice) -> Bool {
  attempt.origin is not :receipt and attempt.noticed.is_after(noticed)
}

// The place that's kept for a batch whose first file couldn't be read.
pub data Reservation {
  noticed: Notice,
  // When that file was first known to have left. One that's waiting after that is another.
  left_at: Moment? = none,
}

pub fn Reservation.is_for(self, source: Source) -> Bool {
  match source {
    :waiting_file => @left_at is none
    :renamed_file => true
    :imported_copy => false
  }
}

// Returns the kept place that this reading takes, if any.
pub fn reservation_for(reading: Reading, batch: Batch) -> Reservation? {
  kept = try batch.reservation
  if reading.heeds_turns and kept.is_for(reading.source) { kept } else { none }
}

// When a batch that has left was noticed. If that was only just now, it was found together with
// others, and counts in the order that they're read.
pub fn notice_of_departed(batch: Batch, now: Notice) -> Notice {
  if batch.unread.noticed is some(earlier) and earlier.at != now.at { earlier } else { now }
}

// For an attempt that only a receipt tells of. It has a turn only if its batch has a place kept.
pub fn notice_by_receipt(batch: Batch, now: Moment) -> Notice {
  Notice { at: batch.unread.noticed?.at else now, turn: batch.reservation?.noticed.turn }
}

// How a batch came to be read.
pub type Way =
  | waiting
  | mended
  | renamed
  | renamed_in_older_journal  // Those versions went by the clock alone, and their order stands.
  | copied

// What one reading says about its batch's age.
pub data Sighting { batch: Text, way: Way, noticed: Notice, read_at: Moment }

// `batch` is as it was before the reading.
pub fn sighting_of(reading: Reading, batch: Batch, now: Notice) -> Sighting {
  at = reading.missed_at else now.at
  (way, noticed): (Way, Notice) = if reservation_for(reading, batch) is some(kept) {
    (:mended, kept.noticed)
  } else {
    match reading.source {
      :waiting_file => (:waiting, Notice { at, turn: now.turn })
      :renamed_file => (
        if reading.heeds_turns { :renamed } else { :renamed_in_older_journal },
        Notice { at, turn: notice_of_departed(batch, now).turn },
      )
      :imported_copy => (:copied, Notice { at, turn: none })
    }
  }

  Sighting { batch: reading.batch, way, noticed, read_at: now.at }
}

// Where an attempt goes when its batch is read.
pub type Position =
  | newest
  | kept_place
  | told_of(index: Size)  // It's the one that a receipt told of, which stays where it is.
  | oldest

pub fn position_of(sighting: Sighting, known: Application) -> Position {
  match sighting.way {
    :waiting => :newest  // No receipt can have told of it, since it hasn't been taken yet.
    :mended => :kept_place
    _ if known.find_told_of(sighting.batch) is some(index) => :told_of(index)
    :copied => :oldest
    :renamed | :renamed_in_older_journal => {
      if may_be_overtaken(sighting, known.attempts) { :oldest } else { :newest }
    }
  }
}

// Returns the index of a kept place, which is just before all that's known to come after it.
pub fn index_of(kept: Notice, attempts: [Attempt]) -> Size {
  attempts.find_where(attempt => comes_after(attempt, kept)) else attempts.size
}

// Whether another batch may have come after this renamed one. None did if it was only noticed just
// now. And a receipt may tell of a batch that was noticed earlier, and has yet to be mended.
fn may_be_overtaken(sighting: Sighting, attempts: [Attempt]) -> Bool {
  Sighting { batch, way, noticed, read_at } = sighting
  noticed.at < read_at and attempts.any(other => {
    is_earlier = way is :renamed and other.origin is :receipt and noticed.is_after(other.noticed)
    other.batch != batch and other.noticed.at >= noticed.at and not is_earlier
  })
}
