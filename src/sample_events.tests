// Short ways for tests to write events.
import ./batch_file { Contents, Record }
import ./event { Event, Reading, Rebuild, Source }
import ./ledger { Ledger }
import ./receipt_file { Answer, Verdict }

pub const start = Moment.epoch()

// `ids` are separated by spaces.
fn contents_of(batch: Str, ids: Str) -> Contents {
  records = ids.words().map(id => Record { id, line: concat(["{id},from {batch}"]) })
  Contents { digest: ids, records }
}

pub fn found(batch: Str, ids: Str, source: Source = :waiting_file) -> Event {
  :batch_read(Reading(batch, source, none, contents_of(batch, ids), missed_at: none))
}

// The same reading, as it comes from a journal that says nothing of its batch's age.
pub fn found_by_older_version(batch: Str, ids: Str, source: Source = :waiting_file) -> Event {
  :batch_read(Reading { batch, source, stamp: none, contents: contents_of(batch, ids) })
}

pub fn rebuilt(batch: Str, ids: Str) -> Event {
  :batch_rebuilt(Rebuild { batch, stamp: "", digest: ids, ids: ids.words().map(id => copy id) })
}

pub fn left(batch: Str) -> Event { :batch_moved(batch, :gone) }

pub fn answered(batch: Str, id: Str, verdict: Verdict) -> Event {
  :answered(Answer { batch, id, verdict })
}

// Returns the ledger after these events, all of which happen at `start`.
pub fn after(events: [Event]) -> Ledger {
  var known = Ledger()
  for event in events { known.apply(event, start) }
  known
}
