// Short ways for tests to write events.
import ./application { Source }
import ./batch_file { Contents, Record }
import ./event { Event, Reading, Rebuild }
import ./ledger { Ledger }
import ./receipt_file { Answer, Verdict }

pub const start = Moment.epoch()

// `ids` are separated by spaces.
pub fn found(batch: Str, ids: Str, source: Source = :waiting_file) -> Event {
  records = ids.words().map(id => Record { id, line: concat(["{id},from {batch}"]) })
  :batch_read(Reading { batch, source, stamp: none, contents: Contents { digest: ids, records } })
}

pub fn rebuilt(batch: Str, ids: Str) -> Event {
  :batch_rebuilt(Rebuild { batch, stamp: "", digest: ids, ids: ids.words().map(id => copy id) })
}

pub fn left(batch: Str) -> Event { :batch_moved(batch, :gone) }

pub fn answered(batch: Str, id: Str, verdict: Verdict) -> Event {
  :answered(Answer { batch, id, verdict })
}

// Returns the ledger after these events, all of which happen at `start`.
pub fn after(events: [Event]) -> Ledger {
  var known = Ledger()
  for event in events { known.apply(event, start) }
  known
}
