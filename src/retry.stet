// Decides which applications to send again, and when.
import ./application { Application, was_refused }
import ./batch_file { Record }
import ./ledger { Ledger }
import ./ledger_rules as rules

// The delay doubles with each retry, so that a long outage doesn't fill the ledger.
const max_doublings = 6

// What's unread or unnoticed may hold any application, or say that it was accepted.
pub fn is_paused(known: Ledger) -> Bool {
  known.batches.any((_, batch) => batch.is_unread() or batch.place is :unreadable)
    or not known.flawed_receipts.is_empty()
    or known.has_lost_reports
}

fn is_deferred(application: Application) -> Bool { application.newest().outcome() == :deferred }

pub fn is_exhausted(known: Ledger, application: Application) -> Bool {
  application.retries >= known.limit and is_deferred(application) and not application.is_held()
}

// A batch that's still in the outbox may yet be read again, whatever its receipts say.
fn can_resend(known: Ledger, application: Application) -> Bool {
  application.line is not none
    and not application.may_have_been_accepted()
    and not application.may_be_outdated()
    and not application.attempts.any(attempt => known.is_in_outbox(attempt.batch))
}

// Returns when the delay ends, or none if it has. It runs from the last thing that was seen of the
// newest attempt. A person's word needs none.
fn end_of_delay(known: Ledger, application: Application, now: Moment) -> Moment? {
  newest = application.newest()
  if newest.finding is not none { return none }

  var last_news = newest.heard.map(heard => heard.at).max() else panic("a receipt deferred it")
  if known.batches.get(newest.batch) is some(batch) { last_news = max(last_news, batch.since) }
  delay = known.first_delay * (1 << min(application.retries, max_doublings))
  if now - last_news >= delay { none } else { last_news + delay }
}

// Where a deferred application's next retry stands. The first of these that applies counts. One
// that's ready is `due` if the next retry has room for it, and otherwise `queued`.
pub type State = held | exhausted | blocked | paused | at(Moment) | queued | due

// Returns what keeps a deferred application back, however long it waits.
fn bar_to(known: Ledger, application: Application) -> State? {
  if application.is_held() { return :held }
  if is_exhausted(known, application) { return :exhausted }
  if can_resend(known, application) { none } else { :blocked }
}

// Whether it could go now, unless all retries are paused.
fn is_ready(known: Ledger, application: Application, now: Moment) -> Bool {
  is_deferred(application)
    and bar_to(known, application) is none
    and end_of_delay(known, application, now) is none
}

// A ledger's retries at one moment. It keeps what's too slow to work out for each application.
pub type Outlook { known: read Ledger, now: Moment, has_pause: Bool, left_over: Set<Text> }

pub fn Outlook.new(known: Ledger, now: Moment) -> Outlook {
  claim identical(result.known, known) and result.now == now
  claim result.has_pause == is_paused(known)
  claim if left_over(known, now) returns queue { identical(result.left_over, queue) }

  Outlook { known, now, has_pause: is_paused(known), left_over: left_over(known, now) }
}

// Returns none unless it's deferred.
pub fn Outlook.state_of(self, id: Str, application: Application) -> State? {
  claim (result is not none) == (@known.status_of(application) == :deferred)
  claim (result is some(:due | :queued)) == (not @has_pause and is_ready(@known, application, @now))

  if not is_deferred(application) { return none }
  if bar_to(@known, application) is some(bar) { return bar }
  if @has_pause { return :paused }
  if end_of_delay(@known, application, @now) is some(end) { return :at(end) }
  if @left_over.has(id) { :queued } else { :due }
}

// The time that's given for a retry is just when it falls due or is queued, unless that's past the
// clock's end.
pub proof fn is_due_when_shown(first: Outlook, later: Outlook, id: Text, application: Application) {
  require identical(later.known, first.known) and later.has_pause == first.has_pause

  claim if first.state_of(id, application) is some(:at(end)) and end + 1us > end {
    ready_state: State = if later.left_over.has(id) { :queued } else { :due }
    (later.state_of(id, application) == ready_state) == (later.now >= end)
  }
}

// Returns all that could go now, in the order of `status`.
fn ready(known: Ledger, now: Moment) -> List<Record> {
  claim result.map(record => copy record.id) == ready_ids(known, now)

  if is_paused(known) { return [] }
  known.applications.filter_map((id, application) => {
    if not is_ready(known, application, now) { return none }
    Record { id, line: try application.line }
  })
}

// Returns the ids that are ready, and that the next rebuilt batch has no room for.
fn left_over(known: Ledger, now: Moment) -> Set<Text> {
  claim every place, id in ready_ids(known, now) {
    if known.retry_size is some(size) and place >= size { result.has(id) }
  }

  claim every id in result {
    known.retry_size is some(size)
      and any place, other in ready_ids(known, now) { other == id and place >= size }
  }

  size = known.retry_size else return Set()
  records = ready(known, now)
  if records.size <= size { return Set() }
  Set.of(records[size..].map(record => copy record.id))
}

// Returns what the next rebuilt batch should hold.
pub fn due(known: Ledger, now: Moment) -> List<Record> {
  claim every record in result { is_harmless(known, record) }

  // Nothing is sent while something is unread, or may have gone unnoticed.
  claim every _, batch in known.batches {
    if batch.unread.is_listed or batch.place == :unreadable { result.is_empty() }
  }

  claim if known.flawed_receipts.size > 0 or known.has_lost_reports { result.is_empty() }

  // Otherwise all that's owed a retry gets one by the end of the longest delay, unless this one is
  // full, and gets only one.
  claim every id, application in known.applications {
    if has_read_all(known) and is_owed_retry(known, application, now, known.first_delay * 64) {
      known.retry_size == result.size or any record in result { record.id == id }
    }
  }

  claim every i, one in result {
    every j, other in result { i == j or one.id != other.id }
  }

  // What was last rejected for good isn't sent again.
  claim every record in result { known.status(record.id) == :deferred }

  // Nor is what's held, or has used up its retries.
  claim every record in result {
    not rules.is_held(known, record.id) and rules.retries_of(known, record.id) < known.limit
  }

  // It's never larger than the size, and takes the first that are ready, as many as fit.
  claim if known.retry_size is some(size) { result.size <= size }
  claim result.map(record => copy record.id)
    == ready_ids(known, now).first_items(known.retry_size else ready_ids(known, now).size)

  // It's exactly what `retries` calls due.
  claim if Outlook(known, now) returns outlook {
    every id, application in known.applications {
      (outlook.state_of(id, application) == :due) == any record in result { record.id == id }
    }
  }

  var records = ready(known, now)
  if known.retry_size is some(size) { records.truncate(size) }
  records
}

spec fn ready_ids(known: Ledger, now: Moment) -> [Text] {
  known.applications.entry_list()
    .filter(entry => not is_paused(known) and is_ready(known, entry.value, now))
    .map(entry => entry.key)
}

// The record is the portal's own, every attempt at it was refused, and none is still in the outbox.
pub spec fn is_harmless(known: Ledger, record: Record) -> Bool {
  known.applications.get(record.id) is some(application)
    and application.line == record.line
    and every attempt in application.attempts {
      was_refused(attempt)
        and known.batches.get(attempt.batch)?.place is not some(:waiting | :unreadable)
    }
}

spec fn has_read_all(known: Ledger) -> Bool {
  known.flawed_receipts.size == 0
    and not known.has_lost_reports
    and every _, batch in known.batches {
      not batch.unread.is_listed and batch.place != :unreadable
    }
}

// It's deferred, isn't held and has retries left, there's a copy of it that isn't in doubt, every
// attempt was refused and has left, and there has been no news for `delay`.
spec fn is_owed_retry(
  known: Ledger,
  application: Application,
  now: Moment,
  delay: Duration,
) -> Bool {
  delay >= 0s
    and known.status_of(application) == :deferred
    and not application.is_held()
    and application.retries < known.limit
    and application.line is not none
    and not application.may_be_outdated()
    and every attempt in application.attempts {
      was_refused(attempt)
        and (every heard in attempt.heard { now - heard.at >= delay })
        and (known.batches.get(attempt.batch) is not some(batch)
          or (batch.place != :waiting and now - batch.since >= delay))
    }
}

// Receipts go by a batch's name, so this is one that no batch or receipt has used.
pub fn unused_name(known: Ledger) -> Text {
  claim not known.batches.has(result)

  var number = 1
  while known.batches.has("retry-{number}") { number += 1 }
  "retry-{number}"
}
