import ./batch { Batch }
import ./batch_file { Contents }
import ./event { Reading, Source }
import ./receipt_file { Verdict }

const start = Moment.epoch()

fn by_clock(at: Moment) -> Notice { Notice { at, turn: none } }

fn sent_in(batch: Str) -> Application {
  first = Attempt { batch, origin: :portal, began: start, noticed: by_clock(start) }
  Application(first, copy "A,first".bytes)
}

fn Application.told(edit self, batch: Str, verdict: Verdict) {
  @hear(batch, Heard { verdict, reason: "", at: start }, by_clock(start))
}

fn Application.retried(edit self, batch: Str, now: Moment = start) {
  @send(batch, :rebuilt, now, by_clock(now))
}

fn Application.found(
  edit self,
  batch: Str,
  line: Str,
  source: Source,
  now: Moment = start,
  missed_at: Moment? = none,
) {
  reading = Reading(batch, source, none, Contents { digest: "", records: [] }, missed_at)
  sighting = attempt_order.sighting_of(reading, Batch { since: now }, by_clock(now))
  @find_in_batch(sighting, copy line.bytes)
}

test "an attempt may have been accepted until a receipt refuses it" {
  var application = sent_in("mon")
  expect application.may_have_been_accepted()
  application.told("mon", each(Verdict.deferred, Verdict.rejected))
  expect not application.may_have_been_accepted()
}

test "the order of an attempt's receipts doesn't matter" (verdicts: List<Verdict>) {
  var forward = sent_in("mon"), backward = sent_in("mon")
  for verdict in verdicts { forward.told("mon", verdict) }
  for verdict in reverse verdicts { backward.told("mon", verdict) }
  expect forward.newest().outcome() == backward.newest().outcome()
  expect (forward.newest().outcome() == :accepted) == verdicts.has(:accepted)
}

test "a late receipt leaves a newer attempt alone, even if its batch was never seen" {
  var application = sent_in("mon")
  application.told("mon", :deferred)
  application.retried("retry")
  outcome = each(Verdict.all)
  application.told("retry", outcome)

  late = each(Verdict.all)
  application.told(each("mon", "unseen"), late)
  expect application.newest().outcome() == outcome
  expect application.may_have_been_accepted() == (outcome == :accepted or late == :accepted)
}

test "one refusal doesn't answer for two batches of the same name" {
  var application = sent_in("daily")
  application.found("daily", "A,second", each(Source.all))
  application.told("daily", :deferred)
  application.told("daily", :deferred)
  expect application.may_have_been_accepted()
}

test "a batch that's read after its receipt is the attempt that the receipt answered" {
  var application = sent_in("mon")
  application.told("mon", :deferred)
  application.told("unseen", :deferred)
  source = each(Source.all)
  application.found("unseen", "A,second", source)

  // One that's still waiting can't be, so it's a new attempt.
  expect application.may_have_been_accepted() == (source is :waiting_file)
  expect application.attempts.size == if source is :waiting_file { 3 } else { 2 }
}

test "an imported copy doesn't displace the newest attempt or its line" {
  var application = sent_in("tue")
  application.found("mon", "A,older", :imported_copy)
  expect application.newest().batch == "tue" and application.line == "A,first".bytes
}

test "retries are counted until the portal is seen to send the application again" {
  var application = sent_in("mon")
  application.retried("retry-1")
  application.told("retry-1", :deferred)
  application.retried("retry-2", start + 1m)
  application.told("unseen", :deferred)
  expect application.retries == 2

  (batch, line, source, missed_at, retries) = each(
    ("tue", "A,first", Source.waiting_file, start + 1h, 0),
    ("tue", "A,first", Source.renamed_file, start + 2m, 0),
    // These only count as older.
    ("tue", "A,second", Source.renamed_file, start, 2),
    ("tue", "A,second", Source.imported_copy, start + 2m, 2),
    ("unseen", "A,second", Source.renamed_file, start + 2m, 2),
    // The retry has come back, or else the portal has taken its name.
    ("retry-2", "A,first", Source.waiting_file, start + 1h, 2),
    ("retry-2", "A,first", Source.renamed_file, start + 1h, 2),
    ("retry-2", "A,second", Source.waiting_file, start + 1h, 0),
  )
  application.found(batch, line, source, start + 1h, missed_at)
  expect application.retries == retries
}
