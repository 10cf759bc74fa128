// One application, and what's known of each time that it was handed over.
import ./attempt_order { Notice, Sighting, comes_after }
import ./receipt_file { Verdict }

// How the watcher came to know of an attempt.
pub table Origin | is_dated: Bool {
  portal         | true   // It read the portal's batch in the outbox.
  rebuilt        | true   // It wrote the batch itself.
  receipt        | false  // A receipt named the application in a batch where it hadn't seen it.
  recovered      | false  // It read the batch only afterward.
}

pub data Heard { verdict: Verdict, reason: Text, at: Moment }

// One handing over of an application, in one batch.
pub data Attempt {
  batch: Text,
  origin: Origin,
  began: Moment,  // when it was recorded
  noticed: Notice,
  // The application had been in a batch of this name before. A receipt can't say which of the two
  // it means, so none is believed of this one.
  is_repeat: Bool = false,
  // Its line, if it was read late and only counts as older.
  late_line: List<u8>? = none,
  heard: List<Heard> = [],
  // What a person found out. It overrules the receipts that came before it.
  finding: Verdict? = none,
}

fn Attempt.told_by(batch: Str, take heard: Heard, noticed: Notice) -> Attempt {
  Attempt { batch, origin: :receipt, began: heard.at, noticed, heard: [heard] }
}

pub fn Attempt.has_heard(self, verdict: Verdict) -> Bool {
  @heard.any(heard => heard.verdict == verdict)
}

// If receipts disagree, the one that's safest to believe wins, whichever came first.
pub fn Attempt.outcome(self) -> Verdict? {
  claim (result is none) == is_unanswered(self)

  if @finding is some(finding) { return finding }
  if @has_heard(:accepted) { return :accepted }
  if @has_heard(:rejected) { return :rejected }
  if @has_heard(:deferred) { return :deferred }
  none
}

table overturns(news: Verdict, finding: Verdict) -> Bool {
  :accepted | :rejected or :deferred => true
  :rejected | :deferred              => true
  _         | _                      => false
}

fn Attempt.hear(edit self, take heard: Heard) {
  if @has_heard(heard.verdict) { return }
  if @finding is some(finding) and overturns(heard.verdict, finding) { @finding = none }
  @heard.push(heard)
}

// What a person has said about an application's retries.
pub type Order = held(at: Moment, note: Text) | released(at: Moment)

// The attempts are oldest first, by the rule in attempt_order.stet.
pub type Application {
  pub readonly attempts: List<Attempt>,
  // The portal's latest line for it, or none if only receipts have named it.
  pub readonly line: List<u8>?,
  // How often it has been retried since the portal last sent it, or a person last released it.
  pub readonly retries: Size = 0,
  pub readonly orders: List<Order> = [],  // oldest first
}
  claim @attempts.size > 0

  // One refusal can't answer for two trips under the same name.
  claim every attempt in @attempts {
    if attempt.is_repeat { attempt.heard.size == 0 }
  }

  // So a receipt is about one attempt at most.
  claim every i, one in @attempts {
    every j, other in @attempts {
      i == j or one.batch != other.batch or one.is_repeat or other.is_repeat
    }
  }

  claim every method {
    every batch: Text {
      count_handovers(@attempts, batch) >= count_handovers(old @attempts, batch)
    }
  }

  // No receipt is ever forgotten, so a repeat is known for one however much has happened since.
  claim every method {
    every batch: Text {
      every verdict: Verdict {
        if (old self).has_heard(batch, verdict) { @has_heard(batch, verdict) }
      }
    }
  }

  // Nor is one made up.
  claim every method except [hear] {
    every batch: Text {
      every verdict: Verdict {
        if @has_heard(batch, verdict) { (old self).has_heard(batch, verdict) }
      }
    }
  }

fn Application.new(take first: Attempt, take line: List<u8>?) -> Application {
  proved require not first.is_repeat

  Application { attempts: [first], line }
}

// An application that's first found in a batch.
pub fn Application.first_read(sighting: Sighting, line: [u8]) -> Application {
  Sighting { batch, way, noticed, read_at } = sighting
  first = if way is :copied {
    Attempt { batch, origin: :recovered, began: read_at, noticed, late_line: line }
  } else {
    Attempt { batch, origin: :portal, began: read_at, noticed }
  }

  Application(first, line)
}

// One that a receipt is the first to name.
pub fn Application.first_heard(batch: Str, take heard: Heard, noticed: Notice) -> Application {
  Application(Attempt.told_by(batch, heard, noticed), none)
}

pub fn Application.newest(self) -> read Attempt { @attempts[@attempts.size - 1] }

pub fn Application.was_in(self, batch: Str) -> Bool {
  @attempts.any(attempt => attempt.batch == batch)
}

// Returns the position of the attempt that receipts for this batch are about.
fn Application.find_attempt(self, batch: Str) -> Size? {
  @attempts.find_where(attempt => attempt.batch == batch and not attempt.is_repeat)
}

// Returns the position of the attempt in this batch, if only a receipt has told of it so far.
pub fn Application.find_told_of(self, batch: Str) -> Size? {
  index = try @find_attempt(batch)
  if @attempts[index].origin is :receipt { index } else { none }
}

pub fn Application.has_heard(self, batch: Str, verdict: Verdict) -> Bool {
  @find_attempt(batch) is some(index) and @attempts[index].has_heard(verdict)
}

fn Application.was_retried_in(self, batch: Str) -> Bool {
  @attempts.any(attempt => attempt.origin is :rebuilt and attempt.batch == batch)
}

// Notes that the application is in a batch that has just been handed over.
pub fn Application.send(edit self, batch: Str, origin: Origin, now: Moment, noticed: Notice) {
  claim @may_have_been_accepted() and @newest().outcome() is none
  claim only_adds_attempts(old @attempts, @attempts)

  @attempts.push(Attempt { batch, origin, began: now, noticed, is_repeat: @was_in(batch) })
  if origin is :rebuilt { @retries += 1 }
}

// Notes that the application was in a batch that has now been read.
pub fn Application.find_in_batch(edit self, sighting: Sighting, take line: List<u8>) {
  claim if (old self).may_have_been_accepted() { @may_have_been_accepted() }
  claim only_adds_attempts(old @attempts, @attempts)
  claim count_handovers(@attempts, sighting.batch)
    == count_handovers(old @attempts, sighting.batch) + 1

  match attempt_order.position_of(sighting, self) {
    :newest => @add_as_newest(sighting, line)
    :kept_place => @add_in_kept_place(sighting, line)
    :told_of(index) => @add_to_receipt(index, line)
    :oldest => @add_as_oldest(sighting, line)
  }
}

fn Application.add_as_newest(edit self, sighting: Sighting, take line: List<u8>) {
  Sighting { batch, noticed, read_at, .. } = sighting

  // A retry's own file may come back or be touched, and it isn't the portal that did that.
  if @has_other_line(line) or not @was_retried_in(batch) { @retries = 0 }
  @send(batch, :portal, read_at, noticed)
  @line = line
}

// The attempt goes where it would have been, with any answer that it has had meanwhile.
fn Application.add_in_kept_place(edit self, sighting: Sighting, take line: List<u8>) {
  claim if (old self).may_have_been_accepted() { @may_have_been_accepted() }
  claim only_adds_attempts(old @attempts, @attempts)
  claim count_handovers(@attempts, sighting.batch)
    == count_handovers(old @attempts, sighting.batch) + 1

  // It doesn't displace what came after it.
  claim if comes_after((old self).newest(), sighting.noticed) {
    @newest() == (old self).newest()
      and (@newest().origin is :rebuilt or old @line is none or @line == old @line)
  }

  claim @retries <= old @retries

  Sighting { batch, noticed, read_at, .. } = sighting
  retries_since = @attempts.count(one => comes_after(one, noticed) and one.origin is :rebuilt)
  is_latest = not @attempts.any(one => comes_after(one, noticed) and one.origin is not :rebuilt)
  if is_latest or @line is none { @line = line }
  @retries = min(@retries, retries_since)

  // A retry that went while the batch was dismissed took no account of it, which leaves a doubt.
  origin: Origin = if is_latest and retries_since > 0 { :recovered } else { :portal }
  found = if @find_told_of(batch) is some(index) {
    @attempts.remove(index)
  } else {
    Attempt { batch, origin, began: read_at, noticed, is_repeat: @was_in(batch) }
  }

  @attempts.insert(attempt_order.index_of(noticed, @attempts), Attempt { ..found, origin, noticed })
}

fn Application.add_to_receipt(edit self, index: Size, take line: List<u8>) {
  edit attempt = @attempts[index]
  attempt.origin = :recovered
  attempt.noticed.turn = none
  attempt.late_line = line
  if @line is none { @line = line }
}

fn Application.add_as_oldest(edit self, sighting: Sighting, take line: List<u8>) {
  attempt = Attempt {
    batch: sighting.batch,
    origin: :recovered,
    began: sighting.read_at,
    noticed: Notice { at: sighting.noticed.at, turn: none },
    is_repeat: @was_in(sighting.batch),
    late_line: line,
  }

  @attempts.insert(0, attempt)
  if @line is none { @line = line }
}

fn Application.has_other_line(self, line: [u8]) -> Bool { @line is some(known) and known != line }

// Notes a receipt's verdict on the attempt in this batch. If there's none, it adds one as the
// oldest, and `noticed` is for that.
pub fn Application.hear(edit self, batch: Str, take heard: Heard, noticed: Notice) {
  // A receipt is remembered, and a repeat of it changes nothing.
  claim @has_heard(batch, old heard.verdict)
  claim every other: Text {
    every verdict: Verdict {
      (other == batch and verdict == old heard.verdict)
        or @has_heard(other, verdict) == (old self).has_heard(other, verdict)
    }
  }

  claim if (old self).has_heard(batch, old heard.verdict) { self == old self }

  // A receipt for any other batch leaves the newest attempt as it was.
  claim @newest().batch == (old self).newest().batch
  claim if (old self).newest().batch != batch { @newest() == (old self).newest() }

  // The first answer for the newest attempt is its outcome.
  claim if awaits_receipt((old self).newest(), batch) { @newest().outcome() == old heard.verdict }

  // No receipt takes an acceptance back.
  claim count_outcomes(@attempts, batch, :accepted)
    >= count_outcomes(old @attempts, batch, :accepted)
  claim if (old self).newest().outcome() == :accepted { @newest().outcome() == :accepted }

  // News of an acceptance counts however late it is, and whatever a person had found.
  claim if old heard.verdict == :accepted and not (old self).has_heard(batch, :accepted) {
    @may_have_been_accepted()
  }

  claim every other: Text {
    has_no_new_finding(old @attempts, @attempts, other)
      and (other == batch or has_same_answers(old @attempts, @attempts, other))
  }

  if @find_attempt(batch) is some(index) {
    @attempts[index].hear(heard)
  } else {
    @attempts.insert(0, Attempt.told_by(batch, heard, noticed))
  }
}

pub fn Application.is_unanswered_in(self, batch: Str) -> Bool {
  @attempts.any(attempt => attempt.batch == batch and attempt.outcome() is none)
}

// Notes what a person found of the unanswered attempts in this batch.
pub fn Application.resolve(edit self, batch: Str, finding: Verdict) {
  claim every index, was in old @attempts {
    is_answered_now = was.batch == batch and is_unanswered(was)
    @attempts.get(index) == if is_answered_now { Attempt { ..was, finding } } else { was }
  }

  claim every other: Text {
    other == batch
      or (has_same_answers(old @attempts, @attempts, other)
        and has_no_new_finding(old @attempts, @attempts, other))
  }

  for edit attempt in @attempts {
    if attempt.batch == batch and attempt.outcome() is none { attempt.finding = finding }
  }
}

// Notes a person's final word, which answers for every attempt so far.
pub fn Application.settle(edit self, was_accepted: Bool) {
  finding: Verdict = if was_accepted { :accepted } else { :rejected }
  for edit attempt in @attempts { attempt.finding = finding }
}

pub fn Application.hold(edit self, note: Str, now: Moment) { @orders.push(:held(now, note)) }

pub fn Application.release(edit self, now: Moment) {
  @orders.push(:released(now))
  @retries = 0
}

// Returns none if it isn't held.
pub fn Application.hold_note(self) -> Str? {
  if @orders.last() is some(:held(_, note)) { note } else { none }
}

pub fn Application.is_held(self) -> Bool { @hold_note() is not none }

// Whether it's accepted or rejected.
pub fn Application.is_decided(self) -> Bool { @newest().outcome() is some(:accepted | :rejected) }

// Silence isn't a refusal, so this holds until every attempt is known to have been refused.
pub fn Application.may_have_been_accepted(self) -> Bool {
  claim result == not every attempt in @attempts { was_refused(attempt) }

  @attempts.any(attempt => attempt.outcome() is none | some(:accepted))
}

// Whether an attempt that only counts as older could be the portal's latest, with a correction or a
// rejection that a retry would pass over.
pub fn Application.may_be_outdated(self) -> Bool {
  claim if result {
    any attempt in @attempts { not attempt.origin.is_dated }
  }

  @attempts.any(attempt => {
    is_changed = attempt.late_line is some(line) and @has_other_line(line)
    not attempt.origin.is_dated
      and (is_changed or attempt.outcome() == :rejected)
      and not @has_portal_sent_since(attempt.noticed.at)
  })
}

fn Application.has_portal_sent_since(self, time: Moment) -> Bool {
  @attempts.any(attempt => attempt.origin is :portal and attempt.noticed.at > time)
}

pub spec fn is_unanswered(attempt: Attempt) -> Bool {
  attempt.finding is none and attempt.heard.size == 0
}

pub spec fn awaits_receipt(attempt: Attempt, batch: Str) -> Bool {
  attempt.batch == batch and not attempt.is_repeat and is_unanswered(attempt)
}

// Either a person says that it was refused, or a receipt does and no receipt says otherwise.
pub spec fn was_refused(attempt: Attempt) -> Bool {
  if attempt.finding is some(finding) { return finding != :accepted }
  attempt.heard.size > 0 and every heard in attempt.heard { heard.verdict != :accepted }
}

pub spec fn count_outcomes(attempts: [Attempt], batch: Str, outcome: Verdict?) -> Int {
  attempts.count(attempt => attempt.batch == batch and attempt.outcome() == outcome)
}

spec fn count_findings(attempts: [Attempt], batch: Str, finding: Verdict) -> Int {
  attempts.count(attempt => attempt.batch == batch and attempt.finding == finding)
}

// The attempts in this batch that were read or sent, and not just told of by a receipt.
pub spec fn count_handovers(attempts: [Attempt], batch: Str) -> Int {
  attempts.count(attempt => attempt.batch == batch and attempt.origin != :receipt)
}

// The batch has as many attempts with each verdict as it had, and no fewer that are unanswered.
pub spec fn has_same_answers(before: [Attempt], after: [Attempt], batch: Str) -> Bool {
  count_outcomes(after, batch, none) >= count_outcomes(before, batch, none)
    and every verdict: Verdict {
      count_outcomes(after, batch, verdict) == count_outcomes(before, batch, verdict)
    }
}

pub spec fn has_no_new_finding(before: [Attempt], after: [Attempt], batch: Str) -> Bool {
  every verdict: Verdict {
    count_findings(after, batch, verdict) <= count_findings(before, batch, verdict)
  }
}

// Whatever attempts have been added, nothing has been answered or dropped.
pub spec fn only_adds_attempts(before: [Attempt], after: [Attempt]) -> Bool {
  every batch: Text {
    count_handovers(after, batch) >= count_handovers(before, batch)
      and has_same_answers(before, after, batch)
      and has_no_new_finding(before, after, batch)
  }
}
