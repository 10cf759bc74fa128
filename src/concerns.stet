// Works out what a person has to investigate.
import ./application { Application, Attempt, is_unanswered }
import ./ledger { Ledger }
import ./retry { Outlook }

pub type Concern =
  | vanished(batch: Text, ids: List<Text>)         // It left, and no receipt has mentioned it.
  | partly_answered(batch: Text, ids: List<Text>)  // Its receipts left these out.
  | stuck(batch: Text)                             // It hasn't been taken.
  | unread(batch: Text)
  | unreadable(batch: Text, problem: Text)
  | flawed_receipt(file: Text, problem: Text)
  | doubtful(id: Text, Doubt)
  | lost_reports
  | exhausted(batch: Text, ids: List<Text>)  // These were last in that batch.
  | held(id: Text, note: Text)

pub table Doubt | message: Str {
  contradiction | "receipts say both that it was accepted and that it was rejected"
  sent_again    | "it was accepted, but has been handed over more than once"
  unknown_order | "it was both deferred and rejected, and which came last isn't known"
  outdated      | "it was deferred, but was changed or rejected in a batch that may be later"
  no_copy       | "it was deferred, but there's no copy of it to send"
}

// `patience` is how long the older system may take over a batch.
pub fn list(known: Ledger, now: Moment, patience: Duration) -> List<Concern> {
  // Each application that left without an answer is listed under its batch once its time is up.
  claim every id, application in known.applications {
    every attempt in application.attempts {
      if is_late(known, attempt, now, patience) {
        any concern in result { asks_about(concern, attempt.batch, id) }
      }
    }
  }

  // And no other is.
  claim every concern in result {
    if concern is :vanished(batch, ids) | :partly_answered(batch, ids) {
      every id in ids { is_late_in(known, batch, id, now, patience) }
    }
  }

  // So is a batch that's stuck, and all that holds up the retries.
  claim every name, batch in known.batches {
    (not batch.unread.is_listed or result.has(:unread(name)))
      and (batch.place != :waiting or now - batch.since < patience or result.has(:stuck(name)))
      and (batch.place != :unreadable
        or any concern in result { concern is :unreadable(listed, _) and listed == name })
  }

  claim every file, flaw in known.flawed_receipts {
    result.has(:flawed_receipt(file, flaw.problem))
  }

  claim result.count(concern => concern is :lost_reports)
    == if known.has_lost_reports { 1 } else { 0 }

  claim every id, application in known.applications {
    if doubt_about(application) is some(doubt) { result.has(:doubtful(id, doubt)) }
  }

  claim every id, application in known.applications {
    if retry.is_exhausted(known, application) {
      any concern in result { is_exhausted_in(concern, application.newest().batch, id) }
    }
  }

  claim every id, application in known.applications {
    if application.hold_note() is some(note) and not application.is_decided() {
      result.has(:held(id, note))
    }
  }

  var concerns = List<Concern>()
  if known.has_lost_reports { concerns.push(:lost_reports) }
  for name, batch in known.batches {
    if batch.is_unread() { concerns.push(:unread(name)) }
    if batch.place is :unreadable {
      problem = batch.problem else panic("an unreadable batch has a problem")
      concerns.push(:unreadable(name, problem))
    }

    if batch.place is :waiting and now - batch.since >= patience { concerns.push(:stuck(name)) }
  }

  for file, flaw in known.flawed_receipts { concerns.push(:flawed_receipt(file, flaw.problem)) }

  answered = batches_with_receipts(known)
  for batch, ids in overdue_by_batch(known, now, patience) {
    concerns.push(
      if answered.has(batch) { :partly_answered(batch, ids) } else { :vanished(batch, ids) }
    )
  }

  for id, application in known.applications {
    if doubt_about(application) is some(doubt) { concerns.push(:doubtful(id, doubt)) }
  }

  for concern in kept_back(known) { concerns.push(concern) }
  concerns
}

// Returns the applications that the limit keeps from their retries, and then those that are held.
fn kept_back(known: Ledger) -> List<Concern> {
  claim every concern in result { concern is :exhausted(..) | :held(..) }
  claim every id, application in known.applications {
    if retry.is_exhausted(known, application) {
      any concern in result { is_exhausted_in(concern, application.newest().batch, id) }
    }
  }

  claim every id, application in known.applications {
    if application.hold_note() is some(note) and not application.is_decided() {
      result.has(:held(id, note))
    }
  }

  var concerns = List<Concern>()
  for batch, ids in exhausted_by_batch(known) { concerns.push(:exhausted(batch, ids)) }
  for id, application in known.applications {
    if application.hold_note() is some(note) and not application.is_decided() {
      concerns.push(:held(id, note))
    }
  }

  concerns
}

spec fn is_late(known: Ledger, attempt: Attempt, now: Moment, patience: Duration) -> Bool {
  is_unanswered(attempt)
    and known.batches.get(attempt.batch)?.place is not some(:waiting | :unreadable)
    and now - attempt.began >= patience
}

spec fn is_late_in(known: Ledger, batch: Str, id: Str, now: Moment, patience: Duration) -> Bool {
  known.applications.get(id) is some(application) and any attempt in application.attempts {
    attempt.batch == batch and is_late(known, attempt, now, patience)
  }
}

spec fn asks_about(concern: Concern, batch: Str, id: Text) -> Bool {
  concern is :vanished(name, ids) | :partly_answered(name, ids) and name == batch and ids.has(id)
}

spec fn is_exhausted_in(concern: Concern, batch: Str, id: Text) -> Bool {
  concern is :exhausted(name, ids) and name == batch and ids.has(id)
}

// No deferred application is stranded in silence. Either it only waits for its delay or its turn,
// or the list shows what stops it. If that's a batch, it's shown once it's late.
pub proof fn none_is_stranded(known: Ledger, id: Text, now: Moment, patience: Duration) {
  require known.status(id) == :deferred

  claim if list(known, now, patience) returns found and Outlook(known, now) returns outlook {
    match outlook.state_of(id, known.applications[id]) {
      none => false
      some(:due | :queued | :at(_)) => true
      some(:paused) => any concern in found { is_pause(concern) }
      some(:blocked) if not is_time_up(known, known.applications[id], now, patience) => true
      some(:held | :exhausted | :blocked) => {
        any concern in found { bars_retry(concern, id, known.applications[id]) }
      }
    }
  }

  application = known.applications[id]
  if list(known, now, patience) returns found {
    is_shown = any concern in found { bars_retry(concern, id, application) }
    prove if application.is_held() { is_shown }
    prove if retry.is_exhausted(known, application) { is_shown }
    prove if doubt_about(application) is not none { is_shown }
    if is_time_up(known, application, now, patience) {
      prove every attempt in application.attempts {
        if known.is_in_outbox(attempt.batch) { is_shown }
      }

      prove every attempt in application.attempts {
        if is_unanswered(attempt) { is_shown }
      }
    }
  }
}

spec fn is_pause(concern: Concern) -> Bool {
  concern is :unread(_) | :unreadable(..) | :flawed_receipt(..) | :lost_reports
}

spec fn is_time_up(
  known: Ledger,
  application: Application,
  now: Moment,
  patience: Duration,
) -> Bool {
  every attempt in application.attempts {
    now - attempt.began >= patience
      and (known.batches.get(attempt.batch) is not some(batch) or now - batch.since >= patience)
  }
}

spec fn bars_retry(concern: Concern, id: Text, application: Application) -> Bool {
  match concern {
    :doubtful(listed, _) | :held(listed, _) => listed == id
    :vanished(_, ids) | :partly_answered(_, ids) | :exhausted(_, ids) => ids.has(id)
    :stuck(batch) | :unreadable(batch, _) => application.was_in(batch)
    else => false
  }
}

fn batches_with_receipts(known: Ledger) -> Set<Text> {
  var batches = Set<Text>()
  for _, application in known.applications {
    for attempt in application.attempts {
      if not attempt.heard.is_empty() { batches.add(attempt.batch) }
    }
  }

  batches
}

fn overdue_by_batch(known: Ledger, now: Moment, patience: Duration) -> Map<Text, List<Text>> {
  claim every id, application in known.applications {
    every attempt in application.attempts {
      if is_late(known, attempt, now, patience) {
        result.get(attempt.batch) is some(ids) and ids.has(id)
      }
    }
  }

  claim every batch, ids in result {
    every id in ids { is_late_in(known, batch, id, now, patience) }
  }

  var overdue = Map<Text, List<Text>>()
  for id, application in known.applications {
    for attempt in application.attempts {
      if is_overdue(known, attempt, now, patience) {
        edit ids = overdue.get_or_insert(attempt.batch, [])
        if ids.last() != id { ids.push(id) }
      }
    }
  }

  overdue
}

fn is_overdue(known: Ledger, attempt: Attempt, now: Moment, patience: Duration) -> Bool {
  attempt.outcome() is none
    and not known.is_in_outbox(attempt.batch)
    and now - attempt.began >= patience
}

fn exhausted_by_batch(known: Ledger) -> Map<Text, List<Text>> {
  claim every id, application in known.applications {
    if retry.is_exhausted(known, application) {
      result.get(application.newest().batch) is some(ids) and ids.has(id)
    }
  }

  var exhausted = Map<Text, List<Text>>()
  for id, application in known.applications {
    if retry.is_exhausted(known, application) {
      exhausted.get_or_insert(application.newest().batch, []).push(id)
    }
  }

  exhausted
}

// Returns why an application's status may not be the whole story.
pub fn doubt_about(application: Application) -> Doubt? {
  // A deferred application isn't stranded in silence. Once all its attempts are answered, there's
  // either a doubt to list or nothing against sending it.
  claim if result is none
      and application.newest().outcome() == :deferred
      and application.attempts.all(attempt => attempt.outcome() is not none) {
    application.line is not none
      and not application.may_have_been_accepted()
      and not application.may_be_outdated()
  }

  newest = application.newest()
  older = application.attempts[..application.attempts.size - 1]
  is_confirmed = newest.finding == :accepted
  if application.attempts.any(is_contradicted) { return :contradiction }
  if older.any(
    attempt => attempt.outcome() == :accepted
      and not (is_confirmed and attempt.finding == :accepted)
  ) {
    return :sent_again
  }

  if newest.outcome() == :rejected
      and older.any(attempt => is_undated_deferral(application, attempt)) {
    return :unknown_order
  }

  if newest.outcome() == :deferred and application.may_be_outdated() { return :outdated }
  if newest.outcome() == :deferred and application.line is none { return :no_copy }
  none
}

fn is_contradicted(attempt: Attempt) -> Bool {
  attempt.finding is none and attempt.has_heard(:accepted) and attempt.has_heard(:rejected)
}

// This may really be the newest attempt, with the portal's correction of what was rejected. If a
// person asked for it to be sent again, that only counts until it has been.
fn is_undated_deferral(application: Application, attempt: Attempt) -> Bool {
  was_resent = attempt.finding is not none
    and application.attempts.any(other => other.origin is :rebuilt and other.began > attempt.began)
  not attempt.origin.is_dated and attempt.outcome() == :deferred and not was_resent
}
