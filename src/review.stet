// Records what a person has found out.
import error
import system
import ./application { Application }
import ./batch_file { Contents }
import ./event { Reading }
import ./journal { Draft }
import ./ledger { Ledger }
import ./ledger_rules as rules
import ./listed_names { as_listed }
import ./receipt_file { Verdict }

// What a person finds can't be final while the older system may still take the batch.
fn check_has_left(known: Ledger, batch: Str) {
  if not known.batches.has(batch) { fail error.other("there's no batch {batch}") }
  if known.is_in_outbox(batch) { fail error.other("batch {batch} is still in the outbox") }
}

// Answers for these applications in a batch, or for all that it has unanswered if `ids` is empty,
// and returns those that it answered for. It's tied to one batch so that repeating it can't also
// answer for a retry that has gone since.
pub fn resolve(edit draft: Draft, batch: Str, ids: [Text], finding: Verdict) -> List<Text> {
  check_has_left(draft.ledger, batch)

  // An answer that would change nothing mustn't pass for a correction, though it may be a repeat.
  if ids.is_empty()
      and not has_unanswered(draft.ledger, batch)
      and not is_repeat_for_batch(draft.ledger, batch, finding) {
    fail error.other("batch {batch} has nothing unanswered; `settle` changes an answer")
  }

  for id in ids {
    application = draft.ledger.application(id)
    if not application.is_unanswered_in(batch) and not is_repeat_for(application, batch, finding) {
      fail error.other("batch {batch} has no unanswered application {id}")
    }
  }

  chosen = if ids.is_empty() { draft.ledger.applications.keys() } else { copy ids }
  var resolved = List<Text>()
  for id in take chosen {
    if draft.ledger.application(id).is_unanswered_in(batch) {
      draft.add(:resolved(id, batch, finding))
      resolved.push(id)
    }
  }

  resolved
}

fn has_unanswered(known: Ledger, batch: Str) -> Bool {
  known.applications.any((_, application) => application.is_unanswered_in(batch))
}

// Without ids, it's a repeat if people have answered for something in the batch, and always this
// way. An answer counts even if it has been overruled since.
fn is_repeat_for_batch(known: Ledger, batch: Str, finding: Verdict) -> Bool {
  known.findings.get(batch) is some(given) and given.keys() == [finding]
}

// For an application that's named, it's only a repeat if that same answer still stands.
fn is_repeat_for(application: Application, batch: Str, finding: Verdict) -> Bool {
  application.attempts.any(attempt => attempt.batch == batch and attempt.finding == finding)
}

// Gives an application a final outcome, whatever its receipts have said.
pub fn settle(edit draft: Draft, id: Str, was_accepted: Bool) {
  for attempt in draft.ledger.application(id).attempts {
    check_has_left(draft.ledger, attempt.batch)
  }

  draft.add(:settled(id, was_accepted))
}

// Records a copy of a batch that left the outbox before the watcher could read it.
pub fn recover(edit draft: Draft, name: Str, contents: Contents) {
  // A copy that's taken accounts for its batch. Otherwise a person would have to supply another,
  // which would count as a second attempt at all that the two share.
  claim if succeeds and not has_several_misses(old draft.ledger, name) {
    not rules.is_unread(draft.ledger, name)
  }

  // A copy that's refused changes nothing.
  claim if fails { identical(draft, old draft) }

  if draft.ledger.batches.get(name) is some(batch) {
    check_has_left(draft.ledger, name)
    if not batch.takes_copy() { fail error.other("batch {name} has already been read") }

    missing = batch.unread.ids_against(contents)
    if not missing.is_empty() {
      ids = system.unquoted_line(missing.keys().join(" "))
      fail error.other("the copy lacks what receipts name for batch {name}: {ids}")
    }
  }

  missed_at = draft.ledger.missed_at(name)
  draft.add(:batch_read(Reading(name, :imported_copy, none, contents, missed_at)))
}

spec fn has_several_misses(known: Ledger, name: Str) -> Bool {
  known.batches.get(name) is some(batch) and batch.unread.misses > 1
}

// Gives up on reading a batch or a receipt, so that retries can go on without it.
pub fn dismiss(edit draft: Draft, given: Str) {
  name = meant_by(draft.ledger, given)
  if draft.ledger.flawed_receipts.has(name) { return draft.add(:receipt_dismissed(name)) }
  if draft.ledger.is_in_outbox(name) { fail error.other("batch {name} is still in the outbox") }
  if not can_dismiss_batch(draft.ledger, name) {
    fail error.other("there's no unread batch or flawed receipt {name}")
  }

  draft.add(:batch_dismissed(name))
}

fn can_dismiss_batch(known: Ledger, name: Str) -> Bool {
  known.batches.get(name) is some(batch) and batch.can_be_dismissed()
}

// Returns the name itself if that can be dismissed, or else the first that's listed like it and
// can.
fn meant_by(known: Ledger, given: Str) -> Text {
  if known.flawed_receipts.has(given) or can_dismiss_batch(known, given) { return given }
  unread = known.batches.keys()
    .filter(name => known.batches[name].is_unread() and not known.is_in_outbox(name))
  (known.flawed_receipts.keys() + unread).first_where(name => as_listed(name) == given) else given
}

// Lets retries go on, now that a person has looked into what the lost reports could have hidden.
pub fn dismiss_loss(edit draft: Draft) {
  if not draft.ledger.has_lost_reports { fail error.other("there's no pause for lost reports") }
  draft.add(:loss_dismissed)
}
