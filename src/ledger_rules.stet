// What a status means, and what an event may do to the ledger. ledger.stet is proved to keep these.
import ./application {
  Attempt, awaits_receipt, count_outcomes, count_handovers, has_no_new_finding, has_same_answers,
  is_unanswered,
}
import ./attempt_order { Notice, comes_after }
import ./batch_file { Record }
import ./event { Event, Reading, Rebuild }
import ./ledger { Ledger, Status }
import ./receipt_file { Answer, Verdict }

pub spec fn attempts_at(known: Ledger, id: Str) -> [Attempt] {
  if known.applications.get(id) is some(application) { application.attempts } else { [] }
}

// A status is the outcome of the newest attempt. A person's word comes before receipts, and among
// receipts, accepted beats rejected, which beats deferred.
pub spec fn has_status(known: Ledger, attempts: [Attempt], status: Status) -> Bool {
  newest = attempts.last() else return false
  is_in_outbox = known.batches.get(newest.batch)?.place is some(:waiting | :unreadable)
  match status {
    :waiting => is_unanswered(newest) and is_in_outbox
    :unanswered => is_unanswered(newest) and not is_in_outbox
    :accepted => is_said(newest, :accepted)
    :rejected => is_said(newest, :rejected) and not is_said(newest, :accepted)
    :deferred => {
      is_said(newest, :deferred)
        and not is_said(newest, :rejected)
        and not is_said(newest, :accepted)
    }
  }
}

spec fn is_said(attempt: Attempt, verdict: Verdict) -> Bool {
  if attempt.finding is some(finding) { return finding == verdict }
  any heard in attempt.heard { heard.verdict == verdict }
}

// The event is a person's word on this application in this batch.
pub spec fn is_finding(event: Event, id: Str, batch: Str) -> Bool {
  match event {
    :resolved(named, named_batch, _) => named == id and named_batch == batch
    :settled(named, _) => named == id
    else => false
  }
}

pub spec fn is_receipt(event: Event, id: Str, batch: Str) -> Bool {
  event is :answered(answer) and answer.id == id and answer.batch == batch
}

// No attempt that was read or sent is ever dropped.
pub spec fn keeps_attempts(before: Ledger, after: Ledger) -> Bool {
  every id: Text {
    every batch: Text {
      count_handovers(attempts_at(after, id), batch)
        >= count_handovers(attempts_at(before, id), batch)
    }
  }
}

// Unless a receipt or a person speaks of it, an attempt keeps its outcome or stays unanswered, and
// a new one is unanswered.
pub spec fn keeps_outcomes(before: Ledger, after: Ledger, event: Event) -> Bool {
  every id: Text {
    every batch: Text {
      is_receipt(event, id, batch)
        or is_finding(event, id, batch)
        or has_same_answers(attempts_at(before, id), attempts_at(after, id), batch)
    }
  }
}

pub spec fn only_people_add_findings(before: Ledger, after: Ledger, event: Event) -> Bool {
  every id: Text {
    every batch: Text {
      is_finding(event, id, batch)
        or has_no_new_finding(attempts_at(before, id), attempts_at(after, id), batch)
    }
  }
}

// Each of a batch's lines is one more attempt at its application.
pub spec fn counts_each_line(before: Ledger, after: Ledger, batch: Str, records: [Record]) -> Bool {
  every id: Text {
    count_handovers(attempts_at(after, id), batch)
      == count_handovers(attempts_at(before, id), batch) + records.count(record => record.id == id)
  }
}

// What may have been accepted stays so, until a person speaks of it or a receipt refuses an attempt
// that was unanswered.
pub spec fn keeps_possible_acceptances(before: Ledger, after: Ledger, event: Event) -> Bool {
  every id, was in before.applications {
    may_clear = match event {
      :resolved(named, _, _) | :settled(named, _) => named == id
      :answered(answer) => {
        answer.id == id and answer.verdict != :accepted and was.is_unanswered_in(answer.batch)
      }
      else => false
    }

    may_clear or not was.may_have_been_accepted() or may_have_been_accepted(after, id)
  }
}

pub spec fn may_have_been_accepted(known: Ledger, id: Str) -> Bool {
  known.applications.get(id) is some(application) and application.may_have_been_accepted()
}

// A batch that left unread stays unread until a file of that name is read, or it's dismissed. If
// only its kept link was unread, mending that is enough.
pub spec fn keeps_unread(before: Ledger, after: Ledger, event: Event) -> Bool {
  every name: Text {
    match event {
      :batch_missed(named) | :link_unreadable(named) if named == name => is_unread(after, name)
      :batch_read(reading) if reading.batch == name and reading.source != :waiting_file => true
      :batch_dismissed(named) if named == name => true
      :link_mended(named) if named == name and not has_other_cause(before, name) => true
      :batch_rebuilt(rebuild) if rebuild.batch == name => true  // The sender never reuses a name.
      else => is_unread(after, name) or not is_unread(before, name)
    }
  }
}

spec fn has_other_cause(known: Ledger, name: Str) -> Bool {
  known.batches.get(name) is some(batch)
    and (batch.unread.misses > 0 or not batch.unread.unfound.is_empty())
}

// When this batch was noticed, if it couldn't be read then and takes its place now.
pub spec fn kept_place(known: Ledger, reading: Reading) -> Notice? {
  kept = try known.batches.get(reading.batch)?.reservation
  if reading.heeds_turns and kept.is_for(reading.source) { kept.noticed } else { none }
}

// A mended batch doesn't displace an attempt that was noticed after it, or that attempt's line.
pub spec fn keeps_later_attempts(before: Ledger, after: Ledger, reading: Reading) -> Bool {
  noticed = kept_place(before, reading) else return true
  every id, was in before.applications {
    if comes_after(was.newest(), noticed) {
      after.applications.get(id) is some(application)
        and application.newest() == was.newest()
        and (was.newest().origin is :rebuilt or was.line is none or application.line == was.line)
    }
  }
}

// The last copy that's wanted leaves its batch no longer unread, if it has all that receipts name.
pub spec fn accounts_for_batch(before: Ledger, after: Ledger, reading: Reading) -> Bool {
  is_enough = before.batches.get(reading.batch) is not some(batch)
    or (batch.unread.misses <= 1 and holds_all(reading.contents.records, batch.unread.unfound))
  reading.source == :waiting_file or not is_enough or not is_unread(after, reading.batch)
}

pub spec fn holds_all(records: [Record], ids: Set<Text>) -> Bool {
  every id in ids {
    any record in records { record.id == id }
  }
}

pub spec fn is_unread(known: Ledger, name: Str) -> Bool {
  known.batches.get(name)?.unread.is_listed == true
}

// A loss of reports stays on record until it's dismissed, and its dismissal mends no receipt.
pub spec fn keeps_loss(before: Ledger, after: Ledger, event: Event) -> Bool {
  match event {
    :reports_lost => after.has_lost_reports
    :loss_dismissed => {
      not after.has_lost_reports and identical(after.flawed_receipts, before.flawed_receipts)
    }
    else => after.has_lost_reports == before.has_lost_reports
  }
}

// Every application has the attempts and the answers that it had, and every batch is where it was,
// and no more or less unread.
pub spec fn keeps_fates(before: Ledger, after: Ledger) -> Bool {
  identical(after.applications, before.applications) and every name: Text {
    after.batches.get(name)?.place == before.batches.get(name)?.place
      and after.batches.get(name)?.since == before.batches.get(name)?.since
      and is_unread(after, name) == is_unread(before, name)
  }
}

// A receipt changes no status but that of the application that it names, and that one only if it's
// news of the newest attempt.
pub spec fn only_news_counts(before: Ledger, after: Ledger, answer: Answer) -> Bool {
  every id, was in before.applications {
    is_news =
      id == answer.id and was.newest().batch == answer.batch and not before.has_heard(answer)
    is_news or after.status(id) == before.status(id)
  }
}

// Every receipt is remembered for good, and none is made up.
pub spec fn remembers_receipts(before: Ledger, after: Ledger, event: Event) -> Bool {
  every answer: Answer {
    is_told = event is :answered(told)
      and told.id == answer.id
      and told.batch == answer.batch
      and told.verdict == answer.verdict
    after.has_heard(answer) == (is_told or before.has_heard(answer))
  }
}

// A receipt takes effect. The first for the newest attempt gives the application its outcome, and
// news of any acceptance stops its retries.
pub spec fn believes(before: Ledger, after: Ledger, answer: Answer) -> Bool {
  is_first = before.applications.get(answer.id) is not some(was)
    or awaits_receipt(was.newest(), answer.batch)
  is_new_acceptance = answer.verdict == :accepted and not before.has_heard(answer)

  after.applications.get(answer.id) is some(application)
    and (not is_first or application.newest().outcome() == answer.verdict)
    and (not is_new_acceptance or application.may_have_been_accepted())
}

// No receipt undoes an accepted status, or the acceptance of an older attempt.
pub spec fn keeps_acceptances(before: Ledger, after: Ledger, answer: Answer) -> Bool {
  every id, was in before.applications {
    (before.status(id) != :accepted or after.status(id) == :accepted)
      and count_outcomes(attempts_at(after, id), answer.batch, :accepted)
        >= count_outcomes(was.attempts, answer.batch, :accepted)
  }
}

// An application's line changes only to one of its own in a batch that's read.
pub spec fn keeps_lines(before: Ledger, after: Ledger, event: Event) -> Bool {
  every id: Text {
    if event is :batch_read(reading) {
      takes_lines(before, after, id, reading, reading.contents.records)
    } else {
      line_of(after, id) == line_of(before, id)
    }
  }
}

// A batch that's waiting is the portal's latest, so its line counts, unless it has been mended. Any
// other may be an older one.
pub spec fn takes_lines(
  before: Ledger,
  after: Ledger,
  id: Str,
  reading: Reading,
  records: [Record],
) -> Bool {
  is_unchanged = line_of(after, id) == line_of(before, id)
  if every record in records { record.id != id } { return is_unchanged }

  may_be_older = reading.source != :waiting_file or kept_place(before, reading) is not none
  (any record in records { record.id == id and line_of(after, id) == record.line })
    or (is_unchanged and may_be_older and line_of(before, id) is not none)
}

spec fn line_of(known: Ledger, id: Str) -> [u8]? { known.applications.get(id)?.line }

// A hold begins when a person says so, and only a release ends it.
pub spec fn keeps_holds(before: Ledger, after: Ledger, event: Event) -> Bool {
  every id: Text {
    match event {
      :held(named, _) if named == id => is_held(after, id)
      :released(named) if named == id => not is_held(after, id)
      else => is_held(after, id) == is_held(before, id)
    }
  }
}

pub spec fn is_held(known: Ledger, id: Str) -> Bool {
  known.applications.get(id) is some(application) and application.orders.last() is some(:held(..))
}

// Each retry adds to the count. Only a release restarts it, or a file in the outbox that has the
// application. A mended batch restarts it from where that batch belongs.
pub spec fn counts_retries(before: Ledger, after: Ledger, event: Event) -> Bool {
  every id: Text {
    match event {
      :batch_rebuilt(rebuild) => {
        retries_of(after, id) == retries_of(before, id) + rebuild.ids.count(one => one == id)
      }
      :released(named) if named == id => retries_of(after, id) == 0
      :batch_read(reading) => {
        retries_of(after, id) == retries_of(before, id)
          or ((retries_of(after, id) == 0
              or (kept_place(before, reading) is not none
                and retries_of(after, id) < retries_of(before, id)))
            and reading.source != :imported_copy
            and any record in reading.contents.records { record.id == id })
      }
      else => retries_of(after, id) == retries_of(before, id)
    }
  }
}

pub spec fn retries_of(known: Ledger, id: Str) -> Int { known.applications.get(id)?.retries else 0 }

// A retry changes no application that it leaves out, and no other batch. So what's left over keeps
// its status, its count and the times that its delay runs from.
pub spec fn keeps_left_over(before: Ledger, after: Ledger, rebuild: Rebuild) -> Bool {
  (every id: Text {
    rebuild.ids.has(id) or identical(after.applications.get(id), before.applications.get(id))
  })
    and every name: Text {
      name == rebuild.batch or identical(after.batches.get(name), before.batches.get(name))
    }
}

// The limit, the delay and the size are those that were last set.
pub spec fn keeps_settings(before: Ledger, after: Ledger, event: Event) -> Bool {
  after.limit == (if event is :limit_set(limit) { limit } else { before.limit })
    and after.first_delay == (if event is :delay_set(delay) { delay } else { before.first_delay })
    and after.retry_size == (if event is :size_set(size) { size } else { before.retry_size })
}

// Nothing has changed that gives an application its status, or could make its retry unsafe.
pub spec fn keeps_clues(before: Ledger, after: Ledger) -> Bool {
  identical(after.batches, before.batches)
    and identical(after.flawed_receipts, before.flawed_receipts)
    and every id: Text { attempts_at(after, id) == attempts_at(before, id) }
}
