// All that the watcher knows. It changes only by events, so replaying them restores it.
import error
import ./application { Application, Heard, only_adds_attempts }
import ./attempt_order { Notice, Reservation }
import ./batch { Batch, Place }
import ./event { Event, Flaw, Limit, Reading, Rebuild, RetrySize }
import ./ledger_rules as rules
import ./receipt_file { Answer, Verdict }

pub type Status = waiting | unanswered | accepted | rejected | deferred

pub type Ledger {
  pub readonly applications: Map<Text, Application> = Map(),
  pub readonly batches: Map<Text, Batch> = Map(),
  pub readonly flawed_receipts: Map<Text, Flaw> = Map(),
  // These are kept so that reading the same file again doesn't bring its flaw back.
  pub readonly dismissed_flaws: Map<Text, Flaw> = Map(),
  // The answers that people have given in each batch, even those that have been overruled since.
  pub readonly findings: Map<Text, Set<Verdict>> = Map(),
  // Reports on the outbox were lost, and no person has looked into it since.
  pub readonly has_lost_reports: Bool = false,
  pub readonly limit: Limit = 10,
  // How long an application waits for its first retry.
  pub readonly first_delay: Duration = 15m,
  // Without a size, one retry takes all that's ready.
  pub readonly retry_size: RetrySize? = none,
  turn: Size = 0,  // how many events there have been
}

pub fn Ledger.new() -> Ledger { Ledger {} }

pub fn Ledger.application(self, id: Str) -> read Application {
  @applications.get(id) else fail error.other("there's no application {id}")
}

pub fn Ledger.is_in_outbox(self, batch: Str) -> Bool {
  @batches.get(batch) is some(known) and known.place.is_in_outbox
}

// Returns what a late reading of this batch records as its `missed_at`.
pub fn Ledger.missed_at(self, batch: Str) -> Moment? { @batches.get(batch)?.unread.noticed?.at }

// The status isn't stored, so there's no second copy to disagree with the attempts.
pub fn Ledger.status_of(self, application: Application) -> Status {
  claim every status: Status {
    (result == status) == rules.has_status(self, application.attempts, status)
  }

  newest = application.newest()
  match newest.outcome() {
    some(:accepted) => :accepted
    some(:rejected) => :rejected
    some(:deferred) => :deferred
    none => if @is_in_outbox(newest.batch) { :waiting } else { :unanswered }
  }
}

pub fn Ledger.status(self, id: Str) -> Status? {
  claim every status: Status {
    (result == status) == rules.has_status(self, rules.attempts_at(self, id), status)
  }

  claim (result is not none) == @applications.has(id)

  @status_of(try @applications.get(id))
}

pub fn Ledger.has_heard(self, answer: Answer) -> Bool {
  @applications.get(answer.id) is some(known) and known.has_heard(answer.batch, answer.verdict)
}

pub fn Ledger.apply(edit self, event: Event, now: Moment) {
  // No application ever loses its status.
  claim every id: Text {
    if (old @applications).has(id) { @applications.has(id) }
  }

  claim rules.keeps_attempts(old self, self)
  claim rules.keeps_outcomes(old self, self, event)
  claim rules.only_people_add_findings(old self, self, event)
  claim rules.keeps_possible_acceptances(old self, self, event)
  claim rules.keeps_unread(old self, self, event)
  claim rules.keeps_loss(old self, self, event)
  claim rules.keeps_lines(old self, self, event)
  claim rules.keeps_holds(old self, self, event)
  claim rules.counts_retries(old self, self, event)
  claim rules.keeps_settings(old self, self, event)
  claim if event is :batch_read(reading) {
    rules.counts_each_line(old self, self, reading.batch, reading.contents.records)
      and rules.accounts_for_batch(old self, self, reading)
      and rules.keeps_later_attempts(old self, self, reading)
  }

  claim rules.remembers_receipts(old self, self, event)
  claim if event is :answered(answer) {
    rules.believes(old self, self, answer)
      and rules.only_news_counts(old self, self, answer)
      and rules.keeps_acceptances(old self, self, answer)
  }

  // What's rebuilt may have been accepted from then on, so it can't go again without a refusal.
  claim if event is :batch_rebuilt(rebuild) {
    every id in rebuild.ids { rules.may_have_been_accepted(self, id) }
  }

  claim if event is :batch_rebuilt(rebuild) { rules.keeps_left_over(old self, self, rebuild) }

  claim if event is :batch_touched(_) | :reports_lost | :loss_dismissed {
    rules.keeps_fates(old self, self)
  }

  claim if event is :held(..) | :released(_) | :limit_set(_) | :delay_set(_) | :size_set(_) {
    rules.keeps_clues(old self, self)
  }

  @turn += 1
  this_turn = Notice { at: now, turn: @turn }
  match event {
    :batch_read(reading) => @add_reading(reading, this_turn)
    :batch_touched(touch) => @batches[touch.batch].add_touch(touch)
    :batch_moved(name, place) => @move(name, place, now)
    :batch_unreadable(name, problem) => {
      @reserve_if_new(name, this_turn)
      @move(name, :unreadable, now)
      @batches[name].problem = problem
    }
    :batch_missed(name) => {
      @move(name, :gone, now)
      @batches[name].note_miss(this_turn)
    }
    :link_unreadable(name) => {
      @reserve_if_new(name, this_turn)
      @batches[name].unread.note_unreadable_link()
    }
    :rename_unreadable(name) => @batches[name].reserve_from_miss(this_turn)
    :link_mended(name) => @batches[name].unread.note_mended_link()
    :batch_rebuilt(rebuild) => @add_rebuild(rebuild, this_turn)
    :answered(answer) => @hear(answer, this_turn)
    :receipt_checked(file, some(flaw)) => @flawed_receipts[file] = flaw
    :receipt_checked(file, none) => _ = @flawed_receipts.swap_remove(file)
    :resolved(id, batch, finding) => {
      @note_answered(batch, now)
      @applications[id].resolve(batch, finding)
      @findings.get_or_insert(batch, Set()).add(finding)
    }
    :settled(id, was_accepted) => {
      @applications[id].settle(was_accepted)
      @note_settled(id, if was_accepted { :accepted } else { :rejected })
    }
    :batch_dismissed(name) => @batches[name].unread.dismiss()
    :receipt_dismissed(file) => {
      flaw = @flawed_receipts.swap_remove(file) else panic("only a flawed receipt is dismissed")
      @dismissed_flaws[file] = flaw
    }
    :reports_lost => @has_lost_reports = true
    :loss_dismissed => @has_lost_reports = false
    :limit_set(limit) => @limit = limit
    :held(id, note) => @applications[id].hold(note, now)
    :released(id) => @applications[id].release(now)
    :delay_set(delay) => @first_delay = delay
    :size_set(size) => @retry_size = size
  }
}

fn Ledger.move(edit self, name: Str, place: Place, now: Moment) {
  edit batch = @batches.get_or_insert(name, Batch { since: now })
  batch.place = place
  batch.since = now
  if place is :gone { batch.note_left(now) }
}

fn Ledger.reserve_if_new(edit self, name: Str, now: Notice) {
  if @batches.has(name) { return }
  @batches[name] = Batch { since: now.at, reservation: Reservation { noticed: now } }
}

// A batch that was read only through the portal's link may have been yet to arrive. An answer shows
// that it has come and gone, so the same file in the outbox would be a second attempt.
fn Ledger.note_answered(edit self, name: Str, now: Moment) {
  edit batch = @batches.get(name) else return
  if batch.place is not :unseen { return }
  if batch.stamp is none { batch.note_left(now) } else { @move(name, :gone, now) }
}

fn Ledger.note_settled(edit self, id: Str, finding: Verdict) {
  for attempt in @applications[id].attempts {
    @findings.get_or_insert(attempt.batch, Set()).add(finding)
  }
}

fn Ledger.add_reading(edit self, reading: Reading, now: Notice) {
  claim every id: Text {
    only_adds_attempts(rules.attempts_at(old self, id), rules.attempts_at(self, id))
  }

  claim rules.counts_each_line(old self, self, reading.batch, reading.contents.records)
  claim rules.keeps_possible_acceptances(old self, self, :batch_read(reading))
  claim rules.keeps_unread(old self, self, :batch_read(reading))
  claim rules.accounts_for_batch(old self, self, reading)
  claim rules.keeps_later_attempts(old self, self, reading)
  claim rules.keeps_lines(old self, self, :batch_read(reading))
  claim rules.keeps_holds(old self, self, :batch_read(reading))
  claim rules.counts_retries(old self, self, :batch_read(reading))
  claim rules.remembers_receipts(old self, self, :batch_read(reading))

  Reading { batch: name, source, contents, .. } = reading
  if source is :waiting_file { @move(name, :waiting, now.at) }
  edit batch = @batches.get_or_insert(name, Batch { since: now.at })
  reservation = attempt_order.reservation_for(reading, batch)
  sighting = attempt_order.sighting_of(reading, batch, now)
  batch.add_reading(reading)
  if batch.place is :unseen and reservation?.left_at is some(time) { @move(name, :gone, time) }

  prove rules.kept_place(old self, reading) == reservation?.noticed
  for index, record in contents.records {
    // Stating these keeps the proof quick.
    invariant rules.counts_each_line(old self, self, name, contents.records[..index])
    invariant rules.keeps_later_attempts(old self, self, reading)
    invariant every id: Text {
      rules.takes_lines(old self, self, id, reading, contents.records[..index])
    }

    invariant every id: Text {
      only_adds_attempts(rules.attempts_at(old self, id), rules.attempts_at(self, id))
    }

    if edit @applications.get(record.id) is some(known) {
      known.find_in_batch(sighting, record.line)
    } else {
      @applications[record.id] = Application.first_read(sighting, record.line)
    }
  }
}

fn Ledger.add_rebuild(edit self, rebuild: Rebuild, now: Notice) {
  claim every id: Text {
    only_adds_attempts(rules.attempts_at(old self, id), rules.attempts_at(self, id))
  }

  claim rules.keeps_possible_acceptances(old self, self, :batch_rebuilt(rebuild))
  claim rules.keeps_unread(old self, self, :batch_rebuilt(rebuild))
  claim rules.keeps_lines(old self, self, :batch_rebuilt(rebuild))
  claim rules.keeps_holds(old self, self, :batch_rebuilt(rebuild))
  claim rules.counts_retries(old self, self, :batch_rebuilt(rebuild))
  claim rules.remembers_receipts(old self, self, :batch_rebuilt(rebuild))
  claim every id in rebuild.ids { rules.may_have_been_accepted(self, id) }
  claim rules.keeps_left_over(old self, self, rebuild)

  Rebuild { batch, stamp, digest, ids } = rebuild
  @batches[batch] = Batch { place: :waiting, since: now.at, stamp, digest, digests: [digest] }
  for index, id in ids {
    invariant every other: Text {
      rules.retries_of(self, other)
        == rules.retries_of(old self, other) + ids[..index].count(one => one == other)
    }

    edit application = @applications.get(id) else panic("only known applications are rebuilt")
    application.send(batch, :rebuilt, now.at, now)
  }
}

fn Ledger.hear(edit self, answer: Answer, now: Notice) {
  claim rules.keeps_attempts(old self, self)
  claim rules.keeps_outcomes(old self, self, :answered(answer))
  claim rules.only_people_add_findings(old self, self, :answered(answer))
  claim rules.keeps_possible_acceptances(old self, self, :answered(answer))
  claim rules.keeps_unread(old self, self, :answered(answer))
  claim rules.keeps_lines(old self, self, :answered(answer))
  claim rules.keeps_holds(old self, self, :answered(answer))
  claim rules.counts_retries(old self, self, :answered(answer))
  claim rules.remembers_receipts(old self, self, :answered(answer))
  claim rules.believes(old self, self, answer)
  claim rules.only_news_counts(old self, self, answer)
  claim rules.keeps_acceptances(old self, self, answer)

  @note_answered(answer.batch, now.at)
  if not (@applications.get(answer.id)?.was_in(answer.batch) else false) {
    // The receipt is about something that wasn't read.
    is_news = @batches.get(answer.batch)?.has_been_read() else true
    edit batch = @batches.get_or_insert(answer.batch, Batch { since: now.at })
    batch.unread.note_unfound(answer.id, now, is_news)
  }

  // A status also depends on where its batch is.
  prove every name: Text { @is_in_outbox(name) == (old self).is_in_outbox(name) }

  heard = Heard { verdict: answer.verdict, reason: answer.reason, at: now.at }
  noticed = attempt_order.notice_by_receipt(@batches[answer.batch], now.at)
  if edit @applications.get(answer.id) is some(known) {
    known.hear(answer.batch, heard, noticed)
  } else {
    @applications[answer.id] = Application.first_heard(answer.batch, heard, noticed)
  }
}
