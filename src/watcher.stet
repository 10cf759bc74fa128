// The event loop. It follows the outbox as it changes, since a batch may be there only briefly.
// Receipts stay put, so it reads those and sends retries in a round now and then.
import error
import io
import tasks
import unix
import ./batch_file
import ./event { Event, RetrySize }
import ./journal { Journal }
import ./outbox { Outbox }
import ./receipts { Receipts }
import ./sender
import ./tracker { Tracker }
import ./trails

pub data Settings {
  ledger: Path,
  outbox: Path,
  receipts: Path,
  retry_after: Duration,
  retry_size: RetrySize?,
  // The time between rounds, or none to stop after the first.
  poll: Duration?,
}

type Watcher { journal: Journal, outbox: Outbox, receipts: Receipts }

// Works until the task is canceled. A cancel only takes effect between changes to the journal.
pub fn run(settings: Settings) {
  // The watcher never speaks for a person.
  claim before journal.Draft.add(_, event) {
    event is not :resolved(..)
      | :settled(..)
      | :batch_dismissed(_)
      | :receipt_dismissed(_)
      | :loss_dismissed
      | :limit_set(_)
      | :held(..)
      | :released(_)
  }

  // Nor does it call a changed file the same attempt, unless it has stayed and kept its lines.
  claim before journal.Draft.add(_, event) {
    if event is :batch_touched(touch) {
      last trails.Trails.is_unbroken(_, touch.batch) returned true
        and last batch_file.differs_only_at_end returned true
    }
  }

  claim never uses sender.send_due except [Watcher.send_due]

  journal.check_owner(settings.ledger)
  _locks = [lock(settings.ledger), lock(settings.outbox)]

  // The watch begins early, so that no batch can come and go unnoticed during a long replay.
  earlier_files = io.list_names(settings.outbox)
  tracker = Tracker.start(settings.outbox, earlier_files)
  saved = journal.open(settings.ledger)
  var watcher = Watcher {
    outbox: Outbox(settings.outbox, saved.ledger, earlier_files, tracker),
    journal: saved,
    receipts: Receipts(settings.receipts),
  }

  sender.discard_staged(settings.outbox)
  watcher.survey_outbox([])
  watcher.save_settings(settings)
  while not tasks.is_canceled() {
    tasks.uncanceled(forever, () => watcher.do_round(settings))
    watcher.follow_outbox(settings.poll else break)
  }

  // The kernel's reports end with this process, and one may be the only sign of a batch.
  tasks.uncanceled(forever, () => watcher.handle_backlog())
}

// The system releases the lock however this process ends, so it's never left stale.
fn lock(folder: Path) -> io.Lock {
  io.lock("{folder}/", 0s) catch io.Error { reason: :busy, .. } {
    fail error.other("another watcher is using {folder.display()}")
  }
}

// Rounds take the delay and the size from the ledger, so that `retries` goes by the same ones.
fn Watcher.save_settings(edit self, settings: Settings) {
  // It records no size but the one that it was given.
  claim before journal.Draft.add(_, event) {
    if event is :size_set(size) { size == settings.retry_size }
  }

  has_new_delay = @journal.ledger.first_delay != settings.retry_after
  has_new_size = @journal.ledger.retry_size != settings.retry_size
  if not has_new_delay and not has_new_size { return }

  _ = tasks.uncanceled(forever, () => @journal.change((edit draft) => {
    if has_new_delay { draft.add(:delay_set(settings.retry_after)) }
    if has_new_size { draft.add(:size_set(settings.retry_size)) }
  }))
}

fn Watcher.do_round(edit self, settings: Settings) {
  @read_receipts()
  @handle_backlog()  // A batch that was missed meanwhile has to hold up the retries.
  @send_due(settings)
}

fn Watcher.send_due(edit self, settings: Settings) {
  // The ledger decides what's due, so it has to know of every loss that the watcher does.
  proved require not @outbox.tracker.has_unrecorded_loss

  sent = sender.send_due(edit @journal, edit @outbox.tracker.trails, settings.outbox)
  announce(sent)
}

fn Watcher.follow_outbox(edit self, time: Duration) {
  deadline = Clock.monotonic() + time
  var time_left = time
  while time_left > 0s and @outbox.tracker.next(time_left) is some(changes) {
    @handle(changes)
    time_left = deadline - Clock.monotonic()
  }
}

fn Watcher.handle_backlog(edit self) {
  changes = @outbox.tracker.drain()
  @handle(changes)
}

fn Watcher.handle(edit self, changes: [unix.Change]) {
  claim if succeeds { not @outbox.tracker.has_unrecorded_loss }

  if @outbox.tracker.has_unrecorded_loss { @save_loss() }
  if changes.any(change => change.kind is :watch_ended) {
    fail error.other("the outbox was moved or removed")
  }

  if changes.any(change => change.kind is :events_lost) {
    Log.line("the outbox changed too fast to follow, so a batch may have gone unnoticed")
  }

  if changes.any(outbox.may_matter) { @survey_outbox(changes) }
}

// This doesn't wait for the survey, which may be long or may fail.
fn Watcher.save_loss(edit self) {
  _ = tasks.uncanceled(forever, () => {
    @journal.change((edit draft) => @outbox.tracker.record_loss(edit draft))
  }) catch e {
    Log.line("the outbox changed too fast to follow, and the pause for that couldn't be saved")
    fail e
  }
}

fn Watcher.survey_outbox(edit self, changes: [unix.Change]) {
  events = tasks.uncanceled(forever, () => @journal.change((edit draft) => {
    for change in changes { @outbox.note_change(change, edit draft) }
    @outbox.survey(edit draft)
  }))

  announce(events)
}

// The outbox is surveyed after the receipts are read and before they're recorded. Otherwise a quick
// receipt could seem to be about a batch that was missed.
fn Watcher.read_receipts(edit self) {
  collected = @receipts.collect(@journal.ledger)
  events = @journal.change((edit draft) => {
    @outbox.survey(edit draft)
    for news in collected { receipts.record(news, edit draft) }
  })

  announce(events)
}

fn announce(events: [Event]) {
  for event in events {
    match event {
      :batch_read(reading) => {
        count = reading.contents.records.size
        Log.line("batch {reading.batch}: read, with {count} application(s)")
      }
      :batch_touched(touch) => Log.line("batch {touch.batch}: touched, with the same applications")
      :batch_moved(batch, place) => Log.line("batch {batch}: {place}")
      :batch_unreadable(batch, problem) => Log.line("batch {batch}: can't be read yet: {problem}")
      :batch_missed(batch) => Log.line("batch {batch}: left before it could be read")
      :link_unreadable(batch) => Log.line("batch {batch}: its kept link can't be read yet")
      :rename_unreadable(batch) =>
        Log.line("batch {batch}: the file that it left can't be read yet")
      :link_mended(batch) => Log.line("batch {batch}: its kept link has been mended")
      :batch_rebuilt(rebuild) => {
        Log.line("batch {rebuild.batch}: rebuilt, with {rebuild.ids.size} application(s)")
      }
      :answered(_) => {}  // There may be very many, so they're only counted.
      :receipt_checked(file, some(flaw)) => Log.line("receipt {file}: {flaw.problem}")
      :receipt_checked(file, none) => Log.line("receipt {file}: read in full")
      :reports_lost => {}  // Each overflow is logged as it's handled, even during a pause.
      :delay_set(_) | :size_set(_) => {}
      // Only a person's commands add these.
      :resolved(..)
        | :settled(..)
        | :batch_dismissed(_)
        | :receipt_dismissed(_)
        | :loss_dismissed
        | :limit_set(_)
        | :held(..)
        | :released(_) => {}
    }
  }

  answers = events.count(event => event is :answered(_))
  if answers > 0 { Log.line("receipts: {answers} new answer(s)") }
}
