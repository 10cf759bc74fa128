// Receives the kernel's reports on the outbox. The event loop gets each one, even if a survey had
// to read ahead to find out whether a file has stayed.
import file_watch { TreeWatch }
import io
import tasks
import unix
import ./journal { Draft }
import ./trails { Trails }

// A change to a file can be seen a moment before the kernel reports it.
const report_lag = 5ms

// Reports come oldest first, and this many reads hold far more than the kernel queues. What's left
// after them is a flood of new ones, which mustn't keep the watcher from its work.
const max_reads = 250

pub type Tracker {
  watch: TreeWatch,
  unhandled: List<unix.Change> = [],
  pub trails: Trails,
  pub readonly has_unrecorded_loss: Bool = false,
}
  claim every method except [record_loss] {
    if old @has_unrecorded_loss { @has_unrecorded_loss }
  }

pub fn Tracker.start(folder: Path, earlier_files: [Text]) -> Tracker {
  Tracker { watch: file_watch.watch_tree(folder, []), trails: Trails(earlier_files) }
}

// Returns none if there's no report within `time`, or if the task is canceled.
pub fn Tracker.next(edit self, time: Duration) -> List<unix.Change>? {
  if @unhandled.is_empty() { @receive(try tasks.limit_waits(time, () => @watch.next())) }
  @take_unhandled()
}

// Returns the reports of all that has happened so far.
pub fn Tracker.drain(edit self) -> List<unix.Change> {
  @catch_up()
  @take_unhandled()
}

fn Tracker.take_unhandled(edit self) -> List<unix.Change> {
  @trails.start_afresh()
  replace(edit @unhandled, [])
}

// Brings the trails up to date with all that has happened so far.
pub fn Tracker.catch_up(edit self) {
  _ = @read_ahead(report_lag)
  for _ in 0..max_reads {
    if not @read_ahead(0s) { return }
  }
}

// Returns whether there were any reports. `limit_waits` wouldn't do here, since on a busy machine
// its time can pass before it has tried to read.
fn Tracker.read_ahead(edit self, patience: Duration) -> Bool {
  // The watch may have ended, or may go on overflowing for as long as it's read.
  if @trails.has_lost_reports { return false }
  changes = tasks.uncanceled(forever, () => {
    tasks.cancel_when(() => @watch.next(), () => { _ = tasks.sleep(patience) })
  })

  @receive(changes else return false)
  true
}

fn Tracker.receive(edit self, take changes: List<unix.Change>) {
  for change in changes { @trails.note(change) }
  if changes.any(change => change.kind is :events_lost) { @has_unrecorded_loss = true }
  @unhandled.append(changes)
}

// Tells the ledger if reports have been lost since the last call, which pauses the retries.
pub fn Tracker.record_loss(edit self, edit draft: Draft) {
  claim not @has_unrecorded_loss
  claim if old @has_unrecorded_loss { draft.ledger.has_lost_reports }

  if @has_unrecorded_loss and not draft.ledger.has_lost_reports { draft.add(:reports_lost) }
  @has_unrecorded_loss = false
}
