// Gathers the clues from the folders, and records them.
import error
import io
import ./journal { Journal }
import ./ledger { Event }
import ./outbox { Outbox }
import ./receipts { Receipts }
import ./sender

pub data Settings { ledger: Path, outbox: Path, receipts: Path, retry_after: Duration }

type Watcher { journal: Journal, outbox: Outbox, receipts: Receipts }

// Does one round of work.
pub fn run_once(settings: Settings) {
  _locks = [lock(settings.ledger), lock(settings.outbox)]
  var watcher = Watcher {
    journal: journal.open(settings.ledger),
    outbox: Outbox(settings.outbox),
    receipts: Receipts(settings.receipts),
  }

  sender.discard_staged(settings.outbox)
  watcher.survey_outbox()
  watcher.read_receipts()
  announce(sender.send_due(edit watcher.journal, settings.outbox, settings.retry_after))
}

// The system releases the lock however this process ends, so it's never left stale.
fn lock(folder: Path) -> io.Lock {
  io.lock("{folder}/", 0s) catch io.Error { reason: :busy, .. } {
    fail error.other("another watcher is using {folder.display()}")
  }
}

fn Watcher.survey_outbox(edit self) {
  announce(@journal.change((edit draft) => @outbox.survey(edit draft)))
}

// The outbox is surveyed after the receipts are read and before they're recorded. Otherwise a quick
// receipt could seem to be about a batch that was missed.
fn Watcher.read_receipts(edit self) {
  collected = @receipts.collect(@journal.ledger)
  events = @journal.change((edit draft) => {
    @outbox.survey(edit draft)
    for news in collected { receipts.record(news, edit draft) }
  })

  announce(events)
}

fn announce(events: [Event]) {
  for event in events {
    match event {
      :batch_read(reading) => {
        count = reading.contents.records.size
        Log.line("batch {reading.batch}: read, with {count} application(s)")
      }
      :batch_moved(batch, place) => Log.line("batch {batch}: {place}")
      :batch_unreadable(batch, problem) => Log.line("batch {batch}: can't be read yet: {problem}")
      :batch_missed(batch) => Log.line("batch {batch}: left before it could be read")
      :batch_rebuilt(rebuild) => {
        Log.line("batch {rebuild.batch}: rebuilt, with {rebuild.ids.size} application(s)")
      }
      :answered(_) => {}  // There may be very many, so they're only counted.
      :receipt_checked(file, some(flaw)) => Log.line("receipt {file}: {flaw.problem}")
      :receipt_checked(file, none) => Log.line("receipt {file}: read in full")
    }
  }

  answers = events.count(event => event is :answered(_))
  if answers > 0 { Log.line("receipts: {answers} new answer(s)") }
}
