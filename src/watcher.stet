// Gathers the clues from the folders, and records them.
import error
import io
import ./journal { Journal }
import ./ledger { Event }
import ./outbox { Outbox }

pub data Settings { ledger: Path, outbox: Path }

type Watcher { journal: Journal, outbox: Outbox }

// Does one round of work.
pub fn run_once(settings: Settings) {
  _locks = [lock(settings.ledger), lock(settings.outbox)]
  var watcher = Watcher { journal: journal.open(settings.ledger), outbox: Outbox(settings.outbox) }
  watcher.survey_outbox()
}

// The system releases the lock however this process ends, so it's never left stale.
fn lock(folder: Path) -> io.Lock {
  io.lock("{folder}/", 0s) catch io.Error { reason: :busy, .. } {
    fail error.other("another watcher is using {folder.display()}")
  }
}

fn Watcher.survey_outbox(edit self) {
  announce(@journal.change((edit draft) => @outbox.survey(edit draft)))
}

fn announce(events: [Event]) {
  for event in events {
    match event {
      :batch_read(reading) => {
        count = reading.contents.records.size
        Log.line("batch {reading.batch}: read, with {count} application(s)")
      }
      :batch_moved(batch, place) => Log.line("batch {batch}: {place}")
      :batch_unreadable(batch, problem) => Log.line("batch {batch}: can't be read yet: {problem}")
      :batch_missed(batch) => Log.line("batch {batch}: left before it could be read")
      :answered(_) => {}
    }
  }
}
