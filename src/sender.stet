// Puts rebuilt batches in the outbox.
//
// A batch is written under a hidden name, recorded in the journal, and only then renamed. If a
// crash comes between the last two steps, the rename is never tried again: a power cut can undo a
// rename that the older system has already acted on. The batch counts as vanished, and a person
// decides.
import error
import io
import ./batch_file
import ./event { Event, Rebuild }
import ./journal { Draft, Journal }
import ./retry
import ./trails { Trails, Version }

fn staged_in(folder: Path) -> Path { "{folder}/.rebuilding" }
fn waiting_in(folder: Path, batch: Str) -> Path { "{folder}/{batch}.batch" }

// Removes what an interrupted run left behind.
pub fn discard_staged(folder: Path) {
  claim never uses files except [io.remove]
  claim before io.remove(removed, _) { removed == staged_in(folder) }

  io.remove(staged_in(folder))
}

// Sends one batch of all that's due, if anything is. What's left over waits for a later call.
pub fn send_due(edit saved: Journal, edit trails: Trails, folder: Path) -> List<Event> {
  // At most one batch is sent, and only once the journal has said that it's durably recorded.
  claim io.rename_new.calls.size <= 1
  claim before io.rename_new(_, _, _) {
    any Journal.change(_, _) returned recorded { recorded is [:batch_rebuilt(_)] }
  }

  // It goes into the outbox under the name that was recorded.
  claim before io.rename_new(_, to, _) {
    any Journal.change(_, _) returned recorded {
      recorded is [:batch_rebuilt(rebuild)] and to == waiting_in(folder, rebuild.batch)
    }
  }

  // And one that's recorded is sent, unless that fails.
  claim if succeeds and result is [:batch_rebuilt(_)] { io.rename_new returned _ }
  claim if succeeds { stage_due returned _ }

  // It moves only the file that it has just made, and neither of these calls can replace another.
  claim never uses files except [files.read, io.save_new, io.rename_new, Journal.change]
  claim before io.save_new(made, _, _) { made == staged_in(folder) }
  claim before io.rename_new(from, _, _) {
    any io.save_new(made, _, _) returned _ { made == from and from == staged_in(folder) }
  }

  events = saved.change((edit draft) => stage_due(edit draft, edit trails, folder))
  if events is [:batch_rebuilt(rebuild)] {
    io.rename_new(staged_in(folder), waiting_in(folder, rebuild.batch))
  }

  events
}

fn stage_due(edit draft: Draft, edit trails: Trails, folder: Path) {
  // The choice is made from the latest ledger.
  claim before retry.due(known, now) { identical(known, old draft.ledger) and now == old draft.now }
  claim before retry.unused_name(known) { identical(known, old draft.ledger) }

  // What's written is just what's due, and the journal is told of each application in it.
  claim before batch_file.render(rendered) { retry.due returned rendered }
  claim before io.save_new(_, written, _) { batch_file.render returned written }
  claim before Draft.add(_, event) {
    any retry.due returned chosen {
      event is :batch_rebuilt(rebuild) and rebuild.ids == chosen.map(record => copy record.id)
    }
  }

  claim before Draft.add(_, event) {
    any retry.unused_name returned name {
      event is :batch_rebuilt(rebuild) and rebuild.batch == name
    }
  }

  // If anything is due, it's written and recorded, by one event.
  claim Draft.add.calls.size <= 1
  claim if succeeds {
    any retry.due returned chosen {
      chosen.is_empty() or (io.save_new returned _ and Draft.add called)
    }
  }

  records = retry.due(draft.ledger, draft.now)
  if records.is_empty() { return }

  file = batch_file.render(records)
  io.save_new(staged_in(folder), file)
  stat = io.stat(staged_in(folder)) else fail error.other("a rebuilt batch was taken too soon")
  version = Version(stat, file.size, batch_file.digest(file))
  rebuild = Rebuild {
    batch: retry.unused_name(draft.ledger),
    stamp: version.stamp,
    digest: version.digest,
    ids: records.map(record => copy record.id),
  }

  trails.follow(rebuild.batch, version)  // It may be touched before any survey finds it.
  draft.add(:batch_rebuilt(rebuild))
}
