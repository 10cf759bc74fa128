// Compares the outbox with the ledger, and records what has arrived and what has left.
import file_details
import io
import system
import unix
import ./batch_file { Contents }
import ./file_name { classify, is_kept_link }
import ./journal { Draft }
import ./ledger { Batch, Event, Ledger, Reading }

pub type Outbox {
  folder: Path,
  // The renamed files that this run has read, so that it needn't read them again.
  renamed_files: Map<Text, io.Stat> = Map(),
  // The batches whose departure has been accounted for. Another would be of a second file.
  departed: Set<Text>,
}

// `earlier_files` are those that were there before the watch began. The kernel won't report a batch
// that had left by then.
pub fn Outbox.new(folder: Path, known: Ledger, earlier_files: [Text]) -> Outbox {
  Presence { waiting, renamed } = presence_in(earlier_files)
  var departed = renamed.difference(waiting)
  for name, batch in known.batches {
    has_left = batch.place is :gone or (batch.place.is_in_outbox and not waiting.has(name))
    if has_left { departed.add(name) }
  }

  Outbox { folder, departed }
}

// The batches that some files show to be waiting, and those that they show to have been taken.
data Presence { waiting: Set<Text> = Set(), renamed: Set<Text> = Set() }

fn presence_in(files: [Text]) -> Presence {
  var presence = Presence {}
  for name in files {
    match classify(name) {
      :waiting(batch) => presence.waiting.add(batch)
      :renamed(batch) => if not is_kept_link(name) { presence.renamed.add(batch) }
      :other => {}
    }
  }

  presence
}

// A rename keeps both of these. The inode alone isn't enough, since Linux soon reuses a free one.
pub fn stamp_of(stat: io.Stat) -> Text { "{stat.inode}@{stat.modified}" }

type Look = whole(Contents, stamp: Text) | damaged(problem: Text) | failed(problem: Text) | vanished

fn Outbox.look_at(self, entry: io.Entry) -> Look {
  if entry.stat.kind is not :file { return :damaged("it isn't a regular file") }

  {
    file = file_details.open_regular_file("{@folder}/{entry.name}")
    contents = batch_file.parse(file.read_all())
    Look.whole(contents, stamp_of(file.stat()))
  } catch e {
    match e {
      batch_file.Damage(damage) => :damaged("{damage}")
      io.Error(failure) => if failure.reason is :missing {
        :vanished
      } else {
        :failed("{failure.reason}")
      }
    }
  }
}

pub fn may_matter(change: unix.Change) -> Bool {
  change.kind is :events_lost or classify(system.decode_file_name(change.name)) is not :other
}

// Records a departure that the kernel reported. That may be the only sign of a batch that was taken
// before a survey could find it.
pub fn Outbox.note_change(edit self, change: unix.Change, edit draft: Draft) {
  if change.kind is not :removed | :moved_away { return }
  :waiting(batch) = classify(system.decode_file_name(change.name)) else return

  // A survey may have noticed the departure before its report arrived.
  was_noticed = draft.ledger.batches.get(batch)?.place == :gone and not @departed.has(batch)
  if not was_noticed { draft.add(departure(draft.ledger, batch)) }
  @departed.add(batch)
}

// Departures come first, so that a renamed file can fill the gap that its departure left.
pub fn Outbox.survey(edit self, edit draft: Draft) {
  // Files are read in the order that they were written, so that the portal's latest line comes
  // last. A kept link comes before its batch, which then needn't be read again.
  entries =
    io.list(@folder).sorted_by(entry => (entry.stat.modified, entry.name.ends_with(".batch")))

  Presence { waiting, renamed } = presence_in(entries.map(entry => copy entry.name))
  departed = draft.ledger.batches.filter_map((name, batch) => {
    if batch.place.is_in_outbox and not waiting.has(name) { some(copy name) } else { none }
  })

  for batch in departed { draft.add(departure(draft.ledger, batch)) }
  for entry in entries {
    match classify(entry.name) {
      :waiting(batch) => @note_waiting(batch, entry, edit draft)
      :renamed(batch) => @note_renamed(batch, entry, edit draft)
      :other => {}
    }
  }

  // A batch that was never seen waiting has left all the same, and may yet come back.
  for batch in renamed {
    if draft.ledger.batches.get(batch)?.place == :unseen { draft.add(:batch_moved(batch, :gone)) }
  }
}

fn departure(known: Ledger, name: Str) -> Event {
  // A person's copy has no stamp, since it wasn't of the file that has just left.
  was_read = known.batches.get(name) is some(batch)
    and batch.place is :waiting | :unseen
    and batch.stamp is not none
  if was_read { :batch_moved(name, :gone) } else { :batch_missed(name) }
}

fn Outbox.note_renamed(edit self, batch: Str, entry: io.Entry, edit draft: Draft) {
  if @renamed_files.get(entry.name) == entry.stat { return }

  look = @look_at(entry)
  if look is :whole(..) | :damaged(..) { @renamed_files[entry.name] = entry.stat }
  if look is :whole(contents, stamp) {
    if draft.ledger.batches.get(batch)?.digests.has(contents.digest) else false { return }
    draft.add(:batch_read(Reading { batch, source: :renamed_file, stamp, contents }))
  } else if not draft.ledger.batches.has(batch) {
    draft.add(if is_kept_link(entry.name) { :link_unreadable(batch) } else { :batch_missed(batch) })
  }
}

fn Outbox.note_waiting(edit self, batch: Str, entry: io.Entry, edit draft: Draft) {
  _ = @departed.swap_remove(batch)  // The next departure will be this file's.
  known: read Batch? = draft.ledger.batches.get(batch)

  // Even the same file is handed over anew if it comes back after it has left.
  if known?.stamp == stamp_of(entry.stat) and known?.place is some(:waiting | :unseen) {
    if known?.place == :unseen { draft.add(:batch_moved(batch, :waiting)) }
    return
  }

  match @look_at(entry) {
    :whole(contents, stamp) => {
      draft.add(:batch_read(Reading { batch, source: :waiting_file, stamp, contents }))
    }
    :damaged(problem) | :failed(problem) => {
      if known?.place == :unreadable and known?.problem == problem { return }
      draft.add(:batch_unreadable(batch, problem))
    }
    :vanished => draft.add(:batch_unreadable(batch, "it left before it could be opened"))
  }
}
