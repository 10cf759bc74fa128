// Compares the outbox with the ledger, and records what has arrived and what has left.
import file_details
import io
import system
import unix
import ./batch { Batch }
import ./batch_file { Contents, Damage }
import ./event { Event, Reading, Source, Touch }
import ./file_name { classify }
import ./journal { Draft }
import ./ledger { Ledger }
import ./tracker { Tracker }
import ./trails { Version, stamp_of }

pub type Outbox {
  folder: Path,
  // The renamed files and kept links that this run is done with, for as long as they stay the same.
  finished_files: Map<Text, io.Stat> = Map(),
  // The batches whose departure has been accounted for. Another would be of a second file.
  departed: Set<Text>,
  // The batches that may have been written to since the last survey. A write can leave a file's
  // time as it was, if it comes within one tick of the clock or the time is put back.
  written: Set<Text> = Set(),
  pub tracker: Tracker,
  // Whether the tracker has caught up since the latest survey listed the files.
  has_caught_up: Bool = false,
}

// `earlier_files` are those that were there before the watch began. The kernel won't report a batch
// that had left by then.
pub fn Outbox.new(
  folder: Path,
  known: Ledger,
  earlier_files: [Text],
  take tracker: Tracker,
) -> Outbox {
  Presence { waiting, renamed } = presence_in(earlier_files)
  var departed = renamed.difference(waiting)
  for name, batch in known.batches {
    has_left = batch.place is :gone or (batch.place.is_in_outbox and not waiting.has(name))
    if has_left { departed.add(name) }
  }

  Outbox { folder, departed, tracker }
}

// The batches that some files show to be waiting, and those that they show to have been taken.
data Presence { waiting: Set<Text> = Set(), renamed: Set<Text> = Set() }

fn presence_in(files: [Text]) -> Presence {
  var presence = Presence {}
  for name in files {
    match classify(name) {
      :waiting(batch) => presence.waiting.add(batch)
      :renamed(batch) => presence.renamed.add(batch)
      :kept_link(_) | :other => {}
    }
  }

  presence
}

data Whole { bytes: List<u8>, contents: Contents, version: Version }

type Look = whole(Whole) | damaged(problem: Text) | failed(problem: Text) | vanished

fn Outbox.look_at(self, entry: io.Entry) -> Look {
  if entry.stat.kind is not :file { return :damaged("it isn't a regular file") }

  {
    file = file_details.open_regular_file("{@folder}/{entry.name}")
    bytes = file.read_all()
    contents = batch_file.parse(bytes)
    version = Version(file.stat(), bytes.size, contents.digest)
    Look.whole(Whole { bytes, contents, version })
  } catch e {
    match e {
      Damage(damage) => :damaged("{damage}")
      io.Error(failure) => if failure.reason is :missing {
        :vanished
      } else {
        :failed("{failure.reason}")
      }
    }
  }
}

pub fn may_matter(change: unix.Change) -> Bool {
  change.kind is :events_lost or classify(system.decode_file_name(change.name)) is not :other
}

// Records a departure that the kernel reported. That may be the only sign of a batch that was taken
// before a survey could find it. A write is left for the survey to look into.
pub fn Outbox.note_change(edit self, change: unix.Change, edit draft: Draft) {
  name = classify(system.decode_file_name(change.name))
  if change.kind is :written and name is :waiting(batch) | :renamed(batch) | :kept_link(batch) {
    @written.add(batch)
  }

  if change.kind is not :removed | :moved_away { return }
  :waiting(batch) = name else return

  // A survey may have noticed the departure before its report arrived.
  was_noticed = draft.ledger.batches.get(batch)?.place == :gone and not @departed.has(batch)
  if not was_noticed { draft.add(departure(draft.ledger, batch)) }
  @departed.add(batch)
}

// Departures come first, so that a renamed file can account for its own.
pub fn Outbox.survey(edit self, edit draft: Draft) {
  claim if succeeds { not @tracker.has_unrecorded_loss }

  // Files are read in the order that they were written, so that the portal's latest line comes
  // last. A kept link comes before its batch, which then needn't be read again.
  entries =
    io.list(@folder).sorted_by(entry => (entry.stat.modified, entry.name.ends_with(".batch")))

  @has_caught_up = false
  Presence { waiting, renamed } = presence_in(entries.map(entry => copy entry.name))
  departed = draft.ledger.batches.filter_map((name, batch) => {
    if batch.place.is_in_outbox and not waiting.has(name) { some(copy name) } else { none }
  })

  for batch in departed { draft.add(departure(draft.ledger, batch)) }
  for entry in entries {
    match classify(entry.name) {
      :waiting(batch) => @note_waiting(batch, entry, edit draft)
      :renamed(batch) => @note_renamed(batch, entry, edit draft)
      :kept_link(batch) => @note_kept_link(batch, entry, edit draft)
      :other => {}
    }
  }

  @written = Set()

  // A batch that was never seen waiting has left all the same, and may yet come back.
  for batch in renamed {
    if draft.ledger.batches.get(batch)?.place == :unseen { draft.add(:batch_moved(batch, :gone)) }
  }

  @tracker.record_loss(edit draft)  // Reading ahead may have come upon one.
}

fn departure(known: Ledger, name: Str) -> Event {
  // A person's copy has no stamp, since it wasn't of the file that has just left.
  was_read = known.batches.get(name) is some(batch)
    and batch.place is :waiting | :unseen
    and batch.stamp is not none
  if was_read { :batch_moved(name, :gone) } else { :batch_missed(name) }
}

fn Outbox.note_renamed(edit self, batch: Str, entry: io.Entry, edit draft: Draft) {
  look = @look_unless_finished(batch, entry, draft.ledger) else return
  @finish_if_read(entry, look)
  if look is :whole(file) {
    @note_whole(batch, entry.stat, file, edit draft)
  } else {
    if not draft.ledger.batches.has(batch) { draft.add(:batch_missed(batch)) }
    keep_place_if_missed(batch, look, edit draft)
  }
}

fn Outbox.note_kept_link(edit self, batch: Str, entry: io.Entry, edit draft: Draft) {
  look = @look_unless_finished(batch, entry, draft.ledger) else return
  known: read Batch? = draft.ledger.batches.get(batch)
  match look {
    // The waiting file is read first, or it would count as a second attempt. So every survey comes
    // back to the link until then, even if an earlier one was done with it.
    :whole(_) if known?.is_waiting_to_be_mended() == true => {
      _ = @finished_files.swap_remove(entry.name)
    }
    :whole(file) => {
      @finish_if_read(entry, look)
      if known?.is_link_mended_by(file.version.digest) == true { draft.add(:link_mended(batch)) }
      @note_whole(batch, entry.stat, file, edit draft)
    }
    :damaged(_) | :failed(_) | :vanished => {
      @finish_if_read(entry, look)
      if known is none { draft.add(:link_unreadable(batch)) }
      keep_place_if_missed(batch, look, edit draft)
    }
  }
}

// Returns none if an earlier survey was done with this file, and nothing suggests a change since.
fn Outbox.look_unless_finished(edit self, batch: Str, entry: io.Entry, known: Ledger) -> Look? {
  @follow_if_recorded(batch, entry.stat, known)
  if @finished_files.get(entry.name) == entry.stat and not @written.has(batch) { return none }
  @look_at(entry)
}

// A file that couldn't be opened is tried again, since mending that may not change how it's listed.
fn Outbox.finish_if_read(edit self, entry: io.Entry, look: Look) {
  if look is :whole(_) | :damaged(_) { @finished_files[entry.name] = entry.stat }
}

// Records a whole renamed file or kept link, unless it's one that has been read.
fn Outbox.note_whole(edit self, batch: Str, listed: io.Stat, file: Whole, edit draft: Draft) {
  was_followed =
    @is_last_version(batch, file.version) or @note_touch(batch, listed, file, edit draft)
  if was_followed { return }

  if draft.ledger.batches.get(batch)?.digests.has(file.version.digest) != true {
    draft.add(reading_of(batch, :renamed_file, file, draft.ledger.missed_at(batch)))
  }

  // What can't be read may be a second file, and this one mustn't come to pass for it.
  if draft.ledger.batches[batch].place is not :unreadable {
    @tracker.trails.follow(batch, file.version)
  }
}

// A batch that left unread has a place kept for it, if it left a file that may yet be mended.
fn keep_place_if_missed(batch: Str, look: Look, edit draft: Draft) {
  if look is not :vanished and draft.ledger.batches[batch].was_only_missed() {
    draft.add(:rename_unreadable(batch))
  }
}

fn Outbox.note_waiting(edit self, batch: Str, entry: io.Entry, edit draft: Draft) {
  _ = @departed.swap_remove(batch)  // The next departure will be this file's.
  @follow_if_recorded(batch, entry.stat, draft.ledger)
  known: read Batch? = draft.ledger.batches.get(batch)
  place = known?.place

  // Even the same file is handed over anew if it comes back after it has left.
  if place == :gone { @tracker.trails.forget(batch) }

  is_as_recorded = known?.stamp == stamp_of(entry.stat) and place is some(:waiting | :unseen)
  has_same_size = @tracker.trails.last_version(batch, entry.stat.inode)?.size == entry.stat.size
  if is_as_recorded and has_same_size and not @written.has(batch) {
    if place == :unseen { draft.add(:batch_moved(batch, :waiting)) }
    return
  }

  match @look_at(entry) {
    :whole(file) => {
      is_unchanged = is_as_recorded and @is_last_version(batch, file.version)
      is_same_attempt = (is_unchanged or @note_touch(batch, entry.stat, file, edit draft))
        and draft.ledger.batches[batch].stamp == file.version.stamp
      if not is_same_attempt {
        draft.add(reading_of(batch, :waiting_file, file))
        @tracker.trails.follow(batch, file.version)
      } else if place != :waiting {
        draft.add(:batch_moved(batch, :waiting))
      }
    }
    :damaged(problem) | :failed(problem) => {
      if place == :unreadable and known?.problem == problem { return }
      draft.add(:batch_unreadable(batch, problem))
    }
    :vanished => {
      // The file that was read may have been touched just before it was taken.
      may_be_touch = @tracker.trails.last_version(batch, entry.stat.inode) is some(last)
        and known?.stamp == last.stamp
        and (entry.stat.size - last.size).abs() <= "\r\n".size
      if may_be_touch and @has_stayed(batch) { return }
      draft.add(:batch_unreadable(batch, "it left before it could be opened"))
    }
  }
}

fn reading_of(batch: Str, source: Source, file: Whole, missed_at: Moment? = none) -> Event {
  :batch_read(Reading(batch, source, file.version.stamp, file.contents, missed_at))
}

// Takes up the trail of a file that looks as the ledger has it, after a restart or a break. It may
// have been written to meanwhile, with no report.
fn Outbox.follow_if_recorded(edit self, name: Str, stat: io.Stat, known: Ledger) {
  batch = known.batches.get(name) else return
  if batch.place is :waiting | :unseen
      and @tracker.trails.last_version(name, stat.inode) is none
      and batch.stamp == stamp_of(stat)
      and batch.digest is some(digest) {
    @tracker.trails.follow(name, Version(stat, stat.size, digest))
    @written.add(name)
  }
}

fn Outbox.is_last_version(self, batch: Str, version: Version) -> Bool {
  @tracker.trails.last_version(batch, version.inode) == version
}

// Returns whether this is a file that was read before, and that has stayed and kept its lines. If
// so, it records what has changed, so that a later run will know the file too.
fn Outbox.note_touch(
  edit self,
  batch: Str,
  listed: io.Stat,
  file: Whole,
  edit draft: Draft,
) -> Bool {
  last: Version = @tracker.trails.last_version(batch, file.version.inode) else return false
  if not batch_file.differs_only_at_end(file.bytes, last.size, last.digest) { return false }
  if file.version.stamp != stamp_of(listed) { @has_caught_up = false }
  if not @has_stayed(batch) { return false }

  if file.version != last {
    Version { stamp, digest, .. } = file.version
    draft.add(:batch_touched(Touch { batch, old_stamp: last.stamp, stamp, digest }))
    @tracker.trails.follow(batch, file.version)
  }

  true
}

// A survey can see a new file before the old one's departure is reported. Catching up takes a
// moment, so it's done just once for all the files that are still as they were listed.
fn Outbox.has_stayed(edit self, batch: Str) -> Bool {
  if not @has_caught_up { @tracker.catch_up() }
  @has_caught_up = true
  @tracker.trails.is_unbroken(batch)
}
