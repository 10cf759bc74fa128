// Works out from the kernel's reports whether a file that was read is still the one in the outbox.
// Its inode can't show that alone, since Linux soon gives a free one to a new file.
import io
import system
import unix
import ./file_name { classify }

// A rename keeps both of these. A touch changes the time, and so as a rule does a new file.
pub fn stamp_of(stat: io.Stat) -> Text { "{stat.inode}@{stat.modified}" }

// A batch's file at one moment.
pub data Version { inode: Int, stamp: Text, size: Int, digest: Text }

pub fn Version.new(stat: io.Stat, size: Int, digest: Str) -> Version {
  Version { inode: stat.inode, stamp: stamp_of(stat), size, digest }
}

// What this run knows of the files that go by one batch's name.
data Trail {
  // By inode, so that a file's links and its later names share one.
  versions: Map<Int, Version> = Map(),
  used_names: Set<Text> = Set(),
  // The move ids of the names that have gone, and not to another of this batch's names.
  departures: Set<Int> = Set(),
  // On a network share, the kernel may be silent whatever happens.
  is_reported: Bool = false,
}

pub type Trails {
  by_batch: Map<Text, Trail> = Map(),
  // The batches where a new file may have taken an old one's place, or an old one has come back.
  broken: Set<Text> = Set(),
  pub readonly has_lost_reports: Bool = false,
}

// `earlier_files` are those that were there before the watch began.
pub fn Trails.new(earlier_files: [Text]) -> Trails {
  var trails = Trails {}
  for name in earlier_files {
    if classify(name) is :waiting(batch) | :renamed(batch) | :kept_link(batch) {
      trails.by_batch.get_or_insert(batch, Trail {}).used_names.add(name)
    }
  }

  trails
}

pub fn Trails.follow(edit self, batch: Str, take version: Version) {
  inode = version.inode
  @by_batch.get_or_insert(batch, Trail {}).versions[inode] = version
}

pub fn Trails.forget(edit self, batch: Str) {
  if edit @by_batch.get(batch) is some(trail) { trail.versions = Map() }
}

pub fn Trails.last_version(self, batch: Str, inode: Int) -> read Version? {
  (try @by_batch.get(batch)).versions.get(inode)
}

// Whether a file with a followed inode is that same file, as far as the reports have been noted.
pub fn Trails.is_unbroken(self, batch: Str) -> Bool {
  not @has_lost_reports and not @broken.has(batch) and @by_batch.get(batch)?.is_reported == true
}

// A file's own first arrival breaks nothing, since it may be read before that's reported. Nor does
// its departure, since it may have been read just before.
pub fn Trails.note(edit self, change: unix.Change) {
  if change.kind is :events_lost | :watch_ended { @has_lost_reports = true }
  name = system.decode_file_name(change.name)
  :waiting(batch) | :renamed(batch) | :kept_link(batch) = classify(name) else return
  edit trail = @by_batch.get_or_insert(batch, Trail {})
  if change.kind is :removed | :moved_away { trail.departures.add(change.move_id) }
  if change.kind is :created | :moved_here {
    is_rename = change.kind is :moved_here and trail.departures.swap_remove(change.move_id)
    may_reuse_inode = not is_rename and not trail.departures.is_empty()
    if may_reuse_inode or trail.used_names.has(name) { @broken.add(batch) }
  }

  trail.used_names.add(name)
  trail.is_reported = true
}

// Forgets the files whose trails are broken, so that what's there now can be followed instead. Call
// it only between surveys, since one that's under way may have listed the files before the break.
pub fn Trails.start_afresh(edit self) {
  for batch in if @has_lost_reports { @by_batch.keys() } else { @broken.keys() } { @forget(batch) }
  @broken = Set()
  @has_lost_reports = false
}
