// Keeps the ledger on disk, as a file of its events. Each change is one line with a checksum, so a
// crash keeps all of a change or none. The watcher and a person's commands take turns to add lines.
//
// A damaged last line looks just like one that a crash cut short. So a second file, the mark, says
// how much of the journal is known to have reached the disk, and nothing before that is dropped.
import crc
import file_details
import io
import json { Json }
import unix { Process }
import ./event { Event }
import ./ledger { Ledger }

const header = "did-they-take-it journal 1\n"
const checksum_size = 8
const root = 0

// `position` is where its line begins, which shows if an earlier line has been removed or repeated.
data Change { at: Moment, position: Size, events: List<Event> }

Change is Json { is_saved = true }

pub type Unusable =
  | missing
  | exists
  | not_a_journal
  | damaged(at: Size)
  | shrank
  | not_owner(owner: Int)

pub Unusable is Shown {
  fn text(self) -> LogLine {
    match self {
      :missing => "there's no ledger in that folder; `init` makes one"
      :exists => "there's already a ledger in that folder"
      :not_a_journal => "the ledger's journal isn't one that this version can read"
      :damaged(at) => "the ledger's journal is damaged at byte {at}"
      :shrank => "the ledger's journal has lost its latest changes"
      :not_owner(owner) => "the ledger belongs to user {owner}, so run this as its owner"
    }
  }
}

// `end` is where the last whole change ends.
pub type Journal { folder: Path, pub readonly ledger: Ledger, end: Size, bookmark: io.Bookmark? }

// A change that's being made. Its ledger already shows the events that have been added.
pub type Draft { pub readonly ledger: Ledger, pub readonly now: Moment, events: List<Event> }

pub fn Draft.add(edit self, take event: Event) {
  claim @events == old @events + [old event]

  @ledger.apply(event, @now)
  @events.push(event)
}

fn path_in(folder: Path) -> Path { "{folder}/journal" }
fn mark_in(folder: Path) -> Path { "{folder}/mark" }

// A ledger's files are private to whoever wrote them, so one of root's would lock its owner out.
pub fn check_owner(folder: Path) {
  if owner_of(folder) is some(owner) and owner != Process.user() { fail Unusable.not_owner(owner) }
}

// Goes by the folder if the journal can't be seen. But anyone may be meant to use a folder of
// root's that has no journal yet.
fn owner_of(folder: Path) -> Int? {
  owner = try user_of(folder)
  of_journal = user_of(path_in(folder)) catch io.Error { reason: :denied, .. } { return owner }
  if of_journal is none and owner != root { owner } else { of_journal }
}

fn user_of(path: Path) -> Int? { file_details.metadata(path, follow: true)?.user }

// Only this makes a ledger. A watcher that began afresh after a typo would forget what it had sent.
pub fn create(folder: Path) {
  claim before io.save_new_private(_, _) { check_owner(folder) returned _ }

  check_owner(folder)
  io.make_private_folders(folder)
  io.save_new_private(path_in(folder), header) catch io.Error { reason: :exists, .. } {
    fail Unusable.exists
  }
}

pub fn open(folder: Path) -> Journal {
  path = path_in(folder)
  if not io.exists(path) { fail Unusable.missing }

  // The turn ends before the replay, so that a long one doesn't hold up the watcher.
  turn = io.open_appender(path)
  saved = read_from(turn, 0)
  mark = read_mark(folder)
  var journal = Journal { folder, ledger: Ledger(), end: 0, bookmark: turn.into_bookmark() }
  journal.replay(saved, mark)
  journal
}

// Another user is told so at once, and not just that access is denied.
pub fn open_to_change(folder: Path) -> Journal {
  check_owner(folder)
  open(folder)
}

// Lets `plan` add events to the latest ledger, and returns them once they're durable.
pub fn Journal.change<E>(edit self, plan: fn(edit Draft) fails E) -> List<Event> {
  // Nothing before the mark is cut off, and no change is reported until the mark is past it.
  claim before io.Appender.cut_to(_, size) {
    any read_mark(_) returned mark { size >= (mark else 0) }
  }

  claim if succeeds {
    commit never failed and (commit returned _ or any read_mark(_) returned mark { mark == @end })
  }

  claim if succeeds and not result.is_empty() { io.Appender.add returned _ and commit returned _ }
  claim after io.Appender.add(_, _) returned _ { commit called }

  // It writes only the journal and the mark.
  claim before io.open_appender(path, _, _, _) { path == path_in(old @folder) }
  claim before io.save_private(path, _) { path == mark_in(old @folder) }

  // And only once it has checked whose they are.
  claim before io.open_appender(_, _, _, _) {
    any check_owner(checked) returned _ { checked == old @folder }
  }

  claim before io.save_private(_, _) {
    any check_owner(checked) returned _ { checked == old @folder }
  }

  check_owner(@folder)

  // If this fails, it leaves no bookmark, so the next change reads the whole file again.
  var turn = io.open_appender(path_in(@folder), @bookmark.take())
  mark = read_mark(@folder)
  @catch_up(turn, mark)

  var draft = Draft { ledger: replace(edit @ledger, Ledger()), now: Clock.now(), events: [] }
  plan(edit draft)
  Draft { ledger: changed, now, events } = take draft
  change = Change { at: now, position: @end, events }

  if turn.size > @end {
    Log.line("the journal's last change was never finished, and is dropped")
  }

  turn.cut_to(@end)

  // The last writer may have been killed before its commit. If its sync had failed, its change
  // reads back but will never reach the disk, unless it's written again.
  if mark is some(size) and size < @end {
    uncommitted = read_from(turn, size)
    turn.cut_to(size)
    turn.add(uncommitted)
  }

  // This comes before the new change, so that a crash can't tear more than one.
  if mark != @end { commit(edit turn, @folder) }
  if not change.events.is_empty() {
    turn.add(encode(change))
    commit(edit turn, @folder)
  }

  @ledger = changed
  @end = turn.size
  @bookmark = turn.into_bookmark()
  take change.events
}

// Makes all of the journal durable, and moves the mark to its end.
fn commit(edit turn: io.Appender, folder: Path) {
  claim before io.save_private(_, _) { io.Appender.sync returned _ }
  claim if succeeds { turn.synced_size == turn.size and io.save_private returned _ }

  turn.sync()
  io.save_private(mark_in(folder), with_checksum("{turn.size}"))
}

// Returns none if the mark is damaged, or if the ledger hasn't been given one yet.
fn read_mark(folder: Path) -> Size? {
  saved = io.read(mark_in(folder)) catch io.Error { reason: :missing, .. } { return none }
  Size.of(try checked_body(saved.trim_end())?.to_int())
}

fn Journal.catch_up(edit self, turn: io.Appender, mark: Size?) {
  if turn.size < @end { fail Unusable.shrank }
  if turn.change is :other { (@ledger, @end) = (Ledger(), 0) }
  @replay(read_from(turn, @end), mark)
}

fn read_from(turn: io.Appender, start: Size) -> List<u8> {
  turn.file.read_exact(start, turn.size - start) else fail Unusable.shrank
}

// Applies the changes in `saved`, which is the file from `end` on.
fn Journal.replay(edit self, saved: [u8], mark: Size?) {
  // All that's before the mark is replayed. Without a mark, that's the whole file.
  claim if succeeds { @end >= (mark else old @end + saved.size) }

  var rest = saved
  if @end == 0 {
    rest = saved.strip_prefix(header) else fail Unusable.not_a_journal
    @end = header.size
  }

  while rest.cut('\n') is (line, some(after)) and checked_body(line) is some(body) {
    change = json.decode_saved<Change>(body) catch _ { fail Unusable.not_a_journal }
    if change.position != @end { fail Unusable.damaged(@end) }
    for event in change.events { @ledger.apply(event, change.at) }
    @end += line.size + 1
    rest = after
  }

  // A crash can only tear the last change, and only past the mark. Skipping any other could forget
  // what was sent.
  is_short_of_mark = if mark is some(size) { @end < size } else { not rest.is_empty() }
  if is_short_of_mark and rest.is_empty() { fail Unusable.shrank }
  if is_short_of_mark or has_whole_change(rest) { fail Unusable.damaged(@end) }
}

// Looks for where a change begins, and not for a line, since the damage may be to a line's end.
fn has_whole_change(saved: [u8]) -> Bool {
  var from = 0
  while saved[from..].find_bytes(` {"at":`) is some(offset) {
    start = max(from + offset - checksum_size, 0)
    if saved[start..].cut('\n') is (line, some(_)) and checked_body(line) is not none {
      return true
    }

    from += offset + 1
  }

  false
}

fn checksum(body: [u8]) -> Text { Int(crc.crc32c(0, body)).hex(checksum_size) }

fn with_checksum(body: Str) -> Text { "{checksum(body)} {body}\n" }

fn encode(change: Change) -> Text { with_checksum(json.encode(change)) }

fn checked_body(line: [u8]) -> [u8]? {
  (stated, some(body)) = line.cut(' ') else return none
  if stated == checksum(body).bytes { body } else { none }
}
