// Keeps the ledger on disk, as a file of its events. Each change is one line with a checksum, so a
// crash keeps all of a change or none. The watcher and a person's commands take turns to add lines.
import crc
import io
import json { Json }
import ./ledger { Event, Ledger }

const header = "did-they-take-it journal 1\n"
const checksum_size = 8

// `position` is where its line begins, which shows if an earlier line has been removed or repeated.
data Change { at: Moment, position: Size, events: List<Event> }

Change is Json { is_saved = true }

pub type Unusable = missing | exists | not_a_journal | damaged(at: Size) | shrank

pub Unusable is Shown {
  fn text(self) -> LogLine {
    match self {
      :missing => "there's no ledger in that folder; `init` makes one"
      :exists => "there's already a ledger in that folder"
      :not_a_journal => "the ledger's journal isn't one that this version can read"
      :damaged(at) => "the ledger's journal is damaged at byte {at}"
      :shrank => "the ledger's journal has lost its latest changes"
    }
  }
}

// `end` is where the last whole change ends.
pub type Journal { path: Path, pub readonly ledger: Ledger, end: Size, bookmark: io.Bookmark? }

// A change that's being made. Its ledger already shows the events that have been added.
pub type Draft { pub readonly ledger: Ledger, pub readonly now: Moment, events: List<Event> }

pub fn Draft.add(edit self, take event: Event) {
  @ledger.apply(event, @now)
  @events.push(event)
}

fn path_in(folder: Path) -> Path { "{folder}/journal" }

// Only this makes a ledger. A watcher that began afresh after a typo would forget what it had sent.
pub fn create(folder: Path) {
  io.make_private_folders(folder)
  io.save_new_private(path_in(folder), header) catch io.Error { reason: :exists, .. } {
    fail Unusable.exists
  }
}

pub fn open(folder: Path) -> Journal {
  path = path_in(folder)
  if not io.exists(path) { fail Unusable.missing }

  // The turn ends before the replay, so that a long one doesn't hold up the watcher.
  turn = io.open_appender(path)
  saved = read_from(turn, 0)
  var journal = Journal { path, ledger: Ledger(), end: 0, bookmark: turn.into_bookmark() }
  journal.replay(saved)
  journal
}

// Lets `plan` add events to the latest ledger, and returns them once they're durable.
pub fn Journal.change<E>(edit self, plan: fn(edit Draft) fails E) -> List<Event> {
  // If this fails, it leaves no bookmark, so the next change reads the whole file again.
  var turn = io.open_appender(@path, @bookmark.take())
  @catch_up(turn)

  var draft = Draft { ledger: replace(edit @ledger, Ledger()), now: Clock.now(), events: [] }
  plan(edit draft)
  Draft { ledger: changed, now, events } = take draft
  change = Change { at: now, position: @end, events }

  turn.cut_to(@end)
  if not change.events.is_empty() { turn.add(encode(change)) }
  turn.sync()  // Even with nothing new, since the last writer may have been killed before its sync.

  @ledger = changed
  @end = turn.size
  @bookmark = turn.into_bookmark()
  take change.events
}

fn Journal.catch_up(edit self, turn: io.Appender) {
  if turn.size < @end { fail Unusable.shrank }
  if turn.change is :other { (@ledger, @end) = (Ledger(), 0) }
  @replay(read_from(turn, @end))
}

fn read_from(turn: io.Appender, start: Size) -> List<u8> {
  turn.file.read_exact(start, turn.size - start) else fail Unusable.shrank
}

// Applies the changes in `saved`, which is the file from `end` on.
fn Journal.replay(edit self, saved: [u8]) {
  var rest = saved
  if @end == 0 {
    rest = saved.strip_prefix(header) else fail Unusable.not_a_journal
    @end = header.size
  }

  while rest.cut('\n') is (line, some(after)) and checked_body(line) is some(body) {
    change = json.decode_saved<Change>(body) catch _ { fail Unusable.not_a_journal }
    if change.position != @end { fail Unusable.damaged(@end) }
    for event in change.events { @ledger.apply(event, change.at) }
    @end += line.size + 1
    rest = after
  }

  // A crash can only tear the last change. Skipping an earlier one could forget what was sent.
  if has_whole_change(rest) { fail Unusable.damaged(@end) }
}

// Looks for where a change begins, and not for a line, since the damage may be to a line's end.
fn has_whole_change(saved: [u8]) -> Bool {
  var from = 0
  while saved[from..].find_bytes(` {"at":`) is some(offset) {
    start = max(from + offset - checksum_size, 0)
    if saved[start..].cut('\n') is (line, some(_)) and checked_body(line) is not none {
      return true
    }

    from += offset + 1
  }

  false
}

fn checksum(body: [u8]) -> Text { Int(crc.crc32c(0, body)).hex(checksum_size) }

fn encode(change: Change) -> Text {
  body = json.encode(change)
  "{checksum(body)} {body}\n"
}

fn checked_body(line: [u8]) -> [u8]? {
  (stated, some(body)) = line.cut(' ') else return none
  if stated == checksum(body).bytes { body } else { none }
}
