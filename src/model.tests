// A plain model of what the watcher should know and do. It's written from README.md and NOTES.md,
// and shares no code with the program.

// The first of these beats the others.
pub table Word | in_receipt: Str | in_command: Str {
  accepted     | "ACCEPTED"      | "accepted"
  rejected     | "REJECTED"      | "rejected"
  deferred     | "DEFERRED"      | "resend"
}

// A batch file's lines, without its last.
pub type Lines = List<Text>

pub fn id_in(line: Str) -> Str { line.cut(',').0 }

// Who is known to have sent it, if its place among the attempts is known too.
pub type Sender = portal | watcher

pub data Attempt {
  batch: Text,
  id: Text,
  noticed_in: Int,  // The step in which its batch was first known to have been handed over.
  sender: Sender? = none,
  late_line: Text? = none,
  is_hearsay: Bool = false,    // Only a receipt has told of it.
  is_dismissed: Bool = false,  // A person has dismissed its batch since that receipt.
  is_repeat: Bool = false,     // It isn't the application's first under this name.
  is_mended: Bool = false,     // Its batch couldn't be read at first.
  words: List<Word> = [],
  finding: Word? = none,
}

pub fn Attempt.outcome(self) -> Word? {
  if @finding is some(finding) { return finding }
  Word.all.first_where(word => @words.has(word))
}

fn Attempt.is_placed_after(self, step: Int) -> Bool {
  (@sender is not none or @is_mended) and @noticed_in > step
}

pub data Model {
  step_number: Int = 0,
  attempts: List<Attempt> = [],  // oldest first
  known_ids: Set<Text> = Set(),  // in the order that they were first heard of
  latest_lines: Map<Text, Text> = Map(),
  waiting: Set<Text> = Set(),
  unreadable: Set<Text> = Set(),
  unread: Set<Text> = Set(),
  misses: Map<Text, Int> = Map(),     // How many files of each name have left, and never been read.
  missed_in: Map<Text, Int> = Map(),  // The step in which each was found to have left unread.
  // The step in which each was noticed, if it couldn't be read then and still hasn't been.
  damaged_in: Map<Text, Int> = Map(),
  flawed: Set<Text> = Set(),
  has_lost_track: Bool = false,
  limit: Int = 10,
  retry_size: Int? = none,         // That of the watcher that was last started.
  counts: Map<Text, Int> = Map(),  // Each application's retries, if it has any that count.
  holds: Map<Text, Text> = Map(),
  said: List<(Text, Word)> = [],  // Each answer that a person has given, with its batch.
  // Every batch that's known of, and whether it has been read.
  batches: Map<Text, Bool> = Map(),
}

fn Model.find(self, batch: Str, id: Str) -> Size? {
  @attempts.find_where(one => one.batch == batch and one.id == id and not one.is_repeat)
}

fn Model.new_attempt(self, batch: Str, id: Str, noticed_in: Int) -> Attempt {
  Attempt { batch, id, noticed_in, is_repeat: @find(batch, id) is not none }
}

fn Model.add_newest(edit self, batch: Str, line: Str, noticed_in: Int, sender: Sender) {
  id = id_in(line)
  is_own_retry = @latest_lines.get(id) == line
    and @attempts.any(one => one.batch == batch and one.id == id and one.sender == :watcher)
  if sender is :watcher { @counts.increment(id) } else if not is_own_retry { @counts[id] = 0 }

  @attempts.push(Attempt { ..@new_attempt(batch, id, noticed_in), sender })
  @known_ids.add(id)
  @latest_lines[id] = line
}

// A batch that couldn't be read at first counts as if it had been, along with its receipts.
fn Model.add_mended(edit self, batch: Str, line: Str, noticed_in: Int) {
  id = id_in(line)
  var attempt = @new_attempt(batch, id, noticed_in)
  if @find(batch, id) is some(index) and @attempts[index].is_hearsay {
    attempt = Attempt { ..@attempts.remove(index), noticed_in, is_hearsay: false }
  }

  since = @attempts.filter(one => one.id == id and one.is_placed_after(noticed_in))
  is_latest = since.all(one => one.sender == :watcher)
  if is_latest { @latest_lines[id] = line }
  @counts[id] = min(@count(id), since.count(one => one.sender == :watcher))

  // A retry that overtook it leaves its age in doubt.
  attempt.sender = if is_latest and not since.is_empty() { none } else { :portal }
  attempt.is_mended = true
  place = @attempts.find_where(one => one.id == id and one.is_placed_after(noticed_in))
  @attempts.insert(place else @attempts.size, attempt)
  @known_ids.add(id)
}

pub fn Model.arrive(edit self, batch: Str, lines: Lines, sender: Sender = :portal) {
  _ = @unreadable.swap_remove(batch)
  @waiting.add(batch)
  @batches[batch] = true
  damaged_in = @damaged_in.swap_remove(batch)
  for line in lines {
    if damaged_in is some(step) and not @misses.has(batch) {
      @add_mended(batch, line, step)
    } else {
      @add_newest(batch, line, @step_number, sender)
    }
  }

  @end_reading(batch)
}

// The ids that receipts have named for a batch since it was last dismissed, and that it never held.
fn Model.unfound(self, batch: Str) -> List<Text> {
  in_batch = @attempts.filter(attempt => attempt.batch == batch)
  held = Set.of(in_batch.filter(attempt => not attempt.is_hearsay).map(attempt => copy attempt.id))
  in_batch.filter(one => not held.has(one.id) and not one.is_dismissed).map(one => copy one.id)
}

// A batch that has just been read is still unread if it has any of those.
fn Model.end_reading(edit self, batch: Str) {
  if not @unfound(batch).is_empty() { @unread.add(batch) }
  if not @unread.has(batch) { _ = @missed_in.swap_remove(batch) }
}

pub fn Model.arrive_damaged(edit self, batch: Str) {
  _ = @waiting.swap_remove(batch)
  if not @batches.has(batch) { @damaged_in[batch] = @step_number }
  _ = @batches.get_or_insert(batch, false)
  @unreadable.add(batch)
}

// Only a running watcher can be sure that a file whose time has changed is the one that was there.
pub fn Model.touch(edit self, batch: Str, lines: Lines, is_watched: Bool) {
  if @waiting.has(batch) and not is_watched { @arrive(batch, lines) }
}

pub fn Model.leave(edit self, batch: Str) {
  if @waiting.swap_remove(batch) { return }

  _ = @unreadable.swap_remove(batch)
  _ = @batches.get_or_insert(batch, false)
  @unread.add(batch)
  @misses.increment(batch)
  @missed_in[batch] = @step_number
  if @misses[batch] > 1 { _ = @damaged_in.swap_remove(batch) }
}

// Reads a batch that has left, from its renamed file or a person's copy.
pub fn Model.read_late(edit self, batch: Str, lines: Lines, is_copy: Bool) {
  @batches[batch] = true
  @misses[batch] = max((@misses.get(batch) else 0) - 1, 0)
  if @misses[batch] > 0 { @unread.add(batch) } else { _ = @unread.swap_remove(batch) }

  noticed_in: Int = @missed_in.get(batch) else @step_number
  damaged_in = @damaged_in.swap_remove(batch)
  for line in lines {
    if damaged_in is some(step) and not is_copy {
      @add_mended(batch, line, step)
      continue
    }

    id = id_in(line)
    @known_ids.add(id)
    is_overtaken = noticed_in < @step_number
      and @attempts.any(one => one.id == id and one.batch != batch and one.noticed_in >= noticed_in)
    _ = @latest_lines.get_or_insert(id, line)
    if @find(batch, id) is some(index) and @attempts[index].is_hearsay {
      @attempts[index].is_hearsay = false
      @attempts[index].late_line = line
    } else if is_copy or is_overtaken {
      @attempts.insert(0, Attempt { ..@new_attempt(batch, id, noticed_in), late_line: line })
    } else {
      @add_newest(batch, line, noticed_in, :portal)
    }
  }

  @end_reading(batch)
}

pub fn Model.hear(edit self, batch: Str, id: Str, word: Word) {
  @known_ids.add(id)
  index = @find(batch, id) else {
    if @batches.get(batch) != false { @unread.add(batch) }
    _ = @batches.get_or_insert(batch, false)
    noticed_in: Int = @missed_in.get_or_insert(batch, @step_number)
    @attempts.insert(0, Attempt { batch, id, noticed_in, is_hearsay: true, words: [word] })
    return
  }

  edit attempt = @attempts[index]
  if attempt.words.has(word) { return }
  if attempt.finding is some(finding) and Int(word) < Int(finding) { attempt.finding = none }
  attempt.words.push(word)
}

// Each of a person's commands returns whether it's allowed.
pub fn Model.resolve(edit self, batch: Str, id: Str?, finding: Word) -> Bool {
  if @is_in_outbox(batch) { return false }

  words = Set.of(@said.filter(said => said.0 == batch).map(said => said.1))
  var is_allowed = id is none and words.keys() == [finding]
  for edit attempt in @attempts {
    if attempt.batch != batch or (id is some(named) and named != attempt.id) { continue }
    if attempt.outcome() is none {
      attempt.finding = finding
      @said.push((batch, finding))
      is_allowed = true
    }

    if id is not none and attempt.finding == finding { is_allowed = true }
  }

  is_allowed
}

pub fn Model.settle(edit self, id: Str, finding: Word) -> Bool {
  if @attempts.any(attempt => attempt.id == id and @is_in_outbox(attempt.batch)) { return false }
  for edit attempt in @attempts {
    if attempt.id != id { continue }
    attempt.finding = finding
    @said.push((attempt.batch, finding))
  }

  true
}

pub fn Model.recover(edit self, batch: Str, lines: Lines) -> Bool {
  if @is_in_outbox(batch) { return false }
  if @batches.get(batch) == true and not @unread.has(batch) { return false }

  is_last = (@misses.get(batch) else 0) <= 1
  if is_last and @unfound(batch).any(id => lines.all(line => id_in(line) != id)) { return false }

  @read_late(batch, lines, is_copy: true)
  true
}

pub fn Model.dismiss(edit self, name: Str) -> Bool {
  if @flawed.swap_remove(name) { return true }
  if @is_in_outbox(name) or (not @unread.has(name) and @unfound(name).is_empty()) { return false }

  _ = @unread.swap_remove(name)
  for edit attempt in @attempts {
    if attempt.batch == name { attempt.is_dismissed = true }
  }

  true
}

pub fn Model.dismiss_loss(edit self) -> Bool { replace(edit @has_lost_track, false) }

pub fn Model.hold(edit self, ids: [Text], note: Str) -> Bool {
  if ids.any(id => not @known_ids.has(id) or @is_closed(id)) { return false }
  for id in ids { @holds[id] = note }
  true
}

pub fn Model.release(edit self, ids: [Text]) -> Bool {
  if ids.any(id => not @holds.has(id) and not @exhausted().has(id)) { return false }
  for id in ids {
    _ = @holds.swap_remove(id)
    @counts[id] = 0
  }

  true
}

fn Model.is_closed(self, id: Str) -> Bool { @status(id) is "accepted" | "rejected" }

fn Model.is_in_outbox(self, batch: Str) -> Bool { @waiting.has(batch) or @unreadable.has(batch) }

fn Model.is_paused(self) -> Bool {
  @has_lost_track or @unread.size + @unreadable.size + @flawed.size > 0
}

fn Model.ids(self) -> List<Text> { @known_ids.keys() }

fn Model.newest(self, id: Str) -> read Attempt {
  @attempts.last_where(attempt => attempt.id == id) else panic("a known id has an attempt")
}

pub fn Model.status(self, id: Str) -> Str {
  newest = @newest(id)
  if newest.outcome() is some(word) { return word.name }
  if @is_in_outbox(newest.batch) { "waiting" } else { "unanswered" }
}

pub fn Model.unanswered_in(self, batch: Str) -> List<Text> {
  @ids().filter(
    id => @attempts.any(one => one.batch == batch and one.id == id and one.outcome() is none)
  )
}

pub fn Model.statuses(self) -> Text { @ids().map(id => "{id} {@status(id)}\n").join("") }

fn Model.is_refused(self, attempt: Attempt) -> Bool {
  attempt.outcome() is some(:rejected | :deferred) and not @is_in_outbox(attempt.batch)
}

// An attempt of unknown age may be the latest, unless the portal has been seen to send one since.
fn Model.may_be_outdated(self, id: Str) -> Bool {
  own = @attempts.filter(attempt => attempt.id == id)
  last_sent = own.filter(one => one.sender == :portal).map(one => one.noticed_in).max() else 0
  own.filter(one => one.sender is none and one.noticed_in >= last_sent).any(one => {
    one.outcome() == :rejected or (one.late_line is some(line) and line != @latest_lines[id])
  })
}

fn Model.count(self, id: Str) -> Int { @counts.get(id) else 0 }

pub fn Model.exhausted(self) -> List<Text> {
  @ids().filter(id => @status(id) == "deferred" and @count(id) >= @limit and not @holds.has(id))
}

// Returns what the next retry should hold.
pub fn Model.due(self) -> Lines {
  ready = @ready()
  copy ready.first_items(@retry_size else ready.size)
}

pub fn Model.ready(self) -> Lines {
  if @is_paused() { return [] }

  @ids()
    .filter(id => @status(id) == "deferred" and not @may_be_outdated(id))
    .filter(id => @count(id) < @limit and not @holds.has(id))
    .filter(id => @attempts.all(attempt => attempt.id != id or @is_refused(attempt)))
    .filter_map(id => @latest_lines.get(id).map(line => copy line))
}

fn Model.retry_state(self, id: Str) -> Str {
  if @holds.has(id) { return "held" }
  if @count(id) >= @limit { return "exhausted" }
  is_barred = @may_be_outdated(id)
    or not @latest_lines.has(id)
    or @attempts.any(attempt => attempt.id == id and not @is_refused(attempt))
  if is_barred { return "blocked" }
  if @is_paused() { return "paused" }
  if @due().any(line => id_in(line) == id) { "due" } else { "queued" }
}

// Returns what `retries` should print, if there's no delay and no receipt gives a reason.
pub fn Model.retries(self) -> Text {
  deferred = @ids().filter(id => @status(id) == "deferred")
  deferred.map(id => "{id} {@count(id)}/{@limit} {@retry_state(id)}\n").join("")
}

// Returns what a person should be asked about, as "KIND NAME" and then any ids, in sorted order.
pub fn Model.concerns(self) -> List<Text> {
  var concerns = @waiting.keys().map(batch => "stuck {batch}")
  for batch in @unread { concerns.push("unread {batch}") }
  for batch in @unreadable { concerns.push("unreadable {batch}") }
  for file in @flawed { concerns.push("flawed {file}") }
  if @has_lost_track { concerns.push("lost") }
  if @is_paused() { concerns.push("paused") }

  for batch, attempts in @attempts.group_by(attempt => copy attempt.batch) {
    silent = @unanswered_in(batch)
    if silent.is_empty() or @is_in_outbox(batch) { continue }

    kind = if attempts.all(one => one.words.is_empty()) { "vanished" } else { "partial" }
    concerns.push("{kind} {batch} {silent.join(" ")}")
  }

  for batch, ids in @exhausted().group_by(id => copy @newest(id).batch) {
    concerns.push("exhausted {batch} {ids.join(" ")}")
  }

  for id, note in @holds {
    if not @is_closed(id) { concerns.push("held {id} {note}") }
  }

  concerns.sorted()
}
