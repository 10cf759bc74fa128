// Plays generated stories on the whole program, and compares it with the model after every step.
import server/scenarios { HostProcess, move_clock, power_loss, read_file, wait, write_file }
import ./model { Attempt, Lines, Model, Sender, Word, id_in }
import ./office {
  answer, command, contents_of, kill, link, list, output, overflow_reports, put_in_outbox, remove,
  rename, round, start_watcher, submit, touch, waiting_batches, with_office,
}

with scenarios

table Ids | text: Str {
  both    | "A B"
  a       | "A"
  b       | "B"
  c       | "C"  // The first batch doesn't hold this one, so a receipt may be the first word of it.
}

fn Ids.list(self) -> List<Text> { @text.words().map(id => copy id) }

// A number picks one of the things that the step could apply to, counting back from the latest.
type Everyday =
  | submit(Ids)
  | submit_kept(Ids)
  | touch_batch(u8)
  | take_batch(u8, renames: Bool)
  | defer_all                // The older system has a bad day.
  | write_receipt(u8, Word)  // It may be late or repeated, or contradict another.
  | let_time_pass
  | cut_power

type Name = fresh | reused(u8)

type Trouble =
  | slip_through(Name, Ids, renames: Bool)  // A batch comes and goes before it can be read.
  | overflow(Ids)  // A batch comes and goes, and the kernel drops its reports.
  | submit_damaged(Name, Ids)
  | submit_twice_in_one
  | reuse_name(u8, Ids)  // It may replace a file that's still waiting.
  | bring_back(u8)       // The older system undoes a rename.
  | mend_batch(u8)
  | write_flawed_receipt(u8, Word)
  | mend_receipt(u8)
  | write_stray_receipt(u8)  // It names an application that its batch never held.

type Review =
  | resolve(u8, Word, names_id: Bool)
  | settle(u8, was_accepted: Bool)
  | recover(u8)
  | recover_wrongly(u8, Ids)
  | dismiss(u8)
  | dismiss_loss
  | dismiss_all

type SmallLimit = Int where 1 <= it <= 3
type Control = set_limit(SmallLimit) | hold(Ids) | release(Ids) | release_exhausted

type Step = everyday(Everyday) | trouble(Trouble) | review(Review) | control(Control)

// Where the watcher is during a step.
type Presence =
  | running
  | restarted  // It's killed before the step, and started after it.
  | once       // It's killed before the step, and does one round after it.

type SmallSize = Int where 1 <= it <= 2

// `size` is given to any watcher that's started during the turn.
data Turn { step: Step, presence: Presence, size: SmallSize? = none }

// One time that an application was really handed over, whatever the watcher knows of it.
data Trip {
  batch: Text,
  id: Text,
  words: List<Word> = [],
  is_vouched_for: Bool = false,  // A person has answered for it, and no acceptance has come since.
}

data Renamed { file: Text, batch: Text, lines: Lines }

type Story {
  model: Model = Model {},
  trips: List<Trip> = [],
  watcher: HostProcess? = none,
  // What the portal last put, or meant to put, in each batch.
  contents: Map<Text, Lines> = Map(),
  // The batches that came and went while the watcher was stopped, and that it can't account for.
  unwatched: Set<Text> = Set(),
  // Those that an overflow hid, and that no person has looked into yet.
  hidden: Set<Text> = Set(),
  reused: Set<Text> = Set(),
  renamed: List<Renamed> = [],
  // The files that other programs have left, which have to stay as they are.
  files: Map<Text, Text> = Map(),
}

fn pick_from<T: Copy>(items: [T], pick: u8) -> T? {
  if items.is_empty() { none } else { copy items[items.size - 1 - pick % items.size] }
}

fn file_of(lines: Lines) -> Text { "{lines.join("\n")}\nEND {lines.size}\n" }

// Each step's lines differ, so that a retry shows which it has copied.
fn Story.new_lines(self, ids: Ids) -> Lines {
  ids.text.words().map(id => "{id},{@model.step_number}")
}

fn Story.fresh_name(self) -> Text { "day-{@model.step_number}" }

fn Story.choose(edit self, name: Name, used_names: [Text]) -> Text {
  :reused(pick) = name else return @fresh_name()
  batch = pick_from(used_names, pick) else return @fresh_name()
  @reused.add(batch)
  batch
}

fn Story.put(edit self, name: Str, text: Str) {
  put_in_outbox(name, text)
  @files["outbox/{name}"] = text
}

fn Story.hand_over(edit self, batch: Str, lines: Lines) {
  @contents[batch] = lines
  for line in lines { @trips.push(Trip { batch, id: id_in(line) }) }
}

fn Story.note_arrival(edit self, batch: Str, lines: Lines, sender: Sender = :portal) {
  @files["outbox/{batch}.batch"] = file_of(lines)
  @hand_over(batch, lines)
  @model.arrive(batch, lines, sender)
}

fn Story.submit(edit self, batch: Str, lines: Lines) {
  put_in_outbox("{batch}.batch", file_of(lines))
  @note_arrival(batch, lines)
}

fn Story.take_file(edit self, batch: Str, renames: Bool) {
  text = @files.swap_remove("outbox/{batch}.batch") else panic("only a waiting batch is taken")
  if not renames { return remove(batch) }

  file = "{batch}.batch.{@model.step_number}"
  rename("{batch}.batch", file)
  if not @model.unreadable.has(batch) {
    @renamed.push(Renamed { file, batch, lines: @contents[batch] })
  }

  @files["outbox/{file}"] = text
}

fn Story.take_batch(edit self, batch: Str, renames: Bool) {
  @take_file(batch, renames)
  if @model.unreadable.has(batch) { @hand_over(batch, @contents[batch]) }
  @model.leave(batch)
}

fn Story.slip_through(edit self, batch: Str, lines: Lines, renames: Bool) {
  @hand_over(batch, lines)
  if @watcher is some(watcher) { watcher.signal(:stop) }
  @put("{batch}.batch", file_of(lines))
  @take_file(batch, renames)

  if @watcher is some(watcher) {
    watcher.signal(:cont)
    @model.leave(batch)
  } else if not renames or @reused.has(batch) {
    @unwatched.add(batch)
  }

  if renames { @model.read_late(batch, lines, is_copy: false) }
}

// The batch is never put on the disk, since it would leave no trace there.
fn Story.overflow(edit self, batch: Str, lines: Lines) {
  @hand_over(batch, lines)
  if @watcher is none { return @unwatched.add(batch) }

  overflow_reports()
  @hidden.add(batch)
  @model.has_lost_track = true
}

fn Story.put_receipt(edit self, file: Str, lines: Str) {
  answer(file.trim_suffix(".receipt"), lines)
  @files["receipts/{file}"] = "{lines.replace(" ", "\n")}\n"
}

fn Story.write_receipt(edit self, trip_index: Size, word: Word, is_flawed: Bool = false) {
  Trip { batch, id, .. } = copy @trips[trip_index]
  file = "{@model.step_number}-{trip_index}.receipt"
  @put_receipt(file, "{batch},{id},{word.in_receipt}{if is_flawed { " garbage" } else { "" }}")
  if is_flawed { @model.flawed.add(file) }

  edit trip = @trips[trip_index]
  if word is :accepted and not trip.words.has(word) { trip.is_vouched_for = false }
  trip.words.push(word)
  @model.hear(batch, id, word)
}

fn Story.play_everyday(edit self, step: Everyday) {
  match step {
    :submit(ids) => @submit(@fresh_name(), @new_lines(ids))
    :submit_kept(ids) => {
      batch = @fresh_name()
      @put("{batch}.batch.kept", file_of(@new_lines(ids)))
      link("{batch}.batch.kept", "{batch}.batch")
      @note_arrival(batch, @new_lines(ids))
    }
    :touch_batch(pick) => {
      batch = pick_from(waiting_batches(), pick) else return
      touch("{batch}.batch")
      @model.touch(batch, @contents[batch], is_watched: @watcher is not none)
    }
    :take_batch(pick, renames) => {
      if pick_from(waiting_batches(), pick) is some(batch) { @take_batch(batch, renames) }
    }
    :defer_all => {
      for batch in waiting_batches() { @take_batch(batch, false) }
      for index in 0..@trips.size {
        if @trips[index].words.is_empty() { @write_receipt(index, :deferred) }
      }
    }
    :write_receipt(pick, word) => @write_receipt(@trips.size - 1 - pick % @trips.size, word)
    :let_time_pass => move_clock(24h)
    :cut_power => {
      power_loss()
      @watcher = none
    }
  }
}

fn Story.play_trouble(edit self, step: Trouble) {
  match step {
    :slip_through(name, ids, renames) => {
      gone = @model.batches.keys().filter(batch => not @files.has("outbox/{batch}.batch"))
      batch = @choose(name, gone)
      @slip_through(batch, @new_lines(ids), renames)
    }
    :overflow(ids) => @overflow(@fresh_name(), @new_lines(ids))
    :submit_twice_in_one => @submit(@fresh_name(), @new_lines(:both) + ["A,again"])
    :reuse_name(pick, ids) => {
      batch = @choose(:reused(pick), @model.batches.keys())
      @submit(batch, @new_lines(ids))
    }
    :bring_back(pick) => {
      Renamed { file, batch, lines } = pick_from(@renamed, pick) else return
      @renamed.retain(other => other.file != file)
      _ = @files.swap_remove("outbox/{file}")
      rename(file, "{batch}.batch")
      @reused.add(batch)
      @note_arrival(batch, lines)
    }
    :submit_damaged(name, ids) => {
      batch = @choose(name, @model.batches.keys())
      @contents[batch] = @new_lines(ids)
      @put("{batch}.batch", @contents[batch].join("\n"))
      @model.arrive_damaged(batch)
    }
    :mend_batch(pick) => {
      batch = pick_from(@model.unreadable.keys(), pick) else return
      @submit(batch, @contents[batch])
    }
    :write_flawed_receipt(pick, word) => {
      @write_receipt(@trips.size - 1 - pick % @trips.size, word, is_flawed: true)
    }
    :write_stray_receipt(pick) => {
      Trip { batch, .. } = pick_from(@trips, pick) else return
      @put_receipt("{@model.step_number}-stray.receipt", "{batch},Z,REJECTED")
      @model.hear(batch, "Z", :rejected)
    }
    :mend_receipt(pick) => {
      file = pick_from(@model.flawed.keys(), pick) else return
      good_line = copy @files["receipts/{file}"].cut('\n').0
      @put_receipt(file, good_line)
      _ = @model.flawed.swap_remove(file)
    }
  }
}

fn expect_command(arguments: Str, is_allowed: Bool) {
  expect command(arguments).exit_code == if is_allowed { 0 } else { 1 }
}

fn Story.vouch_for(edit self, is_meant: fn(Trip) -> Bool) {
  for edit trip in @trips {
    if is_meant(trip) { trip.is_vouched_for = true }
  }
}

fn Story.recover(edit self, pick: u8, wrong_lines: Lines?) {
  batch = pick_from(@contents.keys() + @model.unread.keys(), pick) else return
  lines = wrong_lines else @contents[batch]
  write_file("copy", file_of(lines))
  is_allowed = @model.recover(batch, lines)
  expect_command("recover {batch} copy", is_allowed)

  // Only the person could know that it's wrong, or of another batch of that name.
  may_be_wrong = wrong_lines is not none or @reused.has(batch)
  if is_allowed and may_be_wrong { @vouch_for(trip => trip.batch == batch) }
}

fn Story.dismiss(edit self, name: Str) {
  is_allowed = @model.dismiss(name)
  expect_command("dismiss {name}", is_allowed)
  if is_allowed { @vouch_for(trip => trip.batch == name) }
}

fn Story.dismiss_loss(edit self) {
  expect_command("dismiss --lost", @model.dismiss_loss())
  @unwatched.add_all(replace(edit @hidden, Set()))
}

fn Story.resolve(edit self, batch: Str, id: Str?, word: Word) {
  answered = @model.unanswered_in(batch).filter(other => id is none or id == other)
  is_allowed = @model.resolve(batch, id, word)
  ran = command("resolve {batch} {id else ""} --as {word.in_command}")
  expect ran.exit_code == if is_allowed { 0 } else { 1 }
  if not is_allowed { return }

  // Each resend either leaves its application deferred, or is said not to.
  dropped = answered.filter(one => word is :deferred and @model.status(one) != "deferred")
  expect ran.stdout.starts_with("resolved {answered.size} application")
  expect ran.stdout.lines()[1..].join("\n")
    == dropped.map(one => "not resent: {one} is {@model.status(one)}").join("\n")
  @vouch_for(trip => trip.batch == batch and (id is none or id == trip.id))
}

fn Story.play_review(edit self, step: Review) {
  match step {
    :resolve(pick, word, names_id) => {
      Attempt { batch, id, .. } = pick_from(@model.attempts, pick) else return
      @resolve(batch, if names_id { id } else { none }, word)
    }
    :settle(pick, was_accepted) => {
      Attempt { id, .. } = pick_from(@model.attempts, pick) else return
      word: Word = if was_accepted { :accepted } else { :rejected }
      is_allowed = @model.settle(id, word)
      expect_command("settle {id} --as {word.in_command}", is_allowed)
      if is_allowed { @vouch_for(trip => trip.id == id) }
    }
    :recover(pick) => @recover(pick, none)
    :recover_wrongly(pick, ids) => @recover(pick, @new_lines(ids))
    :dismiss(pick) => {
      names = @contents.keys() + @model.unread.keys() + @model.flawed.keys()
      @dismiss(pick_from(names, pick) else return)
    }
    :dismiss_loss => @dismiss_loss()
    :dismiss_all => {
      for name in @model.unread.keys() + @model.flawed.keys() { @dismiss(name) }
      if @model.has_lost_track { @dismiss_loss() }
    }
  }
}

fn Story.play_control(edit self, step: Control) {
  match step {
    :set_limit(limit) => {
      expect output("limit {limit}") == ""
      @model.limit = limit
    }
    :hold(ids) => {
      note = "note-{@model.step_number}"
      expect_command("hold {ids.text} --why {note}", @model.hold(ids.list(), note))
    }
    :release(ids) => expect_command("release {ids.text}", @model.release(ids.list()))
    :release_exhausted => {
      ids = @model.exhausted()
      expect output("release --exhausted").starts_with("released {ids.size} application")
      expect @model.release(ids)
    }
  }
}

fn options_with(size: SmallSize?) -> Text {
  "--retry-after 0s {if size is some(most) { "--retry-size {most}" } else { "" }}"
}

// Steps come halfway between rounds, so that each round sees all of one step.
fn Story.start_watcher(edit self, size: SmallSize?) {
  @watcher = start_watcher("{options_with(size)} --poll 1m")
  @model.retry_size = size
  wait(29s)
}

fn Story.begin_step(edit self, turn: Turn) {
  if turn.presence is :running {
    if @watcher is none {
      @start_watcher(turn.size)
      @check_retry()  // Its first round finds what was left over.
    }
  } else if @watcher.take() is some(watcher) {
    kill(watcher)
  }

  @model.step_number += 1
}

fn Story.end_step(edit self, turn: Turn) {
  if turn.presence is :once {
    round(options_with(turn.size))
    @model.retry_size = turn.size
  } else if @watcher is none {
    @start_watcher(turn.size)
  } else {
    wait(1m)
  }

  left_over = @model.ready()[@model.due().size..].map(line => copy id_in(line))
  @check_retry()
  expect output("status") == @model.statuses()
  expect output("retries") == @model.retries()
  listed = listed_concerns()
  expect listed.filter(line => not line.starts_with("doubtful ")) == @model.concerns()

  // Whatever is still deferred after a round, the list names it, one of its batches or a pause,
  // unless it's only left over.
  words = Set.of(listed.flat_map(line => line.words().map(word => copy word)))
  for attempt in @model.attempts {
    if @model.status(attempt.id) != "deferred" or words.has("paused") { continue }
    expect left_over.has(attempt.id)
      or words.has(attempt.id)
      or @model.attempts.any(one => one.id == attempt.id and listed.has("stuck {one.batch}"))
  }

  for path, text in @files { expect contents_of(path) == text }
}

fn Story.check_retry(edit self) {
  due = @model.due()
  rebuilt = waiting_batches().filter(batch => not @files.has("outbox/{batch}.batch"))
  expect rebuilt.size == min(due.size, 1)
  for batch in rebuilt {
    expect read_file("outbox/{batch}.batch") == file_of(due)
    expect not @trips.any(trip => trip.batch == batch)

    // This doesn't ask the model, which could share a mistake with the program.
    for trip in @trips {
      if @unwatched.has(trip.batch) or not due.any(line => id_in(line) == trip.id) { continue }
      expect trip.is_vouched_for or (not trip.words.is_empty() and not trip.words.has(:accepted))
    }

    @note_arrival(batch, due, :watcher)
  }
}

// Returns the list in the model's form. concerns.tests covers what's doubtful.
fn listed_concerns() -> List<Text> {
  var concerns = List<Text>()
  for line in list().lines() {
    heading = line.cut(':').0
    ids = if line.contains(": no ") { line.cut_text(" for ").1 else "" } else { "" }
    concerns.push(
      if heading.starts_with("held ") { line.replace(":", "") } else { "{heading} {ids}".trim() }
    )
  }

  concerns.sorted()
}

fn play(turns: [Turn]) {
  with_office(() => {
    var story = Story {}
    for turn in [Turn { step: :everyday(:submit(:both)), presence: :once }][..] + turns {
      story.begin_step(turn)
      match turn.step {
        :everyday(step) => story.play_everyday(step)
        :trouble(step) => story.play_trouble(step)
        :review(step) => story.play_review(step)
        :control(step) => story.play_control(step)
      }

      // A person's step changes no file, so the ledger is what the next round will go by.
      if turn.step is :review(_) | :control(_) { expect output("retries") == story.model.retries() }
      story.end_step(turn)
    }
  })
}

type EverydaySteps = List<Everyday> where it.size <= 20
type Turns = List<Turn> where it.size <= 20

test "any everyday story agrees with the model, a round at a time" (steps: EverydaySteps) {
  set_time_limit(120s)
  play(steps.map(step => Turn { step: :everyday(step), presence: :once }))
}

test "any story agrees with the model, whether or not the watcher stays running" (turns: Turns) {
  set_time_limit(120s)

  // Trouble tends to leave the retries paused, so this shows what the watcher would have sent.
  ending: [Step] = [:everyday(:defer_all), :review(:dismiss_all), :everyday(:defer_all)]
  play(turns + ending.map(step => Turn { step, presence: :running }))
}

test "a dismissed batch's receipt doesn't answer for another of its name that leaves unread" {
  steps: [Step] = [
    :everyday(:take_batch(0, false)),
    :trouble(:slip_through(:fresh, :c, false)),
    :everyday(:write_receipt(0, :deferred)),
    :review(:dismiss_all),
    :trouble(:slip_through(:reused(0), :c, true)),
  ]
  play(steps.map(step => Turn { step, presence: :running }))
}

// These are all about C and the latest batch's name, so they meet far more often than in any story.
const steps_on_one_name: List<Step> = [
  :trouble(:slip_through(:reused(0), :c, false)),
  :trouble(:slip_through(:reused(0), :c, true)),
  :trouble(:reuse_name(0, :c)),
  :everyday(:defer_all),
  :review(:dismiss_all),
  :review(:recover(0)),
  :review(:resolve(0, :deferred, false)),
]

test "every short story about a reused name agrees with the model" {
  set_time_limit(120s)
  var turns: List<Turn> = [Turn { step: :everyday(:take_batch(0, false)), presence: :once }]
  for _ in 0..4 {
    turns.push(Turn { step: each(steps_on_one_name), presence: :running })
  }

  play(turns)
}

const steps_on_copies: List<Step> = [
  :everyday(:defer_all),
  :trouble(:write_stray_receipt(0)),
  :review(:recover(0)),
  :review(:recover_wrongly(0, :a)),
  :review(:dismiss(0)),
]

test "every short story about an unread batch's copies agrees with the model" {
  set_time_limit(120s)
  var turns: List<Turn> = [
    Turn { step: :everyday(:take_batch(0, false)), presence: :once },
    Turn { step: :trouble(:slip_through(:fresh, :both, false)), presence: each(:running, :once) },
  ]
  for _ in 0..4 {
    turns.push(Turn { step: each(steps_on_copies), presence: :once })
  }

  play(turns)
}

const steps_on_retries: List<Step> = [
  :everyday(:defer_all),
  :everyday(:submit(:a)),
  :control(:set_limit(2)),
  :control(:hold(:a)),
  :control(:release(:both)),
  :control(:release_exhausted),
]

test "every short story about holds and the limit agrees with the model" {
  set_time_limit(120s)
  var steps: List<Step> = [:control(:set_limit(1)), :everyday(:defer_all)]
  for _ in 0..4 { steps.push(each(steps_on_retries)) }
  play(steps.map(step => Turn { step, presence: :running }))
}

const steps_on_sizes: List<Step> = [
  :everyday(:defer_all),
  :everyday(:write_receipt(1, :accepted)),
  :everyday(:cut_power),
  :control(:hold(:b)),
]

test "every short story about a retry's size agrees with the model" {
  set_time_limit(120s)
  presence = each(Presence.running, Presence.once)
  steps: [Step] = [:control(:set_limit(2)), :everyday(:submit(:c)), :everyday(:defer_all)]
  var turns = steps.map(step => Turn { step, presence, size: 1 })
  sizes: [SmallSize?] = [1, 2, 1, none]
  for size in sizes {
    turns.push(Turn { step: each(steps_on_sizes), presence, size })
  }

  play(turns)
}

// These pick from the first batch's attempts, since the hold keeps any retry from going.
const steps_on_answers: List<Step> = [
  :review(:resolve(0, :deferred, names_id: false)),
  :review(:resolve(0, :accepted, names_id: false)),
  :review(:resolve(0, :deferred, names_id: true)),
  :review(:settle(0, was_accepted: true)),
  :everyday(:write_receipt(0, :rejected)),
  :everyday(:write_receipt(1, :deferred)),
]

test "every short story about a person's answers agrees with the model" {
  set_time_limit(120s)
  var steps: List<Step> = [:control(:hold(:both)), :everyday(:take_batch(0, false))]
  for _ in 0..4 { steps.push(each(steps_on_answers)) }
  play(steps.map(step => Turn { step, presence: :once }))
}

const steps_on_resends: List<Step> = [
  :everyday(:submit(:a)),
  :everyday(:take_batch(0, false)),
  :everyday(:write_receipt(0, :rejected)),
  :review(:resolve(1, :deferred, names_id: false)),
]

test "every short story about a resend agrees with the model" {
  set_time_limit(120s)
  var steps: List<Step> = [:everyday(:take_batch(0, false))]
  for _ in 0..4 { steps.push(each(steps_on_resends)) }
  play(steps.map(step => Turn { step, presence: :once }))
}
