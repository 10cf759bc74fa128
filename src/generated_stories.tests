// Plays generated stories on the whole program, and compares it with the model after every step.
import server/scenarios { HostProcess, move_clock, power_loss, read_file, start_command, wait }
import ./model { Attempt, Lines, Model, Word, id_in }
import ./office {
  answer, command, output, put_in_outbox, remove, rename, waiting_batches, watch, with_office,
}

with scenarios

table Ids | text: Str {
  both    | "A B"
  a       | "A"
  b       | "B"
}

// A number picks one of the things that the step could apply to, counting back from the latest.
type Everyday =
  | submit(Ids)
  | take_batch(u8, renames: Bool)
  | defer_all                // The older system has a bad day.
  | write_receipt(u8, Word)  // It may be late or repeated, or contradict another.
  | let_time_pass
  | cut_power

type Review = resolve(u8, Word, names_id: Bool) | settle(u8, was_accepted: Bool)

type Step = everyday(Everyday) | review(Review)

// Where the watcher is during a step.
type Presence =
  | running
  | restarted  // It's killed before the step, and started after it.
  | once       // It's killed before the step, and does one round after it.

// One time that an application was really handed over, whatever the watcher knows of it.
data Trip {
  batch: Text,
  id: Text,
  words: List<Word> = [],
  is_vouched_for: Bool = false,  // A person has answered for it, and no acceptance has come since.
}

type Story {
  model: Model = Model {},
  trips: List<Trip> = [],
  watcher: HostProcess? = none,
  step_number: Int = 0,
  // The files that other programs have left, which have to stay as they are.
  files: Map<Text, Text> = Map(),
}

fn pick_from<T: Copy>(items: [T], pick: u8) -> T? {
  if items.is_empty() { none } else { copy items[items.size - 1 - pick % items.size] }
}

fn file_of(lines: Lines) -> Text { "{lines.join("\n")}\nEND {lines.size}\n" }

// Each step's lines differ, so that a retry shows which it has copied.
fn Story.new_lines(self, ids: Ids) -> Lines { ids.text.words().map(id => "{id},{@step_number}") }

fn Story.put(edit self, name: Str, text: Str) {
  put_in_outbox(name, text)
  @files["outbox/{name}"] = text
}

fn Story.hand_over(edit self, batch: Str, lines: Lines) {
  for line in lines { @trips.push(Trip { batch, id: id_in(line) }) }
}

fn Story.submit(edit self, batch: Str, lines: Lines) {
  @put("{batch}.batch", file_of(lines))
  @hand_over(batch, lines)
  @model.arrive(batch, lines)
}

fn Story.take_file(edit self, batch: Str, renames: Bool) {
  text = @files.swap_remove("outbox/{batch}.batch") else panic("only a waiting batch is taken")
  if not renames { return remove(batch) }

  rename("{batch}.batch", "{batch}.batch.{@step_number}")
  @files["outbox/{batch}.batch.{@step_number}"] = text
}

fn Story.take_batch(edit self, batch: Str, renames: Bool) {
  @take_file(batch, renames)
  @model.leave(batch)
}

fn Story.write_receipt(edit self, trip_index: Size, word: Word) {
  Trip { batch, id, .. } = copy @trips[trip_index]
  name = "{@step_number}-{trip_index}"
  line = "{batch},{id},{word.in_receipt}"
  answer(name, line)
  @files["receipts/{name}.receipt"] = "{line}\n"
  edit trip = @trips[trip_index]
  if word is :accepted and not trip.words.has(word) { trip.is_vouched_for = false }
  trip.words.push(word)
  @model.hear(batch, id, word)
}

fn Story.play_everyday(edit self, step: Everyday) {
  match step {
    :submit(ids) => @submit("day-{@step_number}", @new_lines(ids))
    :take_batch(pick, renames) => {
      if pick_from(waiting_batches(), pick) is some(batch) { @take_batch(batch, renames) }
    }
    :defer_all => {
      for batch in waiting_batches() { @take_batch(batch, false) }
      for index in 0..@trips.size {
        if @trips[index].words.is_empty() { @write_receipt(index, :deferred) }
      }
    }
    :write_receipt(pick, word) => @write_receipt(@trips.size - 1 - pick % @trips.size, word)
    :let_time_pass => move_clock(24h)
    :cut_power => {
      power_loss()
      @watcher = none
    }
  }
}

fn expect_command(arguments: Str, is_allowed: Bool) {
  expect command(arguments).exit_code == if is_allowed { 0 } else { 1 }
}

fn Story.vouch_for(edit self, is_meant: fn(Trip) -> Bool) {
  for edit trip in @trips {
    if is_meant(trip) { trip.is_vouched_for = true }
  }
}

fn Story.play_review(edit self, step: Review) {
  match step {
    :resolve(pick, word, names_id) => {
      Attempt { batch, id, .. } = pick_from(@model.attempts, pick) else return
      is_allowed = @model.resolve(batch, if names_id { id } else { none }, word)
      expect_command(
        "resolve {batch} {if names_id { id } else { "" }} --as {word.in_command}",
        is_allowed,
      )
      if is_allowed {
        @vouch_for(trip => trip.batch == batch and (trip.id == id or not names_id))
      }
    }
    :settle(pick, was_accepted) => {
      Attempt { id, .. } = pick_from(@model.attempts, pick) else return
      word: Word = if was_accepted { :accepted } else { :rejected }
      is_allowed = @model.settle(id, word)
      expect_command("settle {id} --as {word.in_command}", is_allowed)
      if is_allowed { @vouch_for(trip => trip.id == id) }
    }
  }
}

// Steps come halfway between rounds, so that each round sees all of one step.
fn Story.start_watcher(edit self) {
  @watcher = start_command("--ledger ledger {watch} --retry-after 0s --poll 1m")
  wait(30s)
}

fn Story.begin_step(edit self, presence: Presence) {
  @step_number += 1
  if presence is :running {
    if @watcher is none { @start_watcher() }
  } else if @watcher.take() is some(watcher) {
    watcher.signal(:kill)
    expect watcher.wait_for_exit(1s) == 137
  }
}

fn Story.end_step(edit self, presence: Presence) {
  if presence is :once {
    _ = output("{watch} --once --retry-after 0s")
  } else if @watcher is none {
    @start_watcher()
  } else {
    wait(1m)
  }

  @check_retry()
  expect output("status") == @model.statuses()
  expect listed_concerns() == @model.concerns()
  for path, text in @files { expect read_file(path) == text }
}

fn Story.check_retry(edit self) {
  due = @model.due()
  rebuilt = waiting_batches().filter(batch => not @files.has("outbox/{batch}.batch"))
  expect rebuilt.size == min(due.size, 1)
  for batch in rebuilt {
    expect read_file("outbox/{batch}.batch") == file_of(due)
    expect not @trips.any(trip => trip.batch == batch)

    // This doesn't ask the model, which could share a mistake with the program.
    for trip in @trips {
      if not due.any(line => id_in(line) == trip.id) { continue }
      expect trip.is_vouched_for or (not trip.words.is_empty() and not trip.words.has(:accepted))
    }

    @files["outbox/{batch}.batch"] = file_of(due)
    @hand_over(batch, due)
    @model.arrive(batch, due)
  }
}

// Returns the list in the model's form. concerns.tests covers what's doubtful.
fn listed_concerns() -> List<Text> {
  var concerns = List<Text>()
  for line in output("investigate --after 0s").lines() {
    heading = line.cut(':').0
    if heading.starts_with("doubtful ") { continue }

    ids = if line.contains(": no receipt") { line.cut_text(" for ").1 else "" } else { "" }
    concerns.push("{heading} {ids}".trim())
  }

  concerns.sorted()
}

data Turn { step: Step, presence: Presence }

fn play(turns: [Turn]) {
  with_office(() => {
    var story = Story {}
    for turn in [Turn { step: :everyday(:submit(:both)), presence: :once }][..] + turns {
      story.begin_step(turn.presence)
      match turn.step {
        :everyday(step) => story.play_everyday(step)
        :review(step) => story.play_review(step)
      }

      story.end_step(turn.presence)
    }
  })
}

type EverydaySteps = List<Everyday> where it.size <= 20
type Turns = List<Turn> where it.size <= 20

test "any everyday story agrees with the model, a round at a time" (steps: EverydaySteps) {
  set_time_limit(120s)
  play(steps.map(step => Turn { step: :everyday(step), presence: :once }))
}

test "any story agrees with the model, whether or not the watcher stays running" (turns: Turns) {
  set_time_limit(120s)
  play(turns)
}
