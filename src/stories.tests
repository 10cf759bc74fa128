// Tries the rules in NOTES.md on the whole program: in generated stories, in crashes and in races.
import tasks
import server/scenarios { move_clock, power_loss, read_file, start_command, wait, write_file }
import ./office {
  answer, batch_of, command, defer_one, output, remove, rename, scan, submit, waiting_batches,
  watch, with_office,
}

with scenarios

table Id | text: Str {
  a      | "A"
  b      | "B"
}

table Word | in_receipt: Str {
  accepted | "ACCEPTED"
  rejected | "REJECTED"
  deferred | "DEFERRED"
}

// A number picks one of the things that the step could apply to, counting back from the latest.
type Step =
  | submit_both
  | submit_one(Id)
  | take_batch(u8, renames: Bool)
  | defer_all                // The older system has a bad day.
  | write_receipt(u8, Word)  // It may be late or repeated, or contradict another.
  | let_time_pass
  | cut_power

type Steps = List<Step> where it.size <= 20

// The model is a plain list of every time that an application was handed over.
data Handover { batch: Text, id: Text, is_taken: Bool = false, words: List<Word> = [] }

fn Handover.status(self) -> Str {
  for word in Word.all {
    if @words.has(word) { return word.name }
  }

  if @is_taken { "unanswered" } else { "waiting" }
}

fn status_in(model: [Handover], id: Str) -> Str? { model.last_where(one => one.id == id)?.status() }

fn should_resend(model: [Handover], id: Str) -> Bool {
  status_in(model, id) == "deferred" and model.all(one => {
    one.id != id or (one.is_taken and not one.words.is_empty() and not one.words.has(:accepted))
  })
}

fn take_batch(edit model: List<Handover>, batch: Str, renames: Bool) {
  if renames { rename("{batch}.batch", "{batch}.batch.taken") } else { remove(batch) }
  for edit one in model {
    if one.batch == batch { one.is_taken = true }
  }
}

fn write_receipt(edit one: Handover, name: Str, word: Word) {
  answer(name, "{one.batch},{one.id},{word.in_receipt}")
  one.words.push(word)
}

fn play(step: Step, number: Int, edit model: List<Handover>) {
  match step {
    :submit_both | :submit_one(_) => {
      ids = if step is :submit_one(id) { id.text } else { "A B" }
      submit("day-{number}", ids)
      for id in ids.words() { model.push(Handover { batch: "day-{number}", id }) }
    }
    :take_batch(pick, renames) => {
      waiting = waiting_batches().reversed()
      if not waiting.is_empty() {
        take_batch(edit model, waiting[pick % waiting.size], renames)
      }
    }
    :defer_all => {
      for batch in waiting_batches() { take_batch(edit model, batch, false) }
      for index in 0..model.size {
        if model[index].words.is_empty() {
          write_receipt(edit model[index], "{number}-{index}", :deferred)
        }
      }
    }
    :write_receipt(pick, word) => if not model.is_empty() {
      index = model.size - 1 - pick % model.size
      write_receipt(edit model[index], "{number}", word)
    }
    :let_time_pass => move_clock(24h)
    :cut_power => power_loss()
  }
}

test "any story agrees with a plain model" (steps: Steps) {
  set_time_limit(120s)
  with_office(() => {
    var model = List<Handover>()
    for number, step in [Step.submit_both][..] + steps {
      play(step, number, edit model)
      due = ["A", "B"].filter(id => should_resend(model, id))
      before = waiting_batches()
      _ = output("{watch} --once --retry-after 0s")

      rebuilt = waiting_batches().filter(batch => not before.has(batch))
      expect rebuilt.size == min(due.size, 1)
      for batch in rebuilt {
        expect read_file("outbox/{batch}.batch") == batch_of(due.join(" "))
        expect not model.any(one => one.batch == batch)
        for id in due { model.push(Handover { batch, id }) }
      }

      statuses = ["A", "B"].map(id => "{id} {status_in(model, id) else "lost"}\n")
      expect output("status") == statuses.join("")
    }

    move_clock(24h)
    listed = output("investigate").lines().map(line => copy line)
    for one in model {
      if one.status() != "unanswered" { continue }
      expect listed.any(
        line => line.contains(" {one.batch}: no receipt") and line.words().has(one.id)
      )
    }
  })
}

// The older system takes all that's waiting, and says nothing. Returns how many batches it took.
fn take_in_silence() -> Int {
  waiting = waiting_batches()
  for batch in waiting {
    expect read_file("outbox/{batch}.batch") == batch_of("A")
    remove(batch)
  }

  waiting.size
}

test "whatever fails during a retry, it's sent at most once, and is listed if it wasn't" {
  set_time_limit(120s)
  with_office(() => {
    defer_one()
    _ = simulate(() => command("{watch} --once"))
    var taken = take_in_silence()
    for _ in 0..2 {
      move_clock(24h * 1000)
      scan()
      taken += take_in_silence()
      power_loss()
    }

    scan()
    move_clock(24h)
    expect taken <= 1 and waiting_batches().is_empty()
    expect output("status") == "A unanswered\n"
    expect output("investigate") == "vanished retry-1: no receipt at all, for A\n"
    expect read_file("outbox/.rebuilding") is none
  })
}

test "whatever fails while clues are recorded, each application ends with its one status" {
  set_time_limit(120s)
  with_office(() => {
    submit("mon", "A B")
    scan()
    rename("mon.batch", "mon.batch.taken")
    submit("tue", "C")
    answer("first", "mon,A,ACCEPTED mon,B,REJECTED")
    _ = simulate(() => command("{watch} --once"))
    expect output("status").lines().map(line => line.cut(' ').0).starts_with(["A", "B"])

    scan()
    power_loss()
    expect output("status") == "A accepted\nB rejected\nC waiting\n"
    expect output("investigate") == ""

    // The others' files are as they left them.
    expect read_file("outbox/mon.batch.taken") == batch_of("A B")
    expect read_file("outbox/tue.batch") == batch_of("C")
    expect read_file("receipts/first.receipt") == "mon,A,ACCEPTED\nmon,B,REJECTED\n"
  })
}

test "two watchers and two people at once send an application once" {
  set_time_limit(120s)
  with_office(() => {
    submit("mon", "A")
    scan()
    remove("mon")
    scan()
    commands: [Str] = ["resolve mon --as resend", "{watch} --once"]
    _ = simulate(only: [], () => tasks.map_index(4, index => command(commands[index % 2])))
    scan()
    expect waiting_batches() == ["retry-1"] and take_in_silence() == 1
  })
}

test "a signal at any moment doesn't strand a retry" {
  with_office(() => {
    defer_one()
    watcher = start_command("--ledger ledger {watch}")
    wait(2ms * each(0..40))
    watcher.signal(:term)
    expect watcher.wait_for_exit(1m) == 143
    scan()
    expect waiting_batches() == ["retry-1"]
  })
}
