// Tries the rules in NOTES.md on the whole program: in crashes and in races.
import tasks
import server/scenarios { move_clock, power_loss, read_file, start_command, wait }
import ./office {
  answer, batch_of, command, contents_of, leave_one_due, list, output, remove, rename, round,
  round_with_delay, submit, turn_away, waiting_batches, watch, with_batch, with_office,
}

with scenarios

// The older system takes all that's waiting, and says nothing. Returns how many batches it took.
fn take_in_silence() -> Int {
  waiting = waiting_batches()
  for batch in waiting {
    expect read_file("outbox/{batch}.batch") == batch_of("A")
    remove(batch)
  }

  waiting.size
}

test "whatever fails during a retry, it's sent at most once, and is listed if it wasn't" {
  set_time_limit(120s)
  with_office(() => {
    leave_one_due()
    _ = simulate(() => command("{watch} --once"))
    var taken = take_in_silence()
    for _ in 0..2 {
      move_clock(24h * 1000)
      round_with_delay()
      taken += take_in_silence()
      power_loss()
    }

    round_with_delay()
    move_clock(24h)
    expect taken <= 1 and waiting_batches().is_empty()
    expect output("status") == "A unanswered\n"
    expect output("investigate") == "vanished retry-1: no receipt at all, for A\n"
    expect read_file("outbox/.rebuilding") is none
  })
}

test "whatever fails while clues are recorded, each application ends with its one status" {
  set_time_limit(120s)
  with_office(() => {
    submit("mon", "A B")
    round_with_delay()
    rename("mon.batch", "mon.batch.taken")
    submit("tue", "C")
    answer("first", "mon,A,ACCEPTED mon,B,REJECTED")
    _ = simulate(() => command("{watch} --once"))
    expect output("status").lines().map(line => line.cut(' ').0).starts_with(["A", "B"])

    round_with_delay()
    power_loss()
    expect output("status") == "A accepted\nB rejected\nC waiting\n"
    expect output("investigate") == ""

    // The others' files are as they left them.
    expect read_file("outbox/mon.batch.taken") == batch_of("A B")
    expect read_file("outbox/tue.batch") == batch_of("C")
    expect read_file("receipts/first.receipt") == "mon,A,ACCEPTED\nmon,B,REJECTED\n"
  })
}

test "two watchers and two people at once send an application once" {
  set_time_limit(120s)
  with_office(() => {
    submit("mon", "A")
    round_with_delay()
    remove("mon")
    round_with_delay()
    commands: [Str] = ["resolve mon --as resend", "{watch} --once"]
    _ = simulate(only: [], () => tasks.map_index(4, index => command(commands[index % 2])))
    round_with_delay()
    expect waiting_batches() == ["retry-1"] and take_in_silence() == 1
  })
}

test "a signal at any moment doesn't strand a retry" {
  with_office(() => {
    leave_one_due()
    watcher = start_command("--ledger ledger {watch}")
    wait(2ms * each(0..40))
    watcher.signal(:term)
    expect watcher.wait_for_exit(1m) == 143
    round_with_delay()
    expect waiting_batches() == ["retry-1"]
  })
}

test "whatever fails, what's held isn't sent, and the rest has no more retries than the limit" {
  set_time_limit(120s)
  with_office(() => {
    submit("mon", "A B")
    round_with_delay()
    _ = output("limit 1")
    _ = output("hold B --why ask")
    remove("mon")
    answer("first", "mon,A,DEFERRED mon,B,DEFERRED")
    _ = simulate(() => command("{watch} --once --retry-after 0s"))
    var taken = take_in_silence()
    power_loss()
    for _ in 0..2 {
      move_clock(24h * 1000)  // A fault may have set the clock back, which puts the retry off.
      round()
      taken += take_in_silence()
      answer("second", "retry-1,A,DEFERRED")
    }

    round()
    expect taken <= 1 and waiting_batches().is_empty()
    expect output("retries") == "A 1/1 exhausted\nB 0/1 held\n"
  })
}

test "a hold that races a round either keeps the application back, or says that it's too late" {
  set_time_limit(120s)
  with_office(() => {
    leave_one_due()
    head_start = 10ms * each(0..12)
    commands: [Str] = ["{watch} --once", "hold A --why ask"]
    ran = simulate(only: [], () => tasks.map_index(2, index => {
      if index == 1 { wait(head_start) }
      command(commands[index])
    }))

    expect ran.all(one => one.exit_code == 0)
    round_with_delay()
    expect ran[1].stdout == if take_in_silence() == 1 { "A is already in retry-1\n" } else { "" }
  })
}

test "two people who release an application at once restart its count once" {
  set_time_limit(120s)
  with_office(() => {
    leave_one_due()
    _ = output("hold A --why ask")
    commands: [Str] = ["release A", "{watch} --once", "release A"]
    ran = simulate(only: [], () => tasks.map_index(3, index => command(commands[index])))
    round_with_delay()
    expect ran.map(one => one.exit_code).sorted() == [0, 0, 1] and take_in_silence() == 1
    expect output("history A").count("released") == 1
  })
}

// The older system takes all that's waiting, and says nothing. Returns the ids in each batch.
fn take_ids() -> List<Text> {
  waiting_batches().map(batch => {
    lines = contents_of("outbox/{batch}.batch").lines().filter(line => line.has(','))
    remove(batch)
    lines.map(line => line.cut(',').0).join(" ")
  })
}

const sized_round = "{watch} --once --retry-after 0s --retry-size 2"

test "whatever fails as retries are split, none is too large, and nothing is lost or sent twice" {
  set_time_limit(120s)
  with_batch("A,x B,x C,x D,x E,x", () => {
    turn_away("m")
    _ = simulate(() => command(sized_round))
    var taken = take_ids()
    for _ in 0..4 {
      power_loss()
      move_clock(24h * 1000)  // A fault may have set the clock back, which puts the retry off.
      _ = output(sized_round)
      taken += take_ids()
    }

    // The first may have been recorded and never renamed, and is listed all the same.
    expect taken == ["A B", "C D", "E"] or taken == ["C D", "E"]
    _ = output(sized_round)
    expect list() == """
      vanished retry-1: no receipt at all, for A B
      vanished retry-2: no receipt at all, for C D
      vanished retry-3: no receipt at all, for E

      """
  })
}

test "two watchers that start at once each keep to their own size" {
  set_time_limit(120s)
  with_batch("A,x B,x C,x D,x", () => {
    turn_away("m")
    head_start = 20ms * each(0..12)
    ran = simulate(only: [], () => tasks.map_index(2, index => {
      if index == 1 { wait(head_start) }
      command("{watch} --once --retry-after 0s --retry-size {index + 1}")
    }))

    taken = take_ids()
    match (ran[0].exit_code, ran[1].exit_code) {
      (0, 0) => expect taken == ["A", "B C"] or taken == ["A B", "C"]
      (0, 1) => expect taken == ["A"]
      (1, 0) => expect taken == ["A B"]
      else => panic("one of them gets the locks")
    }
  })
}
