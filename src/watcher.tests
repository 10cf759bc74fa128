// These tests leave the watcher running.
import io
import unix { SignalKind }
import server/scenarios { read_file, run_command, wait, write_file }
import ./office {
  answer, batch_of, command, flash, leave_one_due, link, on_disk, output, recover_copy, remove,
  rename, round, round_with_delay, start_watcher, stop, submit, waiting_batches, watch, with_office,
}

with scenarios

test "the watcher reads a batch at once, and retries in its own time" {
  with_office(() => {
    watcher = start_watcher()
    submit("mon", "A B")
    wait(100ms)
    remove("mon")
    answer("first", "mon,A,ACCEPTED mon,B,DEFERRED")
    wait(14m)
    expect waiting_batches().is_empty()
    wait(2m)
    expect read_file("outbox/retry-1.batch") == batch_of("B")

    rename("retry-1.batch", "retry-1.batch.taken")
    answer("second", "retry-1,B,ACCEPTED")
    wait(11s)
    expect output("status") == "A accepted\nB accepted\n"
    expect not watcher.stderr().contains("before it could be read")

    stop(watcher)
  })
}

test "a batch that's taken too quickly to read is noticed, and holds up retries" {
  with_office(() => {
    submit("mon", "A")
    watcher = start_watcher()
    remove("mon")
    answer("first", "mon,A,DEFERRED")
    wait(1s)

    batch = each("tue", "mon")
    flash(batch)
    wait(20m)
    expect watcher.stderr().contains("batch {batch}: left before it could be read")
    expect waiting_batches().is_empty()
  })
}

test "a second watcher refuses to start" {
  with_office(() => {
    _ = start_watcher()
    second = command("{watch} --once")
    expect second.exit_code == 1 and second.stderr.contains("another watcher is using")
  })
}

test "so does one with another ledger, on the same outbox" {
  with_office(() => {
    _ = start_watcher()
    expect run_command("--ledger other init").exit_code == 0
    second = run_command("--ledger other {watch} --once --retry-after 0s")
    expect second.exit_code == 1 and second.stderr.contains("another watcher is using outbox")
  })
}

test "a watcher stops if its outbox is moved" {
  with_office(() => {
    watcher = start_watcher()
    on_disk(() => io.rename("outbox", "elsewhere"))
    expect watcher.wait_for_exit(1s) == 1
    expect watcher.stderr().contains("the outbox was moved or removed")
  })
}

test "a watcher ends by the signal that it's sent" {
  with_office(() => {
    watcher = start_watcher()
    (signal, number) = each((SignalKind.hup, 1), (SignalKind.int, 2), (SignalKind.term, 15))
    watcher.signal(signal)
    expect watcher.wait_for_exit(1s) == 128 + number
  })
}

test "a watcher only adds its delay to the journal if that has changed" {
  with_office(() => {
    for (delay, is_new) in [("15m", false), ("1500us", true), ("1500us", false), ("15m", true)] {
      journal = read_file("ledger/journal")
      round("--retry-after {delay}")
      expect (read_file("ledger/journal") != journal) == is_new
    }
  })
}

test "a reused name is noticed, however the first batch left while the watcher was stopped" {
  with_office(() => {
    submit("mon", "A")
    way = each("removed", "renamed", "renamed unread", "removed unread")
    if not way.ends_with("unread") { round_with_delay() }
    if way.starts_with("removed") { remove("mon") } else { rename("mon.batch", "mon.batch.taken") }
    answer("first", "mon,A,DEFERRED")
    _ = start_watcher()
    if way == "removed unread" { expect recover_copy("mon", "A").exit_code == 0 }

    flash("mon")
    wait(20m)
    expect waiting_batches().is_empty() and output("investigate").starts_with("unread mon: ")
  })
}

test "one renamed file doesn't account for two batches that left unread" {
  with_office(() => {
    leave_one_due()
    write_file("outbox/tue.batch", "A,cut short")
    round_with_delay()
    watcher = start_watcher()
    remove("tue")
    wait(1s)

    // The watcher may come upon the renamed file before the report of its rename, or after.
    if each(true, false) { watcher.signal(:stop) }
    flash("tue", renamed_to: "tue.batch.taken")
    watcher.signal(:cont)
    wait(1m)
    expect output("status Z") == "Z unanswered\n"
    expect waiting_batches().is_empty() and output("investigate").starts_with("unread tue: ")

    _ = output("dismiss tue")
    wait(1m)
    expect waiting_batches() == ["retry-1"]
  })
}

test "a kept batch that's seen half written is still one attempt" {
  with_office(() => {
    watcher = start_watcher()
    write_file("outbox/mon.batch.kept", "A,det")
    wait(1s)
    expect output("investigate").starts_with("unread mon: ")

    if each(true, false) { watcher.signal(:stop) }
    write_file("outbox/mon.batch.kept", batch_of("A"))
    link("mon.batch.kept", "mon.batch")
    wait(1s)
    remove("mon")
    watcher.signal(:cont)
    answer("first", "mon,A,DEFERRED")
    wait(20m)
    expect read_file("outbox/retry-1.batch") == batch_of("A") and output("investigate") == ""
  })
}

test "a reused name that was read isn't called unread, if it's found gone before that's reported" {
  with_office(() => {
    _ = start_watcher()
    submit("mon", "A")
    wait(1s)
    remove("mon")
    for batch in ["mon", "tue", "wed"] {
      wait(1s)
      submit(batch, "B")
    }

    // The watcher is still busy with the others when mon leaves.
    wait(1s)
    for batch in ["tue", "wed"] { remove(batch) }
    wait(2ms * each(0..20))
    remove("mon")
    wait(1s)
    expect output("investigate") == ""
  })
}
