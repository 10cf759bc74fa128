// These tests leave the watcher running.
import server/scenarios { becomes_true, consistently, read_file, wait }
import ./office {
  answer, batch_of, command, defer_one, flash, output, remove, rename, start_watcher, submit,
  waiting_batches, watch, with_office,
}

with scenarios

test "the watcher reads a batch at once, and retries in its own time" {
  with_office(() => {
    watcher = start_watcher()
    submit("mon", "A B")
    wait(100ms)
    remove("mon")
    answer("first", "mon,A,ACCEPTED mon,B,DEFERRED")
    wait(14m)
    expect waiting_batches().is_empty()
    wait(2m)
    expect read_file("outbox/retry-1.batch") == batch_of("B")

    rename("retry-1.batch", "retry-1.batch.taken")
    answer("second", "retry-1,B,ACCEPTED")
    wait(11s)
    expect output("status") == "A accepted\nB accepted\n"
    expect not watcher.stderr().contains("before it could be read")

    watcher.signal(:term)
    expect watcher.wait_for_exit(1s) == 143
  })
}

test "a batch that's taken too quickly to read is noticed, and holds up retries" {
  with_office(() => {
    submit("mon", "A")
    watcher = start_watcher()
    remove("mon")
    answer("first", "mon,A,DEFERRED")
    wait(1s)

    batch = each("tue", "mon")
    flash(batch)
    wait(20m)
    expect watcher.stderr().contains("batch {batch}: left before it could be read")
    expect waiting_batches().is_empty()
  })
}

test "a second watcher refuses to start" {
  with_office(() => {
    _ = start_watcher()
    second = command("{watch} --once")
    expect second.exit_code == 1 and second.stderr.contains("another watcher is using")
  })
}
