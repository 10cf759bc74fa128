// Tries a watcher that has fallen behind the kernel's reports.
import server/scenarios { HostProcess, start_command, wait }
import ./office { defer_one, flash, output, submit, waiting_batches, watch, with_office }

with scenarios

// Returns a watcher that's held up, with A all but due.
fn start_held_up() -> HostProcess {
  defer_one()
  watcher = start_command("--ledger ledger {watch} --retry-after 20m")
  wait(1s)
  watcher.signal(:stop)
  watcher
}

fn submit_many(count: Int) {
  for number in 0..count { submit("day-{number}", "X{number}") }
}

test "a batch that left unread behind many others holds up the retries" {
  with_office(() => {
    watcher = start_held_up()
    submit_many(1500)
    flash("tue")
    wait(10m)
    watcher.signal(:cont)
    wait(1m)
    expect not waiting_batches().has("retry-1")
  })
}

test "a batch that left unread behind many others is listed, even if the watcher is told to stop" {
  with_office(() => {
    watcher = start_held_up()
    submit_many(1500)
    flash("tue")
    watcher.signal(:term)
    watcher.signal(:cont)
    expect watcher.wait_for_exit(1m) == 143
    expect output("investigate").starts_with("unread tue: ")
  })
}
