// Tries a watcher that has fallen behind the kernel's reports.
import server/scenarios { HostProcess, wait }
import ./office {
  flash, leave_one_due, output, start_watcher, submit, waiting_batches, with_office,
}

with scenarios

// Returns a watcher that's held up, with A all but due.
fn start_held_up() -> HostProcess {
  leave_one_due()
  watcher = start_watcher("--retry-after 20m")
  watcher.signal(:stop)
  watcher
}

fn submit_many(count: Int) {
  for number in 0..count { submit("day-{number}", "X{number}") }
}

test "a batch that left unread behind many others holds up the retries" {
  with_office(() => {
    watcher = start_held_up()
    submit_many(1500)
    flash("tue")
    wait(10m)
    watcher.signal(:cont)
    wait(1m)
    expect not waiting_batches().has("retry-1")
  })
}

test "a batch that left unread behind many others is listed, even if the watcher is told to stop" {
  with_office(() => {
    watcher = start_held_up()
    submit_many(1500)
    flash("tue")
    watcher.signal(:term)
    watcher.signal(:cont)
    expect watcher.wait_for_exit(1m) == 143
    expect output("investigate").starts_with("unread tue: ")
  })
}

// How many files come and go that have nothing to do with the unread batch.
table Noise | files: Int {
  quiet     | 0
  some_work | 30
  busy      | 300
  swamped   | 1000
}

fn make(noise: Noise) {
  for _ in 0..noise.files { flash(".noise") }
}

type Milliseconds = Int where 0 <= it <= 60

test "a batch that left unread counts, however far behind the watcher is and whatever it does next" (
  noise: (Noise, Noise),
  is_told_to_stop: Bool,
  head_start: Milliseconds,
) {
  set_time_limit(120s)
  with_office(() => {
    watcher = start_held_up()
    make(noise.0)
    flash("tue")
    make(noise.1)
    wait(10m)
    watcher.signal(:cont)
    wait(1ms * head_start)
    if is_told_to_stop { watcher.signal(:term) }
    wait(1m)
    expect waiting_batches().is_empty() and output("investigate").starts_with("unread tue: ")
  })
}
