// Tries a watcher whose queue of reports has overflowed.
import sim
import server/scenarios { HostProcess, main_host, power_loss, read_file, wait }
import ./office {
  answer, batch_of, command, flash, leave_one_due, list, output, overflow_reports, paused,
  recover_copy, round_with_delay, start_watcher, submit, touch, waiting_batches, with_office,
}

with scenarios

const lost = "lost: the outbox changed too fast to follow, so a batch may have gone unnoticed\n"

// A is deferred, and is due five minutes after this returns.
fn start_with_one_deferred() -> HostProcess {
  leave_one_due()
  start_watcher("--retry-after 20m")
}

// The portal sends A again, where the watcher gets no report of it.
fn hide_batch(watcher: HostProcess) {
  watcher.signal(:stop)
  overflow_reports()
  flash("tue", "A")
}

fn lose_track(watcher: HostProcess) {
  hide_batch(watcher)
  wait(10m)
  watcher.signal(:cont)
  wait(1m)
}

fn expect_held() {
  expect waiting_batches().is_empty() and output("status") == "A deferred\n"
  expect list() == lost + paused
}

test "nothing is sent again after reports were lost, until a person has looked" {
  with_office(() => {
    watcher = start_with_one_deferred()
    for _ in 0..2 {
      lose_track(watcher)
      expect_held()
    }

    if each(true, false) { power_loss() } else { watcher.signal(:term) }
    wait(1s)
    round_with_delay()
    expect_held()

    expect command("dismiss mon --lost").exit_code == 2 and command("dismiss").exit_code == 2
    expect output("dismiss --lost") == ""
    round_with_delay()
    expect read_file("outbox/retry-1.batch") == batch_of("A")
    expect command("dismiss --lost").exit_code == 1
  })
}

test "a watcher that's told to stop still records that reports were lost" {
  with_office(() => {
    watcher = start_with_one_deferred()
    hide_batch(watcher)
    watcher.signal(:term)
    watcher.signal(:cont)
    expect watcher.wait_for_exit(1m) == 143
    expect_held()
  })
}

test "clues are still recorded during the pause, and a later overflow brings it back" {
  with_office(() => {
    watcher = start_with_one_deferred()
    lose_track(watcher)
    submit("wed", "B")
    answer("second", "mon,A,ACCEPTED")
    wait(1m)
    expect output("status") == "A accepted\nB waiting\n" and output("investigate") == lost + paused

    _ = output("dismiss --lost")
    wait(1m)
    expect output("investigate") == ""
    lose_track(watcher)
    expect output("investigate") == lost + paused
  })
}

test "dismissing a loss ends no other pause, and no other dismissal ends that one" {
  with_office(() => {
    watcher = start_with_one_deferred()
    flash("lost")
    wait(1s)
    lose_track(watcher)

    (first, left, second) = each(("--lost", "unread lost: ", "lost"), ("lost", "lost: ", "--lost"))
    _ = output("dismiss {first}")
    wait(1m)
    expect waiting_batches().is_empty() and output("investigate").starts_with(left)
    _ = output("dismiss {second}")
    wait(1m)
    expect waiting_batches() == ["retry-1"] and output("investigate") == ""
  })
}

test "a hidden batch that a person recovers keeps its application from being sent again" {
  with_office(() => {
    lose_track(start_with_one_deferred())
    expect recover_copy("tue", "A").exit_code == 0
    _ = output("dismiss --lost")
    wait(1m)
    expect waiting_batches().is_empty()
    expect list() == "vanished tue: no receipt at all, for A\n"
  })
}

// Lets a watcher that's held up run for just this long.
fn step(watcher: HostProcess, milliseconds: Int) {
  watcher.signal(:cont)
  wait(1ms * milliseconds)
  watcher.signal(:stop)
}

// A touch makes a survey read ahead, and only a loss makes it count the file a second time. So the
// log shows when the watcher knew, even if it hasn't said so yet.
fn shows_loss(log: Str) -> Bool {
  log.contains("too fast to follow") or log.contains("wed: read")
}

test "at whatever point the watcher learns of a loss, it's listed and no retry follows" {
  set_time_limit(120s)
  sim.set_max_delay(0ms)
  with_office(() => {
    submit("wed", "B")
    watcher = start_with_one_deferred()
    watcher.signal(:stop)
    wait(10m)

    is_told_to_stop = each(false, true)
    if is_told_to_stop { watcher.signal(:term) }
    step(watcher, 2 * each(0..8))
    touch("wed.batch")
    step(watcher, 2 * each(0..8))
    overflow_reports()
    step(watcher, each(10, 20, 60_000))
    watcher.signal(:kill)

    (before_retry, after_retry) = watcher.stderr().cut_text("retry-1: rebuilt")
    expect after_retry is none or not shows_loss(before_retry)
    if shows_loss(watcher.stderr()) { expect output("investigate").starts_with(lost) }
  })
}

test "a watcher that can't save the pause says so, and stops" {
  with_office(() => {
    watcher = start_with_one_deferred()
    hide_batch(watcher)
    main_host().set_disk_fault(:full)
    wait(10m)
    watcher.signal(:cont)
    expect watcher.wait_for_exit(1m) == 1 and waiting_batches().is_empty()
    expect watcher.stderr().contains("the pause for that couldn't be saved")
  })
}
