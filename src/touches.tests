// Tries which changes to a batch's file make it a second attempt.
import server/scenarios { HostProcess, read_file, start_command, wait }
import ./office {
  answer, append, link, output, put_in_outbox, remove, rename, rewrite, touch, waiting_batches,
  watch, with_office,
}

with scenarios

const batch = "A,x\nB,y\nEND 2\n"

fn let_it_act() { wait(3s) }

fn start() -> HostProcess {
  watcher = start_command("--ledger ledger {watch} --retry-after 0s --poll 1s")
  let_it_act()
  watcher
}

fn stop(watcher: HostProcess) {
  watcher.signal(:term)
  expect watcher.wait_for_exit(1s) == 143
}

fn write(name: Str, text: Str = batch) {
  put_in_outbox(name, text)
  let_it_act()
}

// The watcher gets no turn until all of `steps` are done.
fn at_once(watcher: HostProcess, steps: fn()) {
  watcher.signal(:stop)
  steps()
  watcher.signal(:cont)
  let_it_act()
}

fn send_receipt() {
  answer("m", "m,A,ACCEPTED m,B,DEFERRED")
  let_it_act()
}

fn take_and_answer() {
  let_it_act()
  remove("m")
  let_it_act()
  send_receipt()
}

fn expect_one_attempt() {
  expect output("status") == "A accepted\nB waiting\n"
  expect output("history A").count(" in m (") == 1
  expect read_file("outbox/retry-1.batch") == "B,y\nEND 1\n"
  expect output("investigate --after 0s") == "stuck retry-1: it's still in the outbox\n"
}

fn expect_two_attempts() {
  expect output("status") == "A unanswered\nB unanswered\n" and waiting_batches().is_empty()
  headings = output("investigate --after 0s").lines().map(line => copy line.cut(':').0)
  expect headings == ["partial m", "doubtful A"]
}

test "a batch whose time is set is one attempt, even after a restart" {
  with_office(() => {
    watcher = start()
    write("m.batch")
    touch("m.batch")
    let_it_act()
    if each(false, true) {
      stop(watcher)
      _ = start()
    }

    take_and_answer()
    expect_one_attempt()
  })
}

test "a batch that gains its last line ending and is renamed at once is one attempt" {
  with_office(() => {
    watcher = start()
    write("m.batch", batch.trim_end())
    at_once(watcher, () => {
      append("m.batch", each("\n", "\r\n"))
      rename("m.batch", "m.batch.done")
    })

    send_receipt()
    stop(watcher)
    _ = start()
    expect_one_attempt()
  })
}

test "a kept batch whose time is set is one attempt" {
  with_office(() => {
    _ = start()
    write("m.batch.kept")
    touch("m.batch.kept")
    let_it_act()
    link("m.batch.kept", "m.batch")
    take_and_answer()
    expect_one_attempt()
  })
}

test "a retry that's touched is one attempt" {
  with_office(() => {
    _ = start()
    write("m.batch")
    take_and_answer()
    touch("retry-1.batch")
    let_it_act()
    remove("retry-1")
    let_it_act()
    answer("retry", "retry-1,B,ACCEPTED")
    let_it_act()
    expect output("status") == "A accepted\nB accepted\n" and output("investigate --after 0s") == ""
  })
}

test "a batch that's removed and written again with the same bytes is two attempts" {
  with_office(() => {
    watcher = start()
    write("m.batch")
    is_stopped = each(false, true)
    watcher.signal(if is_stopped { :term } else { :stop })
    let_it_act()
    remove("m")
    put_in_outbox("m.batch", batch)
    if is_stopped { _ = start() } else { watcher.signal(:cont) }
    take_and_answer()
    expect_two_attempts()
  })
}

test "a batch whose lines are changed in place is two attempts" {
  with_office(() => {
    _ = start()
    write("m.batch")
    rewrite("m.batch", batch.replace("B,y", "B,z"))
    take_and_answer()
    expect_two_attempts()
  })
}
