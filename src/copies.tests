// Tries a person who may supply the wrong copy of a batch, and receipts that may name a stray id.
import server/scenarios { CommandResult, read_file, wait }
import ./office {
  answer, batch_of, command, flash, list, output, recover_copy, remove, round, round_with_delay,
  start_watcher, submit, with_office,
}

with scenarios

fn expect_refusal(ids: Str, missing: Str) {
  journal = read_file("ledger/journal")
  stderr = "did-they-take-it: the copy lacks what receipts name for batch m: {missing}\n"
  expect recover_copy("m", ids) == CommandResult { exit_code: 1, stderr }
  expect read_file("ledger/journal") == journal
}

fn expect_retry(ids: Str) {
  round()
  expect read_file("outbox/retry-1.batch") == batch_of(ids)
  expect list() == "stuck retry-1: it's still in the outbox\n"
}

fn hear(receipt: Str, lines: Str) {
  answer(receipt, lines)
  round_with_delay()
}

test "a wrong copy is refused, so the right one strands nothing" {
  with_office(() => {
    hear("first", "m,A,ACCEPTED m,B,DEFERRED m,C,DEFERRED")
    expect_refusal("A B", missing: "C")
    expect_refusal("B", missing: "A C")
    expect recover_copy("m", "A B C") == CommandResult {}
    expect_retry("B C")
  })
}

test "a stray id counts against the true copy until the batch is dismissed" {
  with_office(() => {
    was_read = each(true, false)
    if was_read {
      submit("m", "A B")
      round_with_delay()
      remove("m")
    }

    hear("first", "m,A,ACCEPTED m,B,DEFERRED m,Z,REJECTED")
    expect_refusal("A B", missing: "Z")
    _ = output("dismiss m")
    expect recover_copy("m", "A B").exit_code == if was_read { 1 } else { 0 }
    expect_retry("B")
  })
}

test "a stray id that comes after a dismissal can be dismissed too" {
  with_office(() => {
    hear("first", "m,A,DEFERRED")
    _ = output("dismiss m")
    hear("second", "m,Z,REJECTED")
    expect_refusal("A", missing: "Z")
    _ = output("dismiss m")
    expect command("dismiss m").exit_code == 1 and recover_copy("m", "A") == CommandResult {}
    expect_retry("A")
  })
}

test "of several batches that left unread under one name, only the last copy can be refused" {
  with_office(() => {
    watcher = start_watcher()
    watcher.signal(:stop)
    for _ in 0..2 { flash("m") }
    watcher.signal(:cont)
    answer("first", "m,A,ACCEPTED m,B,ACCEPTED")
    wait(1m)
    expect recover_copy("m", "A") == CommandResult {}
    expect_refusal("C", missing: "B")
    expect recover_copy("m", "B") == CommandResult {} and list() == ""
  })
}
