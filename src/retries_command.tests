// Tries what `retries` prints, and compares it with what the watcher then does.
import time
import server/scenarios { move_clock, read_file, start_command, wait }
import ./office {
  answer, command, kill, output, remove, round, round_with_delay, start_watcher, turn_away,
  turn_away_and_round, waiting_batches, watch, with_batch, with_office,
}

with scenarios

test "only the deferred are printed, in the order of `status`, with any reason" {
  with_batch("D,x C,x B,x A,x E,x", () => {
    answer("first", "m,A,DEFERRED,too\u{1b}busy m,B,ACCEPTED m,D,DEFERRED m,E,REJECTED,no")
    round()
    expect output("retries") == "D 0/10 blocked\nA 0/10 blocked: too\u{fffd}busy\n"
  })
}

test "an unanswered retry counts, and a release doesn't end a pause" {
  with_batch("A,x", () => {
    _ = output("limit 1")
    turn_away_and_round("m")
    remove("retry-1")
    answer("odd", "garbage")
    round()
    _ = output("resolve retry-1 --as resend")
    expect output("retries") == "A 1/1 exhausted\n"

    _ = output("release A")
    expect output("retries") == "A 0/1 paused\n"
    round()
    expect waiting_batches().is_empty()

    _ = output("dismiss odd.receipt")
    expect output("retries") == "A 0/1 due\n"
    round()
    expect waiting_batches() == ["retry-2"]
  })
}

test "an application with no copy is blocked, with a pause or without" {
  with_office(() => {
    answer("first", "m,A,DEFERRED,busy")
    round()
    if each(true, false) { _ = output("dismiss m") }
    expect output("retries") == "A 0/10 blocked: busy\n"
  })
}

// Returns the latest time in A's history.
fn last_news() -> Moment {
  times = output("history A").lines()[1..].filter_map(line => time.parse(line.trim().cut(' ').0))
  times.max() else panic("a history has an attempt")
}

test "the delay runs from the departure or the receipt, and doubles by the count" {
  with_batch("A,x", () => {
    is_receipt_first = each(true, false)
    for (batch, count, delay) in [("m", 0, 15m), ("retry-1", 1, 30m)] {
      if is_receipt_first { answer(batch, "{batch},A,DEFERRED") } else { remove(batch) }
      round_with_delay()
      move_clock(1h)
      if is_receipt_first { remove(batch) } else { answer(batch, "{batch},A,DEFERRED") }
      round_with_delay()

      move_clock(delay - 5s)
      round_with_delay()
      expect output("retries") == "A {count}/10 at {last_news() + delay}\n"
      move_clock(5s)
      expect output("retries") == "A {count}/10 due\n"
      round_with_delay()
      expect waiting_batches() == ["retry-{count + 1}"]
    }
  })
}

test "a release shortens the delay, and doesn't skip it" {
  with_batch("A,x", () => {
    _ = output("limit 1")
    turn_away_and_round("m")
    turn_away("retry-1")
    round_with_delay()
    end = last_news() + 15m
    _ = output("release A")
    expect output("retries") == "A 0/1 at {end}: busy\n"
  })
}

test "the delay is that of the last watcher to start, and not of one that was refused" {
  with_batch("A,x", () => {
    turn_away("m")
    round("--retry-after 1h")
    expect output("retries") == "A 0/10 at {last_news() + 1h}: busy\n"

    _ = start_watcher()
    expect command("{watch} --once --retry-after 0s").exit_code == 1
    expect output("retries") == "A 0/10 at {last_news() + 15m}: busy\n"
  })
}

test "a hold and a release take effect under a running watcher, and outlast a kill" {
  with_batch("A,x", () => {
    arguments = "--ledger ledger {watch} --retry-after 2s --poll 100ms"
    watcher = start_command(arguments)
    turn_away("m")
    wait(500ms)
    expect output("retries") == "A 0/10 at {last_news() + 2s}: busy\n"

    _ = output("hold A --why ask")
    wait(3s)
    expect waiting_batches().is_empty()
    kill(watcher)
    _ = start_command(arguments)
    wait(3s)
    expect waiting_batches().is_empty()

    _ = output("release A")
    wait(1s)
    expect read_file("outbox/retry-1.batch") == "A,x\nEND 1\n"
  })
}
