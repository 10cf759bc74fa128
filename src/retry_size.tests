// Tries `--retry-size` on the whole program.
import server/scenarios { read_file, wait }
import ./office {
  answer, command, contents_of, list, output, remove, round, start_watcher, submit, turn_away,
  waiting_batches, watch, with_batch,
}

with scenarios

// Does a round, and returns the name and the contents of each batch that it sends.
fn sent_by_round(options: Str = "--retry-size 2") -> Text {
  earlier = waiting_batches()
  round("--retry-after 0s {options}")
  sent = waiting_batches().filter(batch => not earlier.has(batch))
  sent.map(batch => "{batch}: {contents_of("outbox/{batch}.batch")}").join("")
}

test "each round sends one retry of the size, without waiting to fill it or see it taken" {
  with_batch("A,x B,x C,x D,x E,x", () => {
    turn_away("m")
    expect sent_by_round() == "retry-1: A,x\nB,x\nEND 2\n"
    expect output("status C D E") == "C deferred\nD deferred\nE deferred\n"
    expect list() == "stuck retry-1: it's still in the outbox\n"
    expect output("retries") == "C 0/10 due: busy\nD 0/10 due: busy\nE 0/10 queued: busy\n"

    expect sent_by_round() == "retry-2: C,x\nD,x\nEND 2\n"
    expect output("retries") == "E 0/10 due: busy\n"
    expect sent_by_round() == "retry-3: E,x\nEND 1\n"
    expect sent_by_round() == ""
  })
}

test "a retry takes the first in the order of `status`" {
  with_batch("C,x A,x B,x", () => {
    remove("m")
    answer("m", "m,B,DEFERRED,busy m,A,DEFERRED,busy m,C,DEFERRED,busy")
    expect sent_by_round() == "retry-1: C,x\nA,x\nEND 2\n"
    expect sent_by_round() == "retry-2: B,x\nEND 1\n"
  })
}

test "one that's held takes up no place" {
  with_batch("A,x B,x C,x", () => {
    _ = output("hold A --why ask")
    turn_away("m")
    expect sent_by_round() == "retry-1: B,x\nC,x\nEND 2\n"
    expect sent_by_round() == ""
  })
}

test "a late receipt stops one that was left over" {
  with_batch("A,x B,x C,x", () => {
    turn_away("m")
    expect sent_by_round() == "retry-1: A,x\nB,x\nEND 2\n"
    answer("late", "m,C,ACCEPTED")
    expect sent_by_round() == "" and output("status C") == "C accepted\n"
  })
}

test "being left over uses up no retry" {
  with_batch("A,x B,x C,x", () => {
    _ = output("limit 1")
    turn_away("m")
    for index, id in ["A", "B", "C"] {
      expect sent_by_round("--retry-size 1") == "retry-{index + 1}: {id},x\nEND 1\n"
      expect not list().contains("exhausted")
    }
  })
}

test "a round without a size sends all that was left over" {
  with_batch("A,x B,x C,x D,x E,x", () => {
    turn_away("m")
    expect sent_by_round() == "retry-1: A,x\nB,x\nEND 2\n"
    expect sent_by_round(each("", "--retry-size {Int.max_value()}"))
      == "retry-2: C,x\nD,x\nE,x\nEND 3\n"
  })
}

test "a size has to be a whole number from 1 up" {
  with_batch("A,x", () => {
    turn_away("m")
    size = each("0", "x", "1.5", "-1", "''", "")
    expect command("{watch} --once --retry-after 0s --retry-size {size}").exit_code == 2
    expect waiting_batches().is_empty()
  })
}

test "the poll sets the pace, and being left over doesn't start the delay again" {
  with_batch("A,x B,x C,x", () => {
    turn_away("m")
    _ = start_watcher("--retry-after 150s --poll 1m --retry-size 1")
    wait(29s)  // Each check then comes halfway between two rounds.
    for minute, count in [0, 0, 1, 2, 3, 3] {
      submit("day-{minute}", "X{minute} Y{minute}")  // This wakes the watcher between rounds.
      wait(1m)
      expect waiting_batches().count(batch => batch.starts_with("retry-")) == count
    }
  })
}

test "`retries` goes by the size of the last watcher to start, and not of one that was refused" {
  with_batch("A,x B,x C,x D,x", () => {
    turn_away("m")
    _ = start_watcher("--retry-after 0s --poll 1h --retry-size 1")
    expect command("{watch} --once --retry-size 3").exit_code == 1
    expect output("retries") == "B 0/10 due: busy\nC 0/10 queued: busy\nD 0/10 queued: busy\n"

    _ = output("hold B --why ask")
    expect output("retries") == "B 0/10 held: busy\nC 0/10 due: busy\nD 0/10 queued: busy\n"
  })
}

test "a watcher only adds its size to the journal if that has changed" {
  with_batch("A,x", () => {
    for (options, is_new) in [
      ("", false),
      ("--retry-size 2", true),
      ("--retry-size 2", false),
      ("", true),
    ] {
      journal = read_file("ledger/journal")
      _ = sent_by_round(options)
      expect (read_file("ledger/journal") != journal) == is_new
    }
  })
}
