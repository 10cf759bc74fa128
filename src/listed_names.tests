// Tries receipts that name a batch in a way that a person can't type.
import shlex
import server/scenarios { read_file, write_file }
import ./sample_events { answered }
import ./journal
import ./office { command, list, on_disk, output, paused, remove, round, with_batch, with_office }

with scenarios

// Records an answer as an older version would have, whatever its batch's name.
fn record_acceptance(batch: Str) {
  on_disk(() => {
    {
      var saved = journal.open("ledger")
      _ = saved.change((edit draft) => draft.add(answered(batch, "B", :accepted)))
    } catch e {
      panic("the journal can be changed: {e}")
    }
  })
}

fn dismiss(name: Str) -> Int { Int(command(shlex.join(["dismiss", "--", name])).exit_code) }

test "junk before a batch's name makes its receipt flawed, until that's mended" {
  with_batch("A,x B,y", () => {
    remove("m")
    junk = each("\0\0\0\0", "\t", "\u{feff}")
    write_file("receipts/1.receipt", "m,A,DEFERRED,busy\n{junk}m,B,ACCEPTED\n")
    round()
    expect output("status") == "A deferred\nB unanswered\n"
    expect list().lines().map(line => line.cut(':').0)
      == ["flawed 1.receipt", "partial m", "paused"]

    write_file("receipts/1.receipt", "m,A,DEFERRED,busy\nm,B,ACCEPTED\n")
    round()
    expect output("status B") == "B accepted\n"
      and read_file("outbox/retry-1.batch") == "A,x\nEND 1\n"
    expect list() == "stuck retry-1: it's still in the outbox\n"
  })
}

test "batches that a ledger already has are dismissed as they're printed, one at a time" {
  with_batch("A,x B,y", () => {
    remove("m")
    for batch in ["\0\0\0\0m", "\0\t\0\0m"] { record_acceptance(batch) }
    write_file("receipts/1.receipt", "m,A,DEFERRED,busy\nm,B,ACCEPTED\n")
    printed = "{"\u{fffd}".repeat(4)}m"
    for count in [2, 1] {
      round()
      expect list().count("unread {printed}: ") == count
        and read_file("outbox/retry-1.batch") is none
      expect dismiss(printed) == 0
    }

    expect dismiss(printed) == 1
    round()
    expect read_file("outbox/retry-1.batch") == "A,x\nEND 1\n"
  })
}

// This is what Linux allows.
fn can_be_argument(text: Str) -> Bool { not text.has('\0') and text.size < 128 * 1024 }

// Gives `dismiss` just what the list prints, for each batch or receipt that holds up the retries.
fn expect_pause_can_end() {
  round()
  for line in list().lines() {
    (kind, some(rest)) = line.cut(' ') else panic("a line has several words")
    if kind is not "unread" | "flawed" { continue }
    name = rest.cut_last_text(": ").0
    expect can_be_argument(name) and dismiss(name) == 0
  }

  round()
  expect not list().lines().any(line => line.starts_with("paused: "))
}

fn check_name(batch: Str, is_in_old_ledger: Bool) {
  with_office(() => {
    if is_in_old_ledger { record_acceptance(batch) }
    write_file("receipts/1.receipt", "\n{batch},B,ACCEPTED\n")
    expect_pause_can_end()
  })
}

test "a person can end the pause, whatever a receipt names" (batch: Text, is_in_old_ledger: Bool) {
  set_time_limit(120s)
  check_name(batch, is_in_old_ledger)
}

test "nor does it matter how odd or long the name is" {
  set_time_limit(120s)
  piece = each("m", "\0", "\u{85}", "\u{feff}", "\u{202e}", "\u{fffd}", " ", "-", ": ")
  check_name(piece.repeat(each(1, 2, 128 * 1024 - 1, 128 * 1024)), each(false, true))
}

test "nor what the receipt itself is called" {
  with_office(() => {
    write_file("receipts/{each("\t", "\n", "\u{202e}", "-")}.receipt", "garbage")
    expect_pause_can_end()
  })
}
