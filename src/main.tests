// These tests run the real main on a simulated machine.
import server/scenarios { CommandResult, move_clock, read_file, run_command, wait, write_file }
import ./office {
  answer, attempts_in_history, batch_of, command, leave_one_due, link, list, output, put_in_outbox,
  recover_copy, remove, rename, round, round_with_delay, submit, submit_and_round, waiting_batches,
  watch, with_batch, with_office,
}

with scenarios

test "a batch waits, and is unanswered once it's removed or renamed" {
  with_office(() => {
    submit("mon", "A B")
    submit("tue", "C")
    round_with_delay()
    expect output("status") == "A waiting\nB waiting\nC waiting\n"

    remove("mon")
    rename("tue.batch", "tue.batch.taken")
    round_with_delay()
    expect output("status C A") == "C unanswered\nA unanswered\n"
  })
}

test "a batch that was renamed before it was seen is read under its new name" {
  with_office(() => {
    submit("mon", "A")
    rename("mon.batch", "mon.batch.0417")
    round_with_delay()
    expect output("status") == "A unanswered\n"
  })
}

test "a batch with .batch in its name is still itself once it's renamed" {
  with_office(() => {
    name = each("portal.batch.1", "portal.batch")
    submit(name, "A")
    round_with_delay()
    rename("{name}.batch", "{name}.batch.done")
    answer("first", "{name},A,ACCEPTED")
    round_with_delay()
    expect output("status") == "A accepted\n" and list() == ""
  })
}

test "files with other names are ignored, and an empty batch needs no receipt" {
  with_office(() => {
    for name in [".a.batch", "b.batch.tmp", "c.batch.part", "d.batch~"] {
      put_in_outbox(name, batch_of("A,x"))
    }

    put_in_outbox("e.batch", "END 0\n")
    for name in [".1.receipt", "2.txt"] { write_file("receipts/{name}", "junk\n") }
    round()
    expect output("status") == "" and list() == "stuck e: it's still in the outbox\n"

    remove("e")
    round()
    expect list() == ""
  })
}

test "a batch is only read once it's whole" {
  with_office(() => {
    write_file("outbox/tue.batch.tmp", batch_of("C"))
    write_file("outbox/mon.batch", "A,details\n")
    expect command("{watch} --once").stderr.contains("its last line isn't END and a count")
    expect command("{watch} --once") == CommandResult {}
    expect output("status") == ""

    write_file("outbox/mon.batch", batch_of("A B"))
    round_with_delay()
    expect output("status") == "A waiting\nB waiting\n"
  })
}

test "a renamed batch that's damaged holds up retries until it's mended" {
  with_office(() => {
    leave_one_due()
    write_file("outbox/tue.batch.taken", "B,cut short")
    round_with_delay()
    expect waiting_batches().is_empty() and output("investigate").starts_with("unread tue: ")

    write_file("outbox/tue.batch.taken", batch_of("B"))
    round_with_delay()
    expect waiting_batches() == ["retry-1"] and output("status B") == "B unanswered\n"
  })
}

test "a batch or a receipt that isn't a file holds up retries" {
  with_office(() => {
    leave_one_due()
    (path, heading) =
      each(("outbox/tue.batch", "unreadable tue: "), ("receipts/r.receipt", "flawed r.receipt: "))
    write_file("{path}/inside", "")
    round_with_delay()
    expect read_file("outbox/retry-1.batch") is none and output("investigate").starts_with(heading)
  })
}

test "receipts may come in parts, and again" {
  with_office(() => {
    submit("mon", "A B C D")
    round_with_delay()
    remove("mon")
    answer("first", "mon,A,ACCEPTED mon,B,DEFERRED")
    round_with_delay()
    expect output("status") == "A accepted\nB deferred\nC unanswered\nD unanswered\n"

    answer("second", "mon,C,REJECTED mon,A,DEFERRED")
    round_with_delay()
    answer("again", "mon,A,ACCEPTED mon,B,DEFERRED")
    expect command("{watch} --once") == CommandResult {}
    expect output("status") == "A accepted\nB deferred\nC rejected\nD unanswered\n"
  })
}

test "the good lines of a flawed receipt count" {
  with_office(() => {
    submit("mon", "A B")
    write_file("receipts/r.receipt", "mon,A,ACCEPTED\nmon,B,REJ")
    expect command("{watch} --once").stderr.contains("1 line can't be understood, from line 2")
    expect output("status") == "A accepted\nB waiting\n"

    answer("r", "mon,A,ACCEPTED mon,B,REJECTED")
    expect command("{watch} --once").stderr.contains("read in full")
    expect output("status") == "A accepted\nB rejected\n"
  })
}

test "deferred applications are rebuilt into a batch, once" {
  with_office(() => {
    submit("mon", "A B C")
    submit("tue", "D")
    round_with_delay()
    remove("mon")
    rename("tue.batch", "tue.batch.taken")
    answer("first", "mon,A,ACCEPTED mon,B,DEFERRED tue,D,DEFERRED")
    round_with_delay()
    expect waiting_batches().is_empty()

    move_clock(15m)
    round_with_delay()
    expect read_file("outbox/retry-1.batch") == batch_of("B D")
    expect output("status") == "A accepted\nB waiting\nC unanswered\nD waiting\n"

    rename("retry-1.batch", "retry-1.batch.taken")
    answer("second", "retry-1,B,ACCEPTED")
    answer("late", "mon,B,REJECTED tue,D,DEFERRED")
    round_with_delay()
    move_clock(1000h)
    round_with_delay()
    expect waiting_batches().is_empty()
    expect output("status B D") == "B accepted\nD unanswered\n"
  })
}

test "a retry doesn't take the place of the portal's own batch of that name" {
  with_office(() => {
    leave_one_due()
    submit("retry-1", "B")
    round_with_delay()
    expect read_file("outbox/retry-1.batch") == batch_of("B")
    expect read_file("outbox/retry-2.batch") == batch_of("A")
  })
}

test "an acceptance that comes just before the retry stops it" {
  with_office(() => {
    leave_one_due()
    answer("second", "mon,A,ACCEPTED")
    round_with_delay()
    expect waiting_batches().is_empty()
  })
}

test "a batch that comes back under the same name isn't answered by the old receipt" {
  with_office(() => {
    leave_one_due()
    submit("mon", "A")
    round_with_delay()
    remove("mon")
    round_with_delay()
    move_clock(1000h)
    round_with_delay()
    expect waiting_batches().is_empty() and output("status") == "A unanswered\n"
  })
}

test "a batch that was first read after its rename is a second attempt if it comes back" {
  with_office(() => {
    submit("mon", "A")
    rename("mon.batch", "mon.batch.taken")
    round_with_delay()
    rename("mon.batch.taken", "mon.batch")
    round_with_delay()
    remove("mon")
    answer("first", "mon,A,DEFERRED")
    round()
    expect waiting_batches().is_empty() and output("status") == "A unanswered\n"
  })
}

test "a kept batch is one attempt when it arrives, unless it has been answered already" {
  with_office(() => {
    write_file("outbox/mon.batch.kept", batch_of("A"))
    round_with_delay()
    answerer = each("nobody", "a receipt", "a person")
    if answerer == "a receipt" {
      answer("first", "mon,A,DEFERRED")
      round_with_delay()
    }

    if answerer == "a person" { _ = output("resolve mon --as resend") }
    link("mon.batch.kept", "mon.batch")
    round_with_delay()
    remove("mon")
    answer("first", "mon,A,DEFERRED")
    round()
    expect waiting_batches().size == if answerer == "nobody" { 1 } else { 0 }
  })
}

test "batches that are found together count in the order that the portal wrote them" {
  with_office(() => {
    write_file("outbox/mon.batch{each("", ".taken")}", "A,first\nEND 1\n")
    wait(1s)
    write_file("outbox/fri.batch{each("", ".taken")}", "A,corrected\nEND 1\n")
    round_with_delay()
    for batch in waiting_batches() { remove(batch) }
    answer("first", "fri,A,DEFERRED mon,A,REJECTED")
    round()
    expect read_file("outbox/retry-1.batch") == "A,corrected\nEND 1\n"
  })
}

test "damage to the record of a retry doesn't get it sent again" {
  with_office(() => {
    leave_one_due()
    round_with_delay()
    remove("retry-1")
    journal = read_file("ledger/journal") else panic("init makes the journal")
    write_file("ledger/journal", journal.replace("retry-1", "retry-0"))

    refused = command("{watch} --once")
    expect refused.exit_code == 1 and refused.stderr.contains("journal is damaged at byte")
    expect waiting_batches().is_empty()
  })
}

test "batches without their receipts are listed for a person" {
  with_office(() => {
    submit("mon", "A B")
    submit("tue", "C D")
    round_with_delay()
    remove("mon")
    remove("tue")
    answer("first", "tue,C,REJECTED,no\u{1b}address")
    round_with_delay()
    expect output("investigate") == ""

    move_clock(24h)
    expect output("investigate")
      == "vanished mon: no receipt at all, for A B\npartial tue: no receipt for D\n"
    expect output("investigate --after 48h") == ""

    history = output("history C")
    expect history.starts_with("C rejected\n") and history.contains(" in tue (portal)\n")
    expect history.contains(" the batch was found gone\n")
    expect history.ends_with(" a receipt says rejected: no\u{fffd}address\n")
  })
}

test "a history says how each attempt came to be known" {
  with_office(() => {
    answer("1", "u,A,DEFERRED")
    round()
    expect attempts_in_history("A") == ["u (receipt)"]

    expect recover_copy("u", "A,x") == CommandResult {}
    round()
    remove("retry-1")
    submit_and_round("m", "A,y A,z")
    expect attempts_in_history("A")
      == ["u (recovered)", "retry-1 (rebuilt)", "m (portal)", "m (portal, again under that name)"]
  })
}

test "a wrong command line leaves the ledger as it was" {
  with_batch("A,x", () => {
    saved = (read_file("ledger/journal"), read_file("ledger/mark"))
    expect command(each("resolve m", "settle A --as resend", "{watch} --poll 0s")).exit_code == 2
    expect (read_file("ledger/journal"), read_file("ledger/mark")) == saved
  })
}

test "mistakes are reported" {
  with_office(() => {
    expect command("status Z")
      == CommandResult { exit_code: 1, stderr: "did-they-take-it: there's no application Z\n" }
    expect command("init").exit_code == 1
    expect command("frobnicate").exit_code == 2
    expect run_command("--ledger typo status").stderr.contains("there's no ledger in that folder")
    expect command("watch --once --outbox typo --receipts receipts").stderr
      .contains("no such file or folder")
  })
}
