import server/scenarios {
  check_all_or_nothing, check_concurrent, move_clock, read_file, write_file,
}
import ./office {
  answer, batch_of, command, leave_one_due, list, output, overwrite, paused, recover_copy, remove,
  round, round_with_delay, submit, waiting_batches, with_batch, with_office,
}

with scenarios

// Leaves batch mon gone, with A accepted, and B and C unanswered.
fn with_partial_batch(scene: fn()) {
  with_office(() => {
    submit("mon", "A B C")
    round_with_delay()
    remove("mon")
    answer("first", "mon,A,ACCEPTED")
    round_with_delay()
    move_clock(24h)
    scene()
  })
}

test "a person answers for what the receipts left out, and can have it sent again" {
  with_partial_batch(() => {
    expect output("resolve mon B --as accepted") == "resolved 1 application\n"
    expect output("resolve mon --as resend") == "resolved 1 application\n"
    expect output("status") == "A accepted\nB accepted\nC deferred\n"
    expect output("investigate") == ""
    round_with_delay()
    expect read_file("outbox/retry-1.batch") == batch_of("C")

    // Saying it again doesn't answer for the retry.
    remove("retry-1")
    round_with_delay()
    expect output("resolve mon C --as resend") == "resolved 0 applications\n"
    round_with_delay()
    expect waiting_batches().is_empty()
  })
}

test "a late acceptance overrules a person, and a late deferral doesn't" {
  with_partial_batch(() => {
    _ = output("resolve mon B --as resend")
    _ = output("resolve mon C --as accepted")
    answer("late", "mon,B,ACCEPTED mon,C,DEFERRED")
    round_with_delay()
    move_clock(24h)
    round_with_delay()
    expect output("status B C") == "B accepted\nC accepted\n" and waiting_batches().is_empty()
  })
}

test "a person can't have what's accepted or still waiting sent again" {
  with_partial_batch(() => {
    submit("tue", "D")
    round_with_delay()
    expect command("resolve mon B A --as resend").stderr.contains("no unanswered application A")
    expect command("resolve tue --as resend").stderr.contains("still in the outbox")
    expect command("settle D --as rejected").stderr.contains("still in the outbox")
    expect command("resolve wed --as resend").stderr.contains("there's no batch wed")
    expect output("status") == "A accepted\nB unanswered\nC unanswered\nD waiting\n"
  })
}

test "a person settles a contradiction, and the same receipts don't reopen it" {
  with_partial_batch(() => {
    answer("second", "mon,A,REJECTED mon,B,REJECTED mon,C,REJECTED")
    round_with_delay()
    expect output("investigate").starts_with("doubtful A: ")
    _ = output("settle A --as rejected")
    round_with_delay()
    expect output("investigate") == "" and output("status A") == "A rejected\n"
    expect output("history A").ends_with("    a person says rejected\n")
  })
}

test "an acceptance that comes after the retry has gone is listed until a person settles it" {
  with_office(() => {
    leave_one_due()
    round_with_delay()
    remove("retry-1")
    answer("late", "mon,A,ACCEPTED retry-1,A,DEFERRED")
    round()
    expect waiting_batches().is_empty() and output("investigate").starts_with("doubtful A: ")

    _ = output("settle A --as accepted")
    expect output("investigate") == "" and output("status") == "A accepted\n"
  })
}

test "a copy of an unread batch lets its deferred applications be sent" {
  with_office(() => {
    answer("first", "mon,A,DEFERRED")
    round_with_delay()
    move_clock(24h)
    round_with_delay()
    expect waiting_batches().is_empty() and output("investigate").starts_with("unread mon: ")

    write_file("copy", "A,cut short")
    expect command("recover mon copy").stderr.contains("its last line isn't END and a count")
    expect recover_copy("mon", "A B").exit_code == 0
    expect command("recover mon copy").stderr.contains("has already been read")
    round_with_delay()
    expect read_file("outbox/retry-1.batch") == batch_of("A")
    expect output("status B") == "B unanswered\n"
  })
}

test "a copy that lacks what its batch's receipt names doesn't let the retries go on" {
  with_office(() => {
    leave_one_due()
    answer("second", "tue,B,ACCEPTED")
    round_with_delay()
    expect recover_copy("tue", "C").exit_code == 1
    round_with_delay()
    expect waiting_batches().is_empty() and output("investigate").starts_with("unread tue: ")

    // The right copy shows that A has gone again.
    expect recover_copy("tue", "A B").exit_code == 0
    round_with_delay()
    expect waiting_batches().is_empty() and output("investigate") == ""
  })
}

test "retries go on once all that's unread is dismissed" {
  with_office(() => {
    leave_one_due()
    write_file("outbox/tue.batch", "garbage")
    answer("odd", "garbage")
    round_with_delay()
    expect output("investigate") == """
      unreadable tue: its last line isn't END and a count
      flawed odd.receipt: 1 line can't be understood, from line 1
      paused: nothing is sent again while a batch or a receipt is unread

      """
    expect command("dismiss tue").stderr.contains("still in the outbox")
    expect command("dismiss mon").stderr.contains("there's no unread batch or flawed receipt")

    remove("tue")
    _ = output("dismiss odd.receipt")
    round_with_delay()
    expect waiting_batches().is_empty()
    _ = output("dismiss tue")
    answer("late", "tue,B,ACCEPTED")
    round_with_delay()
    expect waiting_batches() == ["retry-1"] and output("investigate") == ""
  })
}

test "whatever fails, all of a batch is resolved or none" {
  with_partial_batch(() => {
    check_all_or_nothing(
      "--ledger ledger resolve mon --as resend",
      reads: ["--ledger ledger status"],
      // It holds the journal's length, which varies with the digits in a change's time.
      ignored_files: ["ledger/mark"],
    )
  })
}

test "two people at once act as if one came after the other" {
  with_partial_batch(
    () => check_concurrent(
      "--ledger ledger resolve mon --as resend",
      "--ledger ledger {each("resolve mon B --as accepted", "status")}",
      reads: ["--ledger ledger status"],
    )
  )
}

test "a change whose sync failed just before a crash is written again" {
  with_partial_batch(() => {
    check_all_or_nothing(
      "--ledger ledger resolve mon --as resend",
      reads: ["--ledger ledger status"],
      replay: "error(Disk.sync_yielding, 1, failed(other)), crash(Disk.truncate_and_reopen, 1), late_power_loss(after_failed_sync, 1)",
    )
  })
}

test "a `resolve` that can't change an answer doesn't pass for one that did" {
  with_batch("A,x", () => {
    remove("m")
    is_persons_word = each(true, false)
    if not is_persons_word { answer("1", "m,A,DEFERRED") }
    round_with_delay()
    if is_persons_word {
      expect output("resolve m --as resend") == "resolved 1 application\n"
      expect output("resolve m --as resend") == "resolved 0 applications\n"
    }

    journal = read_file("ledger/journal")
    refused = command("resolve m --as accepted")
    expect refused.exit_code == 1 and refused.stderr.contains("`settle` changes an answer")
    expect read_file("ledger/journal") == journal and output("status") == "A deferred\n"

    _ = output("settle A --as accepted")
    round()
    expect waiting_batches().is_empty()
  })
}

test "the list says why each application is doubtful, and none of them is sent" {
  with_batch("A,x B,y", () => {
    remove("m")
    answer("1", "m,A,ACCEPTED m,A,REJECTED m,B,DEFERRED u,B,REJECTED u,C,DEFERRED")
    round()
    _ = output("dismiss u")
    round()
    expect waiting_batches().is_empty() and output("retries") == "B 0/10 blocked\nC 0/10 blocked\n"
    expect list() == """
      doubtful A: receipts say both that it was accepted and that it was rejected
      doubtful B: it was deferred, but was changed or rejected in a batch that may be later
      doubtful C: it was deferred, but there's no copy of it to send

      """
  })
}

test "a dismissed receipt is listed again once it changes" {
  with_office(() => {
    answer("1", "junk")
    round()
    _ = output("dismiss 1.receipt")
    round()
    expect list() == ""

    overwrite("receipts/1.receipt", "junk\nmore\n")
    round()
    expect list() == "flawed 1.receipt: 2 lines can't be understood, from line 1\n{paused}"
  })
}
