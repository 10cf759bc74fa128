// Tries holds and releases on the whole program.
import server/scenarios { check_all_or_nothing, read_file }
import ./office {
  answer, command, list, output, remove, round, submit_and_round, turn_away_and_round,
  waiting_batches, with_batch,
}

with scenarios

test "a hold lasts until its release, even if the portal sends the application again" {
  with_batch("A,x B,y", () => {
    expect output("hold A --why 'may withdraw'") == "A is already in m\n"
    expect output("status") == "A waiting\nB waiting\n" and waiting_batches() == ["m"]
    turn_away_and_round("m")
    expect read_file("outbox/retry-1.batch") == "B,y\nEND 1\n"
    expect list() == "stuck retry-1: it's still in the outbox\nheld A: may withdraw\n"

    submit_and_round("n", "A,new")
    turn_away_and_round("n")
    expect waiting_batches() == ["retry-1"] and output("retries") == "A 0/10 held: busy\n"

    expect output("release A A") == "released 1 application\n"
    round()
    expect read_file("outbox/retry-2.batch") == "A,new\nEND 1\n"
    expect orders_in_history("A") == ["held: may withdraw", "released"]
    expect command("release A").exit_code == 1
  })
}

test "a hold that's refused for one id is recorded for none" {
  with_batch("A,x B,y", () => {
    verdict = each("accepted", "rejected")
    answer("first", "m,A,{verdict.upper_ascii()}")
    round()
    (id, message) = each(("A", "application A is already {verdict}"), ("Z", "no application Z"))
    refused = command("hold B {id} --why x")
    expect refused.exit_code == 1 and refused.stdout == "" and refused.stderr.contains(message)
    expect command("hold B").exit_code == 2 and command("hold --why x").exit_code == 2
    expect output("investigate") == "" and not output("history B").contains("held")
  })
}

test "a hold names each batch in the outbox once, and a second hold replaces the note" {
  with_batch("A,x A,y B,z", () => {
    submit_and_round("n", "A,new")
    expect output("hold B A B --why first")
      == "B is already in m\nA is already in m\nA is already in n\n"
    remove("m")
    round()
    expect output("hold B --why second") == ""
    expect output("investigate") == "held A: first\nheld B: second\n"
    expect orders_in_history("B") == ["held: first", "held: second"]
  })
}

// Returns the lines that follow the attempts in a history, without their times.
fn orders_in_history(id: Str) -> List<Text> {
  lines = output("history {id}").lines().map(line => copy line)
  last = lines.find_last_where(line => line.starts_with("    ") or line.contains(" in "))
  lines[(last else 0) + 1..].map(line => line.trim_prefix("  ").words().list()[1..].join(" "))
}

test "a hold isn't listed while its application is decided, but goes on" {
  with_batch("A,x", () => {
    _ = output("hold A --why ask")
    remove("m")
    answer("first", "m,A,REJECTED")
    round()
    expect output("status") == "A rejected\n" and list() == ""

    submit_and_round("n", "A,new")
    turn_away_and_round("n")
    expect waiting_batches().is_empty() and list() == "held A: ask\n"
  })
}

test "a person's word to resend doesn't end a hold" {
  with_batch("A,x", () => {
    remove("m")
    round()
    _ = output("hold A --why ask")
    _ = output("resolve m --as resend")
    round()
    expect waiting_batches().is_empty() and list() == "held A: ask\n"
  })
}

test "a note can't forge a line" {
  with_batch("A,x", () => {
    _ = output("hold A --why 'ask{each("\n", "\r", "\u{85}", "\u{2028}", "\u{1b}")}held B: x'")
    expect output("investigate") == "held A: ask\u{fffd}held B: x\n"
    expect orders_in_history("A") == ["held: ask\u{fffd}held B: x"]
  })
}

test "a release that's refused for one id is recorded for none" {
  with_batch("A,x B,y", () => {
    _ = output("hold B --why ask")
    (id, message) = each(("A", "A is neither held nor exhausted"), ("Z", "no application Z"))
    refused = command("release B {id}")
    expect refused.exit_code == 1 and refused.stdout == "" and refused.stderr.contains(message)
    expect command("release").exit_code == 2 and command("release B --exhausted").exit_code == 2
    expect output("release --exhausted") == "released 0 applications\n"
    expect output("investigate") == "held B: ask\n"
  })
}

test "releasing all that are exhausted leaves the held alone" {
  with_batch("A,x B,y C,z", () => {
    _ = output("limit 1")
    for batch in ["m", "retry-1"] { turn_away_and_round(batch) }
    _ = output("hold C --why ask")
    expect list() == "exhausted retry-1: no retries left for A B\nheld C: ask\n"
    expect output("release --exhausted") == "released 2 applications\n"
    round()
    expect read_file("outbox/retry-2.batch") == "A,x\nB,y\nEND 2\n"

    _ = output("settle C --as rejected")
    expect list() == "stuck retry-2: it's still in the outbox\n"
    expect output("release C") == "released 1 application\n"
      and output("status C") == "C rejected\n"
  })
}

test "a release lifts no other bar to a retry" {
  with_batch("A,x", () => {
    _ = output("limit 1")
    for batch in ["m", "retry-1"] { turn_away_and_round(batch) }
    answer("late", "m,A,ACCEPTED")
    round()
    doubt = "doubtful A: it was accepted, but has been handed over more than once\n"
    expect list() == "{doubt}exhausted retry-1: no retries left for A\n"

    _ = output("release A")
    round()
    expect waiting_batches().is_empty() and list() == doubt
    expect output("retries") == "A 0/1 blocked: busy\n"
  })
}

test "whatever fails, all of the ids are held or none" {
  with_batch("A,x B,y", () => {
    check_all_or_nothing(
      "--ledger ledger hold A B --why ask",
      reads: ["--ledger ledger investigate"],
      ignored_files: ["ledger/mark"],
    )
  })
}
