// Tries the limit on retries, on the whole program.
import server/scenarios { read_file }
import ./office {
  command, list, output, recover_copy, round, submit_and_round, touch, turn_away_and_round,
  waiting_batches, with_batch,
}

with scenarios

test "an application that has used up its retries is listed, until the limit is raised" {
  with_batch("A,x", () => {
    expect output("limit") == "10\n"
    expect output("limit 2") == "" and output("limit") == "2\n"
    for batch in ["m", "retry-1", "retry-2"] { turn_away_and_round(batch) }
    expect waiting_batches().is_empty() and output("status") == "A deferred\n"
    expect list() == "exhausted retry-2: no retries left for A\n"
    expect output("investigate --after 1000h") == list()
    expect output("retries") == "A 2/2 exhausted: busy\n"

    _ = output("limit 3")
    expect list() == "" and output("retries") == "A 2/3 due: busy\n"
    round()
    expect waiting_batches() == ["retry-3"]
  })
}

test "an application has ten retries until a limit is set" {
  with_batch("A,x", () => {
    turn_away_and_round("m")
    for number in 1..=10 { turn_away_and_round("retry-{number}") }
    expect waiting_batches().is_empty() and list() == "exhausted retry-10: no retries left for A\n"
  })
}

test "the portal's next batch restarts the count, and an older one doesn't" {
  with_batch("A,x", () => {
    _ = output("limit 1")
    for batch in ["m", "retry-1"] { turn_away_and_round(batch) }
    expect recover_copy("old", "A,x").exit_code == 0
    _ = output("resolve old --as resend")
    round()
    expect waiting_batches().is_empty() and list() == "exhausted retry-1: no retries left for A\n"
    expect output("retries") == "A 1/1 exhausted: busy\n"

    submit_and_round("n", "A,new")
    turn_away_and_round("n")
    expect read_file("outbox/retry-2.batch") == "A,new\nEND 1\n"
  })
}

test "a retry that's touched while the watcher is stopped doesn't restart the count" {
  with_batch("A,x", () => {
    _ = output("limit 1")
    turn_away_and_round("m")
    touch("retry-1.batch")
    round()
    turn_away_and_round("retry-1")
    expect output("resolve retry-1 --as resend") == "resolved 1 application\n"
    round()
    expect waiting_batches().is_empty() and list() == "exhausted retry-1: no retries left for A\n"
  })
}

test "the exhausted are grouped by their newest batch, and hold up no other retry" {
  with_batch("A,x B,y", () => {
    _ = output("limit 1")
    for batch in ["m", "retry-1"] { turn_away_and_round(batch) }
    submit_and_round("n", "C,z")
    for batch in ["n", "retry-2"] { turn_away_and_round(batch) }
    expect list() == """
      exhausted retry-1: no retries left for A B
      exhausted retry-2: no retries left for C

      """
  })
}

test "a limit has to be a number from 1 up" {
  with_batch("A,x", () => {
    expect command("limit {each("0", "x", "-1", "1.5", "1 2")}").exit_code == 2
    expect output("limit") == "10\n"
  })
}
