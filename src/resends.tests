// Tries `resolve --as resend` on applications that have other attempts.
import server/scenarios { read_file, wait }
import ./office {
  answer, flash, list, output, recover_copy, remove, round, start_watcher, stop, submit_and_round,
  waiting_batches, with_batch, with_office,
}

with scenarios

// Batch tue leaves unread under a running watcher, and is recovered.
fn recover_correction() {
  watcher = start_watcher()
  flash("tue")
  wait(1s)
  stop(watcher)
  expect recover_copy("tue", "A,corrected").exit_code == 0
}

test "a recovered correction that can't be resent is doubtful" {
  with_batch("A,wrong", () => {
    remove("m")
    answer("1", "m,A,REJECTED")
    recover_correction()
    expect output("resolve tue --as resend")
      == "resolved 1 application\nnot resent: A is rejected\n"
    round()
    expect waiting_batches().is_empty()
    expect list()
      == "doubtful A: it was both deferred and rejected, and which came last isn't known\n"

    _ = output("settle A --as rejected")
    expect list() == ""
  })
}

test "a resend names what a newer batch has decided" {
  with_batch("A,wrong B,y", () => {
    submit_and_round("tue", "A,corrected")
    for batch in ["m", "tue"] { remove(batch) }
    answer("1", "tue,A,REJECTED")
    round()
    expect output("resolve m --as resend") == "resolved 2 applications\nnot resent: A is rejected\n"
    round()
    expect read_file("outbox/retry-1.batch") == "B,y\nEND 1\n"
    expect list() == "stuck retry-1: it's still in the outbox\n"
  })
}

test "a resend names them once each, in the order of `status`" {
  with_batch("C,x A,x D,x B,x", () => {
    submit_and_round("tue", "A,y B,y")
    submit_and_round("wed", "C,y")
    for batch in ["m", "tue"] { remove(batch) }
    answer("1", "tue,A,ACCEPTED")
    round()
    expect output("resolve m {each("", "B D A C B")} --as resend") == """
      resolved 4 applications
      not resent: C is waiting
      not resent: A is accepted
      not resent: B is unanswered

      """
  })
}

test "a resend that has gone leaves no doubt, even if its retry is rejected" {
  with_office(() => {
    recover_correction()
    expect output("resolve tue --as resend") == "resolved 1 application\n"
    round()
    remove("retry-1")
    answer("1", "retry-1,A,REJECTED")
    round()
    expect output("status") == "A rejected\n" and list() == ""
  })
}
