// Tries an application that the portal sends several times, in batches that are read out of order.
import io
import server/scenarios { wait }
import ./office {
  answer, on_disk, output, put_in_outbox, remove, start_watcher, waiting_batches, with_office,
}

with scenarios

fn let_it_act() { wait(11s) }

fn file_of(batch: Str) -> Text { "A,as in {batch}\nEND 1\n" }

fn pass_slowly(batch: Str) {
  put_in_outbox("{batch}.batch", file_of(batch))
  let_it_act()
  remove(batch)
  let_it_act()
}

// The older system moves the batch away before it can be read.
fn pass_quickly(batch: Str) {
  on_disk(() => {
    io.save("outbox/{batch}.batch", file_of(batch), durable: false)
    io.remove("outbox/{batch}.batch", durable: false)
  })

  let_it_act()
}

fn turn_up(batch: Str) {
  put_in_outbox("{batch}.batch.done", file_of(batch))
  let_it_act()
}

fn send_receipt(batch: Str, verdict: Str) {
  answer(batch, "{batch},A,{verdict.upper_ascii()}")
  let_it_act()
}

test "an old batch whose renamed file turns up late doesn't undo a newer outcome" {
  with_office(() => {
    _ = start_watcher()
    pass_quickly("mon")
    pass_slowly("tue")
    (outcome, late) = each(("accepted", "rejected"), ("rejected", "deferred"))
    send_receipt("tue", outcome)
    turn_up("mon")
    send_receipt("mon", late)
    wait(20m)
    expect output("status") == "A {outcome}\n" and waiting_batches().is_empty()
  })
}
