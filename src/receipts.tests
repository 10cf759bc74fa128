// Tries receipts that change after a running watcher has read them.
import file_details
import server/scenarios { wait }
import ./office {
  answer, on_disk, output, overwrite, remove, start_watcher, submit, waiting_batches, with_office,
}

with scenarios

fn expect_accepted() {
  wait(20m)
  expect output("status") == "A accepted\n" and waiting_batches().is_empty()
}

// Leaves A unanswered in batch mon, under a running watcher.
fn start_with_one_taken() {
  _ = start_watcher()
  submit("mon", "A")
  wait(1s)
  remove("mon")
}

test "a receipt that's copied over with the same size and time is read again" {
  with_office(() => {
    start_with_one_taken()
    answer("first", "mon,A,DEFERRED")
    wait(1m)
    overwrite("receipts/first.receipt", "mon,A,ACCEPTED\n", keeps_time: true)
    expect_accepted()
  })
}

test "a receipt that's a link is read again when its file grows" {
  with_office(() => {
    start_with_one_taken()
    on_disk(() => {
      io.save("receipts/today", "mon,A,DEFERRED\n")
      file_details.make_symlink("today", "receipts/first.receipt")
    })

    wait(1m)
    overwrite("receipts/today", "mon,A,DEFERRED\nmon,A,ACCEPTED\n")
    expect_accepted()
  })
}
