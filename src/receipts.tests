// Tries receipts that change after a running watcher has read them.
import file_details
import sim
import tasks
import server/scenarios { wait }
import ./office {
  answer, list, on_disk, output, overwrite, remove, start_watcher, submit, waiting_batches,
  with_office,
}

with scenarios

fn expect_accepted() {
  wait(20m)
  expect output("status") == "A accepted\n" and waiting_batches().is_empty()
}

// Leaves A unanswered in batch mon, under a running watcher.
fn start_with_one_taken() {
  _ = start_watcher()
  submit("mon", "A")
  wait(1s)
  remove("mon")
}

test "a receipt that's copied over with the same size and time is read again" {
  with_office(() => {
    start_with_one_taken()
    answer("first", "mon,A,DEFERRED")
    wait(1m)
    overwrite("receipts/first.receipt", "mon,A,ACCEPTED\n", keeps_time: true)
    expect_accepted()
  })
}

test "a receipt that's a link is read again when its file grows" {
  with_office(() => {
    start_with_one_taken()
    on_disk(() => {
      io.save("receipts/today", "mon,A,DEFERRED\n")
      file_details.make_symlink("today", "receipts/first.receipt")
    })

    wait(1m)
    overwrite("receipts/today", "mon,A,DEFERRED\nmon,A,ACCEPTED\n")
    expect_accepted()
  })
}

type Route = direct | symlink | hard_link

// With no pause, a write comes within the same tick of the disk's clock as the last reading.
table Pause | time: Duration {
  same_tick | 0s
  brief     | 1s
  long      | 1h
}

data Write { is_in_place: Bool, keeps_time: Bool, grows: Bool, pauses: List<Pause> }
  where pauses.size <= 3

fn write(path: Path, text: Str, how: Write) {
  time = io.open(path).stat().modified
  if how.is_in_place { io.open_to_write(path).write_at(0, text) } else { io.save(path, text) }
  if how.keeps_time { file_details.set_times(path, time, time) }
}

type Writes = List<Write> where it.size <= 9

test "each round reports what a receipt now says, however it was changed" (
  route: Route,
  writes: Writes,
) {
  sim.set_max_delay(0ms)
  with_office(() => on_disk(() => {
    path: Path = if route is :direct { "receipts/r.receipt" } else { "receipts/today" }
    io.save(path, "")
    if route is :symlink { file_details.make_symlink("today", "receipts/r.receipt") }
    if route is :hard_link { file_details.make_hard_link(path, "receipts/r.receipt") }

    var receipts = Receipts("receipts"), reason = ""
    for number, how in writes {
      _ = receipts.collect(Ledger())
      for pause in how.pauses {
        _ = tasks.sleep(pause.time)
        _ = receipts.collect(Ledger())
      }

      if how.grows { reason.add("x") }
      is_in_place = how.is_in_place or route is :hard_link
      write(path, "mon,A{number},ACCEPTED,{reason}\n", Write { ..how, is_in_place })
      answers = receipts.collect(Ledger()).flat_map(news => copy news.answers)
      expect answers.map(heard => copy heard.id) == ["A{number}"]
    }
  }))
}

test "a receipt that stays as it is soon stops being read, and may be archived" {
  with_office(() => on_disk(() => {
    io.save("receipts/r.receipt", "mon,A,ACCEPTED\n")
    var receipts = Receipts("receipts")
    for _ in 0..2 {
      expect receipts.collect(Ledger()).size == 1
      _ = tasks.sleep(10s)
    }

    expect receipts.collect(Ledger()).is_empty()
    io.remove("receipts/r.receipt")
    expect receipts.collect(Ledger()).is_empty()
  }))
}

test "a receipt with bare CRs holds up the retries until it's mended" {
  with_office(() => {
    start_with_one_taken()
    lines = "mon,A,DEFERRED,busy\rmon,A,ACCEPTED\r"
    on_disk(() => io.save("receipts/1.receipt", lines))
    wait(20m)
    expect output("status") == "A unanswered\n" and waiting_batches().is_empty()
    expect output("investigate").starts_with("flawed 1.receipt: ")

    overwrite("receipts/1.receipt", lines.replace("\r", "\r\n"))
    expect_accepted()
    expect list() == ""
  })
}
