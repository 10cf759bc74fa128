// Tries an application that the portal sends several times, in batches that are read out of order.
import io
import server/scenarios { read_file, wait, write_file }
import ./receipt_file { Verdict }
import ./office {
  answer, on_disk, output, put_in_outbox, remove, start_watcher, waiting_batches, with_office,
}

with scenarios

fn let_it_act() { wait(11s) }

fn file_of(batch: Str) -> Text { "A,as in {batch}\nEND 1\n" }

fn pass_slowly(batch: Str) {
  put_in_outbox("{batch}.batch", file_of(batch))
  let_it_act()
  remove(batch)
  let_it_act()
}

// The older system moves the batch away before it can be read.
fn pass_quickly(batch: Str) {
  on_disk(() => {
    io.save("outbox/{batch}.batch", file_of(batch), durable: false)
    io.remove("outbox/{batch}.batch", durable: false)
  })

  let_it_act()
}

fn turn_up(batch: Str) {
  put_in_outbox("{batch}.batch.done", file_of(batch))
  let_it_act()
}

fn recover(batch: Str) {
  write_file("copy", file_of(batch))
  _ = output("recover {batch} copy")
  let_it_act()
}

fn send_receipt(batch: Str, verdict: Str) {
  answer(batch, "{batch},A,{verdict.upper_ascii()}")
  let_it_act()
}

test "an old batch whose renamed file turns up late doesn't undo a newer outcome" {
  with_office(() => {
    _ = start_watcher()
    pass_quickly("mon")
    pass_slowly("tue")
    (outcome, late) = each(("accepted", "rejected"), ("rejected", "deferred"))
    send_receipt("tue", outcome)
    turn_up("mon")
    send_receipt("mon", late)
    wait(20m)
    expect output("status") == "A {outcome}\n" and waiting_batches().is_empty()
  })
}

test "an old line isn't retried in place of a correction that had to be recovered" {
  with_office(() => {
    _ = start_watcher()
    pass_slowly("mon")
    send_receipt("mon", "deferred")
    pass_quickly("tue")
    send_receipt("tue", each("deferred", "rejected"))
    recover("tue")
    wait(20m)
    expect waiting_batches().is_empty() and output("investigate").starts_with("doubtful A: ")

    // The portal can end the doubt by sending it again.
    pass_slowly("wed")
    send_receipt("wed", "deferred")
    wait(20m)
    expect read_file("outbox/retry-1.batch") == file_of("wed") and output("investigate") == ""
  })
}

// How the watcher gets to read a batch.
type Way = in_time | late_file | late_copy

// What's late comes after all the trips, in the order of their `turn`s. An early receipt comes
// before the next trip, and any other comes last of all.
data Trip { way: Way, verdict: Verdict, has_early_receipt: Bool, turn: u8 }

type Trips = List<Trip> where 2 <= it.size <= 4

fn name_of(index: Int) -> Text { "day-{index}" }

fn play(trips: Trips) {
  _ = start_watcher()
  for index, trip in trips {
    if trip.way is :in_time { pass_slowly(name_of(index)) } else { pass_quickly(name_of(index)) }
    if trip.has_early_receipt { send_receipt(name_of(index), trip.verdict.name) }
  }

  turns = List.filled_by(trips.size, index => index).sorted_by(index => trips[index].turn)
  for index in turns {
    if trips[index].way is :late_file { turn_up(name_of(index)) }
    if trips[index].way is :late_copy { recover(name_of(index)) }
  }

  for index in turns { send_receipt(name_of(index), trips[index].verdict.name) }
}

// NOTES.md lets a trip that's first known from a receipt or a copy count as older than it is.
fn Trip.is_dated(self) -> Bool {
  @way is :in_time or (@way is :late_file and not @has_early_receipt)
}

// The answers here come from what really happened, and not from how the watcher orders attempts.
fn check_story(trips: Trips) {
  last = trips[trips.size - 1]
  is_owed_retry = last.verdict is :deferred and not trips.any(trip => trip.verdict is :accepted)
  with_office(() => {
    play(trips)
    if last.is_dated() { expect output("status") == "A {last.verdict.name}\n" }

    wait(20m)
    if read_file("outbox/retry-1.batch") is some(retry) {
      expect is_owed_retry and retry == file_of(name_of(trips.size - 1))
    } else if is_owed_retry {
      expect not last.is_dated() and output("investigate").starts_with("doubtful A: ")
    }
  })
}

test "the portal's last trip decides, in whatever order its batches are read" (trips: Trips) {
  set_time_limit(120s)
  check_story(trips)
}

fn each_trip(turn: u8) -> Trip {
  Trip {
    way: each(Way.all),
    verdict: each(Verdict.all),
    has_early_receipt: each(false, true),
    turn,
  }
}

test "the second of any two trips decides" {
  set_time_limit(120s)
  check_story([each_trip(turn: 1), each_trip(turn: each(0, 2))])
}
