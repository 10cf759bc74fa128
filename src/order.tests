// Tries an application that the portal sends several times, in batches that are read out of order.
import server/scenarios { move_clock, read_file }
import ./receipt_file { Verdict }
import ./office {
  batch_of, flash, let_it_act, output, put_in_outbox, recover_copy, remove, send_receipt,
  start_quick_watcher, submit, waiting_batches, with_office,
}

with scenarios

fn line_in(batch: Str) -> Text { "A,as-in-{batch}" }

fn pass_slowly(batch: Str) {
  submit(batch, line_in(batch))
  let_it_act()
  remove(batch)
  let_it_act()
}

fn pass_unread(batch: Str) {
  flash(batch, line_in(batch))
  let_it_act()
}

fn turn_up(batch: Str) {
  put_in_outbox("{batch}.batch.done", batch_of(line_in(batch)))
  let_it_act()
}

fn recover_late(batch: Str) {
  expect recover_copy(batch, line_in(batch)).exit_code == 0
  let_it_act()
}

// Sitting this out would take a quick watcher through hundreds of idle rounds.
fn let_delay_end() {
  move_clock(20m)
  let_it_act()
}

test "an old batch whose renamed file turns up late doesn't undo a newer outcome" {
  with_office(() => {
    _ = start_quick_watcher(retry_after: 15m)
    pass_unread("mon")
    pass_slowly("tue")
    (outcome, late) =
      each((Verdict.accepted, Verdict.rejected), (Verdict.rejected, Verdict.deferred))
    send_receipt("tue", [("A", outcome)])
    turn_up("mon")
    send_receipt("mon", [("A", late)])
    let_delay_end()
    expect output("status") == "A {outcome.name}\n" and waiting_batches().is_empty()
  })
}

test "an old line isn't retried in place of a correction that had to be recovered" {
  with_office(() => {
    _ = start_quick_watcher(retry_after: 15m)
    pass_slowly("mon")
    send_receipt("mon", [("A", :deferred)])
    pass_unread("tue")
    send_receipt("tue", [("A", each(:deferred, :rejected))])
    recover_late("tue")
    let_delay_end()
    expect waiting_batches().is_empty() and output("investigate").starts_with("doubtful A: ")

    // The portal can end the doubt by sending it again.
    pass_slowly("wed")
    send_receipt("wed", [("A", :deferred)])
    let_delay_end()
    expect read_file("outbox/retry-1.batch") == batch_of(line_in("wed"))
      and output("investigate") == ""
  })
}

// How the watcher gets to read a batch.
type Way = in_time | late_file | late_copy

// What's late comes after all the trips, in the order of their `turn`s. An early receipt comes
// before the next trip, and any other comes last of all.
data Trip { way: Way, verdict: Verdict, has_early_receipt: Bool, turn: u8 }

type Trips = List<Trip> where 2 <= it.size <= 4

fn name_of(index: Int) -> Text { "day-{index}" }

fn play(trips: Trips) {
  _ = start_quick_watcher(retry_after: 15m)
  for index, trip in trips {
    if trip.way is :in_time { pass_slowly(name_of(index)) } else { pass_unread(name_of(index)) }
    if trip.has_early_receipt { send_receipt(name_of(index), [("A", trip.verdict)]) }
  }

  turns = List.filled_by(trips.size, index => index).sorted_by(index => trips[index].turn)
  for index in turns {
    if trips[index].way is :late_file { turn_up(name_of(index)) }
    if trips[index].way is :late_copy { recover_late(name_of(index)) }
  }

  for index in turns { send_receipt(name_of(index), [("A", trips[index].verdict)]) }
}

// NOTES.md lets a trip that's first known from a receipt or a copy count as older than it is.
fn Trip.is_dated(self) -> Bool {
  @way is :in_time or (@way is :late_file and not @has_early_receipt)
}

// The answers here come from what really happened, and not from how the watcher orders attempts.
fn check_story(trips: Trips) {
  last = trips[trips.size - 1]
  is_owed_retry = last.verdict is :deferred and not trips.any(trip => trip.verdict is :accepted)
  with_office(() => {
    play(trips)
    if last.is_dated() { expect output("status") == "A {last.verdict.name}\n" }

    let_delay_end()
    if read_file("outbox/retry-1.batch") is some(retry) {
      expect is_owed_retry and retry == batch_of(line_in(name_of(trips.size - 1)))
    } else if is_owed_retry {
      expect not last.is_dated() and output("investigate").starts_with("doubtful A: ")
    }
  })
}

test "the portal's last trip decides, in whatever order its batches are read" (trips: Trips) {
  set_time_limit(120s)
  check_story(trips)
}

fn each_trip(turn: u8) -> Trip {
  Trip {
    way: each(Way.all),
    verdict: each(Verdict.all),
    has_early_receipt: each(false, true),
    turn,
  }
}

test "the second of any two trips decides" {
  set_time_limit(120s)
  check_story([each_trip(turn: 1), each_trip(turn: each(0, 2))])
}
