// Tries batches that can't be read at first, and are mended after others have come.
import file_details
import server/scenarios { move_clock, read_file, wait }
import ./office {
  answer, batch_of, batches_in_history, command, flash, let_it_act, link, list, on_disk, output,
  put_in_outbox, recover_copy, remove, rename, rewrite, round, send_receipt, start_quick_watcher,
  stop, submit, submit_and_round, turn_away, waiting_batches, watch, with_office,
}
import ./receipt_file { Verdict }

with scenarios

const only_the_retry = "stuck retry-1: it's still in the outbox\n"

// Why a file can't be read, and how it's mended.
type Fault = rewritten | replaced | denied

fn put_faulty(name: Str, line: Str, fault: Fault) {
  put_in_outbox(".new", "{line}\nEND {if fault is :denied { 1 } else { 2 }}\n")
  if fault is :denied { on_disk(() => file_details.chmod("outbox/.new", 0)) }
  rename(".new", name)
}

fn mend(name: Str, line: Str, fault: Fault) {
  match fault {
    :rewritten => rewrite(name, batch_of(line))
    :replaced => put_in_outbox(name, batch_of(line))
    :denied => on_disk(() => file_details.chmod("outbox/{name}", 0o644))
  }
}

// Lets a running watcher act, or else does a round.
fn act(is_watched: Bool) {
  if is_watched { let_it_act() } else { round() }
}

fn expect_correction_retried() {
  expect read_file("outbox/retry-1.batch") == "A,corrected\nEND 1\n" and list() == only_the_retry
  expect batches_in_history("A") == ["mon", "tue", "retry-1"]
}

test "a mended batch doesn't displace the correction that came after it" {
  with_office(() => {
    (fault, is_watched) = (each(Fault.all), each(false, true))
    if is_watched { _ = start_quick_watcher() }
    files: List<Str> = each(["mon.batch"], ["mon.batch.kept"], ["mon.batch.kept", "mon.batch"])
    put_faulty(files[0], "A,old", fault)
    if files.size > 1 { link(files[0], files[1]) }
    act(is_watched)
    submit("tue", "A,corrected")
    act(is_watched)
    for file in files { mend(file, "A,old", fault) }
    act(is_watched)

    for batch in waiting_batches() { remove(batch) }
    is_rejected = each(false, true)
    answer("1", "mon,A,DEFERRED tue,A,{if is_rejected { "REJECTED" } else { "DEFERRED" }}")
    act(is_watched)
    if not is_rejected { return expect_correction_retried() }
    expect output("status") == "A rejected\n" and waiting_batches().is_empty() and list() == ""
  })
}

test "a mended correction is still the latest" {
  with_office(() => {
    submit_and_round("mon", "A,old")
    put_faulty("tue.batch", "A,corrected", :rewritten)
    round()
    mend("tue.batch", "A,corrected", :rewritten)
    round()
    for batch in waiting_batches() { remove(batch) }
    answer("1", "mon,A,DEFERRED tue,A,DEFERRED")
    round()
    expect_correction_retried()
  })
}

test "a late rejection of a batch that was mended after its rename doesn't undo a newer deferral" {
  with_office(() => {
    put_faulty("mon.batch", "A,old", :rewritten)
    round()
    submit_and_round("tue", "A,corrected")
    rename("mon.batch", "mon.batch.done")
    round()
    remove("tue")
    answer("1", "tue,A,DEFERRED")
    round()
    mend("mon.batch.done", "A,old", :rewritten)
    answer("2", "mon,A,REJECTED")
    round()
    expect_correction_retried()
  })
}

test "a mended batch keeps its place among those that it was found with, whatever the clock does" {
  with_office(() => {
    put_faulty("mon.batch", "A,old", :rewritten)
    if each(false, true) {
      round()
      move_clock(-1h)
    }

    wait(1s)
    submit_and_round("tue", "A,corrected")
    mend("mon.batch", "A,old", :rewritten)
    round()
    for batch in waiting_batches() { remove(batch) }
    answer("1", "mon,A,DEFERRED tue,A,DEFERRED")
    round()
    expect_correction_retried()
  })
}

test "a damaged batch that leaves and comes back whole has been handed over again" {
  with_office(() => {
    put_faulty("mon.batch", "A,x", :replaced)
    round()
    submit_and_round("tue", "A,y")
    remove("mon")
    round()
    submit_and_round("mon", "A,x")
    expect batches_in_history("A") == ["tue", "mon"] and list().contains("unread mon: ")
  })
}

test "an id's second line in a mended batch is no newer than its first" {
  with_office(() => {
    put_faulty("mon.batch", "A,x", :replaced)
    round()
    submit_and_round("tue", "A,y")
    submit_and_round("mon", "A,x A,z")
    expect batches_in_history("A") == ["mon", "mon", "tue"]
  })
}

test "a retry that went while a correction was dismissed doesn't hide it once it's mended" {
  with_office(() => {
    submit_and_round("mon", "A,old")
    turn_away("mon")
    put_faulty("tue.batch.done", "A,corrected", :rewritten)
    round()
    _ = output("dismiss tue")
    round()
    turn_away("retry-1")
    mend("tue.batch.done", "A,corrected", :rewritten)
    is_rejected = each(false, true)
    answer("tue", "tue,A,{if is_rejected { "REJECTED" } else { "DEFERRED" }}")
    round("--retry-after 1h")
    expect batches_in_history("A") == ["mon", "tue", "retry-1"]
    expect output("retries").starts_with("A 1/10 ")

    round()
    if is_rejected {
      expect waiting_batches().is_empty() and list().starts_with("doubtful A: ")
    } else {
      expect read_file("outbox/retry-2.batch") == "A,corrected\nEND 1\n"
    }
  })
}

test "the log follows a renamed batch that's mended, from its departure to its retry" {
  with_office(() => {
    a_round = "{watch} --once --retry-after 0s"
    put_faulty("m.batch.done", "A,x", :rewritten)
    expect command(a_round).stderr == """
      batch m: left before it could be read
      batch m: the file that it left can't be read yet

      """

    mend("m.batch.done", "A,x", :rewritten)
    answer("1", "m,A,DEFERRED")
    expect command(a_round).stderr == """
      batch m: read, with 1 application(s)
      receipts: 1 new answer(s)
      batch retry-1: rebuilt, with 1 application(s)

      """
  })
}

// How a batch is first seen. The last two leave unread, and are never faulty.
type Way = waiting | kept_and_waiting | only_kept | only_renamed | late_file | late_copy

// What's late is mended or supplied after all the trips, in the order of their `turn`s.
data Trip {
  way: Way,
  fault: Fault?,
  line: Line = :own,
  verdict: Verdict,
  is_renamed_early: Bool = false,
  has_early_receipt: Bool = false,
  is_mended_unwatched: Bool = false,
  turn: u8 = 0,
}

type Line = own | common
type Trips = List<Trip> where 2 <= it.size <= 4

fn Trip.line_in(self, batch: Str) -> Text { "A,{if @line is :own { batch } else { "common" }}" }

// Returns the names that the batch's file then has.
fn Trip.begin(self, batch: Str) -> List<Text> {
  files: List<Text> = match @way {
    :waiting => ["{batch}.batch"]
    :kept_and_waiting => ["{batch}.batch.kept", "{batch}.batch"]
    :only_kept => ["{batch}.batch.kept"]
    :only_renamed => ["{batch}.batch.done"]
    :late_file | :late_copy => []
  }

  if files.is_empty() {
    flash(batch)
  } else if @fault is some(fault) {
    put_faulty(files[0], @line_in(batch), fault)
  } else {
    put_in_outbox(files[0], batch_of(@line_in(batch)))
  }

  if files.size > 1 { link(files[0], files[1]) }
  let_it_act()
  files
}

fn Trip.finish(self, batch: Str, files: [Text]) {
  if @way is :late_file {
    put_in_outbox("{batch}.batch.done", batch_of(@line_in(batch)))
  }

  if @way is :late_copy { expect recover_copy(batch, @line_in(batch)).exit_code == 0 }
  if @fault is some(fault) {
    for file in files { mend(file, @line_in(batch), fault) }
  }
}

data Ending { status: Text, retries: Text, retry: Text?, list: Text }

fn play(trips: [Trip]) -> Ending {
  var ending: Ending? = none
  with_office(() => {
    var watcher = start_quick_watcher(retry_after: 1000h), files = List<List<Text>>()
    for day, trip in trips { files.push(trip.begin("day-{day}")) }

    // The older system acts on the latest first, so that this order says nothing of the true one.
    for day, trip in reverse trips {
      if trip.is_renamed_early and files[day].find("day-{day}.batch") is some(index) {
        files[day][index] = "day-{day}.batch.done"
        rename("day-{day}.batch", files[day][index])
      }

      if trip.has_early_receipt { send_receipt("day-{day}", [("A", trip.verdict)]) }
    }

    for day in List.filled_by(trips.size, day => day).sorted_by(day => trips[day].turn) {
      let_it_act()
      if trips[day].is_mended_unwatched { stop(watcher) }
      trips[day].finish("day-{day}", files[day])
      if trips[day].is_mended_unwatched { watcher = start_quick_watcher(retry_after: 1000h) }
    }

    let_it_act()
    for batch in waiting_batches() { remove(batch) }
    for day, trip in trips { send_receipt("day-{day}", [("A", trip.verdict)]) }
    stop(watcher)
    status = output("status")
    round()
    retry = read_file("outbox/retry-1.batch")
    ending = Ending { status, retries: output("retries"), retry, list: list() }
  })

  ending else panic("the story has been played")
}

// The answer comes from playing the same trips with no faults.
fn check_story(trips: [Trip]) {
  mended = play(trips)
  sound = play(trips.map(trip => Trip { ..trip, fault: none }))
  expect Ending { ..mended, list: sound.list } == sound

  // A file that turns up late only leaves a doubt about its order if a later one has been read.
  if not trips.any(trip => trip.way is :late_file) { expect mended.list == sound.list }
}

test "a story ends as it would have if every batch had been readable all along" (trips: Trips) {
  set_time_limit(120s)
  check_story(trips)
}

test "a faulty batch keeps its place, before or after any other" {
  set_time_limit(120s)
  faulty = Trip {
    way: each(Way.waiting, Way.kept_and_waiting, Way.only_kept, Way.only_renamed),
    fault: :rewritten,
    verdict: :deferred,
    is_renamed_early: true,
    has_early_receipt: each(false, true),
    turn: each(0, 2),
  }

  other = Trip { way: each(Way.all), fault: :replaced, verdict: :deferred, turn: 1 }
  check_story(if each(false, true) { [faulty, other] } else { [other, faulty] })
}
