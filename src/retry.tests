import ./event { Event, Flaw }
import ./ledger
import ./receipt_file { Verdict }
import ./reports
import ./sample_events { after, answered, found, left, rebuilt, start }

fn due_after(known: Ledger, time: Duration) -> List<Text> {
  due(known, start + time).map(record => copy record.id)
}

fn deferred_and(more: [Event]) -> Ledger {
  after([found("mon", "A"), left("mon"), answered("mon", "A", :deferred)] + more)
}

test "only what was deferred is due, after the delay" {
  known = after([
    found("mon", "A B C D"),
    left("mon"),
    answered("mon", "A", :accepted),
    answered("mon", "B", :rejected),
    answered("mon", "C", :deferred),
  ])
  expect due_after(known, 15m - 1ms).is_empty()
  expect due_after(known, each(15m, 24h * 36_500)) == ["C"]
  expect due_after(known, -24h).is_empty()
}

test "the delay doubles, up to a limit" {
  var known = deferred_and([])
  for delay in [30m, 1h, 2h, 4h, 8h, 16h, 16h] {
    name = unused_name(known)
    known.apply(rebuilt(name, "A"), start)
    expect due_after(known, 100h).is_empty()
    for event in [left(name), answered(name, "A", :deferred)] { known.apply(event, start) }
    expect due_after(known, delay - 1ms).is_empty() and due_after(known, delay) == ["A"]
  }
}

// A has been deferred in mon, and then in this many retries.
fn retried(times: Int) -> Ledger {
  var known = deferred_and([])
  for _ in 0..times {
    name = unused_name(known)
    for event in [rebuilt(name, "A"), left(name), answered(name, "A", :deferred)] {
      known.apply(event, start)
    }
  }

  known
}

test "the delay starts afresh when the portal sends the application again" {
  var known = retried(3)
  for event in [found("tue", "A"), left("tue"), answered("tue", "A", :deferred)] {
    known.apply(event, start)
  }

  expect due_after(known, 15m - 1ms).is_empty() and due_after(known, 15m) == ["A"]
}

test "the delay is the one that was last set" {
  known = deferred_and([:delay_set(0s), :delay_set(1h)])
  expect due_after(known, 1h - 1us).is_empty() and due_after(known, 1h) == ["A"]
}

test "nothing is due while its batch is in the outbox" {
  expect due_after(after([found("mon", "A"), answered("mon", "A", :deferred)]), 1h).is_empty()
}

test "nothing is due while another attempt is unanswered or accepted" {
  var known = deferred_and([found("tue", "A"), left("tue")])
  for event in [found("wed", "A"), left("wed"), answered("wed", "A", :deferred)] {
    known.apply(event, start)
  }

  expect due_after(known, 1h).is_empty()
  verdict = each(Verdict.all)
  known.apply(answered("tue", "A", verdict), start)
  expect due_after(known, 1h).is_empty() == (verdict is :accepted)
}

test "an id that's twice in one batch isn't sent again" {
  known = after([found("mon", "A A"), left("mon"), answered("mon", "A", :deferred)])
  expect due_after(known, 1h).is_empty()
}

test "nothing is due while something is unread" {
  unread = each(
    Event.batch_missed("tue"),
    Event.batch_unreadable("tue", "denied"),
    Event.receipt_checked("r.receipt", Flaw { problem: "denied", digest: none }),
    answered("tue", "B", :accepted),
  )
  expect due_after(deferred_and([unread]), 1h).is_empty()
}

// C, A, D and B are deferred in mon, which has them in that order.
fn four_deferred_and(more: [Event]) -> Ledger {
  answers = ["A", "B", "C", "D"].map(id => answered("mon", id, :deferred))
  after([found("mon", "C A D B"), left("mon")] + answers + more)
}

test "the first that are ready are due, up to the size that was last set, and the rest are queued" {
  (size, count): (Int?, Int) = each((1, 1), (3, 3), (4, 4), (5, 4), (Int.max_value(), 4), (none, 4))
  known = four_deferred_and([:size_set(2), :size_set(size)])
  ids: List<Text> = ["C", "A", "D", "B"]
  expect due_after(known, 1h) == ids[..count]
  lines = ids[..count].map(id => "{id} 0/10 due\n") + ids[count..].map(id => "{id} 0/10 queued\n")
  expect reports.retries(known, start + 1h) == lines.join("")
}

test "one that couldn't go anyway takes up no place" {
  retried_once = [rebuilt("r", "C"), left("r"), answered("r", "C", :deferred)]
  bars: List<List<Event>> = [
    [:held("C", "ask")],
    [answered("mon", "C", :accepted)],
    [found("tue", "C"), answered("tue", "C", :deferred)],  // Its batch is still in the outbox.
    [Event.limit_set(1)] + retried_once,
    copy retried_once,  // Its delay has doubled.
  ]
  known = four_deferred_and([Event.size_set(2)] + each(bars))
  expect due_after(known, 15m) == ["A", "D"] and left_over(known, start + 15m).keys() == ["B"]
}

test "nothing is queued during its delay or a pause" {
  known = four_deferred_and([:size_set(1)])
  expect reports.retries(known, start).count(" at ") == 4
  paused = four_deferred_and([:size_set(1), :reports_lost])
  expect reports.retries(paused, start + 1h).count(" paused") == 4
}
