import ./event { Event, Source }
import ./receipt_file { Verdict }
import ./sample_events { after, answered, found, left, rebuilt, start }

fn listed(events: [Event], time: Duration = 24h) -> List<Concern> {
  list(after(events), start + time, 24h)
}

test "a batch without a receipt is listed once its time is up" {
  expect listed([found("mon", "A B"), left("mon")], 24h - 1ms).is_empty()
  expect listed([found("mon", "A B"), left("mon")]) == [:vanished("mon", ["A", "B"])]
  expect listed([found("mon", "A B")]) == [:stuck("mon")]
}

test "a batch stays listed until all of it is answered" {
  partial = [found("mon", "A B"), left("mon"), answered("mon", "A", :accepted)]
  expect listed(partial) == [:partly_answered("mon", ["B"])]
  expect listed(partial + [answered("mon", "B", :rejected)]).is_empty()
}

test "what's unread is listed at once" {
  expect listed([:batch_missed("mon")], 0s) == [:unread("mon")]
  expect listed([:batch_unreadable("mon", "denied")], 0s) == [:unreadable("mon", "denied")]
  expect listed([answered("mon", "A", :deferred)], 0s) == [:unread("mon"), :doubtful("A", :no_copy)]
}

test "receipts that disagree are listed" {
  sent = [found("mon", "A"), left("mon")]
  expect listed(sent + [answered("mon", "A", :rejected), answered("mon", "A", :accepted)])
    == [:doubtful("A", :contradiction)]

  retried = sent[..] + [
    answered("mon", "A", :deferred),
    rebuilt("retry-1", "A"),
    left("retry-1"),
    answered("retry-1", "A", :rejected),
  ]
  expect listed(retried).is_empty()
  expect listed(retried + [answered("mon", "A", :accepted)]) == [:doubtful("A", :sent_again)]
  expect listed(retried + [answered("tue", "A", :deferred)])
    == [:unread("tue"), :doubtful("A", :unknown_order)]
}

test "a resend leaves the same doubts as a receipt that defers the same attempt" (
  trips: List<(Source, Verdict?)>,
) {
  var events = List<Event>()
  for day, (source, verdict) in trips {
    events.extend([found("day-{day}", "A", source), left("day-{day}")])
    if verdict is some(said) { events.push(answered("day-{day}", "A", said)) }
  }

  for day, (_, verdict) in trips {
    if verdict is not none { continue }
    expect listed(events + [:resolved("A", "day-{day}", :deferred)])
      == listed(events + [answered("day-{day}", "A", :deferred)])
  }
}
