import unix { Change, Watch }
import server/scenarios { main_host }
import ./office { with_office }

with scenarios

test "reports that haven't been handled yet count, and are still handed on" {
  with_office(() => main_host().run_function(() => {
    var tracker = Tracker.start("outbox", [])
    io.save("outbox/mon.batch", "END 0")
    io.rename("outbox/mon.batch", "outbox/mon.batch.taken")
    tracker.catch_up()
    expect tracker.trails.is_unbroken("mon")

    io.rename("outbox/mon.batch.taken", "outbox/mon.batch")
    tracker.catch_up()
    expect not tracker.trails.is_unbroken("mon")

    arrivals = (tracker.next(1s) else []).filter(change => change.kind is :moved_here)
    expect arrivals.map(change => change.name.utf8_lossy())
      == ["mon.batch", "mon.batch.taken", "mon.batch"]
  }))
}

test "a flood doesn't keep the tracker reading, and what it leaves is handed on later" {
  with_office(() => main_host().run_function(() => {
    var tracker = Tracker.start("outbox", [])
    flood = 1000
    for _ in 0..flood {
      Watch.read.answer_next(:ok([Change { id: 1, kind: :written, name: copy "a.tmp".bytes }]))
    }

    var received = tracker.drain().size
    expect 0 < received < flood
    while tracker.next(1s) is some(changes) { received += changes.size }
    expect received == flood
  }))
}

test "the tracker stops reading at an overflow, since a flood may bring one after another" {
  with_office(() => main_host().run_function(() => {
    var tracker = Tracker.start("outbox", [])
    for _ in 0..3 {
      Watch.read.answer_next(:ok([Change { id: -1, kind: :events_lost }]))
    }

    for _ in 0..3 {
      expect tracker.drain().map(change => change.kind) == [:events_lost]
    }
  }))
}
