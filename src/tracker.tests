import server/scenarios { main_host }
import ./office { with_office }

with scenarios

test "reports that haven't been handled yet count, and are still handed on" {
  with_office(() => main_host().run_function(() => {
    var tracker = Tracker.start("outbox", [])
    io.save("outbox/mon.batch", "END 0")
    io.rename("outbox/mon.batch", "outbox/mon.batch.taken")
    tracker.catch_up()
    expect tracker.trails.is_unbroken("mon")

    io.rename("outbox/mon.batch.taken", "outbox/mon.batch")
    tracker.catch_up()
    expect not tracker.trails.is_unbroken("mon")

    arrivals = (tracker.next(1s) else []).filter(change => change.kind is :moved_here)
    expect arrivals.map(change => change.name.utf8_lossy())
      == ["mon.batch", "mon.batch.taken", "mon.batch"]
  }))
}
