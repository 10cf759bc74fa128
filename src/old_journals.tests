// Opens journals that earlier versions wrote, which have to mean what they did then.
import time
import server/scenarios { move_clock, read_file, write_file }
import ./office { batches_in_history, on_disk, round, with_office }

with scenarios

// Each was written by the program at that commit, in the same story. A round finds mon with `A,old`
// and a wrong count, the next reads tue with `A,corrected`, and the next reads mon, mended. Both
// are removed, and a receipt defers A in both.
const with_kept_places: [u8] = embed "../test/journals/by-f741bef"
const without_kept_places: [u8] = embed "../test/journals/by-568e27d"
const day_after = "2027-01-10T00:00:00Z"

fn with_journal(saved: [u8], scene: fn()) {
  with_office(() => {
    write_file("ledger/journal", saved)
    var now = Moment.epoch()
    on_disk(() => { now = Clock.now() })
    move_clock((time.parse(day_after) else panic("that's a time")) - now)
    scene()
  })
}

test "a batch that was mended in its kept place is still before its correction" {
  with_journal(with_kept_places, () => {
    expect batches_in_history("A") == ["mon", "tue"]
    round()
    expect read_file("outbox/retry-1.batch") == "A,corrected\nEND 1\n"
  })
}

test "a batch that was mended before places were kept is still the newest" {
  with_journal(without_kept_places, () => {
    expect batches_in_history("A") == ["tue", "mon"]
    round()
    expect read_file("outbox/retry-1.batch") == "A,old\nEND 1\n"
  })
}
