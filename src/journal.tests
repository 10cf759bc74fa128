import io
import system { FakeDisk }
import unix { FakeProcess }
import ./event { Event }
import ./sample_events { found, left }

with Fs, Disk, FileInfo, FileControl = FakeDisk.new(), Process = FakeProcess.new()

fn Journal.record(edit self, event: Event) { _ = @change((edit draft) => draft.add(event)) }

// Makes a journal with two changes, and returns where the second begins.
fn write_two_changes() -> Size {
  create("ledger")
  var journal = open("ledger")
  journal.record(found("mon", "A"))
  second_start = journal.end
  journal.record(left("mon"))
  second_start
}

test "a ledger is made once, and only on purpose" {
  expect open("ledger") fails Unusable.missing
  create("ledger")
  expect create("ledger") fails Unusable.exists
  expect open("ledger").ledger.applications.is_empty()
}

test "each writer sees the other's changes" {
  create("ledger")
  var first = open("ledger"), second = open("ledger")
  first.record(found("mon", "A"))
  second.record(left("mon"))
  first.record(found("tue", "B"))
  expect first.ledger.status("A") == :unanswered
  expect first.ledger == open("ledger").ledger
}

fn flip_bit(path: Path, position: Size) {
  var saved = io.read(path)
  saved[position] ^= 1
  io.save(path, saved)
}

test "a torn change is dropped, and the next takes its place" {
  second_start = write_two_changes()
  io.save("ledger/mark", with_checksum("{second_start}"))  // The crash came before it was moved.
  saved = io.read("ledger/journal")
  position = each(second_start..saved.size)
  if each(true, false) {
    io.save("ledger/journal", saved[..position])
  } else {
    flip_bit("ledger/journal", position)
  }

  var journal = open("ledger")
  expect journal.ledger.status("A") == :waiting
  journal.record(left("mon"))
  expect open("ledger").ledger.status("A") == :unanswered
}

test "damage to any finished change is refused, even the last, with or without the mark" {
  _ = write_two_changes()
  var running = open("ledger")
  flip_bit("ledger/journal", each(header.size..running.end))
  if each(true, false) { io.remove("ledger/mark") }
  expect open("ledger") fails Unusable.damaged(_)
  expect running.record(left("tue")) fails Unusable.damaged(_)
}

test "damage before a whole change is refused, even past the mark" {
  flip_bit("ledger/journal", each(header.size..write_two_changes()))
  io.save("ledger/mark", with_checksum("{header.size}"))
  expect open("ledger") fails Unusable.damaged(_)
}

test "a journal that has lost the end of a finished change is refused" {
  second_start = write_two_changes()
  saved = io.read("ledger/journal")
  io.save("ledger/journal", saved[..each(second_start + 1..saved.size)])
  expect open("ledger") fails Unusable.damaged(_)
}

test "a mark that's missing or damaged is made again, even by an empty change" {
  _ = write_two_changes()
  mark = io.read("ledger/mark")
  position = each(0..=mark.size)
  if position < mark.size { flip_bit("ledger/mark", position) } else { io.remove("ledger/mark") }

  var journal = open("ledger")
  expect journal.change((edit _) => {}).is_empty()
  expect io.read("ledger/mark") == mark and journal.ledger.status("A") == :unanswered
}

test "a power cut never leaves a journal that's refused, or loses a change that was reported" {
  create("ledger")
  var journal = open("ledger"), reported = 0
  Disk.garbles_torn_writes = true
  Disk.power_loss_after = each(0..30)
  for id in ["A", "B"] {
    journal.record(found(id, id)) catch _ { break }
    reported += 1
  }

  Disk.restart(each(0..10))
  expect open("ledger").ledger.applications.size >= reported
}

test "a journal that has lost a whole line is refused" {
  second_start = write_two_changes()
  io.save("ledger/journal", concat([header, io.read("ledger/journal")[second_start..]]))
  expect open("ledger") fails Unusable.damaged(_)
}

test "a journal that's put back to an older copy is refused" {
  second_start = write_two_changes()
  var journal = open("ledger")
  io.save("ledger/journal", io.read("ledger/journal")[..second_start])
  expect journal.record(left("tue")) fails Unusable.shrank
  expect open("ledger") fails Unusable.shrank
}

test "a change that can't be saved is forgotten" {
  _ = write_two_changes()
  var journal = open("ledger")
  Fs.failing_syncs = 1
  expect journal.record(found("tue", "B")) fails io.Error { .. }
  journal.record(found("wed", "C"))
  expect journal.ledger.applications.keys() == ["A", "C"]
}
