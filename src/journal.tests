import io
import system { FakeDisk }
import ./events { found, left }
import ./ledger { Event }

with Fs, Disk, FileInfo, FileControl = FakeDisk.new()

fn Journal.record(edit self, event: Event) { _ = @change((edit draft) => draft.add(event)) }

// Makes a journal with two changes, and returns where the second begins.
fn write_two_changes() -> Size {
  create("ledger")
  var journal = open("ledger")
  journal.record(found("mon", "A"))
  second_start = journal.end
  journal.record(left("mon"))
  second_start
}

test "a ledger is made once, and only on purpose" {
  expect open("ledger") fails Unusable.missing
  create("ledger")
  expect create("ledger") fails Unusable.exists
  expect open("ledger").ledger.applications.is_empty()
}

test "each writer sees the other's changes" {
  create("ledger")
  var first = open("ledger"), second = open("ledger")
  first.record(found("mon", "A"))
  second.record(left("mon"))
  first.record(found("tue", "B"))
  expect first.ledger.status("A") == :unanswered
  expect first.ledger == open("ledger").ledger
}

test "a torn change is dropped, and the next takes its place" {
  second_start = write_two_changes()
  saved = io.read("ledger/journal")
  io.save("ledger/journal", saved[..each(second_start..saved.size)])

  var journal = open("ledger")
  expect journal.ledger.status("A") == :waiting
  journal.record(left("mon"))
  expect open("ledger").ledger.status("A") == :unanswered
}

test "damage before the last change is refused" {
  position = each(header.size..write_two_changes())
  var saved = io.read("ledger/journal")
  saved[position] ^= 1
  io.save("ledger/journal", saved)
  expect open("ledger") fails Unusable.damaged(_)
}

test "a journal that has lost a whole line is refused" {
  second_start = write_two_changes()
  io.save("ledger/journal", concat([header, io.read("ledger/journal")[second_start..]]))
  expect open("ledger") fails Unusable.damaged(_)
}

test "a journal that's put back to an older copy is refused" {
  second_start = write_two_changes()
  var journal = open("ledger")
  io.save("ledger/journal", io.read("ledger/journal")[..second_start])
  expect journal.record(left("tue")) fails Unusable.shrank
}

test "a change that can't be saved is forgotten" {
  _ = write_two_changes()
  var journal = open("ledger")
  Fs.failing_syncs = 1
  expect journal.record(found("tue", "B")) fails io.Error { .. }
  journal.record(found("wed", "C"))
  expect journal.ledger.applications.keys() == ["A", "C"]
}
