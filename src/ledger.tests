import ./event { Source }
import ./sample_events { after, answered, found, found_by_older_version, left, start }

test "a status follows the batch, and then the receipts" {
  var known = after([found("mon", "A B C D")])
  expect known.status("A") == :waiting and known.status("Z") is none

  known.apply(left("mon"), start)
  known.apply(answered("mon", "A", :accepted), start)
  known.apply(answered("mon", "B", :rejected), start)
  known.apply(answered("mon", "C", :deferred), start)
  statuses = ["A", "B", "C", "D"].filter_map(id => known.status(id))
  expect statuses == [:accepted, :rejected, :deferred, :unanswered]
  expect not known.batches["mon"].is_unread()
}

test "the portal's corrected application is a new attempt" {
  known =
    after([found("mon", "A"), left("mon"), answered("mon", "A", :rejected), found("tue", "A")])
  expect known.status("A") == :waiting and known.applications["A"].line == "A,from tue".bytes
}

test "a receipt for something unread is believed, and makes its batch unread" {
  batch = each("mon", "unseen")
  known = after([found("mon", "A"), answered(batch, "B", :accepted)])
  expect known.status("B") == :accepted and known.batches[batch].is_unread()
}

test "a batch that left unread is accounted for by a copy, but not by a new file of that name" {
  source = each(Source.all)
  known = after([:batch_missed("mon"), found("mon", "A", source)])
  expect known.batches["mon"].is_unread() == (source is :waiting_file)
}

type Id = a | b | c
type Clue = missed | damaged | reading(List<Id>, Source) | receipt(Id)

test "a batch that's been read is unread while a receipt names what no reading held, in any order" (
  clues: List<Clue>,
  is_older_journal: Bool,
) {
  var known = Ledger(), named = Set<Id>(), held = Set<Id>(), was_read = false
  for clue in clues {
    event: Event = match clue {
      :missed => :batch_missed("mon")
      :damaged => :batch_unreadable("mon", "denied")
      :reading(ids, source) => {
        names = ids.map(id => id.name).join(" ")
        if is_older_journal {
          found_by_older_version("mon", names, source)
        } else {
          found("mon", names, source)
        }
      }
      :receipt(id) => answered("mon", id.name, :accepted)
    }

    known.apply(event, start)
    if clue is :receipt(id) { named.add(id) }
    if clue is :reading(ids, _) {
      held.extend(ids)
      was_read = true
    }

    if was_read and not held.has_all(named) { expect known.batches["mon"].is_unread() }
  }
}

test "a late reading in an older journal stays where that journal put it" {
  var known = after([:batch_missed("mon")])
  known.apply(found("tue", "A"), start + 1m)
  known.apply(found_by_older_version("mon", "A", :renamed_file), start + 2m)
  expect known.applications["A"].newest().batch == "mon"
}

test "a mended batch only takes its place if it wasn't read by an older version" {
  (reading, newest) = each((found("mon", "A"), "tue"), (found_by_older_version("mon", "A"), "mon"))
  known = after([:batch_unreadable("mon", "denied"), found("tue", "A"), reading])
  expect known.applications["A"].newest().batch == newest
}

test "a renamed batch comes after one that's yet to be mended, unless an older version read it" {
  var known = after([:batch_unreadable("mon", "denied"), :batch_missed("tue")])
  known.apply(answered("mon", "A", :deferred), start + 1m)
  :batch_read(reading) = found("tue", "A", :renamed_file) else panic("that's a reading")
  heeds_turns = each(false, true)
  known.apply(:batch_read(Reading { ..reading, missed_at: start, heeds_turns }), start + 2m)
  expect known.applications["A"].newest().batch == if heeds_turns { "tue" } else { "mon" }
}
