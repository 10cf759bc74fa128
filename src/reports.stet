// What the commands print.
import error
import ./ledger { Ledger }

// Returns a line for each of `ids`, or for every application if there are none.
pub fn statuses(known: Ledger, ids: [Text]) -> Text {
  var report = ""
  if ids.is_empty() {
    for id, application in known.applications {
      report.add("{id} {known.status_of(application).name}\n")
    }
  }

  for id in ids {
    status = known.status(id) else fail error.other("there's no application {id}")
    report.add("{id} {status.name}\n")
  }

  report
}
