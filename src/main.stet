// The command line. README.md describes each command.
import cli
import io
import sockets
import ./batch_file
import ./event
import ./holds
import ./journal { Draft, Journal }
import ./ledger
import ./receipt_file { Verdict }
import ./reports
import ./review
import ./sender
import ./watcher

// Apart from the journal and the locks, only the sender changes files.
claim never uses files except [
  files.read,
  io.lock,
  journal.create,
  journal.open,
  journal.Journal.change,
  sender.discard_staged,
  sender.send_due,
]

claim never uses io.remove except [sender.discard_staged]
claim never uses io.rename_new except [sender.send_due]

// A ledger changes only by the events that go in the journal.
claim never uses ledger.Ledger.apply except [journal.Draft.add, journal.Journal.replay]

// Works out what became of each application that was left in an outbox.
data Options {
  ledger: cli.File,  // the folder where it keeps what it knows
  command: Command,
}

type Command =
  | init  // make a new ledger
  | watch(Watch)  // follow the outbox
  | status(ids: List<Text>)  // print the status of these applications, or of all
  | history(id: Text)  // print each attempt at an application
  | investigate(Investigate)  // list what a person has to look into
  | resolve(batch: Text, ids: List<Text>, Resolve)  // answer for a batch that receipts didn't
  | settle(id: Text, Settle)  // give an application its final outcome
  | recover(batch: Text, file: cli.File)  // supply a copy of an unread batch
  | dismiss(Dismiss)  // give up on an unread batch, a flawed receipt or lost reports
  | retries  // print where each deferred application's next retry stands
  | limit(Limit)  // set or print how many retries each application may have
  | hold(ids: Ids, Hold)  // keep these applications out of every new retry
  | release(Release)  // end these applications' holds, and restart their counts

data Resolve { finding: Finding }
data Settle { outcome: Outcome }
type Outcome = accepted | rejected

table Finding | verdict: Verdict {
  accepted    | :accepted
  rejected    | :rejected
  resend      | :deferred
}

data Investigate {
  after: Duration = 24h,  // how long a batch may go without a receipt
}

data Dismiss {
  name: Text?,
  lost: Bool,  // end the pause that began when the outbox changed too fast to follow
} where lost == (name is none), "give either a NAME or --lost"

data Limit { retries: event.Limit? }
data Hold { why: Text }
type Ids = List<Text> where it.size > 0

data Release {
  ids: List<Text>,
  exhausted: Bool,  // release all that have used up their retries
} where exhausted == ids.is_empty(), "give either IDs or --exhausted"

data Watch {
  outbox: cli.File,              // where batches wait for the older system
  receipts: cli.File,            // where that system writes its receipts
  retry_after: Duration = 15m,   // how long to wait before an application's first retry
  retry_size: event.RetrySize?,  // the most applications that one retry may hold
  poll: Interval = 10s,          // how often to read receipts and send retries
  once: Bool,                    // do one round of work, and exit
}

type Interval = Duration where it > 0s, "has to be more than 0s"

Options is cli.Cli { ledger as "--ledger FOLDER", command as "COMMAND" }
Resolve is cli.Cli { finding as "--as" }
Settle is cli.Cli { outcome as "--as" }
Dismiss is cli.Cli { name as "NAME" }
Limit is cli.Cli { retries as "N" }
Hold is cli.Cli { why as "--why NOTE" }
Release is cli.Cli { ids as "ID" }

Watch is cli.Cli {
  outbox as "--outbox FOLDER", receipts as "--receipts FOLDER", retry_size as "--retry-size N"
}

fn print(report: Str) { io.with_stdout(add => add(report)) }

// Makes one change to the ledger, and returns the journal once that's saved.
fn change<E>(folder: Path, plan: fn(edit Draft) fails E) -> Journal {
  var saved = journal.open_to_change(folder)
  _ = saved.change(plan)
  saved
}

fn run_resolve(folder: Path, batch: Str, ids: [Text], finding: Finding) {
  var resolved = List<Text>()
  saved = change(folder, (edit draft) => {
    resolved = review.resolve(edit draft, batch, ids, finding.verdict)
  })

  print("resolved {resolved.size.with_noun("application", "applications")}\n")
  if finding is :resend { print(reports.not_resent(saved.ledger, Set.of(resolved))) }
}

fn run_hold(folder: Path, ids: Set<Text>, note: Str) {
  saved = change(folder, (edit draft) => holds.hold(edit draft, ids, note))
  print(reports.in_outbox(saved.ledger, ids))
}

fn run_release(folder: Path, release: Release) {
  ids = Set.of(release.ids)
  var count: Size = ids.size
  _ = change(folder, (edit draft) => {
    if release.exhausted {
      count = holds.release_exhausted(edit draft)
    } else {
      holds.release(edit draft, ids)
    }
  })

  print("released {count.with_noun("application", "applications")}\n")
}

fn run_watcher(ledger: Path, watch: Watch) {
  settings = watcher.Settings {
    ledger,
    outbox: watch.outbox.path(),
    receipts: watch.receipts.path(),
    retry_after: watch.retry_after,
    retry_size: watch.retry_size,
    poll: if watch.once { none } else { watch.poll },
  }

  // A signal lets the round finish, so that stopping the watcher never strands a rebuilt batch.
  (_, received) = sockets.until_signal([:int, :term, :hup], 60s, () => watcher.run(settings))
  if received is some(signal) { Signals.exit_with_signal(signal) }
}

fn run(options: Options) {
  // `status` prints its report on the ledger that it opened, and nothing else.
  claim if succeeds and options.command is :status(ids) {
    any journal.open(_) returned saved {
      reports.statuses(saved.ledger, ids) returns report and io.printed() == report.bytes
    }
  }

  // So does `investigate`.
  claim if succeeds and options.command is :investigate(Investigate { after }) {
    any journal.open(_) returned saved {
      any Clock.now() returned now {
        io.printed() == reports.investigations(saved.ledger, now, after).bytes
      }
    }
  }

  // And `retries`.
  claim if succeeds and options.command is :retries {
    any journal.open(_) returned saved {
      any Clock.now() returned now { io.printed() == reports.retries(saved.ledger, now).bytes }
    }
  }

  folder = options.ledger.path()
  match options.command {
    :init => journal.create(folder)
    :watch(watch) => run_watcher(folder, watch)
    :status(ids) => print(reports.statuses(journal.open(folder).ledger, ids))
    :history(id) => print(reports.history(journal.open(folder).ledger, id))
    :investigate(Investigate { after }) => {
      print(reports.investigations(journal.open(folder).ledger, Clock.now(), after))
    }
    :resolve(batch, ids, Resolve { finding }) => run_resolve(folder, batch, ids, finding)
    :settle(id, Settle { outcome }) => {
      _ = change(folder, (edit draft) => review.settle(edit draft, id, outcome is :accepted))
    }
    :recover(batch, file) => {
      contents = batch_file.parse(io.read(file.path()))
      _ = change(folder, (edit draft) => review.recover(edit draft, batch, contents))
    }
    :dismiss(Dismiss { name: some(name), .. }) => {
      _ = change(folder, (edit draft) => review.dismiss(edit draft, name))
    }
    :dismiss(_) => _ = change(folder, (edit draft) => review.dismiss_loss(edit draft))
    :retries => print(reports.retries(journal.open(folder).ledger, Clock.now()))
    :limit(Limit { retries: some(limit) }) => {
      _ = change(folder, (edit draft) => draft.add(:limit_set(limit)))
    }
    :limit(_) => print("{journal.open(folder).ledger.limit}\n")
    :hold(ids, Hold { why }) => run_hold(folder, Set.of(ids), why)
    :release(release) => run_release(folder, release)
  }
}

fn main() -> u8 {
  options = cli.read<Options>("did-they-take-it") catch e { return cli.report(e) }
  run(options) catch e { return io.report(1, "did-they-take-it: {e}") }
  0
}
