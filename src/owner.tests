// Tries commands that are run as root on another user's ledger.
import file_details
import io
import server/scenarios { main_host, write_file }
import ./office {
  answer, batch_of, command, on_disk, output, remove, round, start_watcher, watch, with_batch,
}

with scenarios

fn give_ledger_to(user: Int) {
  on_disk(() => {
    for name in io.list_names("ledger") { file_details.chown("ledger/{name}", user, user) }
    file_details.chown("ledger", user, user)
  })
}

data Saved { folder: Text, name: Text, user: Int?, bytes: List<u8> }

fn snapshot() -> List<Saved> {
  var files = List<Saved>()
  on_disk(() => {
    for folder in ["ledger", "outbox"] {
      for name in io.list_names("./{folder}") {
        path: Path = "./{folder}/{name}"
        user = file_details.metadata(path, follow: false)?.user
        files.push(Saved { folder, name, user, bytes: io.read(path) })
      }
    }
  })

  files
}

fn expect_refusal(arguments: Str) {
  before = snapshot()
  refused = command(arguments)
  expect refused.exit_code == 1 and refused.stderr.contains("run this as its owner")
  expect snapshot() == before
}

test "root can read another user's ledger, but not change it" {
  with_batch("A,x", () => {
    give_ledger_to(1234)
    for change in ["hold A --why x", "limit 3", "{watch} --once --retry-after 0s"] {
      expect_refusal(change)
    }

    before = snapshot()
    for query in ["status", "history A", "investigate", "retries", "limit"] { _ = output(query) }
    expect snapshot() == before
  })
}

// Leaves each of the commands below with something to do.
fn with_busy_ledger(scene: fn()) {
  with_batch("A,x B,y C,z", () => {
    remove("m")
    answer("1", "m,C,DEFERRED tue,D,DEFERRED")
    _ = output("hold B --why x")
    round()
    write_file("copy", batch_of("D"))
    write_file("outbox/.rebuilding", "the owner's watcher may be writing this")
    scene()
  })
}

const changes: List<Text> = [
  "resolve m --as resend",
  "settle A --as accepted",
  "recover tue copy",
  "dismiss tue",
  "limit 3",
  "hold A --why x",
  "release B",
  "release --exhausted",
  "{watch} --once",
]

test "no command of another user's touches a file, even a mark that has to be made again" {
  with_busy_ledger(() => {
    if each(false, true) { on_disk(() => io.remove("ledger/mark")) }
    give_ledger_to(1234)

    // Any user but root is kept out of the folder.
    if each(false, true) {
      main_host().edit_disk(disk => { disk.denied = ["ledger/journal"] })
      expect command(each(changes)).stderr.contains("run this as its owner")
      return
    }

    for change in changes + ["init", "dismiss --lost", "{watch}"] { expect_refusal(change) }
    give_ledger_to(0)
    _ = output(each(changes))
  })
}

test "a running watcher stops once its ledger is given to another user" {
  with_batch("A,x", () => {
    watcher = start_watcher()
    give_ledger_to(1234)
    remove("m")
    before = snapshot()
    expect watcher.wait_for_exit(1m) == 1 and snapshot() == before
  })
}

test "root doesn't make a ledger of its own in another user's folder" {
  with_batch("A,x", () => {
    on_disk(() => {
      for name in io.list_names("ledger") { io.remove("ledger/{name}") }
    })

    give_ledger_to(1234)
    expect_refusal("init")
  })
}
