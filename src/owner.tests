// Tries commands that are run as root on another user's ledger.
import file_details
import io
import server/scenarios
import ./office { command, on_disk, output, watch, with_batch }

with scenarios

fn give_ledger_to(user: Int) {
  on_disk(() => {
    for name in io.list_names("ledger") { file_details.chown("ledger/{name}", user, user) }
    file_details.chown("ledger", user, user)
  })
}

data Saved { folder: Text, name: Text, user: Int?, bytes: List<u8> }

fn snapshot() -> List<Saved> {
  var files = List<Saved>()
  on_disk(() => {
    for folder in ["ledger", "outbox"] {
      for name in io.list_names("./{folder}") {
        path: Path = "./{folder}/{name}"
        user = file_details.metadata(path, follow: false)?.user
        files.push(Saved { folder, name, user, bytes: io.read(path) })
      }
    }
  })

  files
}

fn expect_refusal(arguments: Str) {
  before = snapshot()
  refused = command(arguments)
  expect refused.exit_code == 1 and refused.stderr.contains("run this as its owner")
  expect snapshot() == before
}

test "root can read another user's ledger, but not change it" {
  with_batch("A,x", () => {
    give_ledger_to(1234)
    for change in ["hold A --why x", "limit 3", "{watch} --once --retry-after 0s"] {
      expect_refusal(change)
    }

    before = snapshot()
    for query in ["status", "history A", "investigate", "retries", "limit"] { _ = output(query) }
    expect snapshot() == before
  })
}
