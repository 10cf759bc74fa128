// Plays the portal, the older system and a person, around the real program on a simulated machine.
import file_details
import io
import system { Disks, FileTime }
import unix
import server/scenarios {
  CommandResult, HostProcess, main_host, move_clock, run_command, start_command, wait, write_file,
}
import ./main
import ./receipt_file { Verdict }

pub const watch = "watch --outbox outbox --receipts receipts"
pub const paused = "paused: nothing is sent again while a batch or a receipt is unread\n"

pub fn with_office(scene: fn()) {
  scenarios.run(
    main.main,
    autostart: false,
    files: [("outbox/.keep", ""), ("receipts/.keep", "")],
    () => {
      expect command("init") == CommandResult {}
      scene()
    },
  )
}

pub fn command(arguments: Str) -> CommandResult { run_command("--ledger ledger {arguments}") }

// Runs a command that has to succeed, and returns what it prints.
pub fn output(arguments: Str) -> Text {
  ran = command(arguments)
  if ran.exit_code != 0 { panic("`{arguments}` failed: {ran.stderr}") }
  ran.stdout
}

// Runs a watcher for one round. With no `options`, it retries what's deferred at once.
pub fn round(options: Str = "--retry-after 0s") { _ = output("{watch} --once {options}") }

// This has the program's own delay, so what has just been deferred stays so.
pub fn round_with_delay() { round(options: "") }

// Returns the list for a person, with every batch counted as late.
pub fn list() -> Text { output("investigate --after 0s") }

// Returns each attempt in an application's history, in the form "mon (portal)".
pub fn attempts_in_history(id: Str) -> List<Text> {
  output("history {id}").lines().filter_map(line => copy try line.cut_text(" in ").1)
}

pub fn batches_in_history(id: Str) -> List<Text> {
  attempts_in_history(id).map(attempt => copy attempt.cut(' ').0)
}

// `lines` are separated by spaces. A bare id, such as A, stands for "A,details of A".
pub fn batch_of(lines: Str) -> Text {
  whole =
    lines.words().map(line => if line.has(',') { "{line}\n" } else { "{line},details of {line}\n" })
  "{whole.join("")}END {whole.size}\n"
}

// Does something to the machine's files, as another program would.
pub fn on_disk(action: fn() fails io.Error) {
  main_host().run_function(() => action() catch e { panic("the test's own step failed: {e}") })
}

pub fn put_in_outbox(name: Str, text: Str) { on_disk(() => io.save("outbox/{name}", text)) }
pub fn submit(batch: Str, lines: Str) { put_in_outbox("{batch}.batch", batch_of(lines)) }

pub fn submit_and_round(batch: Str, lines: Str) {
  submit(batch, lines)
  round()
}

pub fn remove_from_outbox(name: Str) { on_disk(() => io.remove("outbox/{name}")) }
pub fn remove(batch: Str) { remove_from_outbox("{batch}.batch") }
pub fn rename(from: Str, to: Str) { on_disk(() => io.rename("outbox/{from}", "outbox/{to}")) }

pub fn link(from: Str, to: Str) {
  on_disk(() => {
    file_details.make_hard_link("outbox/{from}", "outbox/{to}")
    io.sync("outbox")
  })
}

// Sets a file's time an hour back, as a copy that keeps times may.
pub fn touch(name: Str) {
  on_disk(() => {
    time = FileTime.of(io.open("outbox/{name}").stat().modified.moment() - 1h)
    file_details.set_times("outbox/{name}", time, time)
    io.sync("outbox/{name}")
  })
}

// These two change a file in place, where `put_in_outbox` replaces it with another.
pub fn append(name: Str, text: Str) {
  on_disk(() => {
    var file = io.open_to_write("outbox/{name}", create: false)
    file.add(text)
    file.sync()
  })
}

pub fn rewrite(name: Str, text: Str, keeps_time: Bool = false) {
  overwrite("outbox/{name}", text, keeps_time)
}

pub fn overwrite(path: Path, text: Str, keeps_time: Bool = false) {
  on_disk(() => {
    var file = io.open_to_write(path, create: false)
    time = file.stat().modified
    file.write_at(0, text)
    file.resize(text.size)
    if keeps_time { file_details.set_times(path, time, time) }
    file.sync()
  })
}

// `lines` are separated by spaces.
pub fn answer(receipt: Str, lines: Str) {
  on_disk(() => io.save("receipts/{receipt}.receipt", "{lines.replace(" ", "\n")}\n"))
}

// Unlike `read_file`, this finds a file by each of its hard links.
pub fn contents_of(path: Str) -> Text {
  var text = ""
  (folder, some(name)) = path.cut('/') else panic("the path has a folder")
  on_disk(() => { text = io.read_text("./{folder}/{name}") })
  text
}

pub fn waiting_batches() -> List<Text> {
  var names = List<Text>()
  on_disk(() => { names = io.list_names("outbox") })
  names.filter_map(name => name.strip_suffix(".batch").map(batch => copy batch))
}

// Leaves application A deferred in batch mon, and due at the next round, even one with a delay.
pub fn leave_one_due() {
  submit("mon", "A")
  round_with_delay()
  remove("mon")
  answer("first", "mon,A,DEFERRED")
  round_with_delay()
  move_clock(15m)
}

// A batch comes and goes too quickly to be read.
pub fn flash(batch: Str, lines: Str = "Z", renamed_to: Str? = none) {
  on_disk(() => {
    io.save("outbox/{batch}.batch", batch_of(lines), durable: false)
    if renamed_to is some(name) {
      io.rename("outbox/{batch}.batch", "outbox/{name}", durable: false)
    } else {
      io.remove("outbox/{batch}.batch", durable: false)
    }
  })
}

// A person supplies a copy of a batch.
pub fn recover_copy(batch: Str, lines: Str) -> CommandResult {
  write_file("copy", batch_of(lines))
  command("recover {batch} copy")
}

// The simulated queue has no limit, so this gives the report that a real one does when it's full.
// The watch then throws away what's queued behind it.
pub fn overflow_reports() {
  on_disk(() => Disks.queue_change(unix.Change { id: -1, kind: :events_lost }))
}

// Begins with a new ledger in which batch m has been read.
pub fn with_batch(lines: Str, scene: fn()) {
  with_office(() => {
    submit_and_round("m", lines)
    scene()
  })
}

// The older system takes a batch, and says that it's too busy for any of it.
pub fn turn_away(batch: Str) {
  lines = contents_of("outbox/{batch}.batch").lines().filter(line => line.has(','))
  remove(batch)
  answer(batch, lines.map(line => "{batch},{line.cut(',').0},DEFERRED,busy").join(" "))
}

pub fn turn_away_and_round(batch: Str) {
  turn_away(batch)
  round()
}

// Returns once the watcher has done its first round.
pub fn start_watcher(options: Str = "") -> HostProcess {
  watcher = start_command("--ledger ledger {watch} {options}")
  wait(1s)
  watcher
}

pub fn stop(watcher: HostProcess) {
  watcher.signal(:term)
  expect watcher.wait_for_exit(1s) == 143
}

pub fn kill(watcher: HostProcess) {
  watcher.signal(:kill)
  expect watcher.wait_for_exit(1s) == 137
}

// This one does a round every second.
pub fn start_quick_watcher(retry_after: Duration = 0s) -> HostProcess {
  watcher = start_command("--ledger ledger {watch} --retry-after {retry_after} --poll 1s")
  let_it_act()
  watcher
}

// Waits until a quick watcher has done a whole round.
pub fn let_it_act() { wait(3s) }

// The older system answers for these ids, and a quick watcher reads that.
pub fn send_receipt(batch: Str, verdicts: [(Str, Verdict)]) {
  lines = verdicts.map(((id, verdict)) => "{batch},{id},{verdict.name.upper_ascii()}")
  answer(batch, lines.join(" "))
  let_it_act()
}
