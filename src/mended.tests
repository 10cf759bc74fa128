// Tries batches that can't be read at first, and are mended after others have come.
import file_details
import server/scenarios { read_file, start_command, wait }
import ./office {
  answer, link, list, on_disk, output, put_in_outbox, remove, rename, rewrite, round, send,
  waiting_batches, watch, with_office,
}

with scenarios

const only_the_retry = "stuck retry-1: it's still in the outbox\n"

// Why a file can't be read, and how it's mended.
type Fault = rewritten | replaced | denied

fn put_faulty(name: Str, line: Str, fault: Fault) {
  put_in_outbox(name, "{line}\nEND {if fault is :denied { 1 } else { 2 }}\n")
  if fault is :denied { on_disk(() => file_details.chmod("outbox/{name}", 0)) }
}

fn mend(name: Str, line: Str, fault: Fault) {
  match fault {
    :rewritten => rewrite(name, "{line}\nEND 1\n")
    :replaced => put_in_outbox(name, "{line}\nEND 1\n")
    :denied => on_disk(() => file_details.chmod("outbox/{name}", 0o644))
  }
}

// Lets a running watcher act, or else does a round.
fn act(is_watched: Bool) {
  if is_watched { wait(3s) } else { round() }
}

fn start_if(is_watched: Bool) {
  if not is_watched { return }
  _ = start_command("--ledger ledger {watch} --retry-after 0s --poll 1s")
  wait(3s)
}

fn batches_in_history() -> List<Text> {
  output("history A").lines().filter_map(line => copy (try line.cut_text(" in ").1).cut(' ').0)
}

fn expect_correction_retried() {
  expect read_file("outbox/retry-1.batch") == "A,corrected\nEND 1\n" and list() == only_the_retry
  expect batches_in_history() == ["mon", "tue", "retry-1"]
}

test "a mended batch doesn't displace the correction that came after it" {
  with_office(() => {
    (fault, is_watched) = (each(Fault.all), each(false, true))
    start_if(is_watched)
    files: List<Str> = each(["mon.batch"], ["mon.batch.kept"], ["mon.batch.kept", "mon.batch"])
    put_faulty(files[0], "A,old", fault)
    if files.size > 1 { link(files[0], files[1]) }
    act(is_watched)
    put_in_outbox("tue.batch", "A,corrected\nEND 1\n")
    act(is_watched)
    for file in files { mend(file, "A,old", fault) }
    act(is_watched)

    for batch in waiting_batches() { remove(batch) }
    is_rejected = each(false, true)
    answer("1", "mon,A,DEFERRED tue,A,{if is_rejected { "REJECTED" } else { "DEFERRED" }}")
    act(is_watched)
    if not is_rejected { return expect_correction_retried() }
    expect output("status") == "A rejected\n" and waiting_batches().is_empty() and list() == ""
  })
}

test "a mended correction is still the latest" {
  with_office(() => {
    send("mon", "A,old")
    put_faulty("tue.batch", "A,corrected", :rewritten)
    round()
    mend("tue.batch", "A,corrected", :rewritten)
    round()
    for batch in waiting_batches() { remove(batch) }
    answer("1", "mon,A,DEFERRED tue,A,DEFERRED")
    round()
    expect_correction_retried()
  })
}

test "a late rejection of a batch that was mended after its rename doesn't undo a newer deferral" {
  with_office(() => {
    put_faulty("mon.batch", "A,old", :rewritten)
    round()
    send("tue", "A,corrected")
    rename("mon.batch", "mon.batch.done")
    round()
    remove("tue")
    answer("1", "tue,A,DEFERRED")
    round()
    mend("mon.batch.done", "A,old", :rewritten)
    answer("2", "mon,A,REJECTED")
    round()
    expect_correction_retried()
  })
}
