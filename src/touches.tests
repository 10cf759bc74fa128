// Tries which changes to a batch's file make it a second attempt.
import file_details
import server/scenarios { HostProcess, read_file, wait }
import ./office {
  append, batch_of, contents_of, leave_one_due, let_it_act, link, list, on_disk, output,
  overflow_reports, overwrite, put_in_outbox, remove, remove_from_outbox, rename, rewrite, round,
  round_with_delay, send_receipt, start_quick_watcher, stop, submit, touch, waiting_batches,
  with_office,
}
import ./receipt_file { Verdict }

with scenarios

const batch = "A,x\nB,y\nEND 2\n"
const verdicts: [(Str, Verdict)] = [("A", :accepted), ("B", :deferred)]

fn write(name: Str, text: Str = batch) {
  put_in_outbox(name, text)
  let_it_act()
}

// The watcher gets no turn until all of `steps` are done.
fn at_once(watcher: HostProcess, steps: fn()) {
  watcher.signal(:stop)
  steps()
  watcher.signal(:cont)
  let_it_act()
}

fn take_and_answer() {
  let_it_act()
  remove("m")
  let_it_act()
  send_receipt("m", verdicts)
}

fn expect_one_attempt(name: Str = "m", retry: Str = "retry-1") {
  expect output("status") == "A accepted\nB waiting\n"
  expect output("history A").count(" in {name} (") == 1
  expect read_file("outbox/{retry}.batch") == "B,y\nEND 1\n"
  expect list() == "stuck {retry}: it's still in the outbox\n"
}

fn expect_two_attempts(name: Str = "m") {
  expect output("status") == "A unanswered\nB unanswered\n" and waiting_batches().is_empty()
  headings = list().lines().map(line => copy line.cut(':').0)
  expect headings == ["partial {name}", "doubtful A"]
}

test "a batch whose time is set is one attempt, even after a restart" {
  with_office(() => {
    watcher = start_quick_watcher()
    write("m.batch")
    touch("m.batch")
    let_it_act()
    if each(false, true) {
      stop(watcher)
      _ = start_quick_watcher()
    }

    take_and_answer()
    expect_one_attempt()
  })
}

test "a batch that gains its last line ending and is renamed at once is one attempt" {
  with_office(() => {
    watcher = start_quick_watcher()
    write("m.batch", batch.trim_end())
    at_once(watcher, () => {
      append("m.batch", each("\n", "\r\n"))
      rename("m.batch", "m.batch.done")
    })

    send_receipt("m", verdicts)
    stop(watcher)
    _ = start_quick_watcher()
    expect_one_attempt()
  })
}

test "a kept batch whose time is set is one attempt" {
  with_office(() => {
    _ = start_quick_watcher()
    write("m.batch.kept")
    touch("m.batch.kept")
    let_it_act()
    link("m.batch.kept", "m.batch")
    take_and_answer()
    expect_one_attempt()
  })
}

test "a retry that's touched is one attempt" {
  with_office(() => {
    _ = start_quick_watcher()
    write("m.batch")
    take_and_answer()
    touch("retry-1.batch")
    let_it_act()
    remove("retry-1")
    let_it_act()
    send_receipt("retry-1", [("B", :accepted)])
    expect output("status") == "A accepted\nB accepted\n" and list() == ""
  })
}

test "a batch that's removed and written again with the same bytes is two attempts" {
  with_office(() => {
    watcher = start_quick_watcher()
    write("m.batch")
    is_stopped = each(false, true)
    watcher.signal(if is_stopped { :term } else { :stop })
    let_it_act()
    remove("m")
    put_in_outbox("m.batch", batch)
    if is_stopped { _ = start_quick_watcher() } else { watcher.signal(:cont) }
    take_and_answer()
    expect_two_attempts()
  })
}

test "a batch whose lines are changed in place is two attempts" {
  with_office(() => {
    watcher = start_quick_watcher()
    write("m.batch")
    at_once(watcher, () => {
      rewrite("m.batch", batch.replace("B,y", "B,z"), keeps_time: each(false, true))
    })

    take_and_answer()
    expect_two_attempts()
  })
}

test "an application that's added to a batch unseen, with its time put back, isn't also retried" {
  with_office(() => {
    leave_one_due()
    submit("tue", "B")
    round("--retry-after 1h")
    rewrite("tue.batch", batch_of("B A"), keeps_time: true)
    round_with_delay()
    expect waiting_batches() == ["tue"]
  })
}

test "a line ending that leaves the file's time as it was is still known to a later run" {
  with_office(() => {
    watcher = start_quick_watcher()
    write("m.batch", batch.trim_end())
    at_once(watcher, () => rewrite("m.batch", batch, keeps_time: true))
    stop(watcher)
    rename("m.batch", "m.batch.done")
    _ = start_quick_watcher()
    send_receipt("m", verdicts)
    expect_one_attempt()
  })
}

test "a batch that was last seen cut short is unread once it has left" {
  with_office(() => {
    watcher = start_quick_watcher()
    write("m.batch")
    rewrite("m.batch", "A,x")
    let_it_act()
    at_once(watcher, () => {
      rewrite("m.batch", batch)
      if each(false, true) { rename("m.batch", "m.batch.done") } else { remove("m") }
    })

    send_receipt("m", verdicts)
    expect waiting_batches().is_empty() and output("investigate").starts_with("unread m: ")
  })
}

// None of these hands the batch over again, or changes what it asks for.
type Harmless = touch | end_line | copy_over(is_seen_halfway: Bool) | link_kept | restart

// After each of these, the watcher has to count a second attempt.
type Disturbance =
  | write_again
  | replace
  | come_back
  | change_line
  | change_while_stopped(Harmless)
  | change_line_unreported(Silence, keeps_time: Bool)

// Why the watcher isn't told of a write.
type Silence = stopped | reports_lost | outside_link

// How much the watcher can do before the next step. A few milliseconds stop it partway through.
type Pause = nothing | partway(Milliseconds) | everything
type Milliseconds = Int where 0 <= it <= 30

type Beginning = plain | kept | retry

data Life {
  beginning: Beginning,
  has_line_ending: Bool,
  early_steps: Steps,
  late_steps: Steps,
  is_renamed: Bool,
  last_steps: Steps,  // These are done to the renamed file or the kept link, if there is one.
}

type Steps = List<(Harmless, Pause)> where it.size <= 4

// `file` is the name that the batch's file goes by for now.
type Stage { watcher: HostProcess, name: Text, file: Text }

fn Stage.pause(self, pause: Pause) {
  @watcher.signal(if pause is :nothing { :stop } else { :cont })
  if pause is :partway(milliseconds) { wait(1ms * milliseconds) }
  if pause is :everything { let_it_act() }
}

fn Stage.hand_over(edit self) {
  if @file != "{@name}.batch.kept" { return }
  link(@file, "{@name}.batch")
  @file = "{@name}.batch"
}

fn Stage.edit_file(self, step: Harmless) {
  text = contents_of("outbox/{@file}")
  if step is :end_line and not text.ends_with("\n") { return append(@file, "\n") }
  :copy_over(is_seen_halfway) = step else return touch(@file)
  if not is_seen_halfway { return rewrite(@file, text) }

  // The watcher sees each stage, since a batch that it last saw cut short would leave unread.
  for contents in [text[..5], text[..]] {
    @pause(:everything)
    rewrite(@file, contents)
  }

  @pause(:everything)
}

fn Stage.play(edit self, steps: Steps, has_left: Bool = false) {
  for (step, pause) in steps {
    if step is :restart {
      @pause(:everything)
      stop(@watcher)
      @watcher = start_quick_watcher()
    } else if step is :link_kept and not has_left {
      @hand_over()
    } else {
      @edit_file(step)
    }

    @pause(pause)
  }
}

fn Stage.disturb(edit self, disturbance: Disturbance) {
  text = contents_of("outbox/{@file}")
  match disturbance {
    :write_again => {
      remove_from_outbox(@file)
      put_in_outbox(@file, text)
    }
    :replace => put_in_outbox(@file, text)
    :come_back => {
      @hand_over()
      rename(@file, "{@file}.out")
      touch("{@file}.out")
      rename("{@file}.out", @file)
    }
    :change_line => rewrite(@file, text.replace("B,y", "B,z"))
    :change_while_stopped(step) => {
      @pause(:everything)
      stop(@watcher)
      @edit_file(step)
      @watcher = start_quick_watcher()
    }
    :change_line_unreported(silence, keeps_time) => {
      @pause(:everything)
      @change_line_unreported(text, silence, keeps_time)
    }
  }

  // The watcher can't count what it never gets to see.
  @pause(:everything)
}

fn Stage.change_line_unreported(edit self, text: Str, silence: Silence, keeps_time: Bool) {
  match silence {
    :stopped => {
      stop(@watcher)
      rewrite(@file, text.replace("B,y", "B,z"), keeps_time)
      @watcher = start_quick_watcher()
    }
    :reports_lost => {
      @pause(:nothing)
      overflow_reports()
      rewrite(@file, text.replace("B,y", "B,z"), keeps_time)
      @pause(:everything)
      _ = output("dismiss --lost")
    }
    // With no report at all, only a new time or a new size can show the change.
    :outside_link => {
      on_disk(() => file_details.make_hard_link("outbox/{@file}", "original"))
      overwrite("original", text.replace("B,y", "B,longer"), keeps_time)
    }
  }
}

fn live(life: Life, disturbance: Disturbance?) {
  name = if life.beginning is :retry { "retry-1" } else { "m" }
  file = "{name}.batch{if life.beginning is :kept { ".kept" } else { "" }}"
  var stage = Stage { watcher: start_quick_watcher(), name, file }
  if life.beginning is :retry {
    write("first.batch")
    remove("first")
    send_receipt("first", [("A", :deferred), ("B", :deferred)])
  } else {
    write(file, if life.has_line_ending { batch } else { batch.trim_end() })
  }

  stage.play(life.early_steps)
  if disturbance is some(how) { stage.disturb(how) }
  stage.play(life.late_steps)
  stage.hand_over()
  if disturbance is not none { stage.pause(:everything) }

  if life.is_renamed { rename(stage.file, "{name}.batch.done") } else { remove(name) }
  stage.file = "{name}.batch.{if life.is_renamed { "done" } else { "kept" }}"
  if life.is_renamed or (life.beginning is :kept and disturbance is none) {
    stage.play(life.last_steps, has_left: true)
  }

  stage.pause(:everything)
  send_receipt(name, verdicts)
  if disturbance is none {
    expect_one_attempt(name, retry: if life.beginning is :retry { "retry-2" } else { "retry-1" })
  } else {
    expect_two_attempts(name)
  }
}

test "a batch that stays is one attempt, whatever else is done to its file" (life: Life) {
  set_time_limit(120s)
  with_office(() => live(life, none))
}

test "nothing that's done to its file hides a second attempt" (life: Life, how: Disturbance) {
  set_time_limit(120s)
  with_office(() => live(life, how))
}

test "a kept file that's written again while a touch is being looked into is two attempts" {
  life = Life {
    beginning: :kept,
    has_line_ending: false,
    early_steps: [(:touch, :nothing)],
    late_steps: [],
    is_renamed: false,
    last_steps: [],
  }

  with_office(() => live(life, :write_again))
}

test "a changed line is found without a report, wherever the batch began" {
  life = Life {
    beginning: each(Beginning.all),
    has_line_ending: true,
    early_steps: [],
    late_steps: [],
    is_renamed: false,
    last_steps: [],
  }

  with_office(() => live(life, :change_line_unreported(each(Silence.all), keeps_time: true)))
}
