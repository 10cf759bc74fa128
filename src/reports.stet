// What the commands print.
import error
import printf
import ./application { Application }
import ./concerns { Concern }
import ./ledger { Ledger, Status }
import ./listed_names { as_listed }
import ./retry { Outlook, State }

// Returns a line for each of `ids`, or for every application if there are none.
pub fn statuses(known: Ledger, ids: [Text]) -> Text {
  claim fails == ids.any(id => not known.applications.has(id))
  claim if succeeds and ids.is_empty() {
    result.bytes == known.applications.entry_list()
      .flat_map(entry => { status_line(entry.key, known.status_of(entry.value)) })
  }

  claim if succeeds and not ids.is_empty() {
    result.bytes == ids.flat_map(id => {
      if known.status(id) is some(status) { status_line(id, status) } else { [] }
    })
  }

  var report = ""
  if ids.is_empty() {
    for id, application in known.applications {
      report.add("{id} {known.status_of(application).name}\n")
    }
  }

  for id in ids {
    status = known.status(id) else fail error.other("there's no application {id}")
    report.add("{id} {status.name}\n")
  }

  report
}

spec fn status_line(id: Str, status: Status) -> [u8] { "{id} {status.name}\n".bytes }

// Returns an application's status, its attempts, and then its holds and releases, oldest first.
pub fn history(known: Ledger, id: Str) -> Text {
  application = known.application(id)
  var lines: List<Text> = ["{id} {known.status_of(application).name}"]
  for attempt in application.attempts {
    repeat = if attempt.is_repeat { ", again under that name" } else { "" }
    lines.push("  {attempt.began} in {attempt.batch} ({attempt.origin.name}{repeat})")
    if known.batches.get(attempt.batch) is some(batch) and batch.place is :gone {
      lines.push("    {batch.since} the batch was found gone")
    }

    for heard in attempt.heard {
      reason = if heard.reason.is_empty() { "" } else { ": {heard.reason}" }
      lines.push("    {heard.at} a receipt says {heard.verdict.name}{reason}")
    }

    if attempt.finding is some(finding) { lines.push("    a person says {finding.name}") }
  }

  for order in application.orders {
    lines.push(match order {
      :held(at, note) => "  {at} held: {note}"
      :released(at) => "  {at} released"
    })
  }

  printable(lines)
}

// Returns a line for each batch that it's too late to keep these applications out of.
pub fn in_outbox(known: Ledger, ids: Set<Text>) -> Text {
  var lines = List<Text>()
  for id in ids {
    for batch in Set.of(known.application(id).attempts.map(attempt => copy attempt.batch)) {
      if known.is_in_outbox(batch) { lines.push("{id} is already in {batch}") }
    }
  }

  printable(lines)
}

// Returns a line for each of these that isn't deferred, in the order of `status`.
pub fn not_resent(known: Ledger, ids: Set<Text>) -> Text {
  claim printable returned result
  claim before printable(printed) {
    every id, application in known.applications {
      status = known.status_of(application)
      not ids.has(id) or status == :deferred or printed.has(not_resent_line(id, status))
    }
  }

  printable(known.applications.filter_map((id, application) => {
    if not ids.has(id) { return none }
    status = known.status_of(application)
    if status is :deferred { none } else { not_resent_line(id, status) }
  }))
}

fn not_resent_line(id: Str, status: Status) -> Text { "not resent: {id} is {status.name}" }

// Returns a line for each deferred application, on where its next retry stands.
pub fn retries(known: Ledger, now: Moment) -> Text {
  claim printable returned result
  claim before printable(printed) {
    any Outlook.new(listed, at) returned outlook {
      identical(listed, known) and at == now and every id, application in known.applications {
        if outlook.state_of(id, application) is some(state) {
          printed.has(retry_line(id, application, known.limit, state))
        }
      }
    }
  }

  outlook = Outlook(known, now)
  printable(known.applications.filter_map((id, application) => {
    state = try outlook.state_of(id, application)
    retry_line(id, application, known.limit, state)
  }))
}

fn retry_line(id: Str, application: Application, limit: Int, state: State) -> Text {
  deferral = application.newest().heard.first_where(heard => heard.verdict is :deferred)
  reason = if deferral is some(heard) and not heard.reason.is_empty() {
    ": {heard.reason}"
  } else {
    ""
  }

  "{id} {application.retries}/{limit} {describe_state(state)}{reason}"
}

fn describe_state(state: State) -> Text {
  match state {
    :held => "held"
    :exhausted => "exhausted"
    :blocked => "blocked"
    :paused => "paused"
    :at(end) => "at {end}"
    :queued => "queued"
    :due => "due"
  }
}

pub fn investigations(known: Ledger, now: Moment, patience: Duration) -> Text {
  // Every concern has its line.
  claim printable returned result
  claim before printable(printed) {
    any concerns.list(listed, at, allowed) returned found {
      identical(listed, known)
        and at == now
        and allowed == patience
        and every concern in found { printed.has(describe(concern)) }
    }
  }

  var lines = concerns.list(known, now, patience).map(describe)
  if retry.is_paused(known) {
    lines.push("paused: nothing is sent again while a batch or a receipt is unread")
  }

  printable(lines)
}

fn describe(concern: Concern) -> Text {
  match concern {
    :vanished(batch, ids) => "vanished {batch}: no receipt at all, for {ids.join(" ")}"
    :partly_answered(batch, ids) => "partial {batch}: no receipt for {ids.join(" ")}"
    :stuck(batch) => "stuck {batch}: it's still in the outbox"
    :unread(batch) =>
      "unread {as_listed(batch)}: it left the outbox with contents that weren't read"
    :unreadable(batch, problem) => "unreadable {batch}: {problem}"
    :flawed_receipt(file, problem) => "flawed {file}: {problem}"
    :doubtful(id, doubt) => "doubtful {id}: {doubt.message}"
    :exhausted(batch, ids) => "exhausted {batch}: no retries left for {ids.join(" ")}"
    :held(id, note) => "held {id}: {note}"
    :lost_reports =>
      "lost: the outbox changed too fast to follow, so a batch may have gone unnoticed"
  }
}

// Names, reasons and notes come from outside, and mustn't be able to forge a line.
fn printable(lines: [Text]) -> Text {
  claim result.bytes == lines.flat_map(line => "{printf.replace_control_chars(line)}\n".bytes)

  lines.map(line => "{printf.replace_control_chars(line)}\n").join("")
}
