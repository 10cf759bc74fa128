// The format of a receipt: a line for each application that it answers, with an optional reason.
//
//     monday,A-17,ACCEPTED
//     monday,A-18,DEFERRED,the county's database is offline
//
// Each line stands alone, so a receipt may cover part of a batch, or parts of several.
import ./batch_file

// `deferred` is a refusal for temporary reasons, and `rejected` is one for good.
pub type Verdict = accepted | rejected | deferred

pub data Answer { batch: Text, id: Text, verdict: Verdict, reason: Text = "" }

// `bad_lines` has the numbers of the lines that aren't answers.
pub data Receipt { answers: List<Answer> = [], bad_lines: List<Int> = [] }

// No word here begins another, so a line that's still being written can't give a wrong verdict.
table parse_verdict(word: Str) -> Verdict? {
  "ACCEPTED" => :accepted
  "REJECTED" => :rejected
  "DEFERRED" => :deferred
  else       => none
}

// A crash can leave zeros before a line, and joining two files can leave a byte-order mark.
fn parse_batch(field: [u8]) -> Str? {
  name = try field.utf8()
  if name.is_empty() or name.has_controls() or name.contains("\u{feff}") { none } else { name }
}

fn parse_answer(line: [u8]) -> Answer? {
  (batch, some(after_batch)) = line.cut(',') else return none
  (id, some(after_id)) = after_batch.cut(',') else return none
  (verdict, reason) = after_id.cut(',')

  Answer {
    batch: try parse_batch(batch),
    id: try batch_file.parse_id(id.trim()),
    verdict: try parse_verdict(try verdict.trim().utf8()),
    reason: (reason else []).trim().utf8_lossy(),
  }
}

// A bad line doesn't spoil the others, which may be the only word that something was accepted.
pub fn parse(file: [u8]) -> Receipt {
  var receipt = Receipt {}
  for index, line in batch_file.without_byte_order_mark(file).split('\n').list() {
    // A CR before the ending may be where another line begins, which would pass for a reason.
    if (line.strip_suffix("\r") else line).has('\r') {
      receipt.bad_lines.push(index + 1)
    } else if parse_answer(line) is some(answer) {
      receipt.answers.push(answer)
    } else if not line.trim().is_empty() {
      receipt.bad_lines.push(index + 1)
    }
  }

  receipt
}
