// The format of a batch: a line for each application, and then a line that counts them.
//
//     A-17,Ada Lovelace,housing
//     A-18,Alan Turing,childcare
//     END 2
//
// The count tells a whole batch from one that the portal is still writing.
import codec
import sha256

// One application. `line` is all of its line but the final LF, in whatever encoding it came in.
pub data Record { id: Text, line: List<u8> }

// `digest` identifies a batch's contents, whatever its file has been renamed to.
pub data Contents { digest: Text, records: List<Record> }

pub type Damage = no_end | wrong_count(stated: u64, found: Int) | bad_id(line_number: Int)

pub Damage is Shown {
  fn text(self) -> LogLine {
    match self {
      :no_end => "its last line isn't END and a count"
      :wrong_count(stated, found) => "it ends with END {stated}, but has {found} applications"
      :bad_id(line_number) => "line {line_number} doesn't begin with an application's id"
    }
  }
}

// An id is printable ASCII with no spaces, so it can't be mistaken for the END line.
pub fn parse_id(field: [u8]) -> Str? {
  if field.is_empty() or not field.all(byte => byte is '!'..='~') { return none }
  field.utf8()
}

pub fn without_byte_order_mark(file: [u8]) -> [u8] { file.strip_prefix("\u{feff}") else file }

pub fn digest(file: [u8]) -> Text { codec.hex(sha256.sha256(file)) }

// Whether `file` is the one that had this size and digest, but for the blank space at its end.
pub fn differs_only_at_end(file: [u8], old_size: Int, old_digest: Str) -> Bool {
  lines = file.trim_end()
  if old_size < lines.size { return false }

  // Either it has only been added to, or it had an ordinary line ending.
  digest(file.first_items(old_size)) == old_digest
    or ["\r", "\n", "\r\n"].any(ending => digest(concat([lines, ending])) == old_digest)
}

pub fn parse(file: [u8]) -> Contents {
  var lines = without_byte_order_mark(file).trim_end().split('\n').list()
  stated = lines.pop()?.strip_prefix("END ")?.to_u64() else fail Damage.no_end
  if Int.of(stated) != lines.size { fail Damage.wrong_count(stated, lines.size) }

  var records = List<Record>()
  for index, line in lines {
    id = parse_id(line.cut(',').0.trim_end()) else fail Damage.bad_id(index + 1)
    records.push(Record { id, line })
  }

  Contents { digest: digest(file), records }
}

pub fn render(records: [Record]) -> List<u8> {
  claim result == records.flat_map(record => record.line + ['\n']) + "END {records.size}\n".bytes

  var file = List<u8>()
  for record in records {
    file.extend(record.line)
    file.push('\n')
  }

  file.extend("END {records.size}\n")
  file
}
