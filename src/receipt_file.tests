test "each line answers one application" {
  expect parse("mon,A-1,ACCEPTED\r\n\ntue,A-2,DEFERRED,busy, try later") == Receipt {
    answers: [
      Answer { batch: "mon", id: "A-1", verdict: :accepted },
      Answer { batch: "tue", id: "A-2", verdict: :deferred, reason: "busy, try later" },
    ],
  }
}

test "a bad line is counted, and the rest are kept" {
  bad = each("mon,A-1,MAYBE", "mon,A-1", ",A-1,ACCEPTED", "mon,,ACCEPTED", "mon,A-1,DEFER")
  expect parse("{bad}\nmon,A-2,REJECTED\n")
    == Receipt { answers: [Answer { batch: "mon", id: "A-2", verdict: :rejected }], bad_lines: [1] }
}

test "no line is passed over in silence" (file: List<u8>) {
  receipt = parse(concat(["x\n", file]))
  lines = file.split('\n').filter(line => {
    not line.trim().is_empty() or (line.find('\r') is some(at) and at < line.size - 1)
  })

  expect receipt.answers.size + receipt.bad_lines.size == 1 + lines.size
}

table Ending | text: Str {
  lf         | "\n"
  crlf       | "\r\n"
  cr         | "\r"
  cr_crlf    | "\r\r\n"
}

data Line { verdict: Verdict, has_reason: Bool, ending: Ending }

// The answers come from the lines that were written, and not from splitting the file again.
test "however its lines end, a receipt gives each one's own answer or is flawed" (
  lines: List<Line>,
) {
  var file = "", sound = List<Answer>(), is_joined = false
  for number, Line { verdict, has_reason, ending } in lines {
    reason = if has_reason { "busy" } else { "" }
    file.add("mon,A{number},{verdict.name.upper_ascii()}")
    file.add("{if has_reason { "," } else { "" }}{reason}{ending.text}")

    // A CR at the very end hides nothing, and may be half of a CRLF.
    has_good_end = ending is :lf | :crlf or (ending is :cr and number == lines.size - 1)
    if has_good_end and not is_joined {
      sound.push(Answer { batch: "mon", id: "A{number}", verdict, reason })
    }

    is_joined = ending is :cr
  }

  receipt = parse(file)
  expect receipt.answers == sound and receipt.bad_lines.is_empty() == (sound.size == lines.size)
}

test "a CR anywhere before a line's ending spoils that line, and no other" {
  line = each("mon,A-1,ACCEPTED,at last", "")
  at = each(0..line.size + 1)
  expect parse("{line[..at]}\r{line[at..]}\r\nmon,A-2,REJECTED\r\n")
    == Receipt { answers: [Answer { batch: "mon", id: "A-2", verdict: :rejected }], bad_lines: [1] }
}

test "a batch's name can have any character but a control or a byte-order mark" {
  char = Char.of(u32(each(0, 0x2000, 0xfe80) + each(0..0xb0))) else panic("it's a character")
  if char is ',' | '\n' { return }
  is_junk = char is '\0'..='\u{1f}' | '\u{7f}'..='\u{9f}' | '\u{feff}'
  receipt = parse("\u{feff}{each("", "m")}{char}{each("", "m")},A,ACCEPTED\n")
  expect receipt.bad_lines.size == (if is_junk { 1 } else { 0 })
  expect receipt.answers.size == 1 - receipt.bad_lines.size
}
