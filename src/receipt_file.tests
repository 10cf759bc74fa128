test "each line answers one application" {
  expect parse("mon,A-1,ACCEPTED\r\n\ntue,A-2,DEFERRED,busy, try later") == Receipt {
    answers: [
      Answer { batch: "mon", id: "A-1", verdict: :accepted },
      Answer { batch: "tue", id: "A-2", verdict: :deferred, reason: "busy, try later" },
    ],
  }
}

test "a bad line is counted, and the rest are kept" {
  bad = each("mon,A-1,MAYBE", "mon,A-1", ",A-1,ACCEPTED", "mon,,ACCEPTED", "mon,A-1,DEFER")
  expect parse("{bad}\nmon,A-2,REJECTED\n")
    == Receipt { answers: [Answer { batch: "mon", id: "A-2", verdict: :rejected }], bad_lines: [1] }
}

test "no line is passed over in silence" (file: List<u8>) {
  receipt = parse(concat(["x\n", file]))
  lines = file.split('\n').filter(line => not line.trim().is_empty())
  expect receipt.answers.size + receipt.bad_lines.size == 1 + lines.size
}
