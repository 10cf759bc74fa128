fn ids_in(file: [u8]) -> List<Text> { parse(file).records.map(record => copy record.id) }

test "a batch has a line for each application, and a count" {
  expect ids_in("A-1,Ada\nA-2,Alan,x\nEND 2\n") == ["A-1", "A-2"]
  expect ids_in("\u{feff}A-1\r\nEND 1\r\n") == ["A-1"]
  expect ids_in("END 0").is_empty()
}

test "a damaged batch is refused whole" {
  expect parse("") fails :no_end
  expect parse("A-1,Ada\n") fails :no_end
  expect parse("A-1,Ada\nEND 2\n") fails :wrong_count(2, 1)
  expect parse("A-1,Ada\n,Alan\nEND 2\n") fails :bad_id(2)
  expect parse("END 0\nEND 1\n") fails :bad_id(1)
}

test "no part of a batch passes for the whole" {
  file = render(List.filled_by(12, n => Record { id: "A-{n}", line: concat(["A-{n},x"]) }))
  expect parse(file[..each(0..file.size - 1)]) fails _
}

test "a rendered batch reads back byte for byte" (details: List<List<u8>>) {
  var records = List<Record>()
  for n, detail in details {
    records.push(Record { id: "A-{n}", line: concat(["A-{n},", detail.filter(b => b != '\n')]) })
  }

  expect parse(render(records)).records == records
}

fn is_same_batch(file: Str, before: Str) -> Bool {
  differs_only_at_end(file, before.size, digest(before))
}

test "a file is the same batch whatever its last line ends with, but not if a line differs" {
  ending = each("", "\r", "\n", "\r\n", " \n\n")
  before = "A,x\nEND 1{each("", "\r", "\n", "\r\n")}"
  expect is_same_batch("A,x\nEND 1{ending}", before)
  for other in ["A,y\nEND 1", "A,x\r\nEND 1", "A,x\nB,y\nEND 2", "{before}B,y\nEND 2", "END 0"] {
    expect not is_same_batch("{other}{ending}", before)
  }
}
