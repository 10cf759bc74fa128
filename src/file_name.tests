test "a name says what its file is, and the last .batch in it counts" {
  batch = each("m", "m.batch", "m.batch.kept", "m.batch.1")
  expect classify("{batch}.batch") == :waiting(batch)
  expect classify("{batch}.batch.kept") == :kept_link(batch)
  expect classify("{batch}.batch.{each("done", "kept.old", "unkept")}") == :renamed(batch)
  expect classify(each(".{batch}.batch.kept", "{batch}.batch.kept.tmp", "{batch}.batch~")) == :other
}
