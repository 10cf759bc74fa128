// What a file in the outbox is, going by its name.

pub type FileName = waiting(batch: Text) | renamed(batch: Text) | other

// A batch waits as NAME.batch, and the older system may rename it to NAME.batch.ANYTHING. NAME
// may have .batch in it, so the last one counts.
pub fn classify(name: Str) -> FileName {
  is_unfinished = name.starts_with(".") or [".tmp", ".part", "~"].any(end => name.ends_with(end))
  if is_unfinished or name.contains("/") or name.ends_with(".receipt") { return :other }
  if name.strip_suffix(".batch") is some(batch) { return :waiting(batch) }
  if name.cut_last_text(".batch.") is (batch, some(_)) { :renamed(batch) } else { :other }
}

// The portal makes this link before it hands the batch over, so it's no sign that the batch has
// left.
pub fn is_kept_link(name: Str) -> Bool { name.ends_with(".batch.kept") }
