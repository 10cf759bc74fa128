// What a file in the outbox is, going by its name.

pub type FileName =
  | waiting(batch: Text)
  | renamed(batch: Text)
  // The portal makes this before it hands the batch over, so it's no sign that the batch has left.
  | kept_link(batch: Text)
  | other

// A batch waits as NAME.batch, and the older system may rename it to NAME.batch.ANYTHING. NAME
// may have .batch in it, so the last one counts.
pub fn classify(name: Str) -> FileName {
  is_unfinished = name.starts_with(".") or [".tmp", ".part", "~"].any(end => name.ends_with(end))
  if is_unfinished or name.contains("/") or name.ends_with(".receipt") { return :other }
  if name.strip_suffix(".batch") is some(batch) { return :waiting(batch) }
  if name.strip_suffix(".batch.kept") is some(batch) { return :kept_link(batch) }
  if name.cut_last_text(".batch.") is (batch, some(_)) { :renamed(batch) } else { :other }
}
