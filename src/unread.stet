// Why a batch is unread, which means that applications may have been handed over under its name
// without being recorded. It's then on the list as `unread`, and pauses all retries.
//
// There are three causes, and a batch may have several:
// - A miss, which is one file that left the outbox before it could be read.
// - A receipt that names an application which no reading has found in the batch.
// - A kept link that can't be read.
//
// Being listed can't be worked out from those. A dismissed batch still has its misses, and reading
// a file that's still waiting can leave one listed with no cause, since the receipt was of another.
import ./attempt_order { Notice }
import ./batch_file { Contents }
import ./event { Source }
import ./ledger_rules as rules

pub type Unread {
  pub readonly is_listed: Bool = false,
  // The misses that haven't been read since. One that was dismissed still counts, so that its
  // receipts can't pass for those of the next.
  pub readonly misses: Size = 0,
  // The ids that receipts have named, and that no reading has found. A dismissal empties this,
  // since the receipts may be what's wrong.
  pub readonly unfound: Set<Text> = Set(),
  pub readonly has_unreadable_link: Bool = false,
  // When the latest miss was found, or else when a receipt first named something unfound.
  pub readonly noticed: Notice? = none,
}
  claim if @has_unreadable_link { @is_listed }

pub fn Unread.new() -> Unread { Unread {} }

pub fn Unread.note_miss(edit self, now: Notice) {
  @is_listed = true
  @misses += 1
  @noticed = now
}

// `is_news` is false if the batch is already known never to have been read. It was listed for that,
// and a person may have dismissed it since.
pub fn Unread.note_unfound(edit self, id: Str, now: Notice, is_news: Bool) {
  if is_news { @is_listed = true }
  @unfound.add(id)
  if @noticed is none { @noticed = now }
}

pub fn Unread.note_unreadable_link(edit self) {
  @is_listed = true
  @has_unreadable_link = true
}

pub fn Unread.note_mended_link(edit self) {
  @has_unreadable_link = false
  if @misses > 0 or not @unfound.is_empty() { return }
  @is_listed = false
  @noticed = none
}

pub fn Unread.note_reading(edit self, source: Source, contents: Contents) {
  claim if source == :waiting_file and old @is_listed { @is_listed }

  // A file that's still waiting can't be one that left unread, and any other is only one of them.
  if source is not :waiting_file {
    @misses = max(@misses - 1, 0)
    @is_listed = @misses > 0
    @has_unreadable_link = false
  }

  // Nor is it the whole story, if it lacks something that a receipt names.
  @unfound = @missing_from(contents)
  if not @unfound.is_empty() { @is_listed = true }
  if not @is_listed { @noticed = none }
}

// A receipt can name more after a dismissal, and if that's wrong, it would bar the true copy.
pub fn Unread.can_be_dismissed(self) -> Bool { @is_listed or not @unfound.is_empty() }

pub fn Unread.dismiss(edit self) {
  @is_listed = false
  @has_unreadable_link = false
  @unfound = Set()
}

pub fn Unread.has_several_misses(self) -> Bool { @misses > 1 }

// Returns the ids that show this to be the wrong copy. While other files of its name are unread,
// one of those may hold what it lacks.
pub fn Unread.ids_against(self, contents: Contents) -> Set<Text> {
  if @has_several_misses() { Set() } else { @missing_from(contents) }
}

// Returns the ids that would still be unfound after reading this.
fn Unread.missing_from(self, contents: Contents) -> Set<Text> {
  claim result.is_empty() == rules.holds_all(contents.records, @unfound)

  if @unfound.is_empty() { return Set() }
  @unfound.difference(Set.of(contents.records.map(record => copy record.id)))
}
