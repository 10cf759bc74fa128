// Reads the folder of receipts. They're left where they are, since reading one twice is harmless.
import file_details
import io
import system { FileTime }
import unix { Metadata }
import ./batch_file
import ./event { Flaw }
import ./journal { Draft }
import ./ledger { Ledger }
import ./receipt_file { Answer }

// A disk's clock may tick this seldom, and two writes within one tick leave the same times.
const longest_tick = 2s

// Unlike `modified`, `changed` can't be put back.
data Fingerprint { inode: Int, size: Int, modified: FileTime, changed: FileTime }

// A file's last reading. It's final if the file had had this fingerprint for over a tick by then.
data Visit { fingerprint: Fingerprint, since: MonotonicTime, is_final: Bool = false }

pub type Receipts {
  folder: Path,
  // The files that this run has read, so that it needn't read them again until they change.
  visits: Map<Text, Visit> = Map(),
}

pub fn Receipts.new(folder: Path) -> Receipts { Receipts { folder } }

// What one file says that the ledger hasn't heard.
pub data News { file: Text, answers: List<Answer> = [], flaw: Flaw? = none }

pub fn Receipts.collect(edit self, known: Ledger) -> List<News> {
  var collected = List<News>(), visits = Map<Text, Visit>()
  for name in io.list_names(@folder) {
    if name.starts_with(".") or not name.ends_with(".receipt") { continue }
    last = @visits.get(name)
    (visit, saved) = read_if_changed("{@folder}/{name}", last) catch e {
      was_archived = e.reason is :missing and last is not none
      flaw = Flaw { problem: "{e.reason}", digest: none }
      if not was_archived { collected.push(News { file: name, flaw }) }
      continue
    }

    if saved is some(bytes) { collected.push(news_in(name, bytes, known)) }
    visits[name] = visit
  }

  @visits = visits
  collected
}

// Returns the file's bytes too, unless it's sure to be as it was last read.
fn read_if_changed(path: Path, last: Visit?) -> (Visit, List<u8>?) {
  Metadata { inode, size, modified, changed, .. } =
    file_details.metadata(path, follow: true) else fail io.error(path, :missing)
  now = Clock.monotonic()
  var visit = Visit { fingerprint: Fingerprint { inode, size, modified, changed }, since: now }
  if last is some(same) and same.fingerprint == visit.fingerprint {
    if same.is_final { return (same, none) }
    visit = Visit { ..same, is_final: now - same.since > longest_tick }
  }

  (visit, file_details.open_regular_file(path).read_all())
}

fn news_in(file: Str, saved: [u8], known: Ledger) -> News {
  receipt = receipt_file.parse(saved)
  answers = receipt.answers.filter(answer => not known.has_heard(answer))
  first = receipt.bad_lines.first() else return News { file, answers }
  count = receipt.bad_lines.size.with_noun("line", "lines")
  problem = "{count} can't be understood, from line {first}"
  News { file, answers, flaw: Flaw { problem, digest: batch_file.digest(saved) } }
}

pub fn record(news: News, edit draft: Draft) {
  for answer in news.answers {
    if not draft.ledger.has_heard(answer) { draft.add(:answered(answer)) }
  }

  is_dismissed = news.flaw is some(flaw) and draft.ledger.dismissed_flaws.get(news.file) == flaw
  if not is_dismissed and draft.ledger.flawed_receipts.get(news.file) != news.flaw {
    draft.add(:receipt_checked(news.file, news.flaw))
  }
}
