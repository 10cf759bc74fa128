// Reads the folder of receipts. They're left where they are, since reading one twice is harmless.
import file_details
import io
import ./batch_file
import ./journal { Draft }
import ./ledger { Flaw, Ledger }
import ./receipt_file { Answer }

pub type Receipts {
  folder: Path,
  // The files that this run has read, so that it needn't read them again until they change.
  read_files: Map<Text, io.Stat> = Map(),
}

pub fn Receipts.new(folder: Path) -> Receipts { Receipts { folder } }

// What one file says that the ledger hasn't heard.
pub data News { file: Text, answers: List<Answer> = [], flaw: Flaw? = none }

pub fn Receipts.collect(edit self, known: Ledger) -> List<News> {
  var collected = List<News>(), read_files = Map<Text, io.Stat>()
  for entry in io.list(@folder) {
    if entry.name.starts_with(".") or not entry.name.ends_with(".receipt") { continue }
    if @read_files.get(entry.name) != entry.stat {
      saved = file_details.open_regular_file("{@folder}/{entry.name}").read_all() catch e {
        flaw = Flaw { problem: "{e.reason}", digest: none }
        collected.push(News { file: entry.name, flaw })
        continue
      }

      collected.push(news_in(entry.name, saved, known))
    }

    read_files[entry.name] = entry.stat
  }

  @read_files = read_files
  collected
}

fn news_in(file: Str, saved: [u8], known: Ledger) -> News {
  receipt = receipt_file.parse(saved)
  answers = receipt.answers.filter(answer => not known.has_heard(answer))
  first = receipt.bad_lines.first() else return News { file, answers }
  count = receipt.bad_lines.size.with_noun("line", "lines")
  problem = "{count} can't be understood, from line {first}"
  News { file, answers, flaw: Flaw { problem, digest: batch_file.digest(saved) } }
}

pub fn record(news: News, edit draft: Draft) {
  for answer in news.answers {
    if not draft.ledger.has_heard(answer) { draft.add(:answered(answer)) }
  }

  is_dismissed = news.flaw is some(flaw) and draft.ledger.dismissed_flaws.get(news.file) == flaw
  if not is_dismissed and draft.ledger.flawed_receipts.get(news.file) != news.flaw {
    draft.add(:receipt_checked(news.file, news.flaw))
  }
}
