// Records a person's holds.
import error
import ./journal { Draft }

// Keeps these applications out of every new retry.
pub fn hold(edit draft: Draft, ids: Set<Text>, note: Str) {
  for id in ids {
    application = draft.ledger.application(id)
    if application.is_decided() {
      fail error.other("application {id} is already {draft.ledger.status_of(application)}")
    }
  }

  for id in ids { draft.add(:held(id, note)) }
}
