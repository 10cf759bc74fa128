// Records a person's holds and releases.
import error
import ./journal { Draft }
import ./ledger_rules as rules
import ./retry

// Keeps these applications out of every new retry.
pub fn hold(edit draft: Draft, ids: Set<Text>, note: Str) {
  claim if fails { identical(draft, old draft) }
  claim if succeeds {
    every id: Text {
      rules.is_held(draft.ledger, id) == (ids.has(id) or rules.is_held(old draft.ledger, id))
    }
  }

  for id in ids {
    application = draft.ledger.application(id)
    if application.is_decided() {
      fail error.other("application {id} is already {draft.ledger.status_of(application)}")
    }
  }

  for id in ids { draft.add(:held(id, note)) }
}

// Ends these applications' holds, and restarts their counts.
pub fn release(edit draft: Draft, ids: Set<Text>) {
  claim if fails { identical(draft, old draft) }
  claim if succeeds {
    every id: Text {
      rules.is_held(draft.ledger, id) == (rules.is_held(old draft.ledger, id) and not ids.has(id))
    }
  }

  for id in ids {
    application = draft.ledger.application(id)
    if not application.is_held() and not retry.is_exhausted(draft.ledger, application) {
      fail error.other("application {id} is neither held nor exhausted")
    }
  }

  for id in ids { draft.add(:released(id)) }
}

// Returns how many it released.
pub fn release_exhausted(edit draft: Draft) -> Size {
  exhausted = draft.ledger.applications.filter_map((id, application) => {
    if retry.is_exhausted(draft.ledger, application) { some(copy id) } else { none }
  })

  for id in exhausted { draft.add(:released(id)) }
  exhausted.size
}
