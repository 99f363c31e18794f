// Works out which of a feature's evidence still counts.
import ./criteria { Criteria }
import ./evidence { Evidence }
import ./reports { Condition, contradicts }

// Marks what was observed before `cutoff` as expired, and then what's been overtaken. Roads do
// reopen, and without overtaking no number of new witnesses could end a dispute.
pub fn age(edit all: List<Evidence>, cutoff: Moment, criteria: Criteria) {
  // Nothing too old still counts, and nothing but a standing is changed.
  claim every piece in all {
    piece.standing is not :current or piece.observed_at >= cutoff
  }

  claim all.size == (old all).size
  claim every at in 0..all.size {
    all[at] == Evidence { ..(old all)[at], standing: all[at].standing }
  }

  for edit piece in all {
    if piece.standing is :current and piece.observed_at < cutoff { piece.standing = :expired }
  }

  // These are all found first, so that it doesn't matter which condition is marked first.
  confirmations =
    Condition.all.map(condition => (condition, confirmed_since(condition, all, criteria)))
  for edit piece in all {
    is_overtaken = confirmations.any(((condition, since)) => {
      contradicts(condition, piece.condition) and since is some(time) and piece.observed_at < time
    })

    if piece.standing is :current and is_overtaken { piece.standing = :overtaken }
  }
}

// The latest time such that the witnesses from then on are enough to confirm the condition.
pub fn confirmed_since(condition: Condition, all: [Evidence], criteria: Criteria) -> Moment? {
  sightings = all.filter_map(piece => {
    if piece.vouches_for(condition, criteria) {
      (piece.observed_at, piece.weight(criteria))
    } else {
      none
    }
  })

  var witnesses = 0, total = 0
  for (observed_at, weight) in reverse sightings.sorted() {
    witnesses += 1
    total += weight
    if criteria.is_enough(witnesses, total) { return observed_at }
  }

  none
}
