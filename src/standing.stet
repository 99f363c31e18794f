// Works out which of a feature's evidence still counts.
import ./criteria { Criteria }
import ./evidence { Evidence, Standing }
import ./overtaking { ever_confirmed_since, is_overtaken }
import ./reports { Condition, contradicts }
import ./sightings { Sighting, is_in_order }

// Marks what was observed before `cutoff` as expired, and then what's been overtaken. Roads do
// reopen, and without overtaking no number of new witnesses could end a dispute.
pub fn update(edit all: List<Evidence>, history: [Sighting], cutoff: Moment, criteria: Criteria) {
  proved require is_in_order(history)

  // Evidence stops counting only for the reason that it's marked with, and nothing else changes.
  claim all.size == (old all).size and every at, piece in old all {
    all[at] == Evidence { ..piece, standing: standing_after(piece, history, cutoff, criteria) }
  }

  confirmations =
    Condition.all.map(condition => (condition, ever_confirmed_since(condition, history, criteria)))
  for edit piece in all {
    if piece.standing is not :current { continue }

    is_outdated = confirmations.any(((condition, since)) => {
      contradicts(condition, piece.condition) and since is some(time) and piece.observed_at < time
    })

    if piece.observed_at < cutoff {
      piece.standing = :expired
    } else if is_outdated {
      piece.standing = :overtaken
    }
  }
}

pub spec fn standing_after(
  piece: Evidence,
  history: [Sighting],
  cutoff: Moment,
  criteria: Criteria,
) -> Standing {
  if piece.standing is not :current { return piece.standing }
  if piece.observed_at < cutoff { return :expired }
  if is_overtaken(piece.condition, piece.observed_at, history, criteria) { return :overtaken }
  :current
}
