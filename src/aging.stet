// Works out which of a feature's evidence still counts.
import ./criteria { Criteria, Weight }
import ./evidence { Evidence, Standing }
import ./overtaking { Sighting, ever_confirmed_since, is_in_order, is_overtaken }
import ./reports { Condition, contradicts }

part proofs/aging

// Marks what was observed before `cutoff` as expired, and then what's been overtaken. Roads do
// reopen, and without overtaking no number of new witnesses could end a dispute.
pub fn age(edit all: List<Evidence>, history: [Sighting], cutoff: Moment, criteria: Criteria) {
  proved require is_in_order(history)

  // Evidence stops counting only for the reason that it's marked with, and nothing else changes.
  claim all.size == (old all).size and every at, piece in old all {
    all[at] == Evidence { ..piece, standing: standing_after(piece, history, cutoff, criteria) }
  }

  confirmations =
    Condition.all.map(condition => (condition, ever_confirmed_since(condition, history, criteria)))
  for edit piece in all {
    if piece.standing is not :current { continue }

    is_outdated = confirmations.any(((condition, since)) => {
      contradicts(condition, piece.condition) and since is some(time) and piece.observed_at < time
    })

    if piece.observed_at < cutoff {
      piece.standing = :expired
    } else if is_outdated {
      piece.standing = :overtaken
    }
  }
}

pub spec fn standing_after(
  piece: Evidence,
  history: [Sighting],
  cutoff: Moment,
  criteria: Criteria,
) -> Standing {
  if piece.standing is not :current { return piece.standing }
  if piece.observed_at < cutoff { return :expired }
  if is_overtaken(piece.condition, piece.observed_at, history, criteria) { return :overtaken }
  :current
}

// Whether the witnesses who saw it later than `time` are enough to confirm the condition.
spec fn is_seen_after(
  time: Moment,
  condition: Condition,
  all: [Evidence],
  criteria: Criteria,
) -> Bool {
  all.count(it => weight_after(time, condition, it, criteria) > 0) >= criteria.witnesses_to_confirm
    and all.sum(it => weight_after(time, condition, it, criteria)) >= criteria.weight_to_confirm
}

spec fn weight_after(
  time: Moment,
  condition: Condition,
  piece: Evidence,
  criteria: Criteria,
) -> Int {
  counts = piece.source is :witness(_)
    and piece.standing is :current
    and piece.condition == condition
    and piece.observed_at > time
  if counts { criteria.weight_of(piece.rating) } else { 0 }
}

// The latest time such that the current witnesses from then on are enough to confirm the condition.
pub fn confirmed_since(condition: Condition, all: [Evidence], criteria: Criteria) -> Moment? {
  claim every time: Moment {
    (result is some(since) and time < since) == is_seen_after(time, condition, all, criteria)
  }

  sightings = all.filter_map(piece => sighting_of(piece, condition, criteria)).sorted()
  prove every time: Moment {
    is_seen_after(time, condition, all, criteria) == are_enough_after(time, sightings, criteria)
  } by {
    spec unsorted = all.filter_map(piece => sighting_of(piece, condition, criteria))
    sightings_add_up(time, condition, all, criteria)
    permutation_sum(sightings, unsorted, it => Int(it.0 > time))
    permutation_sum(sightings, unsorted, it => if it.0 > time { Int(it.1) } else { 0 })
  }

  var witnesses = 0, total = 0
  for at, (observed_at, weight) in reverse sightings {
    invariant witnesses == sightings.size - at and total == sightings[at..].sum(it => Int(it.1))
    invariant not criteria.is_enough(witnesses, total)

    witnesses += 1
    total += weight
    if criteria.is_enough(witnesses, total) {
      prove every time: Moment {
        (time < observed_at) == are_enough_after(time, sightings, criteria)
      } by {
        later_ones(time, sightings, at)
        later_ones(time, sightings, at + 1)
      }

      return observed_at
    }
  }

  prove every time: Moment { not are_enough_after(time, sightings, criteria) } by {
    later_ones(time, sightings, 0)
  }

  none
}

fn sighting_of(piece: Evidence, condition: Condition, criteria: Criteria) -> (Moment, Weight)? {
  if piece.vouches_for(condition, criteria) {
    (piece.observed_at, piece.weight(criteria))
  } else {
    none
  }
}
