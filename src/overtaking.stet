// Follows a feature's firsthand reports through time, to find what they have ever overtaken. Each
// witness's latest word isn't enough, since it hides what they'd helped to overtake before.
import ./criteria { Criteria }
import ./reports { Condition, Rating, Report, contradicts, key_of }

// A firsthand report. `person` is the key of its source's name.
pub data Sighting { person: Text, condition: Condition, rating: Rating, observed_at: Moment }

// A history has just the firsthand reports among these, from the earliest to the latest.
pub spec fn is_history(history: [Sighting], here: [Report]) -> Bool {
  opaque

  is_in_order(history)
    and (every sighting in history {
      any report in here { is_sighting_of(sighting, report) }
    })
    and every report in here {
      report.repeats.size > 0 or any sighting in history { is_sighting_of(sighting, report) }
    }
}

pub spec fn is_in_order(history: [Sighting]) -> Bool {
  every later in 0..history.size {
    every earlier in 0..later { history[earlier].observed_at <= history[later].observed_at }
  }
}

spec fn is_sighting_of(sighting: Sighting, report: Report) -> Bool {
  report.repeats.size == 0
    and key_of(report.source) == sighting.person
    and report.condition == sighting.condition
    and report.rating == sighting.rating
    and report.observed_at == sighting.observed_at
}

// Whether evidence of this condition, from this time, has been overtaken.
pub spec fn is_overtaken(
  condition: Condition,
  time: Moment,
  history: [Sighting],
  criteria: Criteria,
) -> Bool {
  opaque

  any other: Condition {
    contradicts(other, condition) and was_confirmed_after(time, other, history, criteria)
  }
}

// Whether, as things stood at some point, sightings from after `time` were enough to confirm it.
spec fn was_confirmed_after(
  time: Moment,
  condition: Condition,
  history: [Sighting],
  criteria: Criteria,
) -> Bool {
  any start in 0..history.size, end in 1..=history.size {
    history[start].observed_at > time
      and is_break(end, history)
      and are_enough(start, condition, history[..end], criteria)
  }
}

// Reports of the same time are taken together.
spec fn is_break(end: Int, history: [Sighting]) -> Bool {
  0 < end <= history.size
    and (end == history.size or history[end - 1].observed_at < history[end].observed_at)
}

// Whether the sightings from `start` on confirm the condition, going only by the history so far.
spec fn are_enough(
  start: Int,
  condition: Condition,
  so_far: [Sighting],
  criteria: Criteria,
) -> Bool {
  opaque

  if not (0 <= start < so_far.size) { return false }

  weights = weights_in(condition, so_far, criteria)[start..]
  weights.count(it => it > 0) >= criteria.witnesses_to_confirm
    and weights.sum() >= criteria.weight_to_confirm
}

spec fn weights_in(condition: Condition, so_far: [Sighting], criteria: Criteria) -> [Int] {
  range_list(0, so_far.size).map(at => weight_in(at, condition, so_far, criteria))
}

spec fn weight_in(at: Int, condition: Condition, so_far: [Sighting], criteria: Criteria) -> Int {
  if not stands(at, condition, so_far) { return 0 }

  own = so_far[at]
  criteria.weight_of(if own.rating is :f { last_known(own.person, so_far) } else { own.rating })
}

// A sighting of the condition stands until its witness sees that again, or later sees the opposite.
spec fn stands(at: Int, condition: Condition, so_far: [Sighting]) -> Bool {
  own = so_far.get(at) else return false
  own.condition == condition and every next in at + 1..so_far.size {
    other = so_far[next]
    is_opposite = contradicts(other.condition, condition) and other.observed_at > own.observed_at
    other.person != own.person or not (other.condition == condition or is_opposite)
  }
}

// The person's latest rating from A to E, or else F.
spec fn last_known(person: Text, so_far: [Sighting]) -> Rating {
  last = so_far.last() else return :f
  if last.person == person and last.rating is not :f { return last.rating }
  last_known(person, so_far[..so_far.size - 1])
}

// What's been overtaken stays so, whoever reports later, and whatever their claim or their rating.
pub proof fn stays_overtaken(
  condition: Condition,
  time: Moment,
  history: [Sighting],
  later: [Sighting],
  criteria: Criteria,
) {
  require every known in history, next in later { known.observed_at < next.observed_at }
  require is_overtaken(condition, time, history, criteria)

  claim is_overtaken(condition, time, history + later, criteria)

  prove every end in 1..=history.size { (history + later)[..end] == history[..end] }
}
