// What a panel holds partway through a history, and why each sighting keeps it true.
part of overtaking

spec fn Panel.follows(self, condition: Condition, so_far: [Sighting], criteria: Criteria) -> Bool {
  weighs(@scales.weights, condition, so_far, criteria) and knows(@people, condition, so_far)
}

spec fn weighs(
  weights: [Int],
  condition: Condition,
  so_far: [Sighting],
  criteria: Criteria,
) -> Bool {
  weights.size == so_far.size
    and every at, weight in weights { weight == weight_in(at, condition, so_far, criteria) }
}

spec fn knows(people: Map<Text, Panelist>, condition: Condition, so_far: [Sighting]) -> Bool {
  (every person: Text {
    (people.get(person)?.known else :f) == last_known(person, so_far)
  })
    and (every person, panelist in people {
      if panelist.counted is some(at) {
        at < so_far.size and so_far[at].person == person and still_counts(at, condition, so_far)
      }
    })
    and every at, sighting in so_far {
      if still_counts(at, condition, so_far) {
        people.get(sighting.person) is some(panelist)
          and panelist.counted is some(own)
          and own == at
      }
    }
}

// What the sighting at this position changes.
proof fn one_more(at: Int, condition: Condition, history: [Sighting], criteria: Criteria) {
  require 0 <= at < history.size

  spec before = history[..at]
  spec after = history[..at + 1]
  spec next = history[at]
  claim every person: Text {
    last_known(person, after)
      == if person == next.person and next.rating is not :f {
        next.rating
      } else {
        last_known(person, before)
      }
  }

  claim still_counts(at, condition, after) == (next.condition == condition)
  claim every i in 0..at {
    still_counts(i, condition, after)
      == (still_counts(i, condition, before)
        and not (history[i].person == next.person and replaces(next, history[i])))
  }

  claim every i in 0..at {
    if history[i].person != next.person {
      weight_in(i, condition, after, criteria) == weight_in(i, condition, before, criteria)
    }
  }
}

// The last sighting that's been passed was once enough, with those after it.
spec fn were_enough(
  passed: Int,
  condition: Condition,
  history: [Sighting],
  criteria: Criteria,
) -> Bool {
  passed == 0 or any end in 1..=history.size {
    is_break(end, history) and are_enough(passed - 1, condition, history[..end], criteria)
  }
}

// In the first `heard` sightings, those that haven't been passed were never enough.
spec fn no_more_were_enough(
  passed: Int,
  heard: Int,
  condition: Condition,
  history: [Sighting],
  criteria: Criteria,
) -> Bool {
  every start in passed..history.size, end in 1..=heard {
    not (is_break(end, history) and are_enough(start, condition, history[..end], criteria))
  }
}

proof fn scales_tell(scales: Scales, condition: Condition, so_far: [Sighting], criteria: Criteria) {
  require weighs(scales.weights, condition, so_far, criteria)

  spec is_enough = criteria.is_enough(scales.witnesses, scales.total)
  claim are_enough(scales.passed, condition, so_far, criteria) == is_enough
  claim every start: Int {
    if start >= scales.passed and are_enough(start, condition, so_far, criteria) { is_enough }
  }

  prove scales.weights == weights_in(condition, so_far, criteria)
  prove every start in scales.passed..so_far.size {
    scales.weights[start..].sum() <= scales.total
      and scales.weights[start..].count(it => it > 0) <= scales.witnesses
  }
}

proof fn unseen_is_unconfirmed(condition: Condition, history: [Sighting], criteria: Criteria) {
  require every sighting in history { sighting.condition != condition }

  claim no_more_were_enough(0, history.size, condition, history, criteria)

  prove every end in 1..=history.size {
    every weight in weights_in(condition, history[..end], criteria) { weight == 0 }
  }
}
