// Follows a feature's firsthand reports through time, to find what they have ever overtaken. Each
// witness's latest word isn't enough, since it hides what they'd helped to overtake before.
import ./criteria { Criteria, Weight }
import ./reports { Condition, Rating, contradicts }
import ./sightings { Sighting, is_in_order, last_known, rating_or }

part proofs/overtaking

// The latest time such that the witnesses from then on were ever enough to confirm the condition.
pub fn ever_confirmed_since(
  condition: Condition,
  history: [Sighting],
  criteria: Criteria,
) -> Moment? {
  proved require is_in_order(history)

  claim every time: Moment {
    (result is some(since) and time < since)
      == was_confirmed_after(time, condition, history, criteria)
  }

  if history.all(sighting => sighting.condition != condition) {
    proof unseen_is_unconfirmed(condition, history, criteria)
    return none
  }

  var panel = Panel {}
  for at, sighting in history {
    // The panel has each sighting's weight, as things stood after the last one.
    invariant panel.follows(condition, history[..at], criteria)
    invariant were_enough(panel.scales.passed, condition, history, criteria)

    // It has passed every sighting that was ever enough with those after it, so the result is the
    // latest such time.
    invariant no_more_were_enough(panel.scales.passed, at, condition, history, criteria)

    panel.hear(at, condition, history, criteria)
    if history.get(at + 1)?.observed_at == sighting.observed_at { continue }

    // Once sightings have overtaken all that's before them, only later ones can overtake more.
    while criteria.is_enough(panel.scales.witnesses, panel.scales.total) {
      // Passing a sighting only leaves fewer that could have been enough before now.
      invariant no_more_were_enough(panel.scales.passed, at, condition, history, criteria)

      proof scales_tell(panel.scales, condition, history[..at + 1], criteria)
      panel.scales.pass_earliest()
    }

    proof scales_tell(panel.scales, condition, history[..at + 1], criteria)
  }

  if panel.scales.passed == 0 { none } else { history[panel.scales.passed - 1].observed_at }
}

// The witnesses of one condition, as they stand partway through a history.
type Panel { people: Map<Text, Panelist> = Map(), scales: Scales = Scales {} }

type Panelist {
  counted: Size? = none,  // the position of their sighting of the condition, if one still counts
  known: Rating = :f,     // their latest rating from A to E, if any
}

// Takes in the next sighting, which can change the weight of no other person's.
fn Panel.hear(edit self, at: Size, condition: Condition, history: [Sighting], criteria: Criteria) {
  proved require at < history.size, @follows(condition, history[..at], criteria)

  claim @follows(condition, history[..at + 1], criteria)
  claim @scales.passed == old @scales.passed

  proof one_more(at, condition, history, criteria)
  sighting = history[at]
  @scales.add_blank()
  edit panelist = @people.get_or_insert(sighting.person, Panelist {})
  panelist.known = rating_or(sighting.rating, panelist.known)

  if panelist.counted is some(earlier) and replaces(sighting, history[earlier]) {
    @scales.reweigh(earlier, 0)
    panelist.counted = none
  }

  if sighting.condition == condition { panelist.counted = at }

  own = panelist.counted else return
  @scales.reweigh(own, criteria.weight_of(rating_or(history[own].rating, panelist.known)))
}

// Both are one person's.
fn replaces(next: Sighting, earlier: Sighting) -> Bool {
  next.condition == earlier.condition or next.withdraws(earlier.condition, earlier.observed_at)
}

// A weight for each sighting so far, and the totals of all but the first few.
type Scales { weights: List<Int> = [], passed: Size = 0, witnesses: Int = 0, total: Int = 0 }
  claim @passed <= @weights.size
  claim @witnesses == @weights[@passed..].count(it => it > 0)
  claim @total == @weights[@passed..].sum()

fn Scales.add_blank(edit self) {
  claim @weights == old @weights + [0] and @passed == old @passed

  @weights.push(0)
}

fn Scales.reweigh(edit self, at: Size, weight: Weight) {
  require at < @weights.size

  claim @weights == (old @weights).with_item_at(at, weight) and @passed == old @passed

  if at >= @passed {
    @witnesses += Int(weight > 0) - Int(@weights[at] > 0)
    @total += weight - @weights[at]
  }

  @weights[at] = weight
}

fn Scales.pass_earliest(edit self) {
  claim @weights == old @weights and @passed == old @passed + 1

  @witnesses -= Int(@weights[@passed] > 0)
  @total -= @weights[@passed]
  @passed += 1
}

// Whether evidence of this condition, from this time, has been overtaken.
pub spec fn is_overtaken(
  condition: Condition,
  time: Moment,
  history: [Sighting],
  criteria: Criteria,
) -> Bool {
  opaque

  any other: Condition {
    contradicts(other, condition) and was_confirmed_after(time, other, history, criteria)
  }
}

// Whether, as things stood at some point, sightings from after `time` were enough to confirm it.
pub spec fn was_confirmed_after(
  time: Moment,
  condition: Condition,
  history: [Sighting],
  criteria: Criteria,
) -> Bool {
  any start in 0..history.size, end in 1..=history.size {
    history[start].observed_at > time
      and is_break(end, history)
      and are_enough(start, condition, history[..end], criteria)
  }
}

// Reports of the same time are taken together.
spec fn is_break(end: Int, history: [Sighting]) -> Bool {
  0 < end <= history.size
    and (end == history.size or history[end - 1].observed_at < history[end].observed_at)
}

// Whether the sightings from `start` on confirm the condition, going only by the history so far.
spec fn are_enough(
  start: Int,
  condition: Condition,
  so_far: [Sighting],
  criteria: Criteria,
) -> Bool {
  opaque

  if not (0 <= start < so_far.size) { return false }

  weights = weights_in(condition, so_far, criteria)[start..]
  weights.count(it => it > 0) >= criteria.witnesses_to_confirm
    and weights.sum() >= criteria.weight_to_confirm
}

spec fn weights_in(condition: Condition, so_far: [Sighting], criteria: Criteria) -> [Int] {
  range_list(0, so_far.size).map(at => weight_in(at, condition, so_far, criteria))
}

spec fn weight_in(at: Int, condition: Condition, so_far: [Sighting], criteria: Criteria) -> Int {
  opaque

  claim result >= 0

  if not still_counts(at, condition, so_far) { return 0 }

  own = so_far[at]
  criteria.weight_of(if own.rating is :f { last_known(own.person, so_far) } else { own.rating })
}

// A sighting of the condition counts until its witness sees that again, or later sees the opposite.
spec fn still_counts(at: Int, condition: Condition, so_far: [Sighting]) -> Bool {
  opaque

  own = so_far.get(at) else return false
  own.condition == condition and every next in at + 1..so_far.size {
    other = so_far[next]
    is_opposite = contradicts(other.condition, condition) and other.observed_at > own.observed_at
    other.person != own.person or not (other.condition == condition or is_opposite)
  }
}

// What's been overtaken stays so, whoever reports later, and whatever their claim or their rating.
pub proof fn stays_overtaken(
  condition: Condition,
  time: Moment,
  history: [Sighting],
  later: [Sighting],
  criteria: Criteria,
) {
  require every known in history, next in later { known.observed_at < next.observed_at }
  require is_overtaken(condition, time, history, criteria)

  claim is_overtaken(condition, time, history + later, criteria)
}
