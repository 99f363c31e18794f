// Weighs the evidence about one feature.
import json { Json }
import ./checks { Check, next_check }
import ./criteria { Criteria }
import ./evidence { Evidence, origin_of }
import ./reports { Condition, Place, contradicts, key_of, name_key }

part proofs/verdicts

pub type Verdict = confirmed | likely | disputed | stale

pub data Claim {
  condition: Condition,
  verdict: Verdict,
  support: Tally,
  supporting: List<Evidence>,
  contradicting: List<Evidence>,  // all of it, whatever its age or rating
  // What would be a credible, current contradiction, alone or with other weaker witnesses, if its
  // place were really this one. That's for a person to decide, so it's shown but not weighed.
  nearby: List<Nearby>,
  next_check: Check,
}

pub Claim is Json { condition as "claim" }

// Evidence about a neighboring feature.
pub data Nearby { place: Place, meters: Int, evidence: Evidence }

// The witnesses who count now, and their total weight.
pub data Tally { witnesses: Int, weight: Int }

// `all` is the evidence for every claim about the feature, and `around` is that of its neighbors.
// Both are already aged.
pub fn judge(
  condition: Condition,
  all: [Evidence],
  around: [Nearby],
  fresh_for: Duration,
  criteria: Criteria,
) -> Claim {
  claim result.condition == condition and result.verdict == verdict_on(condition, all, criteria)

  claim identical(result.supporting, all.filter(piece => piece.condition == condition))
  claim identical(
    result.contradicting,
    all.filter(piece => contradicts(piece.condition, condition)),
  )
  claim follows_from_evidence(result, criteria)

  // A neighbor's current contradiction is shown exactly when it's credible, alone or together.
  claim identical(result.nearby, credible_nearby(condition, all, around, criteria))

  verdict = verdict_on(condition, all, criteria)
  Claim {
    condition,
    verdict,
    support: tally(condition, all, criteria),
    supporting: all.filter(piece => piece.condition == condition),
    contradicting: all.filter(piece => contradicts(piece.condition, condition)),
    nearby: nearby_contradictions(condition, all, around, criteria),
    next_check: next_check(verdict, condition, all, fresh_for, criteria),
  }
}

// The counts and the verdict are those that a reader would work out from the evidence beside them.
pub spec fn follows_from_evidence(judged: Claim, criteria: Criteria) -> Bool {
  judged.support.witnesses == judged.supporting.count(it => counted_weight(it, criteria) > 0)
    and judged.support.weight == judged.supporting.sum(it => counted_weight(it, criteria))
    and judged.verdict == verdict_by_table(judged.supporting, judged.contradicting, criteria)
}

// The table in README.md.
spec fn verdict_by_table(pro: [Evidence], con: [Evidence], criteria: Criteria) -> Verdict {
  if not pro.any(it => it.standing is :current) { return :stale }

  witnesses = pro.count(it => counted_weight(it, criteria) > 0)
  weight = pro.sum(it => counted_weight(it, criteria))
  doubt = joint_weight(con.filter(it => is_current_witness(it)), criteria)
  is_disputed = any piece in con {
    piece.standing is :current
      and (has_credible_source(piece, criteria)
        or doubt >= criteria.credible_weight
        or doubt >= weight)
  }

  if is_disputed { return :disputed }

  has_enough = witnesses >= criteria.witnesses_to_confirm and weight >= criteria.weight_to_confirm
  if has_enough { :confirmed } else { :likely }
}

spec fn has_credible_source(piece: Evidence, criteria: Criteria) -> Bool {
  piece.source is not :altered(_) and criteria.weight_of(piece.rating) >= criteria.credible_weight
}

spec fn is_current_witness(piece: Evidence) -> Bool {
  piece.standing is :current and piece.source is :witness(_)
}

pub spec fn counted_weight(piece: Evidence, criteria: Criteria) -> Int {
  counts = piece.standing is :current and piece.source is :witness(_)
  if counts { criteria.weight_of(piece.rating) } else { 0 }
}

// Weaker witnesses are added up across the feature and all of its neighbors, since a spelling or
// the edge of a group can part them from each other as well as from the claim.
fn nearby_contradictions(
  condition: Condition,
  all: [Evidence],
  around: [Nearby],
  criteria: Criteria,
) -> List<Nearby> {
  claim identical(result, credible_nearby(condition, all, around, criteria))

  add_up = weaker_are_credible(condition, all, around, criteria)
  around.filter(it => casts_doubt(it.evidence, condition, add_up, criteria))
}

// The current contradictions at the claim's own feature that are credible, alone or together with
// those close by. `criteria` are the ones that it was judged by.
pub fn credible_against(judged: Claim, criteria: Criteria) -> List<Evidence> {
  spec weaker = weaker_doubts(judged.condition, judged.contradicting, judged.nearby, criteria)
  claim identical(result, judged.contradicting.filter(piece => {
    is_credible_doubt(piece, judged.condition, criteria)
      or (is_weaker_doubt(piece, judged.condition, criteria)
        and joint_weight(weaker, criteria) >= criteria.credible_weight)
  }))

  // If the weaker witnesses add up, `nearby` has left none of them out.
  add_up = weaker_are_credible(judged.condition, judged.contradicting, judged.nearby, criteria)
  judged.contradicting.filter(piece => casts_doubt(piece, judged.condition, add_up, criteria))
}

fn weaker_are_credible(
  condition: Condition,
  all: [Evidence],
  around: [Nearby],
  criteria: Criteria,
) -> Bool {
  claim result
    == (joint_weight(weaker_doubts(condition, all, around, criteria), criteria)
      >= criteria.credible_weight)

  weaker = all.filter(piece => weakly_opposes(piece, condition, criteria))
    + around.filter(it => weakly_opposes(it.evidence, condition, criteria)).map(it => it.evidence)
  weight_together(weaker, criteria) >= criteria.credible_weight
}

// `add_up` says whether the weaker witnesses are credible together.
fn casts_doubt(piece: Evidence, condition: Condition, add_up: Bool, criteria: Criteria) -> Bool {
  (piece.opposes(condition) and piece.is_credible(criteria))
    or (add_up and weakly_opposes(piece, condition, criteria))
}

// Each person counts once, with their greatest weight.
fn weight_together(sightings: [Evidence], criteria: Criteria) -> Int {
  claim result == joint_weight(sightings, criteria)

  var greatest = Map<Text, Int>()
  for at, piece in sightings {
    invariant greatest.values().sum() == joint_weight(sightings[..at], criteria)
    invariant every person: Text {
      (greatest.get(person) else 0) == greatest_weight(person, sightings[..at], criteria)
    }

    :witness(name) = piece.source else panic("only a witness has a sighting")
    edit weight = greatest.get_or_insert(name_key(name), 0)
    weight = max(weight, piece.weight(criteria))
  }

  greatest.values().sum()
}

pub spec fn credible_nearby(
  condition: Condition,
  all: [Evidence],
  around: [Nearby],
  criteria: Criteria,
) -> [Nearby] {
  weaker = weaker_doubts(condition, all, around, criteria)
  add_up = joint_weight(weaker, criteria) >= criteria.credible_weight
  around.filter(it => {
    is_credible_doubt(it.evidence, condition, criteria)
      or (add_up and is_weaker_doubt(it.evidence, condition, criteria))
  })
}

pub spec fn weaker_doubts(
  condition: Condition,
  all: [Evidence],
  around: [Nearby],
  criteria: Criteria,
) -> [Evidence] {
  all.filter(piece => is_weaker_doubt(piece, condition, criteria))
    + around.filter(it => is_weaker_doubt(it.evidence, condition, criteria)).map(it => it.evidence)
}

pub spec fn is_credible_doubt(piece: Evidence, condition: Condition, criteria: Criteria) -> Bool {
  piece.standing is :current
    and contradicts(piece.condition, condition)
    and piece.source is not :altered(_)
    and criteria.weight_of(piece.rating) >= criteria.credible_weight
}

pub spec fn is_weaker_doubt(piece: Evidence, condition: Condition, criteria: Criteria) -> Bool {
  piece.standing is :current
    and contradicts(piece.condition, condition)
    and piece.source is :witness(_)
    and 0 < criteria.weight_of(piece.rating) < criteria.credible_weight
}

pub spec fn person_of(piece: Evidence) -> Text? {
  if piece.source is :witness(name) { key_of(name) } else { none }
}

pub spec fn are_different_people(sightings: [Evidence]) -> Bool {
  sightings.all_distinct(piece => person_of(piece))
}

// The sum of each person's greatest weight. A sighting adds only what it raises that by.
pub spec fn joint_weight(sightings: [Evidence], criteria: Criteria) -> Int {
  last = sightings.last() else return 0
  earlier = sightings[..sightings.size - 1]
  joint_weight(earlier, criteria)
    + max(criteria.weight_of(last.rating) - greatest_weight(person_of(last), earlier, criteria), 0)
}

spec fn greatest_weight(person: Text?, sightings: [Evidence], criteria: Criteria) -> Int {
  last = sightings.last() else return 0
  earlier = greatest_weight(person, sightings[..sightings.size - 1], criteria)
  if person_of(last) == person { max(earlier, criteria.weight_of(last.rating)) } else { earlier }
}

// However often one weaker witness reports, their sightings don't add up to be credible.
pub proof fn one_person_falls_short(person: Text?, sightings: [Evidence], criteria: Criteria) {
  require every piece in sightings {
    person_of(piece) == person and criteria.weight_of(piece.rating) < criteria.credible_weight
  }

  claim joint_weight(sightings, criteria) == greatest_weight(person, sightings, criteria)
  claim joint_weight(sightings, criteria) < criteria.credible_weight

  if sightings.size > 0 {
    one_person_falls_short(person, sightings[..sightings.size - 1], criteria)
  }
}

// Whatever one weaker witness reports, they can't stop a claim that has enough witnesses from being
// confirmed. `assess` claims `follows_from_evidence` of every claim that it returns.
pub proof fn one_caller_cannot_dispute(person: Text?, judged: Claim, criteria: Criteria) {
  require follows_from_evidence(judged, criteria)
  require criteria.is_enough(judged.support.witnesses, judged.support.weight)
  require every piece in judged.contradicting {
    if piece.standing is :current {
      person_of(piece) == person and criteria.weight_of(piece.rating) < criteria.credible_weight
    }
  }

  claim judged.verdict is :confirmed

  one_person_falls_short(
    person,
    judged.contradicting.filter(it => is_current_witness(it)),
    criteria,
  )
}

pub fn verdict_on(condition: Condition, all: [Evidence], criteria: Criteria) -> Verdict {
  spec pro = all.filter(piece => piece.condition == condition)
  spec con = all.filter(piece => contradicts(piece.condition, condition))
  claim result == verdict_by_table(pro, con, criteria)

  // Nothing is believed over weaker witnesses who are credible together. Unlike the table, this
  // doesn't rely on how `joint_weight` adds them up.
  claim every callers: List<Evidence> {
    if are_different_people(callers)
        and callers.sum(piece => Int(criteria.weight_of(piece.rating))) >= criteria.credible_weight
        and every piece in callers {
          all.has(piece) and is_weaker_doubt(piece, condition, criteria)
        } {
      result is :disputed | :stale
    }
  }

  if not all.any(piece => piece.supports(condition)) { return :stale }

  support = tally(condition, all, criteria)
  opposing = all.filter(piece => piece.opposes(condition) and piece.is_witness())
  doubt = weight_together(opposing, criteria)
  prove identical(opposing, con.filter(it => is_current_witness(it))) by {
    opposing_witnesses(condition, all)
  }

  prove every callers: List<Evidence> {
    if are_different_people(callers) and every piece in callers { opposing.has(piece) } {
      callers.sum(piece => Int(criteria.weight_of(piece.rating))) <= doubt
    }
  } by {
    joint_weight_covers(callers, opposing, criteria)
  }

  is_disputed = all.any(piece => piece.opposes(condition) and piece.is_credible(criteria))
    or doubt >= criteria.credible_weight
    or (doubt >= support.weight and all.any(piece => piece.opposes(condition)))

  if is_disputed { return :disputed }
  if criteria.is_enough(support.witnesses, support.weight) { :confirmed } else { :likely }
}

// Of two claims that contradict each other, at least one is disputed or stale.
pub proof fn never_believes_both(
  one: Condition,
  other: Condition,
  all: [Evidence],
  criteria: Criteria,
) {
  require contradicts(one, other), all.all_distinct(piece => (piece.condition, origin_of(piece)))

  claim verdict_on(one, all, criteria) is :disputed | :stale
    or verdict_on(other, all, criteria) is :disputed | :stale

  support_is_doubt(one, other, all, criteria)
  support_is_doubt(other, one, all, criteria)
}

// Whether this is an opposing witness who has some weight, but too little to be credible alone.
fn weakly_opposes(piece: Evidence, condition: Condition, criteria: Criteria) -> Bool {
  piece.opposes(condition) and 0 < piece.weight(criteria) < criteria.credible_weight
}

pub fn tally(condition: Condition, all: [Evidence], criteria: Criteria) -> Tally {
  spec pro = all.filter(piece => piece.condition == condition)
  claim result.witnesses == pro.count(it => counted_weight(it, criteria) > 0)
  claim result.weight == pro.sum(it => counted_weight(it, criteria)) by {
    filter_sum(all, piece => piece.condition == condition, it => counted_weight(it, criteria))
  }

  Tally {
    witnesses: all.count(piece => piece.vouches_for(condition, criteria)),
    weight: all.sum(piece => if piece.supports(condition) {
      Int(piece.weight(criteria))
    } else {
      0
    }),
  }
}
