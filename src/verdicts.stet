// Weighs the evidence about one feature.
import json { Json }
import ./checks { Check, next_check }
import ./criteria { Criteria }
import ./evidence { Evidence, origin_of }
import ./reports { Condition, Place, contradicts, name_key }
import ./weighing {
  are_different_people, counted_weight, credible_nearby, follows_from_evidence, greatest_weight,
  is_credible_doubt, is_current_witness, is_weaker_doubt, joint_weight, joint_weight_covers,
  verdict_by_table, weaker_doubts,
}

part proofs/verdicts

pub type Verdict = confirmed | likely | disputed | stale

pub data Claim {
  condition: Condition,
  verdict: Verdict,
  support: Tally,
  supporting: List<Evidence>,
  contradicting: List<Evidence>,  // all of it, whatever its age or rating
  // What would be a credible, current contradiction, alone or with other weaker witnesses, if its
  // place were really this one. That's for a person to decide, so it's shown but not weighed.
  nearby: List<Nearby>,
  next_check: Check,
}

pub Claim is Json { condition as "claim" }

// Evidence about a neighboring feature.
pub data Nearby { place: Place, meters: Int, evidence: Evidence }

// The witnesses who count now, and their total weight.
pub data Tally { witnesses: Int, weight: Int }

// `all` is the evidence for every claim about the feature, and `around` is that of its neighbors.
// Both are already aged.
pub fn judge(
  condition: Condition,
  all: [Evidence],
  around: [Nearby],
  fresh_for: Duration,
  criteria: Criteria,
) -> Claim {
  claim result.condition == condition and result.verdict == verdict_on(condition, all, criteria)

  claim identical(result.supporting, all.filter(piece => piece.condition == condition))
  claim identical(
    result.contradicting,
    all.filter(piece => contradicts(piece.condition, condition)),
  )
  claim follows_from_evidence(result, criteria)

  // A neighbor's current contradiction is shown exactly when it's credible, alone or together.
  claim identical(result.nearby, credible_nearby(condition, all, around, criteria))

  verdict = verdict_on(condition, all, criteria)
  Claim {
    condition,
    verdict,
    support: tally(condition, all, criteria),
    supporting: all.filter(piece => piece.condition == condition),
    contradicting: all.filter(piece => contradicts(piece.condition, condition)),
    nearby: nearby_contradictions(condition, all, around, criteria),
    next_check: next_check(verdict, condition, all, fresh_for, criteria),
  }
}

// Weaker witnesses are added up across the feature and all of its neighbors, since a spelling or
// the edge of a group can part them from each other as well as from the claim.
fn nearby_contradictions(
  condition: Condition,
  all: [Evidence],
  around: [Nearby],
  criteria: Criteria,
) -> List<Nearby> {
  claim identical(result, credible_nearby(condition, all, around, criteria))

  add_up = weaker_are_credible(condition, all, around, criteria)
  around.filter(it => casts_doubt(it.evidence, condition, add_up, criteria))
}

// The current contradictions at the claim's own feature that are credible, alone or together with
// those close by. `criteria` are the ones that it was judged by.
pub fn credible_against(judged: Claim, criteria: Criteria) -> List<Evidence> {
  spec weaker = weaker_doubts(judged.condition, judged.contradicting, judged.nearby, criteria)
  claim identical(result, judged.contradicting.filter(piece => {
    is_credible_doubt(piece, judged.condition, criteria)
      or (is_weaker_doubt(piece, judged.condition, criteria)
        and joint_weight(weaker, criteria) >= criteria.credible_weight)
  }))

  // If the weaker witnesses add up, `nearby` has left none of them out.
  add_up = weaker_are_credible(judged.condition, judged.contradicting, judged.nearby, criteria)
  judged.contradicting.filter(piece => casts_doubt(piece, judged.condition, add_up, criteria))
}

fn weaker_are_credible(
  condition: Condition,
  all: [Evidence],
  around: [Nearby],
  criteria: Criteria,
) -> Bool {
  claim result
    == (joint_weight(weaker_doubts(condition, all, around, criteria), criteria)
      >= criteria.credible_weight)

  weaker = all.filter(piece => weakly_opposes(piece, condition, criteria))
    + around.filter(it => weakly_opposes(it.evidence, condition, criteria)).map(it => it.evidence)
  weight_together(weaker, criteria) >= criteria.credible_weight
}

// `add_up` says whether the weaker witnesses are credible together.
fn casts_doubt(piece: Evidence, condition: Condition, add_up: Bool, criteria: Criteria) -> Bool {
  (piece.opposes(condition) and piece.is_credible(criteria))
    or (add_up and weakly_opposes(piece, condition, criteria))
}

// Each person counts once, with their greatest weight.
fn weight_together(witnesses: [Evidence], criteria: Criteria) -> Int {
  claim result == joint_weight(witnesses, criteria)

  var greatest = Map<Text, Int>()
  for at, piece in witnesses {
    invariant greatest.values().sum() == joint_weight(witnesses[..at], criteria)
    invariant every person: Text {
      (greatest.get(person) else 0) == greatest_weight(person, witnesses[..at], criteria)
    }

    :witness(name) = piece.source else panic("only witnesses are added up")
    edit weight = greatest.get_or_insert(name_key(name), 0)
    weight = max(weight, piece.weight(criteria))
  }

  greatest.values().sum()
}

pub fn verdict_on(condition: Condition, all: [Evidence], criteria: Criteria) -> Verdict {
  spec pro = all.filter(piece => piece.condition == condition)
  spec con = all.filter(piece => contradicts(piece.condition, condition))
  claim result == verdict_by_table(pro, con, criteria)

  // Nothing is believed over weaker witnesses who are credible together. Unlike the table, this
  // doesn't rely on how `joint_weight` adds them up.
  claim every callers: List<Evidence> {
    if are_different_people(callers)
        and callers.sum(piece => Int(criteria.weight_of(piece.rating))) >= criteria.credible_weight
        and every piece in callers {
          all.has(piece) and is_weaker_doubt(piece, condition, criteria)
        } {
      result is :disputed | :stale
    }
  }

  if not all.any(piece => piece.supports(condition)) { return :stale }

  support = tally(condition, all, criteria)
  opposing = all.filter(piece => piece.opposes(condition) and piece.is_witness())
  doubt = weight_together(opposing, criteria)
  prove identical(opposing, con.filter(it => is_current_witness(it))) by {
    opposing_witnesses(condition, all)
  }

  prove every callers: List<Evidence> {
    if are_different_people(callers) and every piece in callers { opposing.has(piece) } {
      callers.sum(piece => Int(criteria.weight_of(piece.rating))) <= doubt
    }
  } by {
    joint_weight_covers(callers, opposing, criteria)
  }

  is_disputed = all.any(piece => piece.opposes(condition) and piece.is_credible(criteria))
    or doubt >= criteria.credible_weight
    or (doubt >= support.weight and all.any(piece => piece.opposes(condition)))

  if is_disputed { return :disputed }
  if criteria.is_enough(support.witnesses, support.weight) { :confirmed } else { :likely }
}

// Of two claims that contradict each other, at least one is disputed or stale.
pub proof fn never_believes_both(
  one: Condition,
  other: Condition,
  all: [Evidence],
  criteria: Criteria,
) {
  require contradicts(one, other), all.all_distinct(piece => (piece.condition, origin_of(piece)))

  claim verdict_on(one, all, criteria) is :disputed | :stale
    or verdict_on(other, all, criteria) is :disputed | :stale

  support_is_doubt(one, other, all, criteria)
  support_is_doubt(other, one, all, criteria)
}

// Whether this is an opposing witness who has some weight, but too little to be credible alone.
fn weakly_opposes(piece: Evidence, condition: Condition, criteria: Criteria) -> Bool {
  piece.opposes(condition) and 0 < piece.weight(criteria) < criteria.credible_weight
}

pub fn tally(condition: Condition, all: [Evidence], criteria: Criteria) -> Tally {
  spec pro = all.filter(piece => piece.condition == condition)
  claim result.witnesses == pro.count(it => counted_weight(it, criteria) > 0)
  claim result.weight == pro.sum(it => counted_weight(it, criteria)) by {
    filter_sum(all, piece => piece.condition == condition, it => counted_weight(it, criteria))
  }

  Tally {
    witnesses: all.count(piece => piece.vouches_for(condition, criteria)),
    weight: all.sum(piece => if piece.supports(condition) {
      Int(piece.weight(criteria))
    } else {
      0
    }),
  }
}
