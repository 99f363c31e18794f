// Weighs the evidence about one feature.
import json { Json }
import ./checks { Check, next_check }
import ./criteria { Criteria }
import ./doubts { Nearby, nearby_contradictions, weight_together }
import ./evidence { Evidence, origin_of }
import ./reports { Condition, contradicts }
import ./weighing {
  are_different_people, counted_weight, credible_nearby, follows_from_evidence, is_current_witness,
  is_weaker_doubt, joint_weight, joint_weight_covers, verdict_by_table,
}

part proofs/verdicts

pub type Verdict = confirmed | likely | disputed | stale

pub data Claim {
  condition: Condition,
  verdict: Verdict,
  support: Tally,
  supporting: List<Evidence>,
  contradicting: List<Evidence>,  // all of it, whatever its age or rating
  // What would be a credible, current contradiction, alone or with other weaker witnesses, if its
  // place were really this one. That's for a person to decide, so it's shown but not weighed.
  nearby: List<Nearby>,
  next_check: Check,
}

pub Claim is Json { condition as "claim" }

// Whether it's likely, though no current witness says so.
pub fn Claim.is_on_hearsay_alone(self) -> Bool {
  @verdict is :likely and not has_witness(@condition, @supporting)
}

// Even a witness whose rating has no weight is more than hearsay.
pub fn has_witness(condition: Condition, all: [Evidence]) -> Bool {
  all.any(piece => piece.supports(condition) and piece.is_witness())
}

// The witnesses who count now, and their total weight.
pub data Tally { witnesses: Int, weight: Int }

// `all` is the evidence for every claim about the feature, and `around` is that of its neighbors.
// Both already have their standings.
pub fn judge(
  condition: Condition,
  all: [Evidence],
  around: [Nearby],
  fresh_for: Duration,
  criteria: Criteria,
) -> Claim {
  claim result.condition == condition and result.verdict == verdict_on(condition, all, criteria)

  claim identical(result.supporting, all.filter(piece => piece.condition == condition))
  claim identical(
    result.contradicting,
    all.filter(piece => contradicts(piece.condition, condition)),
  )
  claim follows_from_evidence(result, criteria)

  // A neighbor's current contradiction is shown exactly when it's credible, alone or together.
  claim identical(result.nearby, credible_nearby(condition, all, around, criteria))

  verdict = verdict_on(condition, all, criteria)
  Claim {
    condition,
    verdict,
    support: tally(condition, all, criteria),
    supporting: all.filter(piece => piece.condition == condition),
    contradicting: all.filter(piece => contradicts(piece.condition, condition)),
    nearby: nearby_contradictions(condition, all, around, criteria),
    next_check: next_check(verdict, condition, all, fresh_for, criteria),
  }
}

pub fn verdict_on(condition: Condition, all: [Evidence], criteria: Criteria) -> Verdict {
  spec pro = all.filter(piece => piece.condition == condition)
  spec con = all.filter(piece => contradicts(piece.condition, condition))
  claim result == verdict_by_table(pro, con, criteria)

  // Nothing is believed over weaker witnesses who are credible together. Unlike the table, this
  // doesn't rely on how `joint_weight` adds them up.
  claim every callers: List<Evidence> {
    if are_different_people(callers)
        and callers.sum(piece => Int(criteria.weight_of(piece.rating))) >= criteria.credible_weight
        and every piece in callers {
          all.has(piece) and is_weaker_doubt(piece, condition, criteria)
        } {
      result is :disputed | :stale
    }
  }

  if not all.any(piece => piece.supports(condition)) { return :stale }

  support = tally(condition, all, criteria)
  opposing = all.filter(piece => piece.opposes(condition) and piece.is_witness())
  doubt = weight_together(opposing, criteria)
  prove identical(opposing, con.filter(it => is_current_witness(it))) by {
    opposing_witnesses(condition, all)
  }

  prove every callers: List<Evidence> {
    if are_different_people(callers) and every piece in callers { opposing.has(piece) } {
      callers.sum(piece => Int(criteria.weight_of(piece.rating))) <= doubt
    }
  } by {
    joint_weight_covers(callers, opposing, criteria)
  }

  is_disputed = all.any(piece => piece.opposes(condition) and piece.is_credible(criteria))
    or doubt >= criteria.credible_weight
    or (doubt >= support.weight and all.any(piece => piece.opposes(condition)))

  if is_disputed { return :disputed }
  if criteria.is_enough(support.witnesses, support.weight) { :confirmed } else { :likely }
}

// Of two claims that contradict each other, at least one is disputed or stale.
pub proof fn never_believes_both(
  one: Condition,
  other: Condition,
  all: [Evidence],
  criteria: Criteria,
) {
  require contradicts(one, other), all.all_distinct(piece => (piece.condition, origin_of(piece)))

  claim verdict_on(one, all, criteria) is :disputed | :stale
    or verdict_on(other, all, criteria) is :disputed | :stale

  support_is_doubt(one, other, all, criteria)
  support_is_doubt(other, one, all, criteria)
}

pub fn tally(condition: Condition, all: [Evidence], criteria: Criteria) -> Tally {
  spec pro = all.filter(piece => piece.condition == condition)
  claim result.witnesses == pro.count(it => counted_weight(it, criteria) > 0)
  claim result.weight == pro.sum(it => counted_weight(it, criteria)) by {
    filter_sum(all, piece => piece.condition == condition, it => counted_weight(it, criteria))
  }

  Tally {
    witnesses: all.count(piece => piece.vouches_for(condition, criteria)),
    weight: all.sum(piece => if piece.supports(condition) {
      Int(piece.weight(criteria))
    } else {
      0
    }),
  }
}
