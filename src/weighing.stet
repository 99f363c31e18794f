// What it means to weigh evidence. Only claims use this, and none of it runs.
import ./criteria { Criteria }
import ./doubts { Nearby }
import ./evidence { Evidence }
import ./reports { Condition, contradicts, key_of }
import ./verdicts { Claim, Verdict }

part proofs/weighing

// ## Verdicts

// The counts and the verdict are those that a reader would work out from the evidence beside them.
pub spec fn follows_from_evidence(judged: Claim, criteria: Criteria) -> Bool {
  judged.support.witnesses == judged.supporting.count(it => counted_weight(it, criteria) > 0)
    and judged.support.weight == judged.supporting.sum(it => counted_weight(it, criteria))
    and judged.verdict == verdict_by_table(judged.supporting, judged.contradicting, criteria)
}

// The table in README.md.
pub spec fn verdict_by_table(pro: [Evidence], con: [Evidence], criteria: Criteria) -> Verdict {
  if not pro.any(it => it.standing is :current) { return :stale }

  witnesses = pro.count(it => counted_weight(it, criteria) > 0)
  weight = pro.sum(it => counted_weight(it, criteria))
  doubt = joint_weight(con.filter(it => is_current_witness(it)), criteria)
  is_disputed = any piece in con {
    piece.standing is :current
      and (has_credible_source(piece, criteria)
        or doubt >= criteria.credible_weight
        or doubt >= weight)
  }

  if is_disputed { return :disputed }

  has_enough = witnesses >= criteria.witnesses_to_confirm and weight >= criteria.weight_to_confirm
  if has_enough { :confirmed } else { :likely }
}

spec fn has_credible_source(piece: Evidence, criteria: Criteria) -> Bool {
  piece.source is not :altered(_) and criteria.weight_of(piece.rating) >= criteria.credible_weight
}

pub spec fn is_current_witness(piece: Evidence) -> Bool {
  piece.standing is :current and piece.source is :witness(_)
}

pub spec fn counted_weight(piece: Evidence, criteria: Criteria) -> Int {
  counts = piece.standing is :current and piece.source is :witness(_)
  if counts { criteria.weight_of(piece.rating) } else { 0 }
}

// ## Doubts that have to be shown

pub spec fn credible_nearby(
  condition: Condition,
  all: [Evidence],
  around: [Nearby],
  criteria: Criteria,
) -> [Nearby] {
  weaker = weaker_doubts(condition, all, around, criteria)
  add_up = joint_weight(weaker, criteria) >= criteria.credible_weight
  around.filter(it => {
    is_credible_doubt(it.evidence, condition, criteria)
      or (add_up and is_weaker_doubt(it.evidence, condition, criteria))
  })
}

pub spec fn weaker_doubts(
  condition: Condition,
  all: [Evidence],
  around: [Nearby],
  criteria: Criteria,
) -> [Evidence] {
  all.filter(piece => is_weaker_doubt(piece, condition, criteria))
    + around.filter(it => is_weaker_doubt(it.evidence, condition, criteria)).map(it => it.evidence)
}

pub spec fn is_credible_doubt(piece: Evidence, condition: Condition, criteria: Criteria) -> Bool {
  piece.standing is :current
    and contradicts(piece.condition, condition)
    and piece.source is not :altered(_)
    and criteria.weight_of(piece.rating) >= criteria.credible_weight
}

pub spec fn is_weaker_doubt(piece: Evidence, condition: Condition, criteria: Criteria) -> Bool {
  piece.standing is :current
    and contradicts(piece.condition, condition)
    and piece.source is :witness(_)
    and 0 < criteria.weight_of(piece.rating) < criteria.credible_weight
}

// ## Each person is weighed once

pub spec fn person_of(piece: Evidence) -> Text? {
  if piece.source is :witness(name) { key_of(name) } else { none }
}

pub spec fn are_different_people(witnesses: [Evidence]) -> Bool {
  witnesses.all_distinct(piece => person_of(piece))
}

// The sum of each person's greatest weight. Each piece adds only what it raises that by.
pub spec fn joint_weight(witnesses: [Evidence], criteria: Criteria) -> Int {
  last = witnesses.last() else return 0
  earlier = witnesses[..witnesses.size - 1]
  joint_weight(earlier, criteria)
    + max(criteria.weight_of(last.rating) - greatest_weight(person_of(last), earlier, criteria), 0)
}

pub spec fn greatest_weight(person: Text?, witnesses: [Evidence], criteria: Criteria) -> Int {
  last = witnesses.last() else return 0
  earlier = greatest_weight(person, witnesses[..witnesses.size - 1], criteria)
  if person_of(last) == person { max(earlier, criteria.weight_of(last.rating)) } else { earlier }
}

// However often one weaker witness reports, their reports don't add up to be credible.
pub proof fn one_person_falls_short(person: Text?, witnesses: [Evidence], criteria: Criteria) {
  require every piece in witnesses {
    person_of(piece) == person and criteria.weight_of(piece.rating) < criteria.credible_weight
  }

  claim joint_weight(witnesses, criteria) == greatest_weight(person, witnesses, criteria)
  claim joint_weight(witnesses, criteria) < criteria.credible_weight

  if witnesses.size > 0 {
    one_person_falls_short(person, witnesses[..witnesses.size - 1], criteria)
  }
}

// Whatever one weaker witness reports, they can't stop a claim that has enough witnesses from being
// confirmed. `assess` claims `follows_from_evidence` of every claim that it returns.
pub proof fn one_caller_cannot_dispute(person: Text?, judged: Claim, criteria: Criteria) {
  require follows_from_evidence(judged, criteria)
  require criteria.is_enough(judged.support.witnesses, judged.support.weight)
  require every piece in judged.contradicting {
    if piece.standing is :current {
      person_of(piece) == person and criteria.weight_of(piece.rating) < criteria.credible_weight
    }
  }

  claim judged.verdict is :confirmed

  one_person_falls_short(
    person,
    judged.contradicting.filter(it => is_current_witness(it)),
    criteria,
  )
}
