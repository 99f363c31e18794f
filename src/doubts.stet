// Picks out the contradictions that are credible, alone or together, at a feature and close by.
import ./criteria { Criteria }
import ./evidence { Evidence }
import ./reports { Condition, Place, name_key }
import ./verdicts { Claim }
import ./weighing {
  credible_nearby, greatest_weight, is_credible_doubt, is_weaker_doubt, joint_weight, weaker_doubts,
}

// Evidence about a neighboring feature.
pub data Nearby { place: Place, meters: Int, evidence: Evidence }

// Weaker witnesses are added up across the feature and all of its neighbors, since a spelling or
// the edge of a group can part them from each other as well as from the claim.
pub fn nearby_contradictions(
  condition: Condition,
  all: [Evidence],
  around: [Nearby],
  criteria: Criteria,
) -> List<Nearby> {
  claim identical(result, credible_nearby(condition, all, around, criteria))

  add_up = weaker_are_credible(condition, all, around, criteria)
  around.filter(it => casts_doubt(it.evidence, condition, add_up, criteria))
}

// The current contradictions at the claim's own feature that are credible, alone or together with
// those close by. `criteria` are the ones that it was judged by.
pub fn credible_against(judged: Claim, criteria: Criteria) -> List<Evidence> {
  spec weaker = weaker_doubts(judged.condition, judged.contradicting, judged.nearby, criteria)
  claim identical(result, judged.contradicting.filter(piece => {
    is_credible_doubt(piece, judged.condition, criteria)
      or (is_weaker_doubt(piece, judged.condition, criteria)
        and joint_weight(weaker, criteria) >= criteria.credible_weight)
  }))

  // If the weaker witnesses add up, `nearby` has left none of them out.
  add_up = weaker_are_credible(judged.condition, judged.contradicting, judged.nearby, criteria)
  judged.contradicting.filter(piece => casts_doubt(piece, judged.condition, add_up, criteria))
}

fn weaker_are_credible(
  condition: Condition,
  all: [Evidence],
  around: [Nearby],
  criteria: Criteria,
) -> Bool {
  claim result
    == (joint_weight(weaker_doubts(condition, all, around, criteria), criteria)
      >= criteria.credible_weight)

  weaker = all.filter(piece => weakly_opposes(piece, condition, criteria))
    + around.filter(it => weakly_opposes(it.evidence, condition, criteria)).map(it => it.evidence)
  weight_together(weaker, criteria) >= criteria.credible_weight
}

// `add_up` says whether the weaker witnesses are credible together.
fn casts_doubt(piece: Evidence, condition: Condition, add_up: Bool, criteria: Criteria) -> Bool {
  (piece.opposes(condition) and piece.is_credible(criteria))
    or (add_up and weakly_opposes(piece, condition, criteria))
}

// Whether this is an opposing witness who has some weight, but too little to be credible alone.
fn weakly_opposes(piece: Evidence, condition: Condition, criteria: Criteria) -> Bool {
  piece.opposes(condition) and 0 < piece.weight(criteria) < criteria.credible_weight
}

// Each person counts once, with their greatest weight.
pub fn weight_together(witnesses: [Evidence], criteria: Criteria) -> Int {
  claim result == joint_weight(witnesses, criteria)

  var greatest = Map<Text, Int>()
  for at, piece in witnesses {
    invariant greatest.values().sum() == joint_weight(witnesses[..at], criteria)
    invariant every person: Text {
      (greatest.get(person) else 0) == greatest_weight(person, witnesses[..at], criteria)
    }

    :witness(name) = piece.source else panic("only witnesses are added up")
    edit weight = greatest.get_or_insert(name_key(name), 0)
    weight = max(weight, piece.weight(criteria))
  }

  greatest.values().sum()
}
