// Why a claim that's judged with its neighbors' doubts shows what the rules say it must.
part of grading

import ../doubts { Nearby }
import ../neighbors { is_listed_at, surrounds }
import ../rules { are_close, is_at_or_near, is_seconded, shows_no_more }
import ../weighing {
  are_different_people, credible_nearby, joint_weight, joint_weight_covers, one_person_falls_short,
  person_of, weaker_doubts,
}

pub spec fn shows_neighbors(feature: Feature, features: [Feature], criteria: Criteria) -> Bool {
  opaque

  every judged in feature.claims {
    shows_nearby(judged, feature, features, criteria)
      and shows_no_more(judged, feature, features, criteria)
  }
}

spec fn has_nearby(judged: Claim, all: [Evidence], around: [Nearby], criteria: Criteria) -> Bool {
  opaque

  identical(judged.nearby, credible_nearby(judged.condition, all, around, criteria))
}

spec fn was_given_neighbors(
  judged: Claim,
  all: [Evidence],
  at: Int,
  neighbors: Neighbors,
  criteria: Criteria,
) -> Bool {
  opaque

  any around: List<Nearby> {
    surrounds(
      around, judged.condition, at, neighbors.groups, neighbors.gathered,
      neighbors.same_feature_meters,
    ) and has_nearby(judged, all, around, criteria)
  }
}

// The same as `surrounds`, in terms of the finished features.
spec fn is_all_around(
  around: [Nearby],
  condition: Condition,
  feature: Feature,
  features: [Feature],
  criteria: Criteria,
) -> Bool {
  opaque

  (every other in features, piece: Evidence {
    if not identical(other, feature)
        and are_close(feature, other, criteria)
        and has_evidence(other, piece)
        and piece.opposes(condition) {
      is_listed_at(other.place, piece, around)
    }
  }) and every near in around { is_at_or_near(near.evidence, feature, features, criteria) }
}

proof fn neighbors_are_shown(
  at: Int,
  features: [Feature],
  sorted: [Feature],
  neighbors: Neighbors,
  criteria: Criteria,
) {
  spec groups = neighbors.groups
  spec gathered = neighbors.gathered

  require 0 <= at < features.size,
    features.size == groups.size,
    neighbors.same_feature_meters == criteria.same_feature_meters,
    is_permutation(sorted, features)
  require every index, feature in features {
    identical(feature.site(), groups[index].site) and is_graded(feature, gathered[index], criteria)
  }

  require every judged in features[at].claims {
    was_given_neighbors(judged, gathered[at], at, neighbors, criteria)
  }

  claim shows_neighbors(features[at], sorted, criteria)

  prove every judged in features[at].claims, around: List<Nearby> {
    if surrounds(around, judged.condition, at, groups, gathered, criteria.same_feature_meters)
        and has_nearby(judged, gathered[at], around, criteria) {
      shows_nearby(judged, features[at], sorted, criteria)
        and shows_no_more(judged, features[at], sorted, criteria)
    }
  } by {
    given_are_shown(judged, at, features, sorted, around, groups, gathered, criteria)
  }
}

proof fn given_are_shown(
  judged: Claim,
  at: Int,
  features: [Feature],
  sorted: [Feature],
  around: [Nearby],
  groups: [Group],
  gathered: [List<Evidence>],
  criteria: Criteria,
) {
  require 0 <= at < features.size,
    features.size == groups.size,
    gathered.size == groups.size,
    is_permutation(sorted, features)
  require every index, feature in features {
    identical(feature.site(), groups[index].site) and is_graded(feature, gathered[index], criteria)
  }

  require surrounds(around, judged.condition, at, groups, gathered, criteria.same_feature_meters),
    has_nearby(judged, gathered[at], around, criteria),
    is_judged(judged, gathered[at], criteria)

  claim shows_nearby(judged, features[at], sorted, criteria)
    and shows_no_more(judged, features[at], sorted, criteria)

  spec feature = features[at]
  prove every index, other in features {
    every piece: Evidence { has_evidence(other, piece) == gathered[index].has(piece) }
  } by {
    has_all_evidence(other, gathered[index], criteria)
  }

  all_are_around(judged, at, features, sorted, around, groups, gathered, criteria)
  enough_is_shown(judged, feature, sorted, gathered[at], around, criteria)
  no_more_is_shown(judged, feature, sorted, gathered[at], around, criteria)
}

proof fn all_are_around(
  judged: Claim,
  at: Int,
  features: [Feature],
  sorted: [Feature],
  around: [Nearby],
  groups: [Group],
  gathered: [List<Evidence>],
  criteria: Criteria,
) {
  require 0 <= at < features.size,
    features.size == groups.size,
    gathered.size == groups.size,
    is_permutation(sorted, features)
  require every index, feature in features { identical(feature.site(), groups[index].site) }
  require every index, other in features {
    every piece: Evidence { has_evidence(other, piece) == gathered[index].has(piece) }
  }

  require surrounds(around, judged.condition, at, groups, gathered, criteria.same_feature_meters)

  claim is_all_around(around, judged.condition, features[at], sorted, criteria)

  spec feature = features[at]

  prove every other in features, piece: Evidence {
    if not identical(other, feature)
        and are_close(feature, other, criteria)
        and has_evidence(other, piece)
        and piece.opposes(judged.condition) {
      is_listed_at(other.place, piece, around)
    }
  }
}

proof fn enough_is_shown(
  judged: Claim,
  feature: Feature,
  features: [Feature],
  all: [Evidence],
  around: [Nearby],
  criteria: Criteria,
) {
  require is_all_around(around, judged.condition, feature, features, criteria),
    every piece: Evidence { has_evidence(feature, piece) == all.has(piece) }
  require identical(judged.nearby, credible_nearby(judged.condition, all, around, criteria))

  claim shows_nearby(judged, feature, features, criteria)

  spec weaker = weaker_doubts(judged.condition, all, around, criteria)
  prove every piece: Evidence {
    if is_weaker_doubt(piece, judged.condition, criteria)
        and is_at_or_near(piece, feature, features, criteria) {
      weaker.has(piece)
    }
  } by {
    prove all.has(piece) or any near in around { near.evidence == piece }
  }

  prove every callers: List<Evidence> {
    if are_different_people(callers) and every piece in callers { weaker.has(piece) } {
      callers.sum(piece => Int(criteria.weight_of(piece.rating))) <= joint_weight(weaker, criteria)
    }
  } by {
    joint_weight_covers(callers, weaker, criteria)
  }

  prove if weaker_add_up(judged.condition, feature, features, criteria) {
    joint_weight(weaker, criteria) >= criteria.credible_weight
  }
}

proof fn no_more_is_shown(
  judged: Claim,
  feature: Feature,
  features: [Feature],
  all: [Evidence],
  around: [Nearby],
  criteria: Criteria,
) {
  require is_all_around(around, judged.condition, feature, features, criteria),
    is_judged(judged, all, criteria)
  require identical(judged.nearby, credible_nearby(judged.condition, all, around, criteria))

  claim shows_no_more(judged, feature, features, criteria)

  spec weaker = weaker_doubts(judged.condition, all, around, criteria)
  spec shown = judged.contradicting + judged.nearby.map(it => it.evidence)
  if joint_weight(weaker, criteria) >= criteria.credible_weight {
    prove every piece in weaker {
      is_weaker_doubt(piece, judged.condition, criteria) and shown.has(piece)
    }

    prove every near in judged.nearby {
      if is_weaker_doubt(near.evidence, judged.condition, criteria) {
        is_seconded(near.evidence, judged, criteria)
      }
    } by {
      if every piece in weaker { person_of(piece) == person_of(near.evidence) } {
        one_person_falls_short(person_of(near.evidence), weaker, criteria)
      }
    }
  }
}

// If the weaker witnesses at the feature and close by add up, so do those that the claim lists.
proof fn shown_weaker_add_up(
  judged: Claim,
  feature: Feature,
  features: [Feature],
  criteria: Criteria,
) {
  require shows_contradictions(judged, feature), shows_nearby(judged, feature, features, criteria)

  spec weaker = weaker_doubts(judged.condition, judged.contradicting, judged.nearby, criteria)
  claim if weaker_add_up(judged.condition, feature, features, criteria) {
    joint_weight(weaker, criteria) >= criteria.credible_weight
  }

  prove every piece: Evidence {
    if weaker_add_up(judged.condition, feature, features, criteria)
        and is_weaker_doubt(piece, judged.condition, criteria)
        and is_at_or_near(piece, feature, features, criteria) {
      weaker.has(piece)
    }
  }

  prove every callers: List<Evidence> {
    if are_different_people(callers) and every piece in callers { weaker.has(piece) } {
      callers.sum(piece => Int(criteria.weight_of(piece.rating))) <= joint_weight(weaker, criteria)
    }
  } by {
    joint_weight_covers(callers, weaker, criteria)
  }
}
