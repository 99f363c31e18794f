// What each step of grading leaves, and why the rules follow from that.
part of grading

import ../chains { are_same_reports, leads_to }
import ../evidence {
  is_as_late, is_faithful, is_firsthand_at, is_from_member, is_seen_by, is_witnessed,
  listed_id_traces, lists_only, reports_at, stays_faithful,
}
import ../features { heeds_findings }
import ../rules {
  comes_only_from, counts_origins_once, has_true_evidence, has_true_overtaking, has_true_ratings,
  heeds_history, heeds_places, is_about, is_consistent, is_recent_firsthand, lapses_truly, lists,
  report_count, share_origin, two_people_saw,
}
import ../sightings { Sighting, is_history }
import ../standing {
  history_shows_withdrawal, is_rated, is_taken_back, saw_opposite_later, stays_rated,
  takes_known_rating,
}
import ../tracing { begins, origins_never_meet }
import ../weighing { counted_weight, follows_from_evidence }

// One feature's evidence, with its standings.
spec fn is_gathered(
  all: [Evidence],
  group: Group,
  reports: [Report],
  criteria: Criteria,
  now: Moment,
) -> Bool {
  opaque

  is_sound(all, group.site, reports, criteria, now)
    and follows_history(all, reports_at(group.members, reports), criteria)
    and all.sum(piece => piece.reports.size) == group.members.size
    and (every piece in all {
      lists_only(group.members, piece, reports)
        and is_rated(piece, reports_at(group.members, reports))
    })
    and every at in group.members {
      at < reports.size and any piece in all { piece.reports.has(reports[at].id) }
    }
}

spec fn is_sound(
  all: [Evidence],
  site: Site,
  reports: [Report],
  criteria: Criteria,
  now: Moment,
) -> Bool {
  opaque

  all.all_distinct(piece => (piece.condition, origin_of(piece))) and every piece in all {
    is_faithful(piece, reports, criteria)
      and is_about(site, piece, reports, criteria)
      and lapses_truly(piece, all, site.place.kind, criteria, now)
  }
}

// `before` is the evidence as it was gathered, and `all` is the same after `standing.update`.
proof fn update_is_sound(
  all: [Evidence],
  before: [Evidence],
  history: List<Sighting>,
  cutoff: Moment,
  group: Group,
  reports: [Report],
  criteria: Criteria,
  now: Moment,
) {
  spec here = reports_at(group.members, reports)
  spec kind = group.site.place.kind

  require is_history(history, here)
  require every time: Moment { (time >= cutoff) == is_recent(time, kind, criteria, now) }
  require all.size == before.size and every at, piece in before {
    is_faithful(piece, reports, criteria)
      and is_from_member(piece, group.members, reports)
      and all[at] == standing.updated(piece, history, cutoff, criteria)
  }

  require every at in group.members {
    if is_firsthand_at(at, reports) {
      any piece in before { is_as_late(piece, reports[at]) }
    }
  }

  claim every at, piece in all { is_faithful(piece, reports, criteria) } by {
    stays_faithful(before[at], piece, reports, criteria)
  }

  claim every at, piece in all { is_rated(piece, here) } by {
    takes_known_rating(before[at], piece, history, group.members, reports)
  }

  claim every at, piece in all { lapses_truly(piece, all, kind, criteria, now) } by {
    history_shows_withdrawal(before[at], before, history, group.members, reports)
    lapses_by_rule(at, before, all, history, cutoff, kind, criteria, now)
  }

  claim follows_history(all, here, criteria)
}

proof fn lapses_by_rule(
  at: Int,
  before: [Evidence],
  all: [Evidence],
  history: [Sighting],
  cutoff: Moment,
  kind: Kind,
  criteria: Criteria,
  now: Moment,
) {
  require 0 <= at < all.size, all.size == before.size
  require every time: Moment { (time >= cutoff) == is_recent(time, kind, criteria, now) }
  require saw_opposite_later(before[at], history) == is_taken_back(before[at], before)
  require every i, piece in before { all[i] == standing.updated(piece, history, cutoff, criteria) }

  claim lapses_truly(all[at], all, kind, criteria, now)
}

spec fn follows_history(all: [Evidence], here: [Report], criteria: Criteria) -> Bool {
  opaque

  any history: List<Sighting> {
    is_history(history, here) and every piece in all { heeds_history(piece, history, criteria) }
  }
}

// The feature has a claim for each condition in `all`, as `judge` makes it.
spec fn is_graded(feature: Feature, all: [Evidence], criteria: Criteria) -> Bool {
  opaque

  is_consistent(feature)
    and report_count(feature) == all.sum(piece => piece.reports.size)
    and (every piece in all {
      any judged in feature.claims { judged.condition == piece.condition }
    })
    and every judged in feature.claims { is_judged(judged, all, criteria) }
}

spec fn is_judged(judged: Claim, all: [Evidence], criteria: Criteria) -> Bool {
  identical(judged.supporting, all.filter(piece => piece.condition == judged.condition))
    and identical(
      judged.contradicting,
      all.filter(piece => contradicts(piece.condition, judged.condition)),
    )
    and follows_from_evidence(judged, criteria)
}

pub spec fn keeps_rules(
  feature: Feature,
  entered: [Report],
  criteria: Criteria,
  now: Moment,
) -> Bool {
  opaque

  is_consistent(feature)
    and has_true_ratings(feature, entered)
    and has_true_overtaking(feature, entered, criteria)
    and every judged in feature.claims {
      counts_origins_once(judged, entered)
        and has_true_evidence(judged, feature.site(), entered, criteria, now)
        and shows_contradictions(judged, feature)
        and follows_from_evidence(judged, criteria)
        and if judged.verdict is :confirmed {
          two_people_saw(judged, feature.site(), entered, criteria, now)
        }
    }
}

proof fn rules_follow(
  feature: Feature,
  all: [Evidence],
  entered: [Report],
  criteria: Criteria,
  now: Moment,
) {
  require have_unique_ids(entered),
    is_graded(feature, all, criteria),
    is_sound(all, feature.site(), entered, criteria, now),
    has_true_ratings(feature, entered),
    has_true_overtaking(feature, entered, criteria)

  claim keeps_rules(feature, entered, criteria, now)

  has_all_evidence(feature, all, criteria)
  prove every judged in feature.claims {
    counts_origins_once(judged, entered)
      and has_true_evidence(judged, feature.site(), entered, criteria, now)
      and if judged.verdict is :confirmed {
        two_people_saw(judged, feature.site(), entered, criteria, now)
      }
  } by {
    rules_follow_for(judged, all, feature.site(), entered, criteria, now)
  }
}

proof fn rules_follow_for(
  judged: Claim,
  all: [Evidence],
  site: Site,
  entered: [Report],
  criteria: Criteria,
  now: Moment,
) {
  require have_unique_ids(entered),
    is_judged(judged, all, criteria),
    is_sound(all, site, entered, criteria, now)

  claim counts_origins_once(judged, entered)
    and has_true_evidence(judged, site, entered, criteria, now)
  claim if judged.verdict is :confirmed { two_people_saw(judged, site, entered, criteria, now) }

  evidence_is_true(judged, all, site, entered, criteria, now)
  origins_are_counted_once(judged, entered, criteria)
  confirmed_by_two(judged, site, entered, criteria, now)
}

proof fn has_all_evidence(feature: Feature, all: [Evidence], criteria: Criteria) {
  require is_graded(feature, all, criteria)

  claim every piece: Evidence { has_evidence(feature, piece) == all.has(piece) }
}

proof fn evidence_is_true(
  judged: Claim,
  all: [Evidence],
  site: Site,
  entered: [Report],
  criteria: Criteria,
  now: Moment,
) {
  require is_judged(judged, all, criteria), is_sound(all, site, entered, criteria, now)

  claim has_true_evidence(judged, site, entered, criteria, now)
  claim judged.supporting.all_distinct(piece => origin_of(piece))

  prove every piece in judged.supporting {
    lapses_truly(piece, judged.contradicting, site.place.kind, criteria, now)
      == lapses_truly(piece, all, site.place.kind, criteria, now)
  } by {
    only_contradictions_matter(piece, all, site.place.kind, criteria, now)
  }

  prove every piece in judged.supporting {
    is_faithful(piece, entered, criteria) and is_about(site, piece, entered, criteria)
  }
}

proof fn only_contradictions_matter(
  piece: Evidence,
  all: [Evidence],
  kind: Kind,
  criteria: Criteria,
  now: Moment,
) {
  spec against = all.filter(it => contradicts(it.condition, piece.condition))
  claim lapses_truly(piece, against, kind, criteria, now)
    == lapses_truly(piece, all, kind, criteria, now)
}

proof fn origins_are_counted_once(judged: Claim, entered: [Report], criteria: Criteria) {
  require have_unique_ids(entered), judged.supporting.all_distinct(piece => origin_of(piece))
  require every piece in judged.supporting { is_faithful(piece, entered, criteria) }

  claim counts_origins_once(judged, entered)

  prove every one in judged.supporting, other in judged.supporting {
    if share_origin(one, other, entered) { origin_of(one) == origin_of(other) }
  } by {
    shared_origin_is_theirs(one, other, entered, criteria)
  }
}

proof fn shared_origin_is_theirs(
  one: Evidence,
  other: Evidence,
  entered: [Report],
  criteria: Criteria,
) {
  require have_unique_ids(entered),
    is_faithful(one, entered, criteria),
    is_faithful(other, entered, criteria)

  claim if share_origin(one, other, entered) { origin_of(one) == origin_of(other) }

  prove every first in one.reports, second in other.reports, origin: Text {
    if comes_only_from(first, origin, entered) and comes_only_from(second, origin, entered) {
      origin_of(one) == origin_of(other)
    }
  } by {
    // The first report traces to the origin that it's listed under,
    listed_id_traces(one, first, entered, criteria)

    // and so does the second.
    listed_id_traces(other, second, entered, criteria)
    if origin_of(one) is some(ones) and origin_of(other) is some(others) {
      prove every from: Text, other_from: Text {
        if begins(ones, from, entered)
            and begins(others, other_from, entered)
            and leads_to(first, from, entered)
            and leads_to(second, other_from, entered) {
          ones == others
        }
      } by {
        origins_never_meet(ones, from, others, other_from, origin, entered)
      }
    }
  }
}

proof fn confirmed_by_two(
  judged: Claim,
  site: Site,
  entered: [Report],
  criteria: Criteria,
  now: Moment,
) {
  require have_unique_ids(entered), follows_from_evidence(judged, criteria)
  require has_true_evidence(judged, site, entered, criteria, now),
    judged.supporting.all_distinct(piece => origin_of(piece))

  claim if judged.verdict is :confirmed { two_people_saw(judged, site, entered, criteria, now) }

  spec counted = judged.supporting.filter(it => counted_weight(it, criteria) > 0)
  if judged.verdict is :confirmed {
    prove counted.size >= 2
    prove origin_of(counted[0]) != origin_of(counted[1])
    prove every piece in counted {
      piece.source is :witness(name) and any report in entered {
        is_seen_by(name, report) and is_recent_firsthand(report, judged, site, criteria, now)
      }
    } by {
      prove is_witnessed(piece, entered) and is_about(site, piece, entered, criteria)
      prove is_recent(piece.observed_at, site.place.kind, criteria, now)
    }
  }
}

// Claims for different conditions share out the evidence for those conditions.
proof fn counts_add_up(claims: [Claim], all: [Evidence], criteria: Criteria) {
  require claims.all_distinct(judged => judged.condition),
    every judged in claims { is_judged(judged, all, criteria) }

  claim claims.sum(judged => judged.supporting.sum(piece => piece.reports.size))
    == all.sum(piece => count_if_claimed(piece, claims))

  if claims.last() is some(last) {
    spec earlier = claims[..claims.size - 1]
    counts_add_up(earlier, all, criteria)
    prove every piece in all {
      count_if_claimed(piece, claims)
        == count_if_claimed(piece, earlier)
          + if piece.condition == last.condition { piece.reports.size } else { 0 }
    }
  }
}

spec fn count_if_claimed(piece: Evidence, claims: [Claim]) -> Int {
  if any judged in claims { judged.condition == piece.condition } { piece.reports.size } else { 0 }
}

spec fn lists_group(feature: Feature, group: Group, reports: [Report]) -> Bool {
  report_count(feature) == group.members.size
    and (every at in group.members { at < reports.size and lists(feature, reports[at].id) })
    and lists_no_other(feature, group.members, reports)
}

spec fn lists_no_other(feature: Feature, members: [Size], reports: [Report]) -> Bool {
  every id: Text {
    if lists(feature, id) {
      any at in members { at < reports.size and reports[at].id == id }
    }
  }
}

pub spec fn lists_kept(features: [Feature], kept: [Size], reports: [Report]) -> Bool {
  features.sum(feature => report_count(feature)) == kept.size and every at in kept {
    at < reports.size and any feature in features { lists(feature, reports[at].id) }
  }
}

// Each feature in `unsorted` was graded from the group at the same position.
proof fn all_are_graded(
  features: [Feature],
  unsorted: [Feature],
  neighbors: Neighbors,
  kept: [Size],
  reports: [Report],
  places: [Site],
  criteria: Criteria,
  now: Moment,
) {
  spec groups = neighbors.groups
  spec gathered = neighbors.gathered

  require have_unique_ids(reports),
    is_permutation(features, unsorted),
    unsorted.size == groups.size,
    neighbors.same_feature_meters == criteria.same_feature_meters
  require groups.sum(group => group.members.size) == kept.size
  require every at in kept {
    any group in groups { group.members.has(at) }
  }

  require every at, group in groups {
    heeds_findings(group, reports, places, criteria.same_feature_meters)
      and is_gathered(gathered[at], group, reports, criteria, now)
      and every member in group.members { kept.has(member) }
  }

  require every at, feature in unsorted { was_graded(feature, at, neighbors, criteria) }

  claim every feature in features { keeps_rules(feature, reports, criteria, now) }
  claim every feature in features { shows_neighbors(feature, features, criteria) }
  claim lists_kept(features, kept, reports)
  claim every feature in features { is_placed(feature, kept, reports, places, criteria) }

  prove every at, feature in unsorted {
    keeps_rules(feature, reports, criteria, now) and lists_group(feature, groups[at], reports)
  } by {
    group_is_graded(feature, groups[at], gathered[at], reports, criteria, now)
  }

  prove every at, feature in unsorted { is_placed(feature, kept, reports, places, criteria) } by {
    group_is_placed(feature, groups[at], kept, reports, places, criteria)
  }

  none_is_lost(unsorted, groups, kept, reports)

  prove every at, feature in unsorted { shows_neighbors(feature, features, criteria) } by {
    neighbors_are_shown(at, unsorted, features, neighbors, criteria)
  }
}

spec fn was_graded(feature: Feature, at: Int, neighbors: Neighbors, criteria: Criteria) -> Bool {
  0 <= at < neighbors.groups.size
    and identical(feature.site(), neighbors.groups[at].site)
    and is_graded(feature, neighbors.gathered[at], criteria)
    and every judged in feature.claims {
      was_given_neighbors(judged, neighbors.gathered[at], at, neighbors, criteria)
    }
}

proof fn group_is_graded(
  feature: Feature,
  group: Group,
  all: [Evidence],
  reports: [Report],
  criteria: Criteria,
  now: Moment,
) {
  require have_unique_ids(reports), identical(feature.site(), group.site)
  require is_gathered(all, group, reports, criteria, now), is_graded(feature, all, criteria)

  claim keeps_rules(feature, reports, criteria, now)
  claim lists_group(feature, group, reports)

  judged_by_own_reports(feature, group, all, reports, criteria, now)
  rules_follow(feature, all, reports, criteria, now)
  group_is_listed(feature, group, all, reports, criteria, now)
}

proof fn group_is_listed(
  feature: Feature,
  group: Group,
  all: [Evidence],
  reports: [Report],
  criteria: Criteria,
  now: Moment,
) {
  require is_gathered(all, group, reports, criteria, now), is_graded(feature, all, criteria)

  claim lists_group(feature, group, reports)

  has_all_evidence(feature, all, criteria)
}

// The reports that a feature lists are just those of its group.
proof fn judged_by_own_reports(
  feature: Feature,
  group: Group,
  all: [Evidence],
  reports: [Report],
  criteria: Criteria,
  now: Moment,
) {
  require have_unique_ids(reports)
  require is_gathered(all, group, reports, criteria, now), is_graded(feature, all, criteria)

  claim has_true_ratings(feature, reports)
  claim has_true_overtaking(feature, reports, criteria)

  has_all_evidence(feature, all, criteria)
  prove every at, report in reports {
    lists(feature, report.id) == any member in group.members { member == at }
  }

  spec here = reports.filter(report => lists(feature, report.id))
  prove every piece in all { is_rated(piece, here) } by {
    stays_rated(piece, piece, reports_at(group.members, reports), here)
  }

  same_history(reports_at(group.members, reports), here)
}

pub proof fn same_history(one: [Report], other: [Report]) {
  require are_same_reports(one, other)

  claim every history: List<Sighting> { is_history(history, one) == is_history(history, other) }
}

proof fn none_is_lost(features: [Feature], groups: [Group], kept: [Size], reports: [Report]) {
  require features.size == groups.size,
    every at, feature in features { lists_group(feature, groups[at], reports) }
  require every at in kept {
    any group in groups { group.members.has(at) }
  }

  require groups.sum(group => group.members.size) == kept.size

  claim lists_kept(features, kept, reports)
}

pub spec fn is_placed(
  feature: Feature,
  kept: [Size],
  reports: [Report],
  places: [Site],
  criteria: Criteria,
) -> Bool {
  opaque

  lists_no_other(feature, kept, reports) and heeds_places(feature, reports, places, criteria)
}

proof fn group_is_placed(
  feature: Feature,
  group: Group,
  kept: [Size],
  reports: [Report],
  places: [Site],
  criteria: Criteria,
) {
  require have_unique_ids(reports),
    identical(feature.site(), group.site),
    lists_group(feature, group, reports)
  require heeds_findings(group, reports, places, criteria.same_feature_meters),
    every at in group.members { kept.has(at) }

  claim is_placed(feature, kept, reports, places, criteria)
}
