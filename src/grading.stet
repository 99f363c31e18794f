// Groups the reports into features, gathers each one's evidence, and judges its claims.
import ./chains { have_unique_ids }
import ./confidence { Feature }
import ./criteria { Criteria }
import ./doubts { credible_against }
import ./evidence { Evidence, origin_of }
import ./features { Group, fits_all, group_by_feature }
import ./findings { FoundPlace, Site }
import ./neighbors { Neighbors }
import ./reports { Condition, Kind, Report, contradicts, name_key }
import ./rules { has_evidence, is_recent, shows_contradictions, shows_nearby, weaker_add_up }
import ./sightings { history_of }
import ./standing
import ./tracing { Traces, are_earliest, are_traced, trace_origins }
import ./verdicts { Claim }
import ./weighing { is_credible_doubt, is_weaker_doubt }

part proofs/grading, proofs/grading_nearby

// Only the reports at the positions in `kept` are graded, but the others still date origins.
pub fn grade_all(
  reports: [Report],
  kept: [Size],
  places: [FoundPlace],
  criteria: Criteria,
  now: Moment,
) -> List<Feature> {
  proved require have_unique_ids(reports)

  claim every feature in result { keeps_rules(feature, reports, criteria, now) }
  claim every feature in result { shows_neighbors(feature, result, criteria) }
  claim lists_kept(result, kept, reports)
  claim every feature in result { is_placed(feature, kept, reports, places, criteria) }

  groups = group_by_feature(reports, kept, places, criteria.same_feature_meters)
  gathered = gather_all(groups, reports, criteria, now)
  neighbors = Neighbors.among(groups, gathered, criteria.same_feature_meters)

  var features = List<Feature>()
  for at, group in groups {
    invariant features.size == at
      and every done, feature in features { was_graded(feature, done, neighbors, criteria) }

    features.push(grade(group.site, gathered[at], at, neighbors, criteria))
  }

  spec unsorted = features
  features.sort_by(feature => (feature.place.name is none, name_key(feature.place.name else "")))
  proof all_are_graded(features, unsorted, neighbors, kept, reports, places, criteria, now)
  features
}

fn gather_all(
  groups: [Group],
  reports: [Report],
  criteria: Criteria,
  now: Moment,
) -> List<List<Evidence>> {
  proved require have_unique_ids(reports)
  proved require every group in groups { fits_all(group, reports, criteria.same_feature_meters) }

  claim result.size == groups.size
    and every at in 0..groups.size { is_gathered(result[at], groups[at], reports, criteria, now) }

  traces = trace_origins(reports)
  groups.map(group => evidence_of(group, reports, traces, criteria, now))
}

fn evidence_of(
  group: Group,
  reports: [Report],
  traces: Traces,
  criteria: Criteria,
  now: Moment,
) -> List<Evidence> {
  proved require have_unique_ids(reports),
    are_traced(traces, reports),
    are_earliest(traces.roots, reports)
  proved require fits_all(group, reports, criteria.same_feature_meters)

  claim is_gathered(result, group, reports, criteria, now)

  var all = evidence.gather(group.members, reports, traces, criteria)
  history = history_of(group.members, reports)
  cutoff = cutoff_for(group.site.place.kind, criteria, now)
  spec before = all
  standing.update(edit all, history, cutoff, criteria)
  proof update_is_sound(all, before, history, cutoff, group, reports, criteria, now)
  all
}

fn cutoff_for(kind: Kind, criteria: Criteria, now: Moment) -> Moment {
  claim every time: Moment { (time >= result) == is_recent(time, kind, criteria, now) }

  now - criteria.fresh_for(kind)
}

// `all` is the feature's evidence, and `at` is its position among the neighbors.
fn grade(
  site: Site,
  all: [Evidence],
  at: Size,
  neighbors: Neighbors,
  criteria: Criteria,
) -> Feature {
  proved require all.all_distinct(piece => (piece.condition, origin_of(piece)))

  claim identical(result.site(), site) and is_graded(result, all, criteria)
  claim every judged in result.claims { was_given_neighbors(judged, all, at, neighbors, criteria) }

  claimed = Condition.all.filter(condition => all.any(piece => piece.condition == condition))
  claims = claimed.map(it => judge_at(it, site.place.kind, all, at, neighbors, criteria))
  prove every index, judged in claims {
    judged.condition == claimed[index] and is_judged(judged, all, criteria)
  }

  prove every one in claims, other in claims {
    if contradicts(one.condition, other.condition) {
      one.verdict is :disputed | :stale or other.verdict is :disputed | :stale
    }
  } by {
    verdicts.never_believes_both(one.condition, other.condition, all, criteria)
  }

  prove claimed.all_distinct(it => it)
  proof counts_add_up(claims, all, criteria)
  Feature { place: site.place, claims, also: site.also, meters: site.meters }
}

fn judge_at(
  condition: Condition,
  kind: Kind,
  all: [Evidence],
  at: Size,
  neighbors: Neighbors,
  criteria: Criteria,
) -> Claim {
  claim result.condition == condition and is_judged(result, all, criteria)
  claim result.verdict == verdicts.verdict_on(condition, all, criteria)
  claim was_given_neighbors(result, all, at, neighbors, criteria)

  around = neighbors.doubts_around(condition, at)
  verdicts.judge(condition, all, around, criteria.fresh_for(kind), criteria)
}

// The short list is given every credible, current contradiction at the feature, even one that's
// only credible together with witnesses close by. `assess` claims what this requires.
pub proof fn no_doubt_is_cut(
  judged: Claim,
  feature: Feature,
  features: [Feature],
  criteria: Criteria,
) {
  require shows_contradictions(judged, feature), shows_nearby(judged, feature, features, criteria)

  claim every piece: Evidence {
    must_show = is_credible_doubt(piece, judged.condition, criteria)
      or (is_weaker_doubt(piece, judged.condition, criteria)
        and weaker_add_up(judged.condition, feature, features, criteria))
    if must_show and has_evidence(feature, piece) { credible_against(judged, criteria).has(piece) }
  }

  shown_weaker_add_up(judged, feature, features, criteria)
}
