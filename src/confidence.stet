// The library's entry point. It reads no clock and no file, so the same arguments always give the
// same assessment.
import json { Json }
import ./chains { are_same_reports, have_unique_ids, leads_in_any_order, leads_to }
import ./criteria { Criteria }
import ./doubts { Nearby, credible_against }
import ./evidence {
  Evidence, faithful_in_any_order, is_faithful, is_seen_by, is_witnessed, listed_id_traces,
  lists_only, origin_of, reports_at, stays_faithful,
}
import ./features { Group, fits_all, group_by_feature, heeds_findings }
import ./findings { Findings, FoundPlace, Meters, Person, Retraction, Site, as_read }
import ./neighbors { Neighbors, is_listed_at, surrounds }
import ./reports { Condition, Kind, Name, Place, Report, contradicts, name_key }
import ./retractions {
  Retracted, Sifted, are_sifted, falls_under, has_fallen, is_listed_as_fallen, is_mentioned,
  lists_truly, sift,
}
import ./rules {
  are_close, comes_only_from, counts_origins_once, has_evidence, has_true_evidence,
  has_true_overtaking, has_true_ratings, heeds_history, heeds_places, is_about, is_at_or_near,
  is_consistent, is_recent, is_recent_firsthand, is_seconded, lapses_truly, lists, lists_each_once,
  lists_nothing_fallen, report_count, share_origin, shows_contradictions, shows_nearby,
  shows_no_more, two_people_saw, weaker_add_up,
}
import ./sightings { Sighting, history_of, is_history }
import ./standing {
  history_shows_withdrawal, is_rated, is_taken_back, saw_opposite_later, stays_rated,
  takes_known_rating,
}
import ./tracing { Traces, are_earliest, are_traced, begins, origins_never_meet, trace_origins }
import ./verdicts { Claim }
import ./weighing {
  are_different_people, counted_weight, credible_nearby, follows_from_evidence, is_credible_doubt,
  is_weaker_doubt, joint_weight, joint_weight_covers, one_person_falls_short, person_of,
  weaker_doubts,
}

part proofs/confidence, proofs/findings, proofs/nearby

pub data Assessment {
  as_of: Moment,
  features: List<Feature>,          // by name, and then the unnamed ones
  retracted: List<Retracted> = [],  // in order of id
}

pub Assessment is Json { omits_defaults = true }

pub data Feature {
  place: Place,
  claims: List<Claim>,     // one for each condition that anyone reported
  also: List<Name> = [],   // a found place's other names
  meters: Meters? = none,  // a found place's reach, if it gives one
}

pub Feature is Json {
  skip also
  skip meters
}

pub spec fn Feature.site(self) -> Site { Site { place: @place, also: @also, meters: @meters } }

// Each case holds an id.
pub type Refusal =
  | duplicate_id(Text)   // a link to it could mean either report
  | in_the_future(Text)  // it would stay fresh for too long, and no witness could overtake it
  | unknown_id(Text)     // it's retracted, but may be a typo that leaves the story kept

Refusal is Shown {
  fn text(self) -> Text {
    match self {
      :duplicate_id(id) => "two reports have the id {id}"
      :in_the_future(id) => "report {id} was observed after the time of the assessment"
      :unknown_id(id) => "findings: {id} is retracted, but no report has or cites it"
    }
  }
}

// Grades every claim that the reports make, as of `now`. rules.stet defines its claims' terms.
pub fn assess(
  entered: [Report],
  criteria: Criteria,
  now: Moment,
  findings: Findings = Findings.empty(),
) -> Assessment fails Refusal {
  // The rules hold of the reports as they're read, with each person under one name.
  spec read = as_read(entered, findings.people)

  // It fails only for a repeated id, a time in the future or a retraction of an unknown id.
  claim succeeds
    == (have_unique_ids(entered)
      and (every report in entered { report.observed_at <= now })
      and every retraction in findings.retractions { is_mentioned(retraction.id, entered) })

  // No report is lost or counted twice.
  claim if succeeds {
    result.as_of == now and lists_each_once(result.features, result.retracted, read)
  }

  // One origin is one source, even in a circle.
  claim if succeeds {
    every feature in result.features {
      every judged in feature.claims { counts_origins_once(judged, read) }
    }
  }

  // Reposting makes nothing fresher, and evidence is withdrawn or expires only when it should.
  claim if succeeds {
    every feature in result.features {
      every judged in feature.claims {
        has_true_evidence(judged, feature.site(), read, criteria, now)
      }
    }
  }

  // Evidence is overtaken just if later witnesses were ever enough to confirm the opposite.
  claim if succeeds {
    every feature in result.features { has_true_overtaking(feature, read, criteria) }
  }

  // A report that's rated F takes away no rating that's known for that witness at that feature.
  claim if succeeds {
    every feature in result.features { has_true_ratings(feature, read) }
  }

  // Every contradiction at a feature is shown, and a verdict follows from what's shown.
  claim if succeeds {
    every feature in result.features {
      every judged in feature.claims {
        shows_contradictions(judged, feature) and follows_from_evidence(judged, criteria)
      }
    }
  }

  // So is every credible contradiction close by, and one person's reports don't add up to one.
  claim if succeeds {
    every feature in result.features {
      every judged in feature.claims {
        shows_nearby(judged, feature, result.features, criteria)
          and shows_no_more(judged, feature, result.features, criteria)
      }
    }
  }

  // Nothing is confirmed unless two different people recently saw it for themselves.
  claim if succeeds {
    every feature in result.features {
      every judged in feature.claims {
        if judged.verdict is :confirmed {
          two_people_saw(judged, feature.site(), read, criteria, now)
        }
      }
    }
  }

  // Opposites are never both believed.
  claim if succeeds {
    every feature in result.features { is_consistent(feature) }
  }

  // Nothing retracted counts, nor does any repost of it, and each is under the right retraction.
  claim if succeeds {
    lists_truly(result.retracted, read, findings.retractions) and every feature in result.features {
      lists_nothing_fallen(feature, read, findings.retractions)
    }
  }

  // Found places take the reports that they should.
  claim if succeeds {
    every feature in result.features { heeds_places(feature, read, findings.places, criteria) }
  }

  var reports = in_id_order(entered, now)
  spec sorted = reports
  findings.rename_sources(edit reports)
  proof read_in_any_order(sorted, entered, findings.people)
  sifted = sift(reports, findings.retractions) catch e { fail :unknown_id(e.id) }
  Sifted { kept, retracted } = take sifted
  features = grade_all(reports, kept, findings.places, criteria, now)
  prove every feature in features { keeps_rules(feature, read, criteria, now) } by {
    rules_in_any_order(feature, reports, read, criteria, now)
  }

  prove every feature in features {
    lists_nothing_fallen(feature, read, findings.retractions)
      and heeds_places(feature, read, findings.places, criteria)
  } by {
    findings_are_followed(feature, kept, retracted, reports, read, findings, criteria)
  }

  proof all_are_listed(features, kept, retracted, reports, read, findings.retractions)
  Assessment { as_of: now, features, retracted }
}

// The order of entry changes nothing.
pub proof fn order_is_ignored(
  one: [Report],
  other: [Report],
  criteria: Criteria,
  now: Moment,
  findings: Findings,
) {
  require is_permutation(one, other)

  claim if assess(one, criteria, now, findings) returns first
      and assess(other, criteria, now, findings) returns second {
    identical(first, second)
  }

  if in_id_order(one, now) returns first and in_id_order(other, now) returns second {
    permutation_sorted(first, second, (a, b) => a.id < b.id)
  }
}

// The short list is given every credible, current contradiction at the feature, even one that's
// only credible together with witnesses close by. `assess` claims what this requires.
pub proof fn no_doubt_is_cut(
  judged: Claim,
  feature: Feature,
  features: [Feature],
  criteria: Criteria,
) {
  require shows_contradictions(judged, feature), shows_nearby(judged, feature, features, criteria)

  claim every piece: Evidence {
    must_show = is_credible_doubt(piece, judged.condition, criteria)
      or (is_weaker_doubt(piece, judged.condition, criteria)
        and weaker_add_up(judged.condition, feature, features, criteria))
    if must_show and has_evidence(feature, piece) { credible_against(judged, criteria).has(piece) }
  }

  shown_weaker_add_up(judged, feature, features, criteria)
}

// Sorting means that no tie is ever broken by the order of entry.
fn in_id_order(entered: [Report], now: Moment) -> List<Report> fails Refusal {
  claim succeeds
    == (have_unique_ids(entered) and every report in entered { report.observed_at <= now })
  claim if succeeds { is_permutation(result, entered) and have_unique_ids(result) }
  claim if succeeds {
    every later in 0..result.size {
      every earlier in 0..later { result[earlier].id < result[later].id }
    }
  }

  reports = entered.sorted_by(report => report.id[..])
  for at, report in reports {
    invariant every later in 0..min(at + 1, reports.size) {
      every earlier in 0..later { reports[earlier].id < reports[later].id }
    }

    // This looks ahead, or which of two reports with one id came first could choose the refusal.
    if at + 1 < reports.size and reports[at + 1].id == report.id { fail :duplicate_id(report.id) }
    if report.observed_at > now { fail :in_the_future(report.id) }
  }

  reports
}

// Only the reports at the positions in `kept` are graded, but the others still date origins.
fn grade_all(
  reports: [Report],
  kept: [Size],
  places: [FoundPlace],
  criteria: Criteria,
  now: Moment,
) -> List<Feature> {
  proved require have_unique_ids(reports)

  claim every feature in result { keeps_rules(feature, reports, criteria, now) }
  claim every feature in result { shows_neighbors(feature, result, criteria) }
  claim lists_kept(result, kept, reports)
  claim every feature in result { is_placed(feature, kept, reports, places, criteria) }

  groups = group_by_feature(reports, kept, places, criteria.same_feature_meters)
  gathered = gather_all(groups, reports, criteria, now)
  neighbors = Neighbors.among(groups, gathered, criteria.same_feature_meters)
  var features = List<Feature>()
  for at in 0..groups.size {
    invariant features.size == at and every done, feature in features {
      identical(feature.site(), groups[done].site)
        and is_graded(feature, gathered[done], criteria)
        and every judged in feature.claims {
          was_given_neighbors(judged, gathered[done], done, neighbors, criteria)
        }
    }

    features.push(grade(groups[at].site, gathered[at], at, neighbors, criteria))
  }

  prove every at, feature in features {
    keeps_rules(feature, reports, criteria, now) and lists_group(feature, groups[at], reports)
  } by {
    group_is_graded(feature, groups[at], gathered[at], reports, criteria, now)
  }

  prove every at, feature in features { is_placed(feature, kept, reports, places, criteria) } by {
    group_is_placed(feature, groups[at], kept, reports, places, criteria)
  }

  proof none_is_lost(features, groups, kept, reports)

  spec unsorted = features
  features.sort_by(feature => (feature.place.name is none, name_key(feature.place.name else "")))
  proof permutation_all(features, unsorted, feature => keeps_rules(feature, reports, criteria, now))
  proof permutation_all(
    features,
    unsorted,
    feature => is_placed(feature, kept, reports, places, criteria),
  )
  prove every at, feature in unsorted { shows_neighbors(feature, features, criteria) } by {
    neighbors_are_shown(at, unsorted, features, neighbors, criteria)
  }

  proof permutation_all(features, unsorted, feature => shows_neighbors(feature, features, criteria))
  features
}

fn gather_all(
  groups: [Group],
  reports: [Report],
  criteria: Criteria,
  now: Moment,
) -> List<List<Evidence>> {
  proved require have_unique_ids(reports)
  proved require every group in groups { fits_all(group, reports, criteria.same_feature_meters) }

  claim result.size == groups.size
    and every at in 0..groups.size { is_gathered(result[at], groups[at], reports, criteria, now) }

  traces = trace_origins(reports)
  groups.map(group => evidence_of(group, reports, traces, criteria, now))
}

fn evidence_of(
  group: Group,
  reports: [Report],
  traces: Traces,
  criteria: Criteria,
  now: Moment,
) -> List<Evidence> {
  proved require have_unique_ids(reports),
    are_traced(traces, reports),
    are_earliest(traces.roots, reports)
  proved require fits_all(group, reports, criteria.same_feature_meters)

  claim is_gathered(result, group, reports, criteria, now)

  var all = evidence.gather(group.members, reports, traces, criteria)
  history = history_of(group.members, reports)
  cutoff = cutoff_for(group.site.place.kind, criteria, now)
  spec before = all
  standing.update(edit all, history, cutoff, criteria)
  prove every at, piece in all { is_faithful(piece, reports, criteria) } by {
    stays_faithful(before[at], piece, reports, criteria)
  }

  spec here = reports_at(group.members, reports)
  prove every at, piece in all { is_rated(piece, here) } by {
    takes_known_rating(before[at], piece, history, group.members, reports)
  }

  prove every at, piece in all {
    lapses_truly(piece, all, group.site.place.kind, criteria, now)
  } by {
    history_shows_withdrawal(before[at], before, history, group.members, reports)
    lapses_by_rule(at, before, all, history, cutoff, group.site.place.kind, criteria, now)
  }

  proof follows_own_history(all, history, here, criteria)
  all
}

fn cutoff_for(kind: Kind, criteria: Criteria, now: Moment) -> Moment {
  claim every time: Moment { (time >= result) == is_recent(time, kind, criteria, now) }

  now - criteria.fresh_for(kind)
}

// `all` is the feature's evidence, and `at` is its position among the neighbors.
fn grade(
  site: Site,
  all: [Evidence],
  at: Size,
  neighbors: Neighbors,
  criteria: Criteria,
) -> Feature {
  proved require all.all_distinct(piece => (piece.condition, origin_of(piece)))

  claim identical(result.site(), site) and is_graded(result, all, criteria)
  claim every judged in result.claims { was_given_neighbors(judged, all, at, neighbors, criteria) }

  claimed = Condition.all.filter(condition => all.any(piece => piece.condition == condition))
  claims = claimed.map(it => judge_at(it, site.place.kind, all, at, neighbors, criteria))
  prove every index, judged in claims {
    judged.condition == claimed[index] and is_judged(judged, all, criteria)
  }

  prove every one in claims, other in claims {
    if contradicts(one.condition, other.condition) {
      one.verdict is :disputed | :stale or other.verdict is :disputed | :stale
    }
  } by {
    verdicts.never_believes_both(one.condition, other.condition, all, criteria)
  }

  prove claimed.all_distinct(it => it)
  proof counts_add_up(claims, all, criteria)
  Feature { place: site.place, claims, also: site.also, meters: site.meters }
}

fn judge_at(
  condition: Condition,
  kind: Kind,
  all: [Evidence],
  at: Size,
  neighbors: Neighbors,
  criteria: Criteria,
) -> Claim {
  claim result.condition == condition and is_judged(result, all, criteria)
  claim result.verdict == verdicts.verdict_on(condition, all, criteria)
  claim was_given_neighbors(result, all, at, neighbors, criteria)

  around = neighbors.doubts_around(condition, at)
  verdicts.judge(condition, all, around, criteria.fresh_for(kind), criteria)
}
