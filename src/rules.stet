// The rules in NOTES.md, as `assess` claims them of what it returns. They speak only of the reports
// and findings that were entered, and of what a reader sees. None of this runs.
import ./chains { leads_to }
import ./confidence { Feature }
import ./criteria { Criteria }
import ./evidence { Evidence, is_faithful, origin_of }
import ./features { fits, fits_none, is_found, is_new }
import ./findings { Retraction, Site }
import ./neighbors { are_neighbors }
import ./overtaking { is_overtaken }
import ./reports { Condition, Kind, Report, contradicts, key_of }
import ./retractions { Retracted, has_fallen, is_listed_as_fallen }
import ./sightings { Sighting, is_history }
import ./standing { is_rated, is_taken_back }
import ./verdicts { Claim }
import ./weighing { are_different_people, is_credible_doubt, is_weaker_doubt, person_of }

// ## One origin is one source

// A claim lists each person, link or circle once, and reports that all come down to one message are
// listed together.
pub spec fn counts_origins_once(judged: Claim, entered: [Report]) -> Bool {
  opaque

  judged.supporting.all_distinct(piece => origin_of(piece))
    and every one in 0..judged.supporting.size, other in 0..judged.supporting.size {
      if share_origin(judged.supporting[one], judged.supporting[other], entered) { one == other }
    }
}

pub spec fn share_origin(one: Evidence, other: Evidence, entered: [Report]) -> Bool {
  any first in one.reports, second in other.reports, origin: Text {
    comes_only_from(first, origin, entered) and comes_only_from(second, origin, entered)
  }
}

// Wherever its links are followed to, they lead on to `origin`, which may be part of a circle.
pub spec fn comes_only_from(id: Text, origin: Text, entered: [Report]) -> Bool {
  every next: Text {
    if leads_to(id, next, entered) { leads_to(next, origin, entered) }
  }
}

// ## Reposting makes nothing fresher

// Each piece of evidence stands for reports about this place, is dated as `is_faithful` says, and
// is withdrawn or expired just when it should be.
pub spec fn has_true_evidence(
  judged: Claim,
  site: Site,
  entered: [Report],
  criteria: Criteria,
  now: Moment,
) -> Bool {
  opaque

  every piece in judged.supporting {
    piece.condition == judged.condition
      and is_faithful(piece, entered, criteria)
      and is_about(site, piece, entered, criteria)
      and lapses_truly(piece, judged.contradicting, site.place.kind, criteria, now)
  }
}

pub spec fn is_about(site: Site, piece: Evidence, entered: [Report], criteria: Criteria) -> Bool {
  opaque

  every id in piece.reports {
    any report in entered {
      report.id == id and fits(report.place, site, criteria.same_feature_meters)
    }
  }
}

pub spec fn lapses_truly(
  piece: Evidence,
  against: [Evidence],
  kind: Kind,
  criteria: Criteria,
  now: Moment,
) -> Bool {
  opaque

  if is_taken_back(piece, against) { return piece.standing is :withdrawn }
  if not is_recent(piece.observed_at, kind, criteria, now) { return piece.standing is :expired }
  piece.standing is :current | :overtaken
}

pub spec fn is_recent(time: Moment, kind: Kind, criteria: Criteria, now: Moment) -> Bool {
  hours = if kind is :road { criteria.fresh_hours.road } else { criteria.fresh_hours.facility }
  now.micros() - time.micros() <= hours * 3_600_000_000
}

// ## What's overtaken stays so

// Evidence that's neither withdrawn nor expired is overtaken just if `is_overtaken` says so, by the
// firsthand reports that are listed at this feature.
pub spec fn has_true_overtaking(feature: Feature, entered: [Report], criteria: Criteria) -> Bool {
  opaque

  here = entered.filter(report => lists(feature, report.id))
  any history: List<Sighting> {
    is_history(history, here) and every judged in feature.claims {
      every piece in judged.supporting { heeds_history(piece, history, criteria) }
    }
  }
}

pub spec fn heeds_history(piece: Evidence, history: [Sighting], criteria: Criteria) -> Bool {
  piece.standing is :withdrawn | :expired
    or (piece.standing is :overtaken)
      == is_overtaken(piece.condition, piece.observed_at, history, criteria)
}

// ## F takes no known rating away

// Each witness is rated as `is_rated` says, by the reports that are listed at this feature.
pub spec fn has_true_ratings(feature: Feature, entered: [Report]) -> Bool {
  opaque

  here = entered.filter(report => lists(feature, report.id))
  every judged in feature.claims {
    every piece in judged.supporting { is_rated(piece, here) }
  }
}

// ## Contradictions are shown

pub spec fn has_evidence(feature: Feature, piece: Evidence) -> Bool {
  any judged in feature.claims { judged.supporting.has(piece) }
}

// What's listed against a claim is exactly the feature's evidence that contradicts it.
pub spec fn shows_contradictions(judged: Claim, feature: Feature) -> Bool {
  every piece: Evidence {
    judged.contradicting.has(piece)
      == (has_evidence(feature, piece) and contradicts(piece.condition, judged.condition))
  }
}

pub spec fn are_close(one: Feature, other: Feature, criteria: Criteria) -> Bool {
  opaque

  are_neighbors(one.site(), other.site(), criteria.same_feature_meters)
}

// A neighbor's current contradiction is shown if it's credible, or if it's from a weaker witness
// and those are credible together.
pub spec fn shows_nearby(
  judged: Claim,
  feature: Feature,
  features: [Feature],
  criteria: Criteria,
) -> Bool {
  opaque

  every other in features, piece: Evidence {
    must_show = is_credible_doubt(piece, judged.condition, criteria)
      or (is_weaker_doubt(piece, judged.condition, criteria)
        and weaker_add_up(judged.condition, feature, features, criteria))
    if must_show
        and not identical(other, feature)
        and are_close(feature, other, criteria)
        and has_evidence(other, piece) {
      any near in judged.nearby {
        near.evidence == piece and identical(near.place, other.place)
      }
    }
  }
}

// Whether some different people, at the feature or close to it, have enough weight between them.
pub spec fn weaker_add_up(
  condition: Condition,
  feature: Feature,
  features: [Feature],
  criteria: Criteria,
) -> Bool {
  opaque

  any callers: List<Evidence> {
    are_different_people(callers)
      and callers.sum(piece => Int(criteria.weight_of(piece.rating))) >= criteria.credible_weight
      and every piece in callers {
        is_weaker_doubt(piece, condition, criteria)
          and is_at_or_near(piece, feature, features, criteria)
      }
  }
}

pub spec fn is_at_or_near(
  piece: Evidence,
  feature: Feature,
  features: [Feature],
  criteria: Criteria,
) -> Bool {
  opaque

  has_evidence(feature, piece) or any other in features {
    are_close(feature, other, criteria) and has_evidence(other, piece)
  }
}

// All that's shown as nearby is a current contradiction from close by. A weaker witness is shown
// only if another person's firsthand report is shown too.
pub spec fn shows_no_more(
  judged: Claim,
  feature: Feature,
  features: [Feature],
  criteria: Criteria,
) -> Bool {
  opaque

  every near in judged.nearby {
    is_at_or_near(near.evidence, feature, features, criteria)
      and (is_credible_doubt(near.evidence, judged.condition, criteria)
        or is_seconded(near.evidence, judged, criteria))
  }
}

pub spec fn is_seconded(piece: Evidence, judged: Claim, criteria: Criteria) -> Bool {
  opaque

  is_weaker_doubt(piece, judged.condition, criteria)
    and any other in judged.contradicting + judged.nearby.map(it => it.evidence) {
      is_weaker_doubt(other, judged.condition, criteria) and person_of(other) != person_of(piece)
    }
}

// ## Confirmation takes two people

pub spec fn two_people_saw(
  judged: Claim,
  site: Site,
  entered: [Report],
  criteria: Criteria,
  now: Moment,
) -> Bool {
  opaque

  any one in entered, other in entered {
    key_of(one.source) != key_of(other.source)
      and is_recent_firsthand(one, judged, site, criteria, now)
      and is_recent_firsthand(other, judged, site, criteria, now)
  }
}

pub spec fn is_recent_firsthand(
  report: Report,
  judged: Claim,
  site: Site,
  criteria: Criteria,
  now: Moment,
) -> Bool {
  report.repeats.size == 0
    and report.condition == judged.condition
    and (any piece in judged.supporting { piece.reports.has(report.id) })
    and fits(report.place, site, criteria.same_feature_meters)
    and is_recent(report.observed_at, site.place.kind, criteria, now)
}

// ## Opposites aren't both believed

pub spec fn is_consistent(feature: Feature) -> Bool {
  feature.claims.all_distinct(judged => judged.condition)
    and every one in feature.claims, other in feature.claims {
      if contradicts(one.condition, other.condition) {
        one.verdict is :disputed | :stale or other.verdict is :disputed | :stale
      }
    }
}

// ## No report is lost

// Every report is listed, and no more ids are listed than there are reports.
pub spec fn lists_each_once(
  features: [Feature],
  retracted: [Retracted],
  entered: [Report],
) -> Bool {
  features.sum(feature => report_count(feature)) + retracted.sum(listed => listed.reports.size)
      == entered.size
    and every report in entered {
      is_listed_as_fallen(report, retracted)
        or any feature in features { lists(feature, report.id) }
    }
}

pub spec fn report_count(feature: Feature) -> Int {
  feature.claims.sum(judged => judged.supporting.sum(piece => piece.reports.size))
}

pub spec fn lists(feature: Feature, id: Text) -> Bool {
  any judged in feature.claims {
    any piece in judged.supporting { piece.reports.has(id) }
  }
}

// ## Findings are followed

// All that counts for or against a claim, or is shown as nearby, is some feature's listed evidence.
pub spec fn lists_nothing_fallen(
  feature: Feature,
  entered: [Report],
  retractions: [Retraction],
) -> Bool {
  opaque

  every id: Text {
    if lists(feature, id) { not has_fallen(id, entered, retractions) }
  }
}

// A feature is a found place, with its names and its reach. Or else it began where no found place
// fits, and has no named report that fits one.
pub spec fn heeds_places(
  feature: Feature,
  entered: [Report],
  places: [Site],
  criteria: Criteria,
) -> Bool {
  opaque

  is_found(feature.site(), places)
    or (is_new(feature.site(), places, criteria.same_feature_meters) and every report in entered {
      if lists(feature, report.id) and report.place.name is not none {
        fits_none(report.place, places, criteria.same_feature_meters)
      }
    })
}
