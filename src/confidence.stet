// The library's entry point. It reads no clock and no file, so the same arguments always give the
// same assessment.
import ./aging
import ./criteria { Criteria }
import ./evidence
import ./features { group_by_feature }
import ./reports { Condition, Place, Report, name_key }
import ./tracing { trace_origins }
import ./verdicts { Claim }

pub data Assessment {
  as_of: Moment,
  features: List<Feature>,  // by name, and then the unnamed ones
}

pub data Feature {
  place: Place,
  claims: List<Claim>,  // one for each condition that anyone reported
}

// Each case holds a report's id.
pub type Refusal =
  | duplicate_id(Text)   // a link to it could mean either report
  | in_the_future(Text)  // it would stay fresh for too long, and no witness could overtake it

Refusal is Shown {
  fn text(self) -> Text {
    match self {
      :duplicate_id(id) => "two reports have the id {id}"
      :in_the_future(id) => "report {id} was observed after the time of the assessment"
    }
  }
}

// Grades every claim that the reports make, as of `now`.
pub fn assess(entered: [Report], criteria: Criteria, now: Moment) -> Assessment fails Refusal {
  // Sorting means that no tie is ever broken by the order of entry.
  reports = entered.sorted_by(report => report.id[..])
  for at, report in reports {
    if at > 0 and reports[at - 1].id == report.id { fail :duplicate_id(report.id) }
    if report.observed_at > now { fail :in_the_future(report.id) }
  }

  traces = trace_origins(reports)
  var features = List<Feature>()
  for group in group_by_feature(reports, criteria.same_feature_meters) {
    fresh_for = criteria.fresh_for(group.place.kind)
    var all = evidence.gather(group.members, reports, traces, criteria)
    aging.age(edit all, now - fresh_for, criteria)
    claimed = Condition.all.filter(condition => all.any(piece => piece.condition == condition))
    claims = claimed.map(condition => verdicts.judge(condition, all, fresh_for, criteria))
    features.push(Feature { place: group.place, claims })
  }

  features.sort_by(feature => (feature.place.name is none, name_key(feature.place.name else "")))
  Assessment { as_of: now, features }
}
