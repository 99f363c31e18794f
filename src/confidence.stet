// The library's entry point. It reads no clock and no file, so the same arguments always give the
// same assessment.
import json { Json }
import ./aging
import ./chains { have_unique_ids }
import ./criteria { Criteria }
import ./evidence { Evidence }
import ./features { Neighbors, group_by_feature }
import ./reports { Condition, Place, Report, name_key }
import ./tracing { trace_origins }
import ./verdicts { Claim, Nearby }

pub data Assessment {
  as_of: Moment,
  features: List<Feature>,  // by name, and then the unnamed ones
}

pub Assessment is Json

pub data Feature {
  place: Place,
  claims: List<Claim>,  // one for each condition that anyone reported
}

// Each case holds a report's id.
pub type Refusal =
  | duplicate_id(Text)   // a link to it could mean either report
  | in_the_future(Text)  // it would stay fresh for too long, and no witness could overtake it

Refusal is Shown {
  fn text(self) -> Text {
    match self {
      :duplicate_id(id) => "two reports have the id {id}"
      :in_the_future(id) => "report {id} was observed after the time of the assessment"
    }
  }
}

// Grades every claim that the reports make, as of `now`.
pub fn assess(entered: [Report], criteria: Criteria, now: Moment) -> Assessment fails Refusal {
  reports = in_id_order(entered, now)
  traces = trace_origins(reports)
  groups = group_by_feature(reports, criteria.same_feature_meters)
  gathered = groups.map(group => {
    var all = evidence.gather(group.members, reports, traces, criteria)
    aging.age(edit all, now - criteria.fresh_for(group.place.kind), criteria)
    all
  })

  neighbors = Neighbors.among(groups, criteria.same_feature_meters)
  var features = List<Feature>()
  for at, group in groups {
    around = neighbors.of(at).flat_map(near => {
      meters = near.meters.round().to_int() else panic("a distance is finite")
      gathered[near.index].map(piece => Nearby {
        place: groups[near.index].place,
        meters,
        evidence: piece,
      })
    })

    features.push(grade(group.place, gathered[at], around, criteria))
  }

  features.sort_by(feature => (feature.place.name is none, name_key(feature.place.name else "")))
  Assessment { as_of: now, features }
}

// Sorting means that no tie is ever broken by the order of entry.
fn in_id_order(entered: [Report], now: Moment) -> List<Report> fails Refusal {
  claim succeeds
    == (have_unique_ids(entered) and every report in entered { report.observed_at <= now })
  claim if succeeds { is_permutation(result, entered) and have_unique_ids(result) }

  reports = entered.sorted_by(report => report.id[..])
  proof permutation_distinct(reports, entered, report => report.id)
  for at, report in reports {
    invariant every later in 0..min(at + 1, reports.size) {
      every earlier in 0..later { reports[earlier].id < reports[later].id }
    }

    // This looks ahead, or which of two reports with one id came first could choose the refusal.
    if at + 1 < reports.size and reports[at + 1].id == report.id { fail :duplicate_id(report.id) }
    if report.observed_at > now { fail :in_the_future(report.id) }
  }

  reports
}

fn grade(place: Place, all: [Evidence], around: [Nearby], criteria: Criteria) -> Feature {
  fresh_for = criteria.fresh_for(place.kind)
  claimed = Condition.all.filter(condition => all.any(piece => piece.condition == condition))
  Feature { place, claims: claimed.map(it => verdicts.judge(it, all, around, fresh_for, criteria)) }
}
