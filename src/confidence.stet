// The library's entry point. It reads no clock and no file, so the same arguments always give the
// same assessment.
import json { Json }
import ./chains { have_unique_ids }
import ./criteria { Criteria }
import ./findings { Findings, Meters, Site, as_read }
import ./grading { grade_all }
import ./reports { Name, Place, Report }
import ./retractions { Retracted, Sifted, is_mentioned, lists_truly, sift }
import ./rules {
  counts_origins_once, has_true_evidence, has_true_overtaking, has_true_ratings, heeds_places,
  is_consistent, lists_each_once, lists_nothing_fallen, shows_contradictions, shows_nearby,
  shows_no_more, two_people_saw,
}
import ./verdicts { Claim }
import ./weighing { follows_from_evidence }

part proofs/confidence

pub data Assessment {
  as_of: Moment,
  features: List<Feature>,          // by name, and then the unnamed ones
  retracted: List<Retracted> = [],  // in order of id
}

pub Assessment is Json { omits_defaults = true }

pub data Feature {
  place: Place,
  claims: List<Claim>,     // one for each condition that anyone reported
  also: List<Name> = [],   // a found place's other names
  meters: Meters? = none,  // a found place's reach, if it gives one
}

pub Feature is Json {
  skip also
  skip meters
}

pub spec fn Feature.site(self) -> Site { Site { place: @place, also: @also, meters: @meters } }

// Each case holds an id.
pub type Refusal =
  | duplicate_id(Text)   // a link to it could mean either report
  | in_the_future(Text)  // it would stay fresh for too long, and no witness could overtake it
  | unknown_id(Text)     // it's retracted, but may be a typo that leaves the story kept

Refusal is Shown {
  fn text(self) -> Text {
    match self {
      :duplicate_id(id) => "two reports have the id {id}"
      :in_the_future(id) => "report {id} was observed after the time of the assessment"
      :unknown_id(id) => "findings: {id} is retracted, but no report has or cites it"
    }
  }
}

// Grades every claim that the reports make, as of `now`. rules.stet defines its claims' terms.
pub fn assess(
  entered: [Report],
  criteria: Criteria,
  now: Moment,
  findings: Findings = Findings.empty(),
) -> Assessment fails Refusal {
  // The rules hold of the reports as they're read, with each person under one name.
  spec read = as_read(entered, findings.people)

  // It fails only for a repeated id, a time in the future or a retraction of an unknown id.
  claim succeeds
    == (have_unique_ids(entered)
      and (every report in entered { report.observed_at <= now })
      and every retraction in findings.retractions { is_mentioned(retraction.id, entered) })

  // No report is lost or counted twice.
  claim if succeeds {
    result.as_of == now and lists_each_once(result.features, result.retracted, read)
  }

  // One origin is one source, even in a circle.
  claim if succeeds {
    every feature in result.features {
      every judged in feature.claims { counts_origins_once(judged, read) }
    }
  }

  // Reposting makes nothing fresher, and evidence is withdrawn or expires only when it should.
  claim if succeeds {
    every feature in result.features {
      every judged in feature.claims {
        has_true_evidence(judged, feature.site(), read, criteria, now)
      }
    }
  }

  // Evidence is overtaken just if later witnesses were ever enough to confirm the opposite.
  claim if succeeds {
    every feature in result.features { has_true_overtaking(feature, read, criteria) }
  }

  // A report that's rated F takes away no rating that's known for that witness at that feature.
  claim if succeeds {
    every feature in result.features { has_true_ratings(feature, read) }
  }

  // Every contradiction at a feature is shown, and a verdict follows from what's shown.
  claim if succeeds {
    every feature in result.features {
      every judged in feature.claims {
        shows_contradictions(judged, feature) and follows_from_evidence(judged, criteria)
      }
    }
  }

  // So is every credible contradiction close by, and one person's reports don't add up to one.
  claim if succeeds {
    every feature in result.features {
      every judged in feature.claims {
        shows_nearby(judged, feature, result.features, criteria)
          and shows_no_more(judged, feature, result.features, criteria)
      }
    }
  }

  // Nothing is confirmed unless two different people recently saw it for themselves.
  claim if succeeds {
    every feature in result.features {
      every judged in feature.claims {
        if judged.verdict is :confirmed {
          two_people_saw(judged, feature.site(), read, criteria, now)
        }
      }
    }
  }

  // Opposites are never both believed.
  claim if succeeds {
    every feature in result.features { is_consistent(feature) }
  }

  // Nothing retracted counts, nor does any repost of it, and each is under the right retraction.
  claim if succeeds {
    lists_truly(result.retracted, read, findings.retractions) and every feature in result.features {
      lists_nothing_fallen(feature, read, findings.retractions)
    }
  }

  // Found places take the reports that they should.
  claim if succeeds {
    every feature in result.features { heeds_places(feature, read, findings.places, criteria) }
  }

  var reports = in_id_order(entered, now)
  spec sorted = reports
  findings.rename_sources(edit reports)
  proof read_in_any_order(sorted, entered, findings.people)

  sifted = sift(reports, findings.retractions) catch e { fail :unknown_id(e.id) }
  Sifted { kept, retracted } = take sifted

  features = grade_all(reports, kept, findings.places, criteria, now)
  proof promises_are_kept(features, kept, retracted, reports, read, findings, criteria, now)
  Assessment { as_of: now, features, retracted }
}

// The order of entry changes nothing.
pub proof fn order_is_ignored(
  one: [Report],
  other: [Report],
  criteria: Criteria,
  now: Moment,
  findings: Findings,
) {
  require is_permutation(one, other)

  claim if assess(one, criteria, now, findings) returns first
      and assess(other, criteria, now, findings) returns second {
    identical(first, second)
  }

  if in_id_order(one, now) returns first and in_id_order(other, now) returns second {
    permutation_sorted(first, second, (a, b) => a.id < b.id)
  }
}

// Sorting means that no tie is ever broken by the order of entry.
fn in_id_order(entered: [Report], now: Moment) -> List<Report> fails Refusal {
  claim succeeds
    == (have_unique_ids(entered) and every report in entered { report.observed_at <= now })
  claim if succeeds { is_permutation(result, entered) and have_unique_ids(result) }
  claim if succeeds {
    every later in 0..result.size {
      every earlier in 0..later { result[earlier].id < result[later].id }
    }
  }

  reports = entered.sorted_by(report => report.id[..])
  for at, report in reports {
    invariant every later in 0..min(at + 1, reports.size) {
      every earlier in 0..later { reports[earlier].id < reports[later].id }
    }

    // This looks ahead, or which of two reports with one id came first could choose the refusal.
    if at + 1 < reports.size and reports[at + 1].id == report.id { fail :duplicate_id(report.id) }
    if report.observed_at > now { fail :in_the_future(report.id) }
  }

  reports
}
