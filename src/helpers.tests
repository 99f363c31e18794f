// Short ways to write reports in tests, and to draw random ones.
import random
import ./confidence { Assessment, assess }
import ./criteria { Criteria, FreshHours, Threshold }
import ./evidence { Evidence }
import ./findings { Findings, FoundPlace, Person, Retraction, Site }
import ./reports { Condition, Place, Rating, Report }

pub fn hour(n: Int) -> Moment { Moment.epoch() + 1h * n }

// A place on the equator, this many meters east of the prime meridian.
pub fn road(name: Str?, meters: Int = 0) -> Place {
  Place { kind: :road, name, latitude: 0.0, longitude: F64(meters) / 111_195.0 }
}

// A firsthand report about Mill Bridge, by a source with the same name as its id.
pub fn seen(id: Str, at: Int, condition: Condition = :blocked, rating: Rating = :b) -> Report {
  place = road("Mill Bridge")
  Report { id, source: id, rating, place, observed_at: hour(at), condition, repeats: [] }
}

// `links` are separated by spaces.
pub fn repost(
  id: Str,
  at: Int,
  links: Str,
  condition: Condition = :blocked,
  rating: Rating = :b,
) -> Report {
  Report { ..seen(id, at, condition, rating), repeats: links.words().map(link => "{link}") }
}

pub fn witness(condition: Condition, at: Int, rating: Rating = :b) -> Evidence {
  Evidence {
    condition,
    source: :witness("Ana"),
    rating,
    observed_at: hour(at),
    reports: Frozen.of(["r1"]),
  }
}

pub fn hearsay(condition: Condition, at: Int, rating: Rating = :b) -> Evidence {
  Evidence { ..witness(condition, at, rating), source: :link("url") }
}

// Up to 14 reports by five people in hours 0 to 15, with few enough ids that links form chains,
// circles and roundups, and sometimes name no report.
pub fn random_reports(edit rng: random.Rng) -> List<Report> {
  count = 1 + rng.below(14)
  repost_percent = rng.below(100)
  conditions = Condition.all.first_items(2 + rng.below(3))
  List.filled_by(count, at => {
    link_count = if rng.below(100) < repost_percent { 1 + rng.below(4) / 3 } else { 0 }
    Report {
      id: "r{at}",
      source: "person {rng.below(5)}",
      rating: Rating.all[rng.below(6)],
      place: road("Mill Bridge"),
      observed_at: hour(rng.below(16)),
      condition: conditions[rng.below(conditions.size)],
      repeats: List.filled_by(link_count, _ => "r{rng.below(count + 2)}"),
    }
  })
}

// Up to 28 reports by the same five people, mostly firsthand and in hours 8 to 15, so that they
// often tie, withdraw, go unrated and overtake each other.
pub fn changing_reports(edit rng: random.Rng) -> List<Report> {
  var reports = random_reports(edit rng) + random_reports(edit rng)
  for at, edit report in reports {
    report.id = "r{at}"
    report.observed_at = hour(8 + rng.below(8))
    if rng.below(4) > 0 { report.repeats = [] }
    if rng.below(4) == 0 { report.rating = :f }
  }

  reports
}

// Random reports under several names and up to 490 m apart, whose sources are spelled in two ways.
// Those that aren't moved stay at Mill Bridge, where they're likelier to confirm something.
pub fn scattered_reports(edit rng: random.Rng, moved_percent: Int = 100) -> List<Report> {
  names: List<Text?> = ["Mill Bridge", "Mill Br.", none]
  spots = 1 + rng.below(8)
  var reports = random_reports(edit rng)
  for edit report in reports {
    if rng.below(100) < moved_percent {
      report.place = road(names[rng.below(3)], rng.below(spots) * 70)
      if rng.below(10) == 0 { report.place.kind = :facility }
    }

    if rng.below(3) == 0 { report.source = " {report.source.upper_ascii()}" }
  }

  reports
}

pub fn random_criteria(edit rng: random.Rng) -> Criteria {
  credible_weight = Threshold(u16(1 + rng.below(4)))
  Criteria {
    fresh_hours: FreshHours { road: 6 + rng.below(12) },
    witnesses_to_confirm: 2 + rng.below(4) / 3,
    weight_to_confirm: credible_weight + u16(rng.below(3)),
    credible_weight,
  }
}

// Two or three of the five people in `random_reports` are one, and so perhaps are the other two.
pub fn random_people(edit rng: random.Rng) -> List<Person> {
  var names = List.filled_by(5, at => "person {at}")
  rng.shuffle(edit names)
  people: List<Person> = [
    Person { source: names[0], also: names[1..2 + rng.below(2)].map(name => "{name}") },
    Person { source: "newcomer", also: [names[3], names[4]] },
  ]

  copy people[..rng.below(3)]
}

// Up to four places among those of `scattered_reports`, and often at the very same spots.
pub fn random_places(edit rng: random.Rng) -> List<FoundPlace> {
  names = ["Mill Bridge", "Mill Br.", "Rail Bridge"]
  reaches: List<Int?> = [none, 1, 50, 150, 400, 5000]
  var places = List<FoundPlace>()
  for _ in 0..rng.below(5) {
    var site = Site { place: road(names[rng.below(3)], rng.below(8) * 70) }
    site.meters = reaches[rng.below(reaches.size)]
    if rng.below(2) == 0 { site.also.push(names[rng.below(3)]) }
    if rng.below(10) == 0 { site.place.kind = :facility }
    if places.all(other => other.place != site.place) { places.push(site) }
  }

  places
}

// Up to three of the reports' ids and links.
pub fn random_retractions(reports: [Report], edit rng: random.Rng) -> List<Retraction> {
  var ids = Set.of(reports.flat_map(report => report.repeats + [report.id])).keys()
  rng.shuffle(edit ids)
  ids.first_items(rng.below(4)).map(id => Retraction { id, reason: "{id} is false" })
}

// What's given to `assess`, and what it returns at hour 16.
pub data Case {
  reports: List<Report>,
  criteria: Criteria,
  findings: Findings,
  assessment: Assessment,
}

pub fn Case.of(take reports: List<Report>, criteria: Criteria, take findings: Findings) -> Case {
  assessment = assess(reports, criteria, hour(16), findings)
  Case { reports, criteria, findings, assessment }
}

// Scattered reports, with findings of all three kinds.
pub fn for_random_findings(try_case: fn(Case, edit random.Rng)) {
  var rng = random.new(12)
  for _ in 0..1500 {
    reports = scattered_reports(edit rng)
    criteria = random_criteria(edit rng)
    findings = Findings.of(
      random_people(edit rng),
      random_places(edit rng),
      random_retractions(reports, edit rng),
    )
    try_case(Case.of(reports, criteria, findings), edit rng)
  }
}

// Every way to drop one character from an ASCII line, or to add a letter to it.
pub fn slips_in(line: Str) -> List<Text> {
  List.filled_by(line.size, at => line[..at] + line[at + 1..])
    + List.filled_by(line.size, at => line[..at] + "x" + line[at..])
}
