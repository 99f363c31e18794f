// What must never happen to a mapper, tried on random reports about several places close together.
import random
import ./confidence { Assessment, assess }
import ./criteria { Criteria }
import ./evidence { Evidence }
import ./findings { Findings }
import ./helpers {
  Case, changing_reports, for_random_findings, hour, random_criteria, scattered_reports, seen,
}
import ./reports { Condition, Place, Rating, Report }
import ./verdicts { Claim }

const now = Moment.epoch() + 16h

// Reports that are mostly about one feature, with no findings.
fn for_random_cases(try_case: fn(Case, edit random.Rng)) {
  var rng = random.new(2)
  for _ in 0..700 {
    reports = scattered_reports(edit rng, moved_percent: 33)
    try_case(Case.of(reports, random_criteria(edit rng), Findings.empty()), edit rng)
  }
}

fn all_claims(assessment: Assessment) -> List<Claim> {
  assessment.features.flat_map(feature => feature.claims)
}

fn claim_of(id: Str, assessment: Assessment) -> Claim {
  all_claims(assessment).first_where(it => it.supporting.any(piece => piece.reports.has(id)))
    else panic("no report is lost")
}

fn ids_of(judged: Claim) -> List<Text> { judged.supporting.flat_map(piece => piece.reports) }

test "every report is counted once, whatever the order of entry" {
  for_random_cases((case, edit rng) => {
    expect all_claims(case.assessment).flat_map(ids_of).sorted()
      == case.reports.map(it => it.id).sorted()

    var shuffled = copy case.reports
    rng.shuffle(edit shuffled)
    expect assess(shuffled, case.criteria, now) == case.assessment
  })
}

test "a new repost of any report, by the best of sources, adds no source, weight or freshness" {
  for_random_cases((case, edit rng) => {
    original = case.reports[rng.below(case.reports.size)]
    repost = Report {
      ..original,
      id: "x",
      source: "x",
      rating: :a,
      observed_at: now,
      repeats: [original.id],
    }

    before = claim_of(original.id, case.assessment)
    after = claim_of(original.id, assess(case.reports + [repost], case.criteria, now))
    expect after.supporting.map(it => (it.source, it.observed_at))
      == before.supporting.map(it => (it.source, it.observed_at))
    expect after.support == before.support
    expect (after.verdict is :stale) == (before.verdict is :stale)
    expect after.verdict is not :confirmed or before.verdict is :confirmed
  })
}

fn ids_against(judged: Claim) -> List<Text> {
  judged.contradicting.flat_map(piece => piece.reports)
}

// It's no older than what it repeats, since an older one would show that a rumor began earlier.
test "a new repost, whatever its place and claim, takes no doubt away from what someone saw" {
  var rng = random.new(8)
  for _ in 0..3000 {
    reports = scattered_reports(edit rng)
    criteria = random_criteria(edit rng)
    original = reports[rng.below(reports.size)]
    repost = Report {
      ..scattered_reports(edit rng)[0],
      id: "x",
      observed_at: original.observed_at,
      repeats: [original.id],
    }

    without = assess(reports, criteria, now)
    with_repost = assess(reports + [repost], criteria, now)
    for sighting in reports.filter(it => it.repeats.is_empty()) {
      before = claim_of(sighting.id, without)
      after = claim_of(sighting.id, with_repost)
      expect ids_against(before).all(id => ids_against(after).has(id))
      expect after.support == before.support
      expect after.verdict is not :confirmed or before.verdict is :confirmed
    }
  }
}

test "what's confirmed was seen by two people lately, and is confirmed without any repost" {
  for_random_cases((case, edit _) => {
    firsthand = case.reports.filter(report => report.repeats.is_empty())
    for judged in all_claims(case.assessment).filter(it => it.verdict is :confirmed) {
      recent = firsthand.filter(report => {
        fresh = case.criteria.fresh_hours
        hours = if report.place.kind is :road { fresh.road } else { fresh.facility }
        ids_of(judged).has(report.id) and now - report.observed_at <= 1h * hours
      })

      expect Set.of(recent.map(report => report.source.trim().lower_ascii())).size >= 2
      expect claim_of(recent[0].id, assess(firsthand, case.criteria, now)).verdict == :confirmed
    }
  })
}

test "a place is never believed to be both open and not" {
  for_random_cases((case, edit _) => {
    for feature in case.assessment.features {
      believed =
        feature.claims.filter(it => it.verdict is :confirmed | :likely).map(it => it.condition)
      expect not believed.has(:open) or believed.size == 1
      expect not (believed.has(:damaged) and believed.has(:destroyed))
    }
  })
}

// Checks one claim's advice by following it with new witnesses of weight 1.
fn follow_advice(case: Case, place: Place, judged: Claim) {
  id = ids_of(judged)[0]
  needs = match judged.next_check {
    :recheck(recheck) => {
      expect claim_of(id, assess(case.reports, case.criteria, recheck.before)).verdict == :confirmed
      expect claim_of(id, assess(case.reports, case.criteria, recheck.before + 1us)).verdict
        != :confirmed
      return
    }
    :check_contradiction => return
    :corroborate(search) | :revisit(search) => search.needs
    :trace(trace) => trace.needs
    :settle(settle) => settle.needs
  }

  sent = List.filled_by(max(needs.witnesses, needs.weight), at => {
    Report { ..seen("sent {at}", 16, judged.condition, :f), place }
  })

  expect claim_of("sent 0", assess(case.reports + sent, case.criteria, now)).verdict == :confirmed
}

test "the next check is enough to confirm a claim, and a confirmation lapses when it says" {
  for_random_cases((case, edit _) => {
    [feature] = case.assessment.features else return
    for judged in feature.claims { follow_advice(case, feature.place, judged) }
  })
}

test "no grouping hides a credible witness who saw the opposite close by" {
  for_random_cases((case, edit rng) => {
    report = case.reports[rng.below(case.reports.size)]
    longitude = report.place.longitude + 0.000_89  // 99 m
    place = Place { ..report.place, name: "Other Name", longitude }
    opposite = if report.condition is :open { Condition.destroyed } else { Condition.open }
    judged = claim_of(
      report.id,
      assess(case.reports + [Report { ..seen("x", 16, opposite, :a), place }], case.criteria, now),
    )

    shown = judged.contradicting + judged.nearby.map(it => it.evidence)
    expect shown.any(piece => piece.reports.has("x"))
  })
}

// An unrated caller who has just seen the opposite of `report`, within 99 m and under any name.
fn call_against(report: Report, id: Str, edit rng: random.Rng) -> Report {
  names: List<Text?> = [report.place.name, "Other Name", "Third Name", none]
  longitude = report.place.longitude + F64(rng.below(3) - 1) * 0.000_89
  opposite = if report.condition is :open {
    Condition.all[1 + rng.below(3)]
  } else {
    Condition.open
  }

  place = Place { ..report.place, name: names[rng.below(4)], longitude }
  Report { ..seen(id, 16, opposite, :f), place }
}

test "no grouping hides callers who are only credible together" {
  for_random_cases((case, edit rng) => {
    report = case.reports[rng.below(case.reports.size)]
    calls =
      List.filled_by(case.criteria.credible_weight, at => call_against(report, "x{at}", edit rng))
    judged = claim_of(report.id, assess(case.reports + calls, case.criteria, now))
    shown = judged.contradicting + judged.nearby.map(it => it.evidence)
    expect calls.all(call => shown.any(piece => piece.reports.has(call.id)))
  })
}

test "one weak caller isn't shown from nearby, however often they call or are reposted" {
  var rng = random.new(4)
  for _ in 0..200 {
    sighting = seen("ana", 15, Condition.all[rng.below(4)])
    var reports: List<Report> = [sighting]
    for at in 0..2 + rng.below(5) {
      source = ["Cy Paul", "cy paul", " CY  PAUL"][rng.below(3)]
      call = Report { ..call_against(sighting, "x{at}", edit rng), source }
      reports.push(call)
      reports.push(Report {
        ..call,
        id: "y{at}",
        source: "y{at}",
        rating: Rating.all[rng.below(6)],
        repeats: [call.id],
      })
    }

    expect claim_of("ana", assess(reports, Criteria {}, now)).nearby.is_empty()
  }
}

test "a witness who adds another way in which a place isn't open changes no verdict on open" {
  for_random_cases((case, edit rng) => {
    open = case.reports.first_where(it => it.condition is :open) else return
    call = Report {
      ..seen("x1", 16, :blocked, Rating.all[rng.below(6)]),
      source: "Cy Paul",
      place: open.place,
    }

    again = Report {
      ..call,
      id: "x2",
      source: "cy paul",
      condition: Condition.all[2 + rng.below(2)],
    }

    once = claim_of(open.id, assess(case.reports + [call], case.criteria, now))
    twice = claim_of(open.id, assess(case.reports + [call, again], case.criteria, now))

    // Seeing something new can also help to overtake the claim, as a second witness of it.
    if once.supporting == twice.supporting { expect twice.verdict == once.verdict }
  })
}

test "a witness who calls again is graded alike, whether or not their rating is entered" {
  for_random_cases((case, edit rng) => {
    first = Report {
      ..seen("x1", rng.below(16), Condition.all[rng.below(4)], Rating.all[rng.below(5)]),
      source: "Cy Paul",
    }

    again = Report {
      ..first,
      id: "x2",
      source: "cy paul",
      observed_at: hour(rng.below(17)),
      condition: Condition.all[rng.below(4)],
    }

    expect assess(case.reports + [first, Report { ..again, rating: :f }], case.criteria, now)
      == assess(case.reports + [first, again], case.criteria, now)
  })
}

test "what's been overtaken never counts again, whatever anyone reports later" {
  var rng = random.new(14), overtaken = 0
  for _ in 0..1000 {
    reports = changing_reports(edit rng)
    criteria = random_criteria(edit rng)
    later = List.filled_by(1 + rng.below(3), at => Report {
      ..seen("x{at}", 16, Condition.all[rng.below(4)], Rating.all[rng.below(6)]),
      source: "person {rng.below(5)}",
    })

    before = all_shown(assess(reports, criteria, now)).filter(it => it.standing is :overtaken)
    overtaken += before.size
    for piece in all_shown(assess(reports + later, criteria, now)) {
      // Only a witness who has just seen it again can bring back the reports that they stand for.
      if piece.standing is not :current or piece.observed_at == now { continue }
      expect not before.any(it => it.condition == piece.condition and it.source == piece.source)
    }
  }

  expect overtaken >= 500
}

fn all_shown(assessment: Assessment) -> List<Evidence> {
  all_claims(assessment)
    .flat_map(it => it.supporting + it.contradicting + it.nearby.map(near => near.evidence))
}

fn fallen_ids(assessment: Assessment) -> List<Text> {
  assessment.retracted.flat_map(it => it.reports).map(report => "{report.id}")
}

test "every report is listed once, whatever the order of findings and reports" {
  for_random_findings((case, edit rng) => {
    expect (all_claims(case.assessment).flat_map(ids_of) + fallen_ids(case.assessment)).sorted()
      == case.reports.map(it => "{it.id}").sorted()

    var reports = copy case.reports, people = copy case.findings.people
    var places = copy case.findings.places
    var retractions = copy case.findings.retractions
    rng.shuffle(edit reports)
    rng.shuffle(edit people)
    rng.shuffle(edit places)
    rng.shuffle(edit retractions)
    expect assess(reports, case.criteria, now, Findings.of(people, places, retractions))
      == case.assessment
  })
}

test "nothing retracted counts, and no repost of it does, whatever they say" {
  for_random_findings((case, edit rng) => {
    fallen = fallen_ids(case.assessment)
    false_ids = fallen + case.assessment.retracted.map(it => "{it.id}")
    expect all_shown(case.assessment).all(piece => piece.reports.all(id => not false_ids.has(id)))
    expect case.reports.all(
      it => fallen.has(it.id) == (false_ids.has(it.id) or it.repeats.any(id => false_ids.has(id)))
    )

    reworded = case.reports.map(report => {
      if not fallen.has(report.id) { return report }
      Report {
        ..scattered_reports(edit rng)[0],
        id: report.id,
        observed_at: report.observed_at,
        repeats: report.repeats,
      }
    })

    expect assess(reworded, case.criteria, now, case.findings).features == case.assessment.features
  })
}

test "no finding makes a link or a circle fresher" {
  for_random_findings((case, edit _) => {
    without = all_shown(assess(case.reports, case.criteria, now))
    for piece in all_shown(case.assessment) {
      (:link(id) | :circle(id)) = piece.source else continue
      expect without.all(it => it.source != piece.source or it.observed_at == piece.observed_at)
      expect case.reports.all(it => not it.repeats.has(id) or piece.observed_at <= it.observed_at)
    }
  })
}

test "one person confirms nothing, under any of their names and whatever else has been found" {
  for_random_findings((case, edit rng) => {
    names = if case.findings.people.first() is some(person) {
      [person.source] + person.also
    } else {
      ["person 0"]
    }

    alone = case.reports.map(report => {
      if not report.repeats.is_empty() { return report }
      name = names[rng.below(names.size)]
      Report {
        ..report,
        source: if rng.below(2) == 0 { name } else { " {name.upper_ascii()}" },
        rating: :a,
      }
    })

    claims = all_claims(assess(alone, case.criteria, now, case.findings))
    expect claims.all(judged => judged.verdict is not :confirmed)
  })
}

test "no found place hides a credible witness who saw the opposite close by" {
  for_random_findings((case, edit rng) => {
    report = case.reports[rng.below(case.reports.size)]
    if fallen_ids(case.assessment).has(report.id) { return }

    call = Report { ..call_against(report, "x", edit rng), rating: :a }
    judged = claim_of(report.id, assess(case.reports + [call], case.criteria, now, case.findings))
    shown = judged.contradicting + judged.nearby.map(it => it.evidence)
    expect shown.any(piece => piece.reports.has("x"))
  })
}
