import tasks
import ./helpers { hour, repost, road, seen }
import ./reports { Condition, Rating }
import ./verdicts { Claim, Verdict }

fn claims_at(now: Int, reports: [Report]) -> List<Claim> {
  assess(reports, Criteria {}, hour(now)).features.flat_map(feature => feature.claims)
}

fn verdicts_at(now: Int, reports: [Report]) -> List<(Condition, Verdict)> {
  claims_at(now, reports).map(judged => (judged.condition, judged.verdict))
}

test "twenty messages that began with one rumor are one source, as old as the rumor" {
  first = each(seen("0", 0), repost("0", 0, "url"), repost("0", 0, "19"))
  reports = List.filled_by(20, at => {
    if at == 0 { first } else { repost("{at}", at / 2, "{at - 1}", rating: :a) }
  })

  [rumor] = claims_at(12, reports) else panic("there's one claim")
  expect rumor.verdict == :likely
  expect rumor.supporting.map(piece => (piece.observed_at, piece.reports.size)) == [(hour(0), 20)]
  expect verdicts_at(13, reports) == [(:blocked, :stale)]
}

test "a road is reported blocked, confirmed, disputed, reopened and forgotten" {
  reports = [seen("ana", 1), seen("ben", 2), seen("cy", 5, :open), seen("di", 6, :open)]
  expect verdicts_at(1, reports[..1]) == [(:blocked, :likely)]
  expect verdicts_at(2, reports[..2]) == [(:blocked, :confirmed)]
  expect verdicts_at(5, reports[..3]) == [(:open, :disputed), (:blocked, :disputed)]
  expect verdicts_at(6, reports) == [(:open, :confirmed), (:blocked, :stale)]
  expect claims_at(6, reports)[0].contradicting.map(piece => piece.reports[0]) == ["ana", "ben"]
  expect verdicts_at(19, reports) == [(:open, :stale), (:blocked, :stale)]
}

test "a facility's reports last longer than a road's" {
  clinic = Place { ..road("Clinic"), kind: :facility }
  reports = [seen("ana", 0), Report { ..seen("ben", 0, :damaged), place: clinic }]
  expect verdicts_at(48, reports) == [(:damaged, :likely), (:blocked, :stale)]
}

test "a repost that moves a report to another place doesn't make it fresher" {
  moved = Report { ..repost("ben", 20, "ana"), place: road("Rail Bridge", 5000) }
  expect verdicts_at(20, [seen("ana", 0), moved]) == [(:blocked, :stale), (:blocked, :stale)]
}

test "a repeated id and a time in the future are refused, but no reports at all are fine" {
  expect claims_at(5, [seen("a", 1), seen("b", 1), seen("a", 2)]) fails Refusal.duplicate_id("a")
  expect claims_at(5, [seen("a", 5), seen("b", 6)]) fails Refusal.in_the_future("b")
  expect claims_at(5, []).is_empty()
}

test "the order of entry doesn't change why reports are refused" {
  reports = each([seen("a", 9), seen("a", 1)], [seen("a", 1), seen("a", 9)])
  expect claims_at(5, reports) fails Refusal.duplicate_id("a")
}

test "a credible contradiction under another spelling is shown, but not weighed" {
  place = road("Old Mill Bridge", 40)
  reports = [
    seen("ana", 19, :open),
    seen("ben", 19, :open),
    Report { ..seen("credible", 20), place },
    Report { ..seen("weak", 20, rating: :f), place },
    Report { ..seen("expired", 1), place },
    Report { ..seen("far", 20), place: road("Mill Bridge", -301) },
    Report { ..seen("clinic", 20), place: Place { ..place, kind: :facility } },
  ]

  open = claims_at(20, reports).first_where(it => it.condition is :open) else panic("it's claimed")
  expect open.verdict == :confirmed
  expect open.nearby.map(it => (it.meters, it.evidence.reports[0])) == [(40, "credible")]
}

test "a weaker witness adds their greatest weak weight, and then all that they saw is shown" {
  rating = each(Rating.f, :c, :a)
  reports = [
    seen("ana", 1, :open),
    Report { ..seen("cy 1", 2, rating: :f), source: "Cy", place: road("One", 10) },
    Report { ..seen("cy 2", 3, rating: rating), source: "CY", place: road("Two", 20) },
    Report { ..seen("cy 3", 4, rating: :f), source: "cy", place: road("Three", 30) },
    Report { ..seen("di", 5, rating: :f), place: road("Four", -299) },
  ]

  features = assess(reports, Criteria { credible_weight: 3 }, hour(5)).features
  mill = features.first_where(it => it.place == road("Mill Bridge")) else panic("it's reported")
  expect mill.claims[0].nearby.map(it => it.evidence.reports[0]).join(", ") == match rating {
    :c => "cy 1, cy 2, cy 3, di"
    :a => "cy 2"
    else => ""
  }
}

test "one person can't confirm a claim by a pasted or a capitalized copy of their name" {
  (one, other) = each(
    ("Ana", "Ana\u{200b}"),
    ("+509 555 0101", "\u{202a}+509 555 0101\u{202c}"),
    ("Ali Yılmaz", "ALİ YILMAZ"),
  )

  reports = [Report { ..seen("1", 1), source: one }, Report { ..seen("2", 2), source: other }]
  expect verdicts_at(2, reports) == [(:blocked, :likely)]
}

test "one weak caller who makes two claims disputes no more than if they'd made one" {
  reports = [
    seen("ana", 1, :open),
    seen("ben", 1, :open),
    Report { ..seen("cy 1", 2, :blocked, :f), source: "Cy" },
    Report { ..seen("cy 2", 3, :destroyed, :f), source: "Cy" },
  ]

  open = claims_at(3, reports)[0]
  expect open.verdict == :confirmed
  expect open.contradicting.map(piece => piece.reports[0]) == ["cy 1", "cy 2"]
}

test "a repost beside a disputed claim doesn't confirm it by drawing the dispute away" {
  (rumor_place, repost_place) = each(
    (road("Mill Bridge", 90), road("Mill Bridge", 110)),
    (road(none, 30), road("Mill Br.", 40)),
  )

  reports = [
    seen("ana", 1, :open),
    seen("ben", 1, :open),
    Report { ..repost("radio", 5, "url", :destroyed, :a), place: rumor_place },
    Report { ..repost("cy", 2, "ana", :open, :e), place: repost_place },
  ]

  for count in [3, 4] {
    open = claims_at(5, reports[..count]).first_where(it => it.support.witnesses == 2)
    expect open?.verdict == :disputed
  }
}

// 200 differently named lanes within 200 m of Mill Bridge, each seen open by one witness.
fn open_lanes() -> List<Report> {
  List.filled_by(200, at => Report { ..seen("w{at}", 1, :open), place: road("Lane {at}", at) })
}

// How many `nearby` lines the assessment has. It fails the test if it takes over 8 MB.
fn count_nearby_cheaply(reports: [Report], findings: Findings = Findings.empty()) -> Int {
  tasks.isolated(limits: tasks.Limits { memory: 8 << 20 }, () => {
    features = assess(reports, Criteria {}, hour(1), findings).features
    features.sum(feature => feature.claims.sum(judged => judged.nearby.size))
  })
}

test "a viral rumor takes little more memory among 200 lanes than alone" {
  rumor = List.filled_by(5000, at => repost("p{at}", 1, "url", :destroyed))
  expect count_nearby_cheaply(rumor) == 0
  expect count_nearby_cheaply(rumor + open_lanes()) == 400
}

test "no source costs its reports again for each place that it's shown at" {
  count = 5000
  reports = match each("witness", "chain", "circle", "caller") {
    "witness" => [seen("0", 1)] + List.filled_by(count, at => repost("p{at}", 1, "0"))
    "chain" => List.filled_by(count, at => repost("{at}", 1, "{at + 1}"))
    "circle" => List.filled_by(count, at => repost("{at}", 1, "{(at + 1) % count}"))
    else => List.filled_by(count, at => Report { ..seen("{at}", 1), source: "Ana" })
  }

  // The bridge is either among the lanes, or 3 km away with a reach that makes them its neighbors.
  meters = each(0, 3000)
  bridge = road("Mill Bridge", meters)
  findings = Findings.of(places: if meters == 0 { [] } else { [Site { place: bridge, meters }] })
  moved = reports.map(report => Report { ..report, place: bridge })
  expect count_nearby_cheaply(moved + open_lanes(), findings) == 400
}
