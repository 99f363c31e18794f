// A slow, plain version of the rules for one feature, for what's shown from its neighbors, for
// grouping and for findings. It calls none of the library's logic.
import random
import ./confidence { Assessment, Feature, assess }
import ./criteria { Criteria }
import ./doubts { Nearby }
import ./evidence { Evidence }
import ./findings { Findings, FoundPlace, Person, Retraction, Site }
import ./helpers {
  changing_reports, random_people, random_places, random_retractions, hour, random_criteria,
  random_reports, scattered_reports,
}
import ./reports { Condition, Place, Rating, Report }
import ./verdicts { Verdict }

type World {
  reports: List<Report>,
  criteria: Criteria,
  now: Moment,
  places: List<FoundPlace> = [],
  retractions: List<Retraction> = [],
}

type Start { name: Text, is_person: Bool, time: Moment }

// All the reports of one claim that are counted under one origin.
type Pile {
  condition: Condition,
  name: Text,
  is_witness: Bool,
  is_altered: Bool,
  weight: Int,
  time: Moment,
  ids: List<Text>,
}

fn clash(a: Condition, b: Condition) -> Bool {
  a != b and (a == :open or b == :open or (a != :blocked and b != :blocked))
}

fn World.worth(self, rating: Rating) -> Int {
  w = @criteria.weights
  [w.a, w.b, w.c, w.d, w.e, w.f][Int(rating)]
}

// `id`, and every id that its links lead to.
fn World.reach(self, id: Str) -> Set<Text> {
  var found = Set<Text>()
  found.add(id)
  for _ in @reports {
    for report in @reports {
      if found.has(report.id) { found.extend(report.repeats) }
    }
  }

  found
}

// The id of the retraction that the report is listed under, if it's fallen.
fn World.fallen_under(self, report: Report) -> Text? {
  ids = @retractions.map(it => "{it.id}").filter(id => @reach(report.id).has(id))
  ids.min_by(id => (id != report.id, id[..]))
}

fn World.kept(self) -> List<Report> {
  if @retractions.is_empty() { @reports } else { @reports.filter(it => @fallen_under(it) is none) }
}

// An origin is somewhere that all the links which leave it come back to.
fn World.starts(self, report: Report) -> List<Start> {
  ends = @reach(report.id).filter(id => @reach(id).all(next => @reach(next).has(id)))
  ends.map(id => {
    circle = @reports.filter(other => @reach(id).has(other.id))
    if circle is [only] and only.repeats.is_empty() {
      return Start { name: only.source, is_person: true, time: only.observed_at }
    }

    times = @reports.filter(other => @reach(other.id).has(id)).map(other => other.observed_at)
    name = circle.min_by(other => (other.observed_at, other.id[..]))?.id else id
    Start { name, is_person: false, time: times.min() else panic("something traces to it") }
  })
}

fn World.sightings(self, name: Str, condition: Condition) -> List<Report> {
  @kept().filter(it => it.repeats.is_empty() and it.source == name and it.condition == condition)
}

fn latest(reports: [Report]) -> Report? {
  reports.min_by(it => (hour(0) - it.observed_at, it.place.name is none, it.id[..]))
}

// The rating of a witness of this condition. `here` has all of the feature's reports.
fn plain_rating(name: Str, condition: Condition, here: [Report]) -> Rating {
  theirs = here.filter(it => {
    it.repeats.is_empty() and it.source.trim().lower_ascii() == name.trim().lower_ascii()
  })

  sighting = latest(theirs.filter(it => it.condition == condition)) else panic("they saw it")
  if sighting.rating != :f { return sighting.rating }
  latest(theirs.filter(it => it.rating != :f))?.rating else :f
}

fn World.start_of(self, report: Report) -> Start {
  starts = @starts(report).sorted_by(start => (start.time, start.name[..]))
  starts.first_where(start => not @sightings(start.name, report.condition).is_empty())
    else starts.first_where(start => not start.is_person)
    else starts[0]
}

fn World.piles(self) -> List<Pile> {
  var piles = List<Pile>()
  for (condition, name), group in @kept().group_by(it => (it.condition, @start_of(it).name)) {
    own = @sightings(name, condition).sorted_by(it => (hour(0) - it.observed_at, it.id[..]))
    times = group.map(it => min(it.observed_at, @start_of(it).time)).sorted()
    worths = group.map(it => @worth(it.rating)).sorted().reversed()
    piles.push(Pile {
      condition,
      name,
      is_witness: not own.is_empty(),
      is_altered: own.is_empty() and @start_of(group[0]).is_person,
      weight: if own.is_empty() {
        worths[0]
      } else {
        @worth(plain_rating(name, condition, @kept()))
      },
      time: if own.is_empty() { times[0] } else { own[0].observed_at },
      ids: group.map(it => it.id).sorted(),
    })
  }

  piles
}

fn World.confirms(self, piles: [Pile]) -> Bool {
  piles.count(it => it.is_witness and it.weight > 0) >= @criteria.witnesses_to_confirm
    and witness_weight(piles) >= @criteria.weight_to_confirm
}

fn witness_weight(piles: [Pile]) -> Int { piles.filter(it => it.is_witness).sum(it => it.weight) }

fn unwithdrawn(piles: [Pile]) -> List<Pile> {
  piles.filter(
    pile => not pile.is_witness or not piles.any(it => {
      it.is_witness
        and it.name == pile.name
        and clash(it.condition, pile.condition)
        and it.time > pile.time
    })
  )
}

// The witnesses as they stood, by only the firsthand reports that were observed up to this time.
fn World.witnesses_at(self, time: Moment) -> List<Pile> {
  so_far = @kept().filter(it => it.repeats.is_empty() and it.observed_at <= time)
  unwithdrawn(
    so_far.group_by(it => (it.condition, it.source)).map(((condition, name), own) => Pile {
      condition,
      name,
      is_witness: true,
      is_altered: false,
      weight: @worth(plain_rating(name, condition, so_far)),
      time: latest(own)?.observed_at else panic("no group is empty"),
      ids: own.map(it => it.id).sorted(),
    })
  )
}

fn World.current(self, piles: [Pile]) -> List<Pile> {
  pasts = @kept().map(report => @witnesses_at(report.observed_at))
  unwithdrawn(piles).filter(pile => {
    is_overtaken = pasts.any(past => Condition.all.any(other => {
      clash(other, pile.condition)
        and @confirms(past.filter(it => it.condition == other and it.time > pile.time))
    }))

    not is_overtaken and @now - pile.time <= 1h * @criteria.fresh_hours.road
  })
}

fn World.verdict(self, condition: Condition, current: [Pile]) -> Verdict {
  pro = current.filter(it => it.condition == condition)
  con = current.filter(it => clash(it.condition, condition))
  if pro.is_empty() { return :stale }
  if con.any(it => not it.is_altered and it.weight >= @criteria.credible_weight) {
    return :disputed
  }

  var doubt = 0
  for _, theirs in con.filter(it => it.is_witness).group_by(it => it.name) {
    doubt += theirs.map(it => it.weight).max() else panic("no group is empty")
  }

  if not con.is_empty() and doubt >= min(witness_weight(pro), Int(@criteria.credible_weight)) {
    return :disputed
  }

  if @confirms(pro) { :confirmed } else { :likely }
}

fn summary(piles: [Pile], current: [Pile]) -> List<(List<Text>, Moment, Bool)> {
  piles.map(pile => (pile.ids, pile.time, current.has(pile))).sorted()
}

fn World.expect_feature(self, feature: Feature) {
  piles = @piles()
  current = @current(piles)
  expect Set.of(feature.claims.map(it => it.condition)) == Set.of(piles.map(it => it.condition))
  for judged in feature.claims {
    expect judged.verdict == @verdict(judged.condition, current)
    for (shown, expected) in [
      (judged.supporting, piles.filter(it => it.condition == judged.condition)),
      (judged.contradicting, piles.filter(it => clash(it.condition, judged.condition))),
    ] {
      expect shown
          .map(it => (it.reports.sorted(), it.observed_at, it.standing is :current))
          .sorted()
        == summary(expected, current)
    }
  }
}

test "sources, times and verdicts match the model's" {
  var rng = random.new(1), verdicts_seen = Map<Verdict, Int>()
  for _ in 0..600 {
    world = World {
      reports: random_reports(edit rng),
      criteria: random_criteria(edit rng),
      now: hour(15),
    }

    [feature] = assess(world.reports, world.criteria, world.now).features else panic("one feature")
    world.expect_feature(feature)
    for judged in feature.claims { verdicts_seen.increment(judged.verdict) }
  }

  expect Verdict.all.all(verdict => (verdicts_seen.get(verdict) else 0) >= 30)
}

test "what's overtaken matches the model's, when witnesses keep changing their word" {
  var rng = random.new(13), overtaken = 0
  for _ in 0..600 {
    world = World {
      reports: changing_reports(edit rng),
      criteria: random_criteria(edit rng),
      now: hour(15),
    }

    [feature] = assess(world.reports, world.criteria, world.now).features else panic("one feature")
    world.expect_feature(feature)
    overtaken += feature.claims.flat_map(it => it.supporting).count(it => it.standing is :overtaken)
  }

  expect overtaken >= 200
}

fn renamed(report: Report, people: [Person]) -> Report {
  person = people.first_where(it => it.also.has(report.source)) else return report
  Report { ..report, source: person.source }
}

test "with people merged and reports retracted, the verdicts and what's fallen match the model's" {
  var rng = random.new(10), fallen_reposts = 0
  for _ in 0..400 {
    entered = random_reports(edit rng)
    people = random_people(edit rng)
    world = World {
      reports: entered.map(report => renamed(report, people)),
      criteria: random_criteria(edit rng),
      now: hour(15),
      retractions: random_retractions(entered, edit rng),
    }

    findings = Findings.of(people, retractions: world.retractions)
    Assessment { features, retracted, .. } = assess(entered, world.criteria, world.now, findings)
    expect features.size == min(world.kept().size, 1)
    for feature in features { world.expect_feature(feature) }

    expect retracted.map(it => Retraction { id: it.id, reason: it.reason })
      == world.retractions.sorted_by(it => it.id[..])
    for listed in retracted {
      expect listed.reports
        == world.reports
          .filter(it => world.fallen_under(it) == listed.id)
          .sorted_by(it => it.id[..])
      fallen_reposts += listed.reports.count(it => it.id != listed.id)
    }
  }

  expect fallen_reposts >= 100
}

test "each witness's rating matches the model's, among several features and with many ties" {
  var rng = random.new(9), borrowed = 0
  for _ in 0..3000 {
    var reports = scattered_reports(edit rng)
    for edit report in reports {
      report.observed_at = hour(rng.below(3) * 7)
      if rng.below(3) == 0 { report.rating = :f }
    }

    for feature in assess(reports, random_criteria(edit rng), hour(15)).features {
      pieces = feature.claims.flat_map(judged => judged.supporting)
      here = reports.filter(report => pieces.any(piece => piece.reports.has(report.id)))
      for piece in pieces {
        :witness(name) = piece.source else continue
        expect piece.rating == plain_rating(name, piece.condition, here)
        if not here.any(it => piece.reports.has(it.id) and it.rating == piece.rating) {
          borrowed += 1
        }
      }
    }
  }

  expect borrowed >= 100
}

// The current contradictions at one feature.
fn against(condition: Condition, feature: Feature) -> List<Evidence> {
  feature.claims
    .flat_map(judged => judged.supporting)
    .filter(it => it.standing is :current and clash(it.condition, condition))
}

// The person, if this is a weaker witness.
fn World.weaker(self, piece: Evidence) -> Text? {
  :witness(name) = piece.source else return none
  if 0 < @worth(piece.rating) < @criteria.credible_weight {
    name.trim().lower_ascii()
  } else {
    none
  }
}

fn World.extra_reach(self, feature: Feature) -> Int {
  meters = @places.first_where(site => site.place == feature.place)?.meters else return 0
  max(meters - @criteria.same_feature_meters, 0)
}

fn World.nearby(self, condition: Condition, own: Feature, features: [Feature]) -> List<Nearby> {
  var around = List<Nearby>()
  for other in features {
    exact = meters_between(other.place, own.place)
    meters = exact.round().to_int() else panic("it's finite")
    if other == own or other.place.kind != own.place.kind { continue }
    if exact > F64(3 * @criteria.same_feature_meters + @extra_reach(own) + @extra_reach(other)) {
      continue
    }

    for evidence in against(condition, other) {
      around.push(Nearby { place: other.place, meters, evidence })
    }
  }

  pieces = against(condition, own) + around.map(it => it.evidence)
  var total = 0
  for person, theirs in pieces.group_by(piece => @weaker(piece)) {
    if person is none { continue }
    total += theirs.map(it => @worth(it.rating)).max() else panic("no group is empty")
  }

  around.filter(it => if @weaker(it.evidence) is none {
    it.evidence.source is not :altered(_)
      and @worth(it.evidence.rating) >= @criteria.credible_weight
  } else {
    total >= @criteria.credible_weight
  })
}

test "what's shown from nearby features matches the model's" {
  has_places = each(false, true)
  var rng = random.new(3), shown_together = 0
  for _ in 0..3000 {
    world = World {
      reports: scattered_reports(edit rng),
      criteria: random_criteria(edit rng),
      now: hour(15),
      places: if has_places { random_places(edit rng) } else { [] },
    }

    findings = Findings.of(places: world.places)
    features = assess(world.reports, world.criteria, world.now, findings).features
    for feature in features {
      for judged in feature.claims {
        expected = world.nearby(judged.condition, feature, features)
        if expected.any(it => world.weaker(it.evidence) is not none) { shown_together += 1 }
        expect judged.nearby.map(it => it.meters).is_sorted()
        expect judged.nearby.sorted_by(it => it.evidence.reports[0][..])
          == expected.sorted_by(it => it.evidence.reports[0][..])
      }
    }
  }

  expect shown_together >= 100
}

// A feature, with the ids of its reports. `site` is none if a report began it.
type Spot { place: Place, site: Site?, is_witnessed: Bool, ids: List<Text> = [] }

// Along the equator.
fn meters_between(one: Place, other: Place) -> F64 {
  (one.longitude - other.longitude).abs() * 111_195.08
}

fn Spot.takes(self, place: Place, limit: Int) -> Bool {
  has_name = place.name is none
    or @place.name is none
    or place.name == @place.name
    or (@site is some(site) and site.also.any(name => place.name == name))
  has_name
    and place.kind == @place.kind
    and meters_between(place, @place) <= F64(@site?.meters else limit)
}

fn by_name(place: Place) -> (Bool, Text) {
  (place.name is none, (place.name else "").lower_ascii())
}

// Groups the reports as NOTES.md says under "Places".
fn plain_spots(reports: [Report], places: [FoundPlace], limit: Int) -> List<Spot> {
  var spots = places
    .sorted_by(site => (site.place.longitude, site.place.kind is :facility))
    .map(site => Spot { place: site.place, site, is_witnessed: true })
  for report in reports.sorted_by(
    it => (it.repeats.size > 0, it.place.name is none, it.observed_at, it.id[..])
  ) {
    place = report.place
    var choices = List.filled_by(spots.size, at => at).filter(at => spots[at].takes(place, limit))
    if place.name is not none and choices.any(at => spots[at].site is not none) {
      choices.retain(at => spots[at].site is not none)
    }

    if choices.any(at => spots[at].is_witnessed) { choices.retain(at => spots[at].is_witnessed) }
    least = choices.map(at => meters_between(place, spots[at].place)).min()
    choices.retain(at => meters_between(place, spots[at].place) == least)
    if choices.any(at => spots[at].site is not none) {
      choices.sort_by(at => by_name(spots[at].place))
    }

    if choices.is_empty() {
      spots.push(Spot { place, site: none, is_witnessed: report.repeats.is_empty() })
    }

    spots[choices.first() else spots.size - 1].ids.push(report.id)
  }

  spots.filter(spot => not spot.ids.is_empty()).sorted_by(spot => by_name(spot.place))
}

// Checks the features, their order and their reports against the model's, and returns those.
fn expect_grouping(reports: [Report], places: [FoundPlace], limit: Int) -> List<Spot> {
  findings = Findings.of(places: places)
  features = assess(reports, Criteria { same_feature_meters: limit }, hour(15), findings).features
  ids = features.map(
    feature => feature.claims.flat_map(it => it.supporting).flat_map(it => it.reports).sorted()
  )

  spots = plain_spots(reports, places, limit)
  expect features.map(it => it.place) == spots.map(it => it.place)
  expect ids == spots.map(it => it.ids.sorted())
  spots
}

test "features, their places and their order match the model's" {
  var rng = random.new(5)
  for _ in 0..1000 {
    // Each spot is moved a little, since rounding would choose between two that were equally near.
    var reports = scattered_reports(edit rng)
    for edit report in reports { report.place.longitude += rng.float() / 10_000.0 }
    _ = expect_grouping(reports, [], 20 + rng.below(300))
  }
}

test "with found places, features and their order match the model's" {
  var rng = random.new(11), joined = 0
  for _ in 0..3000 {
    // The spots are spread unevenly, so that only places at the same one are equally near.
    var reports = scattered_reports(edit rng), places = random_places(edit rng)
    for edit report in reports { report.place.longitude = report.place.longitude.pow(1.01) }
    for edit site in places { site.place.longitude = site.place.longitude.pow(1.01) }
    spots = expect_grouping(reports, places, 20 + rng.below(300))
    joined += spots.count(it => it.site is not none)
  }

  expect joined >= 1000
}
