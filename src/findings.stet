// What checks have found out about the reports, and how it's read from JSON Lines.
import json { Json }
import ./reports { Id, Name, Place, Report, TypedId, is_unseen, key_of, name_key, tidy }

pub type Finding = person(Person) | place(FoundPlace) | retraction(Retraction)

// All of these names are one person's, who is called `source`.
pub data Person { source: Legible, also: List<Legible> }

pub Person is Json

// Where a feature is, and what fits it. One that a report began has only its place.
pub data Site {
  place: Place,
  also: List<Legible> = [],  // its other names
  meters: Meters? = none,    // its reach, if that isn't `same_feature_meters`
}

pub Site is Json { null_is_none = false }

pub type Meters = Int where 1 <= it <= 5000, "must be from 1 to 5,000"

pub type FoundPlace = Site
  where it.place.name is some(name) and not name.chars.all(is_unseen),
    `"place.name": is needed, and can't be blank`

// The report or the link with this id is false.
pub data Retraction { id: Id, reason: Legible }

pub type Legible = Name where not it.chars.all(is_unseen), "can't be blank"

// Findings that don't conflict. They're kept in order, so that the order of entry breaks no tie.
pub type Findings {
  pub readonly people: List<Person>,
  pub readonly places: List<Site>,  // by name, and then from south to north and west to east
  pub readonly retractions: List<Retraction>,  // in order of id
  person_named: Map<Text, Size>,  // positions in `people`, by the key of each of their names
}
  claim is_index(@person_named, @people)
  claim every site in @places { site.place.name is not none }
  claim are_in_id_order(@retractions)

// Each case holds a name or an id.
pub type Conflict = two_people(Text) | place_twice(Text) | retracted_twice(Text)

Conflict is Shown {
  fn text(self) -> Text {
    match self {
      :two_people(name) => "two findings about people have the name {name}"
      :place_twice(name) => "two findings give the place {name}, with the same kind and position"
      :retracted_twice(id) => "{id} is retracted twice"
    }
  }
}

pub fn Findings.empty() -> Findings {
  Findings { people: [], places: [], retractions: [], person_named: Map() }
}

pub fn Findings.of(entered: [Finding]) -> Findings fails Conflict {
  // None is lost, and none is made up.
  claim if succeeds {
    is_permutation(result.people, entered.filter_map(it => person_in(it)))
      and is_permutation(result.places, entered.filter_map(it => place_in(it)))
      and is_permutation(result.retractions, entered.filter_map(it => retraction_in(it)))
  }

  people = entered
    .filter_map(it => person_in(it))
    .sorted_by(person => (person.source[..], person.also[..]))
  person_named = index_names(people)
  places = in_name_order(entered.filter_map(it => place_in(it)))
  retractions = in_id_order(entered.filter_map(it => retraction_in(it)))
  Findings { people, places, retractions, person_named }
}

fn person_in(finding: Finding) -> Person? {
  if finding is :person(it) { it } else { none }
}

fn place_in(finding: Finding) -> Site? {
  if finding is :place(it) { it } else { none }
}

fn retraction_in(finding: Finding) -> Retraction? {
  if finding is :retraction(it) { it } else { none }
}

fn in_name_order(entered: [Site]) -> List<Site> fails Conflict {
  claim if succeeds { is_permutation(result, entered) }

  places = entered.sorted_by(site => identity_of(site.place))
  for at in 1..places.size {
    place = places[at].place
    if identity_of(places[at - 1].place) == identity_of(place) { fail :place_twice(name_of(place)) }
  }

  places
}

fn identity_of(place: Place) -> (Text, F64, F64, Int) {
  (name_key(name_of(place)), place.latitude, place.longitude, Int(place.kind))
}

fn name_of(place: Place) -> Str { place.name else panic("a found place has a name") }

fn in_id_order(entered: [Retraction]) -> List<Retraction> fails Conflict {
  claim if succeeds { is_permutation(result, entered) and are_in_id_order(result) }

  retractions = entered.sorted_by(retraction => retraction.id[..])
  for at in 1..retractions.size {
    if retractions[at - 1].id == retractions[at].id { fail :retracted_twice(retractions[at].id) }
  }

  retractions
}

fn index_names(people: [Person]) -> Map<Text, Size> fails Conflict {
  claim if succeeds { is_index(result, people) }

  var person_named = Map<Text, Size>()
  for at, person in people {
    invariant every key, found in person_named { found < at and answers_to(people[found], key) }
    invariant every done in 0..at { is_indexed(people[done], done, person_named) }

    spec before = person_named
    add_names(person, at, edit person_named)
    prove every done in 0..at { is_indexed(people[done], done, person_named) } by {
      stays_indexed(people[done], done, before, person_named)
    }
  }

  person_named
}

fn add_names(person: Person, at: Size, edit person_named: Map<Text, Size>) fails Conflict {
  claim if succeeds { is_indexed(person, at, person_named) }
  claim only_adds(person, at, old person_named, person_named)

  spec before = person_named
  if person_named.get_or_insert(name_key(person.source), at) != at {
    fail :two_people(person.source)
  }

  for count, name in person.also {
    invariant only_adds(person, at, before, person_named)
      and has_name(person.source, at, person_named)
    invariant every done in 0..count { has_name(person.also[done], at, person_named) }

    if person_named.get_or_insert(name_key(name), at) != at { fail :two_people(name) }
  }
}

// Gives each report's source the name that the findings have for them.
pub fn Findings.rename_sources(self, edit reports: List<Report>) {
  claim identical(reports, as_read(old reports, @people))

  if @people.is_empty() { return }

  spec entered = reports
  for done, edit report in reports {
    invariant every at in 0..done {
      identical(reports[at], Report {
        ..entered[at],
        source: true_name(entered[at].source, @people),
      })
    }

    if @person_named.get(name_key(report.source)) is some(at) { report.source = @people[at].source }
  }
}

// The reports, each from the name that the findings have for its source.
pub spec fn as_read(entered: [Report], people: [Person]) -> [Report] {
  entered.map(report => Report { ..report, source: true_name(report.source, people) })
}

pub spec fn true_name(name: Name, people: [Person]) -> Name {
  if people.find_where(person => answers_to(person, key_of(name))) is some(at) {
    people[at].source
  } else {
    name
  }
}

spec fn answers_to(person: Person, key: Text?) -> Bool {
  key_of(person.source) == key or any name in person.also { key_of(name) == key }
}

spec fn is_index(person_named: Map<Text, Size>, people: [Person]) -> Bool {
  (every key, at in person_named { at < people.size and answers_to(people[at], key) })
    and every at, person in people { is_indexed(person, at, person_named) }
}

spec fn is_indexed(person: Person, at: Int, person_named: Map<Text, Size>) -> Bool {
  opaque

  has_name(person.source, at, person_named)
    and every name in person.also { has_name(name, at, person_named) }
}

spec fn has_name(name: Text, at: Int, person_named: Map<Text, Size>) -> Bool {
  key_of(name) is some(key) and person_named.get(key) is some(found) and found == at
}

spec fn only_adds(
  person: Person,
  at: Int,
  before: Map<Text, Size>,
  after: Map<Text, Size>,
) -> Bool {
  (every key, found in before { after.get(key) == found }) and every key, found in after {
    before.get(key) == found or (found == at and answers_to(person, key))
  }
}

proof fn stays_indexed(person: Person, at: Int, before: Map<Text, Size>, after: Map<Text, Size>) {
  require is_indexed(person, at, before), every key, found in before { after.get(key) == found }

  claim is_indexed(person, at, after)
}

pub spec fn are_in_id_order(retractions: [Retraction]) -> Bool {
  every later in 0..retractions.size {
    every earlier in 0..later { retractions[earlier].id < retractions[later].id }
  }
}

pub data BadLine { number: Int, reason: Text }

BadLine is Shown {
  fn text(self) -> Text { "line {@number}: {@reason}" }
}

// Reads one finding from each line that isn't blank.
pub fn parse(json_lines: Str) -> Findings fails BadLine | Conflict {
  var entered = List<Finding>()
  for index, line in json_lines.lines() {
    if line.is_blank() { continue }
    finding = parse_line(line) catch e {
      // The JSON reader sees one line at a time, so its own count of lines would mislead.
      fail BadLine { number: index + 1, reason: "{e}".trim_prefix("line 1: ") }
    }

    entered.push(finding else fail BadLine {
      number: index + 1,
      reason: `must have exactly one of "source", "place" and "retract"`,
    })
  }

  Findings.of(entered)
}

// It's none unless the line has just one kind of finding.
fn parse_line(line: Str) -> Finding? {
  fields = json.parse(line)
  kinds = ["source", "place", "retract"].filter(name => fields.root().get(name) is not none)
  match kinds[..] {
    ["source"] => Finding.person(json.decode_strict<Person>(line))
    ["place"] => Finding.place(json.decode_strict<FoundPlace>(line))
    ["retract"] => {
      typed = json.decode_strict<TypedRetraction>(line)
      Finding.retraction(Retraction { id: tidy(typed.retract), reason: typed.reason })
    }
    else => none
  }
}

data TypedRetraction { retract: TypedId, reason: Legible }

TypedRetraction is Json
