// What checks have found out about the reports, and how it's read from JSON Lines.
import json { Json }
import ./jsonl { BadLine, Mistake }
import ./reports { Id, Name, Place, Report, key_of, name_key, to_id }

part proofs/findings

// All of these names are one person's, who is called `source`.
pub data Person { source: Name, also: List<Name> }

pub Person is Json

// Where a feature is, and what fits it. One that a report began has only its place.
pub data Site {
  place: Place,
  also: List<Name> = [],   // its other names
  meters: Meters? = none,  // its reach, if that isn't `same_feature_meters`
}

pub Site is Json { null_is_none = false }

pub type Meters = Int where 1 <= it <= 5000, "must be from 1 to 5,000"

pub type FoundPlace = Site
  where it.place.name is not none, `"place.name": is needed, and can't be blank`

// The report or the link with this id is false.
pub data Retraction { id: Id, reason: Name }

// Findings that don't conflict. They're kept in order, so that the order of entry breaks no tie.
pub type Findings {
  pub readonly people: List<Person>,
  pub readonly places: List<FoundPlace>,  // by name, and then from south to north and west to east
  pub readonly retractions: List<Retraction>,  // in order of id
  person_named: Map<Text, Size>,  // positions in `people`, by the key of each of their names
}
  claim is_index(@person_named, @people)
  claim every at in 1..@people.size { @people[at - 1].source < @people[at].source }
  claim are_in_name_order(@places) and are_in_id_order(@retractions)

// Each case holds a name or an id.
pub type Conflict = two_people(Text) | place_twice(Text) | retracted_twice(Text)

Conflict is Shown {
  fn text(self) -> Text {
    match self {
      :two_people(name) => "two findings about people have the name {name}"
      :place_twice(name) => "two findings give the place {name}, with the same kind and position"
      :retracted_twice(id) => "{id} is retracted twice"
    }
  }
}

pub fn Findings.empty() -> Findings {
  Findings { people: [], places: [], retractions: [], person_named: Map() }
}

pub fn Findings.of(
  people: [Person] = [],
  places: [FoundPlace] = [],
  retractions: [Retraction] = [],
) -> Findings fails Conflict {
  // None is lost, and none is made up.
  claim if succeeds {
    is_permutation(result.people, people)
      and is_permutation(result.places, places)
      and is_permutation(result.retractions, retractions)
  }

  by_source = people.sorted_by(person => person.source[..])
  person_named = index_names(by_source)
  Findings {
    people: by_source,
    places: in_name_order(places),
    retractions: in_id_order(retractions),
    person_named,
  }
}

fn in_name_order(entered: [FoundPlace]) -> List<FoundPlace> fails Conflict {
  claim if succeeds {
    is_permutation(result, entered) and are_in_name_order(result)
  }

  places = entered.sorted_by(site => identity_of(site.place))
  for at in 1..places.size {
    place = places[at].place
    if not (identity_of(places[at - 1].place) < identity_of(place)) {
      fail :place_twice(name_of(place))
    }
  }

  places
}

fn identity_of(place: Place) -> (Text, F64, F64, Int) {
  (name_key(name_of(place)), place.latitude, place.longitude, Int(place.kind))
}

fn name_of(place: Place) -> Str { place.name else panic("a found place has a name") }

fn in_id_order(entered: [Retraction]) -> List<Retraction> fails Conflict {
  claim if succeeds { is_permutation(result, entered) and are_in_id_order(result) }

  retractions = entered.sorted_by(retraction => retraction.id[..])
  for at in 1..retractions.size {
    if retractions[at - 1].id == retractions[at].id { fail :retracted_twice(retractions[at].id) }
  }

  retractions
}

fn index_names(people: [Person]) -> Map<Text, Size> fails Conflict {
  claim if succeeds { is_index(result, people) }

  var person_named = Map<Text, Size>()
  for at, person in people {
    invariant every done in 0..at { is_indexed(people[done], done, person_named) }

    add_names(person, at, edit person_named)
  }

  person_named
}

fn add_names(person: Person, at: Size, edit person_named: Map<Text, Size>) fails Conflict {
  claim if succeeds { is_indexed(person, at, person_named) }
  claim only_adds(person, at, old person_named, person_named)

  spec before = person_named
  if person_named.get_or_insert(name_key(person.source), at) != at {
    fail :two_people(person.source)
  }

  for name in person.also {
    invariant only_adds(person, at, before, person_named)
      and has_name(person.source, at, person_named)

    if person_named.get_or_insert(name_key(name), at) != at { fail :two_people(name) }
  }
}

// Gives each report's source the name that the findings have for them.
pub fn Findings.rename_sources(self, edit reports: List<Report>) {
  claim identical(reports, as_read(old reports, @people))

  if @people.is_empty() { return }

  for edit report in reports {
    if @person_called(report.source) is some(at) { report.source = @people[at].source }
  }
}

fn Findings.person_called(self, name: Name) -> Size? {
  claim true_name(name, @people) == if result is some(at) { @people[at].source } else { name }

  proof index_is_exact(key_of(name), @person_named, @people)
  @person_named.get(name_key(name))
}

// The reports, each from the name that the findings have for its source.
pub spec fn as_read(entered: [Report], people: [Person]) -> [Report] {
  entered.map(report => Report { ..report, source: true_name(report.source, people) })
}

pub spec fn true_name(name: Name, people: [Person]) -> Name {
  if people.find_where(person => answers_to(person, key_of(name))) is some(at) {
    people[at].source
  } else {
    name
  }
}

spec fn answers_to(person: Person, key: Text?) -> Bool {
  key_of(person.source) == key or any name in person.also { key_of(name) == key }
}

// Names that were one person's stay so, and all the names in a finding become one. So the two
// witnesses that `assess` claims for a confirmation are never one person.
pub proof fn one_person_is_never_two(one: Name, other: Name, findings: Findings) {
  spec people = findings.people
  claim if key_of(one) == key_of(other) {
    key_of(true_name(one, people)) == key_of(true_name(other, people))
  }

  claim every person in people {
    if answers_to(person, key_of(one)) { true_name(one, people) == person.source }
  }

  index_is_exact(key_of(one), findings.person_named, people)
  index_is_exact(key_of(other), findings.person_named, people)
}

// The order of findings changes nothing, since `assess` sees only what `Findings.of` returns.
pub proof fn order_is_ignored(
  people: [Person],
  places: [FoundPlace],
  retractions: [Retraction],
  other_people: [Person],
  other_places: [FoundPlace],
  other_retractions: [Retraction],
) {
  require is_permutation(people, other_people),
    is_permutation(places, other_places),
    is_permutation(retractions, other_retractions)

  claim if Findings.of(people, places, retractions) returns one
      and Findings.of(other_people, other_places, other_retractions) returns other {
    identical(one, other)
  }

  if Findings.of(people, places, retractions) returns one
      and Findings.of(other_people, other_places, other_retractions) returns other {
    permutation_sorted(one.people, other.people, (a, b) => a.source < b.source)
    permutation_sorted(one.places, other.places, (a, b) => comes_before(a.place, b.place))
    permutation_sorted(one.retractions, other.retractions, (a, b) => a.id < b.id)
  }
}

spec fn are_in_name_order(places: [Site]) -> Bool {
  every at in 1..places.size { comes_before(places[at - 1].place, places[at].place) }
}

spec fn comes_before(one: Place, other: Place) -> Bool {
  one.name is some(name)
    and other.name is some(other_name)
    and key_of(name) is some(key)
    and key_of(other_name) is some(other_key)
    and (key, one.latitude, one.longitude, Int(one.kind))
      < (other_key, other.latitude, other.longitude, Int(other.kind))
}

pub spec fn are_in_id_order(retractions: [Retraction]) -> Bool {
  every later in 0..retractions.size {
    every earlier in 0..later { retractions[earlier].id < retractions[later].id }
  }
}

// Reads one finding from each line that isn't blank.
pub fn parse(json_lines: Str) -> Findings fails BadLine | Conflict {
  var people = List<Person>(), places = List<FoundPlace>(), retractions = List<Retraction>()
  jsonl.for_each_line(json_lines, line => {
    fields = json.parse(line)
    kinds = ["source", "place", "retract"].filter(name => fields.root().get(name) is not none)
    match kinds[..] {
      ["source"] => people.push(json.decode_strict<Person>(line))
      ["place"] => places.push(json.decode_strict<FoundPlace>(line))
      ["retract"] => retractions.push(json.decode_strict<TypedRetraction>(line).retraction())
      else => fail Mistake { reason: `must have exactly one of "source", "place" and "retract"` }
    }
  })

  Findings.of(people, places, retractions)
}

data TypedRetraction { retract: Name, reason: Name }

TypedRetraction is Json

fn TypedRetraction.retraction(self) -> Retraction {
  Retraction { id: to_id(@retract) else panic("it isn't blank"), reason: @reason }
}
