// What checks have found out about the reports, and how it's read from JSON Lines.
import json { Json }
import ./reports { Id, Name, Place, Report, TypedId, is_unseen, name_key, tidy }

pub type Finding = person(Person) | place(FoundPlace) | retraction(Retraction)

// All of these names are one person's, who is called `source`.
pub data Person { source: Legible, also: List<Legible> }

pub Person is Json

// Where a feature is, and what fits it. One that a report began has only its place.
pub data Site {
  place: Place,
  also: List<Legible> = [],  // its other names
  meters: Meters? = none,    // its reach, if that isn't `same_feature_meters`
}

pub Site is Json { null_is_none = false }

pub type Meters = Int where 1 <= it <= 5000, "must be from 1 to 5,000"

pub type FoundPlace = Site
  where it.place.name is some(name) and not name.chars.all(is_unseen),
    `"place.name": is needed, and can't be blank`

// The report or the link with this id is false.
pub data Retraction { id: Id, reason: Legible }

pub type Legible = Name where not it.chars.all(is_unseen), "can't be blank"

// Findings that don't conflict. They're kept in order, so that the order of entry breaks no tie.
pub type Findings {
  pub readonly people: List<Person>,
  pub readonly places: List<Site>,  // by name, and then from south to north and west to east
  pub readonly retractions: List<Retraction>,  // in order of id
  person_named: Map<Text, Size>,  // positions in `people`, by the key of each of their names
}

// Each case holds a name or an id.
pub type Conflict = two_people(Text) | place_twice(Text) | retracted_twice(Text)

Conflict is Shown {
  fn text(self) -> Text {
    match self {
      :two_people(name) => "two findings about people have the name {name}"
      :place_twice(name) => "two findings give the place {name}, with the same kind and position"
      :retracted_twice(id) => "{id} is retracted twice"
    }
  }
}

pub fn Findings.empty() -> Findings {
  Findings { people: [], places: [], retractions: [], person_named: Map() }
}

pub fn Findings.of(entered: [Finding]) -> Findings fails Conflict {
  var people = List<Person>(), places = List<Site>(), retractions = List<Retraction>()
  for finding in entered {
    match finding {
      :person(person) => people.push(person)
      :place(site) => places.push(site)
      :retraction(retraction) => retractions.push(retraction)
    }
  }

  people.sort_by(person => (person.source[..], person.also[..]))
  person_named = index_names(people)
  Findings {
    people,
    places: in_name_order(places),
    retractions: in_id_order(retractions),
    person_named,
  }
}

fn in_name_order(entered: [Site]) -> List<Site> fails Conflict {
  places = entered.sorted_by(site => identity_of(site.place))
  for at in 1..places.size {
    place = places[at].place
    if identity_of(places[at - 1].place) == identity_of(place) { fail :place_twice(name_of(place)) }
  }

  places
}

fn identity_of(place: Place) -> (Text, F64, F64, Int) {
  (name_key(name_of(place)), place.latitude, place.longitude, Int(place.kind))
}

fn name_of(place: Place) -> Str { place.name else panic("a found place has a name") }

fn in_id_order(entered: [Retraction]) -> List<Retraction> fails Conflict {
  retractions = entered.sorted_by(retraction => retraction.id[..])
  for at in 1..retractions.size {
    if retractions[at - 1].id == retractions[at].id { fail :retracted_twice(retractions[at].id) }
  }

  retractions
}

fn index_names(people: [Person]) -> Map<Text, Size> fails Conflict {
  var person_named = Map<Text, Size>()
  for at, person in people {
    for name in [person.source] + person.also {
      if person_named.get_or_insert(name_key(name), at) != at { fail :two_people(name) }
    }
  }

  person_named
}

// Gives each report's source the name that the findings have for them.
pub fn Findings.rename_sources(self, edit reports: List<Report>) {
  if @people.is_empty() { return }

  for edit report in reports {
    if @person_named.get(name_key(report.source)) is some(at) { report.source = @people[at].source }
  }
}

pub data BadLine { number: Int, reason: Text }

BadLine is Shown {
  fn text(self) -> Text { "line {@number}: {@reason}" }
}

// Reads one finding from each line that isn't blank.
pub fn parse(json_lines: Str) -> Findings fails BadLine | Conflict {
  var entered = List<Finding>()
  for index, line in json_lines.lines() {
    if line.is_blank() { continue }
    finding = parse_line(line) catch e {
      // The JSON reader sees one line at a time, so its own count of lines would mislead.
      fail BadLine { number: index + 1, reason: "{e}".trim_prefix("line 1: ") }
    }

    entered.push(finding else fail BadLine {
      number: index + 1,
      reason: `must have exactly one of "source", "place" and "retract"`,
    })
  }

  Findings.of(entered)
}

// It's none unless the line has just one kind of finding.
fn parse_line(line: Str) -> Finding? {
  fields = json.parse(line)
  kinds = ["source", "place", "retract"].filter(name => fields.root().get(name) is not none)
  match kinds[..] {
    ["source"] => Finding.person(json.decode_strict<Person>(line))
    ["place"] => Finding.place(json.decode_strict<FoundPlace>(line))
    ["retract"] => {
      typed = json.decode_strict<TypedRetraction>(line)
      Finding.retraction(Retraction { id: tidy(typed.retract), reason: typed.reason })
    }
    else => none
  }
}

data TypedRetraction { retract: TypedId, reason: Legible }

TypedRetraction is Json
