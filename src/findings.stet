// What checks have found out about the reports, and how it's read from JSON Lines.
import json { Json }
import ./reports { Name, Report, is_unseen, name_key }

pub type Finding = person(Person)

// All of these names are one person's, who is called `source`.
pub data Person { source: Legible, also: List<Legible> }

pub Person is Json

pub type Legible = Name where not it.chars.all(is_unseen), "can't be blank"

// Findings that don't conflict. They're kept in order, so that the order of entry breaks no tie.
pub type Findings {
  pub readonly people: List<Person>,
  person_named: Map<Text, Size>,  // positions in `people`, by the key of each of their names
}

// Each case holds a name.
pub type Conflict = two_people(Text)

Conflict is Shown {
  fn text(self) -> Text {
    match self {
      :two_people(name) => "two findings about people have the name {name}"
    }
  }
}

pub fn Findings.empty() -> Findings { Findings { people: [], person_named: Map() } }

pub fn Findings.of(entered: [Finding]) -> Findings fails Conflict {
  var people = List<Person>()
  for finding in entered {
    match finding {
      :person(person) => people.push(person)
    }
  }

  people.sort_by(person => (person.source[..], person.also[..]))
  person_named = index_names(people)
  Findings { people, person_named }
}

fn index_names(people: [Person]) -> Map<Text, Size> fails Conflict {
  var person_named = Map<Text, Size>()
  for at, person in people {
    for name in [person.source] + person.also {
      if person_named.get_or_insert(name_key(name), at) != at { fail :two_people(name) }
    }
  }

  person_named
}

// Gives each report's source the name that the findings have for them.
pub fn Findings.rename_sources(self, edit reports: List<Report>) {
  if @people.is_empty() { return }

  for edit report in reports {
    if @person_named.get(name_key(report.source)) is some(at) { report.source = @people[at].source }
  }
}

pub data BadLine { number: Int, reason: Text }

BadLine is Shown {
  fn text(self) -> Text { "line {@number}: {@reason}" }
}

// Reads one finding from each line that isn't blank.
pub fn parse(json_lines: Str) -> Findings fails BadLine | Conflict {
  var entered = List<Finding>()
  for index, line in json_lines.lines() {
    if line.is_blank() { continue }
    finding = parse_line(line) catch e {
      // The JSON reader sees one line at a time, so its own count of lines would mislead.
      fail BadLine { number: index + 1, reason: "{e}".trim_prefix("line 1: ") }
    }

    entered.push(finding)
  }

  Findings.of(entered)
}

fn parse_line(line: Str) -> Finding { :person(json.decode_strict<Person>(line)) }
