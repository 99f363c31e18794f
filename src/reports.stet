// What a mapper enters, and how it's read from JSON Lines.
import json { Json }
import unicode
import ./jsonl { BadLine }

// Text that has something to see. Besides names, it holds reasons, and ids as they were typed.
pub type Name = Text where not it.chars.all(is_unseen), "can't be blank"

pub type Latitude = F64 where -90.0 <= it <= 90.0, "must be from -90 to 90"
pub type Longitude = F64 where -180.0 <= it <= 180.0, "must be from -180 to 180"

// A report's id, or a link. These are compared exactly, so a stray character would make one origin
// two, and date the second by its repost.
pub type Id = Name
  where has_nothing_stray(it), "can't have invisible characters, or spaces around it"

fn has_nothing_stray(id: Str) -> Bool {
  unicode.trim(id).size == id.size
    and (id.is_ascii() or not id.chars.any(unicode.is_default_ignorable))
}

// The id that someone meant by what they typed or pasted, or none if that's blank.
pub fn to_id(typed: Str) -> Id? { Id.of(unicode.trim(visible(typed))) }

fn visible(text: Str) -> Text {
  if text.is_ascii() { return text }

  var kept = ""
  for char in text.chars {
    if not unicode.is_default_ignorable(char) { kept.push_char(char) }
  }

  kept
}

// Whether it's a space or an invisible character.
pub fn is_unseen(char: Char) -> Bool { char.is_space() or unicode.is_default_ignorable(char) }

// A bridge or a tunnel is a road.
pub type Kind = road | facility

pub data Place { kind: Kind, name: Name? = none, latitude: Latitude, longitude: Longitude }

// What a report says about its place.
pub type Condition =
  | open     // usable as normal
  | blocked  // can't be passed or reached, for whatever reason
  | damaged  // harmed, but still standing
  | destroyed

pub table contradicts(one: Condition, other: Condition) -> Bool {
  :open      | :open      => false
  :open      | _          => true
  _          | :open      => true
  :damaged   | :destroyed => true
  :destroyed | :damaged   => true
  _          | _          => false
}

claim every one: Condition, other: Condition { contradicts(one, other) == contradicts(other, one) }
claim every condition: Condition { not contradicts(condition, condition) }
claim every condition: Condition { contradicts(:open, condition) == (condition != :open) }
claim contradicts(:damaged, :destroyed)
claim not contradicts(:blocked, :damaged) and not contradicts(:blocked, :destroyed)

// A source's reliability on the Admiralty scale, from A (reliable) to E (unreliable). F means that
// it can't be judged.
pub type Rating = a | b | c | d | e | f

pub Rating is Json {
  a as "A"
  b as "B"
  c as "C"
  d as "D"
  e as "E"
  f as "F"
}

pub data Report {
  id: Id,
  source: Name,  // the person or organization that says it
  rating: Rating,
  place: Place,
  observed_at: Moment,
  condition: Condition,
  // The ids of the reports that this one repeats, or links to messages that nobody has entered. It
  // has no default, since leaving it out by mistake would turn a repost into a witness.
  repeats: List<Id>,
}

pub Report is Json { condition as "claim" }

// However a report is made, a blank name is never a witness or a named place.
claim every report: Report {
  not report.source.chars.all(is_unseen)
    and if report.place.name is some(name) { not name.chars.all(is_unseen) }
}

pub fn Report.is_firsthand(self) -> Bool { @repeats.is_empty() }

// Two spellings name the same source or place if they differ only in case, spacing, invisible
// characters and whether an apostrophe is curled.
pub fn name_key(name: Str) -> Text {
  var plain = ""
  for char in visible(name).chars {
    if not char.is_space() {
      plain.push_char(if char is '‘' | '’' { '\'' } else { char })
    } else if not plain.ends_with(" ") {
      plain.push(' ')
    }
  }

  key = unicode.name_key(plain.trim())

  // Turkish pairs I with ı and İ with i, and other languages pair I with i, so all four are one.
  if key.is_ascii() { key } else { key.replace("ı", "i").replace("i\u{307}", "i") }
}

// `name_key`, for claims. A proof can't suppose that it returns, so this is none if it doesn't.
pub fn key_of(name: Str) -> Text? { name_key(name) }

// A report as it's typed. A blank link is refused, since dropping it could make a repost a witness.
data Entry {
  id: Name,
  source: Name,
  rating: Rating,
  place: Place,
  observed_at: Moment,
  condition: Condition,
  repeats: List<Name>,
}

Entry is Json { condition as "claim" }

fn Entry.report(take self) -> Report {
  Entry { id, source, rating, place, observed_at, condition, repeats } = take self
  Report {
    id: to_id(id) else panic("it isn't blank"),
    source,
    rating,
    place,
    observed_at,
    condition,
    repeats: repeats.map(link => to_id(link) else panic("it isn't blank")),
  }
}

// Reads one report from each line that isn't blank.
pub fn parse(json_lines: Str) -> List<Report> fails BadLine {
  var reports = List<Report>()
  jsonl.for_each_line(json_lines, line => reports.push(json.decode_strict<Entry>(line).report()))
  reports
}
