import random
import ./helpers { random_reports, slips_in }

const line = `{"id": "r1", "source": "Ana", "rating": "B", "claim": "blocked", "repeats": ["r0"],`
  + ` "observed_at": "1970-01-01T03:00:00+02:00",`
  + ` "place": {"kind": "road", "name": "Mill Bridge", "latitude": 18.5, "longitude": -72}}`

fn complaint(text: Str) -> Text {
  _ = parse(text) catch e { return "{e}" }
  "accepted"
}

test "a report is read, and blank lines are skipped" {
  report = Report {
    id: "r1",
    source: "Ana",
    rating: :b,
    place: Place { kind: :road, name: "Mill Bridge", latitude: 18.5, longitude: -72.0 },
    observed_at: Moment.epoch() + 1h,
    condition: :blocked,
    repeats: ["r0"],
  }

  expect parse("{line}\r\n \n{line}") == [report, report]
  expect parse("").is_empty()
}

test "a mistake is refused with its line and its field" {
  (right, wrong, field) = each(
    (`"repeats": ["r0"],`, "", "repeats"),
    (`["r0"]`, "null", "repeats"),
    (`["r0"]`, `[""]`, "repeats[0]"),
    (`"name"`, `"nmae"`, "nmae"),
    (`"Ana"`, `" "`, "source"),
    (`"B"`, `"G"`, "rating"),
    ("blocked", "closed", "claim"),
    ("18.5", "90.5", "place.latitude"),
    ("18.5", `"NaN"`, "place.latitude"),
    ("-72", "-181", "place.longitude"),
    ("+02:00", "", "observed_at"),
  )

  message = complaint("{line}\n\n{line.replace(right, wrong)}")
  expect message.starts_with("line 3: ") and message.contains(field)
}

test "no slip of the finger is blamed on any line but its own" {
  for slip in slips_in(line) {
    message = complaint("{line}\n\n{slip}")
    expect message == "accepted" or (message.starts_with("line 3: ") and message.count("line") == 1)
  }
}

test "names are compared without their case and spacing" {
  expect name_key(" ANA \t\u{a0}Pérez ") == name_key("ana pe\u{301}rez")
  expect name_key("Ana Perez") != name_key("Ana Pérez")
}

// Each is a small letter and its capital, in some language. Turkish pairs i with İ, and ı with I.
// The last three are an apostrophe, as keyboards and phones write it.
const letters: List<(Text, Text)> = [
  ("a", "A"),
  ("e", "E"),
  ("é", "É"),
  ("i", "I"),
  ("i", "İ"),
  ("ı", "I"),
  ("ş", "Ş"),
  ("ß", "SS"),
  ("ς", "Σ"),
  ("ж", "Ж"),
  ("ب", "ب"),
  ("'", "’"),
  ("'", "‘"),
  ("‘", "’"),
]

// A soft hyphen, a space and a joiner with no width, marks of direction, a byte-order mark and an
// emoji's selector.
const unseen = "\u{ad}\u{200b}\u{200d}\u{200e}\u{202a}\u{202c}\u{2066}\u{feff}\u{fe0f}"

// One way to type or paste a name. Each word is a list of positions in `letters`.
fn typed(words: [List<Int>], edit rng: random.Rng) -> Text {
  var name = " ".repeat(rng.below(2))
  for word in words {
    for at in word {
      letter = if rng.below(2) == 0 { letters[at].0 } else { letters[at].1 }
      name.add(if rng.below(2) == 0 { unicode.nfd(letter) } else { letter })
    }

    name.add([" ", "  ", "\t", "\u{a0}"][rng.below(4)])
  }

  with_unseen(name, edit rng)
}

fn with_unseen(text: Str, edit rng: random.Rng) -> Text {
  var pasted = ""
  for char in text.chars {
    if rng.below(8) == 0 {
      pasted.push_char(unseen.char_list()[rng.below(unseen.char_count())])
    }

    pasted.push_char(char)
  }

  pasted
}

test "a name is the same however it's typed or pasted, but not with another letter or word" {
  var rng = random.new(7)
  for _ in 0..2000 {
    words = List.filled_by(1 + rng.below(3), _ => {
      List.filled_by(1 + rng.below(4), _ => Int(rng.below(letters.size)))
    })

    key = name_key(typed(words, edit rng))
    expect name_key(typed(words, edit rng)) == key

    var longer = copy words
    longer[0].push(rng.below(letters.size))
    expect name_key(typed(longer, edit rng)) != key
    expect name_key(typed([words[0]] + words, edit rng)) != key
  }
}

test "the three apostrophes are one character, and no other punctuation is" {
  marks = "'‘’`´ʼ′‚‛\"“”-‐–.,".char_list()
  for one in marks {
    for other in marks {
      are_one = one == other or (one is '\'' | '‘' | '’' and other is '\'' | '‘' | '’')
      expect (name_key("D{one}Or") == name_key("D{other}Or")) == are_one
    }

    expect name_key("D{one}Or") != name_key("DOr") and name_key("D{one}Or") != name_key("D Or")
  }
}

// Any run of spaces and invisible characters, or none.
fn margin(edit rng: random.Rng) -> Text {
  strays = " \t\n\u{a0}\u{3000}{unseen}".char_list()
  List.filled_by(rng.below(4), _ => "{strays[rng.below(strays.size)]}").join("")
}

fn pasted_id(id: Str, edit rng: random.Rng) -> Text {
  margin(edit rng) + with_unseen(id, edit rng) + margin(edit rng)
}

// The report as a line of input, with each id and link pasted in its own way.
fn pasted_line(report: Report, edit rng: random.Rng) -> Text {
  id = json.encode(pasted_id(report.id, edit rng))
  repeats = json.encode(report.repeats.map(link => pasted_id(link, edit rng)))
  json.encode(report)
    .replace(`"id":` + json.encode(report.id), `"id":` + id)
    .replace(`"repeats":` + json.encode(report.repeats), `"repeats":` + repeats)
}

test "reports are read alike however their ids and links were pasted" {
  var rng = random.new(10)
  for _ in 0..500 {
    // Case, accents, apostrophes and inner spaces all have to survive.
    prefix = ["", "SMS ", "a  b\u{a0}", "Ée\u{301}’", "https://example.org/"][rng.below(5)]
    reports = random_reports(edit rng).map(report => Report {
      ..report,
      id: prefix + report.id,
      repeats: report.repeats.map(link => prefix + link),
    })

    expect parse(reports.map(report => pasted_line(report, edit rng)).join("\n")) == reports
    expect complaint(line.replace(`"r0"`, json.encode(margin(edit rng))))
      == `line 1: "repeats[0]": can't be blank`
  }
}

test "a program can't hand over an id or a link that has anything stray" {
  var rng = random.new(11)
  for _ in 0..500 {
    pasted = pasted_id("sms 1", edit rng)
    expect (Id.of(pasted) is none) == (pasted != "sms 1")
    expect Id.of(margin(edit rng)) is none

    report = random_reports(edit rng)[0]
    handed = json.try_decode<Report>(pasted_line(report, edit rng))
    expect handed is none or handed == report
  }
}

test "a name is blank just if an id would be, whether it's read or a program hands it over" {
  var rng = random.new(12)
  for _ in 0..500 {
    pasted = pasted_id(["", "", "A", "é"][rng.below(4)], edit rng)
    is_blank = to_id(pasted) is none
    expect (Name.of(pasted) is none) == is_blank
    for (name, field) in [(`"Ana"`, "source"), (`"Mill Bridge"`, "place.name")] {
      changed = line.replace(name, json.encode(pasted))
      expect complaint(changed)
        == if is_blank { "line 1: \"{field}\": can't be blank" } else { "accepted" }
      expect (json.try_decode<Report>(changed) is none) == is_blank
    }
  }
}

test "no character is a name if nothing is left of it to compare" {
  for code in 0..0xe1000 {
    if 0x2_0000 <= code < 0xe_0000 { continue }  // These planes have only ideographs.
    char = Char.of(u32(code)) else continue
    expect (Name.of("{char}") is none) == name_key("{char}").is_empty()
  }
}

test "a blocked place may also be damaged or destroyed" {
  expect Condition.all.filter(other => contradicts(:blocked, other)) == [:open]
  expect Condition.all.filter(other => contradicts(:damaged, other)) == [:open, :destroyed]
  expect Condition.all.filter(other => contradicts(:open, other)).size == 3
}
