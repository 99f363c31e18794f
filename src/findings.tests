import ./helpers { seen, slips_in }

fn complaint(lines: [Str]) -> Text {
  _ = parse(lines.join("\n")) catch e { return "{e}" }
  "accepted"
}

const jose = `{"source": "José", "also": ["Jose", "J. Pierre"]}`

test "a report from any of a person's names, however it's typed, is read as from the first" {
  findings = parse("{jose}\r\n \n")
  (typed, expected) =
    each(("JOSÉ", "José"), (" j.  pierre\u{200b}", "José"), ("J Pierre", "J Pierre"))

  var reports: List<Report> = [Report { ..seen("a", 1), source: typed }]
  findings.rename_sources(edit reports)
  expect reports == [Report { ..seen("a", 1), source: expected }]
}

test "a mistake is refused with its line and its field" {
  (line, message) = each(
    (`{"source": "Ana"}`, `"also": is needed`),
    (`{"source": "Ana", "also": null}`, `"also"`),
    (`{"source": "Ana", "also": "Anna"}`, `"also"`),
    (`{"source": "Ana", "also": [], "note": ""}`, "line 3: the name at column 31 isn't allowed"),
    (`{"source": "Ana", "source": "Ben", "also": []}`, "duplicate"),
    (`{"source": " \u200b", "also": []}`, `"source": can't be blank`),
    (`{"source": "Ana", "also": ["Anna", "\ufeff"]}`, `"also[1]": can't be blank`),
    (`{"source": "Ana", "also": []`, "JSON"),
    (`{"retract": "m1"}`, `"reason": is needed`),
    (`{"retract": 1, "reason": "false"}`, `"retract"`),
    (`{"retract": "\u200b ", "reason": "false"}`, `"retract": can't be blank`),
    (`{"retract": "m1", "reason": "\u00a0\u2060"}`, `"reason": can't be blank`),
    (`{"retract": "m1", "reason": "false", "also": []}`, "isn't allowed"),
    (`{"retract": "m1", "reason": "false", "source": "Ana", "also": []}`, "exactly one of"),
    (`{"reason": "false"}`, "exactly one of"),
    (`["retract"]`, "exactly one of"),
  )

  refusal = complaint([jose, "", line])
  expect refusal.starts_with("line 3: ") and refusal.contains(message)
}

test "a name may be repeated in one finding about a person, but not in two" {
  expect complaint([`{"source": "Ana", "also": ["ANA", "Anna", "anna"]}`]) == "accepted"

  (other, name) = each(
    (jose, "José"),
    (`{"source": "Pierre", "also": ["JOSE "]}`, "JOSE "),
    (`{"source": "jose", "also": []}`, "jose"),
    (`{"source": "Pierre", "also": ["josé"]}`, "josé"),
  )

  expect complaint(each([jose, other], [other, jose]))
    == "two findings about people have the name {name}"
}

test "retractions are tidied and put in order, and none may be repeated" {
  lines = [`{"retract": "m2", "reason": "A prank"}`, `{"retract": " m\u200b1", "reason": "Old"}`]
  expect parse(lines.join("\n")).retractions
    == [Retraction { id: "m1", reason: "Old" }, Retraction { id: "m2", reason: "A prank" }]
  expect complaint([`{"retract": "m1 ", "reason": "Old"}`, lines[0], lines[1]])
    == "m1 is retracted twice"
}

const mill = `{"place": {"kind": "road", "name": "Mill", "latitude": 18.5, "longitude": 0.0},`
  + ` "also": ["Mill Br."], "meters": 400}`

test "a mistake in a place is refused with its line and its field" {
  (right, wrong, message) = each(
    (`"name": "Mill", `, "", `"place.name": is needed`),
    (`"Mill"`, "null", `"place.name": is needed`),
    (`"Mill"`, `" "`, `"place.name": can't be blank`),
    (`"Mill"`, `"\u200b"`, "can't be blank"),
    (`"Mill Br."`, `"\u200b"`, `"also[0]": can't be blank`),
    (`"kind": "road", `, "", `"place.kind": is needed`),
    ("18.5", "91", `"place.latitude"`),
    ("400", "0", `"meters": must be from 1 to 5,000`),
    ("400", "5001", `"meters": must be from 1 to 5,000`),
    ("400", "400.5", `"meters"`),
    ("400", "null", `"meters"`),
    ("meters", "metres", "metres"),
    (`"meters": 400`, `"source": "Ana"`, "exactly one of"),
  )

  refusal = complaint([jose, mill.replace(right, wrong)])
  expect refusal.starts_with("line 2: ") and refusal.contains(message)
}

test "no slip of the finger is blamed on any line but its own" {
  line = each(`{"source": "Ana", "also": ["Anna"]}`, mill, `{"retract": "m1", "reason": "Old"}`)
  for slip in slips_in(line) {
    message = complaint([jose, "", slip])
    expect message == "accepted" or (message.starts_with("line 3: ") and message.count("line") == 1)
  }
}

test "two places can't have the same kind, name and position, but can share any two" {
  others = [
    mill.replace("road", "facility"),
    mill.replace(`"Mill"`, `"Mill Br."`).replace("400", "1"),
    mill.replace("18.5", "18.6").replace("400", "5000"),
    mill.replace("0.0", "0.1"),
    mill.replace("0.0", "0.1").replace("18.5", "0.0"),
    mill.replace("0.0", "0.1").replace("18.5", "-0.0").replace("road", "facility"),
    mill.replace("0.0", "-0.0").replace("road", "facility").replace("18.5", "18.6"),
  ]

  expect complaint([mill] + others.map(it => it[..])) == "accepted"

  same = mill
    .replace(`"Mill"`, each(`"Mill"`, `" MILL"`))
    .replace("400", "50")
    .replace("0.0", each("0", "-0.0"))
  expect complaint([mill] + others.map(it => it[..]) + [same])
    .starts_with("two findings give the place ")
}
