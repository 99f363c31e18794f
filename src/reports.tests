const line = `{"id": "r1", "source": "Ana", "rating": "B", "claim": "blocked", "repeats": ["r0"],`
  + ` "observed_at": "1970-01-01T03:00:00+02:00",`
  + ` "place": {"kind": "road", "name": "Mill Bridge", "latitude": 18.5, "longitude": -72}}`

fn complaint(text: Str) -> Text {
  _ = parse(text) catch e { return "{e}" }
  "accepted"
}

test "a report is read, and blank lines are skipped" {
  report = Report {
    id: "r1",
    source: "Ana",
    rating: :b,
    place: Place { kind: :road, name: "Mill Bridge", latitude: 18.5, longitude: -72.0 },
    observed_at: Moment.epoch() + 1h,
    condition: :blocked,
    repeats: ["r0"],
  }

  expect parse("{line}\r\n \n{line}") == [report, report]
  expect parse("").is_empty()
}

test "a mistake is refused with its line and its field" {
  (right, wrong, field) = each(
    (`"repeats": ["r0"],`, "", "repeats"),
    (`["r0"]`, "null", "repeats"),
    (`["r0"]`, `[""]`, "repeats[0]"),
    (`"name"`, `"nmae"`, "nmae"),
    (`"Ana"`, `" "`, "source"),
    (`"B"`, `"G"`, "rating"),
    ("blocked", "closed", "claim"),
    ("18.5", "90.5", "place.latitude"),
    ("18.5", `"NaN"`, "place.latitude"),
    ("-72", "-181", "place.longitude"),
    ("+02:00", "", "observed_at"),
  )

  message = complaint("{line}\n\n{line.replace(right, wrong)}")
  expect message.starts_with("line 3: ") and message.contains(field)
}

test "names are compared without their case and spacing" {
  expect name_key(" ANA \t\u{a0}Pérez ") == name_key("ana pe\u{301}rez")
  expect name_key("Ana Perez") != name_key("Ana Pérez")
}

test "a blocked place may also be damaged or destroyed" {
  expect Condition.all.filter(other => contradicts(:blocked, other)) == [:open]
  expect Condition.all.filter(other => contradicts(:damaged, other)) == [:open, :destroyed]
  expect Condition.all.filter(other => contradicts(:open, other)).size == 3
}
