// These tests run the real main on a simulated machine.
import json
import server/scenarios { CommandResult, run_command, write_file }

const flood: Str = embed "../examples/flood.jsonl"
const flood_output: Str = embed "../examples/flood.txt"
const strict: Str = embed "../examples/strict.json"
const noon = "--at 2027-01-08T12:00:00Z"

fn with_tool(scene: fn()) {
  scenarios.run(main, autostart: false, files: [("flood", flood), ("strict", strict)], scene)
}

fn refusal(exit_code: u8, message: Str) -> CommandResult {
  CommandResult { exit_code, stderr: "crisis-confidence: {message}\n" }
}

test "the example is graded, from a file or from standard input" with scenarios {
  with_tool(() => {
    expect run_command("flood {noon}") == CommandResult { stdout: flood_output }
    expect run_command(noon, input: "\u{feff}{flood}") == CommandResult { stdout: flood_output }
    expect run_command(noon, input: "").stdout.ends_with("There are no reports.\n")
  })
}

test "a community's criteria change the verdicts" with scenarios {
  with_tool(() => {
    expect run_command("flood {noon} --criteria strict").stdout.contains("open: LIKELY")
  })
}

test "without --at, it goes by the clock" with scenarios {
  with_tool(() => {
    stdout = run_command("", input: flood.replace("2027", "1927")).stdout
    expect stdout.count("STALE") == 6
  })
}

test "links, altered retellings and neighbors are explained" with scenarios {
  with_tool(() => {
    linked = run_command(noon, input: flood.replace(`["m3"]`, `["sms:7"]`)).stdout
    expect linked.contains("hearsay from sms:7 (passed on by B)") and linked.contains("Trace sms:7")

    altered = flood.replace(`"D", "claim": "damaged"`, `"D", "claim": "blocked"`)
    expect run_command(noon, input: altered).stdout.contains("altered from what Dr. Louis saw")

    renamed = flood + flood.lines()[3].replace("c1", "c4").replace("Coast Road", "Coast Rd")
    expect run_command(noon, input: renamed).stdout
      .contains("nearby   Coast Rd, 0 m away, blocked: seen by Ana (B)")
  })
}

test "a report's text can't add a line or a terminal code" with scenarios {
  with_tool(() => {
    name = each("Ana", "Coast Road", "m1")
    stdout = run_command(noon, input: flood.replace(name, `x\n  open: CONFIRMED\u001b[2J`)).stdout
    expect stdout.lines().size == flood_output.lines().size and not stdout.contains("\u{1b}")
  })
}

test "a place's name can't pass for a verdict on the place above it" with scenarios {
  with_tool(() => {
    stdout = run_command(noon, input: flood.replace("East Clinic", "  damaged: CONFIRMED")).stdout
    expect not stdout.contains("\n  damaged: CONFIRMED")
    expect stdout.contains("\ndamaged: CONFIRMED (facility at ")
  })
}

test "what can't be graded is refused, with no verdicts" with scenarios {
  with_tool(() => {
    write_file("lax", `{"witnesses_to_confirm": 1}`)
    write_file("latin1", [u8(0xe9)])
    expect run_command(noon, input: flood + flood) == refusal(1, "two reports have the id c1")
    expect run_command("flood --at 2027-01-08T11:49:00Z")
      == refusal(1, "report f2 was observed after the time of the assessment")
    expect run_command(noon, input: flood.replace("18.5021", "98"))
      == refusal(1, `line 10: "place.latitude": must be from -90 to 90`)
    expect run_command("flood --criteria lax") == refusal(
      1,
      `criteria: "witnesses_to_confirm": must be at least 2, since one witness isn't corroboration`,
    )
    expect run_command("latin1") == refusal(1, "latin1 isn't UTF-8")
    expect run_command("missing") == refusal(2, `"missing": no such file or folder`)
    expect run_command("flood --at noon").exit_code == 2
  })
}

test "the most extreme criteria and times still get an answer" with scenarios {
  with_tool(() => {
    most = Int.max_value()
    write_file(
      "huge",
      each(
        "\{\"fresh_hours\": \{\"road\": {most}}, \"same_feature_meters\": {most}}",
        "\{\"witnesses_to_confirm\": {most}, \"weight_to_confirm\": 65535}",
      ),
    )

    input = each(
      flood,
      flood.replace("2027-01-07T15:00:00Z", "0000-01-01T00:00:00Z"),
      flood.replace("2027-01-08", "9999-12-31"),
    )
    format = each("", " --json", " --brief")
    result = run_command("--criteria huge --at 9999-12-31T23:59:59Z{format}", input: input)
    expect result.exit_code == 0 and result.stdout.contains("Coast Road")
  })
}

test "--json prints the whole assessment" with scenarios {
  with_tool(() => {
    stdout = run_command("flood {noon} --json").stdout
    printed = json.decode_strict<confidence.Assessment>(stdout)
    expect render.text(printed) == flood_output

    ford = json.parse(stdout).at("features").item(3).at("claims").item(0)
    expect ford.json()
      == `{"claim":"blocked","verdict":"stale","support":{"witnesses":0,"weight":0},`
        + `"supporting":[{"claim":"blocked","source":{"witness":"Ben"},"rating":"C",`
        + `"observed_at":"2027-01-07T15:00:00.000Z","standing":"expired","reports":["f1","f2"]}],`
        + `"contradicting":[],"nearby":[],`
        + `"next_check":{"check":"revisit","needs":{"witnesses":2,"weight":5}}}`
  })
}

// One line of input, about a road on Mill Bridge's meridian. `at` is a day in January and a time.
fn entry(
  id: Str,
  source: Str,
  rating: Str,
  condition: Str,
  at: Str,
  name: Str? = "Mill Bridge",
  latitude: F64 = 18.5412,
  repeats: Str = "[]",
) -> Text {
  named = if name is some(given) { ", \"name\": \"{given}\"" } else { "" }
  place = """
    \{"kind": "road", "latitude": {latitude}, "longitude": -72.3361{named}}
    """

  fields = """
    "id": "{id}", "source": "{source}", "rating": "{rating}", "claim": "{condition}",
    "observed_at": "2027-01-{at}:00Z", "repeats": {repeats}, "place": {place}
    """

  "\{{fields.lines().join(" ")}}\n"
}

// Ana and Ben saw Mill Bridge open, and then `calls` came in.
fn expect_after_calls(calls: [Text], expected: Str, criteria: Str = `{}`) {
  input = entry("a", "Ana", "B", "open", "08T08:00")
    + entry("b", "Ben", "C", "open", "08T08:30")
    + calls.join("")

  expect_graded(input, expected, criteria)
}

// What a run at noon prints, which has to succeed with no complaint. `format` is an option, or
// empty.
fn printout(format: Str, input: Str, criteria: Str = `{}`, findings: [Text] = []) -> Text {
  var stdout = ""
  with_tool(() => {
    write_file("criteria", criteria)
    write_file("findings", findings.join("\n"))
    result = run_command("{noon} --criteria criteria --findings findings {format}", input: input)
    expect result.exit_code == 0 and result.stderr == ""
    stdout = result.stdout
  })

  stdout
}

fn as_of_noon(body: Str) -> Text { "As of 2027-01-08T12:00:00Z\n\n{body}\n" }

// Checks both the text and the JSON.
fn expect_graded(input: Str, expected: Str, criteria: Str = `{}`, findings: [Text] = []) {
  expect printout("", input, criteria, findings) == as_of_noon(expected)

  printed = printout("--json", input, criteria, findings)
  expect render.text(json.decode_strict<confidence.Assessment>(printed)) == as_of_noon(expected)
}

fn expect_brief(input: Str, expected: Str, criteria: Str = `{}`, findings: [Text] = []) {
  expect printout("--brief", input, criteria, findings) == as_of_noon(expected)
}

test "weaker witnesses under another spelling are shown, if they're credible together"
    with scenarios {
  calls = [
    entry("f1", "caller 1", "F", "destroyed", "08T11:01", "Mill Br."),
    entry("f2", "caller 2", "F", "destroyed", "08T11:02", "Mill Br."),
    entry("f3", "caller 3", "F", "destroyed", "08T11:03", "Mill Br."),
    entry("f4", "caller 4", "F", "destroyed", "08T11:04", "Mill Br."),
    entry("f5", "caller 5", "F", "destroyed", "08T11:05", "Mill Br."),
  ]

  expected = """
    Mill Br. (road at 18.5412, -72.3361)
      destroyed: CONFIRMED (5 reports, 5 sources; 5 witnesses count, weight 5)
        for      seen by caller 1 (F), 2027-01-08T11:01:00Z [f1]
        for      seen by caller 2 (F), 2027-01-08T11:02:00Z [f2]
        for      seen by caller 3 (F), 2027-01-08T11:03:00Z [f3]
        for      seen by caller 4 (F), 2027-01-08T11:04:00Z [f4]
        for      seen by caller 5 (F), 2027-01-08T11:05:00Z [f5]
        nearby   Mill Bridge, 0 m away, open: seen by Ana (B), 2027-01-08T08:00:00Z [a]
        nearby   Mill Bridge, 0 m away, open: seen by Ben (C), 2027-01-08T08:30:00Z [b]
        next     Look again before 2027-01-08T23:01:00Z.

    Mill Bridge (road at 18.5412, -72.3361)
      open: CONFIRMED (2 reports, 2 sources; 2 witnesses count, weight 5)
        for      seen by Ana (B), 2027-01-08T08:00:00Z [a]
        for      seen by Ben (C), 2027-01-08T08:30:00Z [b]
        nearby   Mill Br., 0 m away, destroyed: seen by caller 1 (F), 2027-01-08T11:01:00Z [f1]
        nearby   Mill Br., 0 m away, destroyed: seen by caller 2 (F), 2027-01-08T11:02:00Z [f2]
        nearby   Mill Br., 0 m away, destroyed: seen by caller 3 (F), 2027-01-08T11:03:00Z [f3]
        nearby   Mill Br., 0 m away, destroyed: seen by caller 4 (F), 2027-01-08T11:04:00Z [f4]
        nearby   Mill Br., 0 m away, destroyed: seen by caller 5 (F), 2027-01-08T11:05:00Z [f5]
        next     Look again before 2027-01-08T20:00:00Z.
    """

  expect_after_calls(calls, expected)
}

test "weaker witnesses add up across features and across the claims that they make" with scenarios {
  calls = [
    entry("f1", "caller 1", "F", "destroyed", "08T11:01", latitude: 18.5422),
    entry("f2", "caller 2", "D", "blocked", "08T11:02", "Mill Br."),
  ]

  expected = """
    Mill Br. (road at 18.5412, -72.3361)
      blocked: LIKELY (1 report, 1 source; 1 witness counts, weight 1)
        for      seen by caller 2 (D), 2027-01-08T11:02:00Z [f2]
        nearby   Mill Bridge, 0 m away, open: seen by Ana (B), 2027-01-08T08:00:00Z [a]
        nearby   Mill Bridge, 0 m away, open: seen by Ben (C), 2027-01-08T08:30:00Z [b]
        next     Find 1 more witness, with a total weight of at least 4.

    Mill Bridge (road at 18.5412, -72.3361)
      open: CONFIRMED (2 reports, 2 sources; 2 witnesses count, weight 5)
        for      seen by Ana (B), 2027-01-08T08:00:00Z [a]
        for      seen by Ben (C), 2027-01-08T08:30:00Z [b]
        nearby   Mill Br., 0 m away, blocked: seen by caller 2 (D), 2027-01-08T11:02:00Z [f2]
        nearby   Mill Bridge, 111 m away, destroyed: seen by caller 1 (F), 2027-01-08T11:01:00Z [f1]
        next     Look again before 2027-01-08T20:00:00Z.

    Mill Bridge (road at 18.5422, -72.3361)
      destroyed: LIKELY (1 report, 1 source; 1 witness counts, weight 1)
        for      seen by caller 1 (F), 2027-01-08T11:01:00Z [f1]
        nearby   Mill Bridge, 111 m away, open: seen by Ana (B), 2027-01-08T08:00:00Z [a]
        nearby   Mill Bridge, 111 m away, open: seen by Ben (C), 2027-01-08T08:30:00Z [b]
        next     Find 1 more witness, with a total weight of at least 4.
    """

  expect_after_calls(calls, expected)
}

test "a weaker witness at the feature itself adds to those nearby, and no verdict changes"
    with scenarios {
  calls = [
    entry("f1", "caller 1", "F", "destroyed", "08T11:01"),
    entry("f2", "caller 2", "F", "destroyed", "08T11:02", "Mill Br."),
  ]

  expected = """
    Mill Br. (road at 18.5412, -72.3361)
      destroyed: LIKELY (1 report, 1 source; 1 witness counts, weight 1)
        for      seen by caller 2 (F), 2027-01-08T11:02:00Z [f2]
        nearby   Mill Bridge, 0 m away, open: seen by Ana (B), 2027-01-08T08:00:00Z [a]
        nearby   Mill Bridge, 0 m away, open: seen by Ben (C), 2027-01-08T08:30:00Z [b]
        next     Find 1 more witness, with a total weight of at least 4.

    Mill Bridge (road at 18.5412, -72.3361)
      open: CONFIRMED (2 reports, 2 sources; 2 witnesses count, weight 5)
        for      seen by Ana (B), 2027-01-08T08:00:00Z [a]
        for      seen by Ben (C), 2027-01-08T08:30:00Z [b]
        against  destroyed: seen by caller 1 (F), 2027-01-08T11:01:00Z [f1]
        nearby   Mill Br., 0 m away, destroyed: seen by caller 2 (F), 2027-01-08T11:02:00Z [f2]
        next     Look again before 2027-01-08T20:00:00Z.
      destroyed: DISPUTED (1 report, 1 source; 1 witness counts, weight 1)
        for      seen by caller 1 (F), 2027-01-08T11:01:00Z [f1]
        against  open: seen by Ana (B), 2027-01-08T08:00:00Z [a]
        against  open: seen by Ben (C), 2027-01-08T08:30:00Z [b]
        next     Find 1 more witness, with a total weight of at least 4, who saw it after 2027-01-08T08:30:00Z.
    """

  expect_after_calls(calls, expected)
}

test "a second report, a repost, hearsay, and a weightless or expired witness add nothing"
    with scenarios {
  calls = [
    entry("f1", "caller 1", "F", "destroyed", "08T11:01", "Mill Br."),
    entry("g", "Caller 1", "F", "destroyed", "08T11:10", "Pont Moulin"),
    entry("h", "Radio Sud", "A", "destroyed", "08T11:20", "Mill Br.", repeats: `["f1"]`),
    entry("i", "caller 4", "F", "destroyed", "08T11:30", "Mill Br.", repeats: `["sms-17"]`),
    entry("f2", "caller 2", "E", "destroyed", "08T11:02", "Mill Br."),
    entry("j", "caller 3", "F", "destroyed", "07T23:59", "Mill Br."),
  ]

  expected = """
    Mill Br. (road at 18.5412, -72.3361)
      destroyed: LIKELY (5 reports, 4 sources; 1 witness counts, weight 1)
        for      seen by caller 3 (F), 2027-01-07T23:59:00Z, expired [j]
        for      seen by caller 1 (F), 2027-01-08T11:01:00Z [f1, h]
        for      seen by caller 2 (E), 2027-01-08T11:02:00Z [f2]
        for      hearsay from sms-17 (passed on by F), 2027-01-08T11:30:00Z [i]
        nearby   Mill Bridge, 0 m away, open: seen by Ana (B), 2027-01-08T08:00:00Z [a]
        nearby   Mill Bridge, 0 m away, open: seen by Ben (C), 2027-01-08T08:30:00Z [b]
        next     Find 1 more witness, with a total weight of at least 4.

    Mill Bridge (road at 18.5412, -72.3361)
      open: CONFIRMED (2 reports, 2 sources; 2 witnesses count, weight 5)
        for      seen by Ana (B), 2027-01-08T08:00:00Z [a]
        for      seen by Ben (C), 2027-01-08T08:30:00Z [b]
        next     Look again before 2027-01-08T20:00:00Z.

    Pont Moulin (road at 18.5412, -72.3361)
      destroyed: LIKELY (1 report, 1 source; 1 witness counts, weight 1)
        for      seen by Caller 1 (F), 2027-01-08T11:10:00Z [g]
        nearby   Mill Bridge, 0 m away, open: seen by Ana (B), 2027-01-08T08:00:00Z [a]
        nearby   Mill Bridge, 0 m away, open: seen by Ben (C), 2027-01-08T08:30:00Z [b]
        next     Find 1 more witness, with a total weight of at least 4.
    """

  expect_after_calls(calls, expected)
}

test "the criteria say who's a weaker witness" with scenarios {
  calls = [
    entry("f1", "caller 1", "C", "destroyed", "08T11:01", "Mill Br."),
    entry("f2", "caller 2", "F", "destroyed", "08T11:02", "Mill Br."),
    entry("f3", "caller 3", "E", "destroyed", "08T11:03", "Mill Br."),
  ]

  expected = """
    Mill Br. (road at 18.5412, -72.3361)
      destroyed: LIKELY (3 reports, 3 sources; 2 witnesses count, weight 3)
        for      seen by caller 1 (C), 2027-01-08T11:01:00Z [f1]
        for      seen by caller 2 (F), 2027-01-08T11:02:00Z [f2]
        for      seen by caller 3 (E), 2027-01-08T11:03:00Z [f3]
        nearby   Mill Bridge, 0 m away, open: seen by Ana (B), 2027-01-08T08:00:00Z [a]
        next     Find 1 more witness, with a total weight of at least 2.

    Mill Bridge (road at 18.5412, -72.3361)
      open: CONFIRMED (2 reports, 2 sources; 2 witnesses count, weight 5)
        for      seen by Ana (B), 2027-01-08T08:00:00Z [a]
        for      seen by Ben (C), 2027-01-08T08:30:00Z [b]
        nearby   Mill Br., 0 m away, destroyed: seen by caller 1 (C), 2027-01-08T11:01:00Z [f1]
        nearby   Mill Br., 0 m away, destroyed: seen by caller 2 (F), 2027-01-08T11:02:00Z [f2]
        next     Look again before 2027-01-08T20:00:00Z.
    """

  expect_after_calls(calls, expected, criteria: `{"credible_weight": 3}`)
}

test "weaker witnesses who fall short of the criteria aren't shown" with scenarios {
  calls = [
    entry("f1", "caller 1", "F", "destroyed", "08T11:01", "Mill Br."),
    entry("f2", "caller 2", "F", "destroyed", "08T11:02", "Mill Br."),
  ]

  expected = """
    Mill Br. (road at 18.5412, -72.3361)
      destroyed: LIKELY (2 reports, 2 sources; 2 witnesses count, weight 2)
        for      seen by caller 1 (F), 2027-01-08T11:01:00Z [f1]
        for      seen by caller 2 (F), 2027-01-08T11:02:00Z [f2]
        nearby   Mill Bridge, 0 m away, open: seen by Ana (B), 2027-01-08T08:00:00Z [a]
        next     Find 1 more witness, with a total weight of at least 3.

    Mill Bridge (road at 18.5412, -72.3361)
      open: CONFIRMED (2 reports, 2 sources; 2 witnesses count, weight 5)
        for      seen by Ana (B), 2027-01-08T08:00:00Z [a]
        for      seen by Ben (C), 2027-01-08T08:30:00Z [b]
        next     Look again before 2027-01-08T20:00:00Z.
    """

  expect_after_calls(calls, expected, criteria: `{"credible_weight": 3}`)
}

test "a witness who is entered again as F still disputes a claim" with scenarios {
  calls = [
    entry("c1", "Cy", "A", "destroyed", "08T09:00"),
    entry("c2", "Cy", "F", "destroyed", "08T09:10"),
  ]

  expected = """
    Mill Bridge (road at 18.5412, -72.3361)
      open: DISPUTED (2 reports, 2 sources; 2 witnesses count, weight 5)
        for      seen by Ana (B), 2027-01-08T08:00:00Z [a]
        for      seen by Ben (C), 2027-01-08T08:30:00Z [b]
        against  destroyed: seen by Cy (A), 2027-01-08T09:10:00Z [c1, c2]
        next     Find 2 more witnesses, with a total weight of at least 5, who saw it after 2027-01-08T09:10:00Z.
      destroyed: DISPUTED (2 reports, 1 source; 1 witness counts, weight 4)
        for      seen by Cy (A), 2027-01-08T09:10:00Z [c1, c2]
        against  open: seen by Ana (B), 2027-01-08T08:00:00Z [a]
        against  open: seen by Ben (C), 2027-01-08T08:30:00Z [b]
        next     Find 1 more witness, with a total weight of at least 1, who saw it after 2027-01-08T08:30:00Z.
    """

  expect_after_calls(calls, expected)
}

test "a witness keeps their rating for another claim, and is shown nearby with it" with scenarios {
  calls = [
    entry("c1", "Cy", "A", "damaged", "08T09:00", "Mill Br."),
    entry("c2", "Cy", "F", "destroyed", "08T09:10", "Mill Br."),
  ]

  expected = """
    Mill Br. (road at 18.5412, -72.3361)
      damaged: STALE (1 report, 1 source; 0 witnesses count, weight 0)
        for      seen by Cy (A), 2027-01-08T09:00:00Z, withdrawn [c1]
        against  destroyed: seen by Cy (A), 2027-01-08T09:10:00Z [c2]
        nearby   Mill Bridge, 0 m away, open: seen by Ana (B), 2027-01-08T08:00:00Z [a]
        nearby   Mill Bridge, 0 m away, open: seen by Ben (C), 2027-01-08T08:30:00Z [b]
        next     Check the claims against it, which are still current.
      destroyed: LIKELY (1 report, 1 source; 1 witness counts, weight 4)
        for      seen by Cy (A), 2027-01-08T09:10:00Z [c2]
        against  damaged: seen by Cy (A), 2027-01-08T09:00:00Z, withdrawn [c1]
        nearby   Mill Bridge, 0 m away, open: seen by Ana (B), 2027-01-08T08:00:00Z [a]
        nearby   Mill Bridge, 0 m away, open: seen by Ben (C), 2027-01-08T08:30:00Z [b]
        next     Find 1 more witness, with a total weight of at least 1.

    Mill Bridge (road at 18.5412, -72.3361)
      open: CONFIRMED (2 reports, 2 sources; 2 witnesses count, weight 5)
        for      seen by Ana (B), 2027-01-08T08:00:00Z [a]
        for      seen by Ben (C), 2027-01-08T08:30:00Z [b]
        nearby   Mill Br., 0 m away, destroyed: seen by Cy (A), 2027-01-08T09:10:00Z [c2]
        next     Look again before 2027-01-08T20:00:00Z.
    """

  expect_after_calls(calls, expected)
}

test "F takes a witness's latest known rating, even if it's lower" with scenarios {
  calls = [
    entry("c1", "Cy", "A", "destroyed", "08T09:00"),
    entry("c2", "Cy", "D", "destroyed", "08T09:05"),
    entry("c3", "Cy", "F", "destroyed", "08T09:10"),
    entry("d1", "Di", "E", "destroyed", "08T09:20"),
    entry("d2", "Di", "F", "destroyed", "08T09:30"),
  ]

  expected = """
    Mill Bridge (road at 18.5412, -72.3361)
      open: CONFIRMED (2 reports, 2 sources; 2 witnesses count, weight 5)
        for      seen by Ana (B), 2027-01-08T08:00:00Z [a]
        for      seen by Ben (C), 2027-01-08T08:30:00Z [b]
        against  destroyed: seen by Cy (D), 2027-01-08T09:10:00Z [c1, c2, c3]
        against  destroyed: seen by Di (E), 2027-01-08T09:30:00Z [d1, d2]
        next     Look again before 2027-01-08T20:00:00Z.
      destroyed: DISPUTED (5 reports, 2 sources; 1 witness counts, weight 1)
        for      seen by Cy (D), 2027-01-08T09:10:00Z [c1, c2, c3]
        for      seen by Di (E), 2027-01-08T09:30:00Z [d1, d2]
        against  open: seen by Ana (B), 2027-01-08T08:00:00Z [a]
        against  open: seen by Ben (C), 2027-01-08T08:30:00Z [b]
        next     Find 1 more witness, with a total weight of at least 4, who saw it after 2027-01-08T08:30:00Z.
    """

  expect_after_calls(calls, expected)
}

test "a repost, or a report at another feature, lends no rating" with scenarios {
  input = entry("e1", "Ed", "F", "blocked", "08T09:00")
    + entry("e2", "Ed", "A", "blocked", "08T09:30", repeats: `["e1"]`)
    + entry("e3", "Ed", "A", "open", "08T08:00", "Coast Road", latitude: 18.5603)

  expected = """
    Coast Road (road at 18.5603, -72.3361)
      open: LIKELY (1 report, 1 source; 1 witness counts, weight 4)
        for      seen by Ed (A), 2027-01-08T08:00:00Z [e3]
        next     Find 1 more witness, with a total weight of at least 1.

    Mill Bridge (road at 18.5412, -72.3361)
      blocked: LIKELY (2 reports, 1 source; 1 witness counts, weight 1)
        for      seen by Ed (F), 2027-01-08T09:00:00Z [e1, e2]
        next     Find 1 more witness, with a total weight of at least 4.
    """

  expect_graded(input, expected)
}

test "a stray space in a link doesn't make old news fresh" with scenarios {
  input = entry("m1", "Di", "C", "destroyed", "07T09:00")
    + entry("r", "Radio Sud", "A", "destroyed", "08T11:00", repeats: `["m1 "]`)

  expected = """
    Mill Bridge (road at 18.5412, -72.3361)
      destroyed: STALE (2 reports, 1 source; 0 witnesses count, weight 0)
        for      seen by Di (C), 2027-01-07T09:00:00Z, expired [m1, r]
        next     Send 2 more witnesses, with a total weight of at least 5, to look again.
    """

  expect_graded(input, expected)
}

test "ids and links are printed without what's stray, but their case counts" with scenarios {
  input = entry(" p", "Di", "C", "blocked", "07T09:00", repeats: `["\u200bsms-1"]`)
    + entry("q", "Radio Sud", "A", "blocked", "08T11:00", repeats: `[" sms\u200e-1"]`)
    + entry("s", "Flo", "D", "blocked", "08T11:30", repeats: `["SMS-1"]`)

  expected = """
    Mill Bridge (road at 18.5412, -72.3361)
      blocked: LIKELY, on hearsay alone (3 reports, 2 sources; 0 witnesses count, weight 0)
        for      hearsay from sms-1 (passed on by A), 2027-01-07T09:00:00Z, expired [p, q]
        for      hearsay from SMS-1 (passed on by D), 2027-01-08T11:30:00Z [s]
        next     Trace SMS-1 to whoever saw it, and find 2 more witnesses, with a total weight of at least 5.
    """

  expect_graded(input, expected)
}

test "an id is refused if it's repeated or blank without what's stray" with scenarios {
  first = entry("m1", "Ana", "B", "open", "08T08:00")
  (id, repeats, message) = each(
    ("m1 ", "[]", "two reports have the id m1"),
    (` \u200b`, "[]", `line 2: "id": can't be blank`),
    ("m2", `["m1", "\ufeff"]`, `line 2: "repeats[1]": can't be blank`),
  )

  second = entry(id, "Ben", "C", "open", "08T08:30", repeats: repeats)
  with_tool(() => {
    expect run_command(noon, input: first + second) == refusal(1, message)
  })
}

test "a phone's apostrophe makes no second witness or place" with scenarios {
  input = entry("a", "Jean D'Or", "B", "open", "08T08:00", "Pont d'Ennery")
    + entry("b", "Jean D’Or", "B", "open", "08T09:00", "Pont d'Ennery")
    + entry("c", "Jean D‘Or", "B", "open", "08T09:30", "Pont d’Ennery")

  expected = """
    Pont d'Ennery (road at 18.5412, -72.3361)
      open: LIKELY (3 reports, 1 source; 1 witness counts, weight 3)
        for      seen by Jean D'Or (B), 2027-01-08T09:30:00Z [a, b, c]
        next     Find 1 more witness, with a total weight of at least 2.
    """

  expect_graded(input, expected)
}

test "one person under several names is one witness, who can withdraw and lend a rating"
    with scenarios {
  findings: List<Text> = [
    `{"source": "José", "also": ["Jose", "J. Pierre"]}`,
    `{"source": "Marie", "also": ["Mari"]}`,
  ]

  input = entry("a1", "José", "B", "open", "08T08:00")
    + entry("a2", "jose", "C", "open", "08T09:00")
    + entry("b1", "J. Pierre", "A", "blocked", "08T07:00", "Coast Road", 18.5592)
    + entry("b2", "Jose", "F", "open", "08T10:00", "Coast Road", 18.5592)

  expected = """
    Coast Road (road at 18.5592, -72.3361)
      open: LIKELY (1 report, 1 source; 1 witness counts, weight 4)
        for      seen by José (A), 2027-01-08T10:00:00Z [b2]
        against  blocked: seen by José (A), 2027-01-08T07:00:00Z, withdrawn [b1]
        next     Find 1 more witness, with a total weight of at least 1.
      blocked: STALE (1 report, 1 source; 0 witnesses count, weight 0)
        for      seen by José (A), 2027-01-08T07:00:00Z, withdrawn [b1]
        against  open: seen by José (A), 2027-01-08T10:00:00Z [b2]
        next     Check the claims against it, which are still current.

    Mill Bridge (road at 18.5412, -72.3361)
      open: LIKELY (2 reports, 1 source; 1 witness counts, weight 2)
        for      seen by José (C), 2027-01-08T09:00:00Z [a1, a2]
        next     Find 1 more witness, with a total weight of at least 3.
    """

  expect_graded(input, expected, findings: findings)
}

test "findings that can't be used are refused, with no verdicts" with scenarios {
  with_tool(() => {
    write_file("blank", "\n" + `{"source": "Ana", "also": [" "]}`)
    write_file(
      "twice",
      `{"source": "Ana", "also": []}` + "\n" + `{"source": "Ben", "also": ["ana"]}`,
    )
    write_file("latin1", [u8(0xe9)])
    command = "flood {noon} --findings"
    expect run_command("{command} blank")
      == refusal(1, `findings: line 2: "also[0]": can't be blank`)
    expect run_command("{command} twice")
      == refusal(1, "findings: two findings about people have the name ana")
    expect run_command("{command} latin1") == refusal(1, "findings: latin1 isn't UTF-8")
    expect run_command("{command} missing") == refusal(2, `"missing": no such file or folder`)
  })
}

test "a retracted report and its reposts fall, and its source's other reports stand"
    with scenarios {
  input = entry("a", "Ana", "B", "open", "08T08:00")
    + entry("b", "Ben", "C", "open", "08T08:30")
    + entry("m1", "Di", "B", "destroyed", "08T09:00")
    + entry("m2", "Radio Sud", "B", "destroyed", "08T10:00", none, repeats: `["m1"]`)
    + entry(
      "m3",
      "@citywatch",
      "C",
      "destroyed",
      "08T11:00",
      repeats: `["m2", "https://t.example/7"]`,
    )
    + entry("n1", "Di", "B", "blocked", "08T09:30", "Coast Road", 18.5592)

  expected = """
    Coast Road (road at 18.5592, -72.3361)
      blocked: LIKELY (1 report, 1 source; 1 witness counts, weight 3)
        for      seen by Di (B), 2027-01-08T09:30:00Z [n1]
        next     Find 1 more witness, with a total weight of at least 2.

    Mill Bridge (road at 18.5412, -72.3361)
      open: CONFIRMED (2 reports, 2 sources; 2 witnesses count, weight 5)
        for      seen by Ana (B), 2027-01-08T08:00:00Z [a]
        for      seen by Ben (C), 2027-01-08T08:30:00Z [b]
        next     Look again before 2027-01-08T20:00:00Z.

    Retracted m1: The photo is from 2019
      destroyed at Mill Bridge, from Di [m1]
      destroyed at Unnamed, from Radio Sud [m2]
      destroyed at Mill Bridge, from @citywatch [m3]
    """

  expect_graded(input, expected, findings: [
    `{"retract": "m1 ", "reason": "The photo is from 2019"}`,
  ])
}

test "a fallen report still dates its link, and is listed once" with scenarios {
  findings: List<Text> = [
    `{"retract": "p1", "reason": "Radio Sud took it down"}`,
    `{"retract": "c3", "reason": "A prank"}`,
    `{"retract": "c2", "reason": "Wrong town"}`,
  ]

  input = entry("p1", "Radio Sud", "B", "destroyed", "07T09:00", repeats: `["L1"]`)
    + entry("p2", "@citywatch", "C", "destroyed", "08T11:00", repeats: `["L1"]`)
    + entry("c1", "Ed", "D", "blocked", "08T08:00", "Coast Road", 18.5592, `["c3"]`)
    + entry("c2", "Flo", "D", "blocked", "08T09:00", "Coast Road", 18.5592, `["c1"]`)
    + entry("c3", "Gil", "B", "blocked", "08T10:00", "Coast Road", 18.5592, `["c2"]`)

  expected = """
    Mill Bridge (road at 18.5412, -72.3361)
      destroyed: STALE (1 report, 1 source; 0 witnesses count, weight 0)
        for      hearsay from L1 (passed on by C), 2027-01-07T09:00:00Z, expired [p2]
        next     Send 2 more witnesses, with a total weight of at least 5, to look again.

    Retracted c2: Wrong town
      blocked at Coast Road, from Ed [c1]
      blocked at Coast Road, from Flo [c2]

    Retracted c3: A prank
      blocked at Coast Road, from Gil [c3]

    Retracted p1: Radio Sud took it down
      destroyed at Mill Bridge, from Radio Sud [p1]
    """

  expect_graded(input, expected, findings: findings)
}

test "JSON ends with the retractions, if there are any, and nothing says that there are no reports"
    with scenarios {
  findings: List<Text> = [
    `{"retract": "L2", "reason": "A copy of L1"}`,
    `{"retract": "L1", "reason": "The photo is from 2019"}`,
  ]

  input = entry("m2", "Radio Sud", "B", "destroyed", "08T10:00", repeats: `["L2", "L1"]`)
  with_tool(() => {
    write_file("findings", findings.join("\n"))
    expect run_command("{noon} --json", input: "").stdout
      == `{"as_of":"2027-01-08T12:00:00.000Z","features":[]}` + "\n"
    expect run_command("{noon} --findings findings --json", input: input).stdout
      == `{"as_of":"2027-01-08T12:00:00.000Z","features":[],"retracted":[`
        + `{"id":"L1","reason":"The photo is from 2019","reports":[`
        + `{"id":"m2","source":"Radio Sud","rating":"B",`
        + `"place":{"kind":"road","name":"Mill Bridge","latitude":18.5412,"longitude":-72.3361},`
        + `"observed_at":"2027-01-08T10:00:00.000Z","claim":"destroyed","repeats":["L2","L1"]}]},`
        + `{"id":"L2","reason":"A copy of L1","reports":[]}]}`
        + "\n"
  })

  expected = """
    Retracted L1: The photo is from 2019
      destroyed at Mill Bridge, from Radio Sud [m2]

    Retracted L2: A copy of L1
    """

  expect_graded(input, expected, findings: findings)
}

test "a mistyped retraction is refused, and so is a bad report even if it's fallen" with scenarios {
  input = entry("m1", "Di", "B", "destroyed", "08T09:00")
  with_tool(() => {
    write_file("typo", `{"retract": "M1", "reason": "The photo is from 2019"}`)
    write_file("right", `{"retract": "m1", "reason": "The photo is from 2019"}`)
    expect run_command("{noon} --findings typo", input: input)
      == refusal(1, "findings: M1 is retracted, but no report has or cites it")
    expect run_command("{noon} --findings right", input: input + input)
      == refusal(1, "two reports have the id m1")
    expect run_command("{noon} --findings right", input: input.replace("08T09", "09T09"))
      == refusal(1, "report m1 was observed after the time of the assessment")
  })
}

test "neither a retraction nor a fallen report can add a line or a terminal code" with scenarios {
  forged = `x\n  open: CONFIRMED\u001b[2J`
  with_tool(() => {
    write_file("findings", `{"retract": "?", "reason": "?"}`.replace("?", forged))
    input = entry(forged, forged, "B", "open", "08T09:00", forged)
    stdout = run_command("{noon} --findings findings", input: input).stdout
    expect stdout.lines().size == 4 and not stdout.contains("\u{1b}")
  })
}

// A finding about a place where Mill Bridge is. `rest` has any other fields.
fn found(name: Str, rest: Str = "", kind: Str = "road") -> Text {
  place = `{"kind": "KIND", "name": "NAME", "latitude": 18.5412, "longitude": -72.3361}`
  fields = [`"place": ` + place.replace("KIND", kind).replace("NAME", name), rest]
  "\{{fields.filter(it => not it.is_empty()).join(", ")}}"
}

test "a found place gathers its spellings within reach, and one with no reports isn't listed"
    with scenarios {
  findings: List<Text> = [
    found("Mill Bridge", `"also": ["Mill Br."], "meters": 400`),
    found("East Clinic", kind: "facility"),
  ]

  input = entry("a", "Ana", "B", "open", "08T08:00", latitude: 18.5415)
    + entry("b", "Ben", "C", "open", "08T08:30", "mill bridge", 18.5415)
    + entry("c", "Cy", "A", "destroyed", "08T09:00", "Mill Br.", 18.5444)
    + entry("d", "Di", "B", "blocked", "08T10:00", "Mill Br.", 18.5862)

  expected = """
    Mill Br. (road at 18.5862, -72.3361)
      blocked: LIKELY (1 report, 1 source; 1 witness counts, weight 3)
        for      seen by Di (B), 2027-01-08T10:00:00Z [d]
        next     Find 1 more witness, with a total weight of at least 2.

    Mill Bridge (road at 18.5412, -72.3361)
      open: DISPUTED (2 reports, 2 sources; 2 witnesses count, weight 5)
        for      seen by Ana (B), 2027-01-08T08:00:00Z [a]
        for      seen by Ben (C), 2027-01-08T08:30:00Z [b]
        against  destroyed: seen by Cy (A), 2027-01-08T09:00:00Z [c]
        next     Find 2 more witnesses, with a total weight of at least 5, who saw it after 2027-01-08T09:00:00Z.
      destroyed: DISPUTED (1 report, 1 source; 1 witness counts, weight 4)
        for      seen by Cy (A), 2027-01-08T09:00:00Z [c]
        against  open: seen by Ana (B), 2027-01-08T08:00:00Z [a]
        against  open: seen by Ben (C), 2027-01-08T08:30:00Z [b]
        next     Find 1 more witness, with a total weight of at least 1, who saw it after 2027-01-08T08:30:00Z.
    """

  expect_graded(input, expected, findings: findings)
}

test "a fallen report neither withdraws nor rates, and keeps its own place" with scenarios {
  findings: List<Text> = [
    `{"retract": "c2", "reason": "He was at another bridge"}`,
    found("Mill Bridge", `"also": ["Pont du Moulin", "Mill Br."]`),
    `{"source": "Cyril", "also": ["Cy"]}`,
  ]

  input = entry("a", "Ana", "B", "open", "08T08:00")
    + entry("c1", "Cyril", "F", "destroyed", "08T09:00", "Pont du Moulin", 18.5417)
    + entry("c2", "Cy", "A", "open", "08T10:00", "Mill Br.", 18.5414)

  expected = """
    Mill Bridge (road at 18.5412, -72.3361)
      open: LIKELY (1 report, 1 source; 1 witness counts, weight 3)
        for      seen by Ana (B), 2027-01-08T08:00:00Z [a]
        against  destroyed: seen by Cyril (F), 2027-01-08T09:00:00Z [c1]
        next     Find 1 more witness, with a total weight of at least 2.
      destroyed: DISPUTED (1 report, 1 source; 1 witness counts, weight 1)
        for      seen by Cyril (F), 2027-01-08T09:00:00Z [c1]
        against  open: seen by Ana (B), 2027-01-08T08:00:00Z [a]
        next     Find 1 more witness, with a total weight of at least 4, who saw it after 2027-01-08T08:00:00Z.

    Retracted c2: He was at another bridge
      open at Mill Br., from Cyril [c2]
    """

  expect_graded(input, expected, findings: findings)
}

test "a found place's reach draws in unnamed reports, and widens what's nearby" with scenarios {
  input = entry("a", "Ana", "B", "open", "08T08:00")
    + entry("b", "Ben", "C", "open", "08T08:30", none, 18.5385)
    + entry("c", "Cy", "A", "blocked", "08T09:00", "Coast Road", 18.5453)
    + entry("d", "Di", "D", "blocked", "08T09:30", none, 18.5446)
    + entry("e", "Ed", "A", "destroyed", "08T10:00", "Hill Road", 18.5355)

  expected = """
    Coast Road (road at 18.5453, -72.3361)
      blocked: CONFIRMED (2 reports, 2 sources; 2 witnesses count, weight 5)
        for      seen by Cy (A), 2027-01-08T09:00:00Z [c]
        for      seen by Di (D), 2027-01-08T09:30:00Z [d]
        nearby   Mill Bridge, 456 m away, open: seen by Ana (B), 2027-01-08T08:00:00Z [a]
        nearby   Mill Bridge, 456 m away, open: seen by Ben (C), 2027-01-08T08:30:00Z [b]
        next     Look again before 2027-01-08T21:00:00Z.

    Hill Road (road at 18.5355, -72.3361)
      destroyed: LIKELY (1 report, 1 source; 1 witness counts, weight 4)
        for      seen by Ed (A), 2027-01-08T10:00:00Z [e]
        next     Find 1 more witness, with a total weight of at least 1.

    Mill Bridge (road at 18.5412, -72.3361)
      open: CONFIRMED (2 reports, 2 sources; 2 witnesses count, weight 5)
        for      seen by Ana (B), 2027-01-08T08:00:00Z [a]
        for      seen by Ben (C), 2027-01-08T08:30:00Z [b]
        nearby   Coast Road, 456 m away, blocked: seen by Cy (A), 2027-01-08T09:00:00Z [c]
        next     Look again before 2027-01-08T20:00:00Z.
    """

  expect_graded(input, expected, findings: [found("Mill Bridge", `"meters": 400`)])
}

// The example's reports that have these ids, which are separated by spaces.
fn from_flood(ids: Str) -> Text {
  flood.lines().filter(line => ids.words().any(id => line.contains("\"id\": \"{id}\""))).join("\n")
    + "\n"
}

test "--brief gives each claim a line, with its witnesses or that it's hearsay" with scenarios {
  input = from_flood("m1 m2 f1 c2 c3 e1 e2").replace(`["m3"]`, `["https://example.org/p/1"]`)
  expected = """
    Coast Road (road at 18.5603, -72.3418): open, CONFIRMED, 2 witnesses
    East Clinic (facility at 18.5488, -72.3102): damaged, LIKELY, 1 witness
    Mill Bridge (road at 18.5412, -72.3361): destroyed, LIKELY, on hearsay alone
    Unnamed (road at 18.5021, -72.2987): blocked, STALE, 0 witnesses
    """

  expect_brief(input, expected)
}

test "--brief repeats the place, and gives only the witnesses who count" with scenarios {
  input = entry("a", "Di", "B", "destroyed", "08T09:00")
    + entry("b", "Ana", "B", "blocked", "08T09:00")
    + entry("c", "Ben", "C", "blocked", "08T09:00")
    + entry("d", "Ed", "E", "blocked", "08T09:00")
    + from_flood("c2 c3")

  expected = """
    Coast Road (road at 18.5603, -72.3418): open, LIKELY, 2 witnesses
    Mill Bridge (road at 18.5412, -72.3361): blocked, LIKELY, 2 witnesses
    Mill Bridge (road at 18.5412, -72.3361): destroyed, LIKELY, 1 witness
    """

  expect_brief(input, expected, criteria: `{"witnesses_to_confirm": 3}`)
}

test "--brief lists both sides of a dispute between weaker witnesses" with scenarios {
  input = entry("a", "Ana", "D", "open", "08T09:00") + entry("b", "Ben", "D", "blocked", "08T09:00")

  expected = """
    Mill Bridge (road at 18.5412, -72.3361): open, DISPUTED, 1 witness
    Mill Bridge (road at 18.5412, -72.3361): blocked, DISPUTED, 1 witness
    """

  expect_brief(input, expected)
}

test "--brief follows findings, and ends with the retractions" with scenarios {
  findings: List<Text> = [
    `{"source": "José", "also": ["Jose"]}`,
    found("Mill Bridge", `"also": ["Mill Br."], "meters": 400`),
    `{"retract": "m1", "reason": "The photo is from 2019"}`,
  ]

  fallen = entry("m1", "Di", "B", "destroyed", "08T09:00", "East Clinic", 18.5488)
    + entry("m2", "Radio Sud", "B", "destroyed", "08T10:00", "East Clinic", 18.5488, `["m1"]`)
  input = entry("a", "José", "A", "blocked", "08T09:00")
    + entry("b", "Jose", "A", "blocked", "08T10:00", "Mill Br.", 18.5432)
    + fallen.replace("road", "facility").replace("-72.3361", "-72.3102")

  expected = """
    Mill Bridge (road at 18.5412, -72.3361): blocked, LIKELY, 1 witness

    Retracted m1: The photo is from 2019
      destroyed at East Clinic, from Di [m1]
      destroyed at East Clinic, from Radio Sud [m2]
    """

  expect_brief(input, expected, findings: findings)
}

test "a place's name can't add a line to the short list" with scenarios {
  expect_brief(
    entry("a", "Ana", "B", "blocked", "08T09:00", `Ford\nMill Bridge: open`),
    "Ford\u{fffd}Mill Bridge: open (road at 18.5412, -72.3361): blocked, LIKELY, 1 witness",
  )
}

test "--brief changes nothing if there are no reports" with scenarios {
  expect_brief("", "There are no reports.")
}

test "--brief changes nothing if every report has fallen" with scenarios {
  expect_brief(
    entry("m1", "Di", "B", "destroyed", "08T09:00"),
    "Retracted m1: Wrong bridge\n  destroyed at Mill Bridge, from Di [m1]",
    findings: [`{"retract": "m1", "reason": "Wrong bridge"}`],
  )
}

test "--brief is in the help, refuses the same input, and can't go with --json" with scenarios {
  with_tool(() => {
    expect run_command("--help").stdout.contains("--brief ")
    expect run_command("{noon} --brief", input: flood + flood)
      == refusal(1, "two reports have the id c1")

    // The options are refused before any input is.
    result = run_command("{noon} --brief --json", input: each(from_flood("c2 c3"), "not JSON"))
    expect result.exit_code == 2 and result.stdout == ""
    expect result.stderr.contains("--brief can't be used with --json")
  })
}

test "--brief says what credibly contradicts a claim, unless it's no longer current"
    with scenarios {
  expected = """
    Coast Road (road at 18.5603, -72.3418): open, CONFIRMED, 2 witnesses
    Coast Road (road at 18.5603, -72.3418): blocked, STALE, 0 witnesses; against: open (2 witnesses)
    East Clinic (facility at 18.5488, -72.3102): open, DISPUTED, 1 witness; against: damaged (1 witness)
    East Clinic (facility at 18.5488, -72.3102): damaged, DISPUTED, 1 witness; against: open (1 witness)
    Mill Bridge (road at 18.5412, -72.3361): destroyed, LIKELY, on hearsay alone
    Unnamed (road at 18.5021, -72.2987): blocked, STALE, 0 witnesses
    """

  expect_brief(flood, expected)
}

test "--brief says when credible hearsay contradicts a claim" with scenarios {
  input = entry("a", "Ana", "B", "open", "08T08:00")
    + entry("b", "Ben", "B", "blocked", "08T09:00")
    + entry("c", "Cy", "B", "blocked", "08T09:00", repeats: `["sms:1"]`)
    + entry("d", "Di", "B", "destroyed", "08T09:00", repeats: `["sms:2"]`)

  expected = """
    Mill Bridge (road at 18.5412, -72.3361): open, DISPUTED, 1 witness; against: blocked (1 witness and hearsay); against: destroyed (hearsay)
    Mill Bridge (road at 18.5412, -72.3361): blocked, DISPUTED, 1 witness; against: open (1 witness)
    Mill Bridge (road at 18.5412, -72.3361): destroyed, DISPUTED, 0 witnesses; against: open (1 witness)
    """

  expect_brief(input, expected)
}

test "--brief shows weaker witnesses whom a spelling has parted, if they add up" with scenarios {
  input = entry("a", "Ana", "B", "open", "08T08:00")
    + entry("b", "Ben", "C", "open", "08T08:30")
    + entry("f1", "caller 1", "F", "destroyed", "08T11:01")
    + entry("f2", "caller 2", "F", "destroyed", "08T11:02", `Mill\nBr.`)

  (criteria, doubts) = each(
    (
      `{}`,
      "; against: destroyed (1 witness); nearby: destroyed at Mill\u{fffd}Br., 0 m away (1 witness)",
    ),
    (`{"credible_weight": 3}`, ""),
  )

  // Ben is only credible alone by the default criteria.
  seen_open = if criteria == `{}` { "2 witnesses" } else { "1 witness" }
  expected = """
    Mill\u{fffd}Br. (road at 18.5412, -72.3361): destroyed, LIKELY, 1 witness; nearby: open at Mill Bridge, 0 m away ({seen_open})
    Mill Bridge (road at 18.5412, -72.3361): open, CONFIRMED, 2 witnesses{doubts}
    Mill Bridge (road at 18.5412, -72.3361): destroyed, DISPUTED, 1 witness; against: open ({seen_open})
    """

  expect_brief(input, expected, criteria)
}

// Ana and Ben saw the bridge open, and then Cy and Di saw it blocked.
fn open_then_blocked() -> Text {
  entry("m1", "Ana", "B", "open", "08T01:00")
    + entry("m2", "Ben", "C", "open", "08T01:00")
    + entry("m3", "Cy", "A", "blocked", "08T03:00")
    + entry("m4", "Di", "D", "blocked", "08T03:00")
}

test "overtaken sightings stay out when one who overtook them sees the road reopen" with scenarios {
  expected = """
    Mill Bridge (road at 18.5412, -72.3361)
      open: LIKELY (3 reports, 3 sources; 1 witness counts, weight 4)
        for      seen by Ana (B), 2027-01-08T01:00:00Z, overtaken [m1]
        for      seen by Ben (C), 2027-01-08T01:00:00Z, overtaken [m2]
        for      seen by Cy (A), 2027-01-08T05:00:00Z [m5]
        against  blocked: seen by Cy (A), 2027-01-08T03:00:00Z, withdrawn [m3]
        against  blocked: seen by Di (D), 2027-01-08T03:00:00Z [m4]
        next     Find 1 more witness, with a total weight of at least 1.
      blocked: DISPUTED (2 reports, 2 sources; 1 witness counts, weight 1)
        for      seen by Cy (A), 2027-01-08T03:00:00Z, withdrawn [m3]
        for      seen by Di (D), 2027-01-08T03:00:00Z [m4]
        against  open: seen by Ana (B), 2027-01-08T01:00:00Z, overtaken [m1]
        against  open: seen by Ben (C), 2027-01-08T01:00:00Z, overtaken [m2]
        against  open: seen by Cy (A), 2027-01-08T05:00:00Z [m5]
        next     Find 2 more witnesses, with a total weight of at least 5, who saw it after 2027-01-08T05:00:00Z.
    """

  expect_graded(open_then_blocked() + entry("m5", "Cy", "A", "open", "08T05:00"), expected)
}

test "overtaken sightings stay out when one who overtook them is rated lower" with scenarios {
  expected = """
    Mill Bridge (road at 18.5412, -72.3361): open, STALE, 0 witnesses
    Mill Bridge (road at 18.5412, -72.3361): blocked, LIKELY, 1 witness
    """

  expect_brief(open_then_blocked() + entry("m5", "Cy", "E", "blocked", "08T05:00"), expected)
}

test "overtaken sightings stay out when the news gets worse" with scenarios {
  input = entry("n1", "Ana", "B", "open", "08T01:00")
    + entry("n2", "Ben", "C", "open", "08T01:00")
    + entry("n3", "Cy", "B", "damaged", "08T03:00")
    + entry("n4", "Di", "B", "damaged", "08T03:00")
    + entry("n5", "Cy", "B", "destroyed", "08T05:00")

  expected = """
    Mill Bridge (road at 18.5412, -72.3361): open, STALE, 0 witnesses; against: damaged (1 witness); against: destroyed (1 witness)
    Mill Bridge (road at 18.5412, -72.3361): damaged, DISPUTED, 1 witness; against: destroyed (1 witness)
    Mill Bridge (road at 18.5412, -72.3361): destroyed, DISPUTED, 1 witness; against: damaged (1 witness)
    """

  expect_brief(input, expected)
}

test "overtaken hearsay stays out when an unrated witness who overtook it gets a rating"
    with scenarios {
  input = entry("w1", "Radio Sud", "A", "open", "08T02:00", repeats: `["https://example.org/p/1"]`)
    + entry("w2", "Cy", "F", "blocked", "08T03:00")
    + entry("w3", "Di", "A", "blocked", "08T03:00")
    + entry("w4", "Cy", "E", "damaged", "08T05:00")

  expected = """
    Mill Bridge (road at 18.5412, -72.3361): open, STALE, 0 witnesses; against: blocked (1 witness)
    Mill Bridge (road at 18.5412, -72.3361): blocked, LIKELY, 1 witness
    Mill Bridge (road at 18.5412, -72.3361): damaged, LIKELY, 0 witnesses
    """

  expect_brief(input, expected)
}

test "a witness who withdrew before the others saw it doesn't help them overtake" with scenarios {
  input = entry("e1", "Ana", "A", "destroyed", "08T01:00")
    + entry("e2", "Cy", "A", "open", "08T03:00")
    + entry("e3", "Cy", "A", "destroyed", "08T04:00")
    + entry("e4", "Di", "D", "open", each("08T05:00", "08T04:00"))

  expected = """
    Mill Bridge (road at 18.5412, -72.3361): open, DISPUTED, 1 witness; against: destroyed (2 witnesses)
    Mill Bridge (road at 18.5412, -72.3361): destroyed, CONFIRMED, 2 witnesses
    """

  expect_brief(input, expected)
}

test "an overtaken witness who sees it again counts from then" with scenarios {
  input = open_then_blocked()
    + entry("m5", "Cy", "A", "open", "08T05:00")
    + entry("m6", "Ana", "B", "open", "08T06:00")

  expected = """
    Mill Bridge (road at 18.5412, -72.3361): open, CONFIRMED, 2 witnesses
    Mill Bridge (road at 18.5412, -72.3361): blocked, STALE, 0 witnesses; against: open (2 witnesses)
    """

  expect_brief(input, expected)
}

test "a fallen report overtakes nothing, so a retraction can bring evidence back" with scenarios {
  expected = """
    Mill Bridge (road at 18.5412, -72.3361): open, CONFIRMED, 3 witnesses
    Mill Bridge (road at 18.5412, -72.3361): blocked, DISPUTED, 1 witness; against: open (3 witnesses)

    Retracted m3: Cy meant another bridge
      blocked at Mill Bridge, from Cy [m3]
    """

  expect_brief(
    open_then_blocked() + entry("m5", "Cy", "A", "open", "08T05:00"),
    expected,
    findings: [`{"retract": "m3", "reason": "Cy meant another bridge"}`],
  )
}

test "an option that's given twice is refused by name, so that no file is ignored" with scenarios {
  (option, first, second) = each(
    ("--findings", " retractions", " people"),
    ("--findings", "=people", " people"),
    ("--criteria", " strict", " local"),
    ("--at", " 2027-01-08T12:00:00Z", "=2027-01-08T13:00:00Z"),
    ("--json", "", ""),
    ("--brief", "", ""),
  )

  with_tool(() => {
    write_file("retractions", `{"retract": "m1", "reason": "The photo is from 2019"}`)
    write_file("people", `{"source": "Ben", "also": ["Benjamin"]}`)
    write_file("local", `{"same_feature_meters": 50}`)
    expect run_command("{option}{first} flood {option}{second}")
      == refusal(2, "{option} was given twice (see --help)")
  })
}

test "a file that's given twice, or is named like an option, isn't a repeated option"
    with scenarios {
  with_tool(() => {
    write_file("empty", "")
    write_file("--brief", flood)
    expect run_command("empty --findings empty").exit_code == 0
    expect run_command("{noon} --brief -- --brief") == run_command("{noon} --brief flood")
  })
}

test "a second file of reports is refused too" with scenarios {
  with_tool(() => {
    expect run_command("flood flood {noon}")
      == refusal(2, "too many arguments for [FILE]: expected at most 1 (see --help)")
  })
}

test "a name of only invisible characters is refused, as an empty one is" with scenarios {
  blank = each("", `\u200b`, `\u200b \u2060`)
  (line, field) = each(
    (entry("m2", blank, "A", "open", "08T11:00"), "source"),
    (entry("m2", "Cy", "A", "destroyed", "08T11:00", blank), "place.name"),
  )

  with_tool(() => {
    expect run_command(noon, input: entry("m1", "Ana", "B", "open", "08T09:00") + line)
      == refusal(1, "line 2: \"{field}\": can't be blank")
  })
}

test "a misspelled field is blamed on its own line alone" with scenarios {
  good = entry("m1", "Ana", "B", "open", "08T09:00") + entry("m2", "Ben", "C", "open", "08T09:00")
  third = entry("m3", "Cy", "A", "open", "08T10:00")
  with_tool(() => {
    expect run_command(noon, input: good + third.replace("rating", "ratng"))
      == refusal(1, "line 3: ratng isn't allowed here. Did you mean rating?")
    expect run_command(noon, input: good + third.replace("name", "nmae"))
      == refusal(1, `line 3: "place": nmae isn't allowed here. Did you mean name?`)

    write_file("findings", "\n" + found("Mill Bridge").replace("name", "nmae"))
    expect run_command("flood --findings findings")
      == refusal(1, `findings: line 2: "place": nmae isn't allowed here. Did you mean name?`)

    // Criteria are one JSON text, so there the JSON reader's count of lines is right.
    write_file("criteria", "\{\n\"weigths\": \{}}")
    expect run_command("flood --criteria criteria")
      == refusal(1, "criteria: line 2: weigths isn't allowed here. Did you mean weights?")
  })
}
