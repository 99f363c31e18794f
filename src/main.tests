// Helpers that run the real main on a simulated machine. Its tests are in command/, by subject.
import json
import server/scenarios { CommandResult, run_command, write_file }

pub const flood: Str = embed "../examples/flood.jsonl"
pub const flood_output: Str = embed "../examples/flood.txt"
const strict: Str = embed "../examples/strict.json"
pub const noon = "--at 2027-01-08T12:00:00Z"

pub fn with_tool(scene: fn()) {
  scenarios.run(main, autostart: false, files: [("flood", flood), ("strict", strict)], scene)
}

pub fn refusal(exit_code: u8, message: Str) -> CommandResult {
  CommandResult { exit_code, stderr: "crisis-confidence: {message}\n" }
}

// One line of input, about a road on Mill Bridge's meridian. `at` is a day in January and a time.
pub fn entry(
  id: Str,
  source: Str,
  rating: Str,
  condition: Str,
  at: Str,
  name: Str? = "Mill Bridge",
  latitude: F64 = 18.5412,
  repeats: Str = "[]",
) -> Text {
  named = if name is some(given) { ", \"name\": \"{given}\"" } else { "" }
  place = """
    \{"kind": "road", "latitude": {latitude}, "longitude": -72.3361{named}}
    """

  fields = """
    "id": "{id}", "source": "{source}", "rating": "{rating}", "claim": "{condition}",
    "observed_at": "2027-01-{at}:00Z", "repeats": {repeats}, "place": {place}
    """

  "\{{fields.lines().join(" ")}}\n"
}

// A finding about a place where Mill Bridge is. `rest` has any other fields.
pub fn found(name: Str, rest: Str = "", kind: Str = "road") -> Text {
  place = `{"kind": "KIND", "name": "NAME", "latitude": 18.5412, "longitude": -72.3361}`
  fields = [`"place": ` + place.replace("KIND", kind).replace("NAME", name), rest]
  "\{{fields.filter(it => not it.is_empty()).join(", ")}}"
}

// The example's reports that have these ids, which are separated by spaces.
pub fn from_flood(ids: Str) -> Text {
  flood.lines().filter(line => ids.words().any(id => line.contains("\"id\": \"{id}\""))).join("\n")
    + "\n"
}

// What a run at noon prints, which has to succeed with no complaint. `format` is an option, or
// empty.
pub fn printout(format: Str, input: Str, criteria: Str = `{}`, findings: [Text] = []) -> Text {
  var stdout = ""
  with_tool(() => {
    write_file("criteria", criteria)
    write_file("findings", findings.join("\n"))
    result = run_command("{noon} --criteria criteria --findings findings {format}", input: input)
    expect result.exit_code == 0 and result.stderr == ""
    stdout = result.stdout
  })

  stdout
}

fn as_of_noon(body: Str) -> Text { "As of 2027-01-08T12:00:00Z\n\n{body}\n" }

// Checks both the text and the JSON.
pub fn expect_graded(input: Str, expected: Str, criteria: Str = `{}`, findings: [Text] = []) {
  expect printout("", input, criteria, findings) == as_of_noon(expected)

  printed = printout("--json", input, criteria, findings)
  expect render.text(json.decode_strict<confidence.Assessment>(printed)) == as_of_noon(expected)
}

pub fn expect_brief(input: Str, expected: Str, criteria: Str = `{}`, findings: [Text] = []) {
  expect printout("--brief", input, criteria, findings) == as_of_noon(expected)
}

// Ana and Ben saw Mill Bridge open, and then `calls` came in.
pub fn expect_after_calls(calls: [Text], expected: Str, criteria: Str = `{}`) {
  input = entry("a", "Ana", "B", "open", "08T08:00")
    + entry("b", "Ben", "C", "open", "08T08:30")
    + calls.join("")

  expect_graded(input, expected, criteria)
}
