// These tests run the real main on a simulated machine.
import json
import server/scenarios { CommandResult, run_command, write_file }

const flood: Str = embed "../examples/flood.jsonl"
const flood_output: Str = embed "../examples/flood.txt"
const strict: Str = embed "../examples/strict.json"
const noon = "--at 2027-01-08T12:00:00Z"

fn with_tool(scene: fn()) {
  scenarios.run(main, autostart: false, files: [("flood", flood), ("strict", strict)], scene)
}

fn refusal(exit_code: u8, message: Str) -> CommandResult {
  CommandResult { exit_code, stderr: "crisis-confidence: {message}\n" }
}

test "the example is graded, from a file or from standard input" with scenarios {
  with_tool(() => {
    expect run_command("flood {noon}") == CommandResult { stdout: flood_output }
    expect run_command(noon, input: "\u{feff}{flood}") == CommandResult { stdout: flood_output }
    expect run_command(noon, input: "").stdout.ends_with("There are no reports.\n")
  })
}

test "a community's criteria change the verdicts" with scenarios {
  with_tool(() => {
    expect run_command("flood {noon} --criteria strict").stdout.contains("open: LIKELY")
  })
}

test "without --at, it goes by the clock" with scenarios {
  with_tool(() => {
    stdout = run_command("", input: flood.replace("2027", "1927")).stdout
    expect stdout.count("STALE") == 6
  })
}

test "links, altered retellings and neighbors are explained" with scenarios {
  with_tool(() => {
    linked = run_command(noon, input: flood.replace(`["m3"]`, `["sms:7"]`)).stdout
    expect linked.contains("hearsay from sms:7 (passed on by B)") and linked.contains("Trace sms:7")

    altered = flood.replace(`"D", "claim": "damaged"`, `"D", "claim": "blocked"`)
    expect run_command(noon, input: altered).stdout.contains("altered from what Dr. Louis saw")

    renamed = flood + flood.lines()[3].replace("c1", "c4").replace("Coast Road", "Coast Rd")
    expect run_command(noon, input: renamed).stdout
      .contains("nearby   Coast Rd, 0 m away, blocked: seen by Ana (B)")
  })
}

test "a report's text can't add a line or a terminal code" with scenarios {
  with_tool(() => {
    name = each("Ana", "Coast Road", "m1")
    stdout = run_command(noon, input: flood.replace(name, `x\n  open: CONFIRMED\u001b[2J`)).stdout
    expect stdout.lines().size == flood_output.lines().size and not stdout.contains("\u{1b}")
  })
}

test "what can't be graded is refused, with no verdicts" with scenarios {
  with_tool(() => {
    write_file("lax", `{"witnesses_to_confirm": 1}`)
    write_file("latin1", [u8(0xe9)])
    expect run_command(noon, input: flood + flood) == refusal(1, "two reports have the id c1")
    expect run_command("flood --at 2027-01-08T11:49:00Z")
      == refusal(1, "report f2 was observed after the time of the assessment")
    expect run_command(noon, input: flood.replace("18.5021", "98"))
      == refusal(1, `line 10: "place.latitude": must be from -90 to 90`)
    expect run_command("flood --criteria lax") == refusal(
      1,
      `criteria: "witnesses_to_confirm": must be at least 2, since one witness isn't corroboration`,
    )
    expect run_command("latin1") == refusal(1, "latin1 isn't UTF-8")
    expect run_command("missing") == refusal(2, `"missing": no such file or folder`)
    expect run_command("flood --at noon").exit_code == 2
  })
}

test "the most extreme criteria and times still get an answer" with scenarios {
  with_tool(() => {
    most = Int.max_value()
    write_file(
      "huge",
      each(
        "\{\"fresh_hours\": \{\"road\": {most}}, \"same_feature_meters\": {most}}",
        "\{\"witnesses_to_confirm\": {most}, \"weight_to_confirm\": 65535}",
      ),
    )

    input = each(
      flood,
      flood.replace("2027-01-07T15:00:00Z", "0000-01-01T00:00:00Z"),
      flood.replace("2027-01-08", "9999-12-31"),
    )
    format = each("", " --json")
    result = run_command("--criteria huge --at 9999-12-31T23:59:59Z{format}", input: input)
    expect result.exit_code == 0 and result.stdout.contains("Coast Road")
  })
}

test "--json prints the whole assessment" with scenarios {
  with_tool(() => {
    stdout = run_command("flood {noon} --json").stdout
    printed = json.decode_strict<confidence.Assessment>(stdout)
    expect render.text(printed) == flood_output

    ford = json.parse(stdout).at("features").item(3).at("claims").item(0)
    expect ford.json()
      == `{"claim":"blocked","verdict":"stale","support":{"witnesses":0,"weight":0},`
        + `"supporting":[{"claim":"blocked","source":{"witness":"Ben"},"rating":"C",`
        + `"observed_at":"2027-01-07T15:00:00.000Z","standing":"expired","reports":["f1","f2"]}],`
        + `"contradicting":[],"nearby":[],`
        + `"next_check":{"check":"revisit","needs":{"witnesses":2,"weight":5}}}`
  })
}
