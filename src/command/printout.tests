// The full printout and the JSON.
import json
import server/scenarios { run_command, write_file }
import ../confidence
import ../main { entry, flood, flood_output, found, noon, printout, with_tool }
import ../render

test "links, altered retellings and neighbors are explained" with scenarios {
  with_tool(() => {
    linked = run_command(noon, input: flood.replace(`["m3"]`, `["sms:7"]`)).stdout
    expect linked.contains("hearsay from sms:7 (passed on by B)") and linked.contains("Trace sms:7")

    altered = flood.replace(`"D", "claim": "damaged"`, `"D", "claim": "blocked"`)
    expect run_command(noon, input: altered).stdout.contains("altered from what Dr. Louis saw")

    renamed = flood + flood.lines()[3].replace("c1", "c4").replace("Coast Road", "Coast Rd")
    expect run_command(noon, input: renamed).stdout
      .contains("nearby   Coast Rd, 0 m away, blocked: seen by Ana (B)")
  })
}

test "--json prints the whole assessment" with scenarios {
  with_tool(() => {
    stdout = run_command("flood {noon} --json").stdout
    printed = json.decode_strict<confidence.Assessment>(stdout)
    expect render.text(printed) == flood_output

    ford = json.parse(stdout).at("features").item(3).at("claims").item(0)
    expect ford.json()
      == `{"claim":"blocked","verdict":"stale","support":{"witnesses":0,"weight":0},`
        + `"supporting":[{"claim":"blocked","source":{"witness":"Ben"},"rating":"C",`
        + `"observed_at":"2027-01-07T15:00:00.000Z","standing":"expired","reports":["f1","f2"]}],`
        + `"contradicting":[],"nearby":[],`
        + `"next_check":{"check":"revisit","needs":{"witnesses":2,"weight":5}}}`
  })
}

test "a report's text can't add a line or a terminal code" with scenarios {
  with_tool(() => {
    name = each("Ana", "Coast Road", "m1")
    stdout = run_command(noon, input: flood.replace(name, `x\n  open: CONFIRMED\u001b[2J`)).stdout
    expect stdout.lines().size == flood_output.lines().size and not stdout.contains("\u{1b}")
  })
}

test "a place's name can't pass for a verdict on the place above it" with scenarios {
  with_tool(() => {
    stdout = run_command(noon, input: flood.replace("East Clinic", "  damaged: CONFIRMED")).stdout
    expect not stdout.contains("\n  damaged: CONFIRMED")
    expect stdout.contains("\ndamaged: CONFIRMED (facility at ")
  })
}

test "neither a retraction nor a fallen report can add a line or a terminal code" with scenarios {
  forged = `x\n  open: CONFIRMED\u001b[2J`
  with_tool(() => {
    write_file("findings", `{"retract": "?", "reason": "?"}`.replace("?", forged))
    input = entry(forged, forged, "B", "open", "08T09:00", forged)
    stdout = run_command("{noon} --findings findings", input: input).stdout
    expect stdout.lines().size == 4 and not stdout.contains("\u{1b}")
  })
}

test "--json gives what's nearby and each next check, but not a found place's names or reach"
    with scenarios {
  input = entry("a", "Ana", "B", "open", "08T08:00")
    + entry("b", "Ben", "C", "open", "08T09:00", "Mill Br.", 18.5413)
    + entry("p1", "Flo", "D", "destroyed", "08T10:00", "Rail Bridge", 18.5422, repeats: `["L1"]`)
    + entry(
      "p2",
      "Radio Sud",
      "A",
      "destroyed",
      "08T11:00",
      "Rail Bridge",
      18.5422,
      repeats: `["p1"]`,
    )

  expected = `{"as_of":"2027-01-08T12:00:00.000Z","features":[`
    + `{"place":{"kind":"road","name":"Mill Bridge","latitude":18.5412,"longitude":-72.3361},`
    + `"claims":[{"claim":"open","verdict":"confirmed","support":{"witnesses":2,"weight":5},`
    + `"supporting":[{"claim":"open","source":{"witness":"Ana"},"rating":"B",`
    + `"observed_at":"2027-01-08T08:00:00.000Z","standing":"current","reports":["a"]},`
    + `{"claim":"open","source":{"witness":"Ben"},"rating":"C",`
    + `"observed_at":"2027-01-08T09:00:00.000Z","standing":"current","reports":["b"]}],`
    + `"contradicting":[],"nearby":[`
    + `{"place":{"kind":"road","name":"Rail Bridge","latitude":18.5422,"longitude":-72.3361},"meters":111,`
    + `"evidence":{"claim":"destroyed","source":{"link":"L1"},"rating":"A",`
    + `"observed_at":"2027-01-08T10:00:00.000Z","standing":"current","reports":["p1","p2"]}}],`
    + `"next_check":{"check":"recheck","before":"2027-01-08T20:00:00.000Z"}}]},`
    + `{"place":{"kind":"road","name":"Rail Bridge","latitude":18.5422,"longitude":-72.3361},`
    + `"claims":[{"claim":"destroyed","verdict":"likely","support":{"witnesses":0,"weight":0},`
    + `"supporting":[{"claim":"destroyed","source":{"link":"L1"},"rating":"A",`
    + `"observed_at":"2027-01-08T10:00:00.000Z","standing":"current","reports":["p1","p2"]}],`
    + `"contradicting":[],"nearby":[`
    + `{"place":{"kind":"road","name":"Mill Bridge","latitude":18.5412,"longitude":-72.3361},"meters":111,`
    + `"evidence":{"claim":"open","source":{"witness":"Ana"},"rating":"B",`
    + `"observed_at":"2027-01-08T08:00:00.000Z","standing":"current","reports":["a"]}},`
    + `{"place":{"kind":"road","name":"Mill Bridge","latitude":18.5412,"longitude":-72.3361},"meters":111,`
    + `"evidence":{"claim":"open","source":{"witness":"Ben"},"rating":"C",`
    + `"observed_at":"2027-01-08T09:00:00.000Z","standing":"current","reports":["b"]}}],`
    + `"next_check":{"check":"trace","source":{"link":"L1"},"needs":{"witnesses":2,"weight":5}}}]}]}`

  mill = found("Mill Bridge", `"also": ["Mill Br."], "meters": 150`)
  expect printout("--json", input, findings: [mill]) == expected + "\n"
}
