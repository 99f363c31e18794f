// What falls with a retraction, and how it's listed.
import server/scenarios { run_command, write_file }
import ../main { entry, expect_graded, found, noon, with_tool }

test "a retracted report and its reposts fall, and its source's other reports stand"
    with scenarios {
  input = entry("a", "Ana", "B", "open", "08T08:00")
    + entry("b", "Ben", "C", "open", "08T08:30")
    + entry("m1", "Di", "B", "destroyed", "08T09:00")
    + entry("m2", "Radio Sud", "B", "destroyed", "08T10:00", none, repeats: `["m1"]`)
    + entry(
      "m3",
      "@citywatch",
      "C",
      "destroyed",
      "08T11:00",
      repeats: `["m2", "https://t.example/7"]`,
    )
    + entry("n1", "Di", "B", "blocked", "08T09:30", "Coast Road", 18.5592)

  expected = """
    Coast Road (road at 18.5592, -72.3361)
      blocked: LIKELY (1 report, 1 source; 1 witness counts, weight 3)
        for      seen by Di (B), 2027-01-08T09:30:00Z [n1]
        next     Find 1 more witness, with a total weight of at least 2.

    Mill Bridge (road at 18.5412, -72.3361)
      open: CONFIRMED (2 reports, 2 sources; 2 witnesses count, weight 5)
        for      seen by Ana (B), 2027-01-08T08:00:00Z [a]
        for      seen by Ben (C), 2027-01-08T08:30:00Z [b]
        next     Look again before 2027-01-08T20:00:00Z.

    Retracted m1: The photo is from 2019
      destroyed at Mill Bridge, from Di [m1]
      destroyed at Unnamed, from Radio Sud [m2]
      destroyed at Mill Bridge, from @citywatch [m3]
    """

  expect_graded(input, expected, findings: [
    `{"retract": "m1 ", "reason": "The photo is from 2019"}`,
  ])
}

test "a fallen report still dates its link, and is listed once" with scenarios {
  findings: List<Text> = [
    `{"retract": "p1", "reason": "Radio Sud took it down"}`,
    `{"retract": "c3", "reason": "A prank"}`,
    `{"retract": "c2", "reason": "Wrong town"}`,
  ]

  input = entry("p1", "Radio Sud", "B", "destroyed", "07T09:00", repeats: `["L1"]`)
    + entry("p2", "@citywatch", "C", "destroyed", "08T11:00", repeats: `["L1"]`)
    + entry("c1", "Ed", "D", "blocked", "08T08:00", "Coast Road", 18.5592, `["c3"]`)
    + entry("c2", "Flo", "D", "blocked", "08T09:00", "Coast Road", 18.5592, `["c1"]`)
    + entry("c3", "Gil", "B", "blocked", "08T10:00", "Coast Road", 18.5592, `["c2"]`)

  expected = """
    Mill Bridge (road at 18.5412, -72.3361)
      destroyed: STALE (1 report, 1 source; 0 witnesses count, weight 0)
        for      hearsay from L1 (passed on by C), 2027-01-07T09:00:00Z, expired [p2]
        next     Send 2 more witnesses, with a total weight of at least 5, to look again.

    Retracted c2: Wrong town
      blocked at Coast Road, from Ed [c1]
      blocked at Coast Road, from Flo [c2]

    Retracted c3: A prank
      blocked at Coast Road, from Gil [c3]

    Retracted p1: Radio Sud took it down
      destroyed at Mill Bridge, from Radio Sud [p1]
    """

  expect_graded(input, expected, findings: findings)
}

test "a fallen report neither withdraws nor rates, and keeps its own place" with scenarios {
  findings: List<Text> = [
    `{"retract": "c2", "reason": "He was at another bridge"}`,
    found("Mill Bridge", `"also": ["Pont du Moulin", "Mill Br."]`),
    `{"source": "Cyril", "also": ["Cy"]}`,
  ]

  input = entry("a", "Ana", "B", "open", "08T08:00")
    + entry("c1", "Cyril", "F", "destroyed", "08T09:00", "Pont du Moulin", 18.5417)
    + entry("c2", "Cy", "A", "open", "08T10:00", "Mill Br.", 18.5414)

  expected = """
    Mill Bridge (road at 18.5412, -72.3361)
      open: LIKELY (1 report, 1 source; 1 witness counts, weight 3)
        for      seen by Ana (B), 2027-01-08T08:00:00Z [a]
        against  destroyed: seen by Cyril (F), 2027-01-08T09:00:00Z [c1]
        next     Find 1 more witness, with a total weight of at least 2.
      destroyed: DISPUTED (1 report, 1 source; 1 witness counts, weight 1)
        for      seen by Cyril (F), 2027-01-08T09:00:00Z [c1]
        against  open: seen by Ana (B), 2027-01-08T08:00:00Z [a]
        next     Find 1 more witness, with a total weight of at least 4, who saw it after 2027-01-08T08:00:00Z.

    Retracted c2: He was at another bridge
      open at Mill Br., from Cyril [c2]
    """

  expect_graded(input, expected, findings: findings)
}

test "JSON ends with the retractions, if there are any, and nothing says that there are no reports"
    with scenarios {
  findings: List<Text> = [
    `{"retract": "L2", "reason": "A copy of L1"}`,
    `{"retract": "L1", "reason": "The photo is from 2019"}`,
  ]

  input = entry("m2", "Radio Sud", "B", "destroyed", "08T10:00", repeats: `["L2", "L1"]`)
  with_tool(() => {
    write_file("findings", findings.join("\n"))
    expect run_command("{noon} --json", input: "").stdout
      == `{"as_of":"2027-01-08T12:00:00.000Z","features":[]}` + "\n"
    expect run_command("{noon} --findings findings --json", input: input).stdout
      == `{"as_of":"2027-01-08T12:00:00.000Z","features":[],"retracted":[`
        + `{"id":"L1","reason":"The photo is from 2019","reports":[`
        + `{"id":"m2","source":"Radio Sud","rating":"B",`
        + `"place":{"kind":"road","name":"Mill Bridge","latitude":18.5412,"longitude":-72.3361},`
        + `"observed_at":"2027-01-08T10:00:00.000Z","claim":"destroyed","repeats":["L2","L1"]}]},`
        + `{"id":"L2","reason":"A copy of L1","reports":[]}]}`
        + "\n"
  })

  expected = """
    Retracted L1: The photo is from 2019
      destroyed at Mill Bridge, from Radio Sud [m2]

    Retracted L2: A copy of L1
    """

  expect_graded(input, expected, findings: findings)
}
