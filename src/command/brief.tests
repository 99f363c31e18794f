// The short list.
import server/scenarios
import ../main { entry, expect_brief, flood, found, from_flood }

test "--brief gives each claim a line, with its witnesses or that it's hearsay" with scenarios {
  input = from_flood("m1 m2 f1 c2 c3 e1 e2").replace(`["m3"]`, `["https://example.org/p/1"]`)
  expected = """
    Coast Road (road at 18.5603, -72.3418): open, CONFIRMED, 2 witnesses
    East Clinic (facility at 18.5488, -72.3102): damaged, LIKELY, 1 witness
    Mill Bridge (road at 18.5412, -72.3361): destroyed, LIKELY, on hearsay alone
    Unnamed (road at 18.5021, -72.2987): blocked, STALE, 0 witnesses
    """

  expect_brief(input, expected)
}

test "--brief repeats the place, and gives only the witnesses who count" with scenarios {
  input = entry("a", "Di", "B", "destroyed", "08T09:00")
    + entry("b", "Ana", "B", "blocked", "08T09:00")
    + entry("c", "Ben", "C", "blocked", "08T09:00")
    + entry("d", "Ed", "E", "blocked", "08T09:00")
    + from_flood("c2 c3")

  expected = """
    Coast Road (road at 18.5603, -72.3418): open, LIKELY, 2 witnesses
    Mill Bridge (road at 18.5412, -72.3361): blocked, LIKELY, 2 witnesses
    Mill Bridge (road at 18.5412, -72.3361): destroyed, LIKELY, 1 witness
    """

  expect_brief(input, expected, criteria: `{"witnesses_to_confirm": 3}`)
}

test "--brief lists both sides of a dispute between weaker witnesses" with scenarios {
  input = entry("a", "Ana", "D", "open", "08T09:00") + entry("b", "Ben", "D", "blocked", "08T09:00")

  expected = """
    Mill Bridge (road at 18.5412, -72.3361): open, DISPUTED, 1 witness
    Mill Bridge (road at 18.5412, -72.3361): blocked, DISPUTED, 1 witness
    """

  expect_brief(input, expected)
}

test "--brief follows findings, and ends with the retractions" with scenarios {
  findings: List<Text> = [
    `{"source": "José", "also": ["Jose"]}`,
    found("Mill Bridge", `"also": ["Mill Br."], "meters": 400`),
    `{"retract": "m1", "reason": "The photo is from 2019"}`,
  ]

  fallen = entry("m1", "Di", "B", "destroyed", "08T09:00", "East Clinic", 18.5488)
    + entry("m2", "Radio Sud", "B", "destroyed", "08T10:00", "East Clinic", 18.5488, `["m1"]`)
  input = entry("a", "José", "A", "blocked", "08T09:00")
    + entry("b", "Jose", "A", "blocked", "08T10:00", "Mill Br.", 18.5432)
    + fallen.replace("road", "facility").replace("-72.3361", "-72.3102")

  expected = """
    Mill Bridge (road at 18.5412, -72.3361): blocked, LIKELY, 1 witness

    Retracted m1: The photo is from 2019
      destroyed at East Clinic, from Di [m1]
      destroyed at East Clinic, from Radio Sud [m2]
    """

  expect_brief(input, expected, findings: findings)
}

test "a place's name can't add a line to the short list" with scenarios {
  expect_brief(
    entry("a", "Ana", "B", "blocked", "08T09:00", `Ford\nMill Bridge: open`),
    "Ford\u{fffd}Mill Bridge: open (road at 18.5412, -72.3361): blocked, LIKELY, 1 witness",
  )
}

test "--brief changes nothing if there are no reports" with scenarios {
  expect_brief("", "There are no reports.")
}

test "--brief changes nothing if every report has fallen" with scenarios {
  expect_brief(
    entry("m1", "Di", "B", "destroyed", "08T09:00"),
    "Retracted m1: Wrong bridge\n  destroyed at Mill Bridge, from Di [m1]",
    findings: [`{"retract": "m1", "reason": "Wrong bridge"}`],
  )
}

test "--brief says what credibly contradicts a claim, unless it's no longer current"
    with scenarios {
  expected = """
    Coast Road (road at 18.5603, -72.3418): open, CONFIRMED, 2 witnesses
    Coast Road (road at 18.5603, -72.3418): blocked, STALE, 0 witnesses; against: open (2 witnesses)
    East Clinic (facility at 18.5488, -72.3102): open, DISPUTED, 1 witness; against: damaged (1 witness)
    East Clinic (facility at 18.5488, -72.3102): damaged, DISPUTED, 1 witness; against: open (1 witness)
    Mill Bridge (road at 18.5412, -72.3361): destroyed, LIKELY, on hearsay alone
    Unnamed (road at 18.5021, -72.2987): blocked, STALE, 0 witnesses
    """

  expect_brief(flood, expected)
}

test "--brief says when credible hearsay contradicts a claim" with scenarios {
  input = entry("a", "Ana", "B", "open", "08T08:00")
    + entry("b", "Ben", "B", "blocked", "08T09:00")
    + entry("c", "Cy", "B", "blocked", "08T09:00", repeats: `["sms:1"]`)
    + entry("d", "Di", "B", "destroyed", "08T09:00", repeats: `["sms:2"]`)

  expected = """
    Mill Bridge (road at 18.5412, -72.3361): open, DISPUTED, 1 witness; against: blocked (1 witness and hearsay); against: destroyed (hearsay)
    Mill Bridge (road at 18.5412, -72.3361): blocked, DISPUTED, 1 witness; against: open (1 witness)
    Mill Bridge (road at 18.5412, -72.3361): destroyed, DISPUTED, 0 witnesses; against: open (1 witness)
    """

  expect_brief(input, expected)
}

test "--brief shows weaker witnesses whom a spelling has parted, if they add up" with scenarios {
  input = entry("a", "Ana", "B", "open", "08T08:00")
    + entry("b", "Ben", "C", "open", "08T08:30")
    + entry("f1", "caller 1", "F", "destroyed", "08T11:01")
    + entry("f2", "caller 2", "F", "destroyed", "08T11:02", `Mill\nBr.`)

  (criteria, doubts) = each(
    (
      `{}`,
      "; against: destroyed (1 witness); nearby: destroyed at Mill\u{fffd}Br., 0 m away (1 witness)",
    ),
    (`{"credible_weight": 3}`, ""),
  )

  // Ben is only credible alone by the default criteria.
  seen_open = if criteria == `{}` { "2 witnesses" } else { "1 witness" }
  expected = """
    Mill\u{fffd}Br. (road at 18.5412, -72.3361): destroyed, LIKELY, 1 witness; nearby: open at Mill Bridge, 0 m away ({seen_open})
    Mill Bridge (road at 18.5412, -72.3361): open, CONFIRMED, 2 witnesses{doubts}
    Mill Bridge (road at 18.5412, -72.3361): destroyed, DISPUTED, 1 witness; against: open ({seen_open})
    """

  expect_brief(input, expected, criteria)
}

test "--brief counts a neighbor's weaker witness together with its credible hearsay"
    with scenarios {
  input = entry("a", "Ana", "B", "open", "08T08:00")
    + entry("b", "Ben", "C", "open", "08T08:30")
    + entry("f1", "caller 1", "F", "destroyed", "08T11:01")
    + entry("f2", "caller 2", "F", "destroyed", "08T11:02", "Mill Br.")
    + entry("p", "Radio Sud", "B", "destroyed", "08T11:30", "Mill Br.", repeats: `["L1"]`)

  expected = """
    Mill Br. (road at 18.5412, -72.3361): destroyed, LIKELY, 1 witness; nearby: open at Mill Bridge, 0 m away (2 witnesses)
    Mill Bridge (road at 18.5412, -72.3361): open, CONFIRMED, 2 witnesses; against: destroyed (1 witness); nearby: destroyed at Mill Br., 0 m away (1 witness and hearsay)
    Mill Bridge (road at 18.5412, -72.3361): destroyed, DISPUTED, 1 witness; against: open (2 witnesses)
    """

  expect_brief(input, expected)
}
