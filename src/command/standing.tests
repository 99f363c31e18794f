// When evidence stops counting.
import server/scenarios
import ../main { entry, expect_brief, expect_graded, printout }

// Ana and Ben saw the bridge open, and then Cy and Di saw it blocked.
fn open_then_blocked() -> Text {
  entry("m1", "Ana", "B", "open", "08T01:00")
    + entry("m2", "Ben", "C", "open", "08T01:00")
    + entry("m3", "Cy", "A", "blocked", "08T03:00")
    + entry("m4", "Di", "D", "blocked", "08T03:00")
}

test "overtaken sightings stay out when one who overtook them sees the road reopen" with scenarios {
  expected = """
    Mill Bridge (road at 18.5412, -72.3361)
      open: LIKELY (3 reports, 3 sources; 1 witness counts, weight 4)
        for      seen by Ana (B), 2027-01-08T01:00:00Z, overtaken [m1]
        for      seen by Ben (C), 2027-01-08T01:00:00Z, overtaken [m2]
        for      seen by Cy (A), 2027-01-08T05:00:00Z [m5]
        against  blocked: seen by Cy (A), 2027-01-08T03:00:00Z, withdrawn [m3]
        against  blocked: seen by Di (D), 2027-01-08T03:00:00Z [m4]
        next     Find 1 more witness, with a total weight of at least 1.
      blocked: DISPUTED (2 reports, 2 sources; 1 witness counts, weight 1)
        for      seen by Cy (A), 2027-01-08T03:00:00Z, withdrawn [m3]
        for      seen by Di (D), 2027-01-08T03:00:00Z [m4]
        against  open: seen by Ana (B), 2027-01-08T01:00:00Z, overtaken [m1]
        against  open: seen by Ben (C), 2027-01-08T01:00:00Z, overtaken [m2]
        against  open: seen by Cy (A), 2027-01-08T05:00:00Z [m5]
        next     Find 2 more witnesses, with a total weight of at least 5, who saw it after 2027-01-08T05:00:00Z.
    """

  expect_graded(open_then_blocked() + entry("m5", "Cy", "A", "open", "08T05:00"), expected)
}

test "overtaken sightings stay out when one who overtook them is rated lower" with scenarios {
  expected = """
    Mill Bridge (road at 18.5412, -72.3361): open, STALE, 0 witnesses
    Mill Bridge (road at 18.5412, -72.3361): blocked, LIKELY, 1 witness
    """

  expect_brief(open_then_blocked() + entry("m5", "Cy", "E", "blocked", "08T05:00"), expected)
}

test "overtaken sightings stay out when the news gets worse" with scenarios {
  input = entry("n1", "Ana", "B", "open", "08T01:00")
    + entry("n2", "Ben", "C", "open", "08T01:00")
    + entry("n3", "Cy", "B", "damaged", "08T03:00")
    + entry("n4", "Di", "B", "damaged", "08T03:00")
    + entry("n5", "Cy", "B", "destroyed", "08T05:00")

  expected = """
    Mill Bridge (road at 18.5412, -72.3361): open, STALE, 0 witnesses; against: damaged (1 witness); against: destroyed (1 witness)
    Mill Bridge (road at 18.5412, -72.3361): damaged, DISPUTED, 1 witness; against: destroyed (1 witness)
    Mill Bridge (road at 18.5412, -72.3361): destroyed, DISPUTED, 1 witness; against: damaged (1 witness)
    """

  expect_brief(input, expected)
}

test "overtaken hearsay stays out when an unrated witness who overtook it gets a rating"
    with scenarios {
  input = entry("w1", "Radio Sud", "A", "open", "08T02:00", repeats: `["https://example.org/p/1"]`)
    + entry("w2", "Cy", "F", "blocked", "08T03:00")
    + entry("w3", "Di", "A", "blocked", "08T03:00")
    + entry("w4", "Cy", "E", "damaged", "08T05:00")

  expected = """
    Mill Bridge (road at 18.5412, -72.3361): open, STALE, 0 witnesses; against: blocked (1 witness)
    Mill Bridge (road at 18.5412, -72.3361): blocked, LIKELY, 1 witness
    Mill Bridge (road at 18.5412, -72.3361): damaged, LIKELY, 0 witnesses
    """

  expect_brief(input, expected)
}

test "a witness who withdrew before the others saw it doesn't help them overtake" with scenarios {
  input = entry("e1", "Ana", "A", "destroyed", "08T01:00")
    + entry("e2", "Cy", "A", "open", "08T03:00")
    + entry("e3", "Cy", "A", "destroyed", "08T04:00")
    + entry("e4", "Di", "D", "open", each("08T05:00", "08T04:00"))

  expected = """
    Mill Bridge (road at 18.5412, -72.3361): open, DISPUTED, 1 witness; against: destroyed (2 witnesses)
    Mill Bridge (road at 18.5412, -72.3361): destroyed, CONFIRMED, 2 witnesses
    """

  expect_brief(input, expected)
}

test "an overtaken witness who sees it again counts from then" with scenarios {
  input = open_then_blocked()
    + entry("m5", "Cy", "A", "open", "08T05:00")
    + entry("m6", "Ana", "B", "open", "08T06:00")

  expected = """
    Mill Bridge (road at 18.5412, -72.3361): open, CONFIRMED, 2 witnesses
    Mill Bridge (road at 18.5412, -72.3361): blocked, STALE, 0 witnesses; against: open (2 witnesses)
    """

  expect_brief(input, expected)
}

test "a fallen report overtakes nothing, so a retraction can bring evidence back" with scenarios {
  expected = """
    Mill Bridge (road at 18.5412, -72.3361): open, CONFIRMED, 3 witnesses
    Mill Bridge (road at 18.5412, -72.3361): blocked, DISPUTED, 1 witness; against: open (3 witnesses)

    Retracted m3: Cy meant another bridge
      blocked at Mill Bridge, from Cy [m3]
    """

  expect_brief(
    open_then_blocked() + entry("m5", "Cy", "A", "open", "08T05:00"),
    expected,
    findings: [`{"retract": "m3", "reason": "Cy meant another bridge"}`],
  )
}

test "evidence counts for exactly the hours that the criteria give its kind" with scenarios {
  input = entry("a", "Ana", "B", "blocked", "08T06:00", "Coast Road", 18.5603)
    + entry("b", "Ben", "C", "blocked", "08T05:59", "Coast Road", 18.5603).replace(":00Z", ":59Z")
    + entry("c", "Cy", "B", "damaged", "06T07:00", "East Clinic", 18.5488)
      .replace(":00Z", ":00-05:00")
      .replace("road", "facility")
    + entry("d", "Di", "F", "damaged", "07T12:00", "East Clinic", 18.5488)
      .replace("road", "facility")

  expected = """
    Coast Road (road at 18.5603, -72.3361)
      blocked: LIKELY (2 reports, 2 sources; 1 witness counts, weight 3)
        for      seen by Ben (C), 2027-01-08T05:59:59Z, expired [b]
        for      seen by Ana (B), 2027-01-08T06:00:00Z [a]
        next     Find 1 more witness, with a total weight of at least 2.

    East Clinic (facility at 18.5488, -72.3361)
      damaged: CONFIRMED (2 reports, 2 sources; 2 witnesses count, weight 5)
        for      seen by Cy (B), 2027-01-06T12:00:00Z [c]
        for      seen by Di (F), 2027-01-07T12:00:00Z [d]
        next     Look again before 2027-01-08T12:00:00Z.
    """

  criteria = `{"fresh_hours": {"road": 6}, "weights": {"F": 2}}`
  expect_graded(input, expected, criteria)
}

test "a report that's entered late, but was observed earlier, can bring evidence back"
    with scenarios {
  input = entry("a", "Ana", "A", "open", "08T01:00")
    + entry("c1", "Cy", "A", "blocked", "08T03:00")
    + entry("d", "Di", "D", "blocked", "08T05:00")
  late = entry("c2", "Cy", "A", "open", "08T04:00")

  expect printout("", input).contains("seen by Ana (A), 2027-01-08T01:00:00Z, overtaken [a]")
  expect printout("", input + late).contains("seen by Ana (A), 2027-01-08T01:00:00Z [a]")
}

// This is the one exception to the rule in NOTES.md that what's overtaken never counts again.
test "an altered retelling gets its own date back when a roundup leaves it" with scenarios {
  input = entry("b1", "Ben", "B", "blocked", "08T01:00")
    + entry("a1", "Ana", "B", "blocked", "08T02:00")
    + entry("c", "Cy", "B", "blocked", "08T03:00")
    + entry("b2", "Ben", "B", "blocked", "08T06:00")
    + entry("r", "Radio Sud", "A", "open", "08T07:00", repeats: `["a1", "b1"]`)
    + entry("t", "Flo", "A", "open", "08T07:00", repeats: `["b2"]`)
  agrees = entry("a2", "Ana", "B", "open", "08T08:00")

  retelling = "altered from what Ben saw (passed on by A)"
  expect printout("", input).contains("{retelling}, 2027-01-08T01:00:00Z, overtaken [r, t]")
  expect printout("", input + agrees).contains("{retelling}, 2027-01-08T06:00:00Z [t]")
}
