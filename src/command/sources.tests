// Which reports are counted as one source.
import server/scenarios
import ../main { entry, expect_graded }

test "a stray space in a link doesn't make old news fresh" with scenarios {
  input = entry("m1", "Di", "C", "destroyed", "07T09:00")
    + entry("r", "Radio Sud", "A", "destroyed", "08T11:00", repeats: `["m1 "]`)

  expected = """
    Mill Bridge (road at 18.5412, -72.3361)
      destroyed: STALE (2 reports, 1 source; 0 witnesses count, weight 0)
        for      seen by Di (C), 2027-01-07T09:00:00Z, expired [m1, r]
        next     Send 2 more witnesses, with a total weight of at least 5, to look again.
    """

  expect_graded(input, expected)
}

test "ids and links are printed without what's stray, but their case counts" with scenarios {
  input = entry(" p", "Di", "C", "blocked", "07T09:00", repeats: `["\u200bsms-1"]`)
    + entry("q", "Radio Sud", "A", "blocked", "08T11:00", repeats: `[" sms\u200e-1"]`)
    + entry("s", "Flo", "D", "blocked", "08T11:30", repeats: `["SMS-1"]`)

  expected = """
    Mill Bridge (road at 18.5412, -72.3361)
      blocked: LIKELY, on hearsay alone (3 reports, 2 sources; 0 witnesses count, weight 0)
        for      hearsay from sms-1 (passed on by A), 2027-01-07T09:00:00Z, expired [p, q]
        for      hearsay from SMS-1 (passed on by D), 2027-01-08T11:30:00Z [s]
        next     Trace SMS-1 to whoever saw it, and find 2 more witnesses, with a total weight of at least 5.
    """

  expect_graded(input, expected)
}

test "a phone's apostrophe makes no second witness or place" with scenarios {
  input = entry("a", "Jean D'Or", "B", "open", "08T08:00", "Pont d'Ennery")
    + entry("b", "Jean D’Or", "B", "open", "08T09:00", "Pont d'Ennery")
    + entry("c", "Jean D‘Or", "B", "open", "08T09:30", "Pont d’Ennery")

  expected = """
    Pont d'Ennery (road at 18.5412, -72.3361)
      open: LIKELY (3 reports, 1 source; 1 witness counts, weight 3)
        for      seen by Jean D'Or (B), 2027-01-08T09:30:00Z [a, b, c]
        next     Find 1 more witness, with a total weight of at least 2.
    """

  expect_graded(input, expected)
}

test "one person under several names is one witness, who can withdraw and lend a rating"
    with scenarios {
  findings: List<Text> = [
    `{"source": "José", "also": ["Jose", "J. Pierre"]}`,
    `{"source": "Marie", "also": ["Mari"]}`,
  ]

  input = entry("a1", "José", "B", "open", "08T08:00")
    + entry("a2", "jose", "C", "open", "08T09:00")
    + entry("b1", "J. Pierre", "A", "blocked", "08T07:00", "Coast Road", 18.5592)
    + entry("b2", "Jose", "F", "open", "08T10:00", "Coast Road", 18.5592)

  expected = """
    Coast Road (road at 18.5592, -72.3361)
      open: LIKELY (1 report, 1 source; 1 witness counts, weight 4)
        for      seen by José (A), 2027-01-08T10:00:00Z [b2]
        against  blocked: seen by José (A), 2027-01-08T07:00:00Z, withdrawn [b1]
        next     Find 1 more witness, with a total weight of at least 1.
      blocked: STALE (1 report, 1 source; 0 witnesses count, weight 0)
        for      seen by José (A), 2027-01-08T07:00:00Z, withdrawn [b1]
        against  open: seen by José (A), 2027-01-08T10:00:00Z [b2]
        next     Check the claims against it, which are still current.

    Mill Bridge (road at 18.5412, -72.3361)
      open: LIKELY (2 reports, 1 source; 1 witness counts, weight 2)
        for      seen by José (C), 2027-01-08T09:00:00Z [a1, a2]
        next     Find 1 more witness, with a total weight of at least 3.
    """

  expect_graded(input, expected, findings: findings)
}

test "a circle is one source, and a retelling of another claim or place is altered" with scenarios {
  input = entry("a", "Ana", "B", "damaged", "08T08:00")
    + entry("b", "Radio Sud", "A", "destroyed", "08T09:00", repeats: `["a"]`)
    + entry("c1", "Ed", "F", "blocked", "08T06:10", "Coast Road", 18.5603, repeats: `["c3"]`)
    + entry("c2", "Flo", "B", "blocked", "08T08:30", "Coast Road", 18.5603, repeats: `["c1"]`)
    + entry("c3", "Gil", "D", "blocked", "08T11:45", "Coast Road", 18.5603, repeats: `["c2"]`)
    + entry("d", "Di", "C", "damaged", "08T11:00", "Hill Road", 18.5021, repeats: `["a"]`)

  expected = """
    Coast Road (road at 18.5603, -72.3361)
      blocked: LIKELY, on hearsay alone (3 reports, 1 source; 0 witnesses count, weight 0)
        for      hearsay from a circle through c1 (passed on by B), 2027-01-08T06:10:00Z [c1, c2, c3]
        next     Ask the source of c1 who saw it, and find 2 more witnesses, with a total weight of at least 5.

    Hill Road (road at 18.5021, -72.3361)
      damaged: LIKELY, on hearsay alone (1 report, 1 source; 0 witnesses count, weight 0)
        for      altered from what Ana saw (passed on by C), 2027-01-08T08:00:00Z [d]
        next     Ask Ana what they saw, and find 2 more witnesses, with a total weight of at least 5.

    Mill Bridge (road at 18.5412, -72.3361)
      damaged: LIKELY (1 report, 1 source; 1 witness counts, weight 3)
        for      seen by Ana (B), 2027-01-08T08:00:00Z [a]
        against  destroyed: altered from what Ana saw (passed on by A), 2027-01-08T08:00:00Z [b]
        next     Find 1 more witness, with a total weight of at least 2.
      destroyed: DISPUTED (1 report, 1 source; 0 witnesses count, weight 0)
        for      altered from what Ana saw (passed on by A), 2027-01-08T08:00:00Z [b]
        against  damaged: seen by Ana (B), 2027-01-08T08:00:00Z [a]
        next     Find 2 more witnesses, with a total weight of at least 5, who saw it after 2027-01-08T08:00:00Z.
    """

  expect_graded(input, expected)
}

test "a roundup counts under its oldest witness, or else its oldest link" with scenarios {
  input = entry("a", "Ana", "B", "blocked", "08T09:00")
    + entry("b", "Ben", "C", "blocked", "08T08:00")
    + entry("r1", "Radio Sud", "A", "blocked", "08T10:00", repeats: `["a", "b", "L2"]`)
    + entry("r2", "Flo", "D", "blocked", "08T11:00", repeats: `["L1", "L2"]`)

  expected = """
    Mill Bridge (road at 18.5412, -72.3361)
      blocked: CONFIRMED (4 reports, 3 sources; 2 witnesses count, weight 5)
        for      seen by Ben (C), 2027-01-08T08:00:00Z [b, r1]
        for      seen by Ana (B), 2027-01-08T09:00:00Z [a]
        for      hearsay from L2 (passed on by D), 2027-01-08T10:00:00Z [r2]
        next     Look again before 2027-01-08T20:00:00Z.
    """

  expect_graded(input, expected)
}
