// Which reports a found place takes.
import server/scenarios
import ../main { entry, expect_brief, expect_graded, found }

test "a found place gathers its spellings within reach, and one with no reports isn't listed"
    with scenarios {
  findings: List<Text> = [
    found("Mill Bridge", `"also": ["Mill Br."], "meters": 400`),
    found("East Clinic", kind: "facility"),
  ]

  input = entry("a", "Ana", "B", "open", "08T08:00", latitude: 18.5415)
    + entry("b", "Ben", "C", "open", "08T08:30", "mill bridge", 18.5415)
    + entry("c", "Cy", "A", "destroyed", "08T09:00", "Mill Br.", 18.5444)
    + entry("d", "Di", "B", "blocked", "08T10:00", "Mill Br.", 18.5862)

  expected = """
    Mill Br. (road at 18.5862, -72.3361)
      blocked: LIKELY (1 report, 1 source; 1 witness counts, weight 3)
        for      seen by Di (B), 2027-01-08T10:00:00Z [d]
        next     Find 1 more witness, with a total weight of at least 2.

    Mill Bridge (road at 18.5412, -72.3361)
      open: DISPUTED (2 reports, 2 sources; 2 witnesses count, weight 5)
        for      seen by Ana (B), 2027-01-08T08:00:00Z [a]
        for      seen by Ben (C), 2027-01-08T08:30:00Z [b]
        against  destroyed: seen by Cy (A), 2027-01-08T09:00:00Z [c]
        next     Find 2 more witnesses, with a total weight of at least 5, who saw it after 2027-01-08T09:00:00Z.
      destroyed: DISPUTED (1 report, 1 source; 1 witness counts, weight 4)
        for      seen by Cy (A), 2027-01-08T09:00:00Z [c]
        against  open: seen by Ana (B), 2027-01-08T08:00:00Z [a]
        against  open: seen by Ben (C), 2027-01-08T08:30:00Z [b]
        next     Find 1 more witness, with a total weight of at least 1, who saw it after 2027-01-08T08:30:00Z.
    """

  expect_graded(input, expected, findings: findings)
}

test "a found place's reach draws in unnamed reports, and widens what's nearby" with scenarios {
  input = entry("a", "Ana", "B", "open", "08T08:00")
    + entry("b", "Ben", "C", "open", "08T08:30", none, 18.5385)
    + entry("c", "Cy", "A", "blocked", "08T09:00", "Coast Road", 18.5453)
    + entry("d", "Di", "D", "blocked", "08T09:30", none, 18.5446)
    + entry("e", "Ed", "A", "destroyed", "08T10:00", "Hill Road", 18.5355)

  expected = """
    Coast Road (road at 18.5453, -72.3361)
      blocked: CONFIRMED (2 reports, 2 sources; 2 witnesses count, weight 5)
        for      seen by Cy (A), 2027-01-08T09:00:00Z [c]
        for      seen by Di (D), 2027-01-08T09:30:00Z [d]
        nearby   Mill Bridge, 456 m away, open: seen by Ana (B), 2027-01-08T08:00:00Z [a]
        nearby   Mill Bridge, 456 m away, open: seen by Ben (C), 2027-01-08T08:30:00Z [b]
        next     Look again before 2027-01-08T21:00:00Z.

    Hill Road (road at 18.5355, -72.3361)
      destroyed: LIKELY (1 report, 1 source; 1 witness counts, weight 4)
        for      seen by Ed (A), 2027-01-08T10:00:00Z [e]
        next     Find 1 more witness, with a total weight of at least 1.

    Mill Bridge (road at 18.5412, -72.3361)
      open: CONFIRMED (2 reports, 2 sources; 2 witnesses count, weight 5)
        for      seen by Ana (B), 2027-01-08T08:00:00Z [a]
        for      seen by Ben (C), 2027-01-08T08:30:00Z [b]
        nearby   Coast Road, 456 m away, blocked: seen by Cy (A), 2027-01-08T09:00:00Z [c]
        next     Look again before 2027-01-08T20:00:00Z.
    """

  expect_graded(input, expected, findings: [found("Mill Bridge", `"meters": 400`)])
}

test "an unnamed report that's as near to a found place as to another joins the first by name"
    with scenarios {
  input = entry("a", "Ana", "B", "blocked", "08T08:00", "Coast Road")
    + entry("b", "Ben", "C", "blocked", "08T09:00", none)
    + entry("c", "Cy", "A", "damaged", "08T08:00", "Rail Bridge", 18.5603)
    + entry("d", "Di", "D", "damaged", "08T09:00", none, 18.5603)

  expected = """
    Ash Ford (road at 18.5603, -72.3361): damaged, LIKELY, 1 witness
    Coast Road (road at 18.5412, -72.3361): blocked, CONFIRMED, 2 witnesses
    Rail Bridge (road at 18.5603, -72.3361): damaged, LIKELY, 1 witness
    """

  findings = [found("Mill Bridge"), found("Ash Ford").replace("18.5412", "18.5603")]
  expect_brief(input, expected, findings: findings)
}
