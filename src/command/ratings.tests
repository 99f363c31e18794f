// Which rating a witness who is entered as F takes.
import server/scenarios
import ../main { entry, expect_after_calls, expect_graded }

test "a witness who is entered again as F still disputes a claim" with scenarios {
  calls = [
    entry("c1", "Cy", "A", "destroyed", "08T09:00"),
    entry("c2", "Cy", "F", "destroyed", "08T09:10"),
  ]

  expected = """
    Mill Bridge (road at 18.5412, -72.3361)
      open: DISPUTED (2 reports, 2 sources; 2 witnesses count, weight 5)
        for      seen by Ana (B), 2027-01-08T08:00:00Z [a]
        for      seen by Ben (C), 2027-01-08T08:30:00Z [b]
        against  destroyed: seen by Cy (A), 2027-01-08T09:10:00Z [c1, c2]
        next     Find 2 more witnesses, with a total weight of at least 5, who saw it after 2027-01-08T09:10:00Z.
      destroyed: DISPUTED (2 reports, 1 source; 1 witness counts, weight 4)
        for      seen by Cy (A), 2027-01-08T09:10:00Z [c1, c2]
        against  open: seen by Ana (B), 2027-01-08T08:00:00Z [a]
        against  open: seen by Ben (C), 2027-01-08T08:30:00Z [b]
        next     Find 1 more witness, with a total weight of at least 1, who saw it after 2027-01-08T08:30:00Z.
    """

  expect_after_calls(calls, expected)
}

test "a witness keeps their rating for another claim, and is shown nearby with it" with scenarios {
  calls = [
    entry("c1", "Cy", "A", "damaged", "08T09:00", "Mill Br."),
    entry("c2", "Cy", "F", "destroyed", "08T09:10", "Mill Br."),
  ]

  expected = """
    Mill Br. (road at 18.5412, -72.3361)
      damaged: STALE (1 report, 1 source; 0 witnesses count, weight 0)
        for      seen by Cy (A), 2027-01-08T09:00:00Z, withdrawn [c1]
        against  destroyed: seen by Cy (A), 2027-01-08T09:10:00Z [c2]
        nearby   Mill Bridge, 0 m away, open: seen by Ana (B), 2027-01-08T08:00:00Z [a]
        nearby   Mill Bridge, 0 m away, open: seen by Ben (C), 2027-01-08T08:30:00Z [b]
        next     Check the claims against it, which are still current.
      destroyed: LIKELY (1 report, 1 source; 1 witness counts, weight 4)
        for      seen by Cy (A), 2027-01-08T09:10:00Z [c2]
        against  damaged: seen by Cy (A), 2027-01-08T09:00:00Z, withdrawn [c1]
        nearby   Mill Bridge, 0 m away, open: seen by Ana (B), 2027-01-08T08:00:00Z [a]
        nearby   Mill Bridge, 0 m away, open: seen by Ben (C), 2027-01-08T08:30:00Z [b]
        next     Find 1 more witness, with a total weight of at least 1.

    Mill Bridge (road at 18.5412, -72.3361)
      open: CONFIRMED (2 reports, 2 sources; 2 witnesses count, weight 5)
        for      seen by Ana (B), 2027-01-08T08:00:00Z [a]
        for      seen by Ben (C), 2027-01-08T08:30:00Z [b]
        nearby   Mill Br., 0 m away, destroyed: seen by Cy (A), 2027-01-08T09:10:00Z [c2]
        next     Look again before 2027-01-08T20:00:00Z.
    """

  expect_after_calls(calls, expected)
}

test "F takes a witness's latest known rating, even if it's lower" with scenarios {
  calls = [
    entry("c1", "Cy", "A", "destroyed", "08T09:00"),
    entry("c2", "Cy", "D", "destroyed", "08T09:05"),
    entry("c3", "Cy", "F", "destroyed", "08T09:10"),
    entry("d1", "Di", "E", "destroyed", "08T09:20"),
    entry("d2", "Di", "F", "destroyed", "08T09:30"),
  ]

  expected = """
    Mill Bridge (road at 18.5412, -72.3361)
      open: CONFIRMED (2 reports, 2 sources; 2 witnesses count, weight 5)
        for      seen by Ana (B), 2027-01-08T08:00:00Z [a]
        for      seen by Ben (C), 2027-01-08T08:30:00Z [b]
        against  destroyed: seen by Cy (D), 2027-01-08T09:10:00Z [c1, c2, c3]
        against  destroyed: seen by Di (E), 2027-01-08T09:30:00Z [d1, d2]
        next     Look again before 2027-01-08T20:00:00Z.
      destroyed: DISPUTED (5 reports, 2 sources; 1 witness counts, weight 1)
        for      seen by Cy (D), 2027-01-08T09:10:00Z [c1, c2, c3]
        for      seen by Di (E), 2027-01-08T09:30:00Z [d1, d2]
        against  open: seen by Ana (B), 2027-01-08T08:00:00Z [a]
        against  open: seen by Ben (C), 2027-01-08T08:30:00Z [b]
        next     Find 1 more witness, with a total weight of at least 4, who saw it after 2027-01-08T08:30:00Z.
    """

  expect_after_calls(calls, expected)
}

test "a repost, or a report at another feature, lends no rating" with scenarios {
  input = entry("e1", "Ed", "F", "blocked", "08T09:00")
    + entry("e2", "Ed", "A", "blocked", "08T09:30", repeats: `["e1"]`)
    + entry("e3", "Ed", "A", "open", "08T08:00", "Coast Road", latitude: 18.5603)

  expected = """
    Coast Road (road at 18.5603, -72.3361)
      open: LIKELY (1 report, 1 source; 1 witness counts, weight 4)
        for      seen by Ed (A), 2027-01-08T08:00:00Z [e3]
        next     Find 1 more witness, with a total weight of at least 1.

    Mill Bridge (road at 18.5412, -72.3361)
      blocked: LIKELY (2 reports, 1 source; 1 witness counts, weight 1)
        for      seen by Ed (F), 2027-01-08T09:00:00Z [e1, e2]
        next     Find 1 more witness, with a total weight of at least 4.
    """

  expect_graded(input, expected)
}

test "of equally late reports, the first named one gives the rating that overtakes" with scenarios {
  input = entry("a", "Ana", "B", "open", "08T01:00")
    + entry("c1", "Cy", "E", "blocked", "08T03:00", none)
    + entry("c2", "Cy", "A", "blocked", "08T03:00")
    + entry("c3", "Cy", "E", "blocked", "08T03:00")
    + entry("d", "Di", "D", "blocked", "08T03:00")

  expected = """
    Mill Bridge (road at 18.5412, -72.3361)
      open: STALE (1 report, 1 source; 0 witnesses count, weight 0)
        for      seen by Ana (B), 2027-01-08T01:00:00Z, overtaken [a]
        against  blocked: seen by Cy (A), 2027-01-08T03:00:00Z [c2, c3, c1]
        against  blocked: seen by Di (D), 2027-01-08T03:00:00Z [d]
        next     Check the claims against it, which are still current.
      blocked: CONFIRMED (4 reports, 2 sources; 2 witnesses count, weight 5)
        for      seen by Cy (A), 2027-01-08T03:00:00Z [c2, c3, c1]
        for      seen by Di (D), 2027-01-08T03:00:00Z [d]
        against  open: seen by Ana (B), 2027-01-08T01:00:00Z, overtaken [a]
        next     Look again before 2027-01-08T15:00:00Z.
    """

  expect_graded(input, expected)
}
