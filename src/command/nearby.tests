// What's shown from features close by.
import server/scenarios
import ../main { entry, expect_after_calls }

test "weaker witnesses under another spelling are shown, if they're credible together"
    with scenarios {
  calls = [
    entry("f1", "caller 1", "F", "destroyed", "08T11:01", "Mill Br."),
    entry("f2", "caller 2", "F", "destroyed", "08T11:02", "Mill Br."),
    entry("f3", "caller 3", "F", "destroyed", "08T11:03", "Mill Br."),
    entry("f4", "caller 4", "F", "destroyed", "08T11:04", "Mill Br."),
    entry("f5", "caller 5", "F", "destroyed", "08T11:05", "Mill Br."),
  ]

  expected = """
    Mill Br. (road at 18.5412, -72.3361)
      destroyed: CONFIRMED (5 reports, 5 sources; 5 witnesses count, weight 5)
        for      seen by caller 1 (F), 2027-01-08T11:01:00Z [f1]
        for      seen by caller 2 (F), 2027-01-08T11:02:00Z [f2]
        for      seen by caller 3 (F), 2027-01-08T11:03:00Z [f3]
        for      seen by caller 4 (F), 2027-01-08T11:04:00Z [f4]
        for      seen by caller 5 (F), 2027-01-08T11:05:00Z [f5]
        nearby   Mill Bridge, 0 m away, open: seen by Ana (B), 2027-01-08T08:00:00Z [a]
        nearby   Mill Bridge, 0 m away, open: seen by Ben (C), 2027-01-08T08:30:00Z [b]
        next     Look again before 2027-01-08T23:01:00Z.

    Mill Bridge (road at 18.5412, -72.3361)
      open: CONFIRMED (2 reports, 2 sources; 2 witnesses count, weight 5)
        for      seen by Ana (B), 2027-01-08T08:00:00Z [a]
        for      seen by Ben (C), 2027-01-08T08:30:00Z [b]
        nearby   Mill Br., 0 m away, destroyed: seen by caller 1 (F), 2027-01-08T11:01:00Z [f1]
        nearby   Mill Br., 0 m away, destroyed: seen by caller 2 (F), 2027-01-08T11:02:00Z [f2]
        nearby   Mill Br., 0 m away, destroyed: seen by caller 3 (F), 2027-01-08T11:03:00Z [f3]
        nearby   Mill Br., 0 m away, destroyed: seen by caller 4 (F), 2027-01-08T11:04:00Z [f4]
        nearby   Mill Br., 0 m away, destroyed: seen by caller 5 (F), 2027-01-08T11:05:00Z [f5]
        next     Look again before 2027-01-08T20:00:00Z.
    """

  expect_after_calls(calls, expected)
}

test "weaker witnesses add up across features and across the claims that they make" with scenarios {
  calls = [
    entry("f1", "caller 1", "F", "destroyed", "08T11:01", latitude: 18.5422),
    entry("f2", "caller 2", "D", "blocked", "08T11:02", "Mill Br."),
  ]

  expected = """
    Mill Br. (road at 18.5412, -72.3361)
      blocked: LIKELY (1 report, 1 source; 1 witness counts, weight 1)
        for      seen by caller 2 (D), 2027-01-08T11:02:00Z [f2]
        nearby   Mill Bridge, 0 m away, open: seen by Ana (B), 2027-01-08T08:00:00Z [a]
        nearby   Mill Bridge, 0 m away, open: seen by Ben (C), 2027-01-08T08:30:00Z [b]
        next     Find 1 more witness, with a total weight of at least 4.

    Mill Bridge (road at 18.5412, -72.3361)
      open: CONFIRMED (2 reports, 2 sources; 2 witnesses count, weight 5)
        for      seen by Ana (B), 2027-01-08T08:00:00Z [a]
        for      seen by Ben (C), 2027-01-08T08:30:00Z [b]
        nearby   Mill Br., 0 m away, blocked: seen by caller 2 (D), 2027-01-08T11:02:00Z [f2]
        nearby   Mill Bridge, 111 m away, destroyed: seen by caller 1 (F), 2027-01-08T11:01:00Z [f1]
        next     Look again before 2027-01-08T20:00:00Z.

    Mill Bridge (road at 18.5422, -72.3361)
      destroyed: LIKELY (1 report, 1 source; 1 witness counts, weight 1)
        for      seen by caller 1 (F), 2027-01-08T11:01:00Z [f1]
        nearby   Mill Bridge, 111 m away, open: seen by Ana (B), 2027-01-08T08:00:00Z [a]
        nearby   Mill Bridge, 111 m away, open: seen by Ben (C), 2027-01-08T08:30:00Z [b]
        next     Find 1 more witness, with a total weight of at least 4.
    """

  expect_after_calls(calls, expected)
}

test "a weaker witness at the feature itself adds to those nearby, and no verdict changes"
    with scenarios {
  calls = [
    entry("f1", "caller 1", "F", "destroyed", "08T11:01"),
    entry("f2", "caller 2", "F", "destroyed", "08T11:02", "Mill Br."),
  ]

  expected = """
    Mill Br. (road at 18.5412, -72.3361)
      destroyed: LIKELY (1 report, 1 source; 1 witness counts, weight 1)
        for      seen by caller 2 (F), 2027-01-08T11:02:00Z [f2]
        nearby   Mill Bridge, 0 m away, open: seen by Ana (B), 2027-01-08T08:00:00Z [a]
        nearby   Mill Bridge, 0 m away, open: seen by Ben (C), 2027-01-08T08:30:00Z [b]
        next     Find 1 more witness, with a total weight of at least 4.

    Mill Bridge (road at 18.5412, -72.3361)
      open: CONFIRMED (2 reports, 2 sources; 2 witnesses count, weight 5)
        for      seen by Ana (B), 2027-01-08T08:00:00Z [a]
        for      seen by Ben (C), 2027-01-08T08:30:00Z [b]
        against  destroyed: seen by caller 1 (F), 2027-01-08T11:01:00Z [f1]
        nearby   Mill Br., 0 m away, destroyed: seen by caller 2 (F), 2027-01-08T11:02:00Z [f2]
        next     Look again before 2027-01-08T20:00:00Z.
      destroyed: DISPUTED (1 report, 1 source; 1 witness counts, weight 1)
        for      seen by caller 1 (F), 2027-01-08T11:01:00Z [f1]
        against  open: seen by Ana (B), 2027-01-08T08:00:00Z [a]
        against  open: seen by Ben (C), 2027-01-08T08:30:00Z [b]
        next     Find 1 more witness, with a total weight of at least 4, who saw it after 2027-01-08T08:30:00Z.
    """

  expect_after_calls(calls, expected)
}

test "a second report, a repost, hearsay, and a weightless or expired witness add nothing"
    with scenarios {
  calls = [
    entry("f1", "caller 1", "F", "destroyed", "08T11:01", "Mill Br."),
    entry("g", "Caller 1", "F", "destroyed", "08T11:10", "Pont Moulin"),
    entry("h", "Radio Sud", "A", "destroyed", "08T11:20", "Mill Br.", repeats: `["f1"]`),
    entry("i", "caller 4", "F", "destroyed", "08T11:30", "Mill Br.", repeats: `["sms-17"]`),
    entry("f2", "caller 2", "E", "destroyed", "08T11:02", "Mill Br."),
    entry("j", "caller 3", "F", "destroyed", "07T23:59", "Mill Br."),
  ]

  expected = """
    Mill Br. (road at 18.5412, -72.3361)
      destroyed: LIKELY (5 reports, 4 sources; 1 witness counts, weight 1)
        for      seen by caller 3 (F), 2027-01-07T23:59:00Z, expired [j]
        for      seen by caller 1 (F), 2027-01-08T11:01:00Z [f1, h]
        for      seen by caller 2 (E), 2027-01-08T11:02:00Z [f2]
        for      hearsay from sms-17 (passed on by F), 2027-01-08T11:30:00Z [i]
        nearby   Mill Bridge, 0 m away, open: seen by Ana (B), 2027-01-08T08:00:00Z [a]
        nearby   Mill Bridge, 0 m away, open: seen by Ben (C), 2027-01-08T08:30:00Z [b]
        next     Find 1 more witness, with a total weight of at least 4.

    Mill Bridge (road at 18.5412, -72.3361)
      open: CONFIRMED (2 reports, 2 sources; 2 witnesses count, weight 5)
        for      seen by Ana (B), 2027-01-08T08:00:00Z [a]
        for      seen by Ben (C), 2027-01-08T08:30:00Z [b]
        next     Look again before 2027-01-08T20:00:00Z.

    Pont Moulin (road at 18.5412, -72.3361)
      destroyed: LIKELY (1 report, 1 source; 1 witness counts, weight 1)
        for      seen by Caller 1 (F), 2027-01-08T11:10:00Z [g]
        nearby   Mill Bridge, 0 m away, open: seen by Ana (B), 2027-01-08T08:00:00Z [a]
        nearby   Mill Bridge, 0 m away, open: seen by Ben (C), 2027-01-08T08:30:00Z [b]
        next     Find 1 more witness, with a total weight of at least 4.
    """

  expect_after_calls(calls, expected)
}

test "the criteria say who's a weaker witness" with scenarios {
  calls = [
    entry("f1", "caller 1", "C", "destroyed", "08T11:01", "Mill Br."),
    entry("f2", "caller 2", "F", "destroyed", "08T11:02", "Mill Br."),
    entry("f3", "caller 3", "E", "destroyed", "08T11:03", "Mill Br."),
  ]

  expected = """
    Mill Br. (road at 18.5412, -72.3361)
      destroyed: LIKELY (3 reports, 3 sources; 2 witnesses count, weight 3)
        for      seen by caller 1 (C), 2027-01-08T11:01:00Z [f1]
        for      seen by caller 2 (F), 2027-01-08T11:02:00Z [f2]
        for      seen by caller 3 (E), 2027-01-08T11:03:00Z [f3]
        nearby   Mill Bridge, 0 m away, open: seen by Ana (B), 2027-01-08T08:00:00Z [a]
        next     Find 1 more witness, with a total weight of at least 2.

    Mill Bridge (road at 18.5412, -72.3361)
      open: CONFIRMED (2 reports, 2 sources; 2 witnesses count, weight 5)
        for      seen by Ana (B), 2027-01-08T08:00:00Z [a]
        for      seen by Ben (C), 2027-01-08T08:30:00Z [b]
        nearby   Mill Br., 0 m away, destroyed: seen by caller 1 (C), 2027-01-08T11:01:00Z [f1]
        nearby   Mill Br., 0 m away, destroyed: seen by caller 2 (F), 2027-01-08T11:02:00Z [f2]
        next     Look again before 2027-01-08T20:00:00Z.
    """

  expect_after_calls(calls, expected, criteria: `{"credible_weight": 3}`)
}

test "weaker witnesses who fall short of the criteria aren't shown" with scenarios {
  calls = [
    entry("f1", "caller 1", "F", "destroyed", "08T11:01", "Mill Br."),
    entry("f2", "caller 2", "F", "destroyed", "08T11:02", "Mill Br."),
  ]

  expected = """
    Mill Br. (road at 18.5412, -72.3361)
      destroyed: LIKELY (2 reports, 2 sources; 2 witnesses count, weight 2)
        for      seen by caller 1 (F), 2027-01-08T11:01:00Z [f1]
        for      seen by caller 2 (F), 2027-01-08T11:02:00Z [f2]
        nearby   Mill Bridge, 0 m away, open: seen by Ana (B), 2027-01-08T08:00:00Z [a]
        next     Find 1 more witness, with a total weight of at least 3.

    Mill Bridge (road at 18.5412, -72.3361)
      open: CONFIRMED (2 reports, 2 sources; 2 witnesses count, weight 5)
        for      seen by Ana (B), 2027-01-08T08:00:00Z [a]
        for      seen by Ben (C), 2027-01-08T08:30:00Z [b]
        next     Look again before 2027-01-08T20:00:00Z.
    """

  expect_after_calls(calls, expected, criteria: `{"credible_weight": 3}`)
}
