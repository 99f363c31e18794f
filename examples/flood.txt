As of 2027-01-08T12:00:00Z

Coast Road (road at 18.5603, -72.3418)
  open: CONFIRMED (2 reports, 2 sources; 2 witnesses count, weight 6)
    for      seen by Ben (C), 2027-01-08T09:20:00Z [c2]
    for      seen by Civil Defense (A), 2027-01-08T10:05:00Z [c3]
    against  blocked: seen by Ana (B), 2027-01-08T05:00:00Z, overtaken [c1]
    next     Look again before 2027-01-08T21:20:00Z.
  blocked: STALE (1 report, 1 source; 0 witnesses count, weight 0)
    for      seen by Ana (B), 2027-01-08T05:00:00Z, overtaken [c1]
    against  open: seen by Ben (C), 2027-01-08T09:20:00Z [c2]
    against  open: seen by Civil Defense (A), 2027-01-08T10:05:00Z [c3]
    next     Check the claims against it, which are still current.

East Clinic (facility at 18.5488, -72.3102)
  open: DISPUTED (1 report, 1 source; 1 witness counts, weight 2)
    for      seen by Marie (C), 2027-01-08T09:00:00Z [e3]
    against  damaged: seen by Dr. Louis (A), 2027-01-08T07:00:00Z [e1, e2]
    next     Find 1 more witness, with a total weight of at least 3, who saw it after 2027-01-08T07:00:00Z.
  damaged: DISPUTED (2 reports, 1 source; 1 witness counts, weight 4)
    for      seen by Dr. Louis (A), 2027-01-08T07:00:00Z [e1, e2]
    against  open: seen by Marie (C), 2027-01-08T09:00:00Z [e3]
    next     Find 2 more witnesses, with a total weight of at least 5, who saw it after 2027-01-08T09:00:00Z.

Mill Bridge (road at 18.5412, -72.3361)
  destroyed: LIKELY, on hearsay alone (3 reports, 1 source; 0 witnesses count, weight 0)
    for      hearsay from a circle through m1 (passed on by B), 2027-01-08T06:10:00Z [m1, m2, m3]
    next     Ask the source of m1 who saw it, and find 2 more witnesses, with a total weight of at least 5.

Unnamed (road at 18.5021, -72.2987)
  blocked: STALE (2 reports, 1 source; 0 witnesses count, weight 0)
    for      seen by Ben (C), 2027-01-07T15:00:00Z, expired [f1, f2]
    next     Send 2 more witnesses, with a total weight of at least 5, to look again.
