# Notes

## Rules that must always hold
1. Reports that trace to one origin count as exactly one source, even when they cite each other in
   a circle, or an id or a link has spaces around it or invisible characters in it.
2. Neither reposting nor those stray characters ever make an observation fresher, and no finding
   makes a link or a circle fresher.
3. Credible, current contradicting evidence is always shown beside the verdict, whether it's credible
   alone or together, even where a spelling or a group's edge puts it under a nearby feature.
4. Nothing is confirmed unless at least two different people recently saw it for themselves, and no
   finding lets one person pass for two.
5. Two claims about one feature that contradict each other are never both confirmed or likely.
6. The order in which reports or findings were entered changes nothing.
7. Neither reposts nor one person's repeated reports make weaker witnesses credible together.
8. A report rated F never takes away a rating that's known for that witness at that feature.
9. Nothing retracted, and no repost of it, ever counts for or against a claim.
10. No report is lost, even if it has fallen, and no file that's named on the command line is
    silently ignored.
11. The short list has every claim of the full printout, with the same verdict.
12. Evidence that's been overtaken at a feature never counts again just because someone later changes
    their claim or their rating. The one exception is an altered retelling that shared its date with
    a roundup. If the roundup moves to a witness who now agrees with it, the retelling gets its own
    date back, and may be too late to have been overtaken.
13. A blank name is never a witness or a named place.

## Other rules
Places
- A report fits a feature if it's of the same kind as the report that began it, is within
  `same_feature_meters` of that report, and has the same name or one of the two has none.
- Firsthand reports are placed before reposts, then named before unnamed, then the oldest. One that
  fits several of the features so far joins the nearest that a witness began, or else the nearest.
- Names of places and sources are compared without case, extra spaces or invisible characters.
  Turkish i, ı, İ and I are one letter.
- An unnamed report treats found places as features that witnesses began.
- A tie that includes a found place goes to the first by name, with the unnamed last, even if the
  other is a feature that a witness began. Among found places of one name it goes to the
  southernmost, and then the westernmost.
- The distance for `nearby` grows by the extra reach of both features, and a smaller reach doesn't
  shrink it. What's `nearby` changes neither a claim's counts nor its next check.
- For `nearby`, the weaker witnesses with current evidence against a claim are added up across its
  own feature and all of those close by. Each person counts once, with the greatest of those weights.
  Hearsay and evidence that's credible alone add nothing. If they're credible together, all of that
  evidence at the nearby features is shown.
- Features are listed by name, with the unnamed ones last. Of one name, found places come first,
  from south to north and west to east, with a road before a facility.

Sources
- Claims that merely agree, such as `blocked` and `destroyed`, don't corroborate each other.
- Of a witness's two equally late reports, one that names its place counts before one that doesn't,
  and then the first by id. That decides their rating, and the one that an F takes.
- An F takes a known rating whatever that report's claim or age, and even if it weighs less than F.
  The witness's time doesn't change.
- A witness whose rating has no weight doesn't count toward `witnesses_to_confirm`.
- A link that names no report is one origin, and so is a circle with no link out of it. It's dated
  by the earliest report that traces to it, so a link should name a message and not a live page.
- A repost whose origin is a witness who didn't make that claim about that feature is `altered`
  hearsay, which is never credible.
- A repost with several origins counts under one: a witness of the same claim, or else a link or a
  circle, or else any witness. Among those it's the oldest, and then the first by name.
- A fallen report begins no feature. It's listed with its own place, and with its source as the
  findings name them.

Weighing
- A witness who contradicts a claim in several ways is weighed with the greatest of those weights.
- Evidence that's exactly `fresh_hours` old is still current. Withdrawing and overtaking need a
  strictly later time.
- Hearsay can be overtaken too. In working out what's overtaken, reports of the same time are taken
  together.
- Evidence that's withdrawn or expired is marked so, in that order, even if it's also overtaken.

The short list
- A line ends with its contradictions whatever its verdict. Weaker witnesses at the feature are added
  up with those close by, as for `nearby`.
- Those at the feature come first, and then the nearby ones in the full printout's order. There's
  one entry for each claim at each place, which counts only that credible evidence. So it can have
  fewer witnesses than that claim's own line.

Input
- An unknown field, a missing `repeats` or a repeated id stops the run, with no verdicts.
- So does an id, a link, a source or a place's name that has only spaces and invisible characters,
  which is refused as blank.
- So does a report that's dated in the future, and the message names it.
- Retracting a report doesn't stop it from being refused.
- Criteria are refused if they ask for fewer than two witnesses, or if `credible_weight` is above
  `weight_to_confirm`.
- Findings are refused for an unknown, missing or invalid field, two kinds of finding on one line, a
  blank name, id or reason, a name in two findings about people, two places of the same kind, name
  and position, or an id that's retracted twice.
- A finding about a person needs `also`, which may be empty.
- A name may be repeated within one finding, and different places may share a name.
