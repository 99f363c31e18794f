# Notes

## Open questions
- Should a roundup that moves to another origin still date the retelling that it leaves? A roundup
  says `open`, and cites Ana and an old sighting of Ben's, neither of whom said so. It's counted as
  altered from Ben, together with a retelling of his newer sighting, and both are overtaken by the
  older date. If Ana then sees it open, the roundup moves under her. The other retelling gets its own
  later date, and can count again, which bends rule 14. It's never credible and has no weight.
  Closing the gap would change how roundups and retellings are dated, so it's been left.

## Rules that must always hold
1. Reports that trace to one origin count as exactly one source, even when they cite each other in
   a circle.
2. Reposting never makes an observation fresher.
3. Credible, current contradicting evidence is always shown beside the verdict, whether it's credible
   alone or together, even where a spelling or a group's edge puts it under a nearby feature.
   The short list is no exception.
4. Nothing is confirmed unless at least two different people recently saw it for themselves.
5. Two claims about one feature that contradict each other are never both confirmed or likely.
6. No report is lost, and the order in which reports were entered changes nothing.
7. Neither reposts nor one person's repeated reports make weaker witnesses credible together.
8. A report rated F never takes away a rating that's known for that witness at that feature.
9. Spaces around an id or a link, or invisible characters in it, never make one origin two, or an
   observation fresher.
10. Nothing retracted, and no repost of it, ever counts for or against a claim, and each is still
    listed.
11. No finding makes a link or a circle fresher, or lets one person confirm a claim alone.
12. The order of findings never changes an assessment.
13. The short list has every claim of the full printout, with the same verdict.
14. Evidence that's been overtaken at a feature never counts again just because someone later changes
    their claim or their rating.
15. No file that's named on the command line is silently ignored.
16. A blank name is never a witness or a named place.

## Other rules
Places
- A report fits a feature if it's of the same kind as the report that began it, is within
  `same_feature_meters` of that report, and has the same name or one of the two has none.
- Firsthand reports are placed before reposts, then named before unnamed, then the oldest. One that
  fits several of the features so far joins the nearest that a witness began, or else the nearest.
- Names of places and sources are compared without case, extra spaces or invisible characters.
  Accents and punctuation count, but ', ‘ and ’ are one character, as are Turkish i, ı, İ and I.
- A *found place* is one that a finding gives. A named report that fits any joins the nearest of
  them, before any other feature. An unnamed one treats them as features that witnesses began.
- A tie that includes a found place goes to the first by name, with the unnamed last, even if the
  other is a feature that a witness began. Among found places of one name it goes to the
  southernmost, and then the westernmost.
- Credible, current contradictions at features of the same kind within three times
  `same_feature_meters` are shown as `nearby`. They don't change the verdict, its counts or the next
  check. That distance grows by as much as each feature's reach exceeds `same_feature_meters`, and a
  smaller reach doesn't shrink it.
- For `nearby`, the weaker witnesses with current evidence against a claim are added up across its
  own feature and all of those. Each person counts once, with the greatest of those weights. Hearsay
  and evidence that's credible alone add nothing. If they're credible together, all of that evidence
  at the nearby features is shown.
- Features are listed by name, with the unnamed ones last. Of one name, found places come first,
  from south to north and west to east, with a road before a facility.

Sources
- `open` contradicts every other claim, and `damaged` contradicts `destroyed`. Claims that merely
  agree, such as `blocked` and `destroyed`, don't corroborate each other.
- A witness counts once for a claim, with the time and rating of their latest firsthand report of it.
  If two are equally late, one that names its place counts before one that doesn't, and then the
  first by id. A witness whose rating has no weight doesn't count toward `witnesses_to_confirm`.
- If that rating is F, they take the rating of their latest firsthand report at that feature that's
  rated A to E, whatever its claim or age, and even if it weighs less than F. Ties are broken in the
  same way, and their time doesn't change. Reposts, and reports at other features, lend no rating.
- A link that names no report is one origin, and so is a circle with no link out of it. It's dated
  by the earliest report that traces to it, so a link should name a message and not a live page.
- A repost whose origin is a witness who didn't make that claim about that feature is `altered`
  hearsay. It's dated no later than the original, and is never credible.
- A repost with several origins counts under one: a witness of the same claim, or else a link or a
  circle, or else any witness. Among those it's the oldest, and then the first by name.
- A fallen report begins no feature, and supports, contradicts, withdraws and rates nothing. It
  still dates the links and circles that it leads to.
- A fallen report is listed with its own place, and with its source as the findings name them.

Weighing
- There are four verdicts. A rumor that nobody contradicts is "likely, on hearsay alone".
- The default criteria are those in README.md.
- A contradiction is credible if its rating's weight reaches `credible_weight`. Hearsay takes the
  best rating of those who passed it on. A *weaker witness* has a weight above 0 and below
  `credible_weight`. Weaker witnesses are credible together if their weights add up to it.
- A witness who contradicts a claim in several ways is weighed once, with the greatest weight.
- The full printout shows every contradiction at the feature, even if it's weak or no longer current.
- Evidence that's exactly `fresh_hours` old is still current. Withdrawing and overtaking need a
  strictly later time.
- Evidence, hearsay included, is overtaken if later witnesses are enough to confirm the opposite,
  going only by its feature's firsthand reports up to some one time. Ratings, F included, and
  withdrawals are taken as they stood then, and reports of the same time are taken together.
- Evidence that's withdrawn or expired is marked so, in that order, even if it's also overtaken.
- Criteria are refused if they ask for fewer than two witnesses, or if `credible_weight` is above
  `weight_to_confirm`.

The short list
- A line ends with the current contradictions that are credible, alone or together, whatever its
  verdict. Weaker witnesses at the feature are added up with those close by, as for `nearby`.
- Those at the feature come first, and then the nearby ones in the full printout's order. There's
  one entry for each claim at each place, which counts only that credible evidence. So it can have
  fewer witnesses than that claim's own line.

Input
- An unknown field, a missing `repeats` or a repeated id stops the run, with no verdicts.
- So does an id, a link, a source or a place's name that has only spaces and invisible characters,
  which is refused as blank. A place may leave its name out.
- So does a report that's dated in the future, and the message names it.
- Findings are refused for an unknown, missing or invalid field, two kinds of finding on one line, a
  blank name, id or reason, a name in two findings about people, two places of the same kind, name
  and position, an id that's retracted twice, or one that no report has or cites.
- A finding about a person needs `also`, which may be empty.
- A name may be repeated within one finding, and different places may share a name.
- Reports are refused in the same way whether or not they've fallen.
