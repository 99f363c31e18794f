# Crisis Report Confidence

This is a library, with a small command, for volunteers who map a crisis. It grades their reports of
blocked roads and damaged facilities. It traces reposts to their origin, so that twenty messages
about one rumor count as one source. Each claim gets a verdict, the evidence for and against it, and
the check that it needs next.

## A first run
Ana and Ben each saw Coast Road blocked. Radio Sud passed on a text message that Mill Bridge is
destroyed, and @citywatch repeated Radio Sud. To grade those four reports as of noon, run this in
the project's folder:

```sh
stet build
tmp/main --at 2027-01-08T12:00:00Z <<'END'
{"id": "c1", "source": "Ana", "rating": "B", "claim": "blocked", "observed_at": "2027-01-08T09:00:00Z", "repeats": [], "place": {"kind": "road", "name": "Coast Road", "latitude": 18.5603, "longitude": -72.3418}}
{"id": "c2", "source": "Ben", "rating": "C", "claim": "blocked", "observed_at": "2027-01-08T10:00:00Z", "repeats": [], "place": {"kind": "road", "name": "Coast Road", "latitude": 18.5603, "longitude": -72.3418}}
{"id": "m1", "source": "Radio Sud", "rating": "B", "claim": "destroyed", "observed_at": "2027-01-08T06:00:00Z", "repeats": ["sms-17"], "place": {"kind": "road", "name": "Mill Bridge", "latitude": 18.5412, "longitude": -72.3361}}
{"id": "m2", "source": "@citywatch", "rating": "D", "claim": "destroyed", "observed_at": "2027-01-08T11:45:00Z", "repeats": ["m1"], "place": {"kind": "road", "name": "Mill Bridge", "latitude": 18.5412, "longitude": -72.3361}}
END
```

It prints:

```text
As of 2027-01-08T12:00:00Z

Coast Road (road at 18.5603, -72.3418)
  blocked: CONFIRMED (2 reports, 2 sources; 2 witnesses count, weight 5)
    for      seen by Ana (B), 2027-01-08T09:00:00Z [c1]
    for      seen by Ben (C), 2027-01-08T10:00:00Z [c2]
    next     Look again before 2027-01-08T21:00:00Z.

Mill Bridge (road at 18.5412, -72.3361)
  destroyed: LIKELY, on hearsay alone (2 reports, 1 source; 0 witnesses count, weight 0)
    for      hearsay from sms-17 (passed on by B), 2027-01-08T06:00:00Z [m1, m2]
    next     Trace sms-17 to whoever saw it, and find 2 more witnesses, with a total weight of at least 5.
```

The blockage is confirmed, because two people saw it and their ratings carry enough weight. The two
messages about the bridge are one source, and are only as fresh as the first of them. Nobody is known
to have seen the bridge, so the next check is to find out who did.

## Reports
Write one JSON object on each line.

| Field | What it holds |
|-|-|
| `id` | Any unique text. The message's URL makes a good one |
| `source` | Who says it. Give one person the same name each time |
| `rating` | The source's reliability, from `A` (best) to `E`, or `F` if it's unknown |
| `place` | `kind` (`road`, which includes bridges, or `facility`), `latitude`, `longitude` and optionally `name` |
| `observed_at` | A time with its zone, as in `2027-01-08T09:20:00Z` |
| `claim` | `open`, `blocked`, `damaged` or `destroyed` |
| `repeats` | The ids or links of whatever it repeats, or `[]` if the source saw it |

A report that repeats something is a *repost*, and one that leads to several origins is a *roundup*.
One that gives another claim or place than its witness did is an *altered retelling*.

Ids and links lose any spaces at either end, and invisible characters anywhere. They're compared,
ordered and printed that way, so `"m1 "` is `m1`. Case and inner spaces count.

If someone both saw it and passes on another's message, enter two reports. A witness who is entered
as F takes their latest rating from A to E among their firsthand reports at that feature, if any.

## Verdicts
Each claim about a *feature*, which is one stretch of road or one facility, gets the first of these
verdicts that fits it.

| Verdict | When |
|-|-|
| stale | Nothing current supports it |
| disputed | Current evidence contradicts it, and is credible or weighs at least as much as its support |
| confirmed | It has enough current witnesses, with enough weight |
| likely | Otherwise. This includes a rumor that nobody contradicts, so read the count of witnesses |

A *witness* is a person with a firsthand report, and their rating gives them a weight. All else is
*hearsay*, which has no weight, though it can dispute a claim.

`open` contradicts every other claim, and `damaged` contradicts `destroyed`. A contradiction is
*credible* if the weight of its rating reaches `credible_weight`. A *weaker witness* has a weight
above 0 but below that, and several are credible together if their weights add up to it. Every
contradiction at a feature is listed as `against`, even if it's weak or no longer current.

Evidence is *current* until it expires, its witness withdraws it by seeing the opposite, or it's
*overtaken*, which means that enough witnesses to confirm the opposite saw that later. What's been
overtaken stays out, whatever those witnesses see afterward. It counts again only if:
- its own witness sees it again;
- a finding or a new grouping changes what overtook it;
- a report that's entered late, but was observed earlier, shows that those witnesses were never
  enough; or
- it's an altered retelling that gets its own date back, as the limits below describe.

A spelling or the edge of a group can split one place into several features. So current
contradictions at features close by are listed as `nearby`, without changing the verdict, if they're
credible alone or together. Close by means of the same kind, and within three times
`same_feature_meters`.

A community's criteria name only what they change from these defaults. Weights go up to 65,535.

    {"same_feature_meters": 100, "fresh_hours": {"road": 12, "facility": 48},
     "weights": {"A": 4, "B": 3, "C": 2, "D": 1, "E": 0, "F": 1},
     "witnesses_to_confirm": 2, "weight_to_confirm": 5, "credible_weight": 2}

[NOTES.md](NOTES.md) has the finer rules.

## The command
The command reads the reports from a file, or from standard input if none is named. This prints
[examples/flood.txt](examples/flood.txt), which has all four verdicts:

    tmp/main examples/flood.jsonl --at 2027-01-08T12:00:00Z

| Option | What it does |
|-|-|
| `--at TIME` | Grades as of that time, and not by the clock |
| `--criteria FILE` | Uses a community's criteria, such as [examples/strict.json](examples/strict.json) |
| `--findings FILE` | Applies what your checks have found |
| `--brief` | Prints the short list |
| `--json` | Prints the whole assessment as JSON, for a map or another program |

It exits with 1 for invalid reports, criteria or findings, 2 for a wrong option or an unreadable
file, and 3 if output was lost. An option that's given twice is a wrong one, so put all your findings
in one file.

## The short list
`--brief` prints one line for each claim, to read over the radio or paste into a text message. It
has the witnesses who count, and leaves out the sources, the weights and the next check. Retractions
follow as usual. It can't be used with `--json`. For examples/flood.jsonl at noon, it prints:

    As of 2027-01-08T12:00:00Z

    Coast Road (road at 18.5603, -72.3418): open, CONFIRMED, 2 witnesses
    Coast Road (road at 18.5603, -72.3418): blocked, STALE, 0 witnesses; against: open (2 witnesses)
    East Clinic (facility at 18.5488, -72.3102): open, DISPUTED, 1 witness; against: damaged (1 witness)
    East Clinic (facility at 18.5488, -72.3102): damaged, DISPUTED, 1 witness; against: open (1 witness)
    Mill Bridge (road at 18.5412, -72.3361): destroyed, LIKELY, on hearsay alone
    Unnamed (road at 18.5021, -72.2987): blocked, STALE, 0 witnesses

**Read each line to its end.** Credible, current contradictions are never left out. They follow
`against` if they're at the same feature, and `nearby` if they're at one close by, which may be the
same place under another spelling:

    Mill Bridge (road at 18.5412, -72.3361): open, CONFIRMED, 2 witnesses; nearby: destroyed at Mill Br., 0 m away (5 witnesses)

## Findings
Record what your checks find in a file, with one JSON object on each line, and pass it as
`--findings FILE`. Their order doesn't matter, and names and ids compare as they do in reports.

    {"source": "José", "also": ["Jose"]}
    {"place": {"kind": "road", "name": "Mill Bridge", "latitude": 18.5412, "longitude": -72.3361}, "also": ["Mill Br."], "meters": 400}
    {"retract": "m1", "reason": "The photo is from 2019"}

**One person.** A report from any of these names is read as from `source`, and printed so.

**One place.** It's a feature from the start, and is listed if a report joins it. A report fits it
if it's of its kind, within its reach, and has one of its names or none. A named report joins the
nearest such place before any other feature. `also` and `meters` are optional. `meters` is its
reach, from 1 to 5,000, and defaults to `same_feature_meters`. A reach beyond that default widens
`nearby` by the difference.

**A retraction** names a report or a link. That report *falls*, and so does every report whose links
lead to what's retracted. A fallen report counts for nothing, though it still dates the links and
circles that it leads to. It's listed after the features, under its own retraction or else the first
by id that it leads to. `--json` gives these as `retracted`, if there are any retractions.

    Retracted m1: The photo is from 2019
      destroyed at Mill Bridge, from Di [m1]
      destroyed at Unnamed, from Radio Sud [m2]

A person or a place that matches no report is fine. But retracting an id that no report has or cites
is refused, since a typo would leave the story standing. NOTES.md lists the other refusals.

## The library
`confidence.assess` takes the reports, the criteria and the time, and returns what `--json` prints.
From a module in src/:

```stet
import ./confidence
import ./criteria { Criteria }
import ./reports

pub fn count_disputes(json_lines: Str, now: Moment) -> Int {
  assessment = confidence.assess(reports.parse(json_lines), Criteria {}, now)
  assessment.features.sum(feature => feature.claims.count(it => it.verdict is :disputed))
}
```

It takes findings as a fourth argument. Read them with `findings.parse(json_lines)`, or build them
with `Findings.of(people, places, retractions)`. A found place's `Feature` also has its `also` and
`meters`, which aren't printed. A piece of evidence keeps its `reports` in a `Frozen`, which reads as
a list does, and is shared by every place where that evidence is shown.

A program that builds a `Report` itself should pass each id and link through `reports.to_id`, which
tidies it as `parse` does, or returns none if it's blank. The type `Id` refuses one that has anything
stray, with a panic where the report is built, or an error from `json.decode`. In the same way, the
type `Name` refuses a source or a place's name that has only spaces and invisible characters. To test
one first, call `Name.of`, which returns none for it.

## Limits that can mislead a mapper
Sources
- **A repost that's entered as firsthand counts as a witness,** and nothing can detect it. Ask each
  source whether they saw it themselves.
- **One person under two names is two witnesses,** until a finding says that they're one. Accents and
  punctuation make another name, though ', ‘ and ’ are one character.
- **Two people with one name are one witness,** so one "Anonymous" can withdraw what another saw. No
  finding can part them. Give each caller a name of their own, such as "Anonymous 2".
- **Lookalike and control characters make another name or link, and so does a link that's written
  another way,** such as with a slash at its end. That can add a witness, make old news fresh, or
  leave a retracted story standing. Copy each name and link from the report that first had it, and
  correct any that's listed as two sources.
- **Entering a rumor's eyewitness as F can end the dispute that the rumor raised.** The rumor had the
  best rating of those who passed it on, and now has the eyewitness's. Find out their rating, and
  until then read the full printout, which still lists them as `against`.
- **A caller who contradicts a claim in two ways is weighed once.** So `open` can be confirmed with
  one weak caller's `blocked` and `destroyed` both listed against it. Read those lines too.
- **One repost with a mistaken, early date makes its whole rumor that old.** Correct its date, since
  retracting it doesn't help.

Roundups
- **A roundup falls whole** if anything that it cites is retracted, and so do its reposts. When the
  rest of it is true, enter one report for each message that it cites.
- **A roundup counts under one origin, even an expired one,** since its new link may only retell the
  old sighting. When the messages that it cites are separate news, enter one report for each.
- **An altered retelling that shares its date with a roundup** gets its own back if the roundup moves
  to a witness who now agrees with it. It may then be too late to have been overtaken. It has no
  weight and is never credible, so ask its witness what they saw.

Places
- **A bridge that's entered as a facility isn't compared with the road,** even as `nearby`. Always
  enter a bridge as a `road`.
- **A sighting with no name gathers hearsay about differently named places.** Those rumors can then
  dispute each other, and neither name is printed. So name the place.
- **A wide reach takes unnamed sightings of other roads,** which can then confirm or overtake claims
  about the found place. Keep `meters` no wider than the place needs, and name the other roads.
- **A name begins its line in the short list,** so one that imitates a position and a verdict can
  mislead a listener. It can't add a line, and the true position and verdict follow it, so read each
  line to its end.

## Limits of time and memory
A million reports take about 7 seconds and 900 MB, except in these cases.
- **`nearby` is complete, however dense the features are.** 10,000 named buildings in 5 km² can print
  2.5 million of those lines, and each million takes about 300 MB. Many places that reach for
  kilometers can print as many. Apart from such lines, 10,000 findings add up to about a half to the
  time for a million reports.
- **Two shapes cost the square of their size:** many differently named places at one spot, and
  roundups that each cite the last and add a new origin. 2,000 such places, or 10,000 such roundups,
  take up to 3 seconds and 400 MB. Dense places are slow too: 50,000 named buildings in 25 km² take
  12 seconds.
- **Each repost of a roundup costs as much as the roundup has links.** A million reposts of one with
  10,000 links take about two minutes. If each repost also cites a copy of the roundup, it costs
  memory too: 200,000 of those, with 2,000 links, take 20 seconds and 3.2 GB. With 200 links, 200,000
  plain reposts take about a second.
- **The full printout and `--json` list a rumor's reposts at every place where it's `nearby`.** For
  500,000 reposts among 200 places, that's about 800 MB of output. `--brief` takes 300 MB of memory.

## What's proved, and what's tested
A rule that's proved holds for every input, and `stet prove` checks that. One that's only tested has
held for the inputs that `stet test --scripts` tries.

These are proved of what `assess` returns, for all reports, criteria, times and findings, with each
person under the name that the findings give. The claims are at the top of `assess`, in
[src/confidence.stet](src/confidence.stet). [src/rules.stet](src/rules.stet) defines their terms, or
imports them from the module that they're about.
- **One origin is one source.** A claim lists each person, link or circle once. Its reports whose
  links all come down to one message or one circle are listed as one source. Each report is listed
  under an origin that its links really lead to.
- **Reposting makes nothing fresher.** A witness has the time of their latest firsthand report of
  that claim there. A link or a circle has the time of the earliest report that leads to it, at any
  place. An altered retelling is no later than its original.
- **F takes no known rating away.** A witness has the rating of their latest firsthand report of
  that claim there. If that's F, they keep their latest rating from A to E at that feature, if any.
- **Evidence stops counting** exactly when it has expired, its witness has since seen the opposite,
  or it's been overtaken: at some time, later witnesses at its feature were enough to confirm the
  opposite, by their ratings and withdrawals as they stood then. No later sighting at that feature
  undoes that for evidence of the same time.
- **Contradictions are shown.** A claim lists exactly its feature's evidence that contradicts it. It
  also lists every current contradiction at a feature of its kind within three times
  `same_feature_meters`, plus any extra reach, if that's credible alone or from weaker witnesses who
  are credible together. Hearsay has the best rating of those who passed it on.
- **One witness who isn't credible is never enough,** however often they report or are reposted.
  Alone, their sightings aren't listed as `nearby`, and don't dispute a claim that has the witnesses
  and the weight to be confirmed.
- **The verdict, the count of witnesses and their weight** follow from the evidence beside them, by
  the table above. Each person who contradicts a claim is weighed once.
- **Nothing is confirmed** unless two different people recently saw it for themselves, in reports
  that haven't fallen. The names in a finding are one person, and no finding makes one name two
  people.
- **Opposites aren't both believed.** At one feature, at least one of them is disputed or stale.
- **No report is lost.** Each that hasn't fallen is listed once, for the claim that it made, at a
  feature that fits its kind, name and position.
- **Order doesn't matter,** whether of the reports or of the findings.
- **Nothing retracted is evidence,** and nor is any repost of it. Each fallen report is listed once,
  under the right retraction, and no other report is. But a fallen report still dates the links and
  circles that it leads to, so its early date can still make a rumor expire.
- **Found places come first.** A named report that fits a found place always joins one, and no
  report that fits one begins a feature of its own.
- **`assess` refuses** exactly when an id is repeated, a time is in the future, or a retracted id is
  one that no report has or cites.

For the short list, it's proved that `against` is given exactly the feature's current contradictions
that are credible, alone or together with weaker witnesses close by. Counting and printing them is
only tested. So is that it has every claim of the full printout, with the same verdict.

Where the proofs stop:
- **Grouping is only partly proved,** and the rules above hold of each feature as it was grouped. One
  weak or expired report can change a verdict by moving the edge of a group. That no report begins a
  feature if it fits an earlier one is proved of the grouping step, and only tested of `assess`.
  These are only tested: which feature a report joins if several fit, that a repost can't draw a
  contradiction away from a witness's feature, and that two reports which are close enough to be
  grouped always end up in one feature or in nearby ones.
- **A roundup,** which leads to several origins, is proved to count under one of them. Which one is
  only tested, though that decides how fresh it is and whether it can dispute a claim.
- **Comparing names, tidying ids and links, and the formula for distance** are only tested. The
  proofs take their answers as right, so "two different people" means two names that compare as
  different. That an id or a link has nothing stray, and that no name is blank, is checked whenever
  a report is made.
- **Weaker witnesses who fall short together** are left out of `nearby`. That's proved of the step
  that chooses those lines, and only tested of `assess`.
- **A panic, or running out of memory,** isn't ruled out. The search for circles isn't proved, but
  its answer is checked on every call, and the program would panic if it were wrong. Ranges of
  numbers are checked at run time too.

The rest is only tested too:
- Which of two equally late reports gives a rating, which can decide what's overtaken.
- The next check.
- The order of features and of fallen reports, and the meters and the order of `nearby` lines.
- Which report a refusal names, and which findings are refused as conflicting.
- The command's options, and all reading and printing.

The tests use examples (src/command/), a plain model (src/model.tests) and random reports
(src/harms.tests and src/render.tests).
