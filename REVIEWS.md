# Reviews

## 2027-01-09, at 12311c5
I tried 2,500 random inputs with findings, some at the pole and the date line. In each, `--brief`
agreed with `--json`, left out no credible contradiction, and didn't depend on the order of entry.
I also tried line breaks and direction marks in names, odd times and JSON, a file cut short, the
program's own output as input, the largest criteria, wrong options, each gap below, and several
shapes of 200,000 to 300,000 reports. Nothing panicked, and the slowest run took 8 seconds.

The inputs below use these, after `stet build`:

    saw() { # id source rating claim hour [name]
      printf '{"id":"%s","source":"%s","rating":"%s","claim":"%s","observed_at":"2027-01-08T%s:00:00Z","repeats":[],"place":{"kind":"road","name":"%s","latitude":18.5,"longitude":-72.3}}\n' \
        "$1" "$2" "$3" "$4" "$5" "${6:-Mill Bridge}"
    }
    brief() { tmp/main --at 2027-01-08T12:00:00Z --brief "$@"; }

### Bug 1: overtaken sightings count again, and can confirm that a road is open

    { saw 1 Ana B open 01; saw 2 Ben C open 01; saw 3 Cy A blocked 03; saw 4 Di D blocked 03
      saw 5 Cy A open 05; } | brief

- **Right:** `open, LIKELY, 1 witness`. README.md says that evidence is current until "enough
  witnesses to confirm the opposite see it later". Cy and Di did at 03:00, and without report 5 the
  program agrees: `open, STALE` and `blocked, CONFIRMED`. Only Cy has seen it open since.
- **It printed** `open, CONFIRMED, 3 witnesses`, counting Ana and Ben from before the blockage.

It also happens when nobody has seen the road open since:
- Make report 5 `saw 5 Cy E blocked 05`. It prints `open, CONFIRMED, 2 witnesses` with no `against`,
  though every report after 01:00 says blocked. `open` should stay stale.
- Make reports 3 to 5 `saw 3 Cy B damaged 03; saw 4 Di B damaged 03; saw 5 Cy B destroyed 05`. The
  news that it's worse turns `open, STALE, 0 witnesses` into `open, DISPUTED, 2 witnesses`, and puts
  `against: open (2 witnesses)` beside `destroyed`. `open` should stay stale.

### Bug 2: a second `--findings` silently drops the first

    echo '{"retract":"m1","reason":"The photo is from 2019"}' > tmp/retractions
    echo '{"source":"Ben","also":["Benjamin"]}' > tmp/people
    brief examples/flood.jsonl --findings tmp/retractions --findings tmp/people

- **Right:** use both files, or exit with 2, as it does for two files of reports. Nothing retracted
  may count (rule 10), and even a mistyped retraction is refused so that no story is left standing.
- **It printed** `Mill Bridge ...: destroyed, LIKELY, on hearsay alone`, with no retraction, no
  warning and exit code 0. A second `--criteria` drops the first in the same way.

### Bug 3: a name of only invisible characters passes for a real name

    { saw 1 Ana B open 09; saw 2 Ben C open 09; saw 3 Cy A destroyed 11 '\u200b'; } | brief
    { saw 1 Ana B open 09; saw 2 '\u200b' A open 11; } | brief

- **Right:** refuse both as blank, since names are compared without invisible characters. It refuses
  `""` as a name, and `"\u200b"` as an id or in a finding. Reading the place as unnamed would also
  do, which gives `open, DISPUTED`.
- **It printed** `open, CONFIRMED, 2 witnesses; nearby: destroyed at , 0 m away (1 witness)` for the
  first, and a line that begins with no name. The second is `open, CONFIRMED, 2 witnesses`, of whom
  one has no name.

### For the owner to decide
These follow README.md or NOTES.md, but could hurt a user. In the first six, Ana (B) and Ben (C) saw
the bridge open at 09:00, and its line reads `open, CONFIRMED, 2 witnesses` with nothing after it.
1. **An early date can't be retracted.** A source rated A passes on a link that says `destroyed` at
   11:00, which disputes `open`. Another repost of that link, rated E, has the year 2026 by mistake,
   and ends the dispute. Retracting that repost doesn't bring it back, so it has to be edited.
2. **A roundup can bury new evidence.** The A source cites both that link and a witness who said
   `destroyed` two days ago, or one rated E today. It's counted under that witness, as nothing.
3. **A roundup falls whole.** The A source cites two links, and only one is retracted.
4. **A bridge that's entered as a `facility`** isn't even `nearby`, though a witness rated A saw it
   destroyed, with the same name and position.
5. **An altered retelling is never credible,** as when the A source says `destroyed` and cites a
   witness rated D who said `damaged`.
6. **One caller rated D** says both `blocked` and `destroyed`.
7. **A weak witness's correction is missed under another spelling.** Ana (D) and Ben (A) saw it
   open, and Ana later saw "Mill Br." destroyed. She still confirms `open`, with nothing `nearby`.
8. **A worthless report can move a group's edge.** A witness rated A who sees it destroyed, 22 m from
   Ana and Ben, disputes `open`. Add a week-old report rated E, 89 m the other way, and `open` is
   confirmed, with that witness only `nearby`. One weak report can part two witnesses in that way
   too, so that neither is confirmed.
9. **A roundup can look fresh.** One that cites a two-day-old `destroyed` and a new link, and says
   `blocked`, is `LIKELY, on hearsay alone` as of its own time.
10. **Some characters that look blank still count:** control characters such as U+007F, the blank
    U+2800, and U+FFFC. "Ana" with one after it is a second witness, as is full-width "Ａｎａ". A link
    to `m1` with one after it makes an expired sighting into a current rumor. Does rule 9 cover them?
11. **A sighting with no name gathers rumors** about "North Rd" and "South Rd", even when it's a week
    old. They dispute each other as `Unnamed`, and a driver hears neither name.
12. **A name can imitate a verdict.** A report of `destroyed` can print a short line that begins
    `Mill Bridge (road at 18.5, -72.3): open, CONFIRMED, 2 witnesses.`
13. **Short lines aren't always short.** The `against` and `nearby` endings, which are the open
    question in NOTES.md, go beyond the ticket's format. A school among 200 open shops gets 200.

## 2027-01-09, second review, at 6f3441f
The code is as it was for the review above, so its three bugs are still open, and the numbers here
go on from it. I found no new verdict that breaks the documents.

I wrote a model from README.md and NOTES.md, with the overtaking of bug 1 left in. It agreed with
`--json` on 12,000 random inputs with random criteria and findings: features and their order,
evidence, verdicts and `nearby`. In those with one feature, each confirmation lapsed when `next`
said, and adding the witnesses that it asked for confirmed the claim. I also tried 14,828 letters in
other cases and Unicode forms, control characters and spaces in ids and names, repeated and null
fields, extreme times, line endings, linked and piped files, README.md's library sample, and ten
shapes of large input. Nothing panicked.

These inputs use `saw` and `brief` from above, and:

    many() { # count id claim repeats latitude name, in which # counts up from 1, with zeros in front
      seq -w "$1" | awk -v line='{"id":"'"$2"'","source":"'"$2"'","rating":"B","claim":"'"$3"'","observed_at":"2027-01-08T09:00:00Z","repeats":['"$4"'],"place":{"kind":"road","latitude":'"$5"',"longitude":-72.3,"name":"'"$6"'"}}' \
        '{ n = split(line, part, "#"); for (i = 1; i < n; i++) printf "%s%s", part[i], $0; print part[n] }'
    }
    roundup() { many 1 all open "$(seq "$1" | sed 's/.*/"L&"/' | paste -sd,)" 18.5 Bridge; }

### Bug 4: a viral rumor among other places takes gigabytes

    { many 500000 p# destroyed '"L"' 18.5 Bridge; many 200 w# open '' 18.50#0 'Lane #'; } | brief

- **Right:** about 300 MB, which is what the rumor takes without the 200 lanes. There are only 400
  `nearby` entries. README.md's limits give 300 MB for a million of those, and 900 MB for a million
  reports. One much-repeated rumor in a town is what the program is for.
- **It took** 4.1 GB, to print 32 KB. With 100,000 reposts among 200 places, it took 840 MB.

### Bug 5: reposts of one large roundup take minutes, or gigabytes

    { roundup 10000; many 1000000 p# open '"all"' 18.5 Bridge; } | brief
    { roundup 2000; many 1 copy open '"all"' 18.5 Bridge
      many 200000 p# open '"all","copy"' 18.5 Bridge; } | brief

- **Right:** within README.md's "7 seconds and 900 MB" for a million reports, since neither is one of
  the slow shapes that it lists. With `roundup 1`, the first takes 1 second, and the second takes 0.3
  seconds and 140 MB.
- **It took** 100 seconds for the first, and 14 seconds and 3.2 GB for the second, where each repost
  cites both the roundup and the copy that it saw. It needs a roundup of thousands to hurt: one of
  200, with 200,000 plain reposts, took half a second.

### Bug 6 (minor): the message for an unknown field gives a second, wrong line number

    { saw 1 Ana B open 09; saw 2 Ben C open 09; saw 3 Cy A open 10 | sed 's/"name"/"nom"/'; } | brief

- **Right:** name only line 3, as the other refusals do. Nothing is wrong with line 1, and there are
  no verdicts until the mapper finds the mistake.
- **It printed** `line 3: "place": line 1: the name at column 126 isn't allowed here`. Misspelling
  `rating` gives `line 3: line 1: ratng isn't allowed here`. Findings do the same for a field inside
  `place`, as when `meters` is put there.

### For the owner to decide
These follow README.md or NOTES.md, but could hurt a user. In the first four, Ana (B) and Ben (C) saw
a road open at 09:00, and Mill Bridge's line reads `open, CONFIRMED, 2 witnesses` with nothing after it.

14. **Finding a rumor's eyewitness can silence it.** A source rated A passes on a link that says
    `destroyed`, which disputes `open`. A mapper traces the link and enters it as a firsthand report
    at 10:00, from a stranger rated F. That's more evidence, but the dispute ends.
15. **Two people with one name are one witness,** and no finding can part them. Jean (A) sees it
    destroyed at 10:00, and another Jean (E) says open at 11:00. That report has no weight, yet it
    withdraws the first. Entering every unknown caller as "Anonymous" would do the same.
16. **A wide found place takes sightings of other roads.** Mill Bridge is given `"meters": 5000`, and
    Cy (A) saw it destroyed at 08:00. Ana and Ben name no road, and are 4.4 km north and 4.4 km south
    of it. They confirm the bridge open and overtake Cy. Not even `--json` says where they were.
17. **One second is enough to overtake.** Five witnesses rated A saw it destroyed a second before Ana
    and Ben, and all five stop counting. Should `destroyed` be harder to overtake than `blocked`?
18. **`destroyed` expires as fast as `blocked`.** Thirteen hours after two witnesses rated A saw it
    destroyed, one rumor rated E gives `open, LIKELY, on hearsay alone`, with nothing after it.
19. **A link that's written another way is a new, fresh origin,** with no warning. A repost cites
    `https://example.org/p/1/`, and the three-day-old sighting's id has no last slash. The story is
    `LIKELY` again, and retracting the sighting leaves it standing. An id whose `é` is one character
    in the report and two in the link is two origins as well, though names allow for that.
20. **A retelling outlives its witness's correction.** Ana saw it open at 01:00, and she and Ben saw
    it destroyed at 05:00. A repost of her first report, pinned 330 m off, adds a line that says
    `Mill Bridge ...: open, LIKELY, on hearsay alone`, with nothing after it.
21. **`nearby` misleads in two ways.** When three witnesses rated A saw "Mill Br." destroyed, 0 m
    away, the next check for `open` is only "Look again before" 21:00. And one witness under three
    spellings is read out as three endings, each with `(1 witness)`.
22. **One report stops every verdict** if its time is ahead of the clock, and retracting it doesn't
    help. So does a line that's pasted twice.
23. **Another project can't add the library.** `stet add DIR relief/crisis` fails with "The source has
    no `crisis.stet`", and no file is a `pub module`. README.md only promises calls from src/. Is that
    the library that SPEC.md asks for?
