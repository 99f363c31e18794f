// Reduces the reports about one feature to one piece of evidence for each source of each claim.
import json { Json }
import ./criteria { Criteria }
import ./reports { Condition, Rating, Report, contradicts, name_key }
import ./tracing { Origin, Root, Traces }

pub type Source =
  | witness(Text)  // this person saw it
  | link(Text)     // hearsay, from a message that nobody has entered
  | circle(Text)   // hearsay, from reports that cite only each other, of which this is the earliest
  | altered(Text)  // a retelling of this person's report, which gave another place or claim

pub type Standing =
  | current
  | withdrawn  // the same witness has since seen the opposite
  | expired    // older than the criteria allow
  | overtaken  // enough witnesses to confirm the opposite have seen it since

pub data Evidence {
  condition: Condition,
  source: Source,
  rating: Rating,  // that of a witness's latest report, or else the best of those who passed it on
  observed_at: Moment,
  standing: Standing = :current,
  reports: List<Text>,  // the ids of all the reports that were counted as this one source
}

pub Evidence is Json { condition as "claim" }

pub fn Evidence.is_witness(self) -> Bool { @source is :witness(_) }

// What a witness adds to a claim. Hearsay adds nothing, since any number of links may hide one
// rumor.
pub fn Evidence.weight(self, criteria: Criteria) -> u16 {
  if @is_witness() { criteria.weight_of(@rating) } else { 0 }
}

// Whether this counts as one of the witnesses that the condition needs.
pub fn Evidence.vouches_for(self, condition: Condition, criteria: Criteria) -> Bool {
  @condition == condition and @standing is :current and @weight(criteria) > 0
}

// Whether this is enough by itself to dispute a claim. Hearsay can be, but not a retelling that's
// known to differ from its original.
pub fn Evidence.is_credible(self, criteria: Criteria) -> Bool {
  @source is not :altered(_) and criteria.weight_of(@rating) >= criteria.credible_weight
}

// `members` are the positions of the feature's reports.
pub fn gather(
  members: [Size],
  reports: [Report],
  traces: Traces,
  criteria: Criteria,
) -> List<Evidence> {
  claim every piece in result { is_from_sighting(piece, members, reports) }

  var ledger = Ledger {}
  for at in members {
    if reports[at].is_firsthand() { ledger.add_witness(reports[at]) }
  }

  for at in members {
    invariant every _, piece in ledger.entries { is_from_sighting(piece, members, reports) }

    report = reports[at]
    if report.is_firsthand() { continue }

    root = traces.roots[ledger.likeliest_root(report.condition, traces.roots_of[at], traces.roots)]
    ledger.add_repost(report, root, hearsay_from(root, reports), criteria)
  }

  ledger.entries.map((key, evidence) => {
    Evidence {
      ..evidence,
      standing: if ledger.is_withdrawn(key.1, evidence) { :withdrawn } else { :current },
    }
  })
}

// A witness's claim, time and rating are those of a firsthand report, and never of a repost.
spec fn is_from_sighting(piece: Evidence, members: [Size], reports: [Report]) -> Bool {
  piece.source is not :witness(_) or any at in members {
    at < reports.size
      and reports[at].repeats.size == 0
      and reports[at].condition == piece.condition
      and reports[at].observed_at == piece.observed_at
      and reports[at].rating == piece.rating
  }
}

// The key allows a claim only one entry for each origin.
type Ledger { entries: Map<(Condition, Origin), Evidence> = Map() }
  claim every key, piece in @entries { piece.condition == key.0 }

// Someone who looks again is still one witness, and their latest look counts.
fn Ledger.add_witness(edit self, report: Report) {
  sighting = Evidence {
    condition: report.condition,
    source: :witness(report.source),
    rating: report.rating,
    observed_at: report.observed_at,
    reports: [],
  }

  edit entry =
    @entries.get_or_insert((report.condition, :person(name_key(report.source))), sighting)
  entry.reports.push(report.id)
  if report.observed_at > entry.observed_at {
    entry.observed_at = report.observed_at
    entry.rating = report.rating
  }
}

// `source` says what the repost is if it doesn't repeat one of its claim's witnesses.
fn Ledger.add_repost(edit self, report: Report, root: Root, source: Source, criteria: Criteria) {
  proved require source is not :witness(_)

  // Nothing that was known gets fresher, and a witness keeps their time and rating.
  claim every key, before in old @entries {
    @entries.get(key) is some(after)
      and after.source == before.source
      and after.observed_at <= before.observed_at
      and if before.source is :witness(_) {
        after.observed_at == before.observed_at and after.rating == before.rating
      }
  }

  // The only entry that can be new is hearsay from its origin, which is no fresher than that is.
  claim every key, after in @entries {
    (old @entries).has(key)
      or (key == (report.condition, root.origin)
        and after.source is not :witness(_)
        and after.observed_at <= root.observed_at)
  }

  hearsay = Evidence {
    condition: report.condition,
    source,
    rating: report.rating,
    observed_at: root.observed_at,
    reports: [],
  }

  edit entry = @entries.get_or_insert((report.condition, root.origin), hearsay)
  entry.reports.push(report.id)
  if entry.is_witness() { return }

  entry.observed_at = min(entry.observed_at, min(root.observed_at, report.observed_at))
  if criteria.weight_of(report.rating) > criteria.weight_of(entry.rating) {
    entry.rating = report.rating
  }
}

// A repost with several origins is counted under one of them, so that it can't be two sources or
// merge two witnesses. The best is a witness who said the same, then hearsay that might have, and
// last a witness who didn't. Among those, it's the oldest, and then the first by name.
fn Ledger.likeliest_root(self, condition: Condition, choices: [Size], roots: [Root]) -> Size {
  likeliest = choices.min_by(at => {
    root = roots[at]
    said_the_same = @entries.get((condition, root.origin)) is some(entry) and entry.is_witness()
    rank = if said_the_same { 0 } else if root.firsthand is none { 1 } else { 2 }
    :person(name) | :link(name) | :circle(name) = root.origin
    (rank, root.observed_at, name[..])
  })

  likeliest else panic("every report has an origin")
}

fn Ledger.is_withdrawn(self, origin: Origin, evidence: Evidence) -> Bool {
  evidence.is_witness() and Condition.all.any(other => {
    later = @entries.get((other, origin)) else return false
    later.is_witness()
      and contradicts(other, evidence.condition)
      and later.observed_at > evidence.observed_at
  })
}

fn hearsay_from(root: Root, reports: [Report]) -> Source {
  match root.origin {
    :link(link) => :link(link)
    :circle(id) => :circle(id)
    :person(_) => :altered(reports[root.firsthand else panic("a person reported firsthand")].source)
  }
}
