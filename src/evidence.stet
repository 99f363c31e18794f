// Reduces the reports about one feature to one piece of evidence for each source of each claim.
import json { Json }
import ./chains { are_same_reports, have_unique_ids, leads_in_any_order, leads_to, leads_to_itself }
import ./criteria { Criteria }
import ./reports { Condition, Rating, Report, contradicts, key_of, name_key }
import ./tracing {
  Origin, Root, Traces, are_earliest, are_traced, begins, begins_in_any_order, id_of, is_dated,
  is_origin,
}

part proofs/evidence

pub type Source =
  | witness(Text)  // this person saw it
  | link(Text)     // hearsay, from a message that nobody has entered
  | circle(Text)   // hearsay, from reports that cite only each other, of which this is the earliest
  | altered(Text)  // a retelling of this person's report, which gave another place or claim

pub type Standing =
  | current
  | withdrawn  // the same witness has since seen the opposite
  | expired    // older than the criteria allow
  | overtaken  // enough witnesses to confirm the opposite have seen it since

pub data Evidence {
  condition: Condition,
  source: Source,
  rating: Rating,  // a witness's own, or else the best of those who passed it on
  observed_at: Moment,
  standing: Standing = :current,
  // The ids of all the reports that were counted as this one source. They're shared and not copied,
  // since a rumor with a million of them may be shown at hundreds of places.
  reports: Frozen<List<Text>>,
}

pub Evidence is Json { condition as "claim" }

pub fn Evidence.is_witness(self) -> Bool { @source is :witness(_) }

// What a witness adds to a claim. Hearsay adds nothing, since any number of links may hide one
// rumor.
pub fn Evidence.weight(self, criteria: Criteria) -> u16 {
  if @is_witness() { criteria.weight_of(@rating) } else { 0 }
}

pub fn Evidence.supports(self, condition: Condition) -> Bool {
  @standing is :current and @condition == condition
}

pub fn Evidence.opposes(self, condition: Condition) -> Bool {
  @standing is :current and contradicts(@condition, condition)
}

// Whether this counts as one of the witnesses that the condition needs.
pub fn Evidence.vouches_for(self, condition: Condition, criteria: Criteria) -> Bool {
  @supports(condition) and @weight(criteria) > 0
}

// Whether this is enough by itself to dispute a claim. Hearsay can be, but not a retelling that's
// known to differ from its original.
pub fn Evidence.is_credible(self, criteria: Criteria) -> Bool {
  @source is not :altered(_) and criteria.weight_of(@rating) >= criteria.credible_weight
}

// `members` are the positions of the feature's reports. Each piece is left current, and each
// witness has the rating that was entered, for standing.stet to bring up to date.
pub fn gather(
  members: [Size],
  reports: [Report],
  traces: Traces,
  criteria: Criteria,
) -> List<Evidence> {
  proved require have_unique_ids(reports),
    are_traced(traces, reports),
    are_earliest(traces.roots, reports)

  claim every piece in result { is_faithful(piece, reports, criteria) }

  // A claim has only one piece of evidence from each person, link or circle.
  claim result.all_distinct(piece => (piece.condition, origin_of(piece)))

  // Each of the feature's reports is counted once, and no other is.
  claim every at in members {
    at < reports.size and any piece in result { piece.reports.has(reports[at].id) }
  }

  claim every piece in result { lists_only(members, piece, reports) }
  claim result.sum(piece => piece.reports.size) == members.size

  // Each witness is as of their latest firsthand report of that claim.
  claim every piece in result {
    piece.standing is :current and is_from_member(piece, members, reports)
  }

  claim every at in members {
    if is_firsthand_at(at, reports) {
      any piece in result { is_as_late(piece, reports[at]) }
    }
  }

  var ledger = Ledger {}
  for count, at in members {
    invariant every _, piece in ledger.entries {
      piece.source is :witness(_) and is_from_member(piece, members, reports)
    }

    invariant ledger.is_faithful(reports, criteria)
    invariant every _, piece in ledger.entries { lists_only(members, piece, reports) }
    invariant every done in members[..count] {
      done < reports.size
        and if reports[done].repeats.size == 0 {
          ledger.has_counted(reports[done]) and ledger.has_witness(reports[done])
        }
    }

    invariant ledger.report_count()
      == members[..count].count(done => is_firsthand_at(done, reports))

    if reports[at].is_firsthand() {
      spec before = ledger
      ledger.add_witness(reports[at])
      proof witness_is_faithful(before, ledger, at, reports, criteria)
    }
  }

  for count, at in members {
    invariant every _, piece in ledger.entries { is_from_member(piece, members, reports) }
    invariant ledger.is_faithful(reports, criteria)
    invariant every _, piece in ledger.entries { lists_only(members, piece, reports) }
    invariant every i, done in members {
      done < reports.size
        and if i < count or reports[done].repeats.size == 0 { ledger.has_counted(reports[done]) }
    }

    invariant every done in members {
      if is_firsthand_at(done, reports) { ledger.has_witness(reports[done]) }
    }

    invariant ledger.report_count()
      == count + members[count..].count(done => is_firsthand_at(done, reports))

    report = reports[at]
    if report.is_firsthand() { continue }

    root = traces.roots[ledger.likeliest_root(report.condition, traces.roots_of[at], traces.roots)]
    spec before = ledger
    source = hearsay_from(root, reports)
    ledger.add_repost(report, root, source, criteria)
    proof repost_is_faithful(before, ledger, at, root, source, reports, criteria)
  }

  ledger.entries.values()
}

// The key allows a claim only one entry for each origin.
type Ledger { entries: Map<(Condition, Origin), Evidence> = Map() }
  claim every key, piece in @entries { piece.condition == key.0 and piece.standing is :current }

// Someone who looks again is still one witness, and their latest look counts.
fn Ledger.add_witness(edit self, report: Report) {
  claim adds_witness(old self, self, report)
  claim @report_count() == (old self).report_count() + 1

  first = Evidence {
    condition: report.condition,
    source: :witness(report.source),
    rating: report.rating,
    observed_at: report.observed_at,
    reports: Frozen.of([]),
  }

  edit entry = @entries.get_or_insert((report.condition, :person(name_key(report.source))), first)
  entry.reports.edit_value(ids => ids.push(report.id))
  if report.observed_at > entry.observed_at {
    entry.observed_at = report.observed_at
    entry.rating = report.rating
  }
}

// `source` says what the repost is if it doesn't repeat one of its claim's witnesses.
fn Ledger.add_repost(edit self, report: Report, root: Root, source: Source, criteria: Criteria) {
  proved require source is not :witness(_)

  claim adds_repost(old self, self, report, root, source, criteria)
  claim @report_count() == (old self).report_count() + 1

  hearsay = Evidence {
    condition: report.condition,
    source,
    rating: report.rating,
    observed_at: root.observed_at,
    reports: Frozen.of([]),
  }

  edit entry = @entries.get_or_insert((report.condition, root.origin), hearsay)
  entry.reports.edit_value(ids => ids.push(report.id))
  if entry.is_witness() { return }

  entry.observed_at = min(entry.observed_at, min(root.observed_at, report.observed_at))
  if criteria.weight_of(report.rating) > criteria.weight_of(entry.rating) {
    entry.rating = report.rating
  }
}

// A repost with several origins is counted under one of them, so that it can't be two sources or
// merge two witnesses. The best is a witness who said the same, then hearsay that might have, and
// last a witness who didn't. Among those, it's the oldest, and then the first by name.
fn Ledger.likeliest_root(self, condition: Condition, choices: [Size], roots: [Root]) -> Size {
  claim choices.has(result)

  likeliest = choices.min_by(at => {
    root = roots[at]
    said_the_same = @entries.get((condition, root.origin)) is some(entry) and entry.is_witness()
    rank = if said_the_same { 0 } else if root.firsthand is none { 1 } else { 2 }
    :person(name) | :link(name) | :circle(name) = root.origin
    (rank, root.observed_at, name[..])
  })

  likeliest else panic("every report has an origin")
}

fn hearsay_from(root: Root, reports: [Report]) -> Source {
  claim result is not :witness(_)
  claim if is_origin(root, reports) { origin_behind(result) == root.origin }

  match root.origin {
    :link(link) => :link(link)
    :circle(id) => :circle(id)
    :person(_) => :altered(reports[root.firsthand else panic("a person reported firsthand")].source)
  }
}

pub spec fn reports_at(members: [Size], reports: [Report]) -> [Report] {
  members.filter(at => at < reports.size).map(at => reports[at])
}

// A witness's claim, time and rating are those of one of their firsthand reports.
pub spec fn is_from_member(piece: Evidence, members: [Size], reports: [Report]) -> Bool {
  :witness(name) = piece.source else return true
  any at in members {
    at < reports.size
      and is_seen_by(name, reports[at])
      and reports[at].condition == piece.condition
      and reports[at].observed_at == piece.observed_at
      and reports[at].rating == piece.rating
  }
}

// Whether this is the report's witness, for the same claim, and is no older than the report.
pub spec fn is_as_late(piece: Evidence, report: Report) -> Bool {
  piece.source is :witness(name)
    and is_seen_by(name, report)
    and piece.condition == report.condition
    and report.observed_at <= piece.observed_at
}

pub spec fn lists_only(members: [Size], piece: Evidence, reports: [Report]) -> Bool {
  every id in piece.reports {
    any at in members { at < reports.size and reports[at].id == id }
  }
}

pub spec fn origin_of(piece: Evidence) -> Origin? { origin_behind(piece.source) }

pub spec fn origin_behind(source: Source) -> Origin? {
  match source {
    :witness(name) | :altered(name) => Origin.person(try key_of(name))
    :link(link) => Origin.link(link)
    :circle(id) => Origin.circle(id)
  }
}

pub spec fn traces_to(from: Text, origin: Origin?, reports: [Report]) -> Bool {
  origin is some(known)
    and any id: Text { leads_to(from, id, reports) and begins(known, id, reports) }
}

// Whether the evidence says just what the reports that it lists do.
pub spec fn is_faithful(piece: Evidence, reports: [Report], criteria: Criteria) -> Bool {
  opaque

  (every id in piece.reports { is_counted_in(piece, id, reports, criteria) })
    and if piece.source is :witness(_) {
      is_witnessed(piece, reports)
    } else {
      is_heard(piece, reports)
    }
}

pub spec fn is_counted_in(
  piece: Evidence,
  id: Text,
  reports: [Report],
  criteria: Criteria,
) -> Bool {
  any report in reports {
    report.id == id and belongs_in(report, piece, reports, criteria)
  }
}

// A report is counted under an origin that it traces to. A witness is as of their latest look.
// Hearsay is no fresher than the original, or than anything that traces to its link or its circle.
pub spec fn belongs_in(
  report: Report,
  piece: Evidence,
  reports: [Report],
  criteria: Criteria,
) -> Bool {
  opaque

  report.condition == piece.condition
    and traces_to(report.id, origin_of(piece), reports)
    and if piece.source is :witness(_) {
      report.repeats.size > 0 or report.observed_at <= piece.observed_at
    } else {
      report.repeats.size > 0
        and criteria.weight_of(report.rating) <= criteria.weight_of(piece.rating)
        and piece.observed_at <= report.observed_at
        and if piece.source is :altered(name) {
          any original in reports {
            is_seen_by(name, original)
              and leads_to(report.id, original.id, reports)
              and piece.observed_at <= original.observed_at
          }
        } else {
          every other in reports {
            if traces_to(other.id, origin_of(piece), reports) {
              piece.observed_at <= other.observed_at
            }
          }
        }
    }
}

pub spec fn is_seen_by(name: Text, report: Report) -> Bool {
  report.repeats.size == 0 and key_of(name) is some(key) and key_of(report.source) == key
}

// A witness has the time of one of their own firsthand reports, and its rating unless that's F.
pub spec fn is_witnessed(piece: Evidence, reports: [Report]) -> Bool {
  piece.source is :witness(name) and any report in reports {
    piece.reports.has(report.id)
      and is_seen_by(name, report)
      and report.condition == piece.condition
      and report.observed_at == piece.observed_at
      and (report.rating == piece.rating or report.rating is :f)
  }
}

// Hearsay has the rating of someone who passed it on, and the time of a report from its origin.
pub spec fn is_heard(piece: Evidence, reports: [Report]) -> Bool {
  (any report in reports {
    piece.reports.has(report.id) and report.rating == piece.rating
  })
    and any report in reports {
      traces_to(report.id, origin_of(piece), reports) and report.observed_at == piece.observed_at
    }
}
