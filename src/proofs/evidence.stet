// What a ledger holds as reports are added to it, and why each addition keeps it faithful.
part of evidence

pub spec fn is_firsthand_at(at: Size, reports: [Report]) -> Bool {
  at < reports.size and reports[at].repeats.size == 0
}

spec fn Ledger.report_count(self) -> Int { @entries.values().sum(piece => piece.reports.size) }

spec fn Ledger.is_faithful(self, reports: [Report], criteria: Criteria) -> Bool {
  every key, piece in @entries {
    origin_of(piece) == key.1 and is_faithful(piece, reports, criteria)
  }
}

spec fn Ledger.has_counted(self, report: Report) -> Bool {
  any _, piece in @entries { piece.reports.has(report.id) }
}

spec fn Ledger.has_witness(self, report: Report) -> Bool {
  key_of(report.source) is some(person)
    and @entries.get((report.condition, Origin.person(person))) is some(piece)
    and is_as_late(piece, report)
}

spec fn changes_only(key: (Condition, Origin), before: Ledger, after: Ledger) -> Bool {
  (every other, piece in before.entries { other == key or after.entries.get(other) == piece })
    and every other, piece in after.entries { other == key or before.entries.get(other) == piece }
}

spec fn adds_witness(before: Ledger, after: Ledger, report: Report) -> Bool {
  person = key_of(report.source) else return false
  key = (report.condition, Origin.person(person))
  changes_only(key, before, after)
    and after.entries.get(key) is some(piece)
    and piece.condition == report.condition
    and if before.entries.get(key) is some(was) {
      latest = if report.observed_at > was.observed_at {
        (report.observed_at, report.rating)
      } else {
        (was.observed_at, was.rating)
      }

      piece.source == was.source
        and piece.reports.value == was.reports.value + [report.id]
        and (piece.observed_at, piece.rating) == latest
    } else {
      piece.source == :witness(report.source)
        and piece.reports.value == [report.id]
        and (piece.observed_at, piece.rating) == (report.observed_at, report.rating)
    }
}

spec fn adds_repost(
  before: Ledger,
  after: Ledger,
  report: Report,
  root: Root,
  source: Source,
  criteria: Criteria,
) -> Bool {
  key = (report.condition, root.origin)
  time = min(root.observed_at, report.observed_at)
  changes_only(key, before, after)
    and after.entries.get(key) is some(piece)
    and piece.condition == report.condition
    and if before.entries.get(key) is some(was) {
      is_better = criteria.weight_of(report.rating) > criteria.weight_of(was.rating)
      piece.source == was.source
        and piece.reports.value == was.reports.value + [report.id]
        and if was.source is :witness(_) {
          piece.observed_at == was.observed_at and piece.rating == was.rating
        } else {
          piece.observed_at == min(was.observed_at, time)
            and piece.rating == if is_better { report.rating } else { was.rating }
        }
    } else {
      piece.source == source
        and piece.reports.value == [report.id]
        and piece.observed_at == time
        and piece.rating == report.rating
    }
}

proof fn witness_is_faithful(
  before: Ledger,
  after: Ledger,
  at: Int,
  reports: [Report],
  criteria: Criteria,
) {
  require 0 <= at < reports.size, reports[at].repeats.size == 0
  require before.is_faithful(reports, criteria), adds_witness(before, after, reports[at])
  require every _, piece in before.entries { piece.source is :witness(_) }

  claim after.is_faithful(reports, criteria)

  spec report = reports[at]
  if key_of(report.source) is some(person)
      and after.entries.get((report.condition, Origin.person(person))) is some(piece) {
    leads_to_itself(report.id, reports)
    spec key = (report.condition, Origin.person(person))
    if before.entries.get(key) is some(was) { lists_one_more(was, piece, at, reports, criteria) }

    prove is_faithful(piece, reports, criteria)
  }
}

proof fn repost_is_faithful(
  before: Ledger,
  after: Ledger,
  at: Int,
  root: Root,
  source: Source,
  reports: [Report],
  criteria: Criteria,
) {
  require 0 <= at < reports.size, reports[at].repeats.size > 0
  require is_origin(root, reports),
    is_dated(root, reports),
    leads_to(reports[at].id, id_of(root, reports), reports)
  require every other in reports {
    if root.firsthand is none and leads_to(other.id, id_of(root, reports), reports) {
      root.observed_at <= other.observed_at
    }
  }

  require source is not :witness(_), origin_behind(source) == root.origin
  require before.is_faithful(reports, criteria),
    adds_repost(before, after, reports[at], root, source, criteria)

  claim after.is_faithful(reports, criteria)

  spec report = reports[at]
  spec key = (report.condition, root.origin)
  if after.entries.get(key) is some(piece) {
    prove origin_of(piece) == root.origin
    prove every other in reports {
      if leads_to(other.id, id_of(root, reports), reports) {
        traces_to(other.id, origin_of(piece), reports)
      }
    } by {
      traces_to_root(other, root, reports)
    }

    prove belongs_in(report, piece, reports, criteria)
    if before.entries.get(key) is some(was) {
      prove is_faithful(was, reports, criteria)
      prove every other in reports {
        if belongs_in(other, was, reports, criteria) { belongs_in(other, piece, reports, criteria) }
      }

      prove if piece.source is :witness(_) { is_witnessed(piece, reports) }
      prove if piece.source is not :witness(_) {
        any other in reports { piece.reports.has(other.id) and other.rating == piece.rating }
      }

      prove if piece.source is not :witness(_) { is_heard(piece, reports) }
      lists_one_more(was, piece, at, reports, criteria)
    } else {
      prove is_heard(piece, reports)
      prove is_faithful(piece, reports, criteria)
    }

    one_entry_changed(key, piece, before, after, reports, criteria)
  }
}

proof fn lists_one_more(
  was: Evidence,
  piece: Evidence,
  at: Int,
  reports: [Report],
  criteria: Criteria,
) {
  require 0 <= at < reports.size,
    is_faithful(was, reports, criteria),
    piece.reports.value == was.reports.value + [reports[at].id]
  require belongs_in(reports[at], piece, reports, criteria)
  require every other in reports {
    if belongs_in(other, was, reports, criteria) { belongs_in(other, piece, reports, criteria) }
  }

  require if piece.source is :witness(_) {
    is_witnessed(piece, reports)
  } else {
    is_heard(piece, reports)
  }

  claim is_faithful(piece, reports, criteria)
}

proof fn one_entry_changed(
  key: (Condition, Origin),
  piece: Evidence,
  before: Ledger,
  after: Ledger,
  reports: [Report],
  criteria: Criteria,
) {
  require before.is_faithful(reports, criteria),
    changes_only(key, before, after),
    after.entries.get(key) == piece
  require origin_of(piece) == key.1, is_faithful(piece, reports, criteria)

  claim after.is_faithful(reports, criteria)
}

proof fn traces_to_root(report: Report, root: Root, reports: [Report]) {
  require is_origin(root, reports)

  claim if leads_to(report.id, id_of(root, reports), reports) {
    traces_to(report.id, root.origin, reports)
  }
}

// Evidence may be given another standing, and an unrated witness another rating.
pub proof fn stays_faithful(was: Evidence, piece: Evidence, reports: [Report], criteria: Criteria) {
  require piece == Evidence { ..was, rating: piece.rating, standing: piece.standing }
  require piece.rating == was.rating or (was.source is :witness(_) and was.rating is :f)
  require is_faithful(was, reports, criteria)

  claim is_faithful(piece, reports, criteria)
}

pub proof fn listed_id_traces(piece: Evidence, id: Text, reports: [Report], criteria: Criteria) {
  require is_faithful(piece, reports, criteria), piece.reports.has(id)

  claim traces_to(id, origin_of(piece), reports)
}

pub proof fn faithful_in_any_order(
  piece: Evidence,
  one: [Report],
  other: [Report],
  criteria: Criteria,
) {
  require are_same_reports(one, other), is_faithful(piece, one, criteria)

  claim is_faithful(piece, other, criteria)

  leads_in_any_order(one, other)
  prove every report in one {
    traces_to(report.id, origin_of(piece), one) == traces_to(report.id, origin_of(piece), other)
  } by {
    if origin_of(piece) is some(origin) { begins_in_any_order(origin, one, other) }
  }

  prove every report in one {
    if belongs_in(report, piece, one, criteria) { belongs_in(report, piece, other, criteria) }
  }

  prove if piece.source is :witness(_) { is_witnessed(piece, other) }
  prove if piece.source is not :witness(_) { is_heard(piece, other) }
}
