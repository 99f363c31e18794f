// Works out which reports fall with what's been retracted.
import ./chains { follows_links, leads_in_one_step, leads_to, leads_to_itself }
import ./findings { Retraction, are_in_id_order }
import ./reports { Id, Report }

part proofs/retractions

// A retraction, with the fallen reports that are listed under it.
pub data Retracted { id: Id, reason: Text, reports: List<Report> }

pub data Sifted {
  kept: List<Size>,  // the positions of the reports that haven't fallen
  retracted: List<Retracted>,
}

// No report has or cites this id.
pub data UnknownId { id: Text }

// The reports and the retractions are both in order of id, and so are the result's lists.
pub fn sift(reports: [Report], retractions: [Retraction]) -> Sifted fails UnknownId {
  proved require are_in_id_order(retractions)

  claim succeeds == every retraction in retractions { is_mentioned(retraction.id, reports) }
  claim if succeeds {
    are_sifted(reports.size, result.kept, result.retracted, reports, retractions)
  }

  if retractions.is_empty() {
    return Sifted { kept: List.filled_by(reports.size, at => at), retracted: [] }
  }

  citers = citers_of(reports)
  own = own_retractions(retractions)
  first = first_retractions(retractions, citers, proof_only(reports))

  var kept = List<Size>()
  var retracted = retractions.map(it => Retracted { id: it.id, reason: it.reason, reports: [] })
  for at, report in reports {
    invariant are_sifted(at, kept, retracted, reports, retractions)

    if first.get(report.id) is some(reached) {
      retracted[own.get(report.id) else reached].reports.push(report)
    } else {
      kept.push(at)
    }
  }

  prove every listed in retracted {
    is_mentioned(listed.id, reports) == (listed.reports.size > 0 or citers.has(listed.id))
  } by {
    cited_if_mentioned(listed.id, citers, reports)
    if listed.reports.size > 0 { mentioned_if_led_to(listed.reports[0], listed.id, reports) }
    leads_to_itself(listed.id, reports)
  }

  // A report that has the id is listed under it.
  for listed in retracted {
    if listed.reports.is_empty() and not citers.has(listed.id) { fail UnknownId { id: listed.id } }
  }

  Sifted { kept, retracted }
}

// For each link, the ids of the reports that cite it.
type Citers = Map<Text, List<Text>>

fn citers_of(reports: [Report]) -> Citers {
  claim has_only_links(result, reports) and has_links_of(reports.size, result, reports)

  var citers = Citers()
  for at, report in reports {
    invariant has_only_links(citers, reports) and has_links_of(at, citers, reports)

    for count, link in report.repeats {
      invariant has_only_links(citers, reports) and has_links_of(at, citers, reports)
      invariant every done in report.repeats[..count] { has_link(citers, report.id, done) }

      citers.get_or_insert(link, []).push(report.id)
    }
  }

  citers
}

// For each retracted id, the position of its retraction.
fn own_retractions(retractions: [Retraction]) -> Map<Text, Size> {
  proved require are_in_id_order(retractions)

  claim every at, retraction in retractions { result.get(retraction.id) == at }
  claim every id, at in result { at < retractions.size and retractions[at].id == id }

  var own = Map<Text, Size>()
  for at, retraction in retractions { own[retraction.id] = at }
  own
}

// For each id that leads to something retracted, the position of the first such retraction. A
// search stops at what an earlier one found, so each link is followed at most once.
fn first_retractions(
  retractions: [Retraction],
  citers: Citers,
  reports: ProofOnly<List<Report>>,
) -> Map<Text, Size> {
  proved require has_only_links(citers, reports), has_links_of(reports.size, citers, reports)

  claim all_lead_there(result, retractions, reports)
  claim every at in 0..retractions.size, id: Text {
    if leads_to(id, retractions[at].id, reports) { is_found_by(at, id, result) }
  }

  var first = Map<Text, Size>()
  for at, retraction in retractions {
    invariant all_lead_there(first, retractions, reports) and has_spread(first, [], at, reports)
    invariant every _, found in first { found < at }
    invariant every done in 0..at { is_found_by(done, retractions[done].id, first) }

    var pending: List<Text> = [retraction.id]
    proof leads_to_itself(retraction.id, reports)
    while pending.pop() is some(id) {
      invariant all_lead_there(first, retractions, reports)
        and has_spread(first, pending, at, reports)
      invariant every _, found in first { found <= at }
      invariant every done in 0..at { is_found_by(done, retractions[done].id, first) }
      invariant first.has(retraction.id) or pending.has(retraction.id)
      invariant every next in pending { leads_to(next, retraction.id, reports) }

      if first.has(id) { continue }
      proof citers_lead_there(id, retraction.id, citers, reports)
      first[id] = at
      if citers.get(id) is some(ids) { pending.extend(ids) }
    }
  }

  prove every at in 0..retractions.size, id: Text {
    if leads_to(id, retractions[at].id, reports) { is_found_by(at, id, first) }
  } by {
    follows_links(next => not is_found_by(at, next, first), id, retractions[at].id, reports)
  }

  first
}

pub spec fn is_mentioned(id: Text, reports: [Report]) -> Bool {
  any report in reports {
    report.id == id or any link in report.repeats { link == id }
  }
}

// Whether it's retracted, or its links lead to something that is.
pub spec fn has_fallen(id: Text, reports: [Report], retractions: [Retraction]) -> Bool {
  any retraction in retractions { leads_to(id, retraction.id, reports) }
}

// A report is listed under its own retraction, or else the first by id that it leads to.
pub spec fn falls_under(
  heading: Text,
  id: Text,
  reports: [Report],
  retractions: [Retraction],
) -> Bool {
  leads_to(id, heading, reports)
    and (id == heading or every other in retractions {
      other.id != id and if leads_to(id, other.id, reports) { heading <= other.id }
    })
}

// Each retraction is given with its reason, and lists only whole reports that fall under it.
pub spec fn lists_truly(
  retracted: [Retracted],
  reports: [Report],
  retractions: [Retraction],
) -> Bool {
  retracted.size == retractions.size and every at, listed in retracted {
    listed.id == retractions[at].id
      and listed.reason == retractions[at].reason
      and every report in listed.reports {
        falls_under(listed.id, report.id, reports, retractions)
          and any same in reports { identical(same, report) }
      }
  }
}

pub spec fn is_listed_as_fallen(report: Report, retracted: [Retracted]) -> Bool {
  any listed in retracted {
    any same in listed.reports { identical(same, report) }
  }
}

// Each of the first `count` reports is either kept or listed as fallen, and only once.
pub spec fn are_sifted(
  count: Int,
  kept: [Size],
  retracted: [Retracted],
  reports: [Report],
  retractions: [Retraction],
) -> Bool {
  lists_truly(retracted, reports, retractions)
    and kept.size + retracted.sum(listed => listed.reports.size) == count
    and (every at in kept {
      at < reports.size and not has_fallen(reports[at].id, reports, retractions)
    })
    and every at, report in reports {
      if at < count { kept.has(at) or is_listed_as_fallen(report, retracted) }
    }
}
