// Works out which reports fall with what's been retracted.
import ./findings { Retraction }
import ./reports { Id, Report }

// A retraction, with the fallen reports that are listed under it.
pub data Retracted { id: Id, reason: Text, reports: List<Report> }

pub data Sifted {
  standing: List<Size>,  // the positions of the reports that haven't fallen
  retracted: List<Retracted>,
}

// No report has or cites this id.
pub data UnknownId { id: Text }

// The reports and the retractions are both in order of id, and so are the result's lists.
pub fn sift(reports: [Report], retractions: [Retraction]) -> Sifted fails UnknownId {
  if retractions.is_empty() {
    return Sifted { standing: List.filled_by(reports.size, at => at), retracted: [] }
  }

  citers = citers_of(reports)
  own = own_retractions(retractions)
  first = first_retractions(retractions, citers)

  var standing = List<Size>()
  var retracted = retractions.map(it => Retracted { id: it.id, reason: it.reason, reports: [] })
  for at, report in reports {
    if first.get(report.id) is some(reached) {
      retracted[own.get(report.id) else reached].reports.push(report)
    } else {
      standing.push(at)
    }
  }

  // A report that has the id is listed under it.
  for listed in retracted {
    if listed.reports.is_empty() and not citers.has(listed.id) { fail UnknownId { id: listed.id } }
  }

  Sifted { standing, retracted }
}

// For each link, the ids of the reports that cite it.
type Citers = Map<Text, List<Text>>

fn citers_of(reports: [Report]) -> Citers {
  var citers = Citers()
  for report in reports {
    for link in report.repeats { citers.get_or_insert(link, []).push(report.id) }
  }

  citers
}

// For each retracted id, the position of its retraction.
fn own_retractions(retractions: [Retraction]) -> Map<Text, Size> {
  var own = Map<Text, Size>()
  for at, retraction in retractions { own[retraction.id] = at }
  own
}

// For each id that leads to something retracted, the position of the first such retraction. A
// search stops at what an earlier one found, so each link is followed at most once.
fn first_retractions(retractions: [Retraction], citers: Citers) -> Map<Text, Size> {
  var first = Map<Text, Size>()
  for at, retraction in retractions {
    var pending: List<Text> = [retraction.id]
    while pending.pop() is some(id) {
      if first.has(id) { continue }
      first[id] = at
      if citers.get(id) is some(ids) { pending.extend(ids) }
    }
  }

  first
}
