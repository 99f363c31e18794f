// A feature's firsthand reports in order of time, and how one person's bear on each other.
import ./evidence { reports_at }
import ./reports { Condition, Rating, Report, contradicts, key_of, name_key }

part proofs/sightings

// A firsthand report. `person` is the key of its source's name.
pub data Sighting { person: Text, condition: Condition, rating: Rating, observed_at: Moment }

// `members` are the positions of the feature's reports. Of two that are equally late, the first
// among the members counts, so it comes last here.
pub fn history_of(members: [Size], reports: [Report]) -> List<Sighting> {
  claim is_history(result, reports_at(members, reports))

  var history = List<Sighting>()
  for count, at in reverse members {
    invariant are_sightings(history, members[count..], reports)

    Report { source, condition, rating, observed_at, .. } = reports[at]
    if not reports[at].is_firsthand() { continue }
    history.push(Sighting { person: name_key(source), condition, rating, observed_at })
  }

  spec unsorted = history
  history.sort_by(sighting => sighting.observed_at)
  proof sorted_is_history(history, unsorted, members, reports)
  history
}

// A history has just the firsthand reports among these, from the earliest to the latest.
pub spec fn is_history(history: [Sighting], here: [Report]) -> Bool {
  opaque

  is_in_order(history)
    and (every sighting in history {
      any report in here { is_sighting_of(sighting, report) }
    })
    and every report in here {
      report.repeats.size > 0 or any sighting in history { is_sighting_of(sighting, report) }
    }
}

pub spec fn is_in_order(history: [Sighting]) -> Bool {
  every later in 0..history.size {
    every earlier in 0..later { history[earlier].observed_at <= history[later].observed_at }
  }
}

spec fn is_sighting_of(sighting: Sighting, report: Report) -> Bool {
  report.repeats.size == 0
    and key_of(report.source) == sighting.person
    and report.condition == sighting.condition
    and report.rating == sighting.rating
    and report.observed_at == sighting.observed_at
}

// The person's latest rating from A to E, or else F.
pub spec fn last_known(person: Text, so_far: [Sighting]) -> Rating {
  last = so_far.last() else return :f
  if last.person == person and last.rating is not :f { return last.rating }
  last_known(person, so_far[..so_far.size - 1])
}
