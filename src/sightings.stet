// A feature's firsthand reports in order of time, and how one person's bear on each other.
import ./evidence { reports_at }
import ./reports { Condition, Rating, Report, contradicts, key_of, name_key }

part proofs/sightings

// A firsthand report. `person` is the key of its source's name.
pub data Sighting { person: Text, condition: Condition, rating: Rating, observed_at: Moment }

// `members` are the positions of the feature's reports. Of two that are equally late, the first
// among the members counts, so it comes last here.
pub fn history_of(members: [Size], reports: [Report]) -> List<Sighting> {
  claim is_history(result, reports_at(members, reports))

  var history = List<Sighting>()
  for count, at in reverse members {
    invariant are_sightings(history, members[count..], reports)

    Report { source, condition, rating, observed_at, .. } = reports[at]
    if not reports[at].is_firsthand() { continue }
    history.push(Sighting { person: name_key(source), condition, rating, observed_at })
  }

  spec unsorted = history
  history.sort_by(sighting => sighting.observed_at)
  proof sorted_is_history(history, unsorted, members, reports)
  history
}

// What one person has said in a history.
pub data Witness {
  known: Rating = :f,              // their latest rating from A to E, if any
  latest: [Size?; 4] = [none; 4],  // the position of their latest sighting of each condition
}

// Each person in the history, by the key of their name.
pub fn witnesses_in(history: [Sighting]) -> Map<Text, Witness> {
  claim are_witnesses(result, history)

  var witnesses = Map<Text, Witness>()
  for at, sighting in history {
    invariant are_witnesses(witnesses, history[..at])

    edit witness = witnesses.get_or_insert(sighting.person, Witness {})
    witness.known = rating_or(sighting.rating, witness.known)
    witness.latest[Int(sighting.condition)] = at
  }

  witnesses
}

// The next two rules apply both to evidence as it is now, in standing.stet, and to witnesses as
// they were at each earlier time, in overtaking.stet.

// F only means that whoever entered a report didn't know the witness's rating.
pub fn rating_or(entered: Rating, known: Rating) -> Rating {
  if entered is :f { known } else { entered }
}

// Whether this takes back the same person's word that they saw the condition at that time.
pub fn Sighting.withdraws(self, condition: Condition, observed_at: Moment) -> Bool {
  contradicts(@condition, condition) and @observed_at > observed_at
}

// A history has just the firsthand reports among these, from the earliest to the latest.
pub spec fn is_history(history: [Sighting], here: [Report]) -> Bool {
  opaque

  is_in_order(history)
    and (every sighting in history {
      any report in here { is_sighting_of(sighting, report) }
    })
    and every report in here {
      report.repeats.size > 0 or any sighting in history { is_sighting_of(sighting, report) }
    }
}

pub spec fn is_in_order(history: [Sighting]) -> Bool {
  every later in 0..history.size {
    every earlier in 0..later { history[earlier].observed_at <= history[later].observed_at }
  }
}

pub spec fn is_sighting_of(sighting: Sighting, report: Report) -> Bool {
  report.repeats.size == 0
    and key_of(report.source) == sighting.person
    and report.condition == sighting.condition
    and report.rating == sighting.rating
    and report.observed_at == sighting.observed_at
}

// The person's latest rating from A to E, or else F.
pub spec fn last_known(person: Text, so_far: [Sighting]) -> Rating {
  last = so_far.last() else return :f
  if last.person == person and last.rating is not :f { return last.rating }
  last_known(person, so_far[..so_far.size - 1])
}

pub spec fn are_witnesses(witnesses: Map<Text, Witness>, history: [Sighting]) -> Bool {
  (every person: Text {
    (witnesses.get(person)?.known else :f) == last_known(person, history)
  })
    and (every person, witness in witnesses {
      every condition, latest in witness.latest {
        if latest is some(at) {
          at < history.size
            and history[at].person == person
            and Int(history[at].condition) == condition
        }
      }
    })
    and every at, sighting in history {
      witnesses.get(sighting.person) is some(witness)
        and witness.latest[Int(sighting.condition)] is some(latest)
        and at <= latest
    }
}
