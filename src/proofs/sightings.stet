// How a history relates to the reports that it was made from.
part of sightings

spec fn are_sightings(sightings: [Sighting], members: [Size], reports: [Report]) -> Bool {
  (every sighting in sightings {
    any at in members { at < reports.size and is_sighting_of(sighting, reports[at]) }
  })
    and every at in members {
      if at < reports.size and reports[at].repeats.size == 0 {
        any sighting in sightings { is_sighting_of(sighting, reports[at]) }
      }
    }
}

proof fn sorted_is_history(
  history: [Sighting],
  unsorted: [Sighting],
  members: [Size],
  reports: [Report],
) {
  require are_sightings(unsorted, members, reports),
    is_permutation(history, unsorted),
    is_in_order(history)

  spec here = reports_at(members, reports)
  claim is_history(history, here)

  prove every at in members {
    if at < reports.size {
      any report in here { identical(report, reports[at]) }
    }
  }
}
