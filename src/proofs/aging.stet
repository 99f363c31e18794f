// Lemmas that relate a sorted list of sightings to the evidence that it came from.
part of aging

spec fn count_after(time: Moment, sightings: [(Moment, Weight)]) -> Int {
  sightings.sum(it => Int(it.0 > time))
}

spec fn total_after(time: Moment, sightings: [(Moment, Weight)]) -> Int {
  sightings.sum(it => if it.0 > time { Int(it.1) } else { 0 })
}

spec fn are_enough_after(time: Moment, sightings: [(Moment, Weight)], criteria: Criteria) -> Bool {
  count_after(time, sightings) >= criteria.witnesses_to_confirm
    and total_after(time, sightings) >= criteria.weight_to_confirm
}

proof fn sightings_add_up(time: Moment, condition: Condition, all: [Evidence], criteria: Criteria) {
  spec sightings = all.filter_map(piece => sighting_of(piece, condition, criteria))
  claim count_after(time, sightings)
    == all.count(it => weight_after(time, condition, it, criteria) > 0)
  claim total_after(time, sightings) == all.sum(it => weight_after(time, condition, it, criteria))

  if all.size > 0 {
    sightings_add_up(time, condition, all[..all.size - 1], criteria)
  }
}

proof fn later_ones(time: Moment, sightings: [(Moment, Weight)], from: Int) {
  require 0 <= from <= sightings.size

  spec total = sightings[from..].sum(it => Int(it.1))
  claim if every i in from..sightings.size { sightings[i].0 > time } {
    count_after(time, sightings) >= sightings.size - from and total_after(time, sightings) >= total
  }

  claim if every i in 0..from { sightings[i].0 <= time } {
    count_after(time, sightings) <= sightings.size - from and total_after(time, sightings) <= total
  }

  if sightings.size > 0 { later_ones(time, sightings[1..], max(from - 1, 0)) }
}
