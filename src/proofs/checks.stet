// Lemmas that relate a sorted list of votes to the evidence that it came from.
part of checks

spec fn count_after(time: Moment, votes: [(Moment, Weight)]) -> Int {
  votes.sum(it => Int(it.0 > time))
}

spec fn total_after(time: Moment, votes: [(Moment, Weight)]) -> Int {
  votes.sum(it => if it.0 > time { Int(it.1) } else { 0 })
}

spec fn are_enough_after(time: Moment, votes: [(Moment, Weight)], criteria: Criteria) -> Bool {
  count_after(time, votes) >= criteria.witnesses_to_confirm
    and total_after(time, votes) >= criteria.weight_to_confirm
}

proof fn votes_add_up(time: Moment, condition: Condition, all: [Evidence], criteria: Criteria) {
  spec votes = all.filter_map(piece => vote_of(piece, condition, criteria))
  spec later = all.filter(it => it.condition == condition and it.observed_at > time)
  claim count_after(time, votes) == later.count(it => counted_weight(it, criteria) > 0)
  claim total_after(time, votes) == later.sum(it => counted_weight(it, criteria))

  if all.size > 0 { votes_add_up(time, condition, all[..all.size - 1], criteria) }
}

proof fn later_ones(time: Moment, votes: [(Moment, Weight)], from: Int) {
  require 0 <= from <= votes.size

  spec total = votes[from..].sum(it => Int(it.1))
  claim if every i in from..votes.size { votes[i].0 > time } {
    count_after(time, votes) >= votes.size - from and total_after(time, votes) >= total
  }

  claim if every i in 0..from { votes[i].0 <= time } {
    count_after(time, votes) <= votes.size - from and total_after(time, votes) <= total
  }

  if votes.size > 0 { later_ones(time, votes[1..], max(from - 1, 0)) }
}
