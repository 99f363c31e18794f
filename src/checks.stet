// Says what to check next about a claim.
import json { Json }
import ./criteria { Criteria, Weight }
import ./evidence { Evidence, Source }
import ./reports { Condition }
import ./verdicts { Tally, Verdict, has_witness, tally }
import ./weighing { counted_weight }

part proofs/checks

// What a claim still needs: at least this many more witnesses, with this much weight between them.
pub data Shortfall { witnesses: Int, weight: Int }

pub type Check =
  | recheck(Recheck)     // confirmed
  | corroborate(Search)  // likely
  | trace(Trace)         // likely, on hearsay alone
  | settle(Settle)       // disputed
  | revisit(Search)      // stale, and nothing current contradicts it
  | check_contradiction  // stale, so the claims that contradict it are the ones to check

pub Check is Json { tag = :member("check") }

pub data Recheck { before: Moment }  // when the confirmation lapses
pub data Search { needs: Shortfall }
pub data Trace { source: Source, needs: Shortfall }
pub data Settle { seen_after: Moment, needs: Shortfall }

pub fn next_check(
  verdict: Verdict,
  condition: Condition,
  all: [Evidence],
  fresh_for: Duration,
  criteria: Criteria,
) -> Check {
  needs = shortfall(tally(condition, all, criteria), criteria)
  last_opposed = all.filter(piece => piece.opposes(condition)).map(piece => piece.observed_at).max()
  match verdict {
    :confirmed => {
      since = oldest_needed(condition, all, criteria) else panic("it has enough witnesses")
      :recheck(Recheck { before: since + fresh_for })
    }
    :likely => {
      if has_witness(condition, all) { return :corroborate(Search { needs }) }
      current = all.filter(piece => piece.supports(condition))
      latest = current.max_by(piece => piece.observed_at) else panic("it isn't stale")
      :trace(Trace { source: latest.source, needs })
    }
    :disputed => {
      seen_after = last_opposed else panic("something disputes it")
      later = tally(condition, all.filter(piece => piece.observed_at > seen_after), criteria)
      :settle(Settle { seen_after, needs: shortfall(later, criteria) })
    }
    :stale => if last_opposed is none { :revisit(Search { needs }) } else { :check_contradiction }
  }
}

fn shortfall(support: Tally, criteria: Criteria) -> Shortfall {
  Shortfall {
    witnesses: max(criteria.witnesses_to_confirm - support.witnesses, 1),
    weight: max(criteria.weight_to_confirm - support.weight, 1),
  }
}

// The time of the oldest witness that a confirmation needs, so it lapses when they expire.
fn oldest_needed(condition: Condition, all: [Evidence], criteria: Criteria) -> Moment? {
  claim every time: Moment {
    (result is some(since) and time < since) == is_seen_after(time, condition, all, criteria)
  }

  votes = all.filter_map(piece => vote_of(piece, condition, criteria)).sorted()
  prove every time: Moment {
    is_seen_after(time, condition, all, criteria) == are_enough_after(time, votes, criteria)
  } by {
    spec unsorted = all.filter_map(piece => vote_of(piece, condition, criteria))
    votes_add_up(time, condition, all, criteria)
    permutation_sum(votes, unsorted, it => Int(it.0 > time))
    permutation_sum(votes, unsorted, it => if it.0 > time { Int(it.1) } else { 0 })
  }

  var witnesses = 0, total = 0
  for at, (observed_at, weight) in reverse votes {
    invariant witnesses == votes.size - at and total == votes[at..].sum(it => Int(it.1))
    invariant not criteria.is_enough(witnesses, total)

    witnesses += 1
    total += weight
    if criteria.is_enough(witnesses, total) {
      prove every time: Moment {
        (time < observed_at) == are_enough_after(time, votes, criteria)
      } by {
        later_ones(time, votes, at)
        later_ones(time, votes, at + 1)
      }

      return observed_at
    }
  }

  prove every time: Moment { not are_enough_after(time, votes, criteria) } by {
    later_ones(time, votes, 0)
  }

  none
}

// The time and the weight of a witness who counts for the condition.
fn vote_of(piece: Evidence, condition: Condition, criteria: Criteria) -> (Moment, Weight)? {
  if piece.vouches_for(condition, criteria) {
    (piece.observed_at, piece.weight(criteria))
  } else {
    none
  }
}

// Whether the current witnesses who saw it later than `time` are enough to confirm the condition.
spec fn is_seen_after(
  time: Moment,
  condition: Condition,
  all: [Evidence],
  criteria: Criteria,
) -> Bool {
  later = all.filter(it => it.condition == condition and it.observed_at > time)
  later.count(it => counted_weight(it, criteria) > 0) >= criteria.witnesses_to_confirm
    and later.sum(it => counted_weight(it, criteria)) >= criteria.weight_to_confirm
}
