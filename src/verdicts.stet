// Weighs the evidence about one feature, and says what to check next.
import json { Json }
import ./aging
import ./criteria { Criteria }
import ./evidence { Evidence, Source }
import ./reports { Condition, Place, contradicts }

pub type Verdict = confirmed | likely | disputed | stale

// What a claim still needs: at least this many more witnesses, with this much weight between them.
pub data Shortfall { witnesses: Int, weight: Int }

pub type Check =
  | recheck(Recheck)     // confirmed
  | corroborate(Search)  // likely
  | trace(Trace)         // likely, on hearsay alone
  | settle(Settle)       // disputed
  | revisit(Search)      // stale, and nothing current contradicts it
  | check_contradiction  // stale, so the claims that contradict it are the ones to check

pub Check is Json { tag = :member("check") }

pub data Recheck { before: Moment }  // when the confirmation lapses
pub data Search { needs: Shortfall }
pub data Trace { source: Source, needs: Shortfall }
pub data Settle { seen_after: Moment, needs: Shortfall }

pub data Claim {
  condition: Condition,
  verdict: Verdict,
  support: Tally,
  supporting: List<Evidence>,
  contradicting: List<Evidence>,  // all of it, whatever its age or rating
  // What would be a credible, current contradiction if its place were really this one. That's for a
  // person to decide, so it's shown but not weighed.
  nearby: List<Nearby>,
  next_check: Check,
}

pub Claim is Json { condition as "claim" }

// Evidence about a neighboring feature.
pub data Nearby { place: Place, meters: Int, evidence: Evidence }

// The witnesses who count now, and their total weight.
pub data Tally { witnesses: Int, weight: Int }

// `all` is the evidence for every claim about the feature, and `around` is that of its neighbors.
// Both are already aged.
pub fn judge(
  condition: Condition,
  all: [Evidence],
  around: [Nearby],
  fresh_for: Duration,
  criteria: Criteria,
) -> Claim {
  verdict = verdict_on(condition, all, criteria)
  Claim {
    condition,
    verdict,
    support: tally(condition, all, criteria),
    supporting: all.filter(piece => piece.condition == condition),
    contradicting: all.filter(piece => contradicts(piece.condition, condition)),
    nearby: around.filter(
      it => opposes(it.evidence, condition) and it.evidence.is_credible(criteria)
    ),
    next_check: next_check(verdict, condition, all, fresh_for, criteria),
  }
}

fn verdict_on(condition: Condition, all: [Evidence], criteria: Criteria) -> Verdict {
  if not all.any(piece => supports(piece, condition)) { return :stale }

  support = tally(condition, all, criteria)
  doubt = all.sum(piece => if opposes(piece, condition) { Int(piece.weight(criteria)) } else { 0 })
  is_disputed = all.any(piece => opposes(piece, condition) and piece.is_credible(criteria))
    or doubt >= criteria.credible_weight
    or (doubt >= support.weight and all.any(piece => opposes(piece, condition)))

  if is_disputed { return :disputed }
  if criteria.is_enough(support.witnesses, support.weight) { :confirmed } else { :likely }
}

fn next_check(
  verdict: Verdict,
  condition: Condition,
  all: [Evidence],
  fresh_for: Duration,
  criteria: Criteria,
) -> Check {
  needs = shortfall(tally(condition, all, criteria), criteria)
  last_opposed =
    all.filter(piece => opposes(piece, condition)).map(piece => piece.observed_at).max()
  match verdict {
    :confirmed => {
      since = aging.confirmed_since(condition, all, criteria) else panic("it has enough witnesses")
      :recheck(Recheck { before: since + fresh_for })
    }
    :likely => {
      current = all.filter(piece => supports(piece, condition))
      if current.any(piece => piece.is_witness()) { return :corroborate(Search { needs }) }
      latest = current.max_by(piece => piece.observed_at) else panic("it isn't stale")
      :trace(Trace { source: latest.source, needs })
    }
    :disputed => {
      seen_after = last_opposed else panic("something disputes it")
      later = tally(condition, all.filter(piece => piece.observed_at > seen_after), criteria)
      :settle(Settle { seen_after, needs: shortfall(later, criteria) })
    }
    :stale => if last_opposed is none { :revisit(Search { needs }) } else { :check_contradiction }
  }
}

fn supports(piece: Evidence, condition: Condition) -> Bool {
  piece.standing is :current and piece.condition == condition
}

fn opposes(piece: Evidence, condition: Condition) -> Bool {
  piece.standing is :current and contradicts(piece.condition, condition)
}

fn tally(condition: Condition, all: [Evidence], criteria: Criteria) -> Tally {
  Tally {
    witnesses: all.count(piece => piece.vouches_for(condition, criteria)),
    weight: all.sum(piece => if supports(piece, condition) {
      Int(piece.weight(criteria))
    } else {
      0
    }),
  }
}

fn shortfall(support: Tally, criteria: Criteria) -> Shortfall {
  Shortfall {
    witnesses: max(criteria.witnesses_to_confirm - support.witnesses, 1),
    weight: max(criteria.weight_to_confirm - support.weight, 1),
  }
}
