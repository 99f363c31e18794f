import ./checks { Recheck, Search, Settle, Shortfall, Trace }
import ./helpers { hearsay, hour, witness }

// The claim that the road is blocked.
fn judged(all: [Evidence]) -> Claim { judge(:blocked, all, [], 12h, Criteria {}) }

fn outcome(all: [Evidence]) -> (Verdict, Check) { (judged(all).verdict, judged(all).next_check) }

fn needs(witnesses: Int, weight: Int) -> Shortfall { Shortfall { witnesses, weight } }

fn expired(piece: Evidence) -> Evidence { Evidence { ..piece, standing: :expired } }

test "enough witnesses confirm a claim, until the oldest that it needs expires" {
  expect outcome([witness(:blocked, 1), witness(:blocked, 4, :c), witness(:blocked, 3)])
    == (:confirmed, :recheck(Recheck { before: hour(15) }))
}

test "too few witnesses or too little weight leave it likely" {
  expect outcome([witness(:blocked, 1, :a), witness(:blocked, 1, :e), hearsay(:blocked, 1, :a)])
    == (:likely, :corroborate(Search { needs: needs(1, 1) }))
  expect outcome([witness(:blocked, 1, :d), witness(:blocked, 1, :f)])
    == (:likely, :corroborate(Search { needs: needs(1, 3) }))
}

test "hearsay alone has to be traced" {
  expect outcome([hearsay(:blocked, 1, :a), hearsay(:blocked, 2, :a)])
    == (:likely, :trace(Trace { source: :link("url"), needs: needs(2, 5) }))
}

test "a credible contradiction disputes any claim, and only later witnesses can settle it" {
  against = each(witness(:open, 2, :c), hearsay(:open, 2, :c))
  expect outcome([
    witness(:blocked, 1, :a),
    witness(:blocked, 2, :a),
    witness(:blocked, 3),
    against,
  ]) == (:disputed, :settle(Settle { seen_after: hour(2), needs: needs(1, 2) }))
}

test "weak contradictions dispute a claim only if they add up, or it's as weak" {
  weak = witness(:open, 2, :f)
  another = Evidence { ..weak, source: :witness("Ben") }
  expect judged([witness(:blocked, 1), witness(:blocked, 1), weak]).verdict == :confirmed
  expect judged([witness(:blocked, 1), witness(:blocked, 1), weak, another]).verdict == :disputed
  expect judged([witness(:blocked, 1, :f), weak]).verdict == :disputed
  expect judged([hearsay(:blocked, 1, :a), hearsay(:open, 1, :e)]).verdict == :disputed
}

test "a contradiction that doesn't count is still shown" {
  against = each(expired(witness(:open, 0, :a)), hearsay(:open, 2, :e), Evidence {
    ..witness(:open, 2, :a),
    source: :altered("Ana"),
  })

  blocked = judged([witness(:blocked, 1), against, witness(:blocked, 1), witness(:damaged, 1)])
  expect blocked.verdict == :confirmed and blocked.contradicting == [against]
}

test "a claim with nothing current behind it is stale" {
  expect outcome([expired(witness(:blocked, 1))])
    == (:stale, :revisit(Search { needs: needs(2, 5) }))
  expect outcome([expired(witness(:blocked, 1)), witness(:open, 20)])
    == (:stale, :check_contradiction)
}
