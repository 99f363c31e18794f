// A community's standards of evidence. Each has a default, so it only states what it changes.
import json { Json }
import ./reports { Kind, Rating }

pub type Weight = u16
pub type Threshold = Weight where it >= 1, "must be at least 1"
pub type Positive = Int where it >= 1, "must be at least 1"
pub type Quorum = Int where it >= 2, "must be at least 2, since one witness isn't corroboration"

// How much a witness of each rating counts for.
pub data Weights {
  a: Weight = 4,
  b: Weight = 3,
  c: Weight = 2,
  d: Weight = 1,
  e: Weight = 0,
  f: Weight = 1,
}

pub Weights is Json {
  a as "A"
  b as "B"
  c as "C"
  d as "D"
  e as "E"
  f as "F"
}

// How long an observation of each kind of feature counts.
pub data FreshHours { road: Positive = 12, facility: Positive = 48 }

pub data Criteria {
  same_feature_meters: Positive = 100,
  fresh_hours: FreshHours = FreshHours {},
  weights: Weights = Weights {},
  witnesses_to_confirm: Quorum = 2,
  weight_to_confirm: Threshold = 5,
  credible_weight: Threshold = 2,  // the weight at which a contradiction disputes any claim
} where credible_weight <= weight_to_confirm, "credible_weight can't be above weight_to_confirm"

pub Criteria is Json

// Refuses a field that it doesn't know, which would otherwise leave a default in force unnoticed.
pub fn Criteria.parse(text: Str) -> Criteria { json.decode_strict<Criteria>(text) }

pub fn Criteria.weight_of(self, rating: Rating) -> Weight {
  claim result
    == [@weights.a, @weights.b, @weights.c, @weights.d, @weights.e, @weights.f][Int(rating)]

  match rating {
    :a => @weights.a
    :b => @weights.b
    :c => @weights.c
    :d => @weights.d
    :e => @weights.e
    :f => @weights.f
  }
}

pub fn Criteria.fresh_for(self, kind: Kind) -> Duration {
  match kind {
    :road => 1h * @fresh_hours.road
    :facility => 1h * @fresh_hours.facility
  }
}

// Whether this many witnesses, with this much weight between them, can confirm a claim.
pub fn Criteria.is_enough(self, witnesses: Int, weight: Int) -> Bool {
  witnesses >= @witnesses_to_confirm and weight >= @weight_to_confirm
}
