// Decides which of a feature's evidence still counts, and what rating an unrated witness has.
import ./chains { are_same_reports }
import ./criteria { Criteria }
import ./evidence {
  Evidence, Standing, is_as_late, is_firsthand_at, is_from_member, is_seen_by, origin_of,
  reports_at,
}
import ./overtaking { ever_confirmed_since, is_overtaken }
import ./reports { Condition, Rating, Report, contradicts, key_of, name_key }
import ./sightings { Sighting, is_history, is_in_order, last_known, rating_or, witnesses_in }

part proofs/standing

// Goes by the feature's history, and by `cutoff`, before which evidence has expired. Roads do
// reopen, and without overtaking no number of new witnesses could end a dispute.
pub fn update(edit all: List<Evidence>, history: [Sighting], cutoff: Moment, criteria: Criteria) {
  proved require is_in_order(history)

  claim all.size == (old all).size
    and every at, piece in old all { all[at] == updated(piece, history, cutoff, criteria) }

  confirmations =
    Condition.all.map(condition => (condition, ever_confirmed_since(condition, history, criteria)))
  witnesses = witnesses_in(history)
  for edit piece in all {
    var is_withdrawn = false
    if piece.source is :witness(name) {
      witness = witnesses.get(name_key(name)) else panic("a witness is in the history")
      piece.rating = rating_or(piece.rating, witness.known)
      is_withdrawn = witness.latest.any(latest => {
        latest is some(at) and history[at].withdraws(piece.condition, piece.observed_at)
      })
    }

    is_outdated = confirmations.any(((condition, since)) => {
      contradicts(condition, piece.condition) and since is some(time) and piece.observed_at < time
    })

    piece.standing = standing_for(is_withdrawn, piece.observed_at < cutoff, is_outdated)
  }
}

table standing_for(is_withdrawn: Bool, is_expired: Bool, is_outdated: Bool) -> Standing {
  true  | _     | _     => :withdrawn
  false | true  | _     => :expired
  false | false | true  => :overtaken
  false | false | false => :current
}

// Nothing changes but the standing, and a witness's rating if that's F.
pub spec fn updated(
  piece: Evidence,
  history: [Sighting],
  cutoff: Moment,
  criteria: Criteria,
) -> Evidence {
  Evidence {
    ..piece,
    rating: rating_after(piece, history),
    standing: standing_after(piece, history, cutoff, criteria),
  }
}

spec fn rating_after(piece: Evidence, history: [Sighting]) -> Rating {
  if piece.rating is :f and piece.source is :witness(name) and key_of(name) is some(person) {
    last_known(person, history)
  } else {
    piece.rating
  }
}

spec fn standing_after(
  piece: Evidence,
  history: [Sighting],
  cutoff: Moment,
  criteria: Criteria,
) -> Standing {
  if saw_opposite_later(piece, history) { return :withdrawn }
  if piece.observed_at < cutoff { return :expired }
  if is_overtaken(piece.condition, piece.observed_at, history, criteria) { return :overtaken }
  :current
}

pub spec fn saw_opposite_later(piece: Evidence, history: [Sighting]) -> Bool {
  piece.source is :witness(name) and any later in history {
    key_of(name) == later.person
      and contradicts(later.condition, piece.condition)
      and later.observed_at > piece.observed_at
  }
}

// ## The same rules, in terms of the reports and of what a reader sees

// A witness has the rating of the report that dates them, or if that's F, their last known one.
// `here` has all of the feature's reports.
pub spec fn is_rated(piece: Evidence, here: [Report]) -> Bool {
  opaque

  :witness(name) = piece.source else return true
  any own in here {
    is_seen_by(name, own)
      and own.condition == piece.condition
      and own.observed_at == piece.observed_at
      and if own.rating is :f {
        is_last_known(piece.rating, name, here)
      } else {
        piece.rating == own.rating
      }
  }
}

// It's F only if all of the person's firsthand reports are. Otherwise it's that of the latest one
// that isn't, whatever its claim.
pub spec fn is_last_known(rating: Rating, name: Text, here: [Report]) -> Bool {
  if rating is :f {
    return every report in here { not rates(report, name) }
  }

  any latest in here {
    rates(latest, name) and latest.rating == rating and every other in here {
      if rates(other, name) { other.observed_at <= latest.observed_at }
    }
  }
}

pub spec fn rates(report: Report, name: Text) -> Bool {
  is_seen_by(name, report) and report.rating is not :f
}

// Whether this is a witness who has since seen the opposite.
pub spec fn is_taken_back(piece: Evidence, all: [Evidence]) -> Bool {
  piece.source is :witness(_) and any later in all {
    later.source is :witness(_)
      and origin_of(later) == origin_of(piece)
      and contradicts(later.condition, piece.condition)
      and later.observed_at > piece.observed_at
  }
}
