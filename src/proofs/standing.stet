// Why going by a history gives the ratings and the withdrawals that the reports call for.
part of standing

proof fn last_known_is_latest(person: Text, history: [Sighting]) {
  spec known = last_known(person, history)
  claim if known is :f {
    every sighting in history { sighting.person != person or sighting.rating is :f }
  } else {
    any at, sighting in history {
      sighting.person == person
        and sighting.rating == known
        and every later in at + 1..history.size {
          history[later].person != person or history[later].rating is :f
        }
    }
  }

  if history.size > 0 { last_known_is_latest(person, history[..history.size - 1]) }
}

proof fn members_are_here(members: [Size], reports: [Report]) {
  claim every at in members {
    if at < reports.size {
      any report in reports_at(members, reports) { identical(report, reports[at]) }
    }
  }
}

pub proof fn takes_known_rating(
  was: Evidence,
  piece: Evidence,
  history: [Sighting],
  members: [Size],
  reports: [Report],
) {
  spec here = reports_at(members, reports)

  require is_history(history, reports_at(members, reports)), is_from_member(was, members, reports)
  require piece == Evidence { ..was, rating: rating_after(was, history), standing: piece.standing }

  claim is_rated(piece, here)

  members_are_here(members, reports)
  if was.source is :witness(name) and was.rating is :f and key_of(name) is some(person) {
    last_known_is_latest(person, history)
    prove is_last_known(piece.rating, name, here)
  }
}

pub proof fn history_shows_withdrawal(
  piece: Evidence,
  all: [Evidence],
  history: [Sighting],
  members: [Size],
  reports: [Report],
) {
  require is_history(history, reports_at(members, reports)), is_from_member(piece, members, reports)
  require every other in all { is_from_member(other, members, reports) }
  require every at in members {
    if is_firsthand_at(at, reports) {
      any other in all { is_as_late(other, reports[at]) }
    }
  }

  claim saw_opposite_later(piece, history) == is_taken_back(piece, all)

  members_are_here(members, reports)
}

pub proof fn stays_rated(was: Evidence, piece: Evidence, one: [Report], other: [Report]) {
  require piece == Evidence { ..was, standing: piece.standing }
  require are_same_reports(one, other), is_rated(was, one)

  claim is_rated(piece, other)
}
