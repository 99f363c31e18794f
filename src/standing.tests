import ./helpers { hearsay, hour, witness }

// Each witness is another person, who has made one report.
fn standings(take all: List<Evidence>, cutoff: Moment = hour(0)) -> List<Standing> {
  for at, edit piece in all {
    if piece.is_witness() { piece.source = :witness("{at}") }
  }

  seen = all.filter(piece => piece.is_witness()).sorted_by(piece => piece.observed_at)
  history = seen.map(piece => {
    Evidence { condition, source, rating, observed_at, .. } = piece
    :witness(person) = source else panic("it's a witness")
    Sighting { person, condition, rating, observed_at }
  })

  update(edit all, history, cutoff, Criteria {})
  all.map(piece => piece.standing)
}

test "evidence counts up to its age limit, and no longer" {
  expect standings([witness(:open, 3)], hour(3)) == [:current]
  expect standings([witness(:open, 3)], hour(3) + 1us) == [:expired]
}

test "enough later witnesses overtake what they contradict" {
  expect standings([witness(:blocked, 1, :a), witness(:open, 2), witness(:open, 3)])
    == [:overtaken, :current, :current]
}

test "a tie, hearsay, too little weight or a claim that agrees overtakes nothing" {
  later = each(
    [witness(:open, 1), witness(:open, 3)],
    [hearsay(:open, 2, :a), witness(:open, 3, :a)],
    [witness(:open, 2, :c), witness(:open, 3, :c)],
    [witness(:destroyed, 2), witness(:destroyed, 3)],
  )

  expect standings([witness(:blocked, 1), later[0], later[1]]) == [:current, :current, :current]
}

test "what was overtaken stays so when the road changes again" {
  all = [
    witness(:open, 1),
    witness(:blocked, 2),
    witness(:blocked, 2),
    witness(:open, 3),
    witness(:open, 3),
  ]
  expect standings(all) == [:overtaken, :overtaken, :overtaken, :current, :current]
}
