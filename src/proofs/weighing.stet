// Lemmas about adding up the weights of witnesses.
part of weighing

// The joint weight is at least that of any choice of different people.
pub proof fn joint_weight_covers(callers: [Evidence], witnesses: [Evidence], criteria: Criteria) {
  require are_different_people(callers)

  claim if every piece in callers { witnesses.has(piece) } {
    callers.sum(piece => Int(criteria.weight_of(piece.rating))) <= joint_weight(witnesses, criteria)
  }

  prove every piece in callers {
    if witnesses.has(piece) {
      criteria.weight_of(piece.rating) <= greatest_weight(person_of(piece), witnesses, criteria)
    }
  } by {
    greatest_is_greatest(piece, witnesses, criteria)
  }

  greatest_add_up(callers, witnesses, criteria)
  if every piece in callers { witnesses.has(piece) } {
    sum_le(
      callers,
      piece => Int(criteria.weight_of(piece.rating)),
      piece => greatest_weight(person_of(piece), witnesses, criteria),
    )
  }
}

proof fn greatest_is_greatest(piece: Evidence, witnesses: [Evidence], criteria: Criteria) {
  claim if witnesses.has(piece) {
    criteria.weight_of(piece.rating) <= greatest_weight(person_of(piece), witnesses, criteria)
  }

  if witnesses.size > 0 {
    greatest_is_greatest(piece, witnesses[..witnesses.size - 1], criteria)
  }
}

proof fn greatest_add_up(callers: [Evidence], witnesses: [Evidence], criteria: Criteria) {
  require are_different_people(callers)

  claim callers.sum(piece => greatest_weight(person_of(piece), witnesses, criteria))
    <= joint_weight(witnesses, criteria)

  if witnesses.last() is some(last) {
    spec earlier = witnesses[..witnesses.size - 1]
    greatest_add_up(callers, earlier, criteria)
    if callers.find_where(piece => person_of(piece) == person_of(last)) is some(at) {
      sum_differs_at(
        callers,
        at,
        piece => greatest_weight(person_of(piece), witnesses, criteria),
        piece => greatest_weight(person_of(piece), earlier, criteria),
      )
    }
  }
}
