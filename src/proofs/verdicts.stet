// Lemmas about adding up the weights of witnesses.
part of verdicts

// The weight that's for one claim is all counted against any that it contradicts.
proof fn support_is_doubt(one: Condition, other: Condition, all: [Evidence], criteria: Criteria) {
  require contradicts(one, other), all.all_distinct(piece => (piece.condition, origin_of(piece)))

  spec pro = all.filter(piece => piece.condition == one)
  spec con = all.filter(piece => contradicts(piece.condition, other))
  spec opposing = con.filter(it => is_current_witness(it))
  claim pro.sum(it => counted_weight(it, criteria)) <= joint_weight(opposing, criteria)

  spec witnesses = pro.filter(it => is_current_witness(it))
  prove are_different_people(witnesses)
  prove witnesses.sum(piece => Int(criteria.weight_of(piece.rating)))
    == pro.sum(it => counted_weight(it, criteria))
  joint_weight_covers(witnesses, opposing, criteria)
}

// Filtering once for both things is the same as filtering for each in turn.
proof fn opposing_witnesses(condition: Condition, all: [Evidence]) {
  spec con = all.filter(piece => contradicts(piece.condition, condition))
  claim identical(
    all.filter(piece => piece.opposes(condition) and piece.is_witness()),
    con.filter(it => is_current_witness(it)),
  )

  if all.size > 0 { opposing_witnesses(condition, all[..all.size - 1]) }
}

// The joint weight is at least that of any choice of different people.
pub proof fn joint_weight_covers(callers: [Evidence], sightings: [Evidence], criteria: Criteria) {
  require are_different_people(callers)

  claim if every piece in callers { sightings.has(piece) } {
    callers.sum(piece => Int(criteria.weight_of(piece.rating))) <= joint_weight(sightings, criteria)
  }

  prove every piece in callers {
    if sightings.has(piece) {
      criteria.weight_of(piece.rating) <= greatest_weight(person_of(piece), sightings, criteria)
    }
  } by {
    greatest_is_greatest(piece, sightings, criteria)
  }

  greatest_add_up(callers, sightings, criteria)
  if every piece in callers { sightings.has(piece) } {
    sum_le(
      callers,
      piece => Int(criteria.weight_of(piece.rating)),
      piece => greatest_weight(person_of(piece), sightings, criteria),
    )
  }
}

proof fn greatest_is_greatest(piece: Evidence, sightings: [Evidence], criteria: Criteria) {
  claim if sightings.has(piece) {
    criteria.weight_of(piece.rating) <= greatest_weight(person_of(piece), sightings, criteria)
  }

  if sightings.size > 0 {
    greatest_is_greatest(piece, sightings[..sightings.size - 1], criteria)
  }
}

proof fn greatest_add_up(callers: [Evidence], sightings: [Evidence], criteria: Criteria) {
  require are_different_people(callers)

  claim callers.sum(piece => greatest_weight(person_of(piece), sightings, criteria))
    <= joint_weight(sightings, criteria)

  if sightings.last() is some(last) {
    spec earlier = sightings[..sightings.size - 1]
    greatest_add_up(callers, earlier, criteria)
    if callers.find_where(piece => person_of(piece) == person_of(last)) is some(at) {
      sum_differs_at(
        callers,
        at,
        piece => greatest_weight(person_of(piece), sightings, criteria),
        piece => greatest_weight(person_of(piece), earlier, criteria),
      )
    }
  }
}
