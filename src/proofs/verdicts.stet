// Lemmas about the witnesses for a claim, and those against it.
part of verdicts

// The weight that's for one claim is all counted against any that it contradicts.
proof fn support_is_doubt(one: Condition, other: Condition, all: [Evidence], criteria: Criteria) {
  require contradicts(one, other), all.all_distinct(piece => (piece.condition, origin_of(piece)))

  spec pro = all.filter(piece => piece.condition == one)
  spec con = all.filter(piece => contradicts(piece.condition, other))
  spec opposing = con.filter(it => is_current_witness(it))
  claim pro.sum(it => counted_weight(it, criteria)) <= joint_weight(opposing, criteria)

  spec witnesses = pro.filter(it => is_current_witness(it))
  prove are_different_people(witnesses)
  prove witnesses.sum(piece => Int(criteria.weight_of(piece.rating)))
    == pro.sum(it => counted_weight(it, criteria))
  joint_weight_covers(witnesses, opposing, criteria)
}

// Filtering once for both things is the same as filtering for each in turn.
proof fn opposing_witnesses(condition: Condition, all: [Evidence]) {
  spec con = all.filter(piece => contradicts(piece.condition, condition))
  claim identical(
    all.filter(piece => piece.opposes(condition) and piece.is_witness()),
    con.filter(it => is_current_witness(it)),
  )

  if all.size > 0 { opposing_witnesses(condition, all[..all.size - 1]) }
}
