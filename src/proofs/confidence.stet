// Why the rules hold of the reports as they were entered, given that they hold of the sorted ones.
part of confidence

import ../chains { are_same_reports, leads_in_any_order }
import ../evidence { Evidence, faithful_in_any_order, is_faithful }
import ../findings { Person, Retraction }
import ../grading { is_placed, keeps_rules, lists_kept, same_history }
import ../retractions { are_sifted }
import ../rules { comes_only_from, is_about, lists }
import ../standing { is_rated, stays_rated }

proof fn read_in_any_order(sorted: [Report], entered: [Report], people: [Person]) {
  require is_permutation(sorted, entered), have_unique_ids(sorted)

  spec one = as_read(sorted, people)
  spec other = as_read(entered, people)
  claim have_unique_ids(one) and are_same_reports(one, other) and one.size == other.size
  claim every id: Text { is_mentioned(id, one) == is_mentioned(id, entered) }
}

proof fn promises_are_kept(
  features: [Feature],
  kept: [Size],
  retracted: [Retracted],
  sorted: [Report],
  read: [Report],
  findings: Findings,
  criteria: Criteria,
  now: Moment,
) {
  require are_same_reports(sorted, read), sorted.size == read.size
  require are_sifted(sorted.size, kept, retracted, sorted, findings.retractions),
    lists_kept(features, kept, sorted)
  require every feature in features {
    keeps_rules(feature, sorted, criteria, now)
      and is_placed(feature, kept, sorted, findings.places, criteria)
  }

  claim every feature in features { keeps_rules(feature, read, criteria, now) } by {
    rules_in_any_order(feature, sorted, read, criteria, now)
  }

  claim every feature in features {
    lists_nothing_fallen(feature, read, findings.retractions)
      and heeds_places(feature, read, findings.places, criteria)
  } by {
    findings_are_followed(feature, kept, retracted, sorted, read, findings, criteria)
  }

  claim lists_each_once(features, retracted, read)
  claim lists_truly(retracted, read, findings.retractions)

  all_are_listed(features, kept, retracted, sorted, read, findings.retractions)
}

proof fn findings_are_followed(
  feature: Feature,
  kept: [Size],
  retracted: [Retracted],
  sorted: [Report],
  read: [Report],
  findings: Findings,
  criteria: Criteria,
) {
  require are_same_reports(sorted, read),
    is_placed(feature, kept, sorted, findings.places, criteria)
  require are_sifted(sorted.size, kept, retracted, sorted, findings.retractions)

  claim lists_nothing_fallen(feature, read, findings.retractions)
  claim heeds_places(feature, read, findings.places, criteria)

  leads_in_any_order(sorted, read)
}

proof fn all_are_listed(
  features: [Feature],
  kept: [Size],
  retracted: [Retracted],
  sorted: [Report],
  read: [Report],
  retractions: [Retraction],
) {
  require are_same_reports(sorted, read), sorted.size == read.size
  require lists_kept(features, kept, sorted),
    are_sifted(sorted.size, kept, retracted, sorted, retractions)

  claim lists_each_once(features, retracted, read)
  claim lists_truly(retracted, read, retractions)

  leads_in_any_order(sorted, read)
}

proof fn rules_in_any_order(
  feature: Feature,
  sorted: [Report],
  entered: [Report],
  criteria: Criteria,
  now: Moment,
) {
  require are_same_reports(sorted, entered), keeps_rules(feature, sorted, criteria, now)

  claim keeps_rules(feature, entered, criteria, now)

  ratings_in_any_order(feature, sorted, entered)
  overtaking_in_any_order(feature, sorted, entered, criteria)
  prove every judged in feature.claims { counts_origins_once(judged, entered) } by {
    leads_in_any_order(sorted, entered)
    prove every id: Text, origin: Text {
      comes_only_from(id, origin, sorted) == comes_only_from(id, origin, entered)
    }
  }

  prove every judged in feature.claims {
    every piece in judged.supporting { is_faithful(piece, entered, criteria) }
  } by {
    faithful_in_any_order(piece, sorted, entered, criteria)
  }

  prove every judged in feature.claims {
    every piece in judged.supporting { is_about(feature.site(), piece, entered, criteria) }
  } by {
    about_in_any_order(feature.site(), piece, sorted, entered, criteria)
  }
}

proof fn ratings_in_any_order(feature: Feature, sorted: [Report], entered: [Report]) {
  require are_same_reports(sorted, entered), has_true_ratings(feature, sorted)

  claim has_true_ratings(feature, entered)

  spec one = sorted.filter(report => lists(feature, report.id))
  spec other = entered.filter(report => lists(feature, report.id))
  prove every judged in feature.claims {
    every piece in judged.supporting { is_rated(piece, other) }
  } by {
    stays_rated(piece, piece, one, other)
  }
}

proof fn overtaking_in_any_order(
  feature: Feature,
  sorted: [Report],
  entered: [Report],
  criteria: Criteria,
) {
  require are_same_reports(sorted, entered), has_true_overtaking(feature, sorted, criteria)

  claim has_true_overtaking(feature, entered, criteria)

  same_history(
    sorted.filter(report => lists(feature, report.id)),
    entered.filter(report => lists(feature, report.id)),
  )
}

proof fn about_in_any_order(
  site: Site,
  piece: Evidence,
  sorted: [Report],
  entered: [Report],
  criteria: Criteria,
) {
  require are_same_reports(sorted, entered), is_about(site, piece, sorted, criteria)

  claim is_about(site, piece, entered, criteria)
}
