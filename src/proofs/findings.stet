// Why an assessment follows the findings, given what renaming, sifting and grouping leave.
part of confidence

proof fn read_in_any_order(sorted: [Report], entered: [Report], people: [Person]) {
  require is_permutation(sorted, entered), have_unique_ids(sorted)

  spec one = as_read(sorted, people)
  spec other = as_read(entered, people)
  claim have_unique_ids(one) and are_same_reports(one, other) and one.size == other.size
  claim every id: Text { is_mentioned(id, one) == is_mentioned(id, entered) }
}

spec fn is_placed(
  feature: Feature,
  kept: [Size],
  reports: [Report],
  places: [Site],
  criteria: Criteria,
) -> Bool {
  opaque

  lists_no_other(feature, kept, reports) and heeds_places(feature, reports, places, criteria)
}

proof fn group_is_placed(
  feature: Feature,
  group: Group,
  kept: [Size],
  reports: [Report],
  places: [Site],
  criteria: Criteria,
) {
  require have_unique_ids(reports),
    identical(feature.site(), group.site),
    lists_group(feature, group, reports)
  require heeds_findings(group, reports, places, criteria.same_feature_meters),
    every at in group.members { kept.has(at) }

  claim is_placed(feature, kept, reports, places, criteria)
}

proof fn findings_are_followed(
  feature: Feature,
  kept: [Size],
  retracted: [Retracted],
  sorted: [Report],
  read: [Report],
  findings: Findings,
  criteria: Criteria,
) {
  require are_same_reports(sorted, read),
    is_placed(feature, kept, sorted, findings.places, criteria)
  require are_sifted(sorted.size, kept, retracted, sorted, findings.retractions)

  claim lists_nothing_fallen(feature, read, findings.retractions)
  claim heeds_places(feature, read, findings.places, criteria)

  leads_in_any_order(sorted, read)
}

proof fn all_are_listed(
  features: [Feature],
  kept: [Size],
  retracted: [Retracted],
  sorted: [Report],
  read: [Report],
  retractions: [Retraction],
) {
  require are_same_reports(sorted, read), sorted.size == read.size
  require lists_kept(features, kept, sorted),
    are_sifted(sorted.size, kept, retracted, sorted, retractions)

  claim lists_each_once(features, retracted, read)
  claim lists_truly(retracted, read, retractions)

  leads_in_any_order(sorted, read)
}
