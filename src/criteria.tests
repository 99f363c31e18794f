test "criteria change only what they name" {
  criteria = Criteria.parse(`{"weights": {"F": 0}, "fresh_hours": {"road": 6}}`)
  expect Rating.all.map(rating => criteria.weight_of(rating)) == [4, 3, 2, 1, 0, 0]
  expect criteria.fresh_for(:road) == 6h and criteria.fresh_for(:facility) == 48h
  expect Criteria.parse(`{}`) == Criteria {}
}

test "criteria that make no sense are refused" {
  text = each(
    `{"witnesses_to_confirm": 1}`,
    `{"credible_weight": 0}`,
    `{"credible_weight": 6}`,
    `{"same_feature_meters": 0}`,
    `{"fresh_hours": {"road": 0}}`,
    `{"weights": {"A": -1}}`,
    `{"witneses_to_confirm": 3}`,
  )

  expect Criteria.parse(text) fails json.Error { .. }
}
