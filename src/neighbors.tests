import ./helpers { road, witness }

fn are_found(one: Site, other: Site, same_feature_meters: Int = 100) -> Bool {
  groups = [one, other].map(site => Group { site, begun_by: :finding, members: [] })
  gathered: List<List<Evidence>> = [[witness(:open, 1)], [witness(:blocked, 1)]]
  neighbors = Neighbors.among(groups, gathered, same_feature_meters)
  expect neighbors.against(:open, 0).size == neighbors.against(:blocked, 1).size
  not neighbors.against(:open, 0).is_empty()
}

test "the distance grows by as much as each reach exceeds the usual one, and never shrinks" {
  (one, other, usual, limit): (Int?, Int?, Int, Int) = each(
    (none, none, 100, 300),
    (1, 100, 100, 300),
    (1, 110, 100, 310),
    (400, none, 100, 600),
    (401, 1301, 100, 1802),
    (5000, none, 100, 5200),
    (5000, 5000, 1, 10_001),
    (400, 5000, 1000, 7000),
    (5000, none, 6000, 18_000),
  )

  mill = Site { place: road("Mill"), meters: one }
  expect are_found(mill, Site { place: road("Rail", limit - 1), meters: other }, usual)
  expect not are_found(mill, Site { place: road("Rail", limit + 1), meters: other }, usual)
}
