import ./helpers { repost, road, seen }

// Each report's id is its position, and each is an hour after the last.
fn groups_at(places: [Place]) -> List<List<Size>> {
  reports = List.filled_by(places.size, at => Report { ..seen("{at}", at), place: places[at] })
  groups_of(reports)
}

fn groups_of(reports: [Report]) -> List<List<Size>> {
  standing = List<Size>.filled_by(reports.size, at => at)
  group_by_feature(reports, standing, 100).map(group => group.members)
}

test "reports are about one feature if they're close, of one kind, and not named differently" {
  mill = road("Mill Bridge")
  expect groups_at([mill, road(" mill  BRIDGE", 99), road(none, -99)]) == [[0, 1, 2]]
  expect groups_at([mill, road("Mill Bridge", 101)]) == [[0], [1]]
  expect groups_at([mill, road("Rail Bridge")]) == [[0], [1]]
  expect groups_at([mill, Place { ..mill, kind: :facility }]) == [[0], [1]]
}

test "a string of reports doesn't join up a whole road" {
  places = List.filled_by(4, step => road("Route 9", step * 80))
  expect groups_at(places) == [[0, 1], [2, 3]]
}

test "an unnamed place joins the nearest name, and doesn't join two names together" {
  expect groups_at([road(none, 40), road("Mill", 0), road("Rail", 60)]) == [[1], [2, 0]]
}

test "an early repost between two witnesses doesn't bring them together" {
  reports = [
    Report { ..repost("rumor", 0, "url"), place: road("Route 9", 70) },
    Report { ..seen("ana", 1), place: road("Route 9", 0) },
    Report { ..seen("ben", 2), place: road("Route 9", 160) },
  ]

  expect groups_of(reports) == [[1, 0], [2]]
}
