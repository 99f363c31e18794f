import ./helpers { repost, road, seen }

// Each report's id is its position, and each is an hour after the last.
fn groups_at(places: [Place], found: [FoundPlace] = []) -> List<List<Size>> {
  reports = List.filled_by(places.size, at => Report { ..seen("{at}", at), place: places[at] })
  groups_of(reports, found)
}

fn groups_of(reports: [Report], found: [FoundPlace] = []) -> List<List<Size>> {
  kept = List<Size>.filled_by(reports.size, at => at)
  group_by_feature(reports, kept, found, 100).map(group => group.members)
}

test "reports are about one feature if they're close, of one kind, and not named differently" {
  mill = road("Mill Bridge")
  expect groups_at([mill, road(" mill  BRIDGE", 99), road(none, -99)]) == [[0, 1, 2]]
  expect groups_at([mill, road("Mill Bridge", 101)]) == [[0], [1]]
  expect groups_at([mill, road("Rail Bridge")]) == [[0], [1]]
  expect groups_at([mill, Place { ..mill, kind: :facility }]) == [[0], [1]]
}

test "a string of reports doesn't join up a whole road" {
  places = List.filled_by(4, step => road("Route 9", step * 80))
  expect groups_at(places) == [[0, 1], [2, 3]]
}

test "an unnamed place joins the nearest name, and doesn't join two names together" {
  expect groups_at([road(none, 40), road("Mill", 0), road("Rail", 60)]) == [[1], [2, 0]]
}

test "an early repost between two witnesses doesn't bring them together" {
  reports = [
    Report { ..repost("rumor", 0, "url"), place: road("Route 9", 70) },
    Report { ..seen("ana", 1), place: road("Route 9", 0) },
    Report { ..seen("ben", 2), place: road("Route 9", 160) },
  ]

  expect groups_of(reports) == [[1, 0], [2]]
}

test "a report fits a found place if it's of its kind, in reach, and has one of its names or none" {
  mill = Site { place: road("Mill Bridge"), also: ["Mill Br."], meters: 400 }
  fitting = [road("mill bridge", 399), road(" MILL BR.", -399), road(none, 200)]
  expect groups_at(fitting, [mill]) == [[0, 1, 2]]

  other = each(road("Mill Br.", 401), road("Mill"), Place { ..mill.place, kind: :facility })
  expect groups_at([other, road("Mill Bridge", -399)], [mill]) == [[1], [0]]
  expect groups_at([other], [mill]) == [[0]]
}

test "a found place's reach can be less than usual, and is the usual one if it isn't given" {
  places = [road("Mill", 11), road("Mill", 9), road("Mill", 99), road("Mill", 101)]
  expect groups_at(places, [Site { place: road("Mill"), meters: 10 }]) == [[1], [0, 2, 3]]
  expect groups_at(places, [Site { place: road("Mill") }]) == [[0, 1, 2], [3]]
}

test "a named report joins a found place before a nearer feature, and an unnamed one doesn't" {
  places = [road("Mill", 110), road("Mill", 90), road(none, 90), road(none, 40)]
  expect groups_at(places, [Site { place: road("Mill") }]) == [[1, 3], [0, 2]]
}

test "a tie with a found place goes to the first by name, unless a repost began the other" {
  mill = Site { place: road("Mill") }
  expect groups_at([road("Coast"), road(none)], [mill]) == [[0, 1]]
  expect groups_at([road("Rail"), road(none)], [mill]) == [[1], [0]]

  reports = [
    Report { ..repost("0", 0, "url"), place: road("Coast") },
    Report { ..repost("1", 1, "url"), place: road(none) },
  ]

  expect groups_of(reports, [mill]) == [[1], [0]]
}
