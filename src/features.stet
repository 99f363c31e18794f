// Decides which reports are about the same stretch of road or the same facility.
import ./globe { Grid, Near, Point, Position, distance, is_at_itself, position_at }
import ./reports { Place, Report, key_of, name_key }

pub data Group {
  place: Place,         // that of the report that began the group
  is_witnessed: Bool,   // whether that report is firsthand
  members: List<Size>,  // positions among the reports
}

// Each report joins the best group that fits it, or else begins one. It's compared with where the
// group began and not with the other members, or a string of reports would join up a whole road.
// `standing` has the positions of the reports to place.
pub fn group_by_feature(
  reports: [Report],
  standing: [Size],
  same_feature_meters: Int,
) -> List<Group> {
  require same_feature_meters >= 1

  // Each of those is in one group, whose place it fits.
  claim every at in standing {
    any group in result { group.members.has(at) }
  }

  claim result.sum(group => group.members.size) == standing.size
  claim every group in result { fits_all(group, reports, same_feature_meters) }

  // No group was begun by a report that could have joined an earlier one.
  claim every later, group in result {
    every earlier in 0..later {
      not fits(group.place, result[earlier].place, same_feature_meters)
    }
  }

  var groups = List<Group>(), keys = List<Text?>(), grid = Grid.new(F64(same_feature_meters))
  order = placing_order(reports, standing)
  for count, at in order {
    // The grid and the keys have an item for each group, at the same position.
    invariant holds_places(grid, groups) and are_keys_of(keys, groups)
    invariant every done in order[..count] {
      any group in groups { group.members.has(done) }
    }

    invariant groups.sum(group => group.members.size) == count

    place = reports[at].place
    key = place.name.map(name => name_key(name))
    if best_fitting(place, key, groups, keys, grid) is some(best) {
      groups[best].members.push(at)
    } else {
      begun = Group { place, is_witnessed: reports[at].is_firsthand(), members: [at] }
      point = point_of(place)
      proof is_at_itself(point)
      groups.push(begun)
      keys.push(key)
      grid.add(point)
    }
  }

  groups
}

// Finds the groups that might really be the same feature. Two reports that are close enough to be
// grouped can still be parted, by a spelling or by the edge of a group. Each is within the limit of
// where its group began, so those two places are within three times it.
pub type Neighbors { pub readonly groups: [Group], pub readonly grid: Grid }
  claim holds_places(@grid, @groups)

pub fn Neighbors.among(groups: [Group], same_feature_meters: Int) -> Neighbors {
  require same_feature_meters >= 1

  claim identical(result.groups, groups)
    and identical(result.grid.reach, 3.0 * F64(same_feature_meters))

  var grid = Grid.new(3.0 * F64(same_feature_meters))
  for group in groups { grid.add(point_of(group.place)) }

  Neighbors { groups, grid }
}

// The neighbors of the group at this position, nearest first.
pub fn Neighbors.of(self, at: Size) -> List<Near> {
  require at < @groups.size

  claim every index, other in @groups {
    if index != at and are_within(@grid.reach, @groups[at].place, other.place) {
      any near in result { near.index == index }
    }
  }

  claim every near in result {
    near.index != at
      and near.index < @groups.size
      and are_within(@grid.reach, @groups[at].place, @groups[near.index].place)
  }

  groups_near(@groups[at].place, @groups, @grid)
    .filter(near => near.index != at)
    .sorted_by(near => (near.meters, near.index))
}

// A witnessed group comes before a nearer one that a repost began, or that repost could draw a
// contradiction away from the witnesses, and so confirm their claim.
// `key` is that of the place's name, and `keys` are those of the groups' names.
fn best_fitting(place: Place, key: Text?, groups: [Group], keys: [Text?], grid: Grid) -> Size? {
  proved require is_key_of(key, place), are_keys_of(keys, groups), holds_places(grid, groups)

  claim if result is some(index) {
    index < groups.size
      and are_within(grid.reach, place, groups[index].place)
      and may_share_name(place, groups[index].place)
  } else {
    every group in groups {
      not (are_within(grid.reach, place, group.place) and may_share_name(place, group.place))
    }
  }

  fitting = groups_near(place, groups, grid).filter(near => names_agree(keys[near.index], key))
  fitting.min_by(near => (not groups[near.index].is_witnessed, near.meters, near.index))?.index
}

// The groups of the place's kind that began within the grid's reach of it.
fn groups_near(place: Place, groups: [Group], grid: Grid) -> List<Near> {
  proved require holds_places(grid, groups)

  claim every index, group in groups {
    if are_within(grid.reach, place, group.place) {
      any near in result { near.index == index }
    }
  }

  claim every near in result {
    near.index < groups.size and are_within(grid.reach, place, groups[near.index].place)
  }

  grid.near(point_of(place)).filter(near => groups[near.index].place.kind == place.kind)
}

// Witnesses go first, so that no repost can change which of them corroborate each other. Among
// them, named places go first, so that an unnamed one can't join two different names.
fn placing_order(reports: [Report], standing: [Size]) -> List<Size> {
  claim is_permutation(result, standing)

  var order = copy standing
  order.sort_by(at => {
    report = reports[at]
    (not report.is_firsthand(), report.place.name is none, report.observed_at, report.id[..])
  })

  order
}

fn names_agree(one: Text?, other: Text?) -> Bool { one is none or other is none or one == other }

fn point_of(place: Place) -> Point { Point.at(place.latitude, place.longitude) }

pub spec fn position_of(place: Place) -> Position { position_at(place.latitude, place.longitude) }

// Whether the places are of one kind, and no further apart than this.
pub spec fn are_within(limit: F64, one: Place, other: Place) -> Bool {
  opaque

  one.kind == other.kind and distance(position_of(one), position_of(other)) <= limit
}

// Whether a report about `place` may join a feature that began at `start`.
pub spec fn fits(place: Place, start: Place, same_feature_meters: Int) -> Bool {
  are_within(F64(same_feature_meters), place, start) and may_share_name(place, start)
}

pub spec fn may_share_name(place: Place, start: Place) -> Bool {
  opaque

  if place.name is some(one) and start.name is some(other) {
    key_of(one) == key_of(other)
  } else {
    true
  }
}

pub spec fn fits_all(group: Group, reports: [Report], same_feature_meters: Int) -> Bool {
  group.members.size > 0 and every at in group.members {
    at < reports.size and fits(reports[at].place, group.place, same_feature_meters)
  }
}

spec fn holds_places(grid: Grid, groups: [Group]) -> Bool {
  grid.points.size == groups.size and every at, group in groups {
    identical(grid.points[at].position(), position_of(group.place))
  }
}

spec fn is_key_of(key: Text?, place: Place) -> Bool {
  if place.name is some(name) { key is not none and key == key_of(name) } else { key is none }
}

spec fn are_keys_of(keys: [Text?], groups: [Group]) -> Bool {
  keys.size == groups.size and every at, group in groups { is_key_of(keys[at], group.place) }
}
