// Decides which reports are about the same stretch of road or the same facility.
import ./globe { Grid, Near, Point }
import ./reports { Place, Report, name_key }

pub data Group {
  place: Place,         // that of the report that began the group
  members: List<Size>,  // positions among the reports
}

// Each report joins the nearest group that fits it, or else begins one. It's compared with where
// the group began and not with the other members, or a string of reports would join up a whole
// road.
pub fn group_by_feature(reports: [Report], same_feature_meters: Int) -> List<Group> {
  require same_feature_meters >= 1

  var groups = List<Group>(), keys = List<Text?>(), grid = Grid.new(F64(same_feature_meters))
  for at in placing_order(reports) {
    place = reports[at].place
    key = place.name.map(name => name_key(name))
    point = point_of(place)
    fitting = grid.near(point).filter(near => {
      groups[near.index].place.kind == place.kind and names_agree(keys[near.index], key)
    })

    if fitting.min_by(near => (near.meters, near.index)) is some(nearest) {
      groups[nearest.index].members.push(at)
    } else {
      groups.push(Group { place, members: [at] })
      keys.push(key)
      grid.add(point)
    }
  }

  groups
}

// Finds the groups that might really be the same feature. Two reports that are close enough to be
// grouped can still be parted, by a spelling or by the edge of a group. Each is within the limit of
// where its group began, so those two places are within three times it.
pub type Neighbors { groups: [Group], grid: Grid }

pub fn Neighbors.among(groups: [Group], same_feature_meters: Int) -> Neighbors {
  require same_feature_meters >= 1

  var grid = Grid.new(3.0 * F64(same_feature_meters))
  for group in groups { grid.add(point_of(group.place)) }
  Neighbors { groups, grid }
}

// The neighbors of the group at this position, nearest first.
pub fn Neighbors.of(self, at: Size) -> List<Near> {
  place = @groups[at].place
  @grid.near(point_of(place))
    .filter(near => near.index != at and @groups[near.index].place.kind == place.kind)
    .sorted_by(near => (near.meters, near.index))
}

// Witnesses go first, so that no repost can change which of them corroborate each other. Among
// them, named places go first, so that an unnamed one can't join two different names.
fn placing_order(reports: [Report]) -> List<Int> {
  var order = List.filled_by(reports.size, at => at)
  order.sort_by(at => {
    report = reports[at]
    (not report.is_firsthand(), report.place.name is none, report.observed_at, report.id[..])
  })

  order
}

fn names_agree(one: Text?, other: Text?) -> Bool { one is none or other is none or one == other }

fn point_of(place: Place) -> Point { Point.at(place.latitude, place.longitude) }
