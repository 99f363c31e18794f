// Finds the groups that might really be the same feature. Two reports that are close enough to be
// grouped can still be parted, by a spelling or by the edge of a group. Each is within the reach of
// its group, so those two places are within three times the usual reach, plus their margins.
import ./discs { Disc, Discs }
import ./features { Group, are_within, point_of }
import ./findings { Site }
import ./globe { Near }

pub type Neighbors {
  pub readonly groups: [Group],
  pub readonly same_feature_meters: Int,
  // For each rounded margin that a group has, how far each group is a neighbor of one like that.
  by_margin: Map<Margin, Discs>,
}

// How far a feature's reach exceeds the usual one.
type Margin = Int where 0 <= it <= 5000

pub fn Neighbors.among(groups: [Group], same_feature_meters: Int) -> Neighbors {
  require same_feature_meters >= 1

  claim identical(result.groups, groups) and result.same_feature_meters == same_feature_meters

  var by_margin = Map<Margin, Discs>()
  for group in groups {
    margin = rounded_up(margin_of(group.site, same_feature_meters))
    if not by_margin.has(margin) {
      by_margin[margin] = discs_for(margin, groups, same_feature_meters)
    }
  }

  Neighbors { groups, same_feature_meters, by_margin }
}

fn discs_for(margin: Margin, groups: [Group], same_feature_meters: Int) -> Discs {
  all = List.filled_by(groups.size, index => {
    site = groups[index].site
    radius = limit_for(margin + margin_of(site, same_feature_meters), same_feature_meters)
    Disc { index, center: point_of(site.place), radius }
  })

  Discs.of(all, limit_for(margin, same_feature_meters))
}

// The neighbors of the group at this position, nearest first.
pub fn Neighbors.of(self, at: Size) -> List<Near> {
  require at < @groups.size

  claim every index, other in @groups {
    if index != at and are_neighbors(@groups[at].site, other.site, @same_feature_meters) {
      any near in result { near.index == index }
    }
  }

  claim every near in result {
    near.index != at
      and near.index < @groups.size
      and are_neighbors(@groups[at].site, @groups[near.index].site, @same_feature_meters)
  }

  site = @groups[at].site
  margin = margin_of(site, @same_feature_meters)
  discs = @by_margin.get(rounded_up(margin)) else panic("each group's margin has an index")
  discs.covering(point_of(site.place))
    .filter(near => {
      other = @groups[near.index].site
      limit = limit_for(margin + margin_of(other, @same_feature_meters), @same_feature_meters)
      near.index != at and other.place.kind == site.place.kind and near.meters <= limit
    })
    .sorted_by(near => (near.meters, near.index))
}

fn margin_of(site: Site, same_feature_meters: Int) -> Margin {
  max((site.meters else same_feature_meters) - same_feature_meters, 0)
}

// Similar margins share an index, since each one has all of the groups.
fn rounded_up(margin: Margin) -> Margin {
  match margin {
    0 => 0
    1..=300 => 300
    301..=1200 => 1200
    else => 5000
  }
}

// How far apart two neighbors can be, if their margins add up to this.
fn limit_for(margins: Int, same_feature_meters: Int) -> F64 {
  3.0 * F64(same_feature_meters) + F64(margins)
}

pub spec fn are_neighbors(one: Site, other: Site, same_feature_meters: Int) -> Bool {
  opaque

  excess = max((one.meters else 0) - same_feature_meters, 0)
    + max((other.meters else 0) - same_feature_meters, 0)
  are_within(3.0 * F64(same_feature_meters) + F64(excess), one.place, other.place)
}
