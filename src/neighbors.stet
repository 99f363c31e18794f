// Finds the groups that might really be the same feature. Two reports that are close enough to be
// grouped can still be parted, by a spelling or by the edge of a group. Each is within the reach of
// its group, so those two places are within three times the usual reach, plus their margins.
import ./discs { Disc, Discs }
import ./evidence { Evidence }
import ./features { Group, are_within, point_of }
import ./findings { Site }
import ./globe { Near }
import ./reports { Condition }
import ./verdicts { opposes }

pub type Neighbors {
  pub readonly groups: [Group],
  pub readonly gathered: [List<Evidence>],  // each group's evidence
  pub readonly same_feature_meters: Int,
  // For each claim that's made and its group's rounded margin, the groups that oppose it. Leaving
  // out those that agree matters, since a wide place can have thousands of neighbors.
  opponents: Map<(Condition, Margin), Discs>,
}

// How far a feature's reach exceeds the usual one.
type Margin = Int where 0 <= it <= 5000

pub fn Neighbors.among(
  groups: [Group],
  gathered: [List<Evidence>],
  same_feature_meters: Int,
) -> Neighbors {
  require same_feature_meters >= 1, gathered.size == groups.size

  claim identical(result.groups, groups)
    and identical(result.gathered, gathered)
    and result.same_feature_meters == same_feature_meters

  var opponents = Map<(Condition, Margin), Discs>()
  for at, group in groups {
    margin = rounded_up(margin_of(group.site, same_feature_meters))
    for piece in gathered[at] {
      if opponents.has((piece.condition, margin)) { continue }
      opponents[(piece.condition, margin)] =
        opponents_of(piece.condition, margin, groups, gathered, same_feature_meters)
    }
  }

  Neighbors { groups, gathered, same_feature_meters, opponents }
}

// Each disc covers wherever a group with this margin would be a neighbor.
fn opponents_of(
  condition: Condition,
  margin: Margin,
  groups: [Group],
  gathered: [List<Evidence>],
  same_feature_meters: Int,
) -> Discs {
  var all = List<Disc>()
  for index, group in groups {
    if not gathered[index].any(piece => opposes(piece, condition)) { continue }
    radius = limit_for(margin + margin_of(group.site, same_feature_meters), same_feature_meters)
    all.push(Disc { index, center: point_of(group.site.place), radius })
  }

  Discs.of(all, limit_for(margin, same_feature_meters))
}

// The neighbors that oppose one of the claims of the group at this position, nearest first.
pub fn Neighbors.against(self, condition: Condition, at: Size) -> List<Near> {
  require at < @groups.size

  claim every index, other in @groups {
    if index != at
        and are_neighbors(@groups[at].site, other.site, @same_feature_meters)
        and @gathered[index].any(piece => opposes(piece, condition)) {
      any near in result { near.index == index }
    }
  }

  claim every near in result {
    near.index != at
      and near.index < @groups.size
      and are_neighbors(@groups[at].site, @groups[near.index].site, @same_feature_meters)
  }

  site = @groups[at].site
  margin = margin_of(site, @same_feature_meters)
  discs = @opponents.get((condition, rounded_up(margin))) else panic("the group makes that claim")
  discs.covering(point_of(site.place))
    .filter(near => {
      other = @groups[near.index].site
      limit = limit_for(margin + margin_of(other, @same_feature_meters), @same_feature_meters)
      near.index != at and other.place.kind == site.place.kind and near.meters <= limit
    })
    .sorted_by(near => (near.meters, near.index))
}

fn margin_of(site: Site, same_feature_meters: Int) -> Margin {
  max((site.meters else same_feature_meters) - same_feature_meters, 0)
}

// Similar margins share an index, since each one can have all of the groups.
fn rounded_up(margin: Margin) -> Margin {
  match margin {
    0 => 0
    1..=300 => 300
    301..=1200 => 1200
    else => 5000
  }
}

// How far apart two neighbors can be, if their margins add up to this.
fn limit_for(margins: Int, same_feature_meters: Int) -> F64 {
  3.0 * F64(same_feature_meters) + F64(margins)
}

pub spec fn are_neighbors(one: Site, other: Site, same_feature_meters: Int) -> Bool {
  opaque

  excess = max((one.meters else 0) - same_feature_meters, 0)
    + max((other.meters else 0) - same_feature_meters, 0)
  are_within(3.0 * F64(same_feature_meters) + F64(excess), one.place, other.place)
}
