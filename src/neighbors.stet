// Finds the groups that might really be the same feature. Two reports that are close enough to be
// grouped can still be parted, by a spelling or by the edge of a group. Each is within the reach of
// its group, so those two places are within three times the usual reach, plus their margins.
import ./criteria { Positive }
import ./discs { Disc, Discs }
import ./doubts { Nearby }
import ./evidence { Evidence }
import ./features { Group, are_within, point_of, position_of }
import ./findings { Site }
import ./globe { Near, distance }
import ./reports { Condition, Place }

pub type Neighbors {
  pub readonly groups: [Group],
  pub readonly gathered: [List<Evidence>],  // each group's evidence
  pub readonly same_feature_meters: Int,
  // For each claim that's made and its group's rounded margin, the groups that oppose it. Leaving
  // out those that agree matters, since a wide place can have thousands of neighbors.
  opponents: Map<(Condition, Margin), Discs>,
}
  claim @gathered.size == @groups.size and @same_feature_meters >= 1
  claim every key, discs in @opponents {
    are_opponents(discs.all, key.0, key.1, @groups, @gathered, @same_feature_meters)
  }

// How far a feature's reach exceeds the usual one.
type Margin = Int where 0 <= it <= 5000

pub fn Neighbors.among(
  groups: [Group],
  gathered: [List<Evidence>],
  same_feature_meters: Int,
) -> Neighbors {
  require same_feature_meters >= 1, gathered.size == groups.size

  claim identical(result.groups, groups)
    and identical(result.gathered, gathered)
    and result.same_feature_meters == same_feature_meters

  var opponents = Map<(Condition, Margin), Discs>()
  for at, group in groups {
    margin = rounded_up(margin_of(group.site, same_feature_meters))
    for piece in gathered[at] {
      if opponents.has((piece.condition, margin)) { continue }
      opponents[(piece.condition, margin)] =
        opponents_of(piece.condition, margin, groups, gathered, same_feature_meters)
    }
  }

  Neighbors { groups, gathered, same_feature_meters, opponents }
}

// Each disc covers wherever a group with this margin would be a neighbor.
fn opponents_of(
  condition: Condition,
  margin: Margin,
  groups: [Group],
  gathered: [List<Evidence>],
  same_feature_meters: Int,
) -> Discs {
  proved require gathered.size == groups.size, same_feature_meters >= 1

  claim are_opponents(result.all, condition, margin, groups, gathered, same_feature_meters)

  var all = List<Disc>()
  for index, group in groups {
    if not gathered[index].any(piece => piece.opposes(condition)) { continue }
    radius = limit_for(margin + margin_of(group.site, same_feature_meters), same_feature_meters)
    all.push(Disc { index, center: point_of(group.site.place), radius })
  }

  Discs.of(all, limit_for(margin, same_feature_meters))
}

// What opposes one of the claims of the group at this position, at each of its neighbors.
pub fn Neighbors.doubts_around(self, condition: Condition, at: Size) -> List<Nearby> {
  claim surrounds(result, condition, at, @groups, @gathered, @same_feature_meters)

  @against(condition, at).flat_map(near => {
    place = @groups[near.index].site.place
    meters = near.meters.round().to_int() else panic("a distance is finite")
    @gathered[near.index].filter_map(piece => if piece.opposes(condition) {
      Nearby { place, meters, evidence: piece }
    } else {
      none
    })
  })
}

// The neighbors that oppose one of the claims of the group at this position, nearest first.
fn Neighbors.against(self, condition: Condition, at: Size) -> List<Near> {
  require at < @groups.size

  claim every index, other in @groups {
    if index != at
        and are_neighbors(@groups[at].site, other.site, @same_feature_meters)
        and @gathered[index].any(piece => piece.opposes(condition)) {
      any near in result { near.index == index }
    }
  }

  claim every near in result {
    near.index != at
      and near.index < @groups.size
      and are_neighbors(@groups[at].site, @groups[near.index].site, @same_feature_meters)
  }

  site = @groups[at].site
  margin = margin_of(site, @same_feature_meters)
  discs = @opponents.get((condition, rounded_up(margin))) else panic("the group makes that claim")
  covering = discs.covering(point_of(site.place))

  prove every disc in discs.all {
    if are_neighbors(site, @groups[disc.index].site, @same_feature_meters) {
      any near in covering { near.index == disc.index }
    }
  } by {
    neighbor_is_covered(site, @groups[disc.index].site, rounded_up(margin), @same_feature_meters)
  }

  close = covering.filter(
    near => near.index != at
      and is_neighbor(site, @groups[near.index].site, near.meters, @same_feature_meters)
  )
  prove every near in close {
    near.index != at
      and near.index < @groups.size
      and are_neighbors(site, @groups[near.index].site, @same_feature_meters)
  }

  prove every near in covering {
    if near.index != at and are_neighbors(site, @groups[near.index].site, @same_feature_meters) {
      any kept in close { kept.index == near.index }
    }
  }

  prove every index, other in @groups {
    if index != at
        and are_neighbors(site, other.site, @same_feature_meters)
        and @gathered[index].any(piece => piece.opposes(condition)) {
      any kept in close { kept.index == index }
    }
  }

  nearest_first(close)
}

fn nearest_first(found: [Near]) -> List<Near> {
  claim every near in found {
    any same in result { same.index == near.index }
  }

  claim every near in result {
    any same in found { same.index == near.index }
  }

  found.sorted_by(near => (near.meters, near.index))
}

// `meters` is the distance between them.
fn is_neighbor(one: Site, other: Site, meters: F64, same_feature_meters: Int) -> Bool {
  proved require same_feature_meters >= 1

  claim if identical(meters, distance(position_of(one.place), position_of(other.place))) {
    result == are_neighbors(one, other, same_feature_meters)
  }

  margins = margin_of(one, same_feature_meters) + margin_of(other, same_feature_meters)
  one.place.kind == other.place.kind and meters <= limit_for(margins, same_feature_meters)
}

fn margin_of(site: Site, same_feature_meters: Int) -> Margin {
  max((site.meters else same_feature_meters) - same_feature_meters, 0)
}

// Similar margins share an index, since each index can hold all of the groups. From 300 m, the
// steps grow about fourfold up to the greatest reach, so a claim has at most four indexes. They
// only affect speed: a wider step finds more groups, which `is_neighbor` then tests by their exact
// margins.
fn rounded_up(margin: Margin) -> Margin {
  match margin {
    0 => 0
    1..=300 => 300
    301..=1200 => 1200
    else => 5000
  }
}

// How far apart two neighbors can be, if their margins add up to this.
fn limit_for(margins: Int, same_feature_meters: Int) -> F64 {
  3.0 * F64(same_feature_meters) + F64(margins)
}

pub spec fn are_neighbors(one: Site, other: Site, same_feature_meters: Int) -> Bool {
  opaque

  excess = max((one.meters else 0) - same_feature_meters, 0)
    + max((other.meters else 0) - same_feature_meters, 0)
  are_within(3.0 * F64(same_feature_meters) + F64(excess), one.place, other.place)
}

// `around` has all that opposes the condition at each neighbor of the group at this position, and
// nothing from anywhere else.
pub spec fn surrounds(
  around: [Nearby],
  condition: Condition,
  at: Int,
  groups: [Group],
  gathered: [List<Evidence>],
  usual: Int,
) -> Bool {
  opaque

  gathered.size == groups.size
    and (every index, all in gathered {
      every piece in all {
        if is_neighbor_of(index, at, groups, usual) and piece.opposes(condition) {
          is_listed_at(groups[index].site.place, piece, around)
        }
      }
    })
    and every near in around { is_from_neighbor(near.evidence, at, groups, gathered, usual) }
}

spec fn is_neighbor_of(index: Int, at: Int, groups: [Group], usual: Int) -> Bool {
  0 <= index < groups.size
    and 0 <= at < groups.size
    and index != at
    and are_neighbors(groups[at].site, groups[index].site, usual)
}

spec fn is_from_neighbor(
  piece: Evidence,
  at: Int,
  groups: [Group],
  gathered: [List<Evidence>],
  usual: Int,
) -> Bool {
  any index, all in gathered { is_neighbor_of(index, at, groups, usual) and all.has(piece) }
}

pub spec fn is_listed_at(place: Place, piece: Evidence, around: [Nearby]) -> Bool {
  any near in around { near.evidence == piece and identical(near.place, place) }
}

// There's a disc for each group that opposes the condition, and each disc is a group's.
spec fn are_opponents(
  all: [Disc],
  condition: Condition,
  margin: Margin,
  groups: [Group],
  gathered: [List<Evidence>],
  same_feature_meters: Int,
) -> Bool {
  (every index, pieces in gathered {
    if pieces.any(piece => piece.opposes(condition)) {
      any disc in all { disc.index == index }
    }
  })
    and every disc in all {
      groups.get(disc.index) is some(group)
        and identical(disc.center.position(), position_of(group.site.place))
        and identical(
          disc.radius,
          3.0 * F64(same_feature_meters)
            + F64(margin + max((group.site.meters else 0) - same_feature_meters, 0)),
        )
    }
}

// Rounding a margin up can only widen the search.
proof fn neighbor_is_covered(
  one: Site,
  other: Site,
  rounded: Margin,
  same_feature_meters: Positive,
) {
  require rounded >= (one.meters else 0) - same_feature_meters,
    rounded == 0 or same_feature_meters < 5000

  claim if are_neighbors(one, other, same_feature_meters) {
    distance(position_of(one.place), position_of(other.place))
      <= 3.0 * F64(same_feature_meters)
        + F64(rounded + max((other.meters else 0) - same_feature_meters, 0))
  }

  spec own = max((one.meters else 0) - same_feature_meters, 0)
  spec theirs = max((other.meters else 0) - same_feature_meters, 0)
  prove 3.0 * F64(same_feature_meters) + F64(own + theirs)
    <= 3.0 * F64(same_feature_meters) + F64(rounded + theirs)
}
