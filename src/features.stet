// Decides which reports are about the same stretch of road or the same facility.
import ./findings { FoundPlace, Site }
import ./gazetteer { Gazetteer }
import ./globe { Grid, Near, Point, Position, distance, is_at_itself, position_at }
import ./reports { Place, Report, key_of, name_key }

pub data Group {
  site: Site,  // a found place, or else that of the report that began the group
  begun_by: Start,
  members: List<Size>,  // positions among the reports
}

pub type Start = finding | witness | repost

// Each report joins the best group that fits it, or else begins one. It's compared with where the
// group began and not with the other members, or a string of reports would join up a whole road.
// `kept` has the positions of the reports to place, and `places` are the found ones, by name.
pub fn group_by_feature(
  reports: [Report],
  kept: [Size],
  places: [FoundPlace],
  same_feature_meters: Int,
) -> List<Group> {
  require same_feature_meters >= 1

  // Each of those reports is in one group, whose site it fits.
  claim every at in kept {
    any group in result { group.members.has(at) }
  }

  claim result.sum(group => group.members.size) == kept.size
  claim every group in result { fits_all(group, reports, same_feature_meters) }

  claim every group in result {
    every at in group.members { kept.has(at) }
  }

  // A found place takes each named report that fits it, unless another found place does.
  claim every group in result { heeds_findings(group, reports, places, same_feature_meters) }

  // No group was begun by a report that could have joined an earlier one.
  claim are_apart(result, same_feature_meters)

  gazetteer = Gazetteer.of(places, same_feature_meters)
  var groups = places.map(site => Group { site, begun_by: :finding, members: [] })
  var keys = List<Text?>(), grid = Grid.new(F64(same_feature_meters))
  for count, group in groups {
    invariant holds_places(grid, groups[..count]) and are_keys_of(keys, groups[..count])

    keys.push(group.site.place.name.map(name => name_key(name)))
    grid.add(point_of(group.site.place))
  }

  order = placing_order(reports, kept)
  for count, at in order {
    // The grid and the keys have an item for each group, at the same position.
    invariant holds_places(grid, groups) and are_keys_of(keys, groups)
    invariant every done in order[..count] {
      any group in groups { group.members.has(done) }
    }

    invariant groups.sum(group => group.members.size) == count
    invariant places.size <= groups.size and every index, group in groups {
      (group.begun_by is :finding) == (index < places.size)
        and if index < places.size { identical(group.site, places[index]) }
    }

    invariant every group in groups { heeds_findings(group, reports, places, same_feature_meters) }
    invariant every group in groups {
      every done in group.members {
        kept.has(done)
          and done < reports.size
          and fits(reports[done].place, group.site, same_feature_meters)
      }
    }

    invariant are_apart(groups, same_feature_meters)

    place = reports[at].place
    key = place.name.map(name => name_key(name))
    if best_fitting(place, key, gazetteer.nearest(place, key), groups, keys, grid) is some(best) {
      groups[best].members.push(at)
    } else {
      begun_by = if reports[at].is_firsthand() { Start.witness } else { Start.repost }
      point = point_of(place)
      proof is_at_itself(point)
      groups.push(Group { site: Site { place }, begun_by, members: [at] })
      keys.push(key)
      grid.add(point)
    }
  }

  groups.retain(group => not group.members.is_empty())
  groups
}

// `key` is that of the place's name, and `keys` are those of the groups' names. `found` is the
// nearest found place that it fits.
fn best_fitting(
  place: Place,
  key: Text?,
  found: Near?,
  groups: [Group],
  keys: [Text?],
  grid: Grid,
) -> Size? {
  proved require is_key_of(key, place), are_keys_of(keys, groups), holds_places(grid, groups)
  proved require every group in groups { group.begun_by is :finding or group.site.also.size == 0 }

  claim if result is some(index) {
    found?.index == index or (index < groups.size and may_join(place, groups[index], grid.reach))
  } else {
    found is none and every group in groups { not may_join(place, group, grid.reach) }
  }

  claim if key is not none and found is some(near) { result == near.index }

  if key is not none and found is some(near) { return near.index }

  var best = found
  close = groups_near(place, groups, grid)
  for count, near in close {
    invariant if best is some(chosen) {
      found?.index == chosen.index
        or (chosen.index < groups.size and may_join(place, groups[chosen.index], grid.reach))
    } else {
      found is none
        and every done in close[..count] { not may_join(place, groups[done.index], grid.reach) }
    }

    if not names_agree(keys[near.index], key) or groups[near.index].begun_by is :finding {
      continue
    }

    if best is some(rival) and not is_better(near, rival, found, groups, keys) { continue }
    best = near
  }

  best?.index
}

// A witnessed group comes before a nearer one that a repost began, or that repost could draw a
// contradiction away from the witnesses, and so confirm their claim. A tie that includes the found
// place goes to the first by name, with the unnamed last, and any other to the oldest group.
fn is_better(one: Near, other: Near, found: Near?, groups: [Group], keys: [Text?]) -> Bool {
  is_hearsay = groups[one.index].begun_by is :repost
  if is_hearsay != (groups[other.index].begun_by is :repost) { return not is_hearsay }
  if one.meters != other.meters { return one.meters < other.meters }
  if one.meters != found?.meters { return one.index < other.index }

  name = keys[one.index]
  other_name = keys[other.index]
  (name is none, name else "", one.index) < (other_name is none, other_name else "", other.index)
}

// The groups of the place's kind that began within the grid's reach of it.
fn groups_near(place: Place, groups: [Group], grid: Grid) -> List<Near> {
  proved require holds_places(grid, groups)

  claim every index, group in groups {
    if are_within(grid.reach, place, group.site.place) {
      any near in result { near.index == index }
    }
  }

  claim every near in result {
    near.index < groups.size and are_within(grid.reach, place, groups[near.index].site.place)
  }

  grid.near(point_of(place)).filter(near => groups[near.index].site.place.kind == place.kind)
}

// Witnesses go first, so that no repost can change which of them corroborate each other. Among
// them, named places go first, so that an unnamed one can't join two different names.
fn placing_order(reports: [Report], kept: [Size]) -> List<Size> {
  claim is_permutation(result, kept)

  var order = copy kept
  order.sort_by(at => {
    report = reports[at]
    (not report.is_firsthand(), report.place.name is none, report.observed_at, report.id[..])
  })

  order
}

fn names_agree(one: Text?, other: Text?) -> Bool { one is none or other is none or one == other }

pub fn point_of(place: Place) -> Point { Point.at(place.latitude, place.longitude) }

pub spec fn position_of(place: Place) -> Position { position_at(place.latitude, place.longitude) }

// Whether the places are of one kind, and no further apart than this.
pub spec fn are_within(limit: F64, one: Place, other: Place) -> Bool {
  opaque

  one.kind == other.kind and distance(position_of(one), position_of(other)) <= limit
}

// Whether a report about `place` may join a feature with this site.
pub spec fn fits(place: Place, site: Site, same_feature_meters: Int) -> Bool {
  are_within(F64(site.meters else same_feature_meters), place, site.place)
    and may_share_name(place, site)
}

pub spec fn may_share_name(place: Place, site: Site) -> Bool {
  opaque

  if place.name is some(one) and site.place.name is some(other) {
    key_of(one) == key_of(other) or any name in site.also { key_of(one) == key_of(name) }
  } else {
    true
  }
}

// The same as `fits`, but only for a group that a report began.
spec fn may_join(place: Place, group: Group, reach: F64) -> Bool {
  group.begun_by is not :finding
    and are_within(reach, place, group.site.place)
    and may_share_name(place, group.site)
}

pub spec fn fits_all(group: Group, reports: [Report], same_feature_meters: Int) -> Bool {
  group.members.size > 0 and every at in group.members {
    at < reports.size and fits(reports[at].place, group.site, same_feature_meters)
  }
}

spec fn are_apart(groups: [Group], same_feature_meters: Int) -> Bool {
  every later, group in groups {
    group.begun_by is :finding or every earlier in 0..later {
      not fits(group.site.place, groups[earlier].site, same_feature_meters)
    }
  }
}

pub spec fn heeds_findings(
  group: Group,
  reports: [Report],
  places: [Site],
  same_feature_meters: Int,
) -> Bool {
  if group.begun_by is :finding { return is_found(group.site, places) }

  is_new(group.site, places, same_feature_meters) and every at in group.members {
    at < reports.size
      and (reports[at].place.name is none
        or fits_none(reports[at].place, places, same_feature_meters))
  }
}

pub spec fn is_found(site: Site, places: [Site]) -> Bool {
  any found in places { identical(found, site) }
}

// Whether a report could have begun a feature with this site.
pub spec fn is_new(site: Site, places: [Site], same_feature_meters: Int) -> Bool {
  site.also.size == 0 and site.meters is none and fits_none(site.place, places, same_feature_meters)
}

pub spec fn fits_none(place: Place, places: [Site], same_feature_meters: Int) -> Bool {
  every site in places { not fits(place, site, same_feature_meters) }
}

spec fn holds_places(grid: Grid, groups: [Group]) -> Bool {
  grid.points.size == groups.size and every at, group in groups {
    identical(grid.points[at].position(), position_of(group.site.place))
  }
}

pub spec fn is_key_of(key: Text?, place: Place) -> Bool {
  if place.name is some(name) { key is not none and key == key_of(name) } else { key is none }
}

spec fn are_keys_of(keys: [Text?], groups: [Group]) -> Bool {
  keys.size == groups.size and every at, group in groups { is_key_of(keys[at], group.site.place) }
}
