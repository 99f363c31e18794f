// What the shelves hold as places are filed on them.
part of gazetteer

spec fn only_adds(
  disc: Disc,
  labels: [Label],
  before: Map<Label, List<Disc>>,
  after: Map<Label, List<Disc>>,
) -> Bool {
  (every label, discs in before {
    every kept in discs { is_filed(kept.index, label, after) }
  })
    and every label, discs in after {
      every other in discs {
        (identical(other, disc) and labels.has(label))
          or (before.get(label) is some(had) and any same in had { identical(same, other) })
      }
    }
}

spec fn has_key(site: Site, key: Text?) -> Bool {
  key is none or is_key_of(key, site.place) or any name in site.also { key_of(name) == key }
}

spec fn has_label(site: Site, label: Label) -> Bool {
  opaque

  site.place.kind == label.0 and has_key(site, label.1)
}

spec fn is_shelf(discs: [Disc], label: Label, places: [Site], same_feature_meters: Int) -> Bool {
  every disc in discs { belongs_under(label, disc, places, same_feature_meters) }
}

// Whether the disc is that of a place with this label.
spec fn belongs_under(label: Label, disc: Disc, places: [Site], same_feature_meters: Int) -> Bool {
  opaque

  places.get(disc.index) is some(site)
    and has_label(site, label)
    and identical(disc.center.position(), position_of(site.place))
    and identical(disc.radius, F64(site.meters else same_feature_meters))
}

spec fn is_filed(index: Int, label: Label, filed: Map<Label, List<Disc>>) -> Bool {
  filed.get(label) is some(discs) and any disc in discs { disc.index == index }
}

// The first `count` places are under all of their labels, and nothing is misfiled.
spec fn are_filed(
  count: Int,
  filed: Map<Label, List<Disc>>,
  places: [Site],
  same_feature_meters: Int,
) -> Bool {
  (every label, discs in filed { is_shelf(discs, label, places, same_feature_meters) })
    and every index, site in places {
      every label: Label {
        if index < count and has_label(site, label) { is_filed(index, label, filed) }
      }
    }
}

proof fn one_more_is_filed(
  disc: Disc,
  labels: [Label],
  before: Map<Label, List<Disc>>,
  after: Map<Label, List<Disc>>,
  places: [Site],
  same_feature_meters: Positive,
) {
  require disc.index < places.size,
    are_filed(disc.index, before, places, same_feature_meters),
    only_adds(disc, labels, before, after)
  require every label in labels {
    belongs_under(label, disc, places, same_feature_meters) and is_filed(disc.index, label, after)
  }

  require every label: Label {
    if has_label(places[disc.index], label) { labels.has(label) }
  }

  claim are_filed(disc.index + 1, after, places, same_feature_meters)
}
