// Finds the nearest of the found places that a report fits.
import ./criteria { Positive }
import ./discs { Disc, Discs }
import ./features { fits, is_key_of, may_share_name, point_of, position_of }
import ./findings { FoundPlace, Site }
import ./globe { Near, distance }
import ./reports { Kind, Place, key_of, name_key }

part proofs/gazetteer

// Each place is under its kind with the key of each of its names, and with none.
pub type Gazetteer {
  pub readonly places: [FoundPlace],
  pub readonly same_feature_meters: Int,
  shelves: Map<Label, Discs>,
}
  claim every label, shelf in @shelves { is_shelf(shelf.all, label, @places, @same_feature_meters) }
  claim every index, site in @places {
    every label: Label {
      if has_label(site, label) {
        @shelves.get(label) is some(shelf) and any disc in shelf.all { disc.index == index }
      }
    }
  }

type Label = (Kind, Text?)

pub fn Gazetteer.of(places: [FoundPlace], same_feature_meters: Int) -> Gazetteer {
  require same_feature_meters >= 1

  claim identical(result.places, places) and result.same_feature_meters == same_feature_meters

  var filed = Map<Label, List<Disc>>()
  for index, site in places {
    invariant are_filed(index, filed, places, same_feature_meters)

    disc = Disc {
      index,
      center: point_of(site.place),
      radius: F64(site.meters else same_feature_meters),
    }

    labels = labels_of(site)
    spec before = filed
    file(disc, labels, edit filed)
    proof one_more_is_filed(disc, labels, before, filed, places, same_feature_meters)
  }

  var shelves = Map<Label, Discs>()
  for label, discs in filed {
    invariant every done, shelf in shelves {
      filed.get(done) is some(same) and identical(shelf.all, same)
    }

    invariant every done, _ in filed { _rest.has(done) or shelves.has(done) }

    shelves[label] = Discs.of(discs, F64(same_feature_meters))
  }

  Gazetteer { places, same_feature_meters, shelves }
}

// `key` is that of the place's name. Of several that are equally near, it's the first.
pub fn Gazetteer.nearest(self, place: Place, key: Text?) -> Near? {
  proved require is_key_of(key, place)

  claim if result is some(near) {
    near.index < @places.size and fits(place, @places[near.index], @same_feature_meters)
  } else {
    every site in @places { not fits(place, site, @same_feature_meters) }
  }

  prove every site in @places {
    fits(place, site, @same_feature_meters)
      == (has_label(site, (place.kind, key))
        and distance(position_of(place), position_of(site.place))
          <= F64(site.meters else @same_feature_meters))
  } by {
    prove may_share_name(place, site) == has_key(site, key)
  }

  if @shelves.is_empty() { return none }

  shelf = try @shelves.get((place.kind, key))
  shelf.nearest(point_of(place))
}

fn labels_of(site: FoundPlace) -> List<Label> {
  claim every label in result { has_label(site, label) }
  claim every label: Label {
    if has_label(site, label) { result.has(label) }
  }

  kind = site.place.kind
  var labels: List<Label> = [(kind, none), (kind, site.place.name.map(name => name_key(name)))]
  for count, name in site.also {
    invariant labels.has((kind, none))
      and any label in labels { label.0 == kind and is_key_of(label.1, site.place) }
    invariant every label in labels { has_label(site, label) }
    invariant every done in site.also[..count] { labels.has((kind, key_of(done))) }

    labels.push((kind, name_key(name)))
  }

  labels
}

fn file(disc: Disc, labels: [Label], edit filed: Map<Label, List<Disc>>) {
  claim only_adds(disc, labels, old filed, filed)
  claim every label in labels { is_filed(disc.index, label, filed) }

  spec before = filed
  for count, label in labels {
    invariant only_adds(disc, labels, before, filed)
    invariant every done in labels[..count] { is_filed(disc.index, done, filed) }

    filed.get_or_insert(label, []).push(disc)
  }
}
