// Finds the nearest of the found places that a report fits.
import ./discs { Disc, Discs }
import ./findings { Site }
import ./globe { Near, Point }
import ./reports { Kind, Place, name_key }

// Each place is under its kind with the key of each of its names, and with none.
pub type Gazetteer { shelves: Map<Label, Discs> }

type Label = (Kind, Text?)

pub fn Gazetteer.of(places: [Site], same_feature_meters: Int) -> Gazetteer {
  require same_feature_meters >= 1

  var filed = Map<Label, List<Disc>>()
  for index, site in places {
    center = Point.at(site.place.latitude, site.place.longitude)
    disc = Disc { index, center, radius: F64(site.meters else same_feature_meters) }
    for key in keys_of(site) { filed.get_or_insert((site.place.kind, key), []).push(disc) }
  }

  var shelves = Map<Label, Discs>()
  for label, discs in filed { shelves[label] = Discs.of(discs, F64(same_feature_meters)) }
  Gazetteer { shelves }
}

// `key` is that of the place's name. Of several that are equally near, it's the first.
pub fn Gazetteer.nearest(self, place: Place, key: Text?) -> Near? {
  if @shelves.is_empty() { return none }

  shelf = try @shelves.get((place.kind, key))
  shelf.nearest(Point.at(place.latitude, place.longitude))
}

fn keys_of(site: Site) -> List<Text?> {
  var keys: List<Text?> = [none, site.place.name.map(name => name_key(name))]
  for name in site.also { keys.push(name_key(name)) }
  keys
}
