// Short ways to write reports in tests.
import ./evidence { Evidence }
import ./reports { Condition, Place, Rating, Report }

pub fn hour(n: Int) -> Moment { Moment.epoch() + 1h * n }

// A place on the equator, this many meters east of the prime meridian.
pub fn road(name: Str?, meters: Int = 0) -> Place {
  Place { kind: :road, name, latitude: 0.0, longitude: F64(meters) / 111_195.0 }
}

// A firsthand report about Mill Bridge, by a source with the same name as its id.
pub fn seen(id: Str, at: Int, condition: Condition = :blocked, rating: Rating = :b) -> Report {
  place = road("Mill Bridge")
  Report { id, source: id, rating, place, observed_at: hour(at), condition, repeats: [] }
}

// `links` are separated by spaces.
pub fn repost(
  id: Str,
  at: Int,
  links: Str,
  condition: Condition = :blocked,
  rating: Rating = :b,
) -> Report {
  Report { ..seen(id, at, condition, rating), repeats: links.words().map(link => "{link}") }
}

pub fn witness(condition: Condition, at: Int, rating: Rating = :b) -> Evidence {
  Evidence { condition, source: :witness("Ana"), rating, observed_at: hour(at), reports: ["r1"] }
}

pub fn hearsay(condition: Condition, at: Int, rating: Rating = :b) -> Evidence {
  Evidence { ..witness(condition, at, rating), source: :link("url") }
}
