import random

test "the index finds what a search of every disc finds, once each" {
  (latitude, longitude) = each((0.0, 0.0), (-33.0, 179.9), (89.9, 45.0))
  usual = each(1.0, 100.0, 1e19)
  var rng = random.new(7), covered = 0
  for _ in 0..30 {
    spread = [0.001, 0.01, 0.1][rng.below(3)]
    points = List.filled_by(60, _ => {
      Point.at(latitude + F64(rng.below(9)) * spread / 8.0, longitude + rng.float() * spread)
    })

    all = List.filled_by(rng.below(40), at => {
      radius = [1.0, 100.0, 400.0, 5000.0, 1.0 + rng.float() * 5000.0][rng.below(5)]
      Disc { index: 100 - at, center: points[rng.below(30)], radius }
    })

    discs = Discs.of(all, usual)
    for point in points {
      expected = all
        .filter(disc => point.meters_to(disc.center) <= disc.radius)
        .map(disc => Near { index: disc.index, meters: point.meters_to(disc.center) })
        .sorted_by(near => (near.meters, near.index))

      expect discs.covering(point).sorted_by(near => (near.meters, near.index)) == expected
      expect discs.nearest(point) == expected.first()
      covered += expected.size
    }
  }

  expect covered >= 1000
}

test "a point on the edge of a disc, or of a ring, is covered once" {
  center = Point.at(18.5, -72.3)
  point = Point.at(18.503, -72.3)
  meters = point.meters_to(center)
  all = [Disc { index: 0, center, radius: meters }, Disc { index: 1, center, radius: 5000.0 }]
  expect Discs.of(all, each(100.0, meters)).covering(point).map(near => near.index) == [0, 1]
}
