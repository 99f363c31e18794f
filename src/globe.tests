import random

test "distances are right at the date line and the poles too" {
  expect Point.at(0.0, 0.0).meters_to(Point.at(0.001, 0.0)).round() == 111.0
  expect Point.at(60.0, 10.0).meters_to(Point.at(60.0, 10.002)).round() == 111.0
  expect Point.at(0.0, 179.9995).meters_to(Point.at(0.0, -179.9995)).round() == 111.0
  expect Point.at(90.0, 0.0).meters_to(Point.at(90.0, 120.0)).round() == 0.0
}

test "the grid finds what a search of every point finds" {
  (latitude, longitude) = each((0.0, 0.0), (-33.0, 179.995), (89.99, 45.0), (48.0, -120.0))
  var rng = random.new(7), grid = Grid.new(150.0), points = List<Point>()
  for _ in 0..200 {
    point = Point.at(latitude + rng.float() / 100.0, longitude + rng.float() / 100.0)
    var expected = List<Size>()
    for index, other in points {
      if point.meters_to(other) <= 150.0 { expected.push(index) }
    }

    expect grid.near(point).map(near => near.index).sorted() == expected
    grid.add(point)
    points.push(point)
  }
}
