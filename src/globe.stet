// Distances on the Earth, and an index that finds what's near a point.

const earth_radius_meters = 6_371_008.8

// Meters from the Earth's center. Unlike degrees, these have no seam at the poles or the date line.
pub type Point { x: F64, y: F64, z: F64 }

pub fn Point.at(latitude: F64, longitude: F64) -> Point {
  north = latitude.to_radians()
  east = longitude.to_radians()
  Point {
    x: earth_radius_meters * north.cos() * east.cos(),
    y: earth_radius_meters * north.cos() * east.sin(),
    z: earth_radius_meters * north.sin(),
  }
}

// The straight distance, which is within a millimeter of that over the ground up to 10 km.
pub fn Point.meters_to(self, other: Point) -> F64 {
  ((@x - other.x).powi(2) + (@y - other.y).powi(2) + (@z - other.z).powi(2)).sqrt()
}

// Points are numbered from 0, in the order that they're added.
pub type Grid { reach: F64, points: List<Point>, cells: Map<(Int, Int, Int), List<Size>> }

pub data Near { index: Size, meters: F64 }

pub fn Grid.new(reach_meters: F64) -> Grid {
  require reach_meters >= 1.0

  Grid { reach: reach_meters, points: [], cells: Map() }
}

pub fn Grid.add(edit self, point: Point) {
  cell = @cell_of(point)
  @cells.get_or_insert(cell, []).push(@points.size)
  @points.push(point)
}

// Returns every point that's within reach, in no particular order.
pub fn Grid.near(self, point: Point) -> List<Near> {
  (x, y, z) = @cell_of(point)
  var found = List<Near>()
  for step in 0..27 {
    cell = @cells.get((x + step % 3 - 1, y + step / 3 % 3 - 1, z + step / 9 - 1)) else continue
    for index in cell {
      meters = point.meters_to(@points[index])
      if meters <= @reach { found.push(Near { index, meters }) }
    }
  }

  found
}

fn Grid.cell_of(self, point: Point) -> (Int, Int, Int) {
  (@slot_of(point.x), @slot_of(point.y), @slot_of(point.z))
}

fn Grid.slot_of(self, meters: F64) -> Int {
  (meters / @reach).floor().to_int() else panic("a point is on the Earth")
}
