// Distances on the Earth, and an index that finds what's near a point.

const earth_radius_meters = 6_371_008.8

// Meters from the Earth's center. Unlike degrees, these have no seam at the poles or the date line.
pub type Point { x: Coordinate, y: Coordinate, z: Coordinate }

type Coordinate = F64 where -7e6 <= it <= 7e6
pub type Reach = F64 where 1.0 <= it <= 1e20

pub fn Point.at(latitude: F64, longitude: F64) -> Point {
  claim identical(result.position(), position_at(latitude, longitude))

  north = latitude.to_radians()
  east = longitude.to_radians()
  Point {
    x: earth_radius_meters * north.cos() * east.cos(),
    y: earth_radius_meters * north.cos() * east.sin(),
    z: earth_radius_meters * north.sin(),
  }
}

// The straight distance, which is within a millimeter of that over the ground up to 10 km.
pub fn Point.meters_to(self, other: Point) -> F64 {
  claim identical(result, distance(@position(), other.position()))

  ((@x - other.x).powi(2) + (@y - other.y).powi(2) + (@z - other.z).powi(2)).sqrt()
}

// Claims use these in place of a Point, whose range is checked as it's made.
pub type Position = (F64, F64, F64)

pub spec fn Point.position(self) -> Position { (@x, @y, @z) }

pub spec fn position_at(latitude: F64, longitude: F64) -> Position {
  opaque

  from_axis = earth_radius_meters * latitude.to_radians().cos()
  height = earth_radius_meters * latitude.to_radians().sin()
  (from_axis * longitude.to_radians().cos(), from_axis * longitude.to_radians().sin(), height)
}

pub spec fn distance(one: Position, other: Position) -> F64 {
  opaque

  ((one.0 - other.0).powi(2) + (one.1 - other.1).powi(2) + (one.2 - other.2).powi(2)).sqrt()
}

// Points are numbered from 0, in the order that they're added.
pub type Grid {
  pub readonly reach: Reach,
  pub readonly points: List<Point>,
  cells: Map<Cell, List<Size>>,
}
  claim every index, point in @points {
    @cells.get(cell_of(point, @reach)) is some(cell) and cell.has(index)
  }

type Cell = (Int, Int, Int)

pub data Near { index: Size, meters: F64 }

pub fn Grid.new(reach: Reach) -> Grid { Grid { reach, points: [], cells: Map() } }

pub fn Grid.add(edit self, point: Point) {
  claim identical(@reach, old @reach) and identical(@points, old @points + [point])

  @cells.get_or_insert(cell_of(point, @reach), []).push(@points.size)
  @points.push(point)
}

// Returns every point that's within reach, in no particular order.
pub fn Grid.near(self, point: Point) -> List<Near> {
  claim every index, other in @points {
    if point.meters_to(other) <= @reach {
      any near in result { near.index == index }
    }
  }

  claim every near in result {
    near.index < @points.size
      and identical(near.meters, point.meters_to(@points[near.index]))
      and near.meters <= @reach
  }

  (x, y, z) = cell_of(point, @reach)
  var found = List<Near>()
  for step in 0..27 {
    invariant every index, other in @points {
      if point.meters_to(other) <= @reach and step_between(point, other, @reach) < step {
        any near in found { near.index == index }
      }
    }

    spec wanted = (x + step % 3 - 1, y + step / 3 % 3 - 1, z + step / 9 - 1)
    prove every other in @points {
      if point.meters_to(other) <= @reach and step_between(point, other, @reach) == step {
        cell_of(other, @reach) == wanted
      }
    } by {
      cells_touch(point, other, @reach)
    }

    cell = @cells.get((x + step % 3 - 1, y + step / 3 % 3 - 1, z + step / 9 - 1)) else continue
    spec earlier = found
    for at, index in cell {
      invariant every near in earlier {
        any kept in found { kept.index == near.index }
      }

      invariant every done in cell[..at] {
        done < @points.size
          and if point.meters_to(@points[done]) <= @reach {
            any near in found { near.index == done }
          }
      }

      meters = point.meters_to(@points[index])
      if meters <= @reach { found.push(Near { index, meters }) }
    }
  }

  found
}

fn cell_of(point: Point, reach: Reach) -> Cell {
  (slot_of(point.x, reach), slot_of(point.y, reach), slot_of(point.z, reach))
}

// A cell is a little wider than the reach, or rounding could put two points that are just within it
// two cells apart.
fn slot_of(meters: Coordinate, reach: Reach) -> Int {
  claim never panics

  (meters / (reach * 1.001)).floor().to_int() else panic("a point is on the Earth")
}

// The step of `Grid.near` that looks in the other point's cell.
spec fn step_between(point: Point, other: Point, reach: Reach) -> Int {
  (from, to) = (cell_of(point, reach), cell_of(other, reach))
  (to.0 - from.0 + 1) + 3 * (to.1 - from.1 + 1) + 9 * (to.2 - from.2 + 1)
}

proof fn cells_touch(point: Point, other: Point, reach: Reach) {
  require point.meters_to(other) <= reach

  spec from = cell_of(point, reach)
  spec to = cell_of(other, reach)
  claim -1 <= to.0 - from.0 <= 1 and -1 <= to.1 - from.1 <= 1 and -1 <= to.2 - from.2 <= 1

  spec meters = point.meters_to(other)
  slots_touch(point.x, other.x, meters, reach)
  slots_touch(point.y, other.y, meters, reach)
  slots_touch(point.z, other.z, meters, reach)
}

proof fn slots_touch(one: Coordinate, other: Coordinate, meters: F64, reach: Reach) {
  require 0.0 <= meters <= reach, (one - other).abs() <= meters + 1e-6

  claim -1 <= slot_of(other, reach) - slot_of(one, reach) <= 1

  prove (one / (reach * 1.001) - other / (reach * 1.001)).abs() <= 0.9999
}

pub proof fn is_at_itself(point: Point) { claim point.meters_to(point) <= 1.0 }
