// An index of points that each have their own radius. One grid would need cells as wide as the
// widest, and would then compare everything in a town with everything else.
import ./globe { Grid, Near, Point, Reach }

// `index` is the caller's number for it.
pub data Disc { index: Size, center: Point, radius: Reach }

pub type Discs { rings: List<Ring> }

// It's for the distances above `inner` and up to its grid's reach, so it has just the discs that
// are wider than `inner`.
type Ring { inner: F64, discs: List<Disc>, grid: Grid }

// The first ring reaches as far as `usual`, and each of the others four times as far as the last.
pub fn Discs.of(all: [Disc], usual: Reach) -> Discs {
  var rings = List<Ring>(), inner = -1.0
  loop {
    discs = all.filter(disc => disc.radius > inner)
    widest = discs.max_by(disc => disc.radius)?.radius else break
    var grid = Grid.new(min(max(4.0 * inner, usual), widest))
    for disc in discs { grid.add(disc.center) }
    outer = grid.reach
    rings.push(Ring { inner, discs, grid })
    inner = outer
  }

  Discs { rings }
}

// Returns every disc that covers the point, in no particular order.
pub fn Discs.covering(self, point: Point) -> List<Near> {
  @rings.flat_map(ring => ring.covering(point))
}

// The nearest disc that covers the point, or of several, the one with the lowest index.
pub fn Discs.nearest(self, point: Point) -> Near? {
  for ring in @rings {
    if ring.covering(point).min_by(near => (near.meters, near.index)) is some(near) { return near }
  }

  none
}

fn Ring.covering(self, point: Point) -> List<Near> {
  @grid.near(point)
    .filter(near => @inner < near.meters <= @discs[near.index].radius)
    .map(near => Near { index: @discs[near.index].index, meters: near.meters })
}
