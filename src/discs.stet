// An index of points that each have their own radius. One grid would need cells as wide as the
// widest, and would then compare everything in a town with everything else.
import ./globe { Grid, Near, Point, Reach, distance }

// `index` is the caller's number for it.
pub data Disc { index: Size, center: Point, radius: Reach }

pub type Discs { pub readonly all: ProofOnly<List<Disc>>, rings: List<Ring> }
  claim every ring in @rings { ring.selects_from(@all) }
  claim every disc in @all { span_to(disc.radius, @rings) }

// It's for the distances above `inner` and up to its grid's reach, so it has just the discs that
// are wider than `inner`.
type Ring { inner: F64, discs: List<Disc>, grid: Grid }
  claim @grid.points.size == @discs.size
    and every at, disc in @discs { identical(@grid.points[at], disc.center) }

// The first ring reaches as far as `usual`, and each of the others four times as far as the last.
pub fn Discs.of(all: [Disc], usual: Reach) -> Discs {
  claim identical(result.all, all)

  var rings = List<Ring>(), inner = -1.0
  loop {
    invariant -1.0 <= inner and span_to(inner, rings)

    discs = all.filter(disc => disc.radius > inner)
    widest = discs.max_by(disc => disc.radius)?.radius else break
    var grid = Grid.new(min(max(4.0 * inner, usual), widest))
    for disc in discs { grid.add(disc.center) }
    outer = grid.reach
    rings.push(Ring { inner, discs, grid })
    inner = outer
  }

  Discs { all: proof_only(all), rings }
}

// Returns every disc that covers the point, in no particular order.
pub fn Discs.covering(self, point: Point) -> List<Near> {
  claim every disc in @all {
    if disc.covers(point) {
      any near in result { near.index == disc.index }
    }
  }

  claim every near in result { is_cover(near, point, @all) }

  proof all_are_spanned(self, point)
  @rings.flat_map(ring => ring.covering(point))
}

// The nearest disc that covers the point, or of several, the one with the lowest index.
pub fn Discs.nearest(self, point: Point) -> Near? {
  claim if result is some(near) {
    is_cover(near, point, @all)
  } else {
    every disc in @all { not disc.covers(point) }
  }

  proof all_are_spanned(self, point)
  for ring in @rings {
    if ring.covering(point).min_by(near => (near.meters, near.index)) is some(near) { return near }
  }

  none
}

fn Ring.covering(self, point: Point) -> List<Near> {
  claim every disc in @discs {
    if disc.covers(point) and @spans(point.meters_to(disc.center)) {
      any near in result { near.index == disc.index }
    }
  }

  claim every near in result { is_cover(near, point, @discs) }

  @grid.near(point)
    .filter(near => @inner < near.meters <= @discs[near.index].radius)
    .map(near => Near { index: @discs[near.index].index, meters: near.meters })
}

pub spec fn Disc.covers(self, point: Point) -> Bool {
  distance(point.position(), @center.position()) <= @radius
}

// Whether this is one of the discs, at its true distance, and covers the point.
pub spec fn is_cover(near: Near, point: Point, all: [Disc]) -> Bool {
  any disc in all {
    disc.index == near.index
      and disc.covers(point)
      and identical(near.meters, distance(point.position(), disc.center.position()))
  }
}

spec fn Ring.spans(self, meters: F64) -> Bool { @inner < meters <= @grid.reach }

spec fn Ring.selects_from(self, all: [Disc]) -> Bool {
  identical(@discs, all.filter(disc => disc.radius > @inner))
}

// Whether there's a ring for every distance up to this one.
spec fn span_to(limit: F64, rings: [Ring]) -> Bool {
  every meters: F64 {
    if 0.0 <= meters <= limit {
      any ring in rings { ring.spans(meters) }
    }
  }
}

proof fn all_are_spanned(discs: Discs, point: Point) {
  claim every disc in discs.all {
    if disc.covers(point) {
      any ring in discs.rings {
        ring.spans(distance(point.position(), disc.center.position()))
          and any same in ring.discs { identical(same, disc) }
      }
    }
  } by {
    prove 0.0 <= distance(point.position(), disc.center.position()) or not disc.covers(point)
  }

  claim every ring in discs.rings {
    every disc in ring.discs {
      any same in discs.all { identical(same, disc) }
    }
  }
}
