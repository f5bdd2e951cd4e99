// Cuts a piece of the overlay down to the ground that no other facet lies on top of. A seam's
// overlap is in two or more pieces, and this leaves it in one.

import ./grid { Point, between, distance, turn }
import ./mesh { Facet }
import ./polygon { Polygon, enclosed }

// A convex patch of ground. Its corners run counterclockwise, and each cut may add one.
type Shard { corners: List<Point> = [] }

// Returns twice the area of a piece that none of these facets covers.
pub fn area_outside(piece: Polygon, covers: [Facet]) -> i128 {
  claim result >= 0
  claim if covers.is_empty() { result == max(enclosed(piece.corners()), 0) }

  if covers.is_empty() { return piece.double_area() }
  max(cut_away(piece, covers).sum(shard => shard.double_area()), 0)
}

fn cut_away(piece: Polygon, covers: [Facet]) -> List<Shard> {
  var shards: List<Shard> = [Shard { corners: piece.corners().map(corner => corner.point) }]
  for cover in covers {
    for shard in replace(edit shards, []) {
      if shard.around(cover) is some(rest) { shards.extend(rest) } else { shards.push(shard) }
    }
  }

  shards
}

// Returns what's left around a facet, or none if the facet covers none of the shard.
fn Shard.around(self, cover: Facet) -> List<Shard>? {
  [a, b, c] = cover.corners
  var sides = [(a, b), (b, c), (c, a)]
  if sides.any(((from, to)) => @reach(from, to) <= 0.0) { return none }

  // The side that's along the seam goes first, so that the others only cut the strip beyond it.
  sides.sort_by(((from, to)) => @reach(from, to))
  var inside = copy self, rest = List<Shard>()
  for (from, to) in sides {
    (left, right) = inside.divide(from, to)
    if left.corners.size < 3 { return none }
    if right.corners.size >= 3 { rest.push(right) }
    inside = left
  }

  rest
}

// Returns how many steps the shard reaches to the left of a line.
fn Shard.reach(self, from: Point, to: Point) -> F64 {
  var farthest = turn(from, to, @corners[0])
  for corner in @corners[1..] { farthest = max(farthest, turn(from, to, corner)) }
  F64(farthest) / distance(from, to)
}

// Returns the parts to the left and to the right of a line.
fn Shard.divide(self, from: Point, to: Point) -> (Shard, Shard) {
  var left = Shard {}, right = Shard {}
  for at, corner in @corners {
    next = @corners[(at + 1) % @corners.size]
    (here, there) = (turn(from, to, corner), turn(from, to, next))
    if here >= 0 { left.corners.push(corner) }
    if here <= 0 { right.corners.push(corner) }
    if here.sign() * there.sign() >= 0 { continue }

    // It always measures from the left, so that the shards on both sides of an edge round alike.
    point = if here > 0 {
      between(corner, next, F64(here) / F64(here - there))
    } else {
      between(next, corner, F64(there) / F64(there - here))
    }

    left.corners.push(point)
    right.corners.push(point)
  }

  (left, right)
}

fn Shard.double_area(self) -> i128 {
  var total: i128 = 0
  for i in 2..@corners.size { total += turn(@corners[0], @corners[i - 1], @corners[i]) }
  total
}
