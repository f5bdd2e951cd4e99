// Cuts a piece of the overlay down to the ground that no other facet lies on top of. A seam's
// overlap is in two or more pieces, and this leaves it in one.

import ./facet { Facet }
import ./grid { Point, between, distance, turn }
import ./polygon { Polygon, edge_of, enclosed, signed_double_area }

// A corner of a shard, and whether the edge that starts there was made by a cut.
pub data Node { point: Point, is_trimmed: Bool = false }

// A convex patch of ground. Its corners run counterclockwise, and each cut may add one.
pub data Shard { nodes: List<Node> = [] }

// Returns twice the area of a piece that none of these facets covers.
pub fn area_outside(piece: Polygon, covers: [Facet]) -> i128 {
  claim result >= 0
  claim if covers.is_empty() { result == max(enclosed(piece.corners()), 0) }

  if covers.is_empty() { return piece.double_area() }
  shards = cut_away(piece, covers, slack: 0.0)
  max(shards.sum(shard => signed_double_area(shard.nodes, node => node.point)), 0)
}

// Returns the shards that none of the facets covers. An overlap of up to `slack` steps isn't cut,
// and a shard that only sticks out by that much isn't kept.
pub fn cut_away(piece: Polygon, covers: [Facet], slack: F64) -> List<Shard> {
  whole = Shard { nodes: piece.corners().map(corner => Node { point: corner.point }) }
  var shards: List<Shard> = [whole]
  for cover in covers {
    for shard in replace(edit shards, []) {
      if shard.around(cover, slack) is some(rest) {
        shards.append(rest)
      } else {
        shards.push(shard)
      }
    }
  }

  shards
}

// Returns what's left around a facet, or none if the facet covers none of the shard.
fn Shard.around(self, cover: Facet, slack: F64) -> List<Shard>? {
  [a, b, c] = cover.corners
  var sides = [(a, b), (b, c), (c, a)].map(((from, to)) => (@reach(from, to), from, to))
  if sides.any(((reach, _, _)) => reach <= -slack) { return none }

  // The side that's along the seam goes first, so that the others only cut the strip beyond it. One
  // that the shard barely passes goes last, so that a needle along it is cut short.
  sides.sort_by(((reach, _, _)) => (reach <= slack, reach))
  var inside = copy self, outside = List<Shard>(), cuts = List<(Point, Point)>()
  for (_, from, to) in sides {
    if inside.reach(to, from) <= slack { continue }
    if inside.reach(from, to) <= slack { return none }

    outside.push(inside.left_of(to, from))
    inside = inside.left_of(from, to)
    cuts.push((from, to))
  }

  if cuts.all(((from, to)) => inside.reach(from, to) > slack) { outside } else { none }
}

// Returns how many steps the shard reaches to the left of a line, which is negative if it doesn't.
fn Shard.reach(self, from: Point, to: Point) -> F64 {
  var farthest = turn(from, to, @nodes[0].point)
  for node in @nodes[1..] { farthest = max(farthest, turn(from, to, node.point)) }
  F64(farthest) / distance(from, to)
}

fn Shard.left_of(self, from: Point, to: Point) -> Shard {
  var kept = Shard {}
  for at in 0..@nodes.size {
    (node, next) = edge_of(@nodes, at)
    (a, b) = (node.point, next.point)
    (here, there) = (turn(from, to, a), turn(from, to, b))
    if here >= 0 {
      kept.nodes.push(Node { ..node, is_trimmed: node.is_trimmed or (here == 0 and there < 0) })
    }

    if here.sign() * there.sign() >= 0 { continue }

    // The shards on both sides of an edge start from the same end, so that they round alike.
    point = if (a.x, a.y) < (b.x, b.y) {
      between(a, b, F64(here) / F64(here - there))
    } else {
      between(b, a, F64(there) / F64(there - here))
    }

    kept.nodes.push(Node { point, is_trimmed: node.is_trimmed or there < 0 })
  }

  kept
}
