// Finds the lines where one kind of work meets another.
//
// Such a line may run through a piece, but also along an edge of either mesh, as it does at a wall
// or where a layer's depth changes. So each part's edges are paired with its neighbors', and a
// pair with different work on its two sides is a boundary.

import ./facet { Facet }
import ./grid { Point, steps_per_unit }
import ./grid_error { is_hairline, max_drift }
import ./lines { Edge, Line }
import ./parts { Work }
import ./polygon { Polygon, edge_of }
import ./seams { close_seams }
import ./shards { cut_away }

// A point in the meshes' own coordinates.
pub data PlanPoint { x: F64, y: F64 }

// A straight stretch of boundary. `left` and `right` are the work on each side, looking from `from`
// to `to` with x east and y north. Cut is always on the left, and fill on the right.
pub data Segment { from: PlanPoint, to: PlanPoint, left: Work, right: Work }

pub type Boundaries {
  // The edges whose other side hasn't been seen yet, with the work on their left. Parts are added
  // near their neighbors, so this stays small.
  unpaired: Map<Edge, Work> = Map(),
  // The boundaries that have been found, and the unpaired edges whose place was taken by a part
  // that overlaps theirs. A seam's sides only cancel if all of those are kept, even two that are
  // alike.
  lines: List<Line> = [],
  // The edges that were made by cutting overlaps away.
  trimmed: List<Line> = [],
}

pub fn Boundaries.new() -> Boundaries { Boundaries {} }

// Adds the shape of a part, or of a band, which is treated as one. `covers` has the facets of
// either mesh that lie on top of it, and the ground under those is left to their own parts.
pub fn Boundaries.add(edit self, work: Work, shape: Polygon, covers: [Facet]) {
  // A hairline lies between two edges that were meant to coincide. Its neighbors meet each other
  // across it, as they would across any seam.
  if is_hairline(shape) { return }
  if not covers.is_empty() { return @add_shards(work, shape, covers) }

  for at in 0..shape.size {
    (from, to) = edge_of(shape.corners(), at)
    if from.point != to.point { @pair(Edge { from: from.point, to: to.point }, work) }
  }
}

fn Boundaries.add_shards(edit self, work: Work, shape: Polygon, covers: [Facet]) {
  // Cutting off a mere rounding error would only make hairlines. The slack leaves an edge that far
  // out of place, and it's half the drift so that two such edges are still joined later.
  for shard in cut_away(shape, covers, slack: F64(max_drift) / 2.0) {
    for at in 0..shard.nodes.size {
      (from, to) = edge_of(shard.nodes, at)
      if from.point == to.point { continue }

      edge = Edge { from: from.point, to: to.point }
      if from.is_trimmed {
        @trimmed.push(Line { edge, left: work, right: none })
      } else {
        @pair(edge, work)
      }
    }
  }
}

fn Boundaries.pair(edit self, edge: Edge, work: Work) {
  if @unpaired.swap_remove(edge.reversed()) is some(beyond) {
    if beyond != work { @lines.push(Line { edge, left: work, right: beyond }) }
  } else if @unpaired.put(edge, work) is some(earlier) {
    @lines.push(Line { edge, left: earlier, right: none })
  }
}

// The edges that are left are on the outline of the measured ground, or on a seam.
pub fn Boundaries.finish(take self, seam_width: Int) -> List<Segment> {
  var lines = take @lines
  for edge, work in @unpaired { lines.push(Line { edge, left: work, right: none }) }
  close_seams(lines, @trimmed, seam_width)
    .filter_map(line => segment(line.edge, try line.left, try line.right))
}

fn segment(edge: Edge, left: Work, right: Work) -> Segment {
  if left is :fill or right is :cut {
    Segment { from: in_units(edge.to), to: in_units(edge.from), left: right, right: left }
  } else {
    Segment { from: in_units(edge.from), to: in_units(edge.to), left, right }
  }
}

fn in_units(point: Point) -> PlanPoint {
  PlanPoint { x: F64(point.x) / steps_per_unit, y: F64(point.y) / steps_per_unit }
}
