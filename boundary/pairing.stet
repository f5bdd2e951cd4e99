// Pairs each part's edges with its neighbors'. A pair with different work on its two sides is a
// boundary, and an edge with no partner is a loose line.

import ../facet { Facet }
import ../grid_error { is_hairline, max_drift }
import ../parts { Work }
import ../polygon { Polygon, edge_of }
import ../shards { cut_away }
import ./lines { Edge, Line }

pub type Pairing {
  // The edges whose other side hasn't been seen yet, with the work on their left. Parts are added
  // near their neighbors, so this stays small.
  unpaired: Map<Edge, Work> = Map(),
  // The boundaries that have been found, and the unpaired edges whose place was taken by a part
  // that overlaps theirs. A seam's sides only cancel if all of those are kept, even two that are
  // alike.
  lines: List<Line> = [],
  // The edges that were made by cutting overlaps away.
  trimmed: List<Line> = [],
}

pub fn Pairing.new() -> Pairing { Pairing {} }

// Adds the shape of a part, or of a band, which is treated as one. `covers` has the facets of
// either mesh that lie on top of it, and the ground under those is left to their own parts.
pub fn Pairing.add(edit self, work: Work, shape: Polygon, covers: [Facet]) {
  // A hairline lies between two edges that were meant to coincide. Its neighbors meet each other
  // across it, as they would across any seam.
  if is_hairline(shape) { return }
  if not covers.is_empty() { return @add_shards(work, shape, covers) }

  for at in 0..shape.size {
    (from, to) = edge_of(shape.corners(), at)
    if from.point != to.point { @pair(Edge { from: from.point, to: to.point }, work) }
  }
}

fn Pairing.add_shards(edit self, work: Work, shape: Polygon, covers: [Facet]) {
  // Cutting off a mere rounding error would only make hairlines. The slack leaves an edge that far
  // out of place, and it's half the drift so that two such edges are still joined later.
  for shard in cut_away(shape, covers, slack: F64(max_drift) / 2.0) {
    for at in 0..shard.nodes.size {
      (from, to) = edge_of(shard.nodes, at)
      if from.point == to.point { continue }

      edge = Edge { from: from.point, to: to.point }
      if from.is_trimmed {
        @trimmed.push(Line { edge, left: work, right: none })
      } else {
        @pair(edge, work)
      }
    }
  }
}

fn Pairing.pair(edit self, edge: Edge, work: Work) {
  if @unpaired.swap_remove(edge.reversed()) is some(beyond) {
    if beyond != work { @lines.push(Line { edge, left: work, right: beyond }) }
  } else if @unpaired.put(edge, work) is some(earlier) {
    @lines.push(Line { edge, left: earlier, right: none })
  }
}

// Returns the boundaries with the loose lines, and apart from those the lines that were trimmed. A
// loose line is on the outline of the measured ground, or on a seam.
pub fn Pairing.finish(take self) -> (List<Line>, List<Line>) {
  var lines = take @lines
  for edge, work in @unpaired { lines.push(Line { edge, left: work, right: none }) }
  (lines, take @trimmed)
}
