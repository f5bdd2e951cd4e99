// Finds the lines where one kind of work meets another.
//
// Such a line may run through a piece, but also along an edge of either mesh, as it does at a wall
// or where a layer's depth changes. So it's found from the edges of all the measured ground, in
// these stages. The first three see each piece as the overlay finds it.
//
// 1. The piece is divided into cut, fill and ground that's on grade (boundary/bands.stet).
// 2. Where a mesh overlaps itself, the ground that's under another patch is cut away
//    (stacking.stet and shards.stet). Each spot then has one work or none.
// 3. Edges with the same two ends are paired (boundary/pairing.stet). A pair with different work on
//    its two sides is a boundary. An edge with no partner is a loose line.
// 4. Loose lines that run together with no gap, but have different ends, are joined
//    (boundary/seams.stet).
// 5. Those that face each other across a crack are joined, up to the seam width
//    (boundary/cracks.stet). The rest are the outline of the measured ground, and are dropped.
// 6. The boundaries that run along one seam are merged, so that its slivers don't give it several
//    (boundary/seams.stet).
// 7. Each boundary becomes a segment in the caller's units, with its cut on the left.
//
// Stages 4 to 6 compare lines by laying them along each other, which boundary/lines.stet does.

import ./boundary/bands { bands }
import ./boundary/cracks { close_cracks }
import ./boundary/lines { Edge }
import ./boundary/pairing { Pairing }
import ./boundary/seams { join_coincident, merge_along }
import ./grid { Point, steps_per_unit }
import ./parts { Part, Work }
import ./polygon { Polygon }
import ./settings { GridSettings }
import ./stacking { Stacking }

// A point in the meshes' own coordinates.
pub data PlanPoint { x: F64, y: F64 }

// A straight stretch of boundary. `left` and `right` are the work on each side, looking from `from`
// to `to` with x east and y north. Cut is always on the left, and fill on the right.
pub data Segment { from: PlanPoint, to: PlanPoint, left: Work, right: Work }

// The two meshes are stacked by patch.
pub type Tracer { existing: Stacking, design: Stacking, settings: GridSettings, pairing: Pairing }

pub fn Tracer.new(
  take existing: Stacking,
  take design: Stacking,
  settings: GridSettings,
) -> Tracer {
  Tracer { existing, design, settings, pairing: Pairing() }
}

// Takes a piece through stages 1 to 3. `parts` is the piece as it was split at this offset, and
// `above` and `below` are the positions of its design facet and its existing one.
pub fn Tracer.add(
  edit self,
  piece: Polygon,
  parts: (Part, Part?),
  offset: Int,
  above: Int,
  below: Int,
) {
  covers = @design.covers(above) + @existing.covers(below)

  // With no tolerance, the bands would only be those parts again.
  if @settings.grade_tolerance == 0 {
    @pairing.add(parts.0.work, parts.0.shape, covers)
    if parts.1 is some(part) { @pairing.add(part.work, part.shape, covers) }
  } else {
    for band in bands(piece, offset, @settings.grade_tolerance) {
      @pairing.add(band.work, band.shape, covers)
    }
  }
}

pub fn Tracer.finish(take self) -> List<Segment> {
  close_seams(take @pairing, @settings.seam_width)
}

// Takes the paired lines through stages 4 to 7.
fn close_seams(take pairing: Pairing, seam_width: Int) -> List<Segment> {
  // Trimmed lines are joined apart, so that an overlap is still a seam, like a crack with no width.
  (lines, trimmed) = pairing.finish()
  joined = join_coincident(lines) + join_coincident(trimmed)
  closed = close_cracks(joined.filter(line => line.is_loose()), seam_width)
  boundaries = (joined + closed).filter(line => line.is_boundary())
  merge_along(closed, boundaries, seam_width)
    .filter_map(line => segment(line.edge, try line.left, try line.right))
}

fn segment(edge: Edge, left: Work, right: Work) -> Segment {
  if left is :fill or right is :cut {
    Segment { from: in_units(edge.to), to: in_units(edge.from), left: right, right: left }
  } else {
    Segment { from: in_units(edge.from), to: in_units(edge.to), left, right }
  }
}

fn in_units(point: Point) -> PlanPoint {
  PlanPoint { x: F64(point.x) / steps_per_unit, y: F64(point.y) / steps_per_unit }
}
