// Splits a piece of the overlay along the line where digging turns into filling.

import ./grid { between }
import ./polygon { Corner, Polygon }

// What has to be done to a patch of ground, once its topsoil is off.
pub type Work = cut | on_grade | fill

// Putting two meshes of the same slope on the grid leaves them a few steps apart. That mustn't show
// as cut and fill, so a depth of up to this many steps counts as none.
const grade_tolerance = 5

// Ground that needs one kind of work. A depth is positive for cut, and negative for fill.
pub type Part { pub readonly work: Work, pub readonly shape: Polygon }
  // No part holds both cut and fill, so they can't cancel in its volume.
  claim every corner in @shape.corners() { suits(@work, corner.depth) }

spec fn suits(work: Work, depth: Int) -> Bool {
  match work {
    :cut => depth >= 0
    :on_grade => depth == 0
    :fill => depth <= 0
  }
}

// Strips the topsoil from a piece, and returns it as one part, or as a cut part and a fill part.
pub fn split(piece: Polygon, topsoil_depth: Int) -> (Part, Part?) {
  shape = stripped(piece, topsoil_depth)
  has_cut = shape.corners().any(corner => corner.depth > 0)
  has_fill = shape.corners().any(corner => corner.depth < 0)
  if not has_cut {
    return (Part { work: if has_fill { :fill } else { :on_grade }, shape }, none)
  }

  if not has_fill { return (Part { work: :cut, shape }, none) }

  (cut, fill) = divide(shape)
  (Part { work: :cut, shape: cut }, Part { work: :fill, shape: fill })
}

// Returns the cut side and the fill side of a shape that has both. The cut is one run of its
// corners, even if rounding has put some of those on grade, or the two sides would overlap.
fn divide(shape: Polygon) -> (Polygon, Polygon) {
  start = shape.corners().find_where(corner => corner.depth < 0) else panic("it has fill")
  corners = shape.corners()[start..] + shape.corners()[..start]
  first = corners.find_where(corner => corner.depth > 0) else panic("it has cut")
  last = corners.find_last_where(corner => corner.depth > 0) else panic("it has cut")

  // Rounding moves a depth by a step at most, which is less than the tolerance.
  if corners[first..last].any(corner => corner.depth < 0) { panic("the depths lie on a plane") }

  entry = grade_point(corners[first], corners[first - 1])
  exit = grade_point(corners[last], corners[(last + 1) % corners.size])
  (
    Polygon.of([entry] + corners[first..last + 1] + [exit]),
    Polygon.of(corners[..first] + [entry, exit] + corners[last + 1..]),
  )
}

fn stripped(piece: Polygon, topsoil_depth: Int) -> Polygon {
  var shape = Polygon()
  for corner in piece.corners() {
    depth = corner.depth - topsoil_depth
    shape.push(Corner { ..corner, depth: if depth.abs() <= grade_tolerance { 0 } else { depth } })
  }

  shape
}

// Returns where the surfaces meet on an edge. It always measures from the end that's in cut, so
// that the pieces on both sides of the edge find the same point.
fn grade_point(in_cut: Corner, other: Corner) -> Corner {
  fraction = F64(in_cut.depth) / F64(in_cut.depth - other.depth)
  Corner { point: between(in_cut.point, other.point, fraction), depth: 0 }
}

// Returns six times the volume that's dug out or brought in. Like its area, that's none if rounding
// has turned the part inside out.
pub fn Part.sixfold_volume(self) -> i128 {
  claim result >= 0

  signed = @shape.sixfold_volume()
  max(if @work is :fill { -signed } else { signed }, 0)
}
