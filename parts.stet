// Splits a piece of the overlay along the line where digging turns into filling.

import ./grid { between }
import ./polygon { Corner, Polygon }

// What has to be done to a patch of ground, once its topsoil is off.
pub type Work = cut | on_grade | fill

// Putting two meshes of the same slope on the grid leaves them a few steps apart. That mustn't show
// as cut and fill, so a depth of up to this many steps counts as none.
const grade_tolerance = 5

// Ground that needs one kind of work. A depth is positive for cut, and negative for fill.
pub type Part { pub readonly work: Work, pub readonly shape: Polygon }
  // No part holds both cut and fill, so they can't cancel in its volume.
  claim every corner in @shape.corners() { suits(@work, corner.depth) }

spec fn suits(work: Work, depth: Int) -> Bool {
  match work {
    :cut => depth >= 0
    :on_grade => depth == 0
    :fill => depth <= 0
  }
}

// Strips the topsoil from a piece, and returns it as one part, or as a cut part and a fill part.
pub fn split(piece: Polygon, topsoil_depth: Int) -> (Part, Part?) {
  shape = stripped(piece, topsoil_depth)
  has_cut = shape.corners().any(corner => corner.depth > 0)
  has_fill = shape.corners().any(corner => corner.depth < 0)
  if not has_cut {
    return (Part { work: if has_fill { :fill } else { :on_grade }, shape }, none)
  }

  if not has_fill { return (Part { work: :cut, shape }, none) }

  var cut = Polygon(), fill = Polygon()
  for at in 0..shape.size {
    (from, to) = shape.edge(at)
    if from.depth > 0 { cut.push(from) } else { fill.push(from) }
    if (from.depth > 0) != (to.depth > 0) {
      crossing = if from.depth > 0 { grade_point(from, to) } else { grade_point(to, from) }
      cut.push(crossing)
      if from.depth != 0 and to.depth != 0 { fill.push(crossing) }
    }
  }

  (Part { work: :cut, shape: cut }, Part { work: :fill, shape: fill })
}

fn stripped(piece: Polygon, topsoil_depth: Int) -> Polygon {
  var shape = Polygon()
  for corner in piece.corners() {
    depth = corner.depth - topsoil_depth
    shape.push(Corner { ..corner, depth: if depth.abs() <= grade_tolerance { 0 } else { depth } })
  }

  shape
}

// Returns where the surfaces meet on an edge. It always measures from the end that's in cut, so
// that the pieces on both sides of the edge find the same point.
fn grade_point(in_cut: Corner, other: Corner) -> Corner {
  fraction = F64(in_cut.depth) / F64(in_cut.depth - other.depth)
  Corner { point: between(in_cut.point, other.point, fraction), depth: 0 }
}

// Returns six times the volume that's dug out or brought in. Like its area, that's none if rounding
// has turned the part inside out.
pub fn Part.sixfold_volume(self) -> i128 {
  claim result >= 0

  signed = @shape.sixfold_volume()
  max(if @work is :fill { -signed } else { signed }, 0)
}
