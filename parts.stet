// Splits a piece of the overlay along the line where digging turns into filling.

part proofs/parts

import ./grid { Point, steps_between, triangle_area }
import ./polygon { Corner, Polygon, enclosed, paths_join, prisms }
import ./rounding { is_nearest }

// What has to be done to a patch of ground, once its topsoil is off, to bring it to the subgrade.
pub type Work = cut | on_grade | fill

// Putting two meshes of the same slope on the grid leaves them a few steps apart. That mustn't show
// as cut and fill, so a depth of up to this many steps counts as none.
const grid_tolerance = 5

// Ground that needs one kind of work. A depth is positive for cut, and negative for fill.
pub type Part { pub readonly work: Work, pub readonly shape: Polygon }
  // No part holds both cut and fill, so they can't cancel in its volume.
  claim every corner in @shape.corners() { suits(@work, corner.depth) }

spec fn suits(work: Work, depth: Int) -> Bool {
  match work {
    :cut => depth >= 0
    :on_grade => depth == 0
    :fill => depth <= 0
  }
}

// Takes an offset off a piece's depths, and returns it as one part, or as a cut part and a fill
// part.
pub fn split(piece: Polygon, offset: Int) -> (Part, Part?) {
  spec corners = lowered(piece, offset).corners()
  spec is_dug = corners.any(corner => corner.depth > 0)
  spec is_filled = corners.any(corner => corner.depth < 0)
  claim (result.0.work is :cut) == is_dug
  claim (result.0.work is :on_grade) == (not is_dug and not is_filled)
  claim (result.1 is not none) == (is_dug and is_filled)
  claim if result.1 is some(second) {
    second.work is :fill and is_division(result.0.shape.corners(), second.shape.corners(), corners)
  } else {
    result.0.shape.corners() == corners
  }

  shape = lowered(piece, offset)
  has_cut = shape.corners().any(corner => corner.depth > 0)
  has_fill = shape.corners().any(corner => corner.depth < 0)
  if not has_cut {
    return (Part { work: if has_fill { :fill } else { :on_grade }, shape }, none)
  }

  if not has_fill { return (Part { work: :cut, shape }, none) }

  (cut, fill) = divide(shape)
  (Part { work: :cut, shape: cut }, Part { work: :fill, shape: fill })
}

// Says that `cut` and `fill` are what's left of `whole` after it's divided where the depth is 0.
pub spec fn is_division(cut: [Corner], fill: [Corner], whole: [Corner]) -> Bool {
  // No corner is lost, and none is made up.
  (every corner in whole { cut.has(corner) or fill.has(corner) })
    and (every corner in cut + fill { whole.has(corner) or is_on_grade_line(corner, whole) })
    // Their areas add up to the whole, apart from two slivers that are under a step wide.
    and every width: Int {
      if spans(width, whole) {
        (enclosed(cut) + enclosed(fill) - enclosed(whole)).abs() <= width
      }
    }
}

// Says that a corner is the grade point of one of the edges.
spec fn is_on_grade_line(corner: Corner, whole: [Corner]) -> Bool {
  any i in 0..whole.size {
    is_on_edge(corner, whole[i], whole[if i + 1 == whole.size { 0 } else { i + 1 }])
  }
}

spec fn is_on_edge(corner: Corner, a: Corner, b: Corner) -> Bool {
  is_grade_point(corner, a, b) or is_grade_point(corner, b, a)
}

// Says that no two corners are more than `width` apart.
spec fn spans(width: Int, corners: [Corner]) -> Bool {
  every a in corners {
    every b in corners { steps_between(a.point, b.point) <= width }
  }
}

// Returns the cut side and the fill side of a shape that has both. The cut is one run of its
// corners, even if rounding has put some of those on grade, or some ground would be in both.
fn divide(shape: Polygon) -> (Polygon, Polygon) {
  claim every corner in result.0.corners() { corner.depth >= 0 }
  claim every corner in result.1.corners() { corner.depth <= 0 }
  claim is_division(result.0.corners(), result.1.corners(), shape.corners())

  whole = shape.corners()
  start = whole.find_where(corner => corner.depth < 0) else panic("it has fill")
  corners = whole[start..] + whole[..start]
  first = corners.find_where(corner => corner.depth > 0) else panic("it has cut")
  last = corners.find_last_where(corner => corner.depth > 0) else panic("it has cut")

  // Rounding moves a depth by a step at most, which is less than the tolerance.
  if corners[first..last].any(corner => corner.depth < 0) { panic("the depths lie on a plane") }

  beyond = if last + 1 == corners.size { 0 } else { last + 1 }
  entry = grade_point(corners[first], corners[first - 1])
  exit = grade_point(corners[last], corners[beyond])
  cut = [entry] + corners[first..last + 1] + [exit]
  fill = corners[..first] + [entry, exit] + corners[last + 1..]

  proof starts_anywhere(whole, start)
  proof areas_add_up(corners, first, last, entry, exit)
  proof is_near_edge(entry, corners[first], corners[first - 1])
  proof is_near_edge(exit, corners[last], corners[beyond])
  proof same_edges(whole, start, first - 1, entry)
  proof same_edges(whole, start, last, exit)

  // This is where each corner has gone.
  prove every i, corner in corners {
    if i < first {
      fill[i] == corner
    } else if i <= last {
      cut[i - first + 1] == corner
    } else {
      fill[i - last + first + 1] == corner
    }
  }

  prove every corner in corners { cut.has(corner) or fill.has(corner) }
  prove every corner in cut + fill { whole.has(corner) or is_on_grade_line(corner, whole) }
  prove every width: Int {
    if spans(width, whole) {
      (enclosed(cut) + enclosed(fill) - enclosed(whole)).abs() <= width
    }
  }

  (Polygon.of(cut), Polygon.of(fill))
}

fn lowered(piece: Polygon, offset: Int) -> Polygon {
  claim result.size == piece.size
  claim every i, corner in piece.corners() { is_lowered(result.corners()[i], corner, offset) }

  var shape = Polygon()
  for corner in piece.corners() {
    depth = corner.depth - offset
    shape.push(Corner { ..corner, depth: if depth.abs() <= grid_tolerance { 0 } else { depth } })
  }

  shape
}

// Says that a corner hasn't moved, and has lost the offset from its depth or is within five
// millionths of grade.
spec fn is_lowered(after: Corner, before: Corner, offset: Int) -> Bool {
  left = before.depth - offset
  after.point == before.point and after.depth == if -5 <= left <= 5 { 0 } else { left }
}

// Says that a corner is the grid point that's nearest to where the depth passes through 0, on the
// edge from `in_cut` to `other`. Only one is, so the pieces on both sides of an edge agree on it.
pub spec fn is_grade_point(corner: Corner, in_cut: Corner, other: Corner) -> Bool {
  (from, to, drop) = (in_cut.point, other.point, in_cut.depth - other.depth)
  in_cut.depth > 0
    and other.depth <= 0
    and corner.depth == 0
    and is_share(corner.point.x - from.x, to.x - from.x, in_cut.depth, drop)
    and is_share(corner.point.y - from.y, to.y - from.y, in_cut.depth, drop)
}

// Says that `share` is `length * part / whole` to the nearest step, with a half going away from 0.
spec fn is_share(share: Int, length: Int, part: Int, whole: Int) -> Bool {
  if length >= 0 {
    is_nearest(share, length * part, whole)
  } else {
    is_nearest(-share, -length * part, whole)
  }
}

// Returns where the surfaces meet on an edge. It always measures from the end that's in cut, so
// that the pieces on both sides of the edge find the same point.
fn grade_point(in_cut: Corner, other: Corner) -> Corner {
  proved require in_cut.depth > 0 and other.depth <= 0
  claim is_grade_point(result, in_cut, other)

  (from, to, drop) = (in_cut.point, other.point, in_cut.depth - other.depth)
  east = (to.x - from.x).mul_div(in_cut.depth, drop, :half_up) else panic("it's on the edge")
  north = (to.y - from.y).mul_div(in_cut.depth, drop, :half_up) else panic("it's on the edge")
  Corner { point: Point { x: from.x + east, y: from.y + north }, depth: 0 }
}

// Six times the volume of one kind of work that a part needs.
pub spec fn Part.needs(self, work: Work) -> Int {
  if work != @work { return 0 }
  max(if work is :fill { -prisms(@shape.corners()) } else { prisms(@shape.corners()) }, 0)
}

// Returns six times the volume that's dug out or brought in. Like its area, that's none if rounding
// has turned the part inside out.
pub fn Part.sixfold_volume(self) -> i128 {
  claim result >= 0
  claim result == @needs(@work)

  signed = @shape.sixfold_volume()
  max(if @work is :fill { -signed } else { signed }, 0)
}
