// Finds the lines where one kind of work meets another.
//
// Such a line may run through a piece, but also along an edge of either mesh, as it does at a wall
// or where the topsoil's depth changes. So each part's edges are paired with its neighbors', and a
// pair with different work on its two sides is a boundary.

import ./box_tree { Bounds, BoxTree, Region }
import ./grid { Point, distance, is_hairline, seam_tolerance, steps_per_unit, turn }
import ./parts { Part, Work }

// A point in the meshes' own coordinates.
pub data PlanPoint { x: F64, y: F64 }

// A straight stretch of boundary. `left` and `right` are the work on each side, looking from `from`
// to `to` with x east and y north. Cut is always on the left, and fill on the right.
pub data Segment { from: PlanPoint, to: PlanPoint, left: Work, right: Work }

// An edge of a part, which has the part on its left.
data Edge { from: Point, to: Point }

pub type Boundaries {
  // The edges whose other side hasn't been seen yet. Parts are added near their neighbors, so this
  // stays small.
  unpaired: Map<Edge, Work> = Map(),
  // Unpaired edges whose place was taken by a sliver that overlaps their part, or the reverse. One
  // is kept even if both have the same work, since a neighbor may yet pair with the other.
  displaced: List<(Edge, Work)> = [],
  segments: List<Segment> = [],
}

pub fn Boundaries.new() -> Boundaries { Boundaries {} }

pub fn Boundaries.add(edit self, part: Part) {
  // A hairline lies between two edges that were meant to coincide. Its neighbors meet each other
  // across it, as they would across any seam.
  if is_hairline(part.shape.double_area(), part.shape.perimeter()) { return }

  for at in 0..part.shape.size {
    (from, to) = part.shape.edge(at)
    if from.point == to.point { continue }

    edge = Edge { from: from.point, to: to.point }
    if @unpaired.swap_remove(edge.reversed()) is some(beyond) {
      if beyond != part.work { @segments.push(segment(edge, part.work, beyond)) }
    } else if @unpaired.put(edge, part.work) is some(earlier) {
      @displaced.push((edge, earlier))
    }
  }
}

// The edges that are left are on the outline of the measured ground, or on a seam whose two sides
// are divided at different points. This pairs the latter, a stretch at a time.
pub fn Boundaries.finish(take self) -> List<Segment> {
  // Two that are alike would give the same boundary twice.
  loose = Set.of(@unpaired.map((edge, work) => (edge, work)) + @displaced).keys()
  tree = BoxTree(loose.map(((edge, _)) => Bounds.around([edge.from, edge.to])))
  var segments = take @segments
  for at, (edge, work) in loose {
    reach = Bounds.around([edge.from, edge.to]).widened(seam_tolerance)
    for near in tree.find(Region { bounds: reach }) {
      (other, beyond) = loose[near]
      if near > at and beyond != work and edge.stretch_facing(other) is some(stretch) {
        segments.push(segment(stretch, work, beyond))
      }
    }
  }

  segments
}

// Returns the stretch along which `other` runs back the opposite way, within a seam of this edge.
fn Edge.stretch_facing(self, other: Edge) -> Edge? {
  from = if @progress(other.to) > 0 { other.to } else { @from }
  to = if @progress(other.from) < @progress(@to) { other.from } else { @to }
  if @progress(from) >= @progress(to) { return none }
  if not [from, to].all(end => @is_in_line(end) and other.is_in_line(end)) { return none }

  Edge { from, to }
}

// Returns a number that grows with a point's distance along the edge, from 0 at its start.
fn Edge.progress(self, point: Point) -> i128 {
  i128(@to.x - @from.x) * (point.x - @from.x) + i128(@to.y - @from.y) * (point.y - @from.y)
}

fn Edge.is_in_line(self, point: Point) -> Bool {
  F64(turn(@from, @to, point).abs()) <= F64(seam_tolerance) * distance(@from, @to)
}

fn Edge.reversed(self) -> Edge { Edge { from: @to, to: @from } }

fn segment(edge: Edge, left: Work, right: Work) -> Segment {
  if left is :fill or right is :cut {
    Segment { from: in_units(edge.to), to: in_units(edge.from), left: right, right: left }
  } else {
    Segment { from: in_units(edge.from), to: in_units(edge.to), left, right }
  }
}

fn in_units(point: Point) -> PlanPoint {
  PlanPoint { x: F64(point.x) / steps_per_unit, y: F64(point.y) / steps_per_unit }
}
