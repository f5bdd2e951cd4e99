// A small convex patch of ground, with the depth to be dug at each of its corners.

import ./grid { Point, distance, turn }

// The depth is how far one surface is above another, in grid steps.
pub data Corner { point: Point, depth: Int }

// Two triangles overlap in at most six corners. A part of that loses one or more, and gains two.
const max_corners = 7

// The corners run counterclockwise. They're stored inline, since a site has millions of polygons.
pub type Polygon {
  slots: [Corner; max_corners] = [Corner { point: Point { x: 0, y: 0 }, depth: 0 }; max_corners],
  pub readonly size: Size = 0,
} where size <= max_corners

pub fn Polygon.new() -> Polygon { Polygon {} }

pub fn Polygon.of(corners: [Corner]) -> Polygon {
  var polygon = Polygon()
  for corner in corners { polygon.push(corner) }
  polygon
}

pub fn Polygon.corners(self) -> [Corner] { @slots[..@size] }

pub fn Polygon.push(edit self, corner: Corner) {
  @slots[@size] = corner
  @size += 1
}

// Returns the corners at the two ends of an edge.
pub fn Polygon.edge(self, at: Int) -> (Corner, Corner) {
  (@slots[at], @slots[if at + 1 == @size { 0 } else { at + 1 }])
}

// Rounding its corners to the grid can turn a polygon that's under a step wide inside out, and it
// then has no area.
pub fn Polygon.double_area(self) -> i128 {
  var total: i128 = 0
  for i in 2..@size {
    total += turn(@slots[0].point, @slots[i - 1].point, @slots[i].point)
  }

  max(total, 0)
}

pub fn Polygon.perimeter(self) -> F64 {
  var total = 0.0
  for at in 0..@size {
    (from, to) = @edge(at)
    total += distance(from.point, to.point)
  }

  total
}

// Returns six times the volume between the two surfaces. It's negative where the depths are.
pub fn Polygon.sixfold_volume(self) -> i128 {
  var total: i128 = 0
  for i in 2..@size {
    (a, b, c) = (@slots[0], @slots[i - 1], @slots[i])
    total += turn(a.point, b.point, c.point) * (a.depth + b.depth + c.depth)
  }

  total
}
