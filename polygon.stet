// A small convex patch of ground, with the depth to be dug at each of its corners.

import ./grid { Point, distance, sweep, triangle_area, turn }

// The depth is how far one surface is above another, in grid steps.
pub data Corner { point: Point, depth: Int }

// The piece that two triangles share has at most six corners. That's split twice at most, and each
// time a side loses one or more and gains two.
const max_corners = 8

// The corners run counterclockwise. They're stored inline, since a site has millions of polygons.
pub type Polygon {
  slots: [Corner; max_corners] = [Corner { point: Point { x: 0, y: 0 }, depth: 0 }; max_corners],
  pub readonly size: Size = 0,
} where size <= max_corners

pub fn Polygon.new() -> Polygon { Polygon {} }

pub fn Polygon.of(corners: [Corner]) -> Polygon {
  claim result.corners() == corners

  var polygon = Polygon()
  for corner in corners { polygon.push(corner) }
  polygon
}

pub fn Polygon.corners(self) -> [Corner] { @slots[..@size] }

pub fn Polygon.push(edit self, corner: Corner) {
  claim @corners() == (old self).corners() + [corner]

  @slots[@size] = corner
  @size += 1
}

// Returns the corners at the two ends of an edge, of a polygon or a shard.
pub fn edge_of<T: Plain>(corners: [T], at: Int) -> (T, T) {
  (corners[at], corners[if at + 1 == corners.size { 0 } else { at + 1 }])
}

// The sweep along a path through these corners.
pub spec fn path_sweep(corners: [Corner]) -> Int {
  if corners.size < 2 { return 0 }
  last = corners.size - 1
  path_sweep(corners[..last]) + sweep(corners[last - 1].point, corners[last].point)
}

// Twice the area inside these corners by the shoelace formula, which is negative if they run
// clockwise.
pub spec fn enclosed(corners: [Corner]) -> Int {
  if corners.size == 0 { return 0 }
  path_sweep(corners) + sweep(corners[corners.size - 1].point, corners[0].point)
}

pub proof fn paths_join(a: [Corner], b: [Corner]) {
  require a.size > 0, b.size > 0
  claim path_sweep(a + b) == path_sweep(a) + sweep(a[a.size - 1].point, b[0].point) + path_sweep(b)
  decreases b.size

  if b.size > 1 { paths_join(a, b[..b.size - 1]) }
}

// Twice the area of a fan of triangles from the first point.
spec fn fan(points: [Point]) -> Int {
  if points.size < 3 { return 0 }
  last = points.size - 1
  fan(points[..last]) + triangle_area(points[0], points[last - 1], points[last])
}

proof fn fan_is_enclosed(corners: [Corner]) {
  claim fan(corners.map(corner => corner.point)) == enclosed(corners)
  decreases corners.size

  if corners.size >= 3 { fan_is_enclosed(corners[..corners.size - 1]) }
}

// Returns twice the area of a polygon or a shard, which is negative if it runs clockwise.
pub fn signed_double_area<T: Plain>(corners: [T], point_of: fn(T) -> Point) -> i128 {
  claim result == fan(corners.map(point_of))

  var total: i128 = 0
  for i in 2..corners.size {
    total += turn(point_of(corners[0]), point_of(corners[i - 1]), point_of(corners[i]))
  }

  total
}

// Rounding its corners to the grid can turn a polygon that's under a step wide inside out, and it
// then has no area.
pub fn Polygon.double_area(self) -> i128 {
  claim result == max(enclosed(@corners()), 0)

  proof fan_is_enclosed(@corners())
  max(signed_double_area(@corners(), corner => corner.point), 0)
}

pub fn Polygon.perimeter(self) -> F64 {
  var total = 0.0
  for at in 0..@size {
    (from, to) = edge_of(@corners(), at)
    total += distance(from.point, to.point)
  }

  total
}

// Six times the volume of a fan of prisms from the first corner. Each is its area times its mean
// depth.
pub spec fn prisms(corners: [Corner]) -> Int {
  if corners.size < 3 { return 0 }
  (a, b, c) = (corners[0], corners[corners.size - 2], corners[corners.size - 1])
  prisms(corners[..corners.size - 1])
    + triangle_area(a.point, b.point, c.point) * (a.depth + b.depth + c.depth)
}

// Returns six times the volume between the two surfaces. It's negative where the depths are.
pub fn Polygon.sixfold_volume(self) -> i128 {
  claim result == prisms(@corners())

  var total: i128 = 0
  for i in 2..@size {
    (a, b, c) = (@slots[0], @slots[i - 1], @slots[i])
    total += turn(a.point, b.point, c.point) * (a.depth + b.depth + c.depth)
  }

  total
}
