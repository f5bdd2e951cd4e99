// A slow, plain version of the measurement, in floats, which calls none of the library's code.

import ./mesh { DesignTriangle, Vertex }
import ./samples { Design, Ground }

pub data Measures {
  cut: F64 = 0.0,
  fill: F64 = 0.0,
  topsoil: F64 = 0.0,
  paving: F64 = 0.0,
  respread: F64 = 0.0,
  measured_area: F64 = 0.0,
  unmeasured_area: F64 = 0.0,
}

pub data Spot { x: F64, y: F64 }

// Returns the measures of each zone, and the area that only the existing ground covers.
pub fn plain_measures(ground: Ground, design: Design) -> (Map<Int, Measures>, F64) {
  existing =
    ground.triangles.map(t => [ground.vertices[t.a], ground.vertices[t.b], ground.vertices[t.c]])
  proposed =
    design.triangles.map(t => [design.vertices[t.a], design.vertices[t.b], design.vertices[t.c]])
  var zones = Map<Int, Measures>()
  for at, t in design.triangles {
    above = proposed[at]
    edit zone = zones.get_or_insert(t.zone, Measures {})
    for below in existing {
      common = inside(plan(above), below)
      area = area_of(common)
      zone.topsoil += area * t.topsoil_depth
      zone.paving += area * t.paving_depth
      zone.respread += area * t.respread_depth
      zone.cut += positive_integral(common, s => to_dig(below, above, t, s))
      zone.fill += positive_integral(common, s => -to_dig(below, above, t, s))
    }

    bare = bare_area(plan(above), existing)
    zone.measured_area += area_of(plan(above)) - bare
    zone.unmeasured_area += bare
  }

  var existing_only = 0.0
  for below in existing { existing_only += bare_area(plan(below), proposed) }
  (zones, existing_only)
}

// The area of a convex polygon that no triangle covers, by inclusion and exclusion.
fn bare_area(polygon: [Spot], triangles: [[Vertex; 3]]) -> F64 {
  var bare = area_of(polygon), earlier = List<[Vertex; 3]>()
  for triangle in triangles {
    common = inside(polygon, triangle)
    if area_of(common) < 1e-9 { continue }
    bare -= bare_area(common, earlier)
    earlier.push(triangle)
  }

  bare
}

fn inside(polygon: [Spot], triangle: [Vertex; 3]) -> List<Spot> {
  var common = copy polygon
  for i in 0..3 {
    common = where_positive(common, spot => weight(triangle, i, spot))
  }

  common
}

fn area_of(polygon: [Spot]) -> F64 { integral(polygon, _ => 1.0) }

// Returns how far the stripped ground is above the subgrade, if both meshes cover the spot.
pub fn plain_depth(ground: Ground, design: Design, spot: Spot) -> F64? {
  for t in design.triangles {
    above = [design.vertices[t.a], design.vertices[t.b], design.vertices[t.c]]
    if not covers(above, spot) { continue }

    for e in ground.triangles {
      below = [ground.vertices[e.a], ground.vertices[e.b], ground.vertices[e.c]]
      if covers(below, spot) { return to_dig(below, above, t, spot) }
    }
  }

  none
}

fn to_dig(below: [Vertex; 3], above: [Vertex; 3], t: DesignTriangle, spot: Spot) -> F64 {
  stripped = height(below, spot) - t.topsoil_depth
  subgrade = height(above, spot) - t.paving_depth - t.respread_depth
  stripped - subgrade
}

fn covers(triangle: [Vertex; 3], spot: Spot) -> Bool {
  [0, 1, 2].all(i => weight(triangle, i, spot) >= 0.0)
}

fn plan(triangle: [Vertex; 3]) -> List<Spot> { triangle.map(v => Spot { x: v.x, y: v.y }) }

// The barycentric weight of a triangle's vertex, which is 1 there and 0 along the opposite edge.
fn weight(triangle: [Vertex; 3], i: Int, spot: Spot) -> F64 {
  (a, b, c) = (triangle[i], triangle[(i + 1) % 3], triangle[(i + 2) % 3])
  ((c.x - b.x) * (spot.y - b.y) - (c.y - b.y) * (spot.x - b.x))
    / ((c.x - b.x) * (a.y - b.y) - (c.y - b.y) * (a.x - b.x))
}

fn height(triangle: [Vertex; 3], spot: Spot) -> F64 {
  var z = 0.0
  for i in 0..3 { z += weight(triangle, i, spot) * triangle[i].z }
  z
}

// The part of a convex polygon where a linear function isn't negative.
fn where_positive(polygon: [Spot], f: fn(Spot) -> F64) -> List<Spot> {
  var kept = List<Spot>()
  for i, a in polygon {
    b = polygon[(i + 1) % polygon.size]
    if f(a) >= 0.0 { kept.push(a) }
    if (f(a) >= 0.0) != (f(b) >= 0.0) {
      t = f(a) / (f(a) - f(b))
      kept.push(Spot { x: a.x + t * (b.x - a.x), y: a.y + t * (b.y - a.y) })
    }
  }

  kept
}

// Over a triangle, a linear function's mean is its value at the centroid.
fn integral(polygon: [Spot], f: fn(Spot) -> F64) -> F64 {
  var total = 0.0
  for i in 2..polygon.size {
    (a, b, c) = (polygon[0], polygon[i - 1], polygon[i])
    area = ((b.x - a.x) * (c.y - a.y) - (b.y - a.y) * (c.x - a.x)).abs() / 2.0
    total += area * f(Spot { x: (a.x + b.x + c.x) / 3.0, y: (a.y + b.y + c.y) / 3.0 })
  }

  total
}

fn positive_integral(polygon: [Spot], f: fn(Spot) -> F64) -> F64 {
  integral(where_positive(polygon, f), f)
}
