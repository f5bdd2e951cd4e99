// A slow, plain version of the measurement, in floats, which calls none of the library's code.

import ./mesh { DesignTriangle, Vertex }
import ./samples { Design, Ground }

pub data Measures {
  cut: F64 = 0.0,
  fill: F64 = 0.0,
  topsoil: F64 = 0.0,
  paving: F64 = 0.0,
  respread: F64 = 0.0,
  measured_area: F64 = 0.0,
  unmeasured_area: F64 = 0.0,
}

pub data Spot { x: F64, y: F64 }

// Returns the measures of each zone, and the area that only the existing ground covers.
pub fn plain_measures(ground: Ground, design: Design) -> (Map<Int, Measures>, F64) {
  existing =
    ground.triangles.map(t => [ground.vertices[t.a], ground.vertices[t.b], ground.vertices[t.c]])
  var zones = Map<Int, Measures>()
  var existing_bare = existing.map(below => integral(plan(below), _ => 1.0))
  for t in design.triangles {
    above = [design.vertices[t.a], design.vertices[t.b], design.vertices[t.c]]
    edit zone = zones.get_or_insert(t.zone, Measures {})
    whole = integral(plan(above), _ => 1.0)
    var covered = 0.0
    for at, below in existing {
      var common = plan(above)
      for i in 0..3 {
        common = where_positive(common, spot => weight(below, i, spot))
      }

      area = integral(common, _ => 1.0)
      covered += area
      existing_bare[at] -= area
      zone.topsoil += area * t.topsoil_depth
      zone.paving += area * t.paving_depth
      zone.respread += area * t.respread_depth
      zone.cut += positive_integral(common, s => to_dig(below, above, t, s))
      zone.fill += positive_integral(common, s => -to_dig(below, above, t, s))
    }

    // Patches that overlap along a seam can cover more than the whole triangle.
    zone.measured_area += min(covered, whole)
    zone.unmeasured_area += max(whole - covered, 0.0)
  }

  var existing_only = 0.0
  for bare in existing_bare { existing_only += max(bare, 0.0) }
  (zones, existing_only)
}

// Returns how far the stripped ground is above the subgrade, if both meshes cover the spot.
pub fn plain_depth(ground: Ground, design: Design, spot: Spot) -> F64? {
  for t in design.triangles {
    above = [design.vertices[t.a], design.vertices[t.b], design.vertices[t.c]]
    if not covers(above, spot) { continue }

    for e in ground.triangles {
      below = [ground.vertices[e.a], ground.vertices[e.b], ground.vertices[e.c]]
      if covers(below, spot) { return to_dig(below, above, t, spot) }
    }
  }

  none
}

fn to_dig(below: [Vertex; 3], above: [Vertex; 3], t: DesignTriangle, spot: Spot) -> F64 {
  stripped = height(below, spot) - t.topsoil_depth
  subgrade = height(above, spot) - t.paving_depth - t.respread_depth
  stripped - subgrade
}

fn covers(triangle: [Vertex; 3], spot: Spot) -> Bool {
  [0, 1, 2].all(i => weight(triangle, i, spot) >= 0.0)
}

fn plan(triangle: [Vertex; 3]) -> List<Spot> { triangle.map(v => Spot { x: v.x, y: v.y }) }

// The barycentric weight of a triangle's vertex, which is 1 there and 0 along the opposite edge.
fn weight(triangle: [Vertex; 3], i: Int, spot: Spot) -> F64 {
  (a, b, c) = (triangle[i], triangle[(i + 1) % 3], triangle[(i + 2) % 3])
  ((c.x - b.x) * (spot.y - b.y) - (c.y - b.y) * (spot.x - b.x))
    / ((c.x - b.x) * (a.y - b.y) - (c.y - b.y) * (a.x - b.x))
}

fn height(triangle: [Vertex; 3], spot: Spot) -> F64 {
  var z = 0.0
  for i in 0..3 { z += weight(triangle, i, spot) * triangle[i].z }
  z
}

// The part of a convex polygon where a linear function isn't negative.
fn where_positive(polygon: [Spot], f: fn(Spot) -> F64) -> List<Spot> {
  var kept = List<Spot>()
  for i, a in polygon {
    b = polygon[(i + 1) % polygon.size]
    if f(a) >= 0.0 { kept.push(a) }
    if (f(a) >= 0.0) != (f(b) >= 0.0) {
      t = f(a) / (f(a) - f(b))
      kept.push(Spot { x: a.x + t * (b.x - a.x), y: a.y + t * (b.y - a.y) })
    }
  }

  kept
}

// Over a triangle, a linear function's mean is its value at the centroid.
fn integral(polygon: [Spot], f: fn(Spot) -> F64) -> F64 {
  var total = 0.0
  for i in 2..polygon.size {
    (a, b, c) = (polygon[0], polygon[i - 1], polygon[i])
    area = ((b.x - a.x) * (c.y - a.y) - (b.y - a.y) * (c.x - a.x)).abs() / 2.0
    total += area * f(Spot { x: (a.x + b.x + c.x) / 3.0, y: (a.y + b.y + c.y) / 3.0 })
  }

  total
}

fn positive_integral(polygon: [Spot], f: fn(Spot) -> F64) -> F64 {
  integral(where_positive(polygon, f), f)
}
