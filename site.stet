// Overlays the two meshes, one design facet at a time.

import ./boundary { Boundaries, Segment }
import ./grid { distance, is_hairline }
import ./mesh {
  DesignTriangle, Facet, Mesh, Problem, Triangle, Vertex, max_design_area, read_topsoil_depths,
}
import ./overlay { overlap }
import ./parts { split }
import ./tally { Tally, area_unit }

// What the overlay finds, before any rounding.
pub data Takeoff {
  // One for each zone that a design triangle names, in order of their numbers.
  tallies: List<Tally>,
  // Twice the area that only the existing mesh covers, in grid steps.
  existing_only_area: i128,
  boundaries: List<Segment>,
}

pub fn take_off(
  existing_vertices: [Vertex],
  existing_triangles: [Triangle],
  design_vertices: [Vertex],
  design_triangles: [DesignTriangle],
) -> Takeoff fails Problem {
  existing = Mesh.read(:existing, existing_vertices, existing_triangles)
  design = Mesh.read(:design, design_vertices, design_triangles.map(t => t.corners()))
  topsoil_depths = read_topsoil_depths(design_triangles)
  if design.facets.sum(facet => facet.double_area()) > max_design_area * area_unit {
    fail :design_too_large
  }

  var zones = Map<Int, Tally>()
  for triangle in design_triangles { _ = zones.get_or_insert(triangle.zone, Tally(triangle.zone)) }

  var existing_covered = List.filled(existing.facets.size, i128(0)), boundaries = Boundaries()
  for at in design.tree.order {
    facet = design.facets[at]
    topsoil_depth = topsoil_depths[facet.index]
    edit tally = zones.get(design_triangles[facet.index].zone) else panic("every zone has a tally")
    var covered: i128 = 0
    for below in existing.near(facet) {
      piece = overlap(facet, existing.facets[below]) else continue
      double_area = piece.double_area()
      covered += double_area
      existing_covered[below] += double_area

      (first, second) = split(piece, topsoil_depth)
      tally.add_part(first, topsoil_depth)
      boundaries.add(first)
      if second is some(part) {
        tally.add_part(part, topsoil_depth)
        boundaries.add(part)
      }
    }

    tally.add_area(facet.double_area(), uncovered(facet, covered))
  }

  var existing_only_area: i128 = 0
  for at, facet in existing.facets { existing_only_area += uncovered(facet, existing_covered[at]) }
  Takeoff {
    tallies: zones.values().sorted_by(tally => tally.zone),
    existing_only_area,
    boundaries: boundaries.finish(),
  }
}

// Returns twice the area of a facet that its pieces leave bare. A hairline beside them doesn't
// count, or a million covered facets would add up to some unmeasured ground.
fn uncovered(facet: Facet, covered: i128) -> i128 {
  claim result >= 0

  [a, b, c] = facet.corners
  perimeter = distance(a, b) + distance(b, c) + distance(c, a)
  bare = facet.double_area() - covered
  if covered > 0 and is_hairline(bare, perimeter) { 0 } else { max(bare, 0) }
}
