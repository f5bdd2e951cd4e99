// Measures cut and fill between an existing and a proposed ground surface.

import ./boundary { Segment }
import ./mesh { DesignTriangle, Problem, Triangle, Vertex }
import ./rounding { round_nearest }
import ./site { take_off }
import ./tally { Quantities, Units, ZoneRow, adds_up, area_unit, round_table }

pub data Report {
  // A row for each zone that a design triangle names, in order of their numbers.
  zones: List<ZoneRow>,
  // Each of these is exactly the sum of its column in `zones`.
  total: Quantities,
  // The unmeasured area that the existing mesh covers and the design doesn't. It's in no zone.
  existing_only_area: Int,
  // Where cut, fill and ground that's on grade meet each other, in no particular order.
  boundaries: List<Segment>,
}

// Overlays the existing ground and the design, and totals the earthwork between them. The meshes
// needn't share any vertices or have the same outline, and either may have holes.
export fn measure(
  existing_vertices: [Vertex],
  existing_triangles: [Triangle],
  design_vertices: [Vertex],
  design_triangles: [DesignTriangle],
  units: Units,
) -> Report fails Problem {
  claim if succeeds { adds_up(result.zones, result.total) }

  takeoff = take_off(existing_vertices, existing_triangles, design_vertices, design_triangles)
  (zones, total) = round_table(takeoff.tallies, units)
  Report {
    zones,
    total,
    existing_only_area: round_nearest(takeoff.existing_only_area, area_unit),
    boundaries: take takeoff.boundaries,
  }
}
