// Measures cut and fill between an existing and a proposed ground surface.

import ./boundary { Segment }
import ./haul { Haul }
import ./leeway { Leeway, as_length }
import ./mesh { DesignTriangle, Problem, Triangle, Vertex }
import ./rounding { is_adjacent, is_nearest, round_nearest }
import ./settings { Settings }
import ./site { Site, Takeoff, lists_zones, take_off }
import ./tally { Column, Quantities, Units, ZoneRow, adds_up, area_unit, round_table }

pub data Report {
  // A row for each zone that a design triangle names, in order of their numbers.
  zones: List<ZoneRow>,
  // Each of these is exactly the sum of its column in `zones`.
  total: Quantities,
  // The unmeasured area that the existing mesh covers and the design doesn't. It's in no zone.
  existing_only_area: Int,
  // Where cut, fill and ground that's on grade meet each other, in no particular order.
  boundaries: List<Segment>,
  // What's left between the totals of cut and fill needed.
  earth_haul: Haul,
  // What's left between the totals of topsoil and respread. It's never traded for earth.
  topsoil_haul: Haul,
}

pub data Balanced {
  // How far the named zones were moved up, in the meshes' unit. It's a whole number of hundredths.
  raise: F64,
  // What measuring the design gives once they have been.
  report: Report,
}

// Calls `measure_with`, with the default settings.
export fn measure(
  existing_vertices: [Vertex],
  existing_triangles: [Triangle],
  design_vertices: [Vertex],
  design_triangles: [DesignTriangle],
  units: Units,
) -> Report fails Problem {
  measure_with(
    existing_vertices,
    existing_triangles,
    design_vertices,
    design_triangles,
    units,
    Settings {},
  )
}

// Overlays the existing ground and the design, and totals the earthwork between them. The meshes
// needn't share any vertices or have the same outline, and either may have holes.
export fn measure_with(
  existing_vertices: [Vertex],
  existing_triangles: [Triangle],
  design_vertices: [Vertex],
  design_triangles: [DesignTriangle],
  units: Units,
  settings: Settings,
) -> Report fails Problem {
  spec site = Site { existing_vertices, existing_triangles, design_vertices, design_triangles }

  // A bad mesh or setting never gives a quantity, and a refusal names a fault that's there.
  claim if succeeds { site.is_good(settings) }
  claim if fails problem { settings.has_fault(problem) or site.has_fault(problem) }
  claim if fails problem { site.heeds_seams(problem, settings) }

  claim if succeeds {
    lists_zones(result.zones.map(row => row.zone), design_triangles)
  }

  claim if succeeds { adds_up(result.zones, result.total) }
  claim if succeeds {
    result.earth_haul.settles(result.total.cut, result.total.fill_needed)
      and result.topsoil_haul.settles(result.total.topsoil, result.total.respread)
  }

  // Each total is the nearest whole number to its exact amount, and each zone's figure is its own
  // rounded up or down.
  claim if succeeds {
    every column: Column {
      is_nearest(
        result.total.figure(column),
        result.zones.sum(row => site.amount(row.zone, column)),
        column.unit(units),
      )
        and every row in result.zones {
          is_adjacent(
            row.quantities.figure(column),
            site.amount(row.zone, column),
            column.unit(units),
          )
        }
    }
  }

  claim if succeeds {
    is_nearest(
      result.total.fill_needed,
      result.zones.sum(row => site.fill_needed(row.zone, settings)),
      Column.fill.unit(units),
    )
      and every row in result.zones {
        is_adjacent(
          row.quantities.fill_needed,
          site.fill_needed(row.zone, settings),
          Column.fill.unit(units),
        )
      }
  }

  claim if succeeds {
    is_nearest(result.existing_only_area, site.existing_only_area(), area_unit)
  }

  // Nobody bids on earth in a zone that wasn't surveyed, and all of that zone shows as unmeasured.
  claim if succeeds {
    every row in result.zones {
      if site.is_unsurveyed(row.zone) {
        row.quantities.cut == 0
          and row.quantities.fill == 0
          and row.quantities.topsoil == 0
          and row.quantities.paving == 0
          and row.quantities.respread == 0
          and row.quantities.fill_needed == 0
          and row.quantities.measured_area == 0
          and is_adjacent(row.quantities.unmeasured_area, site.zone_area(row.zone), area_unit)
      }
    }
  }

  // A zone's two areas make up its whole area, apart from the rounding of each.
  claim if succeeds {
    every row in result.zones {
      (
        (row.quantities.measured_area + row.quantities.unmeasured_area) * area_unit
          - site.zone_area(row.zone)
      ).abs() < 2 * area_unit
    }
  }

  takeoff =
    take_off(existing_vertices, existing_triangles, design_vertices, design_triangles, settings)
  write_up(takeoff, units)
}

// Moves some zones straight up or down, by no more than `limit`, to bring the site's cut and fill
// needed as close as they can be. The limit is from 0 to 100, in the meshes' unit.
export fn balance(
  existing_vertices: [Vertex],
  existing_triangles: [Triangle],
  design_vertices: [Vertex],
  design_triangles: [DesignTriangle],
  units: Units,
  settings: Settings,
  moving_zones: [Int],
  limit: F64,
) -> Balanced fails Problem {
  leeway = Leeway { zones: moving_zones, limit }
  takeoff = take_off(
    existing_vertices, existing_triangles, design_vertices, design_triangles, settings, leeway,
  )
  Balanced { raise: as_length(takeoff.raise), report: write_up(takeoff, units) }
}

fn write_up(take takeoff: Takeoff, units: Units) -> Report {
  (zones, total) = round_table(takeoff.tallies, units, takeoff.fill_factor)
  Report {
    zones,
    total,
    existing_only_area: round_nearest(takeoff.existing_only_area, area_unit),
    boundaries: take takeoff.boundaries,
    earth_haul: Haul(total.cut, total.fill_needed),
    topsoil_haul: Haul(total.topsoil, total.respread),
  }
}
