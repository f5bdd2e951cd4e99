// Measures cut and fill between an existing and a proposed ground surface.

part report_rules, proofs/cutfill

import ./boundary { Segment }
import ./haul { Haul }
import ./leeway { Leeway, as_length, in_hundredths, reads_back }
import ./mesh { DesignTriangle, Triangle, Vertex }
import ./phases {
  PhaseRow, add_by_phase, are_fair_phases, is_phase_fault, lists_phases, make_total, phase_of,
  read_phases,
}
import ./problem { Problem }
import ./rounding { is_adjacent, is_nearest, round_nearest, rounds_phases, subtotal }
import ./settings { Settings }
import ./shrinkage { in_trillionths, needed }
import ./site { Site, lists_zones, take_off }
import ./tally { Column, Quantities, Tally, Units, ZoneRow, adds_up, area_unit, round_table }

pub data Report {
  // A row for each zone that a design triangle names, in order of their numbers.
  zones: List<ZoneRow>,
  // Each of these is exactly the sum of its column in `zones`.
  total: Quantities,
  // The unmeasured area that the existing mesh covers and the design doesn't. It's in no zone.
  existing_only_area: Int,
  // Where cut, fill and ground that's on grade meet each other, in no particular order.
  boundaries: List<Segment>,
  // What's left between the totals of cut and fill needed.
  earth_haul: Haul,
  // What's left between the totals of topsoil and respread. It's never traded for earth.
  topsoil_haul: Haul,
  // A row for each phase that has a zone, in order of their numbers, or none if the settings list
  // no zone. They too add up exactly to `total`.
  phases: List<PhaseRow>,
}

pub data Balanced {
  // How far the named zones were moved up, in the meshes' unit. It's a whole number of hundredths.
  raise: F64,
  // What measuring the design gives once they have been.
  report: Report,
}

// Calls `measure_with`, with the default settings.
export fn measure(
  existing_vertices: [Vertex],
  existing_triangles: [Triangle],
  design_vertices: [Vertex],
  design_triangles: [DesignTriangle],
  units: Units,
) -> Report fails Problem {
  measure_with(
    existing_vertices,
    existing_triangles,
    design_vertices,
    design_triangles,
    units,
    Settings {},
  )
}

// Overlays the existing ground and the design, and totals the earthwork between them. The meshes
// needn't share any vertices or have the same outline, and either may have holes.
export fn measure_with(
  existing_vertices: [Vertex],
  existing_triangles: [Triangle],
  design_vertices: [Vertex],
  design_triangles: [DesignTriangle],
  units: Units,
  settings: Settings,
) -> Report fails Problem {
  spec site = Site { existing_vertices, existing_triangles, design_vertices, design_triangles }

  // A bad mesh or setting never gives a quantity, and a refusal names a fault that's there.
  claim if succeeds { site.is_good(settings) }
  claim if succeeds { are_fair_phases(settings.phases, design_triangles) }
  claim if fails problem {
    settings.has_fault(problem)
      or is_phase_fault(problem, settings.phases, design_triangles)
      or site.has_fault(problem)
  }

  claim if fails problem { site.heeds_seams(problem, settings) }
  claim if succeeds { result.is_true_of(site, units, settings) }

  balance(
    existing_vertices,
    existing_triangles,
    design_vertices,
    design_triangles,
    units,
    settings,
    [],
    0.0,
  ).report
}

// Moves some zones straight up or down, by no more than `limit`, to bring the site's cut and fill
// needed as close as they can be. The limit is from 0 to 100, in the meshes' unit.
export fn balance(
  existing_vertices: [Vertex],
  existing_triangles: [Triangle],
  design_vertices: [Vertex],
  design_triangles: [DesignTriangle],
  units: Units,
  settings: Settings,
  moving_zones: [Int],
  limit: F64,
) -> Balanced fails Problem {
  spec site = Site { existing_vertices, existing_triangles, design_vertices, design_triangles }
  spec leeway = Leeway { zones: moving_zones, limit }
  claim if succeeds { site.is_good(settings) and leeway.is_fair(design_triangles) }
  claim if succeeds { are_fair_phases(settings.phases, design_triangles) }
  claim if fails problem {
    settings.has_fault(problem)
      or is_phase_fault(problem, settings.phases, design_triangles)
      or leeway.has_fault(problem, design_triangles)
      or site.has_fault(problem)
  }

  claim if fails problem { site.heeds_seams(problem, settings) }

  // The raise is a whole number of hundredths within the limit, and the report is of the site
  // there.
  spec raise = in_hundredths(result.raise)
  claim if succeeds {
    result.raise == as_length(raise) and as_length(raise.abs()) <= limit
  }

  claim if succeeds and moving_zones.is_empty() { raise == 0 }
  claim if succeeds {
    result.report.is_true_of(site.raised(moving_zones, raise), units, settings)
  }

  // No other raise within the limit is better.
  claim if succeeds {
    any reach in 0..=10_000 {
      leeway.reaches(reach) and site.raised(moving_zones, raise).is_balanced(settings, reach)
    }
  }

  listed = read_phases(settings.phases, design_triangles)
  takeoff = take_off(
    existing_vertices,
    existing_triangles,
    design_vertices,
    design_triangles,
    settings,
    Leeway { zones: moving_zones, limit },
  )

  phases = takeoff.tallies.map(tally => listed.get(tally.zone) else 0)
  (zones, total) = round_table(takeoff.tallies, phases, units, takeoff.fill_factor)
  spec raised = site.raised(moving_zones, takeoff.raise)
  spec tallies = takeoff.tallies
  prove every column: Column {
    zones.sum(row => raised.amount(row.zone, column))
      == takeoff.tallies.sum(tally => tally.amount(column))
  }

  prove zones.sum(row => raised.fill_needed(row.zone, settings))
    == takeoff.tallies.sum(tally => needed(tally.fill, takeoff.fill_factor.trillionths))
  proof columns_add_up(zones, total)
  prove zones.map(row => row.zone) == takeoff.tallies.map(tally => tally.zone)
  proof reads_back(takeoff.raise)
  report = Report {
    zones,
    total,
    existing_only_area: round_nearest(takeoff.existing_only_area, area_unit),
    boundaries: take takeoff.boundaries,
    earth_haul: Haul(total.cut, total.fill_needed),
    topsoil_haul: Haul(total.topsoil, total.respread),
    phases: if settings.phases.is_empty() { [] } else { add_by_phase(zones, phases) },
  }

  prove report.rounds_amounts(raised, units)
  prove report.rounds_fill_needed(raised, units, settings)
  proof unsurveyed_is_left_out(report, raised, units, settings)
  proof areas_are_accounted_for(report, raised, units)
  prove phases == report.zones.map(row => phase_of(row.zone, settings.phases))
  prove if not settings.phases.is_empty() { report.subtotals(raised, units, settings) } by {
    phases_are_true(report, tallies, raised, units, settings)
  }

  prove report.is_true_of(raised, units, settings)
  Balanced { raise: as_length(takeoff.raise), report }
}
