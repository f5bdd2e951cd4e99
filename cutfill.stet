// Measures cut and fill between an existing and a proposed ground surface.

import ./columns { Units }
import ./leeway { Leeway, as_length, in_hundredths, reads_back }
import ./mesh { DesignTriangle, Triangle, Vertex }
import ./phases { are_fair_phases, is_phase_fault, read_phases }
import ./problem { Problem }
import ./report { Report }
import ./settings { Settings }
import ./site { Site, take_off }

pub data Balanced {
  // How far the named zones were moved up, in the meshes' unit. It's a whole number of hundredths.
  raise: F64,
  // What measuring the design gives once they have been.
  report: Report,
}

// Calls `measure_with`, with the default settings.
export fn measure(
  existing_vertices: [Vertex],
  existing_triangles: [Triangle],
  design_vertices: [Vertex],
  design_triangles: [DesignTriangle],
  units: Units,
) -> Report fails Problem {
  measure_with(
    existing_vertices,
    existing_triangles,
    design_vertices,
    design_triangles,
    units,
    Settings {},
  )
}

// Overlays the existing ground and the design, and totals the earthwork between them. The meshes
// needn't share any vertices or have the same outline, and either may have holes.
export fn measure_with(
  existing_vertices: [Vertex],
  existing_triangles: [Triangle],
  design_vertices: [Vertex],
  design_triangles: [DesignTriangle],
  units: Units,
  settings: Settings,
) -> Report fails Problem {
  spec site = Site { existing_vertices, existing_triangles, design_vertices, design_triangles }

  // A bad mesh or setting never gives a quantity, and a refusal names a fault that's there.
  claim if succeeds { site.is_good(settings) }
  claim if succeeds { are_fair_phases(settings.phases, design_triangles) }
  claim if fails problem {
    settings.has_fault(problem)
      or is_phase_fault(problem, settings.phases, design_triangles)
      or site.has_fault(problem)
  }

  claim if fails problem { site.heeds_seams(problem, settings) }
  claim if succeeds { result.is_true_of(site, units, settings) }

  balance(
    existing_vertices,
    existing_triangles,
    design_vertices,
    design_triangles,
    units,
    settings,
    [],
    0.0,
  ).report
}

// Moves some zones straight up or down, by no more than `limit`, to bring the site's cut and fill
// needed as close as they can be. The limit is from 0 to 100, in the meshes' unit.
export fn balance(
  existing_vertices: [Vertex],
  existing_triangles: [Triangle],
  design_vertices: [Vertex],
  design_triangles: [DesignTriangle],
  units: Units,
  settings: Settings,
  moving_zones: [Int],
  limit: F64,
) -> Balanced fails Problem {
  spec site = Site { existing_vertices, existing_triangles, design_vertices, design_triangles }
  spec leeway = Leeway { zones: moving_zones, limit }
  claim if succeeds { site.is_good(settings) and leeway.is_fair(design_triangles) }
  claim if succeeds { are_fair_phases(settings.phases, design_triangles) }
  claim if fails problem {
    settings.has_fault(problem)
      or is_phase_fault(problem, settings.phases, design_triangles)
      or leeway.has_fault(problem, design_triangles)
      or site.has_fault(problem)
  }

  claim if fails problem { site.heeds_seams(problem, settings) }

  // The raise is a whole number of hundredths within the limit, and the report is of the site
  // there.
  spec raise = in_hundredths(result.raise)
  claim if succeeds {
    result.raise == as_length(raise) and as_length(raise.abs()) <= limit
  }

  claim if succeeds and moving_zones.is_empty() { raise == 0 }
  claim if succeeds {
    result.report.is_true_of(site.raised(moving_zones, raise), units, settings)
  }

  // No other raise within the limit is better.
  claim if succeeds {
    any reach in 0..=10_000 {
      leeway.reaches(reach) and site.raised(moving_zones, raise).is_balanced(settings, reach)
    }
  }

  listed = read_phases(settings.phases, design_triangles)
  takeoff = take_off(
    existing_vertices,
    existing_triangles,
    design_vertices,
    design_triangles,
    settings,
    Leeway { zones: moving_zones, limit },
  )

  proof reads_back(takeoff.raise)
  Balanced { raise: as_length(takeoff.raise), report: Report(takeoff, listed, units, settings) }
}
