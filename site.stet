// Takes a site from the caller's meshes to its exact amounts. It reads the meshes, finds the raise
// that balances them (balancing.stet), and measures them there (measuring.stet).

part balancing, measuring, site_rules, proofs/balancing, proofs/site

import ./boundary { Segment, Tracer }
import ./columns { Column, area_unit }
import ./coverage { Coverage, bare_area, exposed_area, uncovered }
import ./depth_profile { DepthProfile }
import ./facet { Facet, are_apart }
import ./grid { in_steps, steps_per_hundredth }
import ./grid_error { is_hairline }
import ./layers { Layers, has_fair_depths, is_depth_fault, layers_of, read_layers }
import ./leeway { Leeway, as_length, shorter_is_within }
import ./mesh {
  DesignTriangle, Mesh, Triangle, Vertex, facets_of, heeds_seams, is_fault_of, is_one_layer,
  is_sound, max_design_area,
}
import ./overlay { shared_piece }
import ./parts { Part, split }
import ./polygon { Polygon }
import ./problem { Problem }
import ./settings { GridSettings, Settings }
import ./shrinkage { FillFactor, in_trillionths, needed }
import ./stacking { Stacking, covers_of }
import ./tally { Tally, share_of }

// What the overlay finds, before any rounding.
pub data Takeoff {
  // One for each zone that a design triangle names, in order of their numbers.
  tallies: List<Tally>,
  // Twice the area that only the existing mesh covers, in grid steps.
  existing_only_area: i128,
  boundaries: List<Segment>,
  fill_factor: FillFactor,
  // How many hundredths the moving zones were raised by.
  raise: Int,
  // The site that these are the amounts of, with that raise.
  site: ProofOnly<Site>,
}

// Raises the zones that may move so as to balance the site, and measures it there.
pub fn take_off(
  existing_vertices: [Vertex],
  existing_triangles: [Triangle],
  design_vertices: [Vertex],
  design_triangles: [DesignTriangle],
  settings: Settings = Settings {},
  leeway: Leeway = Leeway {},
) -> Takeoff fails Problem {
  spec site = Site { existing_vertices, existing_triangles, design_vertices, design_triangles }
  claim if succeeds { site.is_good(settings) and leeway.is_fair(design_triangles) }
  claim if fails problem {
    settings.has_fault(problem)
      or leeway.has_fault(problem, design_triangles)
      or site.has_fault(problem)
  }

  claim if fails problem { site.heeds_seams(problem, settings) }
  claim if succeeds {
    result.raise.abs() <= 10_000 and as_length(result.raise.abs()) <= leeway.limit
  }

  claim if succeeds and leeway.zones.is_empty() { result.raise == 0 }
  claim if succeeds {
    any reach in 0..=10_000 {
      leeway.reaches(reach) and site.raised(leeway.zones, result.raise).is_balanced(settings, reach)
    }
  }

  claim if succeeds {
    identical(result.site, site.raised(leeway.zones, result.raise))
  }

  claim if succeeds { result.is_true_of(result.site, settings) }

  chosen = settings.read()
  reach = leeway.read(design_triangles)
  gridded = GridSite.read(
    existing_vertices, existing_triangles, design_vertices, design_triangles, chosen, leeway.zones,
  )
  raise = gridded.best_raise(reach)

  proof best_is_balanced(gridded, site.raised(leeway.zones, raise), settings, reach)
  proof shorter_is_within(raise.abs(), reach)
  gridded.measure(raise)
}

// A site that has been checked, and put on the grid.
type GridSite {
  existing: Mesh,
  design: Mesh,
  // These three lists have an item for each design triangle.
  triangles: [DesignTriangle],
  layers: List<Layers>,
  moves: List<Bool>,
  settings: GridSettings,
  // The meshes and the zones to move, as the caller gave them.
  given: ProofOnly<Site>,
}

fn GridSite.read(
  existing_vertices: [Vertex],
  existing_triangles: [Triangle],
  design_vertices: [Vertex],
  design_triangles: [DesignTriangle],
  settings: GridSettings,
  moving_zones: [Int],
) -> GridSite fails Problem {
  spec site = Site {
    existing_vertices,
    existing_triangles,
    design_vertices,
    design_triangles,
    moving_zones,
  }

  claim if succeeds { site.has_good_meshes(settings.seam_width) }
  claim if succeeds {
    identical(result.given, site) and result.is_for(site) and result.settings == settings
  }

  claim if fails problem {
    site.has_fault(problem) and site.heeds_width(problem, settings.seam_width)
  }

  width = settings.seam_width
  existing = Mesh.read(:existing, existing_vertices, existing_triangles, width)
  design = Mesh.read(:design, design_vertices, design_triangles.map(t => t.corners()), width)
  layers = read_layers(design_triangles)
  prove existing.facets == site.existing() and design.facets == site.design()
  if design.double_area() > max_design_area * area_unit { fail :design_too_large }

  moving = Set.of(moving_zones)
  moves = design_triangles.map(triangle => moving.has(triangle.zone))
  GridSite {
    existing,
    design,
    triangles: design_triangles,
    layers,
    moves,
    settings,
    given: proof_only(site),
  }
}
